// Types into the built program, and checks what it draws.
import ./driver

fn main() {
  // If the escape in the heading reached the terminal, it would clear the screen.
  base = "@code Code\n@effective 2018-01-01\n@section 1 Depth\x1b[2J\nBury it 12 inches deep."
  amendment = "@amendment Ord. 1\n@effective 2019-07-01\n@amend 1\n@strike 12\n@add 18"
  driver.play([base], amendment, [
    ("2019-06-30\r", "Bury it 12 inches"),
    ("", "[2J"),
    ("d2019-07-01\r", "Bury it 18 inches"),
    ("h", "Bury it 12 18 inches"),
  ])
}
