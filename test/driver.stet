// Runs the built program, PROGRAM, on a terminal of its own, with some editions and local.txt.
import exec
import io
import net
import settings
import tasks
import extra/tui

// Each step is some keys to type, and a text that the screen then has to show.
pub fn play(editions: [Text], amendments: Str, steps: [(Str, Str)]) {
  io.make_folders("code")
  for at, edition in editions { io.save("code/{at}.txt", edition) }
  io.save("local.txt", amendments)
  program = settings.program("PROGRAM") else panic("PROGRAM isn't set")
  options = exec.Start {
    input: :terminal,
    output: :terminal,
    rows: 24,
    columns: 80,
    input_permit: exec.any_input(),
  }

  :started(child) = exec.start("{program} code/0.txt code local.txt", options) else {
    panic("it didn't start")
  }

  terminal = Exec.stream(child, :input) else panic("it has no terminal")
  var screen = tui.Pane.new(80, 24, 0)
  wait_for(terminal, edit screen, "On what date")
  for (keys, text) in steps {
    start = Clock.monotonic()
    terminal.add(keys.bytes)
    wait_for(terminal, edit screen, text)
    Log.line("{text} after {Clock.monotonic() - start}")
  }

  terminal.add("q".bytes)

  // Read to the end, since it can't end while the terminal's buffer is full.
  while tasks.limit_waits(30s, () => terminal.next()) is not none {}
  if not exec.wait_for_end(child) is :exited(0) { panic("it didn't end cleanly") }
}

// Plays the program's output on `screen`, which is a terminal emulator, until that shows `text`.
fn wait_for(terminal: net.Conn, edit screen: tui.Pane, text: Str) {
  while not screen.frame(0).text().contains(text) {
    output = tasks.limit_waits(30s, () => terminal.next()) catch _ { none }
    _ = screen.push(output else panic("it didn't show {text}, but {screen.frame(0).text()}"))
  }
}
