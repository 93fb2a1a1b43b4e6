fn texts(prose: Str) -> List<Text> { split(prose).map(word => word.text) }

test "punctuation stands apart from words" {
  expect texts("A trap (or seal), here.") == ["A", "trap", "(", "or", "seal", ")", ",", "here", "."]
  expect texts("§305.4.") == ["§", "305.4", "."]
  expect texts("a 3-inch pipe") == ["a", "3", "-", "inch", "pipe"]
  expect texts("305.4,305.5") == ["305.4", ",", "305.5"]
}

test "a measurement or a section number is one word" {
  word = each(
    "P-trap",
    "1-1/2",
    "1 1/2",
    "1½",
    "1 ½",
    ".5",
    "1,000",
    "12,500,000",
    "0.25",
    "P2603.5",
    "210.8(A)(1)",
  )
  expect texts("{word}.") == [word, "."]
}

test "lines run together, and a blank line ends a paragraph" {
  expect join(split("\nOne  two\r\nthree.\n \n\nFour.\n")) == "One two three.\n\nFour."
}

test "an indented line keeps its row and its spacing" {
  prose = "Sizes:\n  Sink    2\n  Toilet  3\nand so on."
  expect join(split(prose)) == prose
}

test "invisible characters are dropped wherever they are" {
  expect texts("\u{feff}\nfix\u{ad}ture\u{200b}") == ["fixture"]
}

test "nothing that can be seen is lost" (prose: Text) {
  printing =
    prose.char_list().filter(char => not char.is_space() and not unicode.is_default_ignorable(char))
  expect split(prose).flat_map(word => word.text.replace(" ", "").char_list())
    == printing.map(char => match char {
      '\u{2010}' | '\u{2011}' => '-'
      '\u{2044}' | '\u{2215}' => '/'
      else => char
    })
}

type Small = Int where 0 <= it <= 99

test "a number is one word, however it's printed and whatever stands around it" (
  whole: Small,
  top: Small,
) {
  (over, under) = (top % 99, max(top % 99 + 1, 16))
  fraction = each("{over}/{under}", "{over}\u{2044}{under}", "{over}\u{2215}{under}", Text("½"))
  joint = each(" ", "\u{a0}", "-", "\u{2010}", "\u{2011}", "\u{2012}", "–", "—", "\u{2212}")
  for number in [fraction, "{whole}{joint}{fraction}", ".{top}", "{whole}.{top}"] {
    for (opening, closing) in [("", ""), ("(", ")"), ("“", "”"), ("\"", "\""), ("±", "%")] {
      found = split("Allow {opening}{number}{closing} more").filter(word => word.is_wordlike())
      expect found.size == 3 and found[1].text.char_count() == number.char_count()
    }
  }
}
