import ./amendments
import ./rulebook

const base: Str = embed "../samples/electrical/base.txt"
const local: Str = embed "../samples/electrical/amendments.txt"

// Text that's copied from a PDF or a web page often has these.
const invisibles: List<Text> = ["\u{feff}", "\u{200b}", "\u{ad}", "\u{2060}", "\u{200e}"]

// Each pair chooses a place, and what to put there.
fn sprinkled(source: Str, choices: [(u16, u8)]) -> Text {
  var text: Text = source
  for (place, choice) in choices {
    text.insert(text.first_bytes(place % text.size).size, invisibles[choice % invisibles.size])
  }

  text
}

test "invisible characters make no difference to a file, wherever they are" (choices: [(u16, u8)]) {
  expect rulebook.parse(sprinkled(base, choices)) == rulebook.parse(base)
  expect amendments.parse(sprinkled(local, choices), "") == amendments.parse(local, "")
}
