import ./fixtures { edition }

const sections = "@section 1\n@section 1.1\n@section 2\n@section 3\n@section 4.1"

// Returns the former numbers of those sections in an edition with these lines, or else its mistake.
fn traced(lines: Str) -> Text {
  previous = rulebook.parse(edition("2018", "2018-01-01", sections))
  book = rulebook.parse(edition("2021", "2022-01-01", "{lines}\n{sections}"))
  found = former_numbers(previous, book) catch e { return "{e.line}: {e.message}" }
  found.map(number => number else "new").join(" ")
}

test "a section continues the one that the edition's lines leave with its number" {
  expect traced("") == "1 1.1 2 3 4.1"
  expect traced("@repeal 1") == "new new 2 3 4.1"
  expect traced("@renumber 2 to 3\n@renumber 3 to 2") == "1 1.1 3 2 4.1"
  expect traced("@repeal 4.1\n@renumber 1 to 4") == "new new 2 3 1.1"
  expect traced("@renumber 2 to 9\n@repeal 3\n@renumber 9 to 3") == "1 1.1 new 2 4.1"
}

test "a line that can't be made is a mistake, even among several that are made at once" {
  (lines, line, change, reason) = each(
    ("@repeal 9", 4, "repeal 9", "there's no section 9"),
    ("@repeal 1\n@repeal 1.1", 5, "repeal 1.1", "there's no section 1.1"),
    (
      "@renumber 1 to 7\n@renumber 9 to 8\n@renumber 2 to 6",
      5,
      "renumber 9 to 8",
      "there's no section 9",
    ),
    ("@renumber 2 to 7\n@renumber 3 to 7", 5, "renumber 3 to 7", "there would be two sections 7"),
    (
      "@renumber 2 to 7\n@renumber 1 to 4\n@renumber 3 to 6",
      5,
      "renumber 1 to 4",
      "there would be two sections 4.1",
    ),
    (
      "@renumber 2 to 4.1\n@renumber 1 to 4\n@renumber 1.1 to 6",
      4,
      "renumber 2 to 4.1",
      "there would be two sections 4.1",
    ),
  )
  expect traced(lines)
    == "{line}: the 2021 edition can't {change} in the 2018 edition as printed: {reason}"
}

test "any renumberings are made, or else refused at the line that the message quotes" (
  pairs: [(u8, u8)],
) {
  pool = ["1", "1.1", "2", "3", "4.1", "4", "2.1", "5"]
  var lines = List<Text>(), moved = Set<Text>()
  for (first, second) in pairs.first_items(4) {
    (from, to) = (pool[first % 6], pool[second % pool.size])
    if from == to or moved.has(from) { continue }  // The parser refuses these.
    moved.add(from)
    lines.push("@renumber {from} to {to}")
  }

  (line, some(message)) = traced(lines.join("\n")).cut(':') else return
  at = line.to_int() else panic("a mistake begins with its line")
  expect message.contains("can't {lines[at - 4][1..]} in")
}
