// Builds prose from phrases whose numbers are known to be references or not. Every section that
// they could mean gets renumbered, so the reading shows which were taken for references.
import ./fixtures { catalog_on, code_of, ordinance }
import ./links
import ./words

table Cited | written: Str  | current: Str {
  plain     | "304.7"       | "404.7"
  short     | "12.5"        | "13.5"
  item      | "304.7(A)(2)" | "404.7(A)(2)"
  lettered  | "P2603.5"     | "P2703.5"
}

// A list such as "304.7, 12.5 and P2603.5".
data Series { first: Cited, rest: List<(u8, Cited)> }

// Each u8 chooses a wording.
type Phrase =
  | own(u8, Series, u8)
  | measurement(u8, u8)
  | after_other_code(u8, Series)
  | before_other_code(u8, Series, u8, u8)
  | tables(u8, Series)
  | quantity(u8)

const keywords: List<Text> = ["", "Section ", "sections ", "§", "§§ "]
const connectives: List<Text> = [", ", " and ", ", or ", " through ", " and/or ", " and\n  "]
const other_codes: List<Text> = ["IBC ", "NFPA 70 ", "Building Code ", "the fuel gas code "]

// What can come between a list of numbers and the name of their code.
const details: List<Text> = [
  "",
  " and (B)",
  " or 5",
  " (Vents)",
  " (Sizing of vents)",
  ", Item 2",
  ", Exception 1,",
  " of Chapter 3",
]

const other_names: List<Text> = [
  " of the Building Code",
  " of NFPA 70",
  " of the building code",
  " of the fuel gas code",
  " in the Fire Code",
  " of the “Fire Code”",
  " of the Code of Federal Regulations",
  " of the Test and Balance Code",
]

const quantities: List<Text> = [
  "$12.5", "12.5 mm", "77.7", "12.50", "304.7mm", "1.25", "304", "12.5-12.75 mm", "12.5–304.7 mm",
]

// The starts of lists of tables and figures.
const table_leads: List<Text> = [
  "Table ",
  "TABLES ",
  "figure ",
  "Figures ",
  "Fig. ",
  "Tables 304.8, 5 and ",
  "Tables 12.5(A), (B) and ",
  "Tables 12.5 (copper) and ",
]

const separators: List<Text> = [". Then ", ";\n  (1) ", ".\n\n", "\n\nA pipe needs "]

// Words that can follow a reference, though many begin like a unit.
const sequels: List<Text> = [
  "",
  " of this code",
  " of the Test Code",
  " of the test code",
  " of the TEST CODE",
  " of This Code",
  " of 4 inches",
  " of the Test Code\n  Vents",
  " of the Test Code and the Fire Code",
  " and of the Fire Code",
  " in the Class A buildings",
  " in the GFCI circuit",
  " (vents) of ABS pipe",
  " of Chapter 3",
  " in dwellings",
  " a pipe",
  " \"Vents\"",
  " “Vents”",
  "'s rule",
  " (vents)",
]

const units: List<Text> = [
  " mm",
  " mm²",
  " mm2",
  " in.",
  " in (318 mm)",
  "-in pipe",
  "-inch-thick",
  "\n  ft.",
  " sq. ft",
  " cubic inches",
  "\"",
  "”",
  "'",
  "′",
  "%",
  "°C",
  " A",
  " V",
  " kV",
  "-ampere",
  " volt-amperes",
  " Ohms",
  " Ω",
  " Hz",
  " hp",
  " lb",
  " kg",
  " L/min",
  " gallon tank",
  " Btu/h",
  " seconds",
]

fn pick(wordings: [Text], choice: u8) -> Text { wordings[choice % wordings.size] }

fn Series.spelled(self, is_updated: Bool) -> Text {
  var text: Text = if is_updated { @first.current } else { @first.written }
  for (choice, cited) in @rest {
    text.add(pick(connectives, choice) + if is_updated { cited.current } else { cited.written })
  }

  text
}

// Only references differ once the phrase `is_updated`.
fn Phrase.spelled(self, is_updated: Bool) -> Text {
  match self {
    :own(keyword, series, sequel) =>
      pick(keywords, keyword) + series.spelled(is_updated) + pick(sequels, sequel)
    :measurement(keyword, unit) => {
      own = Series { first: :plain, rest: [] }.spelled(is_updated)
      "{pick(keywords, keyword)}{own} or 12.5{pick(units, unit)}"
    }
    :after_other_code(choice, series) =>
      pick(other_codes, choice / 16) + pick(keywords, choice) + series.spelled(false)
    :before_other_code(keyword, series, detail, name) => pick(keywords, keyword)
      + series.spelled(false)
      + pick(details, detail)
      + pick(other_names, name)
    :tables(lead, series) => pick(table_leads, lead) + series.spelled(false)
    :quantity(choice) => pick(quantities, choice)
  }
}

fn Phrase.reference_count(self) -> Size {
  match self {
    :own(_, series, _) => 1 + series.rest.size
    :measurement(_, _) => 1
    else => 0
  }
}

fn prose(phrases: [(u8, Phrase)], is_updated: Bool) -> Text {
  "Begin"
    + phrases
      .map(((choice, phrase)) => pick(separators, choice) + phrase.spelled(is_updated))
      .join("")
}

fn expect_only_references_to_move(phrases: [(u8, Phrase)]) {
  base = "@section 9\n{prose(phrases, false)}\n"
    + "@section 304\n@section 304.7\n@section 12.5\n@section P2603.5\n@section 1.25"
  moves = "@renumber 304 to 404\n@renumber 12.5 to 13.5\n"
    + "@renumber P2603.5 to P2703.5\n@renumber 1.25 to 1.26"
  book = catalog_on("2030-01-01", code_of(base, ordinance(1, moves)))
  expect words.join(book.reading(0)) == words.join(words.split(prose(phrases, true)))
  expect links.in_section(book, 0).size == phrases.sum(((_, phrase)) => phrase.reference_count())
}

test "every reference follows its section, and no other number does" (phrases: [(u8, Phrase)]) {
  expect_only_references_to_move(phrases)
}

test "no unit lets its number move" {
  expect_only_references_to_move([(0, :measurement(each(0, 1), u8(each(0..units.size))))])
}

test "no way of naming another code lets its number move" {
  series = Series { first: :plain, rest: [] }
  (detail, name) = (u8(each(0..details.size)), u8(each(0..other_names.size)))
  expect_only_references_to_move([(0, :before_other_code(each(0, 1), series, detail, name))])
}

// Only their list shows that these are references, since none could be a bare one.
table Listed | written: Str | current: Str {
  chapter    | "1002"       | "1003"
  whole      | "304"        | "404"
  digit      | "7"          | "8"
  dotted     | "1.25"       | "1.26"
  item       | "7(A)"       | "8(A)"
  range      | "1.25-1.3"   | "1.26-1.4"
}

test "every number in a list of sections follows its section" (
  items: [(Listed, u8)],
  first: (Listed, u8),
  last: Listed,
) {
  labels = ["", " (Vents)", " (Sizing of vents)", ", (B)"]
  (keyword, closing) =
    (each("Sections", "articles", "§§"), each(" and ", ", or ", " & ", " through ", " thru "))
  var written = List<Text>(), current = List<Text>()
  for (listed, label) in [first] + items {
    sequel = labels[label % labels.size]
    written.push(listed.written + sequel)
    current.push(
      listed.current + if listed == :item { sequel.replace("(B)", "8(B)") } else { sequel }
    )
  }

  base = "@section 9\n{keyword} {written.join(", ")}{closing}{last.written} apply.\n"
    + "@section 1002\n@section 304\n@section 7\n@section 1.25\n@section 1.3"
  moves = "@renumber 1002 to 1003\n@renumber 304 to 404\n@renumber 7 to 8\n"
    + "@renumber 1.25 to 1.26\n@renumber 1.3 to 1.4"
  expect words.join(catalog_on("2030-01-01", code_of(base, ordinance(1, moves))).reading(0))
    == "{keyword} {current.join(", ")}{closing}{last.current} apply."
}

test "no jumble of a citation's words makes it panic, or loses a word" (choices: [u8]) {
  vocabulary = (
    "Section Sections § 304.7 12.5-12.75 7 ( ) (B) , - – . and of the in Code code Fire IBC Table"
      + " Chapter Item “ mm \n \n\n"
  ).split(' ').list()
  jumble = choices.map(choice => vocabulary[choice % vocabulary.size]).join(" ")
  book = catalog_on("2030-01-01", code_of("@section 9\n{jumble}\n@section 304.7\n@section 7"))
  expect book.reading(0) == words.split(jumble)
}

// Returns whether the last number of `row` follows its section, when `next` comes after it.
fn is_followed(row: Str, next: Str) -> Bool {
  base = "@section 9\n  {row}{next}\n@section 304\n@section 304.7\n@section 7"
  moves = "@renumber 304 to 404\n@renumber 7 to 8"
  book = catalog_on("2030-01-01", code_of(base, ordinance(1, moves)))
  at = words.split(row).size - 1
  book.reading(0)[at].text != book.passage(0)[at].text
}

const row_endings: List<Text> = [
  "Kitchen   304.7",
  "Under section 304",
  "Under Sections 12.5 and 304.7",
  "Under Sections 1002, 7",
]

test "a row's last reference is followed, whatever item or sentence the next row begins with" {
  (row, indent) = (row_endings[each(0..row_endings.size)], each("\n  ", "\n", "\n  - "))
  for letter in "abcdefghijklmnopqrstuvwxyz".chars {
    capital = "{letter}".upper_ascii()
    for opening in ["{letter}.", "{letter})", "{capital}.", "{capital})", capital] {
      expect is_followed(row, "{indent}{opening} Sheds")
    }
  }

  for unit in units {
    name = unit.trim().trim_prefix("-")
    if name[0].is_letter() {
      expect is_followed(row, "{indent}{name[..1].upper_ascii()}{name[1..]} sheds")
    }
  }
}

test "any other unit that begins a row or a line still belongs to the number before it" {
  unit = each("\n  mm away", "\n  m away", "\n  ft. away", "\n  g.p.m. or so", "\n  m.", "\n  Ω")
  expect not is_followed(row_endings[each(0..row_endings.size)], unit)
  expect not is_followed("Here:\nTest it at 304.7", "\n{each("MPa", "A", "m.")} or more")
}

// Returns how `text` is shown once 304 and 304A have moved, and how many links it has.
fn shown_after_moves(text: Str) -> (Text, Size) {
  base = "@section 9\n{text}\n@section 304\n@section 304A\n@section 210.8\n@section 305"
  source = ordinance(1, "@renumber 304 to 404\n@renumber 304A to 404A")
    + ordinance(2, "@insert 20A\n@renumber 20A to 21A")
  book = catalog_on("2030-01-01", code_of(base, source))
  (words.join(links.annotated(book.rules, book.passage(0))), links.in_section(book, 0).size)
}

const joints: List<Text> = [" to ", " through ", " and ", " or ", " and/or "]

const attached: List<Text> = [
  "125V", "20A", "240VAC", "300mm", "300mm2", "100in", "200amps", "120-240V", "120V-240V",
]

test "no quantity that follows a citation's comma is taken for a section" (
  unit: u8,
  joint: u8,
  rating: u8,
) {
  (lead, count) = each(("Section 210.8", 1), ("Sections 305, 210.8", 2), ("§§ 305 and 210.8", 2))
  first = each("304", "304-", "777", "777-", "125V")
  last = each(
    "480{pick(units, unit)}",
    "1,000{pick(units, unit)}",
    "1 1/2{pick(units, unit)}",
    pick(attached, rating),
  )
  for quantity in [first + pick(joints, joint) + last, pick(attached, rating)] {
    text = "Under {lead}, {quantity} is allowed."
    expect shown_after_moves(text) == (words.join(words.split(text)), count)
  }
}

test "a rating with a dot spares the number before it, but is itself still read as a section's" {
  expect shown_after_moves("Under Sections 305, 210.8, 304 to 13.8kV is allowed.").0
    == "Under Sections 305, 210.8, 304 to 13.8kV [no such section] is allowed."
}

test "any other number in a list is still cited" {
  moved = "404 [renumbered from 304 by Ord. 1]"
  (text, count) = each(
    ("Apply Sections 210.8, 305 and 304 to 120-volt circuits.", 3),
    ("Apply Sections 210.8, 305, and 304 to 120-volt circuits.", 3),
    ("Apply Sections 305, 304 and 210.8 to 120-volt circuits.", 3),
    ("Apply Section 304 to 120-volt circuits.", 1),
    ("See Sections 210.8, 304, and 120-volt rules.", 2),
    ("See Sections 210.8, 125V and 304.", 2),
    ("  1. See Sections 210.8, 304 or\n  2. A rule.", 2),
    ("See Sections 210.8, 304 and\n\n120 volts.", 2),
  )
  expect shown_after_moves(text) == (words.join(words.split(text)).replace("304", moved), count)
  expect shown_after_moves("See Sections 210.8, 777 and 304A.").0
    == "See Sections 210.8, 777 [no such section] and 404A [renumbered from 304A by Ord. 1]."
}
