import ./fixtures { amendments_in }
import ./rulebook { Provision }

const base = """
  @code Code
  @effective 2018-01-01
  @section 1 Pipes
  @section 1.1 Depth
  Bury pipes 12 inches deep, and sewers 12 inches deep.
  @section 1.2 Tests
  See Section 1.1.
  @section 10 Vents
  """

// Makes each change as a step of its own, and returns every section's current version.
fn after(changes: Str) -> List<Text> {
  var book = Register.new()
  for Provision { number, heading, words } in rulebook.parse(base).provisions {
    book.add(Version { step: 0, cause: :printed, number, heading, words })
  }

  amendment = amendments_in("@amendment A\n@effective 2019-01-01\n{changes}")[0]
  for index, change in amendment.changes {
    make(edit book, change.action, Turn { step: index + 1 }, "Code")
  }

  book.sections.map(section => {
    now = section.current()
    "{now.number}|{words.join(now.heading)}|{now.cause.name} {now.step}|{words.join(now.words.value)}"
  })
}

fn numbers_after(changes: Str) -> List<Text> { after(changes).map(line => Text(line.cut('|').0)) }

test "a replacement keeps the heading unless it gives one, and leaves subsections alone" {
  expect after("@replace 1.2\nNone.")[2] == "1.2|Tests|replaced 1|None."
  expect after("@replace 1 Piping\nAll.")[..2]
    == ["1|Piping|replaced 1|All.", after("@repeal 10")[1]]
}

test "words are struck and added where the quotation is" {
  expect after("@amend 1.1\n@after sewers\n@strike 12\n@add 18")[1]
    == "1.1|Depth|reworded 1|Bury pipes 12 inches deep, and sewers 18 inches deep."
  expect after("@amend 1.2\n@after See\n@add also")[2]
    == "1.2|Tests|reworded 1|See also Section 1.1."
}

test "a quotation has to be there just once" {
  expect after("@amend 1.1\n@strike 2 inches") fails :words_absent("2 inches")
  expect after("@amend 1.1\n@strike 12 inches") fails :words_ambiguous("12 inches")
}

test "a reference can be quoted by its old number or its new one" {
  changes = "@renumber 1.1 to 1.5\n@amend 1.2\n@strike Section {each("1.1", "1.5")}\n@add above"
  expect after(changes)[2] == "1.2|Tests|reworded 2|See above."
}

test "appended text is a new paragraph" {
  expect after("@append 1.2\nOr not.")[2] == "1.2|Tests|extended 1|See Section 1.1.\n\nOr not."
}

test "a repeal takes the subsections too, and frees the number" {
  expect after("@repeal 1\n@insert 1 New\nText.") == [
    "1|Pipes|repealed 1|",
    "1.1|Depth|repealed 1|",
    "1.2|Tests|repealed 1|",
    "10|Vents|printed 0|",
    "1|New|inserted 2|Text.",
  ]
}

test "subsections move with their section, and numbers can shift or swap" {
  expect numbers_after("@renumber 1 to 2") == ["2", "2.1", "2.2", "10"]
  expect numbers_after("@renumber 1.1 to 1.2\n@renumber 1.2 to 1.3") == ["1", "1.2", "1.3", "10"]
  expect numbers_after("@renumber 1 to 10\n@renumber 10 to 1") == ["10", "10.1", "10.2", "1"]
  expect numbers_after("@renumber 1.2 to 3\n@renumber 1 to 2") == ["2", "2.1", "3", "10"]
}

test "a number in force is never given out again" {
  expect after("@insert 1.1") fails :number_taken("1.1")
  expect after("@renumber 1.1 to 1.2") fails :number_taken("1.2")
  expect after("@renumber 1.1 to 3\n@renumber 1.2 to 3") fails :number_taken("3")
  expect after("@insert 2.2\n@renumber 1 to 2") fails :number_taken("2.2")
}

test "a change needs a section that's in force" {
  change =
    each("@replace 10", "@amend 10\n@strike a", "@append 10\nA", "@renumber 10 to 9", "@repeal 10")
  expect after("@repeal 10\n{change}") fails :no_section("10")
}

test "a quotation is found, though its spacing or its dash splits it into other words" {
  (passage, quote) = each(
    ("  Sink  2   3/4 inch", "Sink  2   3/4 inch"),
    ("Allow 10–12 inches", "Allow 10-12 inches"),
    ("A 1-1/2 inch pipe", "A 1–1/2 inch pipe"),
    ("A P–trap", "A P-trap"),
    ("A 12\u{2033} pipe", "A 12\" pipe"),
  )
  expect after("@replace 10\n{passage} or so.\n@amend 10\n@strike {quote}\n@add One")[3]
    == "10|Vents|reworded 2|One or so."
}

// What stands between two parts of a passage. A typist can choose among the ways to write it.
type Joint = space | dash

fn written(parts: [(u8, Joint, u8, u8)], is_quotation: Bool) -> Text {
  vocabulary = ["2", "12", "3/4", "½", "305.4", "P", "trap", "inch"]
  var text = "From"
  for (part, joint, in_passage, in_quotation) in parts {
    ways: List<Str> = match joint {
      :space => [" ", "   ", "\t", "\n", "\n  ", "\n\n"]
      :dash => ["-", "–", "—", "\u{2011}", "\u{2212}", " - ", " – ", "-\n"]
    }

    text.add(ways[(if is_quotation { in_quotation } else { in_passage }) % ways.size])
    text.add(vocabulary[part % vocabulary.size])
  }

  text
}

test "however a passage is retyped as a quotation, just that passage is struck" (
  parts: [(u8, Joint, u8, u8)],
) {
  passage = "Before, {written(parts, false)}; after."
  expect after("@replace 10\n{passage}\n@amend 10\n@strike {written(parts, true)}\n@add now")[3]
    == "10|Vents|reworded 2|Before, now; after."
}
