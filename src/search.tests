import ./fixtures { catalog_on, code_of, ordinance }
import ./readers { lines_of }
import ./section_page

const base = """
  @section 5 Drains
  Set the P-trap 12 inches deep.
  @section 5.1 Depth
  In a café, 2 feet deep or 9 inches. See Section 5.2.
  @section 5.2 Traps
  A trap is 2 inches deep.
  @section 6(A) Straps
  Use straps.
  """

fn found(typed: Str, source: Str = "", date: Str = "2030-01-01") -> List<Text> {
  book = catalog_on(date, code_of(base, source))
  book.search(Query(typed)).map(id => book.caption(id))
}

test "a number finds its section, and then subsections and citations" {
  expect found(each("5.2", " Section 5.2", "§5.2")) == ["5.2 Traps", "5.1 Depth"]
  expect found("5") == ["5 Drains", "5.1 Depth", "5.2 Traps"]
  expect found(each("6(a)", "6(A)(2)")) == ["6(A) Straps"]
}

test "an old number finds the section that had it, after the one that has it now" {
  source = ordinance(1, "@renumber 5.2 to 4\n@insert 5.2 Vents")
  expect found("5.2", source) == ["5.2 Vents", "4 Traps"]
  expect found("4", source) == ["4 Traps", "5.1 Depth"]
  expect found("5.2", ordinance(1, "@repeal 5.2\n@insert 5.2 Vents"))[..2]
    == ["5.2 Vents", "5.2 Traps"]
}

test "every word has to be there, and headings and phrases come first" {
  expect found("TRAP") == ["5.2 Traps", "5 Drains"]
  expect found("2 inch") == ["5.2 Traps", "5.1 Depth"]
  expect found("cafe depth") == ["5.1 Depth"]
  expect found(each("", " ,", "trap zinc")).is_empty()
}

test "only the words in force are searched" {
  source = ordinance(1, "@amend 6(A)\n@strike Use\n@add Avoid")
  expect found("avoid", source, "2018-12-31").is_empty() and found("use", source).is_empty()
  expect found("avoid", source) == ["6(A) Straps"]
}

test "the matching words are picked out" {
  expect Query("trap 2").matches(words.split("A P-trap, 12 straps, 2 Traps")) == [1, 6, 7]
}

test "anything can be typed" (typed: Text) { expect found(typed).size <= 4 }

test "a decimal is searched for, even with no digit before its point" {
  source = ordinance(1, "@append 5\nLeave a gap (.5 inches).")
  expect found(each(".5", ".5 inches"), source) == ["5 Drains"]
}

test "an item's old number finds the section that holds it" {
  expect found("5.2(A)", ordinance(1, "@renumber 5.2 to 4\n@insert 5.2 Vents"))
    == ["5.2 Vents", "4 Traps"]
}

const shuffles: List<Text> = [
  "@renumber 5 to 7",
  "@renumber 7 to 5",
  "@renumber 5.2 to 4",
  "@renumber 5.1 to 5.2\n@renumber 5.2 to 5.1",
  "@renumber 6(A) to 6(B)",
  "@insert 5.2",
  "@repeal 5",
  "@repeal 4",
]

test "any number that a section has had still finds it, with or without an item" (choices: [u8]) {
  var source = ""
  for at, choice in choices.first_items(10) {
    source.add(ordinance(at + 1, shuffles[choice % shuffles.size]))
  }

  book = catalog_on("2030-01-01", code_of(base, source))
  for id, section in book.rules.register.sections {
    for version in section.versions {
      for item in ["", "(C)", "(C)(2)"] {
        expect book.search(Query("{version.number}{item}")).has(id)
      }
    }
  }
}

const pipes = """
  @section 305.4
  A 1½ inch pipe.
  @section 305.5
  A 1 1/2 inch pipe.
  @section 305.6
  A 1-1/2 inch pipe.
  @section 305.7
  A ½ inch pipe.
  @section 305.8
  A 1/2 inch pipe. This article applies.
  """

fn found_in(sections: Str, typed: Str) -> List<Text> {
  book = catalog_on("2019-01-01", code_of(sections))
  book.search(Query(typed)).map(id => book.caption(id))
}

test "a number can come after any word for a section, which is otherwise just a word" {
  typed = each("Sec. 305.4", "article 305.4", "ART. 305.4", "Subsection 305.4", "sec.305.4")
  expect found_in(pipes, typed) == ["305.4"]
  expect found_in(pipes, "article pipe") == ["305.8"]
}

test "a size is found however it's printed, and is shown as it was" {
  expect found_in(pipes, each("1 1/2", "1-1/2", "1½")) == ["305.4", "305.5", "305.6"]
  expect found_in(pipes, each("1/2", "½")) == ["305.7", "305.8"]
  book = catalog_on("2019-01-01", code_of(pipes))
  for id in book.contents {
    expect lines_of(section_page.lay_out(book, id, 80))[1] == pipes.lines()[2 * id + 1]
  }
}

test "every word for a section finds what Section does" (choices: [u8]) {
  endings = [" 5", " 5.2", " 6(A)(2)", " 4", "  5.1", " § 5.2", " 5.2 deep", " 9."]
  source = ordinance(1, "@renumber 5.2 to 4")
  for word in ["Sec.", "Subsection", "Article", "Art."] {
    var typed = ""
    for at, char in word.char_list() {
      is_capital = choices.get(at) is some(choice) and choice % 2 == 0
      typed.add(if is_capital { "{char}".upper_ascii() } else { "{char}".lower_ascii() })
    }

    for ending in endings {
      expect found(typed + ending, source) == found("Section{ending}", source)
    }
  }
}

// No fraction here begins like another, as 1/1 does 1/16.
table Fraction | top: Int | bottom: Int | sign: Str | raised: Str {
  half         | 1        | 2           | "½"       | "¹\u{2044}₂"
  third        | 1        | 3           | "⅓"       | "¹/₃"
  quarters     | 3        | 4           | "¾"       | "³/₄"
  eighths      | 5        | 8           | "⅝"       | "⁵\u{2044}₈"
  sixteenths   | 11       | 16          | "¹¹/₁₆"   | "¹¹\u{2044}₁₆"
}

table Whole | digits: Str {
  zero      | ""
  one       | "1"
  eleven    | "11"
  hundred   | "100"
  thousand  | "1,000"
}

data Amount { whole: Whole, fraction: Fraction }

fn Amount.printed(self, style: u8) -> Text {
  (top, bottom) = (@fraction.top, @fraction.bottom)
  fractions: List<Text> = [
    "{top}/{bottom}",
    "{top}\u{2044}{bottom}",
    @fraction.sign,
    @fraction.raised,
  ]
  joints = [" ", "\u{a0}", "-", "\u{2011}", "–", "—", if style % 4 < 2 { "\n" } else { "" }]
  joint = if @whole == :zero { "" } else { joints[style / 4 % joints.size] }
  "{@whole.digits}{joint}{fractions[style % 4]}"
}

test "an amount finds and marks itself in any print, and finds no other" (
  texts: [(Amount, u8, u8)],
  sought: Amount,
  styles: (u8, u8),
) {
  settings = [
    ("A ", " inch"),
    ("A ", "-inch"),
    ("A (", "\")"),
    ("A ", "in"),
    ("A 7/8-", " inch"),
    ("A ", "-7 inch"),
  ]
  all = [(sought, styles.0, u8(each(0..settings.size)))] + texts.first_items(8)
  var sections = "", expected = List<Text>()
  for at, (amount, style, setting) in all {
    (opening, closing) = settings[setting % settings.size]
    sections.add("@section P{at}\n{opening}{amount.printed(style)}{closing}\n")
    if amount == sought { expected.push("P{at}") }
  }

  typed = sought.printed(styles.1)
  expect found_in(sections, typed) == expected
  passage = words.split("A {sought.printed(styles.0)} pipe")
  expect Query(typed).matches(passage) == List.filled_by(passage.size - 2, at => at + 1)
}

test "numbers that only stand side by side aren't a mixed number" {
  (text, typed) = each(
    ("  Sink  2   3/4", "3/4"),
    ("  Sink  2\n  3/4  Tub", "¾"),
    ("As in 305.4 1/2 inch", "1/2"),
    ("Use 3/8 1/2 or 3/4", "1/2"),
    ("Type 2 — 1/2 inch", "1/2"),
    ("Run 2 12/2 cables", "12/2"),
    ("Run 2 120/240-volt circuits", "120/240"),
    ("By Ord. 12 1/2/2020", "1/2/2020"),
  )
  expect found_in("@section 9\n{text}", typed) == ["9"]
}
