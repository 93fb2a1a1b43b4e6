// References that are shortened to their labels, as in "Sections 210.8(A) and (B)".
import ./catalog { Catalog }
import ./fixtures { catalog_on, code_of, edition, library_of, ordinance }
import ./history_page
import ./links
import ./readers { destinations, lines_of }
import ./screens { desk_on }
import ./search { Query }
import ./section_page
import ./stories { fifth }
import ./words

const parts = "@section 210.8\n@section 210.8(A)\n@section 210.8(B)\n@section 210.8(C)"
const shift = "@repeal 210.8(B)\n@renumber 210.8(C) to 210.8(B)"

// Section 100 has the `text`, and Ord. 1, Ord. 2 and so on make the `changes`.
fn book_of(text: Str, sections: Str, changes: [Text]) -> Catalog {
  source = List.filled_by(changes.size, at => ordinance(at + 1, changes[at])).join("")
  catalog_on("2100-01-01", code_of("@section 100\n{text}\n{sections}", source))
}

fn shown(book: Catalog) -> Text {
  page = section_page.lay_out(book, 0, 100_000)
  lines_of(page)[page.word_rows[0]..].join("\n")
}

test "a label is a link, and says what has become of its section" {
  text = "See Sections 210.8(A), (B), and (C)."
  var desk =
    desk_on("2018-12-31", code_of("@section 100\n{text}\n{parts}", ordinance(1, shift)), (200, 30))
  expect desk.read("") == "100 {text}"
  expect desk.read("\t\t\t\r") == "210.8(C)"
  expect desk.read("b\t\r") == "210.8(A)"
  expect desk.read("bd2019-01-01\r")
    == "100 See Sections 210.8(A), 210.8(B) [repealed by Ord. 1], "
      + "and 210.8(B) [renumbered from 210.8(C) by Ord. 1]."
}

test "labels replace those of the reference before them, from the last of their kind" {
  text = "Use 250.52(A)(1) through (A)(3) or (B)."
  expect shown(book_of(text, "@section 250.52", ["@renumber 250.52 to 250.53"]))
    == "Use 250.53(A)(1) [renumbered from 250.52(A)(1) by Ord. 1] "
      + "through 250.53(A)(3) [renumbered from 250.52(A)(3) by Ord. 1] "
      + "or 250.53(B) [renumbered from 250.52(B) by Ord. 1]."
}

test "any other label is plain text" {
  (text, link_count) = each(
    ("Meet 210.8(A) and (2) be listed.", 1),
    ("See Section 210.8 and (B).", 1),
    ("See Table 210.8(A) and (B).", 0),
    ("See Sections 210.8(A) and (B) of the Fire Code.", 0),
    ("  (A) Bathrooms, as in 210.8(A), or\n  (B) Garages.", 1),
    ("See 210.8(A) or\n\n(B) Garages.", 1),
    ("See 210.8(A) (B), 210.8(A); (B), 210.8(A) and (b) or 210.8(A) and (2) or (B).", 4),
    ("See 210.8(A), (GFCI) or 210.8(A)(a), (reserved).", 2),
    ("See 999.9(A) and (B).", 0),
  )
  book = book_of(text, parts, [shift])
  expect shown(book) == text and links.in_section(book, 0).size == link_count
}

// Changes that can follow each other in any order. One that can't be made does nothing.
const shuffles: List<Text> = [
  "@repeal 210.8(B)",
  "@insert 210.8(B)",
  "@insert 210.8(B)(1)",
  "@insert 210.8",
  "@renumber 210.8(C) to 210.8(B)",
  "@renumber 210.8(B) to 210.8(C)\n@renumber 210.8(C) to 210.8(B)",
  "@renumber 210.8(C) to 7",
  "@renumber 210.8(A) to 215.1(D)",
  "@renumber 210.8 to 210.9",
  "@renumber 210.8 to 210.9\n@renumber 210.9 to 210.8",
  "@repeal 210.9",
]

fn shuffled(choices: [u8]) -> List<Text> {
  choices.first_items(6).map(choice => shuffles[choice % shuffles.size])
}

type Third = Int where 0 <= it <= 2

// An item such as (B)(1)(a). Up to `omitted` labels are left out, if the last item shares them.
data Item { path: (Third, Third, Third), depth: Third, omitted: Third, joint: u8 }

fn Item.labels(self) -> List<Text> {
  all: List<Text> = [
    ["(A)", "(B)", "(C)"][@path.0],
    ["(1)", "(2)", "(10)"][@path.1],
    ["(a)", "(b)", "(iii)"][@path.2],
  ]
  copy all[..=@depth]
}

test "a label leads where its full number would, and reads like it once that has a remark" (
  first: Item,
  rest: [Item],
  choices: [u8],
) {
  joints = [", ", " and ", " or ", " through ", ", and ", ", or ", " and/or ", "\n  and "]
  (sections, changes) = (each(parts, "@section 210.8"), shuffled(choices))
  var last = first.labels(), short = "{each("See", "Sections")} 210.8{first.labels().join("")}"
  var full = copy short, expected = shown(book_of(short, sections, changes))
  for item in rest.first_items(5) {
    (labels, joint) = (item.labels(), joints[item.joint % joints.size])
    var omitted = min(item.omitted, min(last.size, labels.size) - 1)
    while labels[..omitted] != last[..omitted] { omitted -= 1 }
    (number, label) = ("210.8{labels.join("")}", labels[omitted..].join(""))
    alone = shown(book_of(number, sections, changes))
    short.add(joint + label)
    full.add(joint + number)
    expected.add(joint + if alone == number { label } else { alone })
    last = labels
  }

  book = book_of(short, sections, changes)
  expect destinations(book, 0) == destinations(book_of(full, sections, changes), 0)
  expect shown(book) == expected
  expect words.join(links.annotated(book.rules, book.passage(0))) == expected
  history = history_page.lay_out(history_page.blocks(book.rules, book.section(0)), 100_000)
  expect lines_of(history)[2..].join("\n") == expected
}

// Returns the number that the first reference shows.
fn first_number(book: Catalog) -> Text {
  destinations(book, 0)[0]?.number else panic("it cites a section")
}

test "a label that's added later goes by the number that its author saw" (
  before: [u8],
  after: [u8],
) {
  (text, sections) = ("See 210.8(A) too.", each(parts, "@section 210.8"))
  seen = first_number(book_of(text, sections, shuffled(before))).cut('(').0 + "(B)"
  books = ["(B)", "Section {seen}"].map(added => {
    change = "@amend 100\n@strike too\n@add or {added}"
    book_of(text, sections, shuffled(before) + [change] + shuffled(after))
  })

  expect destinations(books[0], 0) == destinations(books[1], 0)
}

test "a label keeps its section when the number before it is brought up to date" (
  before: [u8],
  after: [u8],
) {
  (text, sections) = ("See 210.8(A) and (B).", parts)

  // These would give (A) another parent, so that its new number is no mere update.
  earlier =
    shuffled(before).filter(change => not change.contains("215.1") and change != "@repeal 210.9")
  change = "@amend 100\n@after See\n@strike 210.8(A)\n@add {first_number(book_of(text, sections, earlier))}"
  led_to = [Text("@append 100\nMore."), change].flat_map(middle => {
    destinations(book_of(text, sections, earlier + [middle] + shuffled(after)), 0)
  })

  [_, some(untouched), _, some(amended)] = led_to else panic("each has two references")
  expect (amended.section, amended.number) == (untouched.section, untouched.number)
}

test "a label that named no section of its own goes by the number that's put before it" {
  changes: List<Text> = [
    "@insert 250.52(B)\n@amend 100\n@strike 210.8(A)\n@add 250.52(A)",
    "@repeal 250.52(B)",
  ]
  expect shown(book_of("See 210.8(A) and (B).", "{parts}\n@section 250.52", changes))
    == "See 250.52(A) and 250.52(B) [repealed by Ord. 2]."
}

test "a label that was only an item follows its section, though another takes the old number" {
  change = "@renumber 210.8 to 210.9\n@renumber 210.9 to 210.8\n@amend 100\n@strike 210.8(A)\n@add 210.9(A)"
  book = book_of("See 210.8(A) and (B).", "@section 210.8\n@section 210.9", [change])
  expect shown(book) == "See 210.9(A) and (B)."
  expect destinations(book, 0).map(target => target?.section) == [1, 1]
}

test "a label that leads nowhere says so" {
  expect shown(book_of("See Sections 9(A) and (B)", "", []))
    == "See Sections 9(A) [no such section] and (B) [no such section]"
}

test "a history marks a label that has changed" {
  book = book_of("See 210.8(A) or (B) here.", parts, ["@amend 100\n@strike B\n@add C", shift])
  change = history_page.lay_out(history_page.blocks(book.rules, book.section(0))[..1], 200)
  expect lines_of(change)[2]
    == "See 210.8(A) or 210.8(B) [repealed by Ord. 2] "
      + "210.8(B) [renumbered from 210.8(C) by Ord. 2] here."
}

test "a label can be quoted as it was written or as it's shown, but a shown number not in part" {
  (text, moved) = ("See 210.8(A) or (B)(1) here.", "@renumber 210.8 to 210.9")
  quote = each("210.8(A) or (B)(1)", "210.9(A) or (B)(1)", "210.9(A) or 210.9(B)(1)")
  expect shown(book_of(text, parts, [moved, "@amend 100\n@strike {quote}\n@add it"]))
    == "See it here."
  (change, result) = each(
    ("@after or\n@strike 210.9(B)(1)\n@add so", "or so here."),
    ("@strike 210.9(B)(1)", "or here."),
    ("@after 210.9(B)(1)\n@add above", "by Ord. 1] above here."),
  )
  expect shown(book_of(text, parts, [moved, "@amend 100\n{change}"])).ends_with(result)
  expect book_of(text, parts, [moved, "@amend 100\n@strike 210.9(B)"]).rules.problems.size == 1
}

test "a search finds a label by the number that it shows" {
  book = book_of("See 210.8(A) or (C).", parts, [shift])
  expect book.search(Query("see 210.8(B)")) == [0]
}

// Section 100 has one text in the 2018 edition, and another in the 2021 and 2024 ones. The 2021
// edition begins with these `lines`.
fn editions_of(text: Str, later_text: Str, sections: Str, lines: Str = "") -> List<Text> {
  [
    edition("2018", "2018-01-01", "@section 100\n{text}\n{sections}"),
    edition("2021", "2022-01-01", "{lines}\n@section 100\n{later_text}\n{sections}"),
    edition("2024", "2025-01-01", "@section 100\n{later_text}\n{sections}"),
  ]
}

// Ord. 5 readopts Ord. 1, which makes this `change`, and Ord. 7 readopts Ord. 5.
fn readopted_on(date: Str, books: [Text], change: Str) -> Catalog {
  source = ordinance(1, change) + fifth() + ordinance(7, "@readopt Ord. 5")
  catalog_on(date, library_of(books, source))
}

const swap = "@renumber 210.8 to 210.9\n@renumber 210.9 to 210.8"
const pair = "@section 210.8\n@section 210.9"

test "a readopted label keeps its section, whatever number the edition puts before it" {
  moved = "210.9(B) [renumbered from 210.8(B) by the 2021 edition]"
  (lines, number, label) = each(
    ("", "210.8(A)", Text("(B)")),
    ("", "210.9(A)", Text("210.8(B)")),
    (swap, "210.8(A)", moved),
    (swap, "210.9(A)", moved),
  )
  books = editions_of("See 210.8(A) too.", "See {number} too.", pair, lines)
  book =
    readopted_on(each("2022-03-01", "2025-01-01"), books, "@amend 100\n@strike too\n@add or (B)")
  expect shown(book) == "See {number} or {label}." and destinations(book, 0)[1]?.section == 1
}

test "a label that's first added by a readoption goes by the number that's then before it" {
  books = editions_of("See 210.8(A).", "See 210.8(A) too.", pair, swap)
  change = "@amend 100\n@strike too\n@add or (B)(1) and (2)"
  book = readopted_on(each("2022-03-01", "2025-01-01"), books, change)
  expect shown(book) == "See 210.8(A) or (B)(1) and (2)."
  expect destinations(book, 0).map(target => (target?.section, target?.number))
    == [(2, "210.8(A)"), (2, "210.8(B)(1)"), (2, "210.8(B)(2)")]
}

test "an edition's label goes by a readopted number that's put before it" {
  text = "See 210.8(A) and (B)."
  change = "@insert 210.9(B)\n@amend 100\n@strike 210.8(A)\n@add 210.9(A)"
  book = readopted_on(each("2019-01-01", "2022-03-01"), editions_of(text, text, pair), change)
  expect shown(book) == "See 210.9(A) and (B)."
  expect destinations(book, 0).map(target => target?.section) == [2, 3]
}

// Returns the changes as amendments of one day, which are numbered from `first`.
fn enacted(changes: [Text], first: Int, date: Str) -> Text {
  List.filled_by(changes.size, at => ordinance(first + at, changes[at], on: date)).join("")
}

test "readopting an ordinance never changes where its references and labels lead" (
  before: [u8],
  between: [u8],
  after: [u8],
) {
  (added, count) = each(("or (B)", 1), ("or (B)(1) and (2), (C)", 3), ("or 210.8(C) and (B)", 2))
  (number, lines) = (each("210.8(A)", "210.9(A)"), each("", swap))
  sections = each(pair, "{parts}\n@section 210.9")
  books = editions_of("See 210.8(A) too.", "See {number} too.", sections, lines)
  source = enacted(shuffled(before), 10, "2019-01-01")
    + ordinance(1, "@amend 100\n@strike too\n@add {added}", on: "2020-01-01")
    + enacted(shuffled(between), 20, "2022-02-01")
    + fifth("@readopt Ord. 1\n{shuffled(after).first() else ""}")
    + ordinance(7, "@readopt Ord. 5")
  led_to = ["2020-01-01", "2022-03-01", "2025-01-01"].map(date => {
    book = catalog_on(date, library_of(books, source))
    destinations(book, 0)[1..].map(target => target?.section)
  })

  expect led_to[0].size == count and led_to[1] == led_to[0] and led_to[2] == led_to[0]
}

test "\"thru\" and \"to\" join numbers, but only \"through\" joins labels" {
  (text, expected) = each(
    ("See Sections 305 thru 312.", "See Sections 305 thru 312 [repealed by Ord. 1]."),
    ("See Sections 305 to 312.", "See Sections 305 to 312 [repealed by Ord. 1]."),
    ("See 210.8(A) through (B).", "See 210.8(A) through 210.8(B) [repealed by Ord. 1]."),
    ("See 210.8(A) to (B).", "See 210.8(A) to (B)."),
  )
  sections = "@section 210.8\n@section 210.8(A)\n@section 210.8(B)\n@section 305\n@section 312"
  expect shown(book_of(text, sections, ["@repeal 312\n@repeal 210.8(B)"])) == expected
}
