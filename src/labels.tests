// References that are shortened to their labels, as in "Sections 210.8(A) and (B)".
import ./catalog { Catalog }
import ./fixtures { edition_on, lines_of, nth_ordinance }
import ./links { Destination }
import ./screens { desk_with }
import ./section_page

const parts = "@section 210.8\n@section 210.8(A)\n@section 210.8(B)\n@section 210.8(C)"
const shift = "@repeal 210.8(B)\n@renumber 210.8(C) to 210.8(B)"

// Section 100 has the `text`, and Ord. 1, Ord. 2 and so on make the `changes`.
fn book_of(text: Str, sections: Str, changes: [Text]) -> Catalog {
  source = List.filled_by(changes.size, at => nth_ordinance(at + 1, changes[at])).join("")
  Catalog(edition_on("2100-01-01", "@section 100\n{text}\n{sections}", source))
}

fn shown(book: Catalog) -> Text {
  page = section_page.lay_out(book, 0, 100_000)
  lines_of(page)[page.word_rows[0]..].join("\n")
}

test "a label is a link, and says what has become of its section" {
  text = "See Sections 210.8(A), (B), and (C)."
  var desk =
    desk_with("2018-12-31", "@section 100\n{text}\n{parts}", nth_ordinance(1, shift), (200, 30))
  expect desk.read("") == "100 {text}"
  expect desk.read("\t\t\t\r") == "210.8(C)"
  expect desk.read("b\t\r") == "210.8(A)"
  expect desk.read("bd2019-01-01\r")
    == "100 See Sections 210.8(A), 210.8(B) [repealed by Ord. 1], "
      + "and 210.8(B) [renumbered from 210.8(C) by Ord. 1]."
}

test "labels replace those of the reference before them, from the last of their kind" {
  text = "Use 250.52(A)(1) through (A)(3) or (B)."
  expect shown(book_of(text, "@section 250.52", ["@renumber 250.52 to 250.53"]))
    == "Use 250.53(A)(1) [renumbered from 250.52(A)(1) by Ord. 1] "
      + "through 250.53(A)(3) [renumbered from 250.52(A)(3) by Ord. 1] "
      + "or 250.53(B) [renumbered from 250.52(B) by Ord. 1]."
}

test "any other label is plain text" {
  (text, link_count) = each(
    ("Meet 210.8(A) and (2) be listed.", 1),
    ("See Section 210.8 and (B).", 1),
    ("See Table 210.8(A) and (B).", 0),
    ("See Sections 210.8(A) and (B) of the Fire Code.", 0),
    ("  (A) Bathrooms, as in 210.8(A), or\n  (B) Garages.", 1),
    ("See 210.8(A) or\n\n(B) Garages.", 1),
    ("See 210.8(A) (B), 210.8(A); (B), 210.8(A) and (b) or 210.8(A) and (2) or (B).", 4),
    ("See 210.8(A), (GFCI) or 210.8(A)(a), (reserved).", 2),
    ("See 999.9(A) and (B).", 0),
  )
  book = book_of(text, parts, [shift])
  expect shown(book) == text and links.in_section(book, 0).size == link_count
}

// Changes that can follow each other in any order. One that can't be made does nothing.
const shuffles: List<Text> = [
  "@repeal 210.8(B)",
  "@insert 210.8(B)",
  "@insert 210.8(B)(1)",
  "@insert 210.8",
  "@renumber 210.8(C) to 210.8(B)",
  "@renumber 210.8(B) to 210.8(C)\n@renumber 210.8(C) to 210.8(B)",
  "@renumber 210.8(C) to 7",
  "@renumber 210.8(A) to 215.1(D)",
  "@renumber 210.8 to 210.9",
  "@renumber 210.8 to 210.9\n@renumber 210.9 to 210.8",
  "@repeal 210.9",
]

fn shuffled(choices: [u8]) -> List<Text> {
  choices.first_items(6).map(choice => shuffles[choice % shuffles.size])
}

fn destinations(book: Catalog) -> List<Destination> {
  links.in_section(book, 0).map(link => link.destination)
}

type Third = Int where 0 <= it <= 2

// An item such as (B)(1)(a). Up to `omitted` labels are left out, if the last item shares them.
data Item { path: (Third, Third, Third), depth: Third, omitted: Third, joint: u8 }

fn Item.labels(self) -> List<Text> {
  all: List<Text> = [
    ["(A)", "(B)", "(C)"][@path.0],
    ["(1)", "(2)", "(10)"][@path.1],
    ["(a)", "(b)", "(iii)"][@path.2],
  ]
  copy all[..=@depth]
}

test "a label leads where its full number would, and reads like it once that has a remark" (
  first: Item,
  rest: [Item],
  choices: [u8],
) {
  joints = [", ", " and ", " or ", " through ", ", and ", ", or ", " and/or ", "\n  and "]
  (sections, changes) = (each(parts, "@section 210.8"), shuffled(choices))
  var last = first.labels(), short = "{each("See", "Sections")} 210.8{first.labels().join("")}"
  var full = copy short, expected = shown(book_of(short, sections, changes))
  for item in rest.first_items(5) {
    (labels, joint) = (item.labels(), joints[item.joint % joints.size])
    var omitted = min(item.omitted, min(last.size, labels.size) - 1)
    while labels[..omitted] != last[..omitted] { omitted -= 1 }
    (number, label) = ("210.8{labels.join("")}", labels[omitted..].join(""))
    alone = shown(book_of(number, sections, changes))
    short.add(joint + label)
    full.add(joint + number)
    expected.add(joint + if alone == number { label } else { alone })
    last = labels
  }

  book = book_of(short, sections, changes)
  expect destinations(book) == destinations(book_of(full, sections, changes))
  expect shown(book) == expected
}

// Returns the number that the first reference shows.
fn first_number(book: Catalog) -> Text {
  :section(target) = destinations(book)[0] else panic("it cites a section")
  target.number
}

test "a label that's added later goes by the number that its author saw" (
  before: [u8],
  after: [u8],
) {
  (text, sections) = ("See 210.8(A) too.", each(parts, "@section 210.8"))
  seen = first_number(book_of(text, sections, shuffled(before))).cut('(').0 + "(B)"
  books = ["(B)", "Section {seen}"].map(added => {
    change = "@amend 100\n@strike too\n@add or {added}"
    book_of(text, sections, shuffled(before) + [change] + shuffled(after))
  })

  expect destinations(books[0]) == destinations(books[1])
}

test "a label keeps its section when the number before it is brought up to date" (
  before: [u8],
  after: [u8],
) {
  (text, sections) = ("See 210.8(A) and (B).", each(parts, "@section 210.8"))
  earlier = shuffled(before).filter(change => not change.contains("215.1"))
  change = "@amend 100\n@after See\n@strike 210.8(A)\n@add {first_number(book_of(text, sections, earlier))}"
  led_to = [Text("@append 100\nMore."), change].flat_map(middle => {
    destinations(book_of(text, sections, earlier + [middle] + shuffled(after)))
  })

  [_, :section(untouched), _, :section(amended)] = led_to else panic("each has two references")
  expect (amended.section, amended.number) == (untouched.section, untouched.number)
}
