import ./fixtures { catalog_on, code_of, ordinance }
import ./readers { page_at }
import ./screens { desk_on, right }

// Returns each warning that's drawn, after the number of its section.
fn warnings(date: Str, sections: Str, source: Str) -> List<Text> {
  book = catalog_on(date, code_of(sections, source))
  book.contents.flat_map(id => {
    lines = page_at(book, id)
    lines.filter(line => line.starts_with("!")).map(line => "{book.caption(id)} {line}")
  })
}

const with_items = "@section 210\n@section 210.8\n  (A) Bathrooms.\n  (B) Garages.\n@section 210.9"

test "a failed change to an item is reported at the section that holds it" {
  source = ordinance(1, "@repeal 210.8(B)")
  report = "! Ord. 1 can't repeal 210.8(B): there's no section 210.8(B)."
  expect warnings("2019-01-01", with_items, source) == ["210.8 {report}"]
  expect warnings("2018-12-31", with_items, source).is_empty()

  var desk = desk_on("2019-01-01", code_of(with_items, source))
  expect desk.read(right) == "210.8 {report} (A) Bathrooms. (B) Garages."
  screen = desk.press("")
  expect screen.lines()[0].contains("1 change not made")
  expect screen.lines().filter(line => line.starts_with(" !")).map(line => line.words().get(1))
    == ["210.8"]
  expect not desk.press("d2018-12-31\r").contains("not made")
}

test "a failed repeal or renumbering is reported at the subsections that were in force" {
  sections = ["305", "305.1", "306", "306.1", "308.1", "3051"].map(each => "@section {each}\n")
  source = ordinance(1, "@renumber 305 to 306\n@repeal 308")
    + ordinance(2, "@renumber 306.1 to 307.1\n@insert 305.2 New\nText.")
  (date, moved) = each(("2019-01-01", "306.1"), ("2020-01-01", "307.1"))
  first = "! Ord. 1 can't renumber 305 to 306: there would be two sections 306."
  expect warnings(date, sections.join(""), source) == [
    "305 {first}",
    "305.1 {first}",
    "306 {first}",
    "{moved} {first}",
    "308.1 ! Ord. 1 can't repeal 308: there's no section 308.",
  ]
}

// Returns the sections that report something, once Ord. 1 and then Ord. 2 have been tried.
fn warned(first: Str, second: Str) -> List<Text> {
  source = ordinance(1, first) + ordinance(2, second)
  warnings("2020-01-01", with_items, source).map(line => Text(line.cut(' ').0))
}

test "only the nearest section holds an item" {
  change = each("@repeal 210.8(C)(2)", "@append 210.8(C)(2)\nA", "@amend 210.8(C)\n@strike A")
  expect warned("@insert 210.8(C)", change) == ["210.8(C)"]
}

test "an item is reported at its section, though that has moved or the item was once a section" {
  expect warned("@renumber 210.8 to 211", "@repeal 210.8(B)") == ["211"]
  expect warned("@insert 210.8(B)\n@repeal 210.8(B)", "@repeal 210.8(B)") == ["210.8", "210.8(B)"]
}
