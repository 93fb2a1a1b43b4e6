// What the inspector sees when several editions are loaded.
import extra/tui { Style }
import ./catalog { Catalog }
import ./fixtures { catalog_on, edition, library_of, ordinance, rules_on }
import ./history_page
import ./library { Library }
import ./problems
import ./readers { all_pages, id_of, page }
import ./screens { Desk, desk_on, end, escape }
import ./search { Query }
import ./stories { edition_2018, edition_2021, ordinance_1, ordinances_3_and_4, sections_2021 }
import ./styles

const ordinance_2 = ordinance(
  2,
  "@amend 305.6\n@strike 18\n@add 42\n@append 312\nSee Section 305.4.1 and Section 305.5.",
  on: "2022-01-01",
)

const edition_2024 = edition("2024", "2025-01-01", sections_2021)
const by_2021 = "by the 2021 edition, effective 2022-01-01"

// Returns both editions, Ord. 1 and the amendments in `more`.
fn both_editions(more: Str = "") -> Library {
  library_of([edition_2018, edition_2021], ordinance_1 + more)
}

fn top_line(screen: Str) -> Text { screen.lines()[0].words().list().join(" ") }

// Returns each entry's title, its removed words and its added ones.
fn history_of(book: Catalog, number: Str) -> List<(Text, Text, Text)> {
  history_page.blocks(book.rules, book.section(id_of(book, number)))
    .map(block => (block.title, marked(block, styles.removed), marked(block, styles.added)))
}

fn marked(block: history_page.Block, style: Style) -> Text {
  block.pieces
    .map(piece => piece.runs[0])
    .filter(run => run.style == style)
    .map(run => run.text)
    .join(" ")
}

test "on the day before an edition, every screen is as it is without it" {
  var both = desk_on("2021-12-31", both_editions())
  var lone = Desk(library_of([edition_2018], ordinance_1))
  expect top_line(lone.press("2021-12-31\r"))
    == "Permit date 2021-12-31 2018 edition Test Code 1 amendment (a)"
  for key in ("hh\t\rbj".repeat(6) + "aa??/305.6").chars {
    expect both.press("{key}") == lone.press("{key}") and both.frame().runs() == lone.frame().runs()
  }

  expect both.press("").contains("0 sections found")
  expect both.read("\x15305.4\r").ends_with("Bury pipe 36 inches deep.")
  expect both.read("/312\r") == "312 Tests ◆ Repealed by Ord. 1, effective 2019-01-01"
}

test "on its first day an edition reads as printed, and says what it renumbered and repealed" {
  expect all_pages(catalog_on("2022-01-01", both_editions())) == [
    ["305.5 Plates", "Shield pipe at studs."],
    ["305.5 Sleeves", "◆ Repealed {by_2021}"],
    ["305.6 Freezing", "◆ Renumbered from 305.4 {by_2021}", "Bury pipe 18 inches deep."],
    ["305.6.1 Sewers", "◆ Renumbered from 305.4.1 {by_2021}", "Bury sewers too."],
    ["312 Tests", "Test pipe laid under Section 305.6."],
    ["504.1 Valves", "◆ Renumbered from 504.2 {by_2021}", "Fit a relief valve."],
    ["504.1 Straps", "◆ Repealed {by_2021}"],
  ]
  var desk = desk_on("2022-01-01", both_editions())
  expect top_line(desk.press(""))
    == "Permit date 2022-01-01 2021 edition Test Code 0 amendments (a)"
  expect desk.frame().runs().flatten().all(run => run.text.is_blank() or run.style.color != :yellow)
  expect desk.read("a") == "Amendments in force on 2022-01-01 None."
}

test "a search finds an earlier edition's numbers, and none of its words" {
  book = catalog_on("2022-01-01", both_editions())
  expect book.search(Query("504.2")).map(id => book.caption(id)) == ["504.1 Valves"]
  expect book.search(Query("305.4")).map(id => book.caption(id)) == ["305.6 Freezing"]
  expect book.search(Query(each("heater", "concrete", "36"))).is_empty()
}

test "a history runs back through earlier editions and lapsed amendments" {
  book = catalog_on("2022-01-01", both_editions())
  newest = "Base text of the 2021 edition, effective 2022-01-01"
  oldest = "Base text of the 2018 edition, effective 2018-01-01"
  expect history_of(book, "305.6") == [
    (newest, "305.4 36", "305.6 18"),
    ("Words changed by Ord. 1, effective 2019-01-01", "12", "36"),
    (oldest, "", ""),
  ]
  tests = "312 Tests Test pipe laid under Section 305.6 ."
  expect history_of(book, "312") == [
    (newest, "", tests),
    ("Repealed by Ord. 1, effective 2019-01-01", tests, ""),
    (oldest, "", ""),
  ]
  expect history_of(book, "504.1") == [
    (newest, "504.2", "504.1"),
    ("Renumbered by Ord. 1, effective 2019-01-01", "504.1", "504.2"),
    (oldest, "", ""),
  ]
  expect history_of(book, "305.5") == [(newest, "", "305.5 Plates Shield pipe at studs .")]
}

test "another date keeps her at her section, across editions" {
  var desk = desk_on("2022-01-01", both_editions())
  expect desk.read("/Valves\r").starts_with("504.1 Valves")
  expect desk.read("d2020-01-01\r").starts_with("504.2 Valves")
  expect desk.read("d2022-01-01\r").starts_with("504.1 Valves")
  expect desk.read("{end}d2020-01-01\r").ends_with("Strap the heater.")
  expect desk.read("d2022-01-01\r/Plates\r").starts_with("305.5 Plates")
  expect desk.press("d2020-01-01\r").contains("didn't exist on this date")
}

test "a section names just the governing edition's amendments" {
  book = catalog_on("2022-01-01", both_editions(ordinance_2))
  expect page(book, "305.6") == [
    "305.6 Freezing",
    "◆ Renumbered from 305.4 {by_2021}",
    "◆ Words changed by Ord. 2, effective 2022-01-01",
    "Bury pipe 42 inches deep.",
  ]
  expect page(book, "312")[2] == "Test pipe laid under Section 305.6."
  expect book.contents.filter(id => book.is_amended(id))
    == [id_of(book, "305.6"), id_of(book, "312")]
}

test "a third edition drops the second's lines, but a repeal still says what made it" {
  books: List<Text> = [edition_2018, edition_2021, edition_2024]
  book = catalog_on("2025-01-01", library_of(books, ordinance_1 + ordinance_2))
  expect page(book, "305.6") == ["305.6 Freezing", "Bury pipe 18 inches deep."]
  expect history_of(book, "305.6").size == 5
  expect all_pages(book)[1] == ["305.5 Sleeves", "◆ Repealed {by_2021}"]
}

test "a section that a lapsed amendment repealed names that, if no edition has printed it since" {
  expect all_pages(catalog_on("2022-01-01", both_editions(ordinance(2, "@repeal 305.5"))))[1]
    == ["305.5 Sleeves", "◆ Repealed by Ord. 2, effective 2020-01-01"]
}

test "a failed change is reported only while its edition governs" {
  (date, reported, depth) =
    each(("2021-12-31", 3, 36), ("2022-01-01", 0, 18), ("2023-01-01", 4, 18))
  var desk = desk_on(date, both_editions(ordinances_3_and_4))
  expect desk.press("").contains("1 change not made") == (reported > 0)
  expect desk.read("/Freezing\r").ends_with("Bury pipe {depth} inches deep.")
  expect desk.press("").contains("Ord. 4 can't") == (reported == 4)
  summary = desk.read("a")
  for number in [3, 4] {
    expect summary.contains("Ord. {number} can't") == (number == reported)
  }
}

test "the earliest edition's @repeal and @renumber lines have no effect" {
  var desk = Desk(library_of([edition_2021]))
  expect desk.press("2021-12-31\r").contains("only took effect on 2022-01-01")
  expect top_line(desk.press("\x152022-01-01\r")).contains("2022-01-01 2021 edition")
  book = catalog_on("2022-01-01", library_of([edition_2021]))
  expect all_pages(book).flatten()
    == sections_2021.lines().map(line => Text(line.trim_prefix("@section ")))
  expect book.contents.all(id => history_page.blocks(book.rules, book.section(id)).size == 1)
}

test "a reference follows its section from an earlier edition" {
  expect page(catalog_on("2022-01-01", both_editions(ordinance_2)), "312")[4]
    == "See Section 305.6.1 [renumbered from 305.4.1 by the 2021 edition] and Section 305.5. [Ord. 2]"
  var desk = desk_on("2022-01-01", both_editions(ordinance_2))
  expect desk.read("/312\r\t\t\t\r").starts_with("305.5 Plates")
}

test "a reference says that an edition repealed its section" {
  source = ordinance(2, "@insert 600") + ordinance(5, "@replace 312\nSee Section 600.")
  expect page(catalog_on("2023-01-01", both_editions(source)), "312")[2]
    == "See Section 600 [repealed by the 2021 edition]."
}

test "a vacant number means the section that an edition gave it to, and not the one that it repealed" {
  source = ordinance(5, "@renumber 504.1 to 505\n@replace 312\nSee Section 504.1.")
  expect page(catalog_on("2023-01-01", both_editions(source)), "312")[2]
    == "See Section 505 [renumbered from 504.1 by Ord. 5]."
}

test "a change to an earlier edition's number is told what the edition did with it" {
  first = edition("2018", "2018-01-01", "@section 1\n@section 2\n@section 3")
  second =
    edition("2021", "2022-01-01", "@renumber 1 to 7\n@renumber 2 to 8\n@section 7\n@section 8")
  source = ordinance(1, "@repeal 2") + ordinance(5, "@repeal 1\n@repeal 2\n@repeal 3")
  rules = rules_on("2023-01-01", library_of([first, second], source))
  expect rules.problems.map(problem => problems.describe(rules, problem)) == [
    "Ord. 5 can't repeal 1: 1 was renumbered 7 by the 2021 edition.",
    "Ord. 5 can't repeal 2: 2 was renumbered 8 by the 2021 edition.",
    "Ord. 5 can't repeal 3: 3 was repealed by the 2021 edition.",
  ]
}
