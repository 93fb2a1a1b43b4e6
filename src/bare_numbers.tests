// References that cite a section by its number alone, as electrical codes do.
import ./catalog { Catalog }
import ./fixtures { catalog_on, code_of, library_of, ordinance }
import ./history
import ./readers { opened_from, page_at }
import ./screens { Desk, desk_on }
import ./search { Query }

const electrical: Str = embed "../samples/electrical/base.txt"
const electrical_amendments: Str = embed "../samples/electrical/amendments.txt"

// Returns the electrical sample with no "Section" before its numbers, opened on this permit date.
fn electrical_on(date: Str) -> Desk {
  desk_on(
    date,
    library_of([electrical.replace("Section ", "")], electrical_amendments.replace("Section ", "")),
  )
}

fn catalog_of(sections: Str, source: Str, date: Str = "2030-01-01") -> Catalog {
  catalog_on(date, code_of(sections, source))
}

fn last_line(book: Catalog, id: Size) -> Text {
  page_at(book, id).last() else panic("a section has a caption")
}

test "a bare number says that its section was repealed or renumbered, and can be followed" {
  var desk = electrical_on("2025-01-01")
  expect desk.read("/210.9(A)\r").contains("except as 210.8(B) [repealed by Ord. 2022-05] allows")
  expect desk.read("/210.52\r")
    .contains("protected as 210.9(A)(2) [renumbered from 210.8(A)(2) by Ord. 2024-11] requires")
  expect desk.read("\x1b[Z\r").starts_with("210.9(A) Dwellings")
}

test "until then it reads as written, and can be followed" {
  var desk = electrical_on("2022-05-31")
  expect desk.read("/210.52\r").contains("protected as 210.8(A)(2) requires")
  text = desk.read("\x1b[Z\r")
  expect text.starts_with("210.8(A) Dwellings") and text.contains("except as 210.8(B) allows")
  expect desk.read("\x1b[Z\r").starts_with("210.8(B) Snow-melting equipment")
}

const appliances = "@section 210.8\nSee 422.5(A).\n@section 422.5 Appliances"

fn local_rule() -> Text {
  ordinance(1, "@renumber 422.5 to 422.6\n@insert 422.5 Local rule\nIn addition to 422.6.")
}

test "a bare number means the section that had it when it was written" {
  book = catalog_of(appliances, local_rule())
  expect last_line(book, 0) == "See 422.6(A) [renumbered from 422.5(A) by Ord. 1]."
  expect last_line(book, 2) == "In addition to 422.6."
  expect opened_from(book, each(0, 2)) == ["422.6 Appliances"]
}

test "a bare number can be quoted as it was written or as it reads" {
  change = "@amend 210.8\n@strike {each("422.5(A)", "422.6(A)")}\n@add above"
  expect last_line(catalog_of(appliances, local_rule() + ordinance(2, change)), 0) == "See above."
}

test "a search and a history have a bare number as it reads" {
  book = catalog_of(appliances, local_rule())
  expect book.search(Query("see 422.6")) == [0] and book.search(Query("see 422.5")).is_empty()
  token = history.entries(book.rules, book.section(0))[0].body[1]
  expect token.text == "422.6(A)" and token.remark == "renumbered from 422.5(A) by Ord. 1"
}

test "measurements, tables and other codes' numbers stay as written" {
  prose = "Use 304.8 mm, a factor of 1.25, Tables 304.7 and 304.8, ASHRAE 90.1, "
    + "304.7 of the Building Code, IBC Section 304.7 and grade 77.7."
  base = "@section 5\n{prose}\n@section 1.25\n@section 90.1\n@section 304.7\n@section 304.8"
  moves = "@renumber 1.25 to 1.26\n@renumber 90.1 to 90.2\n"
    + "@renumber 304.7 to 305.7\n@renumber 304.8 to 305.8"
  book = catalog_of(base, ordinance(1, moves), each("2018-12-31", "2019-01-01"))
  expect last_line(book, 0) == prose and opened_from(book, 0).is_empty()
}

test "a bare number that only later became a section's isn't a reference" {
  source = ordinance(1, "@insert 77.7\n@append 5\nSee 77.7.") + ordinance(2, "@repeal 77.7")
  book = catalog_of("@section 5\nUse grade 77.7.", source)
  expect page_at(book, 0)[2..] == ["Use grade 77.7.", "", "See 77.7 [repealed by Ord. 2]. [Ord. 1]"]
}

test "a bare number that had been vacated means the last section to have had it" {
  source = ordinance(1, "@repeal 77.7") + ordinance(2, "@replace 5\nSee 77.7.")
  expect last_line(catalog_of("@section 5\n@section 77.7", source), 0)
    == "See 77.7 [repealed by Ord. 1]."
}

const rooms = """
  @section 100 Rooms
    B. Garages, under Sections 210.8 and 210.12
    C. Attics, under 210.12
    m. Sheds

    Kitchen        210.12
    Second floor   210.12
    Meter base     210.12

    Keep it 210.12
    mm away.

  Test it at 210.12
  MPa or more.
  @section 210.8 GFCI
  @section 210.12 AFCI
  """

test "a reference at the end of a row is followed, unless its unit runs on to the next" {
  book = catalog_of(rooms, ordinance(1, "@repeal 210.12"))
  expect page_at(book, 0)[1..] == [
    "  B. Garages, under Sections 210.8 and 210.12 [repealed by Ord. 1]",
    "  C. Attics, under 210.12 [repealed by Ord. 1]",
    "  m. Sheds",
    "",
    "  Kitchen        210.12 [repealed by Ord. 1]",
    "  Second floor   210.12 [repealed by Ord. 1]",
    "  Meter base     210.12 [repealed by Ord. 1]",
    "",
    "  Keep it 210.12",
    "  mm away.",
    "",
    "Test it at 210.12 MPa or more.",
  ]
  expect opened_from(book, 0) == [Text("210.8 GFCI")] + List.filled(5, Text("210.12 AFCI"))
}

fn with_110_moved(text: Str) -> Catalog {
  catalog_of(
    "@section 100\n{text}\n@section 110 General\n@section 110A Annex\n@section 210.8 GFCI",
    ordinance(1, "@renumber 110 to 111\n@repeal 110A"),
  )
}

test "a voltage after a citation reads as written" {
  text = "Under Section 210.8, " + each(
    "110- through 250-volt receptacles need protection.",
    "110 or 120 volts is allowed.",
    "120- and 240-volt circuits are allowed.",
    "125V receptacles need protection.",
  )
  book = with_110_moved(text)
  expect last_line(book, 0) == text and opened_from(book, 0) == ["210.8 GFCI"]
}

test "a section whose number looks like a voltage or a current is still cited" {
  (moved, gone) = ("111 [renumbered from 110 by Ord. 1]", "110A [repealed by Ord. 1]")
  expect last_line(with_110_moved("See Sections 210.8, 110 and 110A."), 0)
    == "See Sections 210.8, {moved} and {gone}."
  expect last_line(with_110_moved("See Sections 110, 110A and 210.8."), 0)
    == "See Sections {moved}, {gone} and 210.8."
}
