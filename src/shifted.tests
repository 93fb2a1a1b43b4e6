// Readopting an ordinance once the numbers that it used have gone to other sections.
import ./catalog { Catalog }
import ./fixtures { catalog_on, edition, library_of, ordinance }
import ./library { Library }
import ./problems
import ./readers { cited_in, page }
import ./stories {
  all_three, cite_move_and_quote, fifth, shift_and_replace, shifting_editions, three_changes,
}

fn shifting(source: Str) -> Library { library_of(shifting_editions, source) }

// Returns the lines below this caption, without those that name an amendment or an edition.
fn body(book: Catalog, caption: Str) -> List<Text> {
  page(book, caption)[1..].filter(line => not line.starts_with("◆"))
}

fn reports(book: Catalog) -> List<Text> {
  book.rules.problems.map(problem => problems.describe(book.rules, problem))
}

fn went_elsewhere(number: Str, fate: Str) -> Text {
  "its section {number} was {fate}, and {number} went to another section"
}

test "a readopted change isn't made on the section that has taken its number" {
  (date, name) = each(("2022-03-01", "Ord. 5"), ("2025-01-01", "Ord. 7"))
  (verb, text) = each(("replace", "\nUse steel sleeves."), ("repeal", ""))
  book = catalog_on(
    date,
    shifting(
      three_changes("@{verb} 305.5{text}") + fifth() + ordinance(7, "@readopt Ord. {each(5, 1)}")
    ),
  )
  moved = "! {name} can't amend 305.4: its section 305.4 was renumbered 305.6 by the 2021 edition, "
    + "and 305.4 went to another section."
  expect body(book, "305.4 Corrosion") == [moved, "Wrap pipe for 12 inches past a footing."]
  expect body(book, "305.6 Freezing") == [moved, "Bury pipe 12 inches deep."]

  repealer = if verb == "repeal" { "Ord. 1" } else { "the 2021 edition" }
  gone = "! {name} can't {verb} 305.5: {went_elsewhere("305.5", "repealed by {repealer}")}."
  expect body(book, "305.5 Plates") == [gone, "Shield pipe at studs."]
  expect body(book, "305.5 Sleeves") == [gone]
  expect body(book, "312 Tests") == ["Test pipe with air.", "", "Call a day ahead. [{name}]"]
}

test "nor is it if a lapsed ordinance had moved the numbers, unless that's readopted first" {
  alone = catalog_on("2022-03-01", shifting(shift_and_replace + fifth("@readopt Ord. 2")))
  report =
    "! Ord. 5 can't replace 313: {went_elsewhere("313", "renumbered 312 by the 2021 edition")}."
  expect body(alone, "313 Fees") == [report, "Pay $50."]
  expect body(alone, "312 Tests") == [report, "Test pipe with air."]

  both = catalog_on(
    "2022-03-01",
    shifting(shift_and_replace + fifth("@readopt Ord. 1\n@readopt Ord. 2")),
  )
  expect body(both, "313 Tests") == ["Test it twice."] and reports(both).is_empty()
}

test "a change is for the section that it found, even if it couldn't be made there" {
  change = each("@amend 305.4\n@strike footing\n@add wall", "@renumber 305.4 to 305.5")
  book = catalog_on("2022-03-01", shifting(ordinance(1, change) + fifth()))
  [report] = reports(book) else panic("it's reported once")
  expect report.ends_with("{went_elsewhere("305.4", "renumbered 305.6 by the 2021 edition")}.")
  expect body(book, "305.4 Corrosion") == ["! {report}", "Wrap pipe for 12 inches past a footing."]
  expect body(book, "305.6 Freezing")[0] == "! {report}"
}

test "a renumbering says what became of each section that it was to move, and none moves" {
  moves = "@renumber 305.4 to 306\n@renumber 312 to 307\n@renumber 305.5 to 308"
  source = ordinance(1, moves) + fifth("@renumber 305.6 to 305.7\n@readopt Ord. 1")
  book = catalog_on("2022-03-01", shifting(source))
  freezing = "renumbered 306 by Ord. 1, then renumbered 305.6 by the 2021 edition, "
    + "then renumbered 305.7 by Ord. 5"
  sleeves = "renumbered 308 by Ord. 1, then repealed by the 2021 edition"
  report = "! Ord. 5 can't renumber 305.4 to 306, 312 to 307, 305.5 to 308: "
    + "{went_elsewhere("305.4", freezing)}; {went_elsewhere("305.5", sleeves)}."
  for caption in ["305.4 Corrosion", "305.5 Plates", "305.7 Freezing", "308 Sleeves", "312 Tests"] {
    expect body(book, caption)[0] == report
  }
}

test "a change that has never found a section goes by the number, and is then for that section" {
  source = ordinance(1, "@replace 305.6\nBury it deep.")
    + fifth()
    + ordinance(7, "@renumber 305.6 to 305.7\n@insert 305.6 Pans\n@readopt Ord. {each(1, 5)}")
  expect body(catalog_on("2022-03-01", shifting(source)), "305.6 Freezing") == ["Bury it deep."]
  report = "! Ord. 7 can't replace 305.6: {went_elsewhere("305.6", "renumbered 305.7 by Ord. 7")}."
  book = catalog_on("2025-01-01", shifting(source))
  expect body(book, "305.6 Pans") == [report] and body(book, "305.7 Freezing")[0] == report
}

test "a number that was in doubt found no section" {
  source = ordinance(1, "@insert 313 Pans\n@append 313\nDrain them.")
    + ordinance(4, "@repeal 313", on: "2022-02-01")
    + fifth()
  expect body(catalog_on("2022-03-01", shifting(source)), "313 Pans") == ["Drain them."]
}

test "a readopted reference keeps its section, and the amendment's own goes by today's numbers" {
  cited = "@insert 504.3 Straps\n@append 504.1\nSee Section 305.4, Section 305.5 and Section 504.3."
  source = ordinance(1, cited)
    + fifth("@readopt Ord. 1\n@append 312\nSee Section 305.4.")
    + ordinance(7, "@readopt Ord. 5")
  book = catalog_on(each("2022-03-01", "2025-01-01"), shifting(source))
  text = "Fit a relief valve.\n\nSee Section 305.6 [renumbered from 305.4 by the 2021 edition], "
    + "Section 305.5 [repealed by the 2021 edition] and Section 504.3."
  expect cited_in(book, "504.1") == (text, ["305.6 Freezing", "305.5 Sleeves", "504.3 Straps"])
  expect cited_in(book, "312") == ("Test pipe with air.\n\nSee Section 305.4.", ["305.4 Corrosion"])
}

test "a readopted reference follows a move that's readopted with it, and can be quoted" {
  (readopted, shown, caption) = each(
    (all_three, "314 [renumbered from 312 by Ord. 5] before backfill", "314 Tests"),
    ("@readopt Ord. 1", "312", "312 Tests"),
  )
  book = catalog_on("2022-03-01", shifting(cite_move_and_quote + fifth(readopted)))
  expect cited_in(book, "504.1")
    == ("Fit a relief valve.\n\nTest it under Section {shown}.", [Text(caption)])
}

test "a reference keeps its section in every kind of readopted text" {
  (change, number) = each(
    ("@replace 313\nSee 305.4.", "313"),
    ("@amend 313\n@strike Pay $50\n@add See 305.4", "313"),
    ("@insert 314 Fees\nSee 305.4.", "314"),
  )
  book = catalog_on("2022-03-01", shifting(ordinance(1, change) + fifth()))
  expect cited_in(book, number)
    == ("See 305.6 [renumbered from 305.4 by the 2021 edition].", ["305.6 Freezing"])
}

test "so does one in a heading" {
  (verb, number) = each(("replace", "313"), ("insert", "314"))
  book = catalog_on("2022-03-01", shifting(ordinance(1, "@{verb} {number} Under 305.5") + fifth()))
  expect body(book, "{number} Under 305.5 [repealed by the 2021 edition]").is_empty()
}

test "a bare number that no section had yet doesn't become a reference" {
  book =
    catalog_on("2022-03-01", shifting(ordinance(1, "@replace 313\nUse grade 305.6.") + fifth()))
  expect cited_in(book, "313") == ("Use grade 305.6.", [])
}

test "a readopted number that looks like a quantity goes by its own ordinance's sections" {
  (sections, sentence) = ("@section 100\n@section 101\n@section 210.8", "See Sections 210.8, 110A.")
  first = edition("2018", "2018-01-01", sections)
  second = edition("2021", "2022-01-01", "{sections}\n@section 110A")
  source = ordinance(1, "@append 100\n{sentence}")
    + fifth("@readopt Ord. 1\n@append 101\n{sentence}\n@repeal 110A")
  book = catalog_on("2022-03-01", library_of([first, second], source))
  expect cited_in(book, "100") == (sentence, ["210.8"])
  expect cited_in(book, "101")
    == ("See Sections 210.8, 110A [repealed by Ord. 5].", ["210.8", "110A"])
}
