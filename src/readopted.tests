// What the inspector sees once an ordinance has been readopted.
import ./catalog { Catalog }
import ./fixtures { catalog_on, edition, library_of, ordinance }
import ./history
import ./history_page
import ./library { Library }
import ./readers { all_pages, page, page_at }
import ./screens { desk_on }
import ./stories { both_and_more, fifth, lapsed, steady_editions, third }
import ./styles

// Returns the editions, Ord. 1, Ord. 2 and the amendments in `more`.
fn lapsed_and(more: Str) -> Library { library_of(steady_editions, lapsed + more) }

// These are the days that Ord. 5 and Ord. 7 take effect.
fn in_2022(more: Str) -> Catalog { catalog_on("2022-03-01", lapsed_and(more)) }
fn in_2025(more: Str) -> Catalog { catalog_on("2025-01-01", lapsed_and(more)) }

test "before the readopting amendment, every screen is as it is without it" {
  date = each("2020-01-01", "2022-02-28")
  var readopted = desk_on(date, lapsed_and(fifth())), plain = desk_on(date, lapsed_and(""))
  for key in ("hh\t\rbj".repeat(4) + "aa??/504.3\r/heater").chars {
    expect readopted.press("{key}") == plain.press("{key}")
    expect readopted.frame().runs() == plain.frame().runs()
  }
}

test "only the readopting amendment is counted, listed and named" {
  var desk = desk_on("2022-03-01", lapsed_and(fifth()))
  expect desk.press("").contains(" 1 amendment (a)")
  expect desk.read("")
    == "305.4 Freezing ◆ Words changed by Ord. 5, effective 2022-03-01 Bury all pipe 36 inches deep."
  expect desk.styled(styles.local).any(text => text.trim() == "36")
  expect desk.read("a")
    == "Amendments in force on 2022-03-01 ◆ Ord. 5, effective 2022-03-01 readopt Ord. 1"
}

test "later changes build on readopted ones, and one that can't be made is reported" {
  source = fifth(both_and_more)
  expect page(in_2022(source), "305.4").last() == "Bury all pipe 42 inches deep."
  expect page(in_2022(source), "504.3").last() == "Strap the heater twice."
  expect page(in_2022(source), "708.1")[1..]
    == ["! Ord. 5 can't amend 708.1: the words “100” aren't there.", "Space them 75 feet apart."]
}

test "ordinances are readopted in the order written" {
  source = fifth("@readopt Ord. 2\n@readopt Ord. 1")
  expect page(in_2022(source), "504.3").last() == "Strap the heater once."
  var desk = desk_on("2022-03-01", lapsed_and(source))
  summary = desk.read("a")
  expect summary.contains("Ord. 5 can't amend 504.3: 504.3 was repealed by the 2021 edition.")
  expect summary.contains("Ord. 5 can't amend 708.1")
  expect summary.ends_with("readopt Ord. 2; readopt Ord. 1")
}

test "a change that failed before is tried again" {
  expect page(in_2022(third + fifth("@readopt Ord. 1\n@readopt Ord. 3")), "708.1")[1..]
    == ["◆ Words changed by Ord. 5, effective 2022-03-01", "Space them 60 feet apart."]
}

test "a readopted insertion that fails holds up the next ordinance's change to its number" {
  expect page(in_2022(fifth("@insert 504.3 Pans\nDrain it once.\n{both_and_more}")), "504.3")[2..]
    == [
      "! Ord. 5 can't insert 504.3: there would be two sections 504.3.",
      "! Ord. 5 can't amend 504.3: an earlier change of its own left the number 504.3 in doubt. Also, "
        + "its section 504.3 was repealed by the 2021 edition, and 504.3 went to another section.",
      "Drain it once.",
    ]
}

// Returns every section's page once Ord. 1 has been readopted by `source`.
fn pages_naming(source: Str) -> List<List<Text>> {
  [
    ["305.4 Freezing", "◆ Words changed by {source}", "Bury all pipe 36 inches deep."],
    ["312 Tests", "◆ Repealed by {source}"],
    ["504.3 Straps", "◆ Inserted by {source}", "Strap the heater once."],
    ["708.1 Cleanouts", "Space them 75 feet apart."],
  ]
}

test "a section that's inserted again continues the old one, with its history" {
  expect all_pages(in_2022(fifth())) == pages_naming("Ord. 5, effective 2022-03-01")
  book = in_2022(fifth())
  straps = book.section(book.contents[2])
  expect history_page.blocks(book.rules, straps).map(block => block.title) == [
    "Inserted by Ord. 5, effective 2022-03-01",
    "Repealed by the 2021 edition, effective 2022-01-01",
    "Words changed by Ord. 2, effective 2020-01-01",
    "Inserted by Ord. 1, effective 2019-01-01",
  ]
  newest = history.entries(book.rules, straps)[0]
  expect (newest.caption + newest.body).map(token => token.fate)
    == List.filled(7, history.Fate.added)

  var desk = desk_on("2022-03-01", lapsed_and(fifth()))
  expect desk.read("/504.3\r").ends_with("Strap the heater once.")
  expect desk.read("d2020-01-01\r").ends_with("Strap the heater twice.")
}

test "a readoption lapses too, and can itself be readopted" {
  expect all_pages(in_2025(fifth()))[0] == ["305.4 Freezing", "Bury all pipe 12 inches deep."]
  expect all_pages(in_2025(fifth() + ordinance(7, "@readopt Ord. {each(5, 1)}")))
    == pages_naming("Ord. 7, effective 2025-01-01")
}

test "an ordinance can be readopted after an edition without it" {
  expect all_pages(in_2025(ordinance(7, "@readopt Ord. 1")))
    == pages_naming("Ord. 7, effective 2025-01-01")
}

test "a section that had moved comes back with its first number, and references follow it" {
  moved = ordinance(3, "@renumber 504.3 to 504.4")
  expect all_pages(in_2022(moved + fifth())) == pages_naming("Ord. 5, effective 2022-03-01")
  cited = ordinance(4, "@replace 708.1\nSee Section 504.4.")
  expect page(in_2022(moved + cited + fifth()), "708.1").last()
    == "See Section 504.3 [renumbered from 504.4 by Ord. 5]."
}

test "it comes back even if the number that it lapsed with is in doubt" {
  source = ordinance(3, "@renumber 504.3 to 504.4") + fifth("@renumber 9 to 504.4\n@readopt Ord. 1")
  expect page(in_2022(source), "504.3").last() == "Strap the heater once."
}

// Returns the number of versions of each section that has been inserted, by 2025.
fn history_sizes(more: Str) -> List<Int> {
  in_2025(more).rules.register.sections[3..].map(section => section.versions.size)
}

test "each insertion continues its own section, though another had the number later" {
  pans = ordinance(3, "@repeal 504.3\n@insert 504.3 Pans")
  expect history_sizes(pans) == [3, 2]
  expect history_sizes(pans + ordinance(7, "@readopt Ord. 1")) == [4, 2]
  expect history_sizes(pans + ordinance(7, "@readopt Ord. 3")) == [3, 3]
  expect history_sizes(pans + ordinance(7, "@insert 504.3 Pans")) == [3, 2, 1]
}

test "an insertion that only worked when it was readopted continues that section" {
  source = ordinance(3, "@insert 504.3 Pans") + fifth("@readopt Ord. 3")
  expect history_sizes(source + ordinance(7, "@readopt Ord. {each(3, 5)}")) == [3, 3]
}

test "a readopted change isn't made, whether its number is vacant or another section's" {
  first = edition("2018", "2018-01-01", "@section 1 Pipes\n@section 2 Vents")
  second = edition(
    "2021",
    "2022-01-01",
    "@renumber 1 to 2\n@renumber 2 to 3\n@section 2 Pipes\n@section 3 Vents",
  )
  source = ordinance(1, "@append 2\nSee Section 2.\n@repeal 1") + fifth()
  book = catalog_on("2022-03-01", library_of([first, second], source))
  expect page_at(book, 0)[2..] == [
    "! Ord. 5 can't append to 2: its section 2 was renumbered 3 by the 2021 edition, "
      + "and 2 went to another section.",
    "! Ord. 5 can't repeal 1: 1 was renumbered 2 by the 2021 edition.",
  ]
}
