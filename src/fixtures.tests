// Helpers for the tests of several modules.
import time { Date }
import ./amendments
import ./flow { Page }
import ./rulebook
import ./rules { Rules }

pub fn day(text: Str) -> Date { Date.parse(text) else panic("a test's date is valid") }

// Assembles a base of these `sections`, effective in 2018, with the amendments in `source`.
pub fn rules_on(date: Str, sections: Str, source: Str = "") -> Rules {
  book = rulebook.parse("@code Test Code\n@effective 2018-01-01\n{sections}")
  all = if source.is_empty() { [] } else { amendments.parse(source, "local.txt") }
  rules.assemble(book, all, day(date))
}

// Returns the source of an edition, whose `body` begins at line 4.
pub fn edition(name: Str, effective: Str, body: Str) -> Text {
  "@code Test Code\n@edition {name}\n@effective {effective}\n{body}\n"
}

// Returns the source of an amendment named "Ord. N", effective on July 1 of the year 2000 + N.
pub fn ordinance(year: Int, changes: Str) -> Text {
  "@amendment Ord. {year}\n@effective {2000 + year}-07-01\n{changes}\n"
}

// Returns the source of "Ord. 1", effective on 2019-01-01, or of one that's some years later.
pub fn nth_ordinance(number: Int, changes: Str) -> Text {
  "@amendment Ord. {number}\n@effective {2018 + number}-01-01\n{changes}\n"
}

pub fn lines_of(page: Page) -> List<Text> {
  page.rows.map(row => Text(row.map(run => run.text).join("").trim_end()))
}
