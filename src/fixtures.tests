// Helpers for the tests of several modules.
import time { Date }
import ./amendments { Amendment }
import ./flow { Page }
import ./laws { Law }
import ./library { Library }
import ./readoption
import ./rulebook
import ./rules { Rules }

pub fn day(text: Str) -> Date { Date.parse(text) else panic("a test's date is valid") }

pub fn amendments_in(source: Str, editions: [Date] = []) -> List<Amendment> {
  if source.is_empty() { return [] }
  readoption.spell_out(amendments.parse(source, "local.txt"), editions)
}

// Returns the editions in `books`, of which the first is the earliest, with the amendments in
// `source`.
pub fn library_of(books: [Str], source: Str = "") -> Library {
  editions = books.map(book => Frozen.of(rulebook.parse(book)))
  found = amendments_in(source, editions.map(book => book.effective))
  later = editions[1..].map(book => Law.edition(book)) + found.map(each => Law.amendment(each))
  Library { earliest: editions[0], later }
}

pub fn rules_of(date: Str, books: [Str], source: Str = "") -> Rules {
  library_of(books, source).as_of(day(date)) else panic("a test's date has an edition")
}

// Assembles a base of these `sections`, effective in 2018, with the amendments in `source`.
pub fn rules_on(date: Str, sections: Str, source: Str = "") -> Rules {
  rules_of(date, ["@code Test Code\n@effective 2018-01-01\n{sections}"], source)
}

// Returns the source of an edition, whose `body` begins at line 4.
pub fn edition(name: Str, effective: Str, body: Str) -> Text {
  "@code Test Code\n@edition {name}\n@effective {effective}\n{body}\n"
}

// Returns the source of "Ord. N", whose changes begin at its line 3. Unless it's given a day to
// take effect `on`, that's N years after 2018-01-01.
pub fn ordinance(number: Int, changes: Str, on: Str? = none) -> Text {
  "@amendment Ord. {number}\n@effective {on else "{2018 + number}-01-01"}\n{changes}\n"
}

pub fn lines_of(page: Page) -> List<Text> {
  page.rows.map(row => Text(row.map(run => run.text).join("").trim_end()))
}
