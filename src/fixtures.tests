// Builds codes and ordinances from their source, for the tests of several modules.
import time { Date }
import ./amendments { Amendment }
import ./catalog { Catalog }
import ./laws { Law }
import ./library { Library }
import ./readoption
import ./rulebook
import ./rules { Rules }

pub fn day(text: Str) -> Date { Date.parse(text) else panic("a test's date is valid") }

pub fn amendments_in(source: Str, editions: [Date] = []) -> List<Amendment> {
  if source.is_empty() { return [] }
  readoption.spell_out(amendments.parse(source, "local.txt"), editions)
}

// Returns the editions in `books`, of which the first is the earliest, with the amendments in
// `source`.
pub fn library_of(books: [Text], source: Str = "") -> Library {
  editions = books.map(book => Frozen.of(rulebook.parse(book)))
  found = amendments_in(source, editions.map(book => book.effective))
  later = editions[1..].map(book => Law.edition(book)) + found.map(each => Law.amendment(each))
  Library { earliest: editions[0], later }
}

// Returns one rulebook of these `sections`, effective on 2018-01-01, with the amendments in
// `source`.
pub fn code_of(sections: Str, source: Str = "") -> Library {
  library_of(["@code Test Code\n@effective 2018-01-01\n{sections}"], source)
}

pub fn rules_on(date: Str, library: Library) -> Rules {
  library.as_of(day(date)) else panic("a test's date has an edition")
}

pub fn catalog_on(date: Str, library: Library) -> Catalog { Catalog(rules_on(date, library)) }

// Returns the source of an edition, whose `body` begins at line 4.
pub fn edition(name: Str, effective: Str, body: Str) -> Text {
  "@code Test Code\n@edition {name}\n@effective {effective}\n{body}\n"
}

// Returns the source of "Ord. N", whose changes begin at its line 3. Unless it's given a day to
// take effect `on`, that's N years after 2018-01-01.
pub fn ordinance(number: Int, changes: Str, on: Str? = none) -> Text {
  "@amendment Ord. {number}\n@effective {on else "{2018 + number}-01-01"}\n{changes}\n"
}
