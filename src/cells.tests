// The columns of a table that an amendment changes.
import ./catalog { Catalog }
import ./fixtures { edition_on, lines_of, nth_ordinance }
import ./section_page

// Returns the rows of section 604.1 as they're drawn, once Ord. 1 has made these changes.
fn drawn(rows: [Text], changes: Str, columns: Size = 1000) -> List<Text> {
  edition = edition_on("2019-01-01", "@section 604.1\n{rows.join("\n")}", nth_ordinance(1, changes))
  expect edition.problems.is_empty()
  page = section_page.lay_out(Catalog(edition), 0, columns)
  copy lines_of(page)[page.word_rows[0]..]
}

const flows: List<Text> = [
  "  Fixture        Hot    Cold",
  "  Sink           1.5    2.2",
  "  Shower head    2.0    2.5",
  "  Tub            3.0    4.0",
]

test "a row's later cells keep their columns, or move right just enough" {
  changes = "@amend 604.1\n@strike 1.5\n"
    + "@amend 604.1\n@strike Shower head\n@add Spa\n"
    + "@amend 604.1\n@strike Tub\n@add Whirlpool baths"
  expect drawn(flows, changes) == [
    "  Fixture        Hot    Cold",
    "  Sink                  2.2",
    "  Spa            2.0    2.5",
    "  Whirlpool baths  3.0  4.0",
  ]
}

test "a row whose first cell is struck keeps its columns, even on a narrow screen" {
  expect drawn(flows, "@amend 604.1\n@strike Sink", each(1000, 28))[..2]
    == [flows[0], "                 1.5    2.2"]
}
