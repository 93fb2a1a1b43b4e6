// The columns of a table that an amendment changes.
import extra/tui
import ./catalog { Catalog }
import ./fixtures { edition_on, lines_of, nth_ordinance }
import ./section_page

// Returns the rows of section 604.1 as they're drawn, once Ord. 1 has made these changes.
fn drawn(rows: [Text], changes: Str, columns: Size = 1000) -> List<Text> {
  edition = edition_on("2019-01-01", "@section 604.1\n{rows.join("\n")}", nth_ordinance(1, changes))
  expect edition.problems.is_empty()
  page = section_page.lay_out(Catalog(edition), 0, columns)
  copy lines_of(page)[page.word_rows[0]..]
}

const flows: List<Text> = [
  "  Fixture        Hot    Cold",
  "  Sink           1.5    2.2",
  "  Shower head    2.0    2.5",
  "  Tub            3.0    4.0",
]

test "a row's later cells keep their columns, or move right just enough" {
  changes = "@amend 604.1\n@strike 1.5\n"
    + "@amend 604.1\n@strike Shower head\n@add Spa\n"
    + "@amend 604.1\n@strike Tub\n@add Whirlpool baths"
  expect drawn(flows, changes) == [
    "  Fixture        Hot    Cold",
    "  Sink                  2.2",
    "  Spa            2.0    2.5",
    "  Whirlpool baths  3.0  4.0",
  ]
}

test "a row whose first cell is struck keeps its columns, even on a narrow screen" {
  expect drawn(flows, "@amend 604.1\n@strike Sink", each(1000, 28))[..2]
    == [flows[0], "                 1.5    2.2"]
}

test "a mark is a cell like any other" {
  expect drawn(flows, "@amend 604.1\n@strike 1.5\n@add ...")[1] == "  Sink           ...    2.2"
  expect drawn(flows, "@amend 604.1\n@strike Sink\n@add ...")[1] == "  ...            1.5    2.2"
  expect drawn([flows[0], "  Sink           ."], "@amend 604.1\n@strike Sink")[1]
    == "                 ."
}

test "what's left of a later cell stays under its heading" {
  expect drawn([flows[0], "  Sink           1.5    at 2.2"], "@amend 604.1\n@strike 1.5 at")[1]
    == "  Sink                  2.2"
}

type Few = Int where 0 <= it <= 5

// A row as it looks on paper. A cell that has been emptied isn't in it.
data Cell { column: Size, words: List<Text> }

fn printed(cells: [Cell]) -> Text {
  var row = ""
  for cell in cells {
    row.add(" ".repeat(cell.column - tui.display_width(row)) + cell.words.join(" "))
  }

  row
}

// Every word is different. Some letters take two bytes, or two columns.
fn fresh_words(edit serial: Size, lengths: [Few]) -> List<Text> {
  lengths.first_items(3).map(length => {
    serial += 1
    "{["w", "é", "水"][serial % 3].repeat(length)}{serial}"
  })
}

// Strikes `count` words of a cell, after its first `skipped`, and adds words of these lengths.
data Rewrite { cell: u8, skipped: u8, count: u8, added: List<Few>, restates_row: Bool }

test "whatever is done to one cell, the others stay under their headings or make room" (
  first: Few,
  others: [(Few, Few, List<Few>)],
  rewrites: [Rewrite],
) {
  var serial: Size = 0
  var cells: List<Cell> = [Cell { column: 2, words: fresh_words(edit serial, [first]) }]
  for (padding, length, more) in others.first_items(6) {
    column = tui.display_width(printed(cells)) + 2 + padding
    cells.push(Cell { column, words: fresh_words(edit serial, [length] + more) })
  }

  rows: List<Text> = [flows[0], printed(cells), flows[1]]
  var changes = "@insert 605"
  for rewrite in rewrites.first_items(10) {
    at = rewrite.cell % cells.size
    had = copy cells[at].words
    start = rewrite.skipped % (had.size + 1)
    end = start + rewrite.count % (had.size - start + 1)
    added = fresh_words(edit serial, rewrite.added)
    left = had[..start] + added + had[end..]
    if end == 0 or left == had or left.is_empty() and cells.size == 1 { continue }

    changes.add("\n@amend 604.1")
    if start > 0 { changes.add("\n@after {had[start - 1]}") }
    if start < end { changes.add("\n@strike {had[start..end].join(" ")}") }
    starts_row = rewrite.restates_row and at == 0 and start == 0
    lead = if starts_row { "\n" + " ".repeat(cells[0].column) } else { Text(" ") }
    if not added.is_empty() { changes.add("\n@add{lead}{added.join(" ")}") }

    cells[at].words = left
    cells.retain(cell => not cell.words.is_empty())
    for later in 1..cells.size {
      cells[later].column = max(cells[later].column, tui.display_width(printed(cells[..later])) + 2)
    }
  }

  expect drawn(rows, changes) == [flows[0], printed(cells), flows[1]]
}
