// The columns of a table that an amendment changes.
import extra/tui
import ./catalog { Catalog }
import ./fixtures { code_of, ordinance, rules_on }
import ./readers { lines_of }
import ./section_page

// Returns the rows of section 604.1 as they're drawn, once Ord. 1 has made these changes.
fn drawn(rows: [Text], changes: Str, columns: Size = 1000) -> List<Text> {
  rules =
    rules_on("2019-01-01", code_of("@section 604.1\n{rows.join("\n")}", ordinance(1, changes)))
  expect rules.problems.is_empty()
  page = section_page.lay_out(Catalog(rules), 0, columns)
  copy lines_of(page)[page.word_rows[0]..]
}

const flows: List<Text> = [
  "  Fixture        Hot    Cold",
  "  Sink           1.5    2.2",
  "  Shower head    2.0    2.5",
  "  Tub            3.0    4.0",
]

test "a row's later cells keep their columns, or move right just enough" {
  changes = "@amend 604.1\n@strike 1.5\n"
    + "@amend 604.1\n@strike Shower head\n@add Spa\n"
    + "@amend 604.1\n@strike Tub\n@add Whirlpool baths"
  expect drawn(flows, changes) == [
    "  Fixture        Hot    Cold",
    "  Sink                  2.2",
    "  Spa            2.0    2.5",
    "  Whirlpool baths  3.0  4.0",
  ]
}

test "a row whose first cell is struck keeps its columns, even on a narrow screen" {
  expect drawn(flows, "@amend 604.1\n@strike Sink", each(1000, 28))[..2]
    == [flows[0], "                 1.5    2.2"]
}

test "a mark is a cell like any other" {
  expect drawn(flows, "@amend 604.1\n@strike 1.5\n@add ...")[1] == "  Sink           ...    2.2"
  expect drawn(flows, "@amend 604.1\n@strike Sink\n@add ...")[1] == "  ...            1.5    2.2"
  expect drawn([flows[0], "  Sink           ."], "@amend 604.1\n@strike Sink")[1]
    == "                 ."
}

test "what's left of a later cell stays under its heading" {
  expect drawn([flows[0], "  Sink           1.5    at 2.2"], "@amend 604.1\n@strike 1.5 at")[1]
    == "  Sink                  2.2"
}

test "two spaces on an @add line part cells, which take the struck cells' columns" {
  changes = "@amend 604.1\n@strike Sink 1.5\n@add Basin  1.6\n"
    + "@amend 604.1\n@strike 2.0 2.5\n@add 1.8  2.1  max"
  expect drawn(flows[..3], changes) == [
    "  Fixture        Hot    Cold",
    "  Basin          1.6    2.2",
    "  Shower head    1.8    2.1  max",
  ]
}

test "an added cell with no struck one, or no room, follows two spaces" {
  (change, row) = each(
    ("@strike Sink 1.5\n@add Kitchen basins     1.6", "  Kitchen basins  1.6   2.2"),
    ("@strike Sink\n@add Bar\tsink", "  Bar  sink      1.5    2.2"),
    ("@after 2.2\n@add gpm     max", "  Sink           1.5    2.2 gpm  max"),
  )
  expect drawn(flows, "@amend 604.1\n{change}")[1] == row
}

test "a whole number and a fraction are two cells in a row, and one number in prose" {
  expect drawn(flows, "@amend 604.1\n@strike 1.5 2.2\n@add 1  1/2")[1]
    == "  Sink           1      1/2"
  changes = "@amend 1\n@strike 2\n@add 1  1/2\n@amend 1\n@strike 1/2 inch"
  prose = rules_on("2019-01-01", code_of("@section 1\nUse 2 inch pipe.", ordinance(1, changes)))
  expect prose.problems.map(each => each.obstacle) == [:words_absent("1/2 inch")]
}

test "spaces part no cells outside one indented row, or below the @add line" {
  rows: List<Text> = ["Use these:", flows[1], flows[2], "Or less."]
  (change, at, row) = each(
    ("@strike these\n@add the  rates", 0, "Use the rates:"),
    ("@after these:\n@add in  gpm", 0, "Use these: in gpm"),
    ("@strike Or\n@add Or  else", 3, "Or else less."),
    ("@strike 2.2 Shower head 2.0 2.5\n@add 2.1  max", 1, "  Sink           1.5    2.1 max"),
    ("@strike 1.5 2.2\n@add 1.6  2.1\nor  less", 1, "  Sink           1.6    2.1 or less"),
    ("@strike 2.2\n@add\n2.1  max", 1, "  Sink           1.5    2.1 max"),
  )
  expect drawn(rows, "@amend 604.1\n{change}")[at] == row
}

test "a row below the @add line keeps its own spacing" {
  expect drawn(flows, "@amend 604.1\n@strike Sink 1.5 2.2\n@add Basin  1.6\n  Bar   1   2")[1..3]
    == ["  Basin          1.6", "  Bar   1   2"]
}

type Few = Int where 0 <= it <= 5

// A row as it looks on paper. A cell that has been emptied isn't in it.
data Cell { column: Size, words: List<Text> }

fn printed(cells: [Cell]) -> Text {
  var row = ""
  for cell in cells {
    row.add(" ".repeat(cell.column - tui.display_width(row)) + cell.words.join(" "))
  }

  row
}

// Every word is different. Some letters take two bytes, or two columns.
fn fresh_words(edit serial: Size, lengths: [Few]) -> List<Text> {
  lengths.first_items(3).map(length => {
    serial += 1
    "{["w", "é", "水"][serial % 3].repeat(length)}{serial}"
  })
}

// Each of the `others` has some padding before it, and then the lengths of its words.
fn fresh_row(edit serial: Size, first: Few, others: [(Few, Few, List<Few>)]) -> List<Cell> {
  var cells: List<Cell> = [Cell { column: 2, words: fresh_words(edit serial, [first]) }]
  for (padding, length, more) in others.first_items(6) {
    column = tui.display_width(printed(cells)) + 2 + padding
    cells.push(Cell { column, words: fresh_words(edit serial, [length] + more) })
  }

  cells
}

fn make_room(edit cells: List<Cell>) {
  for later in 1..cells.size {
    cells[later].column = max(cells[later].column, tui.display_width(printed(cells[..later])) + 2)
  }
}

// Strikes `count` words of a cell, after its first `skipped`, and adds words of these lengths.
data Rewrite { cell: u8, skipped: u8, count: u8, added: List<Few>, restates_row: Bool }

test "whatever is done to one cell, the others stay under their headings or make room" (
  first: Few,
  others: [(Few, Few, List<Few>)],
  rewrites: [Rewrite],
) {
  var serial: Size = 0
  var cells = fresh_row(edit serial, first, others)
  rows: List<Text> = [flows[0], printed(cells), flows[1]]
  var changes = "@insert 605"
  for rewrite in rewrites.first_items(10) {
    at = rewrite.cell % cells.size
    had = copy cells[at].words
    start = rewrite.skipped % (had.size + 1)
    end = start + rewrite.count % (had.size - start + 1)
    added = fresh_words(edit serial, rewrite.added)
    left = had[..start] + added + had[end..]
    if end == 0 or left == had or left.is_empty() and cells.size == 1 { continue }

    changes.add("\n@amend 604.1")
    if start > 0 { changes.add("\n@after {had[start - 1]}") }
    if start < end { changes.add("\n@strike {had[start..end].join(" ")}") }
    starts_row = rewrite.restates_row and at == 0 and start == 0
    lead = if starts_row { "\n" + " ".repeat(cells[0].column) } else { Text(" ") }
    if not added.is_empty() { changes.add("\n@add{lead}{added.join(" ")}") }

    cells[at].words = left
    cells.retain(cell => not cell.words.is_empty())
    make_room(edit cells)
  }

  expect drawn(rows, changes) == [flows[0], printed(cells), flows[1]]
}

test "whatever cells take the place of others, each is under its heading or makes room" (
  first: Few,
  others: [(Few, Few, List<Few>)],
  skipped: u8,
  count: u8,
  added: [(Few, Few, List<Few>)],
) {
  var serial: Size = 0
  var cells = fresh_row(edit serial, first, others)
  rows: List<Text> = [flows[0], printed(cells), flows[1]]
  start = skipped % cells.size
  later = cells.split_off(start + 1 + count % (cells.size - start))
  struck = cells.split_off(start)
  var change = "@amend 604.1\n@strike {struck.flat_map(cell => cell.words).join(" ")}\n@add new"
  cells.push(Cell { column: struck[0].column, words: ["new"] })
  for at, (padding, length, more) in added.first_items(6) {
    fresh = fresh_words(edit serial, [length] + more)
    change.add(" ".repeat(2 + padding) + fresh.join(" "))
    cells.push(Cell { column: struck.get(at + 1)?.column else 0, words: fresh })
  }

  cells.append(later)
  make_room(edit cells)
  expect drawn(rows, change) == [flows[0], printed(cells), flows[1]]
}
