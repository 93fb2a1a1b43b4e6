// The rows and paragraphs of the text that an amendment adds inside a section.
import extra/tui { Style }
import ./catalog { Catalog }
import ./fixtures { amendments_in, catalog_on, code_of, ordinance }
import ./flow { Page }
import ./history_page
import ./links
import ./readers { id_of, lines_of, page, page_at }
import ./screens { sample }
import ./styles

// Returns the plumbing sample's base text with just these changes, by Ord. 1.
fn plumbing_with(changes: Str) -> Catalog {
  var library = sample()
  library.later = [:amendment(amendments_in(ordinance(1, changes))[0])]
  catalog_on("2030-01-01", library)
}

// Returns the rows of an amended section, below its caption and its credit.
fn rows_of(book: Catalog, number: Str) -> List<Text> { copy page(book, number)[2..] }

fn latest_change(book: Catalog, number: Str) -> Page {
  blocks = history_page.blocks(book.rules, book.section(id_of(book, number)))
  history_page.lay_out(blocks[..1], 200)
}

// Returns each row's text in this style, if it has any.
fn styled(change: Page, style: Style) -> List<Text> {
  change.rows
    .map(row => row.filter(run => run.style == style).map(run => run.text).join(""))
    .filter(text => not text.is_empty())
}

test "an indented line starts its own row, in the text and in the history" {
  urinal = "Urinal         0.5 gallons per flush"
  book = plumbing_with("@amend 604.1\n@after 2.5 gallons per minute\n@add\n  {urinal}")
  expect rows_of(book, "604.1") == [
    "Fixtures shall use no more water than this:",
    "  Lavatory       2.2 gallons per minute",
    "  Shower head    2.5 gallons per minute",
    "  Urinal         0.5 gallons per flush",
    "  Water closet   1.6 gallons per flush",
  ]

  change = latest_change(book, "604.1")
  expect lines_of(change)[2..] == rows_of(book, "604.1")
  expect styled(change, styles.added) == [urinal] and styled(change, styles.removed).is_empty()
}

const frost_line = "\"Frost line\" means 36 inches below grade."

fn with_frost_line() -> Catalog {
  plumbing_with(
    "@amend 202\n@after can be cleared.\n@add\n\n{frost_line}\n\n"
      + "@amend 305.4\n@strike grade\n@add the frost line"
  )
}

test "text after a blank line starts a paragraph, which can define a term" {
  book = with_frost_line()
  expect rows_of(book, "202")[6..11] == [
    "\"Cleanout\" means an opening in a drain through which a stoppage can be cleared.",
    "",
    "{frost_line} [Ord. 1]",
    "",
    "\"Flood level rim\" means the edge of a fixture from which water overflows.",
  ]

  previews = links.in_section(book, id_of(book, "305.4")).map(link => links.preview(book, link))
  expect previews.has(frost_line)
}

test "rows that replace a row have one break before them" {
  book = plumbing_with(
    "@amend 504.2\n@strike 2. Have no valve or trap.\n@add\n  2. Have no valve.\n  2a. Have no trap."
  )
  expect rows_of(book, "504.2")[1..4]
    == ["  1. Be no smaller than the valve's outlet.", "  2. Have no valve.", "  2a. Have no trap."]
  expect rows_of(book, "504.2")[4].starts_with("  3. End through")
}

test "where the struck and the added words both have a break, the larger is kept" {
  paragraph = plumbing_with("@amend 604.1\n@strike Lavatory\n@add\n\nA basin")
  expect rows_of(paragraph, "604.1")[1..3] == ["", "A basin          2.2 gallons per minute"]
  row = plumbing_with("@amend 202\n@strike \"Approved\"\n@add\n    \"Listed\"")
  expect rows_of(row, "202")[1..3]
    == ["", "    \"Listed\" means acceptable to the code official. [Ord. 1]"]
}

test "text on the @add line, or unindented right below it, runs on" {
  added = each("\n(305 mm)", " (305 mm)", "   (305\nmm)", " \u{200b}\n(305 mm)")
  book = plumbing_with("@amend 305.4\n@after 12 inches\n@add{added}")
  expect rows_of(book, "305.4")[0].contains("12 inches (305 mm) below grade")
}

// What a typist puts before a word.
table Lead           | line_breaks: Size | indent: Size {
  space              | 0                 | 1
  row                | 1                 | 2
  deep_row           | 1                 | 5
  paragraph          | 2                 | 0
  indented_paragraph | 2                 | 3
}

data Typed { line_breaks: Size, indent: Size, word: Text }

// Each word is different, so that any of them can be quoted.
fn typed(leads: [Lead], prefix: Str) -> List<Typed> {
  List.filled_by(leads.size, at => Typed {
    line_breaks: leads[at].line_breaks,
    indent: leads[at].indent,
    word: "{prefix}{at}",
  })
}

fn source_of(text: [Typed]) -> Text {
  text.map(each => "\n".repeat(each.line_breaks) + " ".repeat(each.indent) + each.word).join("")
}

test "added text has the rows that it was typed with, and the rest keeps its own" (
  before_leads: [Lead],
  struck_leads: [Lead],
  after_leads: [Lead],
  first_lead: Lead,
  more_leads: [Lead],
  starts_below: Bool,
) {
  before = [Typed { line_breaks: 0, indent: 0, word: "Top" }] + typed(before_leads, "b")
  (struck, after) = (typed(struck_leads, "s"), typed(after_leads, "f"))
  var added = typed([first_lead] + more_leads, "a")
  below = if first_lead == :space and starts_below { "\n" } else { "" }
  change = "@amend 1\n@after {before[before.size - 1].word}\n"
    + (if struck.is_empty() { "" } else { "@strike{source_of(struck)}\n" })
    + "@add{below}{source_of(added)[below.size..]}"
  base = "@section 1\n{source_of(before + struck + after)}"
  book = catalog_on("2030-01-01", code_of(base, ordinance(1, change)))

  if struck.first() is some(replaced) {
    added[0].line_breaks = max(added[0].line_breaks, replaced.line_breaks)
    if first_lead == :space { added[0].indent = replaced.indent }
  }

  shown = page_at(book, 0)[2..].join("\n").replace(" [Ord. 1]", "")
  expect shown == source_of(before + added + after)
}

test "the history of a new definition has just its paragraph, all added" {
  change = latest_change(with_frost_line(), "202")
  expect lines_of(change)[2..] == ["(unchanged text)", "", frost_line, "", "(unchanged text)"]
  expect styled(change, styles.added) == [frost_line]
}

test "the history has a new row's break, even before a word that was restated" {
  book = plumbing_with("@amend 305.4.1\n@strike be buried\n@add\n  buried")
  expect lines_of(latest_change(book, "305.4.1"))[2..]
    == ["A building sewer shall be", "  buried not less than 12 inches below grade."]
}

test "the history of an item that's split in two has each on its row" {
  book = plumbing_with(
    "@amend 504.2\n@strike 2. Have no valve or trap.\n@add\n  2. Have no valve.\n  2a. Have no trap."
  )
  change = latest_change(book, "504.2")
  expect lines_of(change)[4..6] == ["  2. Have no valve or .", "  2a. Have no trap."]
  expect styled(change, styles.removed) == ["or"]
}
