import ./fixtures { catalog_on, code_of, ordinance }
import ./history_page
import ./readers { lines_of, page_at }
import ./search { Query }

const citation = "under Section 7"
const cites_in_heading = "2 Work {citation}\n\"Work\" means work {citation}"

// Section 2 can be written again at any time, and then means whichever section is 7.
const changes: List<Text> = [
  "@renumber 7 to 8",
  "@renumber 8 to 7",
  "@renumber 7 to 8\n@renumber 8 to 7",
  "@repeal 7",
  "@repeal 8",
  "@insert 7",
  "@replace {cites_in_heading}",
]

fn citation_in(line: Str) -> Str { line.cut_text("under ").1 else panic("it has the citation") }

test "a reference reads as it does in the text, wherever else it's shown" (choices: [u8]) {
  var source = ""
  for at, choice in choices.first_items(20) {
    source.add(ordinance(at + 1, changes[choice % changes.size]))
  }

  base = "@section 1\nSection 2 covers work.\n@section {cites_in_heading}\n@section 7"
  book = catalog_on("2050-01-01", code_of(base, source))
  page = page_at(book, 1)
  in_text = citation_in(page[page.size - 1])
  (caption, text) = ("2 Work under {in_text}", "\"Work\" means work under {in_text}")
  expect page[0] == caption and book.caption(1) == caption
  expect in_section(book, 0).map(link => preview(book, link)) == ["{caption}: {text}", text]

  blocks = history_page.blocks(book.rules, book.section(1))
  oldest = lines_of(history_page.lay_out(blocks[blocks.size - 1..], 10_000))
  expect citation_in(oldest[1]) == citation_in(oldest[2])

  for number in ["7", "8"] {
    is_found = book.search(Query("under {number}")).has(1)
    expect is_found == in_text.starts_with("Section {number}")
  }
}
