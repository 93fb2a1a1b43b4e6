// References that are shortened to their labels, as in "Sections 210.8(A) and (B)".
import ./catalog { Catalog }
import ./fixtures { edition_on, lines_of, nth_ordinance }
import ./links
import ./screens { desk_with }
import ./section_page

const parts = "@section 210.8\n@section 210.8(A)\n@section 210.8(B)\n@section 210.8(C)"
const shift = "@repeal 210.8(B)\n@renumber 210.8(C) to 210.8(B)"

// Section 100 has the `text`, and Ord. 1, Ord. 2 and so on make the `changes`.
fn book_of(text: Str, sections: Str, changes: [Text]) -> Catalog {
  source = List.filled_by(changes.size, at => nth_ordinance(at + 1, changes[at])).join("")
  edition = edition_on("2100-01-01", "@section 100\n{text}\n{sections}", source)
  expect edition.problems.is_empty()
  Catalog(edition)
}

fn shown(book: Catalog) -> Text {
  page = section_page.lay_out(book, 0, 100_000)
  lines_of(page)[page.word_rows[0]..].join("\n")
}

test "a label is a link, and says what has become of its section" {
  text = "See Sections 210.8(A), (B), and (C)."
  var desk =
    desk_with("2018-12-31", "@section 100\n{text}\n{parts}", nth_ordinance(1, shift), (200, 30))
  expect desk.read("") == "100 {text}"
  expect desk.read("\t\t\t\r") == "210.8(C)"
  expect desk.read("b\t\r") == "210.8(A)"
  expect desk.read("bd2019-01-01\r")
    == "100 See Sections 210.8(A), 210.8(B) [repealed by Ord. 1], "
      + "and 210.8(B) [renumbered from 210.8(C) by Ord. 1]."
}

test "labels replace those of the reference before them, from the last of their kind" {
  text = "Use 250.52(A)(1) through (A)(3) or (B)."
  expect shown(book_of(text, "@section 250.52", ["@renumber 250.52 to 250.53"]))
    == "Use 250.53(A)(1) [renumbered from 250.52(A)(1) by Ord. 1] "
      + "through 250.53(A)(3) [renumbered from 250.52(A)(3) by Ord. 1] "
      + "or 250.53(B) [renumbered from 250.52(B) by Ord. 1]."
}

test "any other label is plain text" {
  (text, link_count) = each(
    ("Meet 210.8(A) and (2) be listed.", 1),
    ("See Section 210.8 and (B).", 1),
    ("See Table 210.8(A) and (B).", 0),
    ("See Sections 210.8(A) and (B) of the Fire Code.", 0),
    ("  (A) Bathrooms, as in 210.8(A), or\n  (B) Garages.", 1),
    ("See 210.8(A) or\n\n(B) Garages.", 1),
    ("See 210.8(A) (B), 210.8(A); (B), 210.8(A) and (b) or 210.8(A) and (2) or (B).", 4),
    ("See 210.8(A), (GFCI) or 210.8(A)(a), (reserved).", 2),
    ("See 999.9(A) and (B).", 0),
  )
  book = book_of(text, parts, [shift])
  expect shown(book) == text and links.in_section(book, 0).size == link_count
}
