import ./readers { lines_of }

fn page_of(prose: Str, columns: Size) -> Page {
  var page = Page {}
  pieces = words.split(prose).map(word => Piece { gap: word.gap, runs: [Run { text: word.text }] })
  page.add_pieces(pieces, columns)
  page
}

test "paragraphs are wrapped, and an indented line stays indented" {
  page = page_of("One two three.\n\nFour:\n  five six seven", 10)
  expect lines_of(page) == ["One two", "three.", "", "Four:", "  five six", "  seven"]
  expect page.word_rows == [0, 0, 1, 1, 3, 3, 4, 4, 5]
}

test "every word has a row, however narrow the page" (prose: Text, columns: u8) {
  expect page_of(prose, columns).word_rows.size == words.split(prose).size
}

test "the word in focus is always in sight" (scroll: u8, focus: u8, height: u8) {
  top = page_of("word ".repeat(256), 4).top(scroll, Int(focus), Int(height) + 1)
  expect top <= focus <= top + height
}
