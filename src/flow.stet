// Wraps styled words into rows, and remembers which row each word is on.
import extra/tui { Run, Style }
import ./words { Gap }

// One word as it's drawn, with any notes that follow it.
pub data Piece { gap: Gap, runs: List<Run> } where runs.size > 0

// `word_rows` has the row on which each piece begins.
pub data Page { rows: List<List<Run>> = [], word_rows: List<Size> = [] }

pub fn Page.add_blank(edit self) { @rows.push([]) }

// Adds a paragraph whose later rows line up after the `bullet`.
pub fn Page.add_text(edit self, bullet: Str, text: Str, style: Style, columns: Size) {
  margin = tui.display_width(bullet)
  for at, row in tui.wrap([Run { text, style }], max(columns - margin, 1)) {
    @rows.push([Run { text: if at == 0 { bullet } else { " ".repeat(margin) }, style }])
    @rows[@rows.size - 1].extend(row)
  }
}

pub fn Page.add_pieces(edit self, pieces: [Piece], columns: Size) {
  var start = 0
  for end in 1..=pieces.size {
    if end < pieces.size and pieces[end].gap.line_breaks == 0 { continue }
    if start > 0 and pieces[start].gap.line_breaks > 1 { @add_blank() }
    @add_line(pieces[start..end], columns)
    start = end
  }
}

// The rows of an indented line all keep its indent, up to half of the width. The first has all of
// it if there's room, since it may stand for a table's empty cells.
fn Page.add_line(edit self, pieces: [Piece], columns: Size) {
  var runs = List<Run>(), offsets = List<Size>(), size = 0
  (lead, indent) = (pieces[0].gap.spaces, min(pieces[0].gap.spaces, columns / 2))
  if indent < lead and lead + tui.display_width(pieces[0].runs[0].text) <= columns {
    size = lead - indent
    runs.push(Run { text: " ".repeat(size) })
  }

  for at, piece in pieces {
    if at > 0 and piece.gap.spaces > 0 {
      // A phrase is underlined or struck out in one stroke.
      style = if runs.last()?.style == piece.runs[0].style { piece.runs[0].style } else { Style {} }
      runs.push(Run { text: " ".repeat(piece.gap.spaces), style })
      size += piece.gap.spaces
    }

    offsets.push(size)
    runs.extend(piece.runs)
    size += piece.runs.sum(run => run.text.size)
  }

  var placed = 0, row_end = 0
  for row in take tui.wrap(runs, max(columns - indent, 1)) {
    row_end += row.sum(run => run.text.size)
    while placed < offsets.size and offsets[placed] < row_end {
      @word_rows.push(@rows.size)
      placed += 1
    }

    @rows.push([Run { text: " ".repeat(indent) }])
    @rows[@rows.size - 1].append(row)
  }
}

// Returns the first row to show in a pane of this height. That's `scroll`, unless it's past the end
// or would leave the word at `focus` out of sight or at the very bottom.
pub fn Page.top(self, scroll: Size, focus: Size?, height: Size) -> Size {
  var top = scroll
  if focus is some(word) and not top <= @word_rows[word] < top + height - height / 4 {
    top = max(@word_rows[word] - height / 4, 0)
  }

  min(top, max(@rows.size - height, 0))
}
