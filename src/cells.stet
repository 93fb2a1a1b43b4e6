// Keeps a table's cells in their columns. Only the words of an indented row keep their spacing, so
// a gap of two or more spaces can only be one between cells.
import extra/tui
import ./effects {
  cell_columns, is_added_cell, is_in_indented_row, is_later_cell, keeps_column, row_width,
  takes_column,
}
import ./words { Gap, Word }

const min_gap = 2

pub fn begins_cell(word: Word) -> Bool { word.gap.line_breaks == 0 and word.gap.spaces >= min_gap }

// Returns whether these words run on in one row.
pub fn is_unbroken(passage: [Word]) -> Bool {
  passage.is_empty() or passage[1..].all(word => word.gap.line_breaks == 0)
}

// Returns whether the words from `start` up to `end` are within one indented row. If there are
// none, it goes by the word before them.
pub fn is_in_table(passage: [Word], start: Size, end: Size) -> Bool {
  require start <= end <= passage.size
  claim result == is_in_indented_row(passage, start, end)

  passage[..end].find_last_where(word => word.gap.line_breaks > 0) is some(first)
    and first <= start
    and passage[first].gap.spaces > 0
}

// Returns the gap that struck words leave for whatever follows them. It reaches the last cell that
// they're in, so that what's left of that stays under its heading.
pub fn gap_left_by(struck: [Word]) -> Gap {
  require struck.size > 0

  last = struck.find_last_where(word => begins_cell(word)) else return struck[0].gap
  if not is_unbroken(struck) { return struck[0].gap }
  Gap { ..struck[0].gap, spaces: last_row_width(struck[..last]) + struck[last].gap.spaces }
}

// `after` is `before` with `added` in place of the words from `start` up to `end`. Returns it with
// each added cell after the first in the column of the matching struck one, if there's room.
pub fn lined_up(
  before: [Word],
  start: Size,
  end: Size,
  added: [Word],
  after: [Word],
) -> List<Word> {
  proved require start <= end <= before.size and start + added.size <= after.size
  proved require every at in 1..added.size { after[start + at].gap == added[at].gap }
  claim result.size == after.size
  claim every at, word in result {
    if is_added_cell(added, at - start) {
      word.is_same(after[at])
        and takes_column(cell_columns(before, start, end), start, result[..=at])
    } else {
      word == after[at]
    }
  }

  columns = later_columns(before, start, end)
  var done = copy after[..start], placed = 0
  for next in 0..added.size {
    invariant done.size == start + next
    invariant every at in 0..next { added[at].gap.line_breaks == 0 }
    invariant placed
      == if next == 0 { 0 } else { done[start + 1..].count(each => each.gap.spaces >= 2) }
    invariant every at, word in done {
      if is_added_cell(added, at - start) {
        word.is_same(after[at]) and takes_column(columns, start, done[..=at])
      } else {
        word == after[at]
      }
    }

    if added[next].gap.line_breaks > 0 { break }
    var word = copy after[done.size]
    if next > 0 and begins_cell(word) {
      word.gap.spaces = match columns.get(placed) {
        some(column) => max(column - last_row_width(done), min_gap)
        none => min_gap
      }

      placed += 1
    }

    done.push(word)
  }

  done.extend(after[done.size..])
  done
}

// Returns the column of each cell that begins after the word at `start`, and before `end`.
fn later_columns(passage: [Word], start: Size, end: Size) -> List<Int> {
  require end <= passage.size
  claim result == cell_columns(passage, start, end)

  var columns = List<Int>()
  for at in start + 1..end {
    if begins_cell(passage[at]) {
      columns.push(last_row_width(passage[..at]) + passage[at].gap.spaces)
    }
  }

  columns
}

// `after` is `before` with other words in place of those up to `end`. Returns it with the later
// cells of that row back in their columns, or as near to them as there's room for.
pub fn realigned(before: [Word], end: Size, after: [Word]) -> List<Word> {
  proved require end <= before.size and before.size - end <= after.size
  proved require every at in end..before.size {
    after[at + after.size - before.size].text == before[at].text
  }

  claim result.size == after.size
  claim every at, word in result {
    source = at + before.size - after.size
    if is_later_cell(before, end, source) {
      word.is_same(after[at])
        and word.gap.line_breaks == after[at].gap.line_breaks
        and keeps_column(before, source, result, at)
    } else {
      word == after[at]
    }
  }

  var done = copy after[..after.size - (before.size - end)]
  var was = last_row_width(before[..end]), now = last_row_width(done)
  for source in end..before.size {
    invariant done.size == source + after.size - before.size
    invariant was == row_width(before[..source]) and now == row_width(done)
    invariant every at in end..source { before[at].gap.line_breaks == 0 }
    invariant every at, word in done {
      from = at + before.size - after.size
      if is_later_cell(before, end, from) {
        word.is_same(after[at])
          and word.gap.line_breaks == after[at].gap.line_breaks
          and keeps_column(before, from, done, at)
      } else {
        word == after[at]
      }
    }

    if before[source].gap.line_breaks > 0 { break }
    var word = copy after[done.size]
    if word.gap.line_breaks > 0 { now = 0 }
    was += before[source].gap.spaces
    if begins_cell(before[source]) { word.gap.spaces = max(was - now, min_gap) }
    width = tui.display_width(word.text)
    (was, now) = (was + width, now + word.gap.spaces + width)
    done.push(word)
  }

  done.extend(after[done.size..])
  done
}

fn last_row_width(passage: [Word]) -> Size {
  claim result == row_width(passage)

  var width = 0
  start = passage.find_last_where(word => word.gap.line_breaks > 0) else 0
  for at in start..passage.size {
    invariant at == start and width == 0 or at > start and width == row_width(passage[..at])

    width += passage[at].gap.spaces + tui.display_width(passage[at].text)
  }

  width
}
