// Finds the words that an amendment quotes, and puts others in their place.
import ./amendments { WordEdit }
import ./cells { begins_cell }
import ./effects {
  cell_columns, is_added_cell, is_boundary, is_later_cell, is_one_row, is_only_place, is_quoted_at,
  keeps_column, takes_column,
}
import ./fractions
import ./words { Gap, Word }

pub type Miss = absent | ambiguous

// The spellings of the words that an amendment quotes.
pub data Quotation { after: List<Text>, struck: List<Text> }

// A quotation begins at the word `at`, and the words that it strikes run from `start` up to `end`.
pub data Span { at: Size, start: Size, end: Size }

pub fn Quotation.new(word_edit: WordEdit) -> Quotation {
  claim result.after == spellings(word_edit.after) and result.struck == spellings(word_edit.struck)

  Quotation { after: spellings(word_edit.after), struck: spellings(word_edit.struck) }
}

// Returns the one place where `quote` is. An amendment may quote a reference by the number that it
// was written with or by its current one, so all of the passage's `wordings` are searched.
pub fn locate(quote: Quotation, wordings: [List<Text>]) -> Span {
  claim if succeeds {
    is_only_place(quote, wordings, result)
  } else {
    every span: Span { not is_only_place(quote, wordings, span) }
  }

  claim (fails Miss.absent) == every span: Span {
    every passage in wordings { not is_quoted_at(quote, passage, span) }
  }

  found = wordings.flat_map(passage => spans(quote, passage))
  first = found.first() else fail Miss.absent
  if found.any(other => other != first) { fail Miss.ambiguous }
  first
}

fn spans(quote: Quotation, passage: [Text]) -> List<Span> {
  claim every span: Span { result.has(span) == is_quoted_at(quote, passage, span) }

  (after, struck) = (quote.after.join(""), quote.struck.join(""))
  var found = List<Span>()
  for at in 0..passage.size {
    invariant every span: Span {
      found.has(span) == (span.at < at and is_quoted_at(quote, passage, span))
    }

    if at > 0 and passage[at - 1].is_empty() { continue }
    start = end_of(after, passage, at) else continue
    end = end_of(struck, passage, start) else continue
    found.push(Span { at, start, end })
  }

  found
}

// If whole words from `start` on spell `quote`, returns where they end.
fn end_of(quote: Str, passage: [Text], start: Size) -> Size? {
  proved require start <= passage.size, is_boundary(passage, start)
  claim if result is some(end) { start <= end <= passage.size }
  claim every end in start..=passage.size {
    (result == end) == (passage[start..end].join("") == quote and is_boundary(passage, end))
  }

  var rest = quote, end = start
  while not rest.is_empty() {
    invariant start <= end <= passage.size and passage[start..end].join("") + rest == quote

    proof spells_on(passage, start, end)
    rest = try rest.strip_prefix(try passage.get(end))
    end += 1
  }

  end
}

// Any run of words that goes past `at` spells those before it, that one and then the others.
proof fn spells_on(passage: [Text], start: Size, at: Size) {
  require start <= at
  claim every end in at + 1..=passage.size {
    passage[start..end].join("")
      == passage[start..at].join("") + passage[at] + passage[at + 1..end].join("")
  }
}

pub fn all_spellings(wordings: [List<Word>]) -> List<List<Text>> {
  claim result.size == wordings.size
    and every at, each in wordings { result[at] == spellings(each) }

  wordings.map(each => spellings(each))
}

// Returns the words in the form that `locate` compares. End to end, they're the same however they
// were spaced, and so however they were split: "2 3/4" may be one word or a table's two cells. A
// mixed number that's in several words is all in its last, so no quotation can begin or end in it.
pub fn spellings(passage: [Word]) -> List<Text> {
  claim result.size == passage.size
  claim result.join("") == passage.map(word => plain(word.text)).join("")
  claim every at, word in passage {
    if is_unfinished(passage, at) {
      result[at] == ""
    } else {
      result[at] == plain(word.text) or at > 0 and is_unfinished(passage, at - 1)
    }
  }

  var spelled = List<Text>(), held = ""
  for at, word in passage {
    invariant spelled.size == at
    invariant spelled.join("") + held == passage[..at].map(each => plain(each.text)).join("")
    invariant held == "" or at > 0 and is_unfinished(passage, at - 1)
    invariant every done, each in passage[..at] {
      if is_unfinished(passage, done) {
        spelled[done] == ""
      } else {
        spelled[done] == plain(each.text) or done > 0 and is_unfinished(passage, done - 1)
      }
    }

    held.add(plain(word.text))
    spelled.push(if is_unfinished(passage, at) { "" } else { replace(edit held, "") })
  }

  spelled
}

// Returns whether the word at `at` is part of a mixed number that the next word goes on with.
fn is_unfinished(passage: [Word], at: Size) -> Bool {
  require at < passage.size

  fractions.mixed_number_size(passage[at..]) is not none
    or at > 0 and fractions.mixed_number_size(passage[at - 1..]) == 3
}

// Makes a printer's marks plain ones, and puts one space after the word and around its dashes.
fn plain(word: Str) -> Text {
  claim result.is_empty() == word.is_empty()

  if word.is_empty() { return "" }
  var spelled = ""
  for char in word.chars {
    match char {
      '“' | '”' | '\u{2033}' => spelled.push('"')
      '‘' | '’' | '′' => spelled.push('\'')
      _ if words.is_dash(char) => spelled.add(if spelled.is_empty() { "-" } else { " - " })
      else => spelled.push_char(char)
    }
  }

  spelled + " "
}

// Returns the passage with `added` in place of the words from `start` up to `end`.
pub fn splice(passage: [Word], start: Size, end: Size, added: [Word]) -> List<Word> {
  require start <= end <= passage.size
  claim result.size == passage.size - (end - start) + added.size

  // The added words and those after them are the same words, by the same authors.
  claim every at, word in added { result[start + at].is_same(word) }
  claim every at in end..passage.size { result[at - end + start + added.size].is_same(passage[at]) }

  // The added words keep their rows and paragraphs. If they and the struck words both begin with a
  // break, there's one, the larger. Cells that are added within a row take the struck ones'
  // columns.
  claim every at in 1..added.size {
    if is_one_row(passage, start, end) and is_added_cell(added, at) {
      takes_column(cell_columns(passage, start, end), start, result[..=start + at])
    } else {
      result[start + at].gap == added[at].gap
    }
  }

  claim if added.size > 0 and added[0].gap.line_breaks > 0 {
    struck_breaks = if start < end { passage[start].gap.line_breaks } else { 0 }
    result[start].gap.line_breaks == max(added[0].gap.line_breaks, struck_breaks)
      and result[start].gap.spaces == added[0].gap.spaces
  }

  // The text around them keeps its own.
  claim every at in 0..start { result[at] == passage[at] }
  claim every at in end..passage.size {
    added.size == 0
      or result[at - end + start + added.size].gap.line_breaks == passage[at].gap.line_breaks
  }

  // If the struck words are in one row, its later cells keep their columns. No other gap changes.
  claim every at in end..passage.size {
    now = at - end + start + added.size
    if is_one_row(passage, start, end) and is_later_cell(passage, end, at) {
      keeps_column(passage, at, result, now) and (at == end or result[now].gap.line_breaks == 0)
    } else {
      at == end or result[now] == passage[at]
    }
  }

  // With nothing added, the next row keeps its indent and the larger break. So does what's left of
  // the struck words' own row, unless that's just one mark. A later cell isn't moved to its start.
  claim if added.size == 0 and start < end < passage.size {
    (struck, next, now) = (passage[start].gap, passage[end].gap, result[start].gap)
    if next.line_breaks > 0 {
      now.spaces == next.spaces and now.line_breaks == max(next.line_breaks, struck.line_breaks)
    } else if struck.line_breaks > 0
        and (passage.get(end + 1)?.gap.line_breaks == 0 or next.spaces >= 2) {
      is_later = is_one_row(passage, start, end)
        and any at in start + 1..=end { passage[at].gap.spaces >= 2 }
      now.line_breaks == struck.line_breaks and (is_later or now.spaces == struck.spaces)
    } else {
      true
    }
  }

  spliced = joined(passage, start, end, added)
  if cells.is_unbroken(passage[start..end]) {
    cells.realigned(passage, end, cells.lined_up(passage, start, end, added, spliced))
  } else {
    spliced
  }
}

// Puts the words in place, and spaces the two joints.
fn joined(passage: [Word], start: Size, end: Size, added: [Word]) -> List<Word> {
  var spliced = copy passage[..start]
  spliced.extend(added)
  spliced.extend(passage[end..])

  // Whatever now stands first takes the struck words' place, as at the start of a paragraph.
  vacated = if start == end {
    words.space
  } else if added.is_empty() {
    cells.gap_left_by(passage[start..end])
  } else {
    passage[start].gap
  }

  if start == spliced.size { return spliced }
  if spliced[start].gap.line_breaks > 0 {
    spliced[start].gap.line_breaks = max(spliced[start].gap.line_breaks, vacated.line_breaks)
  } else if vacated.line_breaks > 0
      and (added.is_empty() and passage.get(end + 1)?.gap.line_breaks == 0
        or end < passage.size and begins_cell(passage[end])) {
    spliced[start].gap = vacated  // The row goes on, so it isn't joined to the one before.
  } else if start > 0 and is_possessive(if added.is_empty() { passage[end..] } else { added }) {
    spliced[start].gap = words.no_gap
  } else {
    // A comma clings to the word before it, but a phrase in its place doesn't.
    stays_apart = vacated == words.no_gap and is_stop(passage[start]) and can_lead(spliced[start])
    if not stays_apart { spliced[start].gap = vacated }
    if start > 0 {
      spliced[start].gap = gap_at_joint(spliced[start - 1], spliced[start])
    }
  }

  next = start + added.size
  if start < next < spliced.size and spliced[next].gap.line_breaks == 0 {
    spliced[next].gap = gap_at_joint(spliced[next - 1], spliced[next])
  }

  spliced
}

// Keeps punctuation against its word, and words and cells apart from each other.
fn gap_at_joint(left: Word, right: Word) -> Gap {
  if begins_cell(right) { return right.gap }
  if is_stop(right) or right.text is ")" | "]" | "”" { return words.no_gap }
  if right.gap.line_breaks > 0 { return right.gap }
  if left.text is "(" | "[" | "“" { return words.no_gap }
  needs_space = (left.is_wordlike() or is_stop(left) or left.text == ")")
    and (right.is_wordlike() or right.text is "(" | "“" | "§")
  if needs_space and right.gap == words.no_gap { words.space } else { right.gap }
}

// Returns whether a phrase begins with 's, and not with a quoted letter as in "an 's' trap".
fn is_possessive(phrase: [Word]) -> Bool {
  [mark, letter, ..] = phrase else return false
  is_closed = phrase.get(2) is some(next) and is_apostrophe(next) and next.gap == words.no_gap
  is_apostrophe(mark) and letter.text == "s" and letter.gap == words.no_gap and not is_closed
}

fn is_apostrophe(word: Word) -> Bool { word.text is "'" | "’" }

fn is_stop(word: Word) -> Bool { word.text is "," | "." | ";" | ":" }

fn can_lead(word: Word) -> Bool {
  word.is_wordlike() or word.text is "(" | "[" | "“" | "\"" | "§" | "$" | "#"
}
