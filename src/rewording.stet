// Finds the words that an amendment quotes, and puts others in their place.
import ./words { Gap, Word }

pub type Miss = absent | ambiguous

// Returns the one place where `quote` is. An amendment may quote a reference by the number that it
// was `written` with or by its `current` one, so both readings of the passage are searched.
pub fn locate(quote: [Text], written: [Text], current: [Text]) -> Size {
  require quote.size > 0, written.size == current.size
  spec places =
    range_list(0, written.size).filter(at => is_at(quote, written, at) or is_at(quote, current, at))
  claim if places.size == 0 {
    fails Miss.absent
  } else if places.size == 1 {
    succeeds and result == places[0]
  } else {
    fails Miss.ambiguous
  }

  claim if fails Miss.ambiguous {
    any first in 0..written.size {
      (is_at(quote, written, first) or is_at(quote, current, first))
        and any second in first + 1..written.size {
          is_at(quote, written, second) or is_at(quote, current, second)
        }
    }
  }

  var found = List<Size>()
  for at in 0..written.size {
    if is_at(quote, written, at) or is_at(quote, current, at) { found.push(at) }
  }

  match found {
    [] => fail Miss.absent
    [only] => only
    else => fail Miss.ambiguous
  }
}

pub fn is_at(quote: [Text], passage: [Text], at: Size) -> Bool {
  claim result
    == (at + quote.size <= passage.size
      and every offset, text in quote { passage[at + offset] == text })

  at + quote.size <= passage.size and passage[at..at + quote.size] == quote
}

// Returns the words in the form that `locate` compares, in which printers' marks are plain ones.
pub fn spellings(passage: [Word]) -> List<Text> {
  claim result.size == passage.size and every at, word in passage { result[at] == plain(word.text) }

  passage.map(word => plain(word.text))
}

pub fn plain(text: Str) -> Text {
  match text {
    "“" | "”" => "\""
    "‘" | "’" => "'"
    "–" | "—" => "-"
    else => text
  }
}

// Returns the passage with `added` in place of the words from `start` up to `end`.
pub fn splice(passage: [Word], start: Size, end: Size, added: [Word]) -> List<Word> {
  require start <= end <= passage.size
  claim result.size == passage.size - (end - start) + added.size

  // The added words and those after them are the same words, by the same authors.
  claim every at, word in added { result[start + at].is_same(word) }
  claim every at in end..passage.size { result[at - end + start + added.size].is_same(passage[at]) }

  // The added words keep their rows and paragraphs. If they and the struck words both begin with a
  // break, there's one, the larger.
  claim every at in 1..added.size { result[start + at].gap == added[at].gap }
  claim if added.size > 0 and added[0].gap.line_breaks > 0 {
    struck_breaks = if start < end { passage[start].gap.line_breaks } else { 0 }
    result[start].gap.line_breaks == max(added[0].gap.line_breaks, struck_breaks)
      and result[start].gap.spaces == added[0].gap.spaces
  }

  // The text around them keeps its own.
  claim every at in 0..start { result[at] == passage[at] }
  claim every at in end..passage.size {
    added.size == 0
      or result[at - end + start + added.size].gap.line_breaks == passage[at].gap.line_breaks
  }

  claim every at in end + 1..passage.size { result[at - end + start + added.size] == passage[at] }

  var spliced = copy passage[..start]
  spliced.extend(added)
  spliced.extend(passage[end..])

  vacated = if start < end { passage[start].gap } else { words.space }
  if added.first() is some(first) and first.gap.line_breaks > 0 {
    spliced[start].gap.line_breaks = max(first.gap.line_breaks, vacated.line_breaks)
  } else if start < spliced.size {
    // Whatever now stands first takes the struck words' place, as at the start of a paragraph.
    if spliced[start].gap.line_breaks < max(vacated.line_breaks, 1) { spliced[start].gap = vacated }
    if start > 0 {
      spliced[start].gap = gap_at_joint(spliced[start - 1], spliced[start])
    }
  }

  next = start + added.size
  if start < next < spliced.size and spliced[next].gap.line_breaks == 0 {
    spliced[next].gap = gap_at_joint(spliced[next - 1], spliced[next])
  }

  spliced
}

// Keeps punctuation against its word, and words apart from each other.
fn gap_at_joint(left: Word, right: Word) -> Gap {
  if right.text is "," | "." | ";" | ":" | ")" | "]" | "”" { return words.no_gap }
  if right.gap.line_breaks > 0 { return right.gap }
  if left.text is "(" | "[" | "“" { return words.no_gap }
  needs_space = (left.is_wordlike() or left.text is "," | "." | ";" | ":" | ")")
    and (right.is_wordlike() or right.text is "(" | "“" | "§")
  if needs_space and right.gap == words.no_gap { words.space } else { right.gap }
}
