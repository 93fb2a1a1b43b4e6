// A passage is a list of words. Amendments match and replace whole words, so that "2 inches" is
// never found in "12 inches" or "1/2 inches", and each word remembers who wrote it.
import unicode
import ./fractions

// A stage in the making of the text: 0 is the earliest edition, and n is the nth amendment or
// edition after it.
pub type Step = Size

// The white space before a word. One line break starts a line, and two start a paragraph.
pub data Gap { line_breaks: Size = 0, spaces: Size = 0 }

pub const no_gap = Gap {}
pub const space = Gap { spaces: 1 }
pub const new_paragraph = Gap { line_breaks: 2 }

// A word, a number or one mark of punctuation. `written_at` is always its author, the step that put
// it in the text and is named for it. Only a readopted word has a `source`.
pub data Word {
  text: Text,
  gap: Gap = no_gap,
  written_at: Step = 0,
  source: Frozen<Source>? = none,
}

// `step` is the ordinance that first wrote some words. If their first label came after a reference
// that they don't have, `lead` is what that one cited.
pub data Source { step: Step, lead: Cited? }

// A section's number in full, as the numbers stood once the step `numbered_at` was complete.
pub data Cited { number: Text, numbered_at: Step }

// Returns the step whose section numbers the word goes by. That's its author, or for a readopted
// word the ordinance that first wrote it.
pub fn Word.numbered_at(self) -> Step { @source?.step else @written_at }

// Returns what the word cites, if it's taken for a section's number.
pub fn Word.cited(self) -> Cited { Cited { number: @text, numbered_at: @numbered_at() } }

// Returns whether the word came into the text after `other`. Of those that one amendment brought,
// its own are taken to be the latest.
pub fn Word.is_newer_than(self, other: Word) -> Bool {
  (@written_at, @numbered_at()) > (other.written_at, other.numbered_at())
}

// Says that two words differ at most in the white space before them.
pub spec fn Word.is_same(self, other: Word) -> Bool {
  @text == other.text and @written_at == other.written_at and @source == other.source
}

pub spec fn is_base_text(passage: [Word]) -> Bool {
  every word in passage { word.written_at == 0 }
}

// Splits prose into words. Lines run together and a blank line ends a paragraph. A line that's
// indented keeps its own row and its spacing, as lists and tables need.
pub fn split(prose: Str) -> List<Word> {
  claim is_base_text(result)

  split_lines(prose, starts_paragraph: true)
}

// Splits prose that comes right below other text. It runs on from that, unless it begins with an
// indented line or a blank one.
pub fn split_sequel(prose: Str) -> List<Word> { split_lines(prose, starts_paragraph: false) }

// Splits prose that goes on from the middle of an indented row, so its first line keeps its
// spacing.
pub fn split_in_row(prose: Str) -> List<Word> {
  split_lines(prose, starts_paragraph: false, starts_in_row: true)
}

// Drops invisible characters, and puts a keyboard's hyphen and slash for those that look the same.
// They'd split a number, keep a quotation from matching, or hide the @ that begins a line.
pub fn normalized(source: Str) -> Text {
  if source.is_ascii() { return source }
  var text = ""
  for char in source.chars {
    match char {
      '\u{2010}' | '\u{2011}' => text.push('-')
      '\u{2044}' | '\u{2215}' => text.push('/')
      else => if not unicode.is_default_ignorable(char) { text.push_char(char) }
    }
  }

  text
}

fn split_lines(prose: Str, starts_paragraph: Bool, starts_in_row: Bool = false) -> List<Word> {
  claim is_base_text(result)

  var words = List<Word>(), is_after_blank = starts_paragraph, is_after_indented = false
  for at, line in normalized(prose).lines() {
    chars = line.char_list()
    if chars.all(char => char.is_space()) {
      is_after_blank = true
      continue
    }

    is_indented = chars[0] is ' ' | '\t'
    line_breaks = if is_after_blank { 2 } else if is_indented or is_after_indented { 1 } else { 0 }
    split_line(edit words, chars, line_breaks, is_indented or starts_in_row and at == 0)
    (is_after_blank, is_after_indented) = (false, is_indented)
  }

  words
}

fn split_line(edit words: List<Word>, chars: [Char], line_breaks: Size, keeps_spacing: Bool) {
  claim if is_base_text(old words) { is_base_text(words) }

  var at = 0, gap = if line_breaks == 0 { space } else { Gap { line_breaks } }
  while at < chars.size {
    if chars[at].is_space() {
      width = if chars[at] == '\t' { 4 } else { 1 }
      gap.spaces = if keeps_spacing { gap.spaces + width } else { 1 }
      at += 1
      continue
    }

    end = word_end(chars, at)
    text = text_of(chars[at..end])
    if gap == space
        and words.last() is some(last)
        and fractions.is_mixed_number(last.text, :space, text) {
      words[words.size - 1].text.add(" {text}")
    } else {
      words.push(Word { text, gap })
    }

    (at, gap) = (end, no_gap)
  }
}

// Returns where the word that begins at `start` ends. These are each one word: P-trap, 1-1/2,
// 1,000, .5, 305.4.1 and 210.8(A)(1).
fn word_end(chars: [Char], start: Size) -> Size {
  is_decimal =
    chars[start..] is ['.', '0'..='9', ..] and (start == 0 or not ends_phrase(chars[start - 1]))
  if not is_word_char(chars[start]) and not is_decimal { return start + 1 }
  var end = start + 1, has_digit = chars[start].is_digit()
  loop {
    size = match chars[end..] {
      [next, ..] if is_word_char(next) => 1
      ['-', ..] if is_range(chars[start..end], chars[end + 1..]) => 0
      ['-', ..] if is_count_of_wires(chars[start..end], chars[end + 1..]) => 0
      ['.' | '/' | '-', '0'..='9', ..] if has_digit => 1
      [dash, ..]
        if has_digit and is_dash(dash) and joins_fraction(chars[start..end], chars[end + 1..]) => 1
      [',', '0'..='9', '0'..='9', '0'..='9', ..] if ends_thousands(chars, end) => 1
      ['-', next, ..] if not has_digit and unicode.is_letter(next) => 1
      ['(', ..] if has_digit => label_size(chars[end..])
      else => 0
    }

    if size == 0 { return end }
    has_digit = has_digit or chars[end].is_digit()
    end += size
  }
}

// Tells the period of "No.5" and "(A).5" from the point of "(.5 inch)".
fn ends_phrase(char: Char) -> Bool { is_word_char(char) or char is '.' | ')' | ']' | '”' }

pub fn is_dash(char: Char) -> Bool { char is '-' | '\u{2012}' | '–' | '—' | '\u{2212}' }

// Tells the dash of 1–1/2 from that of 10–12, given what's on each side of it.
fn joins_fraction(before: [Char], after: [Char]) -> Bool {
  fractions.is_mixed_number(text_of(before), :dash, start_of(after))
}

// Tells the hyphen of 2-12/2 from that of 2-1/2.
fn is_count_of_wires(before: [Char], after: [Char]) -> Bool {
  before.all(char => char.is_digit()) and fractions.begins_with_wire_size(start_of(after))
}

// That's enough to tell whether two digits are less than what follows their slash.
fn start_of(chars: [Char]) -> Text { text_of(chars.first_items(6)) }

// Tells the hyphen of 305.4-305.7 from that of 15-2.1, since both ends begin with "305.".
fn is_range(before: [Char], after: [Char]) -> Bool {
  before.find('.') is some(dot) and dot > 0 and after.first_items(dot + 1) == before[..=dot]
}

fn text_of(chars: [Char]) -> Text {
  var text = ""
  for char in chars { text.push_char(char) }
  text
}

// Tells the comma of 1,000 from that of 305.4,305.5.
fn ends_thousands(chars: [Char], comma: Size) -> Bool {
  chars[comma - 1].is_digit() and chars[comma + 4..] is not (['0'..='9', ..] | ['.', '0'..='9', ..])
}

// Returns the size of the label, such as (A) or (12), that `chars` begins with, or 0 if none.
fn label_size(chars: [Char]) -> Size {
  var end = 1
  while chars.get(end) is some('0'..='9' | 'a'..='z' | 'A'..='Z') { end += 1 }
  if end > 1 and chars.get(end) == ')' { end + 1 } else { 0 }
}

// Returns false for a mark of punctuation.
pub fn Word.is_wordlike(self) -> Bool {
  @text.trim_prefix(".").decode_char(0) is some((first, _)) and is_word_char(first)
}

fn is_word_char(char: Char) -> Bool {
  char.is_digit() or unicode.is_letter(char) or fractions.is_sign(char)
}

// Returns the words as plain text.
pub fn join(words: [Word]) -> Text {
  var text = ""
  for at, word in words {
    if at > 0 {
      text.add("\n".repeat(word.gap.line_breaks) + " ".repeat(word.gap.spaces))
    }

    text.add(word.text)
  }

  text
}

// Returns where each paragraph starts and ends, given the gap before each word.
pub fn paragraphs(gaps: [Gap]) -> List<(Size, Size)> {
  var found = List<(Size, Size)>(), start = 0
  for end in 1..=gaps.size {
    if end == gaps.size or gaps[end].line_breaks > 1 {
      found.push((start, end))
      start = end
    }
  }

  found
}
