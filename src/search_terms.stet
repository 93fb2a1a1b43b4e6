// Splits a passage into the words that a search compares. A fraction or a mixed number is one of
// them, and is spelled as in 1-1/2 however it was printed.
import unicode
import ./fractions
import ./words { Word }

// It was printed as the words from `start` up to `end`.
pub data Term { start: Size, end: Size, text: Text }

pub fn split(passage: [Word]) -> List<Term> {
  var found = List<Term>(), done = 0
  for start, word in passage {
    if start < done { continue }
    if fractions.raised_size(passage[start..]) is some(size) {
      done = start + size
      text = spelled_out(words.join(passage[start..done]))
      add(edit found, Term { start, end: done, text }, passage)
    } else if fraction_parts(word.text) is some(parts) {
      for text in take parts {
        add(edit found, Term { start, end: start + 1, text }, passage)
      }
    } else if word.is_wordlike() {
      found.push(Term { start, end: start + 1, text: word.text })
    }
  }

  found
}

// A fraction joins the whole number that's right before it.
fn add(edit found: List<Term>, take term: Term, passage: [Word]) {
  if fractions.is_searchable(term.text)
      and edit found.last() is some(last)
      and fractions.ends_in_whole_number(last.text)
      and are_joined(passage[last.end - 1..=term.start]) {
    last.text.add("-{term.text}")
    last.end = term.end
  } else {
    found.push(term)
  }
}

// Returns whether the first and last of these are one word, or have just a space or a dash between.
fn are_joined(run: [Word]) -> Bool {
  match run {
    [_] => true
    [_, last] => last.gap == words.space or last.gap == words.no_gap
    [_, dash, last] => dash.text.chars.all(char => words.is_dash(char))
      and dash.gap == words.no_gap
      and last.gap == words.no_gap
    else => false
  }
}

// If a word has a fraction, as 1½ and 1/2-3/4 do, returns its parts.
fn fraction_parts(word: Str) -> List<Text>? {
  if word.is_ascii() and not word.has('/') { return none }
  var spaced = ""
  for char in word.chars {
    if fractions.is_sign(char) {
      spaced.add(" " + spelled_out("{char}"))
    } else {
      spaced.push_char(if words.is_dash(char) { ' ' } else { char })
    }
  }

  parts = spaced.words().map(part => Text(part))
  if parts.any(part => fractions.is_searchable(part)) { parts } else { none }
}

fn spelled_out(fraction: Str) -> Text { words.normalized(unicode.nfkc(fraction)) }
