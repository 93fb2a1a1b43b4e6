// Tells whether the words around a citation name another code than the one with this `title`.
import ./breaks
import ./citations { is_keyword }
import ./numbers
import ./words { Word }

// Where capitals don't show that some words are a code's name, one of these before "code" does.
const subjects: Set<Text> = Set.of(
  """
    administrative building civil conservation electrical energy fire gas government health housing
    maintenance mechanical municipal plumbing residential safety sanitary zoning
    """.words()
    .map(name => Text(name))
)

// As in "IBC Section 1612", "NFPA 70 Section 250.52", "ASHRAE 90.1" and "Building Code Section
// 1612", but not "SEE SECTION 305.4". `lead` is the citation's first word.
pub fn is_named_before(before: [Word], lead: Word, title: Str) -> Bool {
  if lead.gap.line_breaks > 1 { return false }
  if lead.gap.line_breaks == 0 and is_other_subject(before.last_items(2), title) { return true }
  if lead.text.starts_with("SEC") { return false }
  name = match before {
    [.., acronym, number] if numbers.is_number(number.text) => acronym.text
    [.., acronym] => acronym.text
    else => return false
  }

  is_acronym(name) and not is_own_name(name, title)
}

// As in "Section 1612 of the Building Code", but not "of this code" or "of Chapter 3". If `after`
// doesn't come right after the number, the name has to be plainly a code's.
pub fn is_named_after(after: [Word], is_adjacent: Bool, title: Str) -> Bool {
  skipped = subdivisions_size(after)
  rest = after[skipped..]
  preposition = rest.first()?.text else return false
  has_article = rest.get(1)?.text == "the"
  if not (preposition == "of" or preposition == "in" and has_article) { return false }
  phrase = rest[if has_article { 2 } else { 1 }..]
  if has_article and begins_with_other_subject(phrase, title) { return true }

  name = proper_name(phrase)
  first = name.first() else return false
  if is_division(first) or name.all(word => word[0].is_digit()) { return false }
  if name.all(word => is_filler(word) or is_own_name(word, title)) { return false }

  is_adjacent and skipped == 0 and preposition == "of"
    or name.has("Code")
    or begins_with_initials(phrase)
}

// As in "IBC." and "NFPA 70", but not "GFCI circuit".
fn begins_with_initials(phrase: [Word]) -> Bool {
  is_describing = phrase.get(1) is some(next) and next.text[0] is 'a'..='z'
  is_acronym(phrase[0].text) and not is_describing
}

// Counts the words of phrases such as ", Item 2," and "of Chapter 3".
fn subdivisions_size(after: [Word]) -> Size {
  var size = 0
  while after[size..] is [joint, kind, _, ..] {
    if joint.text == "of" and is_division(kind.text) {
      size += 3
    } else if joint.text == "," and kind.text.lower_ascii() is "item" | "exception" | "paragraph" {
      size += if after.get(size + 3)?.text == "," { 4 } else { 3 }
    } else {
      break
    }
  }

  size
}

// These could be part of any code's name.
fn is_filler(text: Str) -> Bool { text.lower_ascii() is "code" | "the" | "this" }

fn is_division(text: Str) -> Bool { is_keyword(text) or text is "Chapter" | "Part" }

// Returns the words with capitals in the name that `phrase` begins with, and its numbers.
fn proper_name(phrase: [Word]) -> List<Text> {
  var name = List<Text>()
  for at, word in phrase {
    if breaks.ends_citation(phrase, at) or word.gap.line_breaks > 0 and is_complete(name) { break }
    if word.text[0] is 'A'..='Z' | '0'..='9' {
      name.push(word.text)
    } else if not is_inside_name(name, word.text) {
      break
    }
  }

  name
}

// As in "City of Millbrook Fire Code" and "Code of Virginia", but not "Plumbing Code and NFPA 70".
fn is_inside_name(so_far: [Text], text: Str) -> Bool {
  match so_far {
    [] => text is "“" | "\""
    ["Code"] => text == "of"
    else => text is "of" | "and" | "&" and not is_complete(so_far)
  }
}

fn is_complete(name: [Text]) -> Bool {
  name.last() is some(last) and (last == "Code" or is_acronym(last))
}

// As in "building code" and "fuel gas code".
fn begins_with_other_subject(phrase: [Word], title: Str) -> Bool {
  end = phrase.first_items(4).find_where(word => word.text == "code") else return false
  is_other_subject(phrase[..end + 1].last_items(2), title)
}

fn is_other_subject(pair: [Word], title: Str) -> Bool {
  [subject, code] = pair else return false
  code.text.equals_no_case_ascii("code")
    and subjects.has(subject.text.lower_ascii())
    and not is_own_name(subject.text, title)
}

fn is_acronym(text: Str) -> Bool { text.size >= 3 and text.bytes.all(byte => byte is 'A'..='Z') }

// A word is this code's own if it's in the title or is the initials of the title's last words.
fn is_own_name(name: Str, title: Str) -> Bool {
  title_words = title.words().list()
  initials = title_words.map(word => word.first_bytes(1)).join("")
  initials.ends_with(name)
    or title_words.any(word => word.trim_chars(punctuation).equals_no_case_ascii(name))
}

const punctuation = ascii_set("(),.:;")
