// Recognizes the section numbers that a passage cites, as in "Sections 305.4 and 305.6". The text
// needs no markup.
import ./numbers
import ./units { is_measurement }
import ./words { Word }

// Returns the positions of the words that cite a section of the code that has this `title`.
pub fn find(passage: [Word], title: Str) -> List<Size> {
  var found = List<Size>()
  for at, word in passage {
    if not is_keyword(word.text) { continue }

    // As in "a pipe section 10 feet long".
    if word.text[0] is 'a'..='z' and is_measurement(passage, at + 1) { continue }
    cited = numbers_from(passage, at + 1)
    last = cited.last() else continue
    first_sign = if passage[..at].last()?.text == "§" { at - 1 } else { at }
    if not follows_other_code(passage[..first_sign], passage[first_sign], title)
        and not names_other_code(passage[last + 1..], title) {
      found.append(cited)
    }
  }

  found
}

fn is_keyword(text: Str) -> Bool {
  text == "§"
    or ["section", "sections", "subsection", "subsections", "article", "articles"].any(
      keyword => text.equals_no_case_ascii(keyword)
    )
}

fn is_connective(text: Str) -> Bool { text is "," | "and" | "or" | "/" | "through" | "to" | "–" }

// Returns the positions of the numbers in the list that begins at `start`.
fn numbers_from(passage: [Word], start: Size) -> List<Size> {
  first = passage.get(start) else return []
  if begins_anew(passage, start) or not numbers.is_number(first.text) { return [] }
  var found: List<Size> = [start]
  for at in start + 1..passage.size {
    if begins_anew(passage, at) { break }
    if is_connective(passage[at].text) { continue }
    if not is_connective(passage[at - 1].text) or is_measurement(passage, at) { break }
    if not could_join(passage[at].text, first.text) { break }
    found.push(at)
  }

  found
}

// A citation can run on to the next line, but not into a paragraph or an item such as "2. Vents".
fn begins_anew(passage: [Word], at: Size) -> Bool {
  word = passage[at]
  is_label = word.text.size <= 2 and passage.get(at + 1)?.text is some("." | ")")
  word.gap.line_breaks > 1 or word.gap.line_breaks == 1 and is_label
}

// Tells the 306 of "Sections 305.4 and 306" from the 2 of "Section 305.4, 2 traps are needed".
fn could_join(text: Str, first: Str) -> Bool {
  numbers.is_number(text)
    and (text.has('.') and first.has('.') or text.cut('.').0.size >= first.cut('.').0.size)
}

// As in "IBC Section 1612" and "NFPA 70 Section 250.52", but not "SEE SECTION 305.4".
fn follows_other_code(before: [Word], keyword: Word, title: Str) -> Bool {
  if keyword.gap.line_breaks > 1 or keyword.text.starts_with("SEC") { return false }
  name = match before {
    [.., acronym, number] if numbers.is_number(number.text) => acronym.text
    [.., acronym] => acronym.text
    else => return false
  }

  name.size >= 3 and name.bytes.all(byte => byte is 'A'..='Z') and not is_own_name(name, title)
}

// An acronym is this code's own if it's in the title or is the initials of the title's last words.
fn is_own_name(acronym: Str, title: Str) -> Bool {
  title_words = title.words().list()
  initials = title_words.map(word => word.first_bytes(1)).join("")
  initials.ends_with(acronym) or title_words.any(word => word.trim_chars(parentheses) == acronym)
}

const parentheses = ascii_set("()")

// As in "Section 1612 of the Building Code", but not "of this code" or "of Chapter 3".
fn names_other_code(after: [Word], title: Str) -> Bool {
  if after.first()?.text != "of" { return false }
  var name = List<Text>()
  name_start = if after.get(1)?.text == "the" { 2 } else { 1 }
  for at in name_start..after.size {
    word = after[at]
    if begins_anew(after, at) or word.text[0] is not ('A'..='Z' | '0'..='9') { break }
    name.push(word.text)
  }

  first = name.first() else return false
  if is_keyword(first) or first is "Chapter" | "Part" { return false }
  not name.all(word => word == "Code" or is_own_name(word, title))
}
