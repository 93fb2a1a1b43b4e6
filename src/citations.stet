// Recognizes the section numbers that a passage cites, as in "Sections 305.4 and 305.6" or just
// "210.8(B)". The text needs no markup.
import ./numbers
import ./other_codes
import ./units { is_measurement }
import ./words { Word }

// `at` is the number's position. A bare one has no keyword such as "Section", so it only counts if
// a section has had that number.
pub data Citation { at: Size, is_bare: Bool }

// Says that a citation is a section number. It has no unit, unless it comes right after a keyword
// that isn't in lower case, as in "Section 230.66 meter sockets".
spec fn is_plausible(passage: [Word], citation: Citation) -> Bool {
  word = passage.get(citation.at) else return false
  is_insisted_on = not citation.is_bare
    and passage.get(citation.at - 1) is some(lead)
    and is_keyword(lead.text)
    and lead.text.get(0) is not some('a'..='z')
  numbers.is_number(word.text)
    and (not citation.is_bare or has_bare_form(word.text))
    and (is_insisted_on or not is_measurement(passage, citation.at))
}

// Returns the numbers that could cite a section of the code that has this `title`.
pub fn find(passage: [Word], title: Str) -> List<Citation> {
  claim every citation in result { is_plausible(passage, citation) }

  var found = List<Citation>(), settled = 0
  for at, word in passage {
    if at < settled { continue }
    if table_list_start(passage, at) is some(start) {
      if begins_list(passage, start) { settled = list_end(passage, start) }
      continue
    }

    is_bare = is_dotted(word.text)
    if not is_bare and not is_keyword(word.text) { continue }
    start = if is_bare { at } else { at + 1 }
    if not is_bare and not begins_list(passage, start) { continue }

    // As in "304.8 mm" and "a pipe section 10 feet long".
    if (is_bare or word.text[0] is 'a'..='z') and is_measurement(passage, start) { continue }
    cited = numbers_from(passage, start)
    last = cited.last() else continue
    settled = last + 1
    lead = if passage[..at].last()?.text == "§" { at - 1 } else { at }  // the first sign of §§
    end = max(settled, list_end(passage, start))
    if other_codes.is_named_before(passage[..lead], passage[lead], title)
        or other_codes.is_named_after(passage[end..], end == settled, title) {
      settled = end
    } else {
      for each in cited {
        if not is_bare or has_bare_form(passage[each].text) {
          found.push(Citation { at: each, is_bare })
        }
      }
    }
  }

  found
}

fn is_dotted(text: Str) -> Bool { text.has('.') and numbers.is_number(text) }

// Tells 210.8 from 1.25 and 210.
fn has_bare_form(text: Str) -> Bool {
  text.cut('.') is (whole, some(_)) and whole.bytes.count(byte => byte.is_digit()) >= 2
}

// If the word at `at` introduces tables or figures, returns where their numbers begin.
fn table_list_start(passage: [Word], at: Size) -> Size? {
  name = passage[at].text.trim_suffix("s").trim_suffix("S")
  if name.equals_no_case_ascii("table") or name.equals_no_case_ascii("figure") { return at + 1 }
  if name.equals_no_case_ascii("fig") and passage.get(at + 1)?.text == "." { at + 2 } else { none }
}

// Returns whether there's a number at `at` that belongs to the word before it.
fn begins_list(passage: [Word], at: Size) -> Bool {
  at < passage.size and numbers.is_number(passage[at].text) and not begins_anew(passage, at)
}

// Returns where a list of something else's numbers ends. Since none of them may be rewritten, it
// takes in more than `numbers_from` does, as in "310.15(A), (B), 5 (copper) and 310.16".
fn list_end(passage: [Word], start: Size) -> Size {
  var at = start + 1, end = start + 1
  while at < passage.size and not begins_anew(passage, at) {
    text = passage[at].text
    if is_connective(text) {
      at += 1
      continue
    }

    is_due = is_connective(passage[at - 1].text)
    at += if is_due and numbers.is_number(text) { 1 } else { label_size(passage[at..]) else break }
    end = at
  }

  end
}

// Counts the words of a label such as "(B)", "(2)" or "(copper wire)", but not "(see 210.8)".
fn label_size(passage: [Word]) -> Size? {
  if passage.first()?.text != "(" { return none }
  size = try passage[1..].find_where(word => not word.is_wordlike() or is_dotted(word.text))
  inside = passage[1..size + 1]
  is_label = size == 1 or size > 1 and not inside.any(word => numbers.is_number(word.text))
  if is_label and passage[size + 1].text == ")" { size + 2 } else { none }
}

pub fn is_keyword(text: Str) -> Bool {
  text == "§"
    or ["section", "sections", "subsection", "subsections", "article", "articles"].any(
      keyword => text.equals_no_case_ascii(keyword)
    )
}

fn is_connective(text: Str) -> Bool { text is "," | "and" | "or" | "/" | "through" | "to" | "–" }

// Returns the positions of the numbers in the list that begins at `start`.
fn numbers_from(passage: [Word], start: Size) -> List<Size> {
  claim every at in result {
    at < passage.size
      and numbers.is_number(passage[at].text)
      and (at == start or not is_measurement(passage, at))
  }

  first = passage[start]
  if not numbers.is_number(first.text) { return [] }
  var found: List<Size> = [start]
  for at in start + 1..passage.size {
    if begins_anew(passage, at) { break }
    if is_connective(passage[at].text) { continue }
    if not is_connective(passage[at - 1].text) or is_measurement(passage, at) { break }
    if not could_join(passage[at].text, first.text) { break }
    found.push(at)
  }

  found
}

// A citation can run on to the next line, but not into a paragraph or an item such as "2. Vents".
pub fn begins_anew(passage: [Word], at: Size) -> Bool {
  word = passage[at]
  is_label = word.text.size <= 2 and passage.get(at + 1)?.text is some("." | ")")
  word.gap.line_breaks > 1 or word.gap.line_breaks == 1 and is_label
}

// Tells the 306 of "Sections 305.4 and 306" from the 2 of "Section 305.4, 2 traps are needed".
fn could_join(text: Str, first: Str) -> Bool {
  numbers.is_number(text)
    and (text.has('.') and first.has('.') or text.cut('.').0.size >= first.cut('.').0.size)
}
