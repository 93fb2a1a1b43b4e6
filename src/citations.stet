// Recognizes the section numbers that a passage cites, as in "Sections 305.4 and 305.6" or just
// "210.8(B)". The text needs no markup.
import ./breaks { ends_citation }
import ./connectives { is_connective }
import ./fractions
import ./numbers
import ./other_codes
import ./units { is_measurement }
import ./words { Word }

// `at` is the number's position. A bare one has no keyword such as "Section", so it only counts if
// a section has had that number. Any other only counts if a section has had each number at
// `lookalikes`, which could be a quantity such as 125V.
pub data Citation { at: Size, is_bare: Bool, lookalikes: List<Size> = [] }

// Says that a citation is a section number. It has no unit, unless it comes right after a keyword
// that isn't in lower case, as in "Section 230.66 meter sockets".
spec fn is_plausible(passage: [Word], citation: Citation) -> Bool {
  word = passage.get(citation.at) else return false
  is_insisted_on = not citation.is_bare
    and passage.get(citation.at - 1) is some(lead)
    and is_keyword(lead.text)
    and lead.text.get(0) is not some('a'..='z')
  numbers.is_number(word.text)
    and (not citation.is_bare or has_bare_form(word.text))
    and (is_insisted_on or not is_measurement(passage, citation.at))
}

// Returns the numbers that could cite a section of the code that has this `title`.
pub fn find(passage: [Word], title: Str) -> List<Citation> {
  claim every citation in result { is_plausible(passage, citation) }

  var found = List<Citation>(), settled = 0
  for at in 0..passage.size {
    if at < settled { continue }
    if table_list_end(passage, at) is some(end) {
      settled = end
    } else if opening_at(passage, at) is some(opening) {
      listed = numbers_from(passage, opening.start, opening.is_plural)
      settled = listed[listed.size - 1] + 1
      if other_code_end(passage, opening, settled, title) is some(end) {
        settled = end
      } else {
        found.extend(listed.filter_map(each => citation_at(passage, opening, each)))
      }
    }
  }

  found
}

// How a list of sections begins. Its first word is at `lead`, and its first number at `start`.
data Opening { lead: Size, start: Size, is_bare: Bool, is_plural: Bool }

// Returns the opening at `at`, which is a keyword and a number, or else a bare number.
fn opening_at(passage: [Word], at: Size) -> Opening? {
  text = passage[at].text
  is_bare = is_dotted(text)
  start = if is_bare { at } else { at + 1 }
  if not is_bare and not (is_keyword(text) and begins_list(passage, start)) { return none }

  // As in "304.8 mm" and "a pipe section 10 feet long".
  if (is_bare or text[0] is 'a'..='z') and is_measurement(passage, start) { return none }
  lead = if passage[..at].last()?.text == "§" { at - 1 } else { at }  // the first sign of §§
  is_plural = not is_bare and (lead < at or text.lower_ascii().ends_with("s"))
  Opening { lead, start, is_bare, is_plural }
}

// If a list is another code's, returns where it ends. As this code's, it would end at `own_end`.
fn other_code_end(passage: [Word], opening: Opening, own_end: Size, title: Str) -> Size? {
  end = max(own_end, list_end(passage, opening.start))
  is_named = other_codes.is_named_before(passage[..opening.lead], passage[opening.lead], title)
    or other_codes.is_named_after(passage[end..], end == own_end, title)
  if is_named { end } else { none }
}

// Returns the citation for one number of a list, unless it's too short to be bare or is a quantity.
fn citation_at(passage: [Word], opening: Opening, at: Size) -> Citation? {
  if opening.is_bare and not has_bare_form(passage[at].text) { return none }
  parts = quantity_parts(passage, opening.start, at)
  if parts.any(part => is_measurement(passage, part)) { return none }
  lookalikes = parts.filter(part => units.has_attached_unit(passage[part].text))
  Citation { at, is_bare: opening.is_bare, lookalikes }
}

// After a comma, the list that begins at `start` may have given way to the sentence, as in "Section
// 210.8, 110 or 120 volts". Returns the numbers whose unit would make the one at `at` a quantity.
fn quantity_parts(passage: [Word], start: Size, at: Size) -> List<Size> {
  if passage[at].text.has('.') or not passage[start..at].any(word => word.text == ",") { return [] }
  if passage[at - 1].text == "," and joined_number(passage, at) is some(other) {
    [at, other]
  } else {
    [at]
  }
}

// Returns the position of the second number of "110 or 120" or "110- through 250", given the first.
fn joined_number(passage: [Word], at: Size) -> Size? {
  is_hanging = passage.get(at + 1) is some(mark) and mark.text == "-" and mark.gap == words.no_gap
  joint = if is_hanging { at + 2 } else { at + 1 }
  (connective, size) = try connectives.leading(passage[joint..])
  if not connective.joins_quantities { return none }
  other = joint + size
  (first, _) = try (try passage.get(other)).text.trim_prefix(".").decode_char(0)
  is_figure = first.is_digit() or fractions.is_sign(first)
  if is_figure and not ends_citation(passage, joint) and not ends_citation(passage, other) {
    other
  } else {
    none
  }
}

fn is_dotted(text: Str) -> Bool { text.has('.') and numbers.is_number(text) }

// Tells 210.8 from 1.25 and 210.
fn has_bare_form(text: Str) -> Bool {
  text.cut('.') is (whole, some(_)) and whole.bytes.count(byte => byte.is_digit()) >= 2
}

// If the word at `at` begins a list of tables or figures, returns where that ends.
fn table_list_end(passage: [Word], at: Size) -> Size? {
  start = try table_list_start(passage, at)
  if begins_list(passage, start) { list_end(passage, start) } else { none }
}

fn table_list_start(passage: [Word], at: Size) -> Size? {
  name = passage[at].text.trim_suffix("s").trim_suffix("S")
  if name.equals_no_case_ascii("table") or name.equals_no_case_ascii("figure") { return at + 1 }
  if name.equals_no_case_ascii("fig") and passage.get(at + 1)?.text == "." { at + 2 } else { none }
}

// Returns whether there's a number at `at` that belongs to the word before it.
fn begins_list(passage: [Word], at: Size) -> Bool {
  at < passage.size and numbers.is_number(passage[at].text) and not ends_citation(passage, at)
}

// Returns where a list of something else's numbers ends. Since none of them may be rewritten, it
// takes in more than `numbers_from` does, as in "310.15(A), (B), 5 (copper) and 310.16".
fn list_end(passage: [Word], start: Size) -> Size {
  var at = start + 1, end = start + 1
  while at < passage.size and not ends_citation(passage, at) {
    text = passage[at].text
    if is_connective(passage[at]) {
      at += 1
      continue
    }

    is_due = is_connective(passage[at - 1])
    at += if is_due and numbers.is_number(text) { 1 } else { label_size(passage[at..]) else break }
    end = at
  }

  end
}

// Counts the words of a label such as "(B)", "(2)" or "(copper wire)", but not "(see 210.8)".
fn label_size(passage: [Word]) -> Size? {
  if passage.first()?.text != "(" { return none }
  size = try passage[1..].find_where(word => not word.is_wordlike() or is_dotted(word.text))
  inside = passage[1..size + 1]
  is_label = size == 1 or size > 1 and not inside.any(word => numbers.is_number(word.text))
  if is_label and passage[size + 1].text == ")" { size + 2 } else { none }
}

pub fn is_keyword(text: Str) -> Bool {
  text == "§"
    or ["section", "sections", "subsection", "subsections", "article", "articles"].any(
      keyword => text.equals_no_case_ascii(keyword)
    )
}

// Returns the positions of the numbers in the list that begins at `start`. After a plural such as
// "Sections", even short numbers belong to it, up to the one after "and" or "or".
fn numbers_from(passage: [Word], start: Size, is_plural: Bool) -> List<Size> {
  proved require start < passage.size and numbers.is_number(passage[start].text)
  claim every at in result {
    at < passage.size
      and numbers.is_number(passage[at].text)
      and (at == start or not is_measurement(passage, at))
  }

  var found: List<Size> = [start], at = start + 1, is_open = is_plural
  while at < passage.size and not ends_citation(passage, at) {
    if label_size(passage[at..]) is some(size) {
      at += size
      continue
    }

    if not is_connective(passage[at]) {
      joint = connectives.of(passage[at - 1]) else break
      text = passage[at].text
      if not numbers.is_number(text) { break }
      if is_measurement(passage, at) { break }

      // The end of a range is like its start, and any other number is like the list's first.
      peer = if joint.makes_range { found[found.size - 1] } else { start }
      belongs = is_alike(text, passage[peer].text) or is_open and not is_count(passage, at)
      if not belongs { break }
      found.push(at)
      is_open = is_open and not joint.closes_list
    }

    at += 1
  }

  found
}

// As the 2 is in "Sections 305 through 307, 2 traps are needed".
fn is_count(passage: [Word], at: Size) -> Bool {
  passage[at - 1].text == ","
    and passage.get(at + 1) is some(next)
    and next.is_wordlike()
    and not is_connective(next)
    and not breaks.cuts_off_unit(passage, at + 1)
}

// Tells the 306 of "Section 305.4 or 306" from the 2 of "Section 305.4, 2 traps are needed".
fn is_alike(text: Str, peer: Str) -> Bool {
  text.has('.') and peer.has('.') or text.cut('.').0.size >= peer.cut('.').0.size
}
