// Recognizes fractions and mixed numbers, for quoting and for searching. Both take a fraction to be
// a sign such as ½, or a ratio whose top is less than its bottom. Beyond that they differ on
// purpose. A quotation that's refused leaves a change unmade, so quoting only joins what's plainly
// one number. A search should find an amount however it's printed, so it joins more:
//
//                            one word to quote   one amount to search for
//   1 1/2, 1–1/2, 100-1/2    yes                 yes
//   100 1/2, 1,000 1/2       no                  yes
//   3 ¹/₂, 1 1/2in           no                  yes
//   2 12/2, 2-12/2           no                  no
import ./words { Word, is_dash }

// Text that begins like 1/2 or 12/2, with the digits of its `bottom` and what comes `after` them.
data Ratio { is_proper: Bool, bottom: Str, after: Str }

fn leading_ratio(text: Str) -> Ratio? {
  (top, some(rest)) = text.cut('/') else return none
  if not is_small(top) { return none }
  bottom = rest[..rest.skip(0, digits)]
  is_proper = (try top.parse_digits(10)) < (try bottom.parse_digits(10))
  Ratio { is_proper, bottom, after: rest[bottom.size..] }
}

const digits = ascii_set_where(byte => byte is '0'..='9')

fn is_small(text: Str) -> Bool { text.size <= 2 and text.parse_digits(10) is not none }

pub fn is_sign(char: Char) -> Bool { char is '¼'..='¾' | '⅐'..='⅞' }

fn begins_with_sign(text: Str) -> Bool {
  text.decode_char(0) is some((first, _)) and is_sign(first)
}

fn begins_with_fraction(text: Str) -> Bool {
  leading_ratio(text) is some(ratio) and ratio.is_proper or begins_with_sign(text)
}

// Tells a wire size such as 12/2 or 1/0 from a fraction, and from all else.
pub fn begins_with_wire_size(text: Str) -> Bool {
  leading_ratio(text) is some(ratio) and not ratio.is_proper
}

// Quoting

// What stands between the parts of a mixed number.
pub type Joint = space | dash

// Returns whether `whole`, the `joint` and `rest` are one word to quote, so that a quotation of
// "1/2 inch" isn't found in "1 1/2 inch". After a space, the fraction has to be all of the next
// word. It's inline because it's asked of every word.
pub inline fn is_mixed_number(whole: Str, joint: Joint, rest: Str) -> Bool {
  is_small(whole) and match joint {
    :space => begins_with_sign(rest)
      or leading_ratio(rest) is some(ratio)
        and ratio.is_proper
        and is_small(ratio.bottom)
        and ratio.after.is_empty()
    :dash => begins_with_fraction(rest)
  }
}

// Amendments can bring the parts of a mixed number together, and each keeps its author. If
// `passage` begins with such parts, which would be one word if they were retyped, returns how many
// there are.
pub fn mixed_number_size(passage: [Word]) -> Size? {
  claim if result is some(size) { 2 <= size <= min(passage.size, 3) }

  [whole, next, ..] = passage else return none
  if next.gap == words.space and is_mixed_number(whole.text, :space, next.text) { return 2 }
  last = try passage.get(2)
  if next.gap != words.no_gap or last.gap != words.no_gap { return none }
  has_dash = next.text.decode_char(0) is some((mark, _)) and is_dash(mark)
  if has_dash and is_mixed_number(whole.text, :dash, last.text) { return 3 }

  // A hyphen joins digits to digits in any word, so 100-1/2 is one too.
  is_hyphenated =
    next.text == "-" and whole.text.parse_digits(10) is not none and last.text.has('/')
  if is_hyphenated and begins_with_fraction(last.text) { 3 } else { none }
}

// Searching

// Tells 1/2 and 1/2in from a 12/2 cable, 120/240 volts and the date 1/2/2020. A search spells out
// signs and raised fractions first.
pub fn is_searchable(text: Str) -> Bool {
  leading_ratio(text) is some(ratio) and ratio.is_proper and not ratio.after.starts_with("/")
}

// Returns whether a search joins a fraction to `text`, which it does to 1, 1,000, 10-12 and 2x4,
// but not to 305.4, 3/8 or P2603.
pub fn ends_in_whole_number(text: Str) -> Bool {
  last = text.bytes.find_last_where(byte => not byte.is_digit()) else return true
  last + 1 < text.size and text[last] is ',' | '-' | 'x' | 'X'
}

// Counts the marks of a fraction such as ¹¹/₁₆, if the passage begins with one.
pub fn raised_size(passage: [Word]) -> Size? {
  slash = try passage.first_items(3).find_where(word => not "⁰¹²³⁴⁵⁶⁷⁸⁹".contains(word.text))
  if slash == 0 or passage[slash].text != "/" { return none }
  rest = passage[slash + 1..]
  size = rest.find_where(word => not "₀₁₂₃₄₅₆₇₈₉".contains(word.text)) else rest.size
  if size > 0 { slash + 1 + size } else { none }
}
