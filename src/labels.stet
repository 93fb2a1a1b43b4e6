// Recognizes a reference that's shortened to its labels, as the second is in "210.8(A) and (B)".
import ./breaks
import ./connectives
import ./words { Word }

// Labels such as (A)(3), which are the words from `at` up to `end`. They count as the work of
// whoever wrote the `newest` of their names.
pub data Labels { at: Size, end: Size, text: Text, newest: Word }

type Kind = capitals | small_letters | digits

// Returns the labels that are joined to a reference that ends at `from`, if there are any.
pub fn after(passage: [Word], from: Size) -> Labels? {
  require from <= passage.size
  claim if result is some(found) { from < found.at and found.at + 1 < found.end <= passage.size }

  size = joint_size(passage[from..])
  at = from + size
  first = try passage.get(at)
  if size == 0 or breaks.cuts_off_labels(passage[from..at], first) { return none }

  var end = at, text = "", newest = copy (try passage.get(at + 1))
  while passage[end..] is [open, name, close, ..] {
    if open.text != "(" or close.text != ")" or not is_name(name.text) { break }
    if name.gap != words.no_gap or close.gap != words.no_gap { break }
    if end > at and open.gap != words.no_gap { break }
    text.add("({name.text})")
    if name.is_newer_than(newest) { newest = name }
    end += 3
  }

  if end == at { none } else { Labels { at, end, text, newest } }
}

// Counts the words of "and", ", or" or the like. A comma can stand alone, or come before a word.
fn joint_size(rest: [Word]) -> Size {
  comma = if rest.first()?.text == "," { 1 } else { 0 }
  (connective, size) = connectives.leading(rest[comma..]) else return comma
  if connective.joins_labels and connective != :comma { comma + size } else { comma }
}

// Tells (B), (12), (aa) and (iii) from (GFCI) and (reserved).
fn is_name(name: Str) -> Bool {
  name.bytes.all(byte => byte.is_digit() or byte.is_letter())
    and (name.size <= 2 or name[0].is_digit() or name.bytes.all(byte => "ivxIVX".has(byte)))
}

// Returns the first of them, as in "(A)".
pub fn Labels.first(self) -> Text { "{@text.cut(')').0})" }

// Returns what they keep of `number`, which is all before its last label of the same kind as their
// first. Returns none if it has no such label.
pub fn Labels.stem_of(self, number: Str) -> Text? {
  kind = try kind_of(@text[1..])
  var stem = number
  while stem.cut_last('(') is (before, some(label)) {
    if kind_of(label) == kind { return before }
    stem = before
  }

  none
}

// `rest` is what follows a label's opening parenthesis.
fn kind_of(rest: Str) -> Kind? {
  name = rest.cut(')').0.bytes
  if name.all(byte => byte is 'A'..='Z') { return :capitals }
  if name.all(byte => byte is 'a'..='z') { return :small_letters }
  if name.all(byte => byte.is_digit()) { :digits } else { none }
}
