// The words and marks that join numbers. Any of them carries on a list of sections or tables. Fewer
// join quantities, as in "110 or 120 volts", or labels, as in "210.8(A) or (B)", since a wrong
// guess there drops a reference or makes one up.
import ./words { Word }

// The number after one that `closes_list` is the list's last short one, and the number after one
// that `makes_range` has to be like the one before it.
pub table Connective | closes_list: Bool | makes_range: Bool | joins_quantities: Bool
    | joins_labels: Bool {
  conjunction | true  | false | true  | true
  ampersand   | true  | false | false | false
  comma       | false | false | false | true
  through     | false | true  | true  | true
  to          | false | true  | true  | false
  other       | false | true  | false | false
}

pub fn of(word: Word) -> Connective? {
  match word.text {
    "and" | "or" => :conjunction
    "&" => :ampersand
    "," => :comma
    "through" => :through
    "to" => :to
    "thru" | "/" | "–" => :other
    "-" if word.gap == words.no_gap => :other
    else => none
  }
}

pub fn is_connective(word: Word) -> Bool { of(word) is not none }

// Returns the one that a passage begins with, and how many words it takes, as "and/or" takes three.
pub fn leading(passage: [Word]) -> (Connective, Size)? {
  claim if result is some((_, size)) { 1 <= size <= passage.size }

  is_and_or = passage is [one, slash, other, ..]
    and one.text == "and"
    and slash.text == "/"
    and other.text == "or"
  (try of(try passage.first()), if is_and_or { 3 } else { 1 })
}
