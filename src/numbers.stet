// Section numbers, such as 305.4.1, P2603.5, 15-2 and 210.8(A).
import ./words

pub type Number = Text

// A number has to be a single word, or no reference in the text could name it.
pub fn is_number(text: Str) -> Bool {
  text.bytes.any(byte => byte.is_digit())
    and not text.starts_with(".")
    and text.bytes.all(byte => byte.is_digit() or byte.is_letter() or ".-()".has(byte))
    and words.split(text) is [only]
    and only.text == text
}

// Says that `number` is the section `parent` or one of its subsections.
pub spec fn is_under(number: Str, parent: Str) -> Bool {
  parent.size <= number.size
    and number.bytes[..parent.size] == parent.bytes
    and (number.size == parent.size or number[parent.size] is '.' | '-' | '(')
}

pub fn is_within(number: Str, parent: Str) -> Bool {
  claim result == is_under(number, parent)

  number.strip_prefix(parent) is some(rest) and rest.bytes is ([] | ['.' | '-' | '(', ..])
}

pub fn is_within_any(number: Str, parents: [Number]) -> Bool {
  parents.any(parent => is_within(number, parent))
}

// Returns a key that sorts 305.9 before 305.10, and Ord. 9 before Ord. 10. Runs of digits are
// compared by their length and then as text, so that none is too long.
pub fn sort_key(text: Str) -> List<(Bool, Size, Text)> {
  var key = List<(Bool, Size, Text)>(), at = 0
  while at < text.size {
    digits_end = text.skip(at, digits)
    letters_end = text.skip(at, letters)
    if digits_end > at {
      significant = text[text.skip(at, "0")..digits_end]
      key.push((false, significant.size, significant))
    } else if letters_end > at {
      key.push((true, 0, text[at..letters_end].lower_ascii()))
    }

    at = max(max(digits_end, letters_end), at + 1)
  }

  key
}

const digits = ascii_set_where(byte => byte is '0'..='9')
const letters = ascii_set_where(byte => byte is 'a'..='z' | 'A'..='Z')
