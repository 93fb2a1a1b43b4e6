// Says when a new row cuts a word off from what came before it, as a new paragraph always does. An
// indented row may be a new item, or just the rest of a long line. The three rules guess
// differently, by what would most likely begin a row:
//
//   The row begins   A citation   A number's unit   A reference's labels
//   12 for vents     runs on
//   12. Vents        ends
//   Meter base       runs on      is cut off
//   m. Sheds         ends         is cut off
//   ft. away         ends         runs on
//   and (B)          runs on                        run on
//   (B) Garages      runs on                        are cut off
import ./words { Word }

// Returns whether the word at `at` is no part of a citation before it. Any short word can be an
// item's number or letter.
pub fn ends_citation(passage: [Word], at: Size) -> Bool {
  word = passage[at]
  is_item = word.text.size <= 2 and passage.get(at + 1) is some(mark) and is_item_mark(mark)
  word.gap.line_breaks > 1 or word.gap.line_breaks == 1 and is_item
}

// Returns whether the word at `at` can't be the unit of a number before it. Many units are short
// and end in a period, so here an item has just one letter. A capital begins a sentence, and a dash
// before the word may be a bullet.
pub fn cuts_off_unit(passage: [Word], at: Size) -> Bool {
  word = passage[at]
  lead = if passage[..at].last() is some(mark) and mark.text == "-" { mark.gap } else { word.gap }
  line_breaks = max(lead.line_breaks, word.gap.line_breaks)
  line_breaks > 1
    or line_breaks == 1
      and (word.text.get(0) is some('A'..='Z') or begins_lettered_item(passage[at..]))
}

// Returns whether the labels that begin with the word `first` are no part of a reference that the
// words of `joint` would join them to. Labels that begin a row are always an item's own.
pub fn cuts_off_labels(joint: [Word], first: Word) -> Bool {
  first.gap.line_breaks > 0 or joint.any(word => word.gap.line_breaks > 1)
}

// Tells "m. Sheds" from "ft. away", "g.p.m." and a sentence that ends in "m."
fn begins_lettered_item(row: [Word]) -> Bool {
  [letter, mark, next, ..] = row else return false
  letter.text.size == 1
    and letter.text[0].is_letter()
    and is_item_mark(mark)
    and next.gap.line_breaks == 0
    and next.gap.spaces > 0
}

fn is_item_mark(word: Word) -> Bool { word.text is "." | ")" }
