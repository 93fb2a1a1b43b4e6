fn span_of(quote: Str, written: Str, current: Str) -> Span {
  sought = Quotation { after: [], struck: spellings(words.split(quote)) }
  locate(sought, [spellings(words.split(written)), spellings(words.split(current))])
}

fn place_of(quote: Str, passage: Str) -> Size { span_of(quote, passage, passage).start }

fn replaced(passage: Str, quote: Str, added: Str) -> Text {
  span = span_of(quote, passage, passage)
  words.join(splice(words.split(passage), span.start, span.end, words.split_sequel(added)))
}

test "a quotation is never found in part of a word or a number" {
  passage = each("12 inches", "1/2 inches", "1.2 inches", "2 inchesworth")
  expect place_of("2 inches", passage) fails :absent
}

test "a quotation is never found in part of a mixed number or a decimal" {
  expect place_of("1/2 inch", each("a 1 1/2 inch pipe", "a 1\n1/2 inch pipe")) fails :absent
  expect place_of("5 inch", "a .5 inch gap") fails :absent
}

test "a quotation that's there twice is ambiguous, even if the two overlap" {
  expect place_of("trap", "a trap or a trap") fails :ambiguous
  expect place_of("a a", "a a a") fails :ambiguous
}

test "line breaks and the style of quotation marks don't matter" {
  expect place_of("the owner's \"agent\"", "By the\n\nowner’s  “agent”.") == 1
}

test "the style of a dash doesn't matter" {
  expect place_of("hot - or cold", "Water, hot {each("-", "–", "—")} or cold") == 2
}

test "either reading of a reference can be quoted" {
  expect span_of(each("5", "6"), "See 5", "See 6").start == 1
  expect span_of("6", "5 and 6", "6 and 7") fails :ambiguous
}

test "new words are spaced as a typist would" {
  expect replaced("At least 12 inches.", "12 inches", "2 feet") == "At least 2 feet."
  expect replaced("A 3-inch pipe", "3", "4") == "A 4-inch pipe"
  expect replaced("Sinks, tubs", ",", "and") == "Sinks and tubs"
  expect replaced("Sinks and tubs", "and", ", showers or") == "Sinks, showers or tubs"
  expect replaced("One.\n\nTwo more.", "Two", "Three") == "One.\n\nThree more."
  expect replaced("Sizes:\n  Sink  2", "2", "3") == "Sizes:\n  Sink  3"
}

test "a row keeps its break even if it begins with punctuation" {
  expect replaced("One two\n  ... four", "two", "\n... three") == "One\n\n... three\n  ... four"
}

test "struck words leave no hole" {
  expect replaced("A pipe or tube.", "or tube", "") == "A pipe."
  expect replaced("Pipes (not cast iron) fail", "not", "") == "Pipes (cast iron) fail"
  expect replaced("Sinks, if any drain", ", if any", "") == "Sinks drain"
  expect replaced("One.\n\nTwo. Three.", "Two.", "") == "One.\n\nThree."
  expect replaced("One. Two.\n\nThree.", "Two.", "") == "One.\n\nThree."
  expect replaced("One.\n\nTwo.\n\nThree.", "Two.", "") == "One.\n\nThree."
  expect replaced("All.", "All.", "") == ""
}

test "a splice changes no other word" (
  before: [Word],
  struck: [Word],
  after: [Word],
  added: [Word],
) {
  (passage, start, end) = ((copy before) + struck + after, before.size, before.size + struck.size)
  expect splice(readable(passage), start, end, readable(added))
      .map(word => (word.text, word.written_at))
    == ((copy before) + added + after).map(word => (word.text, word.written_at))
}

// A row's columns are added up, so its gaps have to be ones that a file could hold.
fn readable(passage: [Word]) -> List<Word> {
  passage.map(word => Word { ..word, gap: Gap { ..word.gap, spaces: word.gap.spaces % (1 << 40) } })
}

test "a quotation is never found in part of a number that a printer has set" {
  (quote, passage) = each(
    ("1/2 inch", "a 1–1/2 inch pipe"),
    ("1/2 inch", "a 1\u{2011}1/2 inch pipe"),
    ("½ inch", "a 1-½ inch pipe"),
    ("2 inch", "a 1\u{2044}2 inch pipe"),
    ("5 inch", "a gap (.5 inch)"),
  )
  expect place_of(quote, passage) fails :absent
}

test "striking words leaves the rows after them as they were" {
  expect replaced("One two\n  ... four", "two", "") == "One\n  ... four"
  expect replaced("One.\n\nSizes:\n  Sink\n  Tub", "Sizes:", "") == "One.\n\n  Sink\n  Tub"
  expect replaced("One.\n\nIndoors, vent it.", "Indoors", "") == "One.\n\n, vent it."
}

test "striking a mark doesn't run its neighbors together" {
  expect replaced("Sinks, if any \"traps\"", ", if any", "") == "Sinks \"traps\""
  expect replaced("At 50%, 2 are", ",", "") == "At 50% 2 are"
  expect replaced("Use 1/2\", 3/4\"", ",", "or") == "Use 1/2\" or 3/4\""
}

table Value | text: Str {
  word      | "pipe"
  quoted    | "\"trap\""
  bracketed | "(cast)"
  percent   | "50%"
  price     | "$75"
  gauge     | "#12"
  decimal   | ".5"
  inches    | "3/4\""
}

test "a list reads as it would be typed, once a part of it is struck or replaced" (
  first: Value,
  last: Value,
) {
  (middle, struck) =
    each((", if any ", ", if any"), (" if any ", "if any"), (", ", ","), ("; ", ";"))
  passage = "Use {first.text}{middle}{last.text} here"
  expect replaced(passage, struck, "") == "Use {first.text} {last.text} here"
  for added in Value.all {
    expect replaced(passage, struck, added.text) == "Use {first.text} {added.text} {last.text} here"
  }
}

test "an 's is against its word, whichever change brought them together" (
  owner: Value,
  next: Value,
) {
  (ending, gap) = (each("'s", "’s"), each(" ", "\n  "))
  (passage, struck, added) = each(
    ("{owner.text}{gap}or agent {next.text}", Text("or agent"), Text(ending)),
    ("{owner.text}{gap}or agent", Text("or agent"), "{ending} {next.text}"),
    ("{owner.text} or agent{ending} {next.text}", Text("or agent"), Text("")),
    ("{owner.text}, {next.text}", Text(","), Text(ending)),
    ("agent{ending} {next.text}", Text("agent"), Text(owner.text)),
  )
  expect replaced("Use {passage} here", struck, added)
    == "Use {owner.text}{ending} {next.text} here"
}

test "a quotation mark before an s isn't an apostrophe" {
  added = each("'s'", "'sealed'", "'s-trap'", "‘s’")
  expect replaced("Mark it so today", "so", added) == "Mark it {added} today"
}

test "an 's that's given a row of its own keeps it" {
  expect replaced("The owner or agent", "or agent", "  's") == "The owner\n  's"
}
