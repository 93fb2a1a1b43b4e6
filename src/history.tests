import ./fixtures { code_of, ordinance, rules_on }

fn marked_up(tokens: [Token]) -> Text {
  words.join(tokens.map(token => Word {
    text: match token.fate {
      :kept => token.text
      :removed => "-{token.text}"
      :added => "+{token.text}"
    },
    gap: token.gap,
  }))
}

fn history_of(
  sections: Str,
  source: Str,
  id: SectionId = 0,
  date: Str = "2030-01-01",
) -> List<Text> {
  assembled = rules_on(date, code_of(sections, source))
  entries(assembled, assembled.register.sections[id])
    .map(entry => "{entry.step} | {marked_up(entry.caption)} | {marked_up(entry.body)}")
}

test "each version shows what changed, up to the permit date" {
  base = "@section 1 Depth\nBury 1-1/2 feet"
  source = ordinance(1, "@amend 1\n@strike 1-1/2\n@add 2-1/2")
    + ordinance(2, "@renumber 1 to 2")
    + ordinance(3, "@repeal 2")
  expected: List<Text> = [
    "3 | -2 -Depth | -Bury -2-1/2 -feet",
    "2 | -1 +2 Depth | Bury 2-1/2 feet",
    "1 | 1 Depth | Bury -1-1/2 +2-1/2 feet",
    "0 | 1 Depth | Bury 1-1/2 feet",
  ]
  expect history_of(base, source) == expected
  expect history_of(base, source, date: "2019-12-31") == expected[2..]
}

test "an inserted section is all added" {
  expect history_of("@section 1", ordinance(1, "@insert 2 Pans\nUse one"), 1)
    == ["1 | +2 +Pans | +Use +one"]
}

test "a change at the start of a paragraph doesn't split it" {
  base = "@section 1\nOne\n\nTwo more"
  expect history_of(base, ordinance(1, "@amend 1\n@strike Two\n@add Six"))[0]
    == "1 | 1 | One\n\n-Two +Six more"
  expect history_of(base, ordinance(1, "@amend 1\n@strike Two"))[0] == "1 | 1 | One\n\n-Two more"
}

test "a reference has changed only if it leads somewhere else" {
  base = "@section 1\nSee Section 2\n@section 2"
  expect history_of(base, ordinance(1, "@renumber 2 to 3\n@replace 1\nSee Section 3"))[0]
    == "1 | 1 | See Section 3"
  expect history_of(base, ordinance(1, "@repeal 2\n@insert 2\n@replace 1\nSee Section 2"))[0]
    == "1 | 1 | See Section -2 +2"
}

type Noun = pipe | trap | vent

test "both versions can be read back from the comparison" (before: List<Noun>, after: List<Noun>) {
  (was, now) = (before.map(noun => Text(noun.name)), after.map(noun => Text(noun.name)))
  merged = compare(
    was.map(text => plain_token(Word { text })),
    now.map(text => plain_token(Word { text })),
  )
  expect merged.filter(token => token.fate != :added).map(token => token.text) == was
  expect merged.filter(token => token.fate != :removed).map(token => token.text) == now
}

// Returns the most words that two lists could keep in common, in order.
fn most_kept(before: [Noun], after: [Noun]) -> Size {
  var best = List.filled(after.size + 1, 0)
  for noun in before {
    above = copy best
    for at, other in after {
      best[at + 1] = if noun == other { above[at] + 1 } else { max(above[at + 1], best[at]) }
    }
  }

  best[after.size]
}

test "no more words are marked than have to be" (before: [(Noun, Bool)], after: [(Noun, Bool)]) {
  merged = compare(
    before.map(each => token_of(each.0, each.1)),
    after.map(each => token_of(each.0, each.1)),
  )
  expect merged.count(token => token.fate == :kept)
    == most_kept(before.map(each => each.0), after.map(each => each.0))
}

fn token_of(noun: Noun, starts_row: Bool) -> Token {
  plain_token(Word {
    text: noun.name,
    gap: if starts_row { Gap { line_breaks: 1 } } else { words.space },
  })
}

data Row { starts_paragraph: Bool, first: Noun, rest: List<Noun> }

fn tokens_of(rows: [Row]) -> List<Token> {
  rows.flat_map(row => {
    gap = Gap { line_breaks: if row.starts_paragraph { 2 } else { 1 }, spaces: 2 }
    passage: List<Word> = [Word { text: row.first.name, gap }]
    (passage + row.rest.map(noun => Word { text: noun.name, gap: words.space })).map(
      word => plain_token(word)
    )
  })
}

test "rows that are added or removed are marked whole, and no other is" (
  above: [Row],
  rows: [Row],
  below: [Row],
) {
  (shorter, longer) = (tokens_of((copy above) + below), tokens_of((copy above) + rows + below))
  (merged, fate) =
    each((compare(shorter, longer), Fate.added), (compare(longer, shorter), Fate.removed))
  expect merged.map(token => Token { ..token, fate: :kept }) == longer
  expect merged.count(token => token.fate == fate) == longer.size - shorter.size
  for at in 1..merged.size {
    expect merged[at].gap.line_breaks > 0 or merged[at].fate == merged[at - 1].fate
  }
}

test "every row and paragraph of the new version is one in the comparison" (
  before: [Row],
  after: [Row],
) {
  now = tokens_of(after)
  var at = 0, line_breaks = 0
  for token in compare(tokens_of(before), now) {
    // Removed words may stand between a break and the word that it belongs to.
    line_breaks = max(line_breaks, token.gap.line_breaks)
    if token.fate == :removed { continue }
    expect line_breaks >= now[at].gap.line_breaks
    (at, line_breaks) = (at + 1, 0)
  }
}

test "a history rewrites this code's numbers, by any name, and no others" {
  text = "Section 12.5 of the Test Code, Section 12.5 of the Fire Code, Table 12.5; 12.5 mm"
  source = ordinance(1, "@renumber 12.5 to 13.5\n@append 1\nMore")
  expect history_of("@section 1\n{text}\n@section 12.5", source)[0]
    == "1 | 1 | Section 13.5{text["Section 12.5".size..]}\n\n+More"
}
