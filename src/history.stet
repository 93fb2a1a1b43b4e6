// A section's history: what each change added and removed.
import diff
import ./edition { Edition }
import ./links
import ./references
import ./register { Cause, Section, SectionId, Version }
import ./words { Gap, Step, Word }

pub type Fate = kept | removed | added

// A word of either version. `remark` is what has to be said beside it, if it's a reference.
pub data Token { text: Text, gap: Gap, target: SectionId?, remark: Text?, fate: Fate = :kept }

// One version, compared with the one before. `caption` is its number and heading.
pub data Entry { step: Step, cause: Cause, caption: List<Token>, body: List<Token> }

// Returns an entry for each version, newest first.
pub fn entries(edition: Edition, section: Section) -> List<Entry> {
  var found = List<Entry>(), caption = List<Token>(), body = List<Token>()
  for version in section.versions {
    (next_caption, next_body) = (caption_tokens(version), body_tokens(edition, version.words.value))
    if version.cause == :original { (caption, body) = (next_caption, next_body) }
    found.push(Entry {
      step: version.step,
      cause: version.cause,
      caption: compare(caption, next_caption),
      body: compare(body, next_body),
    })

    (caption, body) = (next_caption, next_body)
  }

  found.reversed()
}

fn caption_tokens(version: Version) -> List<Token> {
  if version.cause == :repealed { return [] }
  words.split("{version.number} {version.heading}").map(word => plain_token(word))
}

fn plain_token(word: Word) -> Token {
  Token { text: word.text, gap: word.gap, target: none, remark: none }
}

// References read as they do on the permit date, so that a number means the same in every version.
fn body_tokens(edition: Edition, passage: [Word]) -> List<Token> {
  var tokens = passage.map(word => plain_token(word))
  for reference in references.find(edition.register, passage, edition.title) {
    edit token = tokens[reference.at]
    token.remark = links.remark(edition, token.text, reference.target)
    if reference.target is some(target) {
      (token.text, token.target) = (target.number, target.section)
    }
  }

  tokens
}

// Merges two versions into one run of text. The unchanged rows at each end are set aside first, or
// a new row that begins like the next one would be matched with that one's words.
fn compare(before: [Token], after: [Token]) -> List<Token> {
  head = shared_head(before, after)
  tail = shared_tail(before[head..], after[head..])
  var merged = copy after[..head]
  merged.append(compare_words(before[head..before.size - tail], after[head..after.size - tail]))
  merged.extend(after[after.size - tail..])
  merged
}

// Returns the number of words in the whole rows that both begin with.
fn shared_head(before: [Token], after: [Token]) -> Size {
  var head = 0
  for size in 1..=min(before.size, after.size) {
    if before[size - 1] != after[size - 1] { break }
    if is_between_rows(before, size) and is_between_rows(after, size) { head = size }
  }

  head
}

// Returns the number of words in the whole rows that both end with.
fn shared_tail(before: [Token], after: [Token]) -> Size {
  var tail = 0
  for size in 1..=min(before.size, after.size) {
    if before[before.size - size] != after[after.size - size] { break }
    if is_between_rows(after, after.size - size) { tail = size }
  }

  tail
}

fn is_between_rows(tokens: [Token], at: Size) -> Bool {
  at == tokens.size or tokens[at].gap.line_breaks > 0
}

// A reference that now leads to another section counts as changed, even if its number is the same.
fn compare_words(before: [Token], after: [Token]) -> List<Token> {
  var merged = List<Token>(), removal_gap: Gap? = none
  for change in diff.items(
    before.map(each => (each.text, each.target)),
    after.map(each => (each.text, each.target)),
  ) {
    match change {
      :removed(at) => {
        if removal_gap is none { removal_gap = before[at].gap }
        merged.push(Token { ..before[at], fate: :removed })
      }
      :added(at) => {
        // New words stay on the line of those that they replace.
        is_beside = removal_gap.take() is some(gap) and gap.line_breaks >= after[at].gap.line_breaks
        merged.push(Token {
          ..after[at],
          gap: if is_beside { words.space } else { after[at].gap },
          fate: :added,
        })
      }
      :same(was, at) => {
        // After removed words it stays where it was, unless it has a break that isn't shown yet.
        stays = removal_gap.take() is some(gap)
          and max(gap.line_breaks, before[was].gap.line_breaks) >= after[at].gap.line_breaks
        merged.push(Token { ..after[at], gap: if stays { before[was].gap } else { after[at].gap } })
      }
    }
  }

  merged
}
