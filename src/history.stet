// A section's history: what each change added and removed.
import diff
import ./edition { Edition }
import ./links
import ./references
import ./register { Cause, Section, SectionId, Version }
import ./words { Gap, Step, Word }

pub type Fate = kept | removed | added

// A word of either version. `remark` is what has to be said beside it, if it's a reference.
pub data Token { text: Text, gap: Gap, target: SectionId?, remark: Text?, fate: Fate = :kept }

// One version, compared with the one before. `caption` is its number and heading.
pub data Entry { step: Step, cause: Cause, caption: List<Token>, body: List<Token> }

// Returns an entry for each version, newest first.
pub fn entries(edition: Edition, section: Section) -> List<Entry> {
  var found = List<Entry>(), caption = List<Token>(), body = List<Token>()
  for version in section.versions {
    (next_caption, next_body) = (caption_tokens(version), body_tokens(edition, version.words.value))
    if version.cause == :original { (caption, body) = (next_caption, next_body) }
    found.push(Entry {
      step: version.step,
      cause: version.cause,
      caption: compare(caption, next_caption),
      body: compare(body, next_body),
    })

    (caption, body) = (next_caption, next_body)
  }

  found.reversed()
}

fn caption_tokens(version: Version) -> List<Token> {
  if version.cause == :repealed { return [] }
  words.split("{version.number} {version.heading}").map(word => plain_token(word))
}

fn plain_token(word: Word) -> Token {
  Token { text: word.text, gap: word.gap, target: none, remark: none }
}

// References read as they do on the permit date, so that a number means the same in every version.
fn body_tokens(edition: Edition, passage: [Word]) -> List<Token> {
  var tokens = passage.map(word => plain_token(word))
  for reference in references.find(edition.register, passage, edition.title) {
    edit token = tokens[reference.at]
    token.remark = links.remark(edition, token.text, reference.target)
    if reference.target is some(target) {
      (token.text, token.target) = (target.number, target.section)
    }
  }

  tokens
}

// Merges two versions into one run of text. A reference that now leads to another section counts
// as changed, even if its number is the same.
fn compare(before: [Token], after: [Token]) -> List<Token> {
  var merged = List<Token>(), removal_gap: Gap? = none
  for change in diff.items(
    before.map(each => (each.text, each.target)),
    after.map(each => (each.text, each.target)),
  ) {
    match change {
      :removed(at) => {
        if removal_gap is none { removal_gap = before[at].gap }
        merged.push(Token { ..before[at], fate: :removed })
      }
      :added(at) => {
        // New words stay on the line of those that they replace.
        is_beside = removal_gap.take() is some(gap) and gap.line_breaks >= after[at].gap.line_breaks
        merged.push(Token {
          ..after[at],
          gap: if is_beside { words.space } else { after[at].gap },
          fate: :added,
        })
      }
      :same(was, at) => {
        gap = if removal_gap.take() is none { after[at].gap } else { before[was].gap }
        merged.push(Token { ..after[at], gap })
      }
    }
  }

  merged
}
