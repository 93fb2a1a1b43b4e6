// A section's history: what each change added and removed.
import diff
import ./links
import ./references
import ./register { Cause, Section, SectionId, Version }
import ./rules { Rules }
import ./words { Gap, Step, Word }

pub type Fate = kept | removed | added

// A word of either version. `remark` is what has to be said beside it, if it's a reference.
pub data Token { text: Text, gap: Gap, target: SectionId?, remark: Text?, fate: Fate = :kept }

// One version, compared with the one before. `caption` is its number and heading.
pub data Entry { step: Step, cause: Cause, caption: List<Token>, body: List<Token> }

// A reference that now leads to another section is another word, even if its number is the same.
spec fn wording(tokens: [Token]) -> [(Text, SectionId?)] {
  tokens.map(token => (token.text, token.target))
}

spec fn is_unmarked(tokens: [Token]) -> Bool {
  every token in tokens { token.fate == :kept }
}

// Says that `merged` reads as `before` without its added words, and as `after` without its removed
// ones.
spec fn shows_change(merged: [Token], before: [Token], after: [Token]) -> Bool {
  wording(merged.filter(token => token.fate != :added)) == wording(before)
    and wording(merged.filter(token => token.fate != :removed)) == wording(after)
}

spec fn is_entry_for(entry: Entry, rules: Rules, versions: [Version], at: Int) -> Bool {
  version = versions.get(at) else return false
  (caption, body) = (caption_tokens(rules, version), passage_tokens(rules, version.words.value))
  if entry.step != version.step or entry.cause != version.cause { return false }
  if version.step == 0 { return entry.caption == caption and entry.body == body }
  was = versions.get(at - 1)
    else return shows_change(entry.caption, [], caption) and shows_change(entry.body, [], body)
  shows_change(entry.caption, caption_tokens(rules, was), caption)
    and shows_change(entry.body, passage_tokens(rules, was.words.value), body)
}

// Returns an entry for each version, newest first.
pub fn entries(rules: Rules, section: Section) -> List<Entry> {
  claim result.size == section.versions.size
  claim every at, entry in result {
    is_entry_for(entry, rules, section.versions, result.size - 1 - at)
  }

  var found = List<Entry>(), caption = List<Token>(), body = List<Token>()
  for at, version in section.versions {
    invariant found.size == at and is_unmarked(caption) and is_unmarked(body)
    invariant if at == 0 {
      caption.is_empty() and body.is_empty()
    } else {
      caption == caption_tokens(rules, section.versions[at - 1])
        and body == passage_tokens(rules, section.versions[at - 1].words.value)
    }

    invariant every done, entry in found { is_entry_for(entry, rules, section.versions, done) }

    (next_caption, next_body) =
      (caption_tokens(rules, version), passage_tokens(rules, version.words.value))
    if version.step == 0 { (caption, body) = (next_caption, next_body) }
    found.push(Entry {
      step: version.step,
      cause: version.cause,
      caption: compare(caption, next_caption),
      body: compare(body, next_body),
    })

    (caption, body) = (next_caption, next_body)
  }

  found.reversed()
}

fn caption_tokens(rules: Rules, version: Version) -> List<Token> {
  claim is_unmarked(result)
  claim if version.cause == :repealed {
    result.is_empty()
  } else {
    result.size == 1 + version.heading.size
      and result[0].text == version.number
      and result[1..] == passage_tokens(rules, version.heading)
  }

  if version.cause == :repealed { return [] }
  number = plain_token(Word { text: version.number, gap: words.new_paragraph })
  [number] + passage_tokens(rules, version.heading)
}

fn plain_token(word: Word) -> Token {
  Token { text: word.text, gap: word.gap, target: none, remark: none }
}

// References read as they do on the permit date, so that a number means the same in every version.
fn passage_tokens(rules: Rules, passage: [Word]) -> List<Token> {
  claim is_unmarked(result) and result.size == passage.size
  spec cited = references.find(rules.register, passage, rules.title)
  claim every at, token in result {
    token.text == references.updated(passage, cited)[at].text
      and (token.target is none and token.text == passage[at].text or any reference in cited {
        reference.at <= at < reference.end and reference.target?.section == token.target
      })
  }

  found = references.find(rules.register, passage, rules.title)
  var tokens = references.updated(passage, found).map(word => plain_token(word))
  for done, reference in found {
    invariant every each in found[..done] {
      each.target is none or every at in each.at..each.end { tokens[at].target is not none }
    }

    tokens[reference.end - 1].remark = links.remark(rules, reference.cited.number, reference.target)
    target = reference.target else continue
    for at in reference.at..reference.end { tokens[at].target = target.section }
  }

  tokens
}

// Merges two versions into one run of text. The unchanged rows at each end are set aside first, or
// a new row that begins like the next one would be matched with that one's words.
fn compare(before: [Token], after: [Token]) -> List<Token> {
  proved require is_unmarked(before), is_unmarked(after)
  claim shows_change(result, before, after)
  claim if before == after { result == after }

  head = shared_head(before, after)
  tail = shared_tail(before[head..], after[head..])
  (was, now) = (before[head..before.size - tail], after[head..after.size - tail])
  middle = compare_words(was, now)
  proof shows_no_change(after[..head])
  proof shows_no_change(after[after.size - tail..])
  proof shows_both(after[..head], before[..head], after[..head], middle, was, now)
  proof shows_both(
    after[..head] + middle,
    before[..head] + was,
    after[..head] + now,
    after[after.size - tail..],
    before[before.size - tail..],
    after[after.size - tail..],
  )
  prove before == before[..head] + was + before[before.size - tail..]
  prove after == after[..head] + now + after[after.size - tail..]
  var merged = copy after[..head]
  merged.append(middle)
  merged.extend(after[after.size - tail..])
  merged
}

// Returns the number of words in the whole rows that both begin with.
fn shared_head(before: [Token], after: [Token]) -> Size {
  claim result <= min(before.size, after.size) and before[..result] == after[..result]
  claim if before == after { result == after.size }

  var head = 0
  for size in 1..=min(before.size, after.size) {
    if before[size - 1] != after[size - 1] { break }
    if is_between_rows(before, size) and is_between_rows(after, size) { head = size }
  }

  head
}

// Returns the number of words in the whole rows that both end with.
fn shared_tail(before: [Token], after: [Token]) -> Size {
  claim result <= min(before.size, after.size)
    and before[before.size - result..] == after[after.size - result..]

  var tail = 0
  for size in 1..=min(before.size, after.size) {
    if before[before.size - size] != after[after.size - size] { break }
    if is_between_rows(after, after.size - size) { tail = size }
  }

  tail
}

fn is_between_rows(tokens: [Token], at: Size) -> Bool {
  at == tokens.size or tokens[at].gap.line_breaks > 0
}

// The diff isn't proved, so it only proposes which words to keep. A bad proposal would mark too
// many words, but couldn't misquote either version.
fn compare_words(before: [Token], after: [Token]) -> List<Token> {
  proved require is_unmarked(after)
  claim shows_change(result, before, after)

  old_words = before.map(each => (each.text, each.target))
  new_words = after.map(each => (each.text, each.target))
  var merged = List<Token>(), old_done = 0, new_done = 0
  for change in diff.items(old_words, new_words) {
    invariant 0 <= old_done <= before.size and 0 <= new_done <= after.size
    invariant shows_change(merged, before[..old_done], after[..new_done])

    :same(was, at) = change else continue
    if was < old_done or at < new_done or old_words[was] != new_words[at] { continue }
    (removed, added) = (before[old_done..was], after[new_done..at])
    changed = replacement(removed, added)

    // After removed words it stays where it was, unless it has a break that isn't shown yet.
    stays = added.is_empty()
      and removed.first() is some(first)
      and max(first.gap.line_breaks, before[was].gap.line_breaks) >= after[at].gap.line_breaks
    kept = Token { ..after[at], gap: if stays { before[was].gap } else { after[at].gap } }
    proof shows_both(merged, before[..old_done], after[..new_done], changed, removed, added)
    proof shows_both(
      merged + changed,
      before[..was],
      after[..at],
      [kept],
      [before[was]],
      [after[at]],
    )
    merged.append(changed)
    merged.push(kept)
    (old_done, new_done) = (was + 1, at + 1)
  }

  rest = replacement(before[old_done..], after[new_done..])
  proof shows_both(
    merged,
    before[..old_done],
    after[..new_done],
    rest,
    before[old_done..],
    after[new_done..],
  )
  merged.append(rest)
  merged
}

fn replacement(removed: [Token], added: [Token]) -> List<Token> {
  claim shows_change(result, removed, added)

  var merged = removed.map(token => Token { ..token, fate: :removed })
  var new = added.map(token => Token { ..token, fate: :added })

  // New words stay on the line of those that they replace.
  if removed.size > 0
      and added.size > 0
      and removed[0].gap.line_breaks >= added[0].gap.line_breaks {
    new[0].gap = words.space
  }

  proof shows_both(merged, removed, [], new, [], added)
  merged.append(new)
  merged
}

proof fn shows_no_change(tokens: [Token]) {
  require is_unmarked(tokens)
  claim shows_change(tokens, tokens, tokens)
}

// Two comparisons can be put end to end.
proof fn shows_both(
  first: [Token],
  first_before: [Token],
  first_after: [Token],
  second: [Token],
  second_before: [Token],
  second_after: [Token],
) {
  require shows_change(first, first_before, first_after),
    shows_change(second, second_before, second_after)
  claim shows_change(first + second, first_before + second_before, first_after + second_after)

  // Both readings split where the two comparisons meet.
  wording_joins(
    first.filter(token => token.fate != :added),
    second.filter(token => token.fate != :added),
  )
  wording_joins(
    first.filter(token => token.fate != :removed),
    second.filter(token => token.fate != :removed),
  )
}

proof fn wording_joins(first: [Token], second: [Token]) {
  claim wording(first + second) == wording(first) + wording(second)
}
