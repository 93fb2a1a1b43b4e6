// What each kind of change means, and a new edition, as README.md puts it. Only claims use this,
// and src/changes.stet and src/succession.stet are proved to do it.
import extra/tui
import ./amendments { Action, Move, WordEdit }
import ./numbers { is_under }
import ./references { is_reading }
import ./register { Register, Section, Version }
import ./rewording { Quotation, Span, all_spellings }
import ./rulebook { Rulebook }
import ./words { Source, Step, Word }

// Says that `action` changes the section whose latest version is `was`.
pub spec fn affects(action: Action, was: Version) -> Bool {
  was.cause != :repealed and match action {
    :replace(number, _, _) | :amend(number, _) | :append(number, _) => was.number == number
    :insert(_, _, _) => false
    :renumber(moves) => any move in moves { is_under(was.number, move.from) }
    :repeal(number) => is_under(was.number, number)
  }
}

// Says that `action` names this number as that of a section to change, repeal or move.
pub spec fn names(action: Action, number: Str) -> Bool {
  match action {
    :replace(named, _, _) | :amend(named, _) | :append(named, _) | :repeal(named) => named == number
    :insert(_, _, _) => false
    :renumber(moves) => any move in moves { move.from == number }
  }
}

// Says that `now` is what `action`, as part of `step`, makes of `was`.
pub spec fn is_outcome(action: Action, step: Step, was: Version, now: Version) -> Bool {
  (before, after) = (was.words.value, now.words.value)
  keeps_caption = now.number == was.number and now.heading == was.heading
  match action {
    :replace(_, heading, passage) => now.cause == :replaced
      and now.number == was.number
      and (if heading.size == 0 {
        now.heading == was.heading
      } else {
        is_signed(now.heading, heading, step)
      })
      and is_signed(after, passage, step)
    :amend(_, word_edit) => now.cause == :reworded and keeps_caption and any span: Span {
      is_quoted_in(before, word_edit, span)
        and is_reworded(before, after, added_at(before, word_edit, span), span, step)
    }
    :append(_, passage) => now.cause == :extended
      and keeps_caption
      and before.size <= after.size
      and after[..before.size] == before
      and is_signed(after[before.size..], passage, step)
    :insert(_, _, _) => false
    :renumber(moves) => now.cause == :renumbered
      and is_moved(was.number, now.number, moves)
      and now.heading == was.heading
      and after == before
    :repeal(_) => now.cause == :repealed and keeps_caption and after.size == 0
  }
}

// Says that `first` is the section that `action` inserts.
pub spec fn is_insertion(action: Action, step: Step, first: Version) -> Bool {
  action is :insert(number, heading, passage)
    and first.cause == :inserted
    and first.number == number
    and is_signed(first.heading, heading, step)
    and is_signed(first.words.value, passage, step)
}

// Says that `signed` is `passage`, with `step` as the author of every word.
pub spec fn is_signed(signed: [Word], passage: [Word], step: Step) -> Bool {
  signed.size == passage.size and every at, word in signed {
    word.text == passage[at].text and word.gap == passage[at].gap and word.written_at == step
  }
}

// Says that each word that's new to a section's heading or text has this `source`.
pub spec fn brings_only(before: [Section], after: [Section], source: Frozen<Source>?) -> Bool {
  every id, section in after {
    now = section.current()
    if before.get(id) is some(was) {
      are_kept_or_from(was.current().heading, now.heading, source)
        and are_kept_or_from(was.current().words.value, now.words.value, source)
    } else {
      are_kept_or_from([], now.heading, source) and are_kept_or_from([], now.words.value, source)
    }
  }
}

pub spec fn are_kept_or_from(before: [Word], after: [Word], source: Frozen<Source>?) -> Bool {
  every word in after {
    word.source == source or any kept in before { word.is_same(kept) }
  }
}

// Returns the words that `word_edit` adds at `span`. Only in an indented row do spaces part cells.
pub spec fn added_at(passage: [Word], word_edit: WordEdit, span: Span) -> [Word] {
  if is_in_indented_row(passage, span.start, span.end) { word_edit.cells } else { word_edit.added }
}

// Says that an indented row begins at or before `start`, and runs on at least to `end`.
pub spec fn is_in_indented_row(passage: [Word], start: Int, end: Int) -> Bool {
  any first, word in passage {
    first <= start
      and first < end
      and word.gap.line_breaks > 0
      and word.gap.spaces > 0
      and is_one_row(passage, first, end)
  }
}

// Says that the `added` words, by `step`, have taken the place of those that `span` strikes. Every
// other word keeps its author. Rows and spaces can only change at the two joints, and before the
// cells of a change within one row. Added ones take the struck ones' columns, and later ones keep
// their own.
pub spec fn is_reworded(
  before: [Word],
  after: [Word],
  added: [Word],
  span: Span,
  step: Step,
) -> Bool {
  (start, end) = (span.start, span.end)
  start <= end <= before.size
    and after.size == before.size - (end - start) + added.size
    and every at, word in after {
      if at < start {
        word == before[at]
      } else if at < start + added.size {
        source = added[at - start]
        word.text == source.text
          and word.written_at == step
          and if is_one_row(before, start, end) and is_added_cell(added, at - start) {
            takes_column(cell_columns(before, start, end), start, after[..=at])
          } else {
            at == start or word.gap == source.gap
          }
      } else {
        source = at - added.size + end - start
        word.is_same(before[source])
          and if is_one_row(before, start, end) and is_later_cell(before, end, source) {
            keeps_column(before, source, after, at)
              and (at == start + added.size or word.gap.line_breaks == 0)
          } else {
            at == start + added.size or word.gap == before[source].gap
          }
      }
    }
}

pub spec fn is_one_row(passage: [Word], start: Int, end: Int) -> Bool {
  every at, word in passage { at <= start or at >= end or word.gap.line_breaks == 0 }
}

// Says that the word at `at` begins a cell in the rest of the row that goes on at `end`.
pub spec fn is_later_cell(passage: [Word], end: Int, at: Int) -> Bool {
  0 <= end <= at < passage.size
    and passage[at].gap.spaces >= 2
    and every between in end..=at { passage[between].gap.line_breaks == 0 }
}

// Says that the word at `source` is as far along its row now that it's at `at`, or is further only
// because it needs two spaces before it.
pub spec fn keeps_column(before: [Word], source: Int, after: [Word], at: Int) -> Bool {
  if not (0 <= source < before.size and 0 <= at < after.size) { return false }
  (was, now) = (row_width(before[..source + 1]), row_width(after[..at + 1]))
  after[at].gap.spaces >= 2 and (now == was or now > was and after[at].gap.spaces == 2)
}

// Says that the word at `at` begins a cell on the @add line, other than the first.
pub spec fn is_added_cell(added: [Word], at: Int) -> Bool { at > 0 and is_later_cell(added, 0, at) }

// Returns the column of each cell that begins after the word at `start`, and before `end`.
pub spec fn cell_columns(passage: [Word], start: Int, end: Int) -> [Int] {
  if not (0 <= start < end - 1 < passage.size) { return [] }
  (earlier, gap) = (cell_columns(passage, start, end - 1), passage[end - 1].gap)
  if gap.line_breaks > 0 or gap.spaces < 2 { return earlier }
  earlier + [row_width(passage[..end - 1]) + gap.spaces]
}

// Says that the last word of `passage` is in the first of `columns` that the cells after the word
// at `start` haven't taken. If there's none, or no room, it follows just two spaces.
pub spec fn takes_column(columns: [Int], start: Int, passage: [Word]) -> Bool {
  if not 0 <= start < passage.size - 1 { return false }
  (earlier, word) = (passage[..passage.size - 1], passage[passage.size - 1])
  now = row_width(earlier) + word.gap.spaces
  taken = earlier[start + 1..].count(each => each.gap.spaces >= 2)
  word.gap.line_breaks == 0 and match columns.get(taken) {
    some(column) =>
      word.gap.spaces >= 2 and (now == column or now > column and word.gap.spaces == 2)
    none => word.gap.spaces == 2
  }
}

// Returns the columns that the last row of a passage takes, as it's written.
pub spec fn row_width(passage: [Word]) -> Int {
  last = passage.last() else return 0
  earlier = if last.gap.line_breaks > 0 { 0 } else { row_width(passage[..passage.size - 1]) }
  earlier + last.gap.spaces + tui.display_width(last.text)
}

// Says that `moves` turn the number `was` into `now`, by the move that's nearest to it.
pub spec fn is_moved(was: Str, now: Str, moves: [Move]) -> Bool {
  any move in moves {
    is_under(was, move.from)
      and now.bytes == move.to.bytes + was.bytes[move.from.size..]
      and every other in moves {
        not is_under(was, other.from) or other.from.size <= move.from.size
      }
  }
}

// Says that `after` is `before` with `action` carried out in full, and nothing else done. An
// insertion goes on from the `continued` section, if there is one.
pub spec fn is_carried_out(
  before: [Section],
  after: [Section],
  action: Action,
  step: Step,
  position: Size,
  continued: Size?,
) -> Bool {
  after.size == before.size + (if action is :insert(_, _, _) and continued is none { 1 } else { 0 })
    and every id, section in after {
      now = section.current()
      if id == before.size {
        section.versions.size == 1
          and now.step == step
          and now.position == position
          and is_insertion(action, step, now)
      } else if action is :insert(_, _, _) and continued == id {
        section.versions == before[id].versions + [now]
          and now.step == step
          and now.position == position
          and before[id].current().cause == :repealed
          and is_insertion(action, step, now)
      } else if affects(action, before[id].current()) {
        section.versions == before[id].versions + [now]
          and now.step == step
          and now.position == position
          and is_outcome(action, step, before[id].current(), now)
      } else {
        section == before[id]
      }
    }
}

// Says that `now` is one of `book`'s sections, word for word. Its position counts them from 1.
pub spec fn is_printing(book: Rulebook, now: Version) -> Bool {
  book.provisions.get(now.position - 1) is some(provision)
    and now.cause == :printed
    and now.number == provision.number
    and is_signed(now.heading, provision.heading, now.step)
    and is_signed(now.words.value, provision.words.value, now.step)
}

// Says that `now` is an edition's repeal of `was`.
pub spec fn is_dropped(was: Version, now: Version) -> Bool {
  was.cause != :repealed
    and now.cause == :repealed
    and now.number == was.number
    and now.heading == was.heading
    and now.words.value.size == 0
}

// Says that the sections in force in `after` are just `book`'s, each going on from the one that's
// given in `continued`, or else new. Any other that was in force has been repealed.
pub spec fn is_adopted(
  before: [Section],
  after: [Section],
  book: Rulebook,
  continued: [Size?],
  step: Step,
) -> Bool {
  before.size <= after.size
    and continued.size == book.provisions.size
    and every at in 0..continued.size {
      any section in after {
        section.current().cause == :printed and section.current().position == at + 1
      }
    }
    and every id, section in after {
      now = section.current()
      if id >= before.size {
        section.versions.size == 1
          and now.step == step
          and is_printing(book, now)
          and continued[now.position - 1] is none
          and every earlier in before.size..id { after[earlier].current().position < now.position }
      } else if continued.has(id) {
        section.versions == before[id].versions + [now]
          and now.step == step
          and is_printing(book, now)
          and continued[now.position - 1] == id
      } else {
        is_left_out(before[id], section, step)
      }
    }
}

// Says that `after` is what the edition at `step` makes of a section that it doesn't continue.
pub spec fn is_left_out(before: Section, after: Section, step: Step) -> Bool {
  (was, now) = (before.current(), after.current())
  if was.cause == :repealed { return after == before }
  after.versions == before.versions + [now] and now.step == step and is_dropped(was, now)
}

// Says that the quoted words are at `span`, however they're split into words.
pub spec fn is_quoted_at(quote: Quotation, passage: [Text], span: Span) -> Bool {
  span.at < passage.size
    and span.at <= span.start <= span.end <= passage.size
    and is_boundary(passage, span.at)
    and is_boundary(passage, span.start)
    and is_boundary(passage, span.end)
    and passage[span.at..span.start].join("") == quote.after.join("")
    and passage[span.start..span.end].join("") == quote.struck.join("")
}

// Says that `span` strikes just the words that `word_edit` quotes to be struck, right after those
// that it quotes to come before. A version doesn't record what numbers its references showed, so
// this allows any. The claim on `Rules.attempt` says which.
pub spec fn is_quoted_in(passage: [Word], word_edit: WordEdit, span: Span) -> Bool {
  opaque

  any register: Register {
    any title: Text { is_quoted_under(register, title, passage, word_edit, span) }
  }
}

spec fn is_quoted_under(
  register: Register,
  title: Text,
  passage: [Word],
  word_edit: WordEdit,
  span: Span,
) -> Bool {
  any wording in all_spellings(references.wordings(register, passage, title)) {
    is_quoted_at(Quotation(word_edit), wording, span)
  }
}

// Gives the prover the numbering for `is_quoted_in`.
pub proof fn quoted_under_some(
  register: Register,
  title: Text,
  passage: [Word],
  word_edit: WordEdit,
  span: Span,
) {
  claim if is_only_place(
    Quotation(word_edit),
    all_spellings(references.wordings(register, passage, title)),
    span,
  ) {
    is_quoted_in(passage, word_edit, span)
  } by {
    prove any wording in all_spellings(references.wordings(register, passage, title)) {
      is_quoted_at(Quotation(word_edit), wording, span)
    }

    prove is_quoted_under(register, title, passage, word_edit, span)
    prove any other: Text { is_quoted_under(register, other, passage, word_edit, span) }
    prove any other: Register { is_quoted_under(other, title, passage, word_edit, span) }
  }
}

// An empty word is part of the next, which is a mixed number, or a number that's shown in place of
// some labels.
pub spec fn is_boundary(passage: [Text], at: Int) -> Bool {
  at == 0 or 0 < at <= passage.size and passage[at - 1].size > 0
}

// Says that the quoted words are at `span` and nowhere else, in any of a passage's `wordings`.
pub spec fn is_only_place(quote: Quotation, wordings: [List<Text>], span: Span) -> Bool {
  every place: Span {
    (place == span) == any passage in wordings { is_quoted_at(quote, passage, place) }
  }
}

// Says that an @amend has struck only the words that it quotes, by the numbers of the rules
// `before` it.
pub spec fn strikes_only_quoted(
  before: Register,
  after: [Section],
  action: Action,
  step: Step,
  title: Str,
) -> Bool {
  :amend(number, word_edit) = action else return true
  id = before.find(number) else return true
  (was, now) = (before.sections[id].current().words.value, after[id].current().words.value)
  wordings = all_spellings(references.wordings(before, was, title))
  any span: Span {
    is_only_place(Quotation(word_edit), wordings, span)
      and is_reworded(was, now, added_at(was, word_edit, span), span, step)
  }
}

pub spec fn is_in_force(sections: [Section], number: Str) -> Bool {
  any section in sections {
    section.current().cause != :repealed and section.current().number == number
  }
}

// Says that a section that `action` names isn't there.
pub spec fn lacks_target(sections: [Section], action: Action) -> Bool {
  match action {
    :replace(number, _, _) | :repeal(number) => not is_in_force(sections, number)
    :amend(number, _) | :append(number, _) => not is_in_force(sections, number)
    :insert(_, _, _) => false
    :renumber(moves) => any move in moves { not is_in_force(sections, move.from) }
  }
}

// Says that `action` would leave two sections in force with one number.
pub spec fn would_clash(sections: [Section], action: Action) -> Bool {
  if action is :insert(number, _, _) { return is_in_force(sections, number) }
  :renumber(moves) = action else return false
  any id, moved in sections {
    affects(action, moved.current()) and any number: Text {
      is_moved(moved.current().number, number, moves) and any other_id, other in sections {
        other_id != id
          and if affects(action, other.current()) {
            is_moved(other.current().number, number, moves)
          } else {
            other.current().cause != :repealed and other.current().number == number
          }
      }
    }
  }
}

// Says that the section whose latest version is `was` has to report `action` if that fails. It's in
// force, and it would have been changed, has or holds a number that's named, or is a subsection of
// one that a repeal or a renumbering names.
pub spec fn must_report(sections: [Section], action: Action, was: Version) -> Bool {
  affects(action, was)
    or was.cause != :repealed and any number in action.numbers() {
      is_holder(sections, was.number, number)
        or action is :repeal(_) | :renumber(_) and is_under(was.number, number)
    }
}

// Says that `ids` has every section that has to report `action` if that fails.
pub spec fn has_all_reporters(ids: [Size], sections: [Section], action: Action) -> Bool {
  every id, section in sections {
    if must_report(sections, action, section.current()) { ids.has(id) }
  }
}

// Says that `holder` is `number` or has it as an item, and that no section in force is nearer to
// it.
pub spec fn is_holder(sections: [Section], holder: Str, number: Str) -> Bool {
  is_reading(number, holder) and every section in sections {
    other = section.current()
    other.cause == :repealed
      or not is_reading(number, other.number)
      or other.number.size <= holder.size
  }
}
