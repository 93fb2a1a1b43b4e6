// Makes one change of an amendment. The change is planned in full before anything is recorded, so
// it's never half made.
import ./amendments { Action, Move, Moves, WordEdit }
import ./cells
import ./effects {
  added_at, affects, is_carried_out, is_in_force, is_moved, is_only_place, is_outcome, lacks_target,
  would_clash, is_reworded, is_signed,
}
import ./numbers { Number, is_under }
import ./references
import ./register { Cause, Register, Section, SectionId, Version, has_distinct_numbers }
import ./rewording { Quotation, Span, all_spellings }
import ./targets { Past }
import ./words { Source, Step, Word }

// Why a change can't be made.
pub type Obstacle =
  | no_section(Number)
  | number_taken(Number)
  | words_absent(quote: Text)
  | words_ambiguous(quote: Text)
  | in_doubt(Number)  // An earlier change that would have given out this number failed.

pub fn Obstacle.reason(self) -> Text {
  match self {
    :no_section(number) => "there's no section {number}"
    :number_taken(number) => "there would be two sections {number}"
    :words_absent(quote) => "the words “{quote}” aren't there"
    :words_ambiguous(quote) => "the words “{quote}” are there more than once"
    :in_doubt(number) => "an earlier change of its own left the number {number} in doubt"
  }
}

// A change is the one at this `position` in the amendment or edition that is `step`.
pub data Turn { step: Step, position: Size = 0 }

data Revision { section: SectionId, version: Version }

spec fn revises(revisions: [Revision], id: Int) -> Bool {
  any revision in revisions { revision.section == id }
}

// Says that each revision is of a different section.
spec fn is_plan(revisions: [Revision], sections: [Section]) -> Bool {
  every at, revision in revisions {
    revision.section < sections.size
      and every earlier in 0..at { revisions[earlier].section != revision.section }
  }
}

// Says that no revision leaves its section in force with another's number.
spec fn avoids_clashes(revisions: [Revision], sections: [Section]) -> Bool {
  every revision in revisions {
    revision.version.cause == :repealed
      or (every other in revisions {
        other.section == revision.section or other.version.number != revision.version.number
      }
        and every id, section in sections {
          revises(revisions, id) or not section.current().is_in_force_as(revision.version.number)
        })
  }
}

// Says that `after` has every version that `before` has, and that all the others are from `step`.
pub spec fn only_adds(before: [Section], after: [Section], step: Step) -> Bool {
  before.size <= after.size and every id in 0..after.size {
    kept = if id < before.size { before[id].versions.size } else { 0 }
    kept <= after[id].versions.size and every at, version in after[id].versions {
      if at < kept { version == before[id].versions[at] } else { version.step == step }
    }
  }
}

// `title` is the code's, which tells its references from those to other codes.
pub fn make(edit register: Register, action: Action, turn: Turn, title: Str, past: Past = Past {}) {
  require past.continued is not some(id) or register.sections.get(id)?.is_repealed() == true
  proved require has_distinct_numbers(register.sections)
  claim has_distinct_numbers(register.sections)

  // Whatever changes is recorded as this step's work, and a change that fails leaves no trace.
  claim only_adds(old register.sections, register.sections, turn.step)
  claim fails == (register.sections == old register.sections)

  // It's made in full, with just the words that it gives, in just the sections that it names.
  claim if succeeds {
    is_carried_out(
      old register.sections,
      register.sections,
      action,
      turn.step,
      turn.position,
      past.continued,
    )
  }

  claim effects.brings_only(old register.sections, register.sections, past.source)

  // It's refused if its target isn't there, and otherwise only for a clash or for its quotation.
  claim if lacks_target(old register.sections, action) { fails }
  claim if fails {
    lacks_target(old register.sections, action)
      or would_clash(old register.sections, action)
      or action is :amend(_, _)
  }

  // Words are changed just when their quotation is in one place, and they're changed there.
  claim if action is :amend(number, word_edit) and (old register).find(number) is some(id) {
    written = (old register.sections)[id].current().words.value
    quote = Quotation(word_edit)
    wordings = all_spellings(references.wordings(old register, written, title))
    succeeds == (any span: Span { is_only_place(quote, wordings, span) }) and every span: Span {
      if is_only_place(quote, wordings, span) {
        is_reworded(
          written,
          register.sections[id].current().words.value,
          added_at(written, word_edit, span),
          span,
          turn.step,
        )
      }
    }
  }

  (step, position, source) = (turn.step, turn.position, past.source)
  revisions: List<Revision> = match action {
    :insert(number, heading, passage) => {
      if register.find(number) is not none { fail Obstacle.number_taken(number) }
      version = Version {
        step,
        position,
        cause: :inserted,
        number,
        heading: signed(heading, step, source),
        words: Frozen.of(signed(passage, step, source)),
      }

      if past.continued is some(id) { register.revise(id, version) } else { register.add(version) }
      return
    }
    :replace(number, heading, passage) => {
      var revision =
        rewritten(register, find(register, number), :replaced, signed(passage, step, source))
      if not heading.is_empty() { revision.version.heading = signed(heading, step, source) }
      [revision]
    }
    :amend(number, word_edit) => {
      id = find(register, number)
      [rewritten(register, id, :reworded, reworded(register, id, word_edit, step, title, source))]
    }
    :append(number, passage) => {
      id = find(register, number)
      existing = register.sections[id].current().words.value
      [rewritten(register, id, :extended, existing + signed(passage, step, source))]
    }
    :renumber(moves) => renumbered(register, moves)
    :repeal(number) => family(register, number).map(id => rewritten(register, id, :repealed, []))
  }

  prove avoids_clashes(revisions, register.sections)
  prove every id, section in register.sections {
    revises(revisions, id) == affects(action, section.current())
  }

  record(edit register, revisions, step, position)
}

fn record(edit register: Register, revisions: [Revision], step: Step, position: Size) {
  require revisions.size > 0
  proved require is_plan(revisions, register.sections)
  claim register.sections.size == old register.sections.size
  claim every revision in revisions {
    register.sections[revision.section].versions
      == (old register.sections)[revision.section].versions
        + [Version { ..revision.version, step, position }]
  }

  claim every id in 0..register.sections.size {
    revises(revisions, id) or register.sections[id] == (old register.sections)[id]
  }

  claim only_adds(old register.sections, register.sections, step)
  claim register.sections != old register.sections

  for at, revision in revisions {
    invariant every done in revisions[..at] {
      register.sections[done.section].versions
        == (old register.sections)[done.section].versions
          + [Version { ..done.version, step, position }]
    }

    invariant every id in 0..register.sections.size {
      revises(revisions[..at], id) or register.sections[id] == (old register.sections)[id]
    }

    register.revise(revision.section, Version { ..revision.version, step, position })
  }
}

fn find(register: Register, number: Str) -> SectionId {
  register.find(number) else fail Obstacle.no_section(number)
}

// Returns the section that has this number, and its subsections that are in force.
fn family(register: Register, number: Str) -> List<SectionId> {
  claim succeeds == is_in_force(register.sections, number)
  claim if succeeds {
    every at, id in result {
      id < register.sections.size and every earlier in 0..at { result[earlier] < id }
    }
  }

  claim if succeeds {
    every id, section in register.sections {
      result.has(id)
        == (section.current().cause != :repealed and is_under(section.current().number, number))
    }
  }

  _ = find(register, number)
  register.in_force_under([number])
}

pub fn signed(passage: [Word], step: Step, source: Frozen<Source>? = none) -> List<Word> {
  claim is_signed(result, passage, step) and every word in result { word.source == source }

  passage.map(word => Word { ..word, written_at: step, source })
}

fn rewritten(
  register: Register,
  id: SectionId,
  cause: Cause,
  take passage: List<Word>,
) -> Revision {
  version = Version { ..register.sections[id].current(), cause, words: Frozen.of(passage) }
  Revision { section: id, version }
}

fn reworded(
  register: Register,
  id: SectionId,
  word_edit: WordEdit,
  step: Step,
  title: Str,
  source: Frozen<Source>?,
) -> List<Word> {
  spec before = register.sections[id].current().words.value
  spec quote = Quotation(word_edit)
  spec wordings = all_spellings(references.wordings(register, before, title))
  claim if succeeds {
    any span: Span {
      is_only_place(quote, wordings, span)
        and effects.is_quoted_in(before, word_edit, span)
        and is_reworded(before, result, added_at(before, word_edit, span), span, step)
    }
  } else {
    every span: Span { not is_only_place(quote, wordings, span) }
  }

  claim if succeeds { effects.are_kept_or_from(before, result, source) }

  written = register.sections[id].current().words.value
  searched = all_spellings(references.wordings(register, written, title))
  span = rewording.locate(Quotation(word_edit), searched) catch miss {
    fail match miss {
      :absent => Obstacle.words_absent(quotation(word_edit))
      :ambiguous => Obstacle.words_ambiguous(quotation(word_edit))
    }
  }

  proof effects.quoted_under_some(register, title, written, word_edit, span)
  added = if cells.is_in_table(written, span.start, span.end) {
    word_edit.cells
  } else {
    word_edit.added
  }

  spliced = rewording.splice(written, span.start, span.end, signed(added, step, source))
  prove is_reworded(written, spliced, added, span, step)
  spliced
}

fn quotation(word_edit: WordEdit) -> Text {
  [word_edit.after, word_edit.struck]
    .filter(part => not part.is_empty())
    .map(part => words.join(part))
    .join(" ")
}

// Says that `new_numbers` has just the sections that `moves` affect, each with its new number.
spec fn is_numbering(
  new_numbers: Map<SectionId, Number>,
  sections: [Section],
  moves: [Move],
) -> Bool {
  every id, number in new_numbers {
    id < sections.size and is_moved(sections[id].current().number, number, moves)
  }
    and every id, section in sections {
      new_numbers.has(id)
        == (section.current().cause != :repealed
          and any move in moves { is_under(section.current().number, move.from) })
    }
}

// Subsections move with their section, unless one has a move of its own.
fn numbering(register: Register, moves: [Move]) -> Map<SectionId, Number> {
  claim succeeds == every move in moves { is_in_force(register.sections, move.from) }
  claim if succeeds { is_numbering(result, register.sections, moves) }

  var new_numbers = Map<SectionId, Number>()
  outermost_first = moves.sorted_by(each => each.from.size)
  for done, move in outermost_first {
    invariant every made in outermost_first[..done] { is_in_force(register.sections, made.from) }
    invariant is_numbering(new_numbers, register.sections, outermost_first[..done])

    members = family(register, move.from)
    spec earlier = new_numbers
    for at, id in members {
      invariant every each: SectionId {
        if members[..at].has(each) {
          new_numbers.get(each) is some(number)
            and number.bytes
              == move.to.bytes + register.sections[each].current().number.bytes[move.from.size..]
        } else {
          new_numbers.get(each) == earlier.get(each)
        }
      }

      new_numbers[id] = move.to + register.sections[id].current().number[move.from.size..]
    }
  }

  new_numbers
}

fn renumbered(register: Register, moves: Moves) -> List<Revision> {
  proved require has_distinct_numbers(register.sections)
  claim if lacks_target(register.sections, :renumber(moves)) { fails }
  claim if fails {
    lacks_target(register.sections, :renumber(moves))
      or would_clash(register.sections, :renumber(moves))
  }

  claim if succeeds {
    every id, section in register.sections {
      revises(result, id) == affects(:renumber(moves), section.current())
    }
  }

  claim if succeeds {
    every revision in result {
      revision.section < register.sections.size
        and is_outcome(
          :renumber(moves),
          0,
          register.sections[revision.section].current(),
          revision.version,
        )
    }
  }

  claim if succeeds {
    is_plan(result, register.sections) and avoids_clashes(result, register.sections)
  }

  new_numbers = numbering(register, moves)
  var revisions = List<Revision>(), given = Set<Number>()
  for id, number in new_numbers {
    invariant is_plan(revisions, register.sections)
    invariant every each in given {
      any revision in revisions { revision.version.number == each }
    }

    invariant every revision in revisions {
      new_numbers.get(revision.section) == revision.version.number
        and revision.version == Version {
          ..register.sections[revision.section].current(),
          cause: :renumbered,
          number: revision.version.number,
        }
    }

    invariant every each, _ in new_numbers { revises(revisions, each) == not _rest.has(each) }
    invariant every revision in revisions {
      new_numbers.has(revision.section)
        and given.has(revision.version.number)
        and every other in revisions {
          other.section == revision.section or other.version.number != revision.version.number
        }
        and every each, section in register.sections {
          new_numbers.has(each) or not section.current().is_in_force_as(revision.version.number)
        }
    }

    is_occupied = register.find(number) is some(holder) and not new_numbers.has(holder)
    if is_occupied or given.has(number) { fail Obstacle.number_taken(number) }
    given.add(number)
    version = Version { ..register.sections[id].current(), cause: :renumbered, number }
    revisions.push(Revision { section: id, version })
  }

  revisions
}
