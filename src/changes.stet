// Makes one change of an amendment. The change is planned in full before anything is recorded, so
// it's never half made.
import ./amendments { Action, Move, WordEdit }
import ./numbers { Number }
import ./references
import ./register { Cause, Register, Section, SectionId, Version }
import ./rewording
import ./words { Step, Word }

// Why a change can't be made.
pub type Obstacle =
  | no_section(Number)
  | number_taken(Number)
  | words_absent(quote: Text)
  | words_ambiguous(quote: Text)
  | unsettled(Number)  // An earlier change that would have given out this number failed.

data Revision { section: SectionId, version: Version }

// Says that `after` has every version that `before` has, and that all the others are from `step`.
pub spec fn only_adds(before: [Section], after: [Section], step: Step) -> Bool {
  before.size <= after.size and every id in 0..after.size {
    kept = if id < before.size { before[id].versions.size } else { 0 }
    kept <= after[id].versions.size and every at, version in after[id].versions {
      if at < kept { version == before[id].versions[at] } else { version.step == step }
    }
  }
}

// `position` says which of its amendment's changes this is. `title` is the code's, which tells its
// references from those to other codes.
pub fn make(edit register: Register, action: Action, step: Step, position: Size, title: Str) {
  // Whatever changes is recorded as this step's work, and a change that fails leaves no trace.
  claim only_adds(old register.sections, register.sections, step)
  claim fails == (register.sections == old register.sections)

  revisions: List<Revision> = match action {
    :insert(number, heading, passage) => {
      if register.find(number) is not none { fail Obstacle.number_taken(number) }
      words = Frozen.of(signed(passage, step))
      return register.add(Version { step, position, cause: :inserted, number, heading, words })
    }
    :replace(number, heading, passage) => {
      var revision = rewritten(register, find(register, number), :replaced, signed(passage, step))
      if not heading.is_empty() { revision.version.heading = heading }
      [revision]
    }
    :amend(number, word_edit) => {
      id = find(register, number)
      [rewritten(register, id, :reworded, reworded(register, id, word_edit, step, title))]
    }
    :append(number, passage) => {
      id = find(register, number)
      existing = register.sections[id].current().words.value
      [rewritten(register, id, :extended, existing + signed(passage, step))]
    }
    :renumber(moves) => renumbered(register, moves)
    :repeal(number) => family(register, number).map(id => rewritten(register, id, :repealed, []))
  }

  record(edit register, revisions, step, position)
}

fn record(edit register: Register, revisions: [Revision], step: Step, position: Size) {
  require revisions.size > 0
  claim only_adds(old register.sections, register.sections, step)
  claim register.sections != old register.sections

  for revision in revisions {
    register.revise(revision.section, Version { ..revision.version, step, position })
  }
}

fn find(register: Register, number: Str) -> SectionId {
  register.find(number) else fail Obstacle.no_section(number)
}

// Returns the section that has this number, and its subsections that are in force.
fn family(register: Register, number: Str) -> List<SectionId> {
  _ = find(register, number)
  var members = List<SectionId>()
  for id, section in register.sections {
    if not section.is_repealed() and numbers.is_within(section.current().number, number) {
      members.push(id)
    }
  }

  members
}

fn signed(passage: [Word], step: Step) -> List<Word> {
  passage.map(word => Word { ..word, written_at: step })
}

fn rewritten(
  register: Register,
  id: SectionId,
  cause: Cause,
  take passage: List<Word>,
) -> Revision {
  version = Version { ..register.sections[id].current(), cause, words: Frozen.of(passage) }
  Revision { section: id, version }
}

fn reworded(
  register: Register,
  id: SectionId,
  word_edit: WordEdit,
  step: Step,
  title: Str,
) -> List<Word> {
  written = register.sections[id].current().words.value
  current = references.updated(written, references.find(register, written, title))
  quote = word_edit.after + word_edit.struck
  at = rewording.locate(
    rewording.spellings(quote),
    rewording.spellings(written),
    rewording.spellings(current),
  ) catch miss {
    fail match miss {
      :absent => Obstacle.words_absent(quotation(word_edit))
      :ambiguous => Obstacle.words_ambiguous(quotation(word_edit))
    }
  }

  start = at + word_edit.after.size
  rewording.splice(written, start, at + quote.size, signed(word_edit.added, step))
}

fn quotation(word_edit: WordEdit) -> Text {
  [word_edit.after, word_edit.struck]
    .filter(part => not part.is_empty())
    .map(part => words.join(part))
    .join(" ")
}

// Subsections move with their section, unless one has a move of its own.
fn renumbered(register: Register, moves: [Move]) -> List<Revision> {
  var new_numbers = Map<SectionId, Number>()
  for move in moves.sorted_by(each => each.from.size) {
    for id in family(register, move.from) {
      new_numbers[id] = move.to + register.sections[id].current().number[move.from.size..]
    }
  }

  var revisions = List<Revision>(), given = Set<Number>()
  for id, number in new_numbers {
    is_occupied = register.find(number) is some(holder) and not new_numbers.has(holder)
    if is_occupied or given.has(number) { fail Obstacle.number_taken(number) }
    given.add(number)
    version = Version { ..register.sections[id].current(), cause: :renumbered, number }
    revisions.push(Revision { section: id, version })
  }

  revisions
}
