// How one edition takes over from another.
import ./amendments { Change, Move }
import ./changes { Obstacle, Turn }
import ./directives { Mistake }
import ./effects { is_adopted, is_left_out, is_printing }
import ./numbers { Number }
import ./provenance { starts_from }
import ./register { Register, Section, SectionId, Version, has_distinct_numbers }
import ./rulebook { Rulebook }
import ./words { Step }

// Returns an edition as it's printed, with no past and no amendments.
pub fn as_printed(book: Rulebook) -> Register {
  claim result.sections.size == book.provisions.size and starts_from(result.sections, book)
  claim has_distinct_numbers(result.sections)
  claim every section in result.sections {
    section.versions.size == 1 and section.versions[0].cause == :printed
  }

  var printed = Register.new()
  for at, provision in book.provisions {
    printed.add(Version {
      step: 0,
      position: at + 1,
      cause: :printed,
      number: provision.number,
      heading: provision.heading,
      words: provision.words,
    })
  }

  printed
}

// Returns the number that `previous` printed for each of `book`'s sections, or none for a new one.
// It fails if one of `book`'s @repeal or @renumber lines can't be made.
pub fn former_numbers(previous: Rulebook, book: Rulebook) -> List<Number?> {
  claim if succeeds {
    result.size == book.provisions.size and has_no_repeat(result) and every each in result {
      each is none or any provision in previous.provisions { each == provision.number }
    }
  }

  var sections = as_printed(previous)
  for position, change in book.changes {
    changes.make(
      edit sections,
      change.action,
      Turn { step: 1, position },
      book.title,
    ) catch obstacle {
      culprit = line_at_fault(sections, change, obstacle)
      fail Mistake {
        line: culprit.line,
        message: "{book.name} can't {culprit.action.summary()} in {previous.name} as printed: {obstacle.reason()}",
      }
    }
  }

  book.provisions.map(each => sections.find(each.number).map(id => previous.provisions[id].number))
}

// An edition may have hundreds of @renumber lines in a row, which are all one change.
fn line_at_fault(register: Register, change: Change, obstacle: Obstacle) -> Change {
  :renumber(moves) = change.action else return change
  move = moves.last_where(each => runs_into(register, each, moves, obstacle))
    else panic("a renumbering fails by one of its moves")

  Change { line: move.line, action: :renumber([move]) }
}

fn runs_into(register: Register, move: Move, moves: [Move], obstacle: Obstacle) -> Bool {
  :number_taken(number) = obstacle else return obstacle == :no_section(move.from)
  if not numbers.is_within(number, move.to) { return false }
  source = move.from + number[move.to.size..]
  has_nearer_move =
    moves.any(other => other.from.size > move.from.size and numbers.is_within(source, other.from))
  register.find(source) is not none and not has_nearer_move
}

// Puts `book` in force, and repeals every section that it doesn't continue. `continued` has the
// section that each of its own continues, if any.
pub fn adopt(edit register: Register, book: Rulebook, continued: [SectionId?], step: Step) {
  proved require continued.size == book.provisions.size and has_no_repeat(continued)
  proved require every each in continued { each is not some(id) or id < register.sections.size }
  claim is_adopted(old register.sections, register.sections, book, continued, step)

  repeal_others(edit register, continued, step)
  spec cleared = register.sections
  for at, provision in book.provisions {
    invariant every done in 0..at {
      any id, section in register.sections {
        (id >= cleared.size or continued[done] == id)
          and section.current().cause == :printed
          and section.current().position == done + 1
      }
    }

    invariant every id, section in register.sections {
      now = section.current()
      if id >= cleared.size {
        section.versions.size == 1
          and now.step == step
          and is_printing(book, now)
          and now.position <= at
          and continued[now.position - 1] is none
          and every earlier in cleared.size..id {
            register.sections[earlier].current().position < now.position
          }
      } else if continued[..at].has(id) {
        section.versions == cleared[id].versions + [now]
          and now.step == step
          and is_printing(book, now)
          and continued[now.position - 1] == id
      } else {
        section == cleared[id]
      }
    }

    version = Version {
      step,
      position: at + 1,
      cause: :printed,
      number: provision.number,
      heading: changes.signed(provision.heading, step),
      words: Frozen.of(changes.signed(provision.words.value, step)),
    }

    if continued[at] is some(id) { register.revise(id, version) } else { register.add(version) }
  }
}

// The repeals have position 0, so that a number that the edition gives to another section was last
// had by that one.
fn repeal_others(edit register: Register, continued: [SectionId?], step: Step) {
  claim register.sections.size == old register.sections.size
  claim every id, was in old register.sections {
    if continued.has(id) {
      register.sections[id] == was
    } else {
      is_left_out(was, register.sections[id], step)
    }
  }

  kept = Set.of(continued.filter_map(id => id))
  for id in 0..register.sections.size {
    invariant every each, was in old register.sections {
      if each >= id or continued.has(each) {
        register.sections[each] == was
      } else {
        is_left_out(was, register.sections[each], step)
      }
    }

    if kept.has(id) or register.sections[id].is_repealed() { continue }
    last = register.sections[id].current()
    register.revise(id, Version {
      ..last,
      step,
      position: 0,
      cause: :repealed,
      words: Frozen.of([]),
    })
  }
}

pub spec fn has_no_repeat<T: Exact>(items: [T?]) -> Bool {
  every at, item in items {
    item is none or every earlier in 0..at { items[earlier] != item }
  }
}
