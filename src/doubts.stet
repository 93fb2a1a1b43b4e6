// Once an insertion or a renumbering has failed, its numbers are in doubt. The rest of the
// amendment was written as if it had worked, and could change the wrong section by using them.
import ./amendments { Action, Change }
import ./effects { affects, names }
import ./laws { Law }
import ./numbers { Number, is_under, is_within_any }
import ./provenance { inserts_again }
import ./register { Register, Section }

// The numbers that an amendment has left in doubt so far. Their subsections' are in doubt too.
pub type Doubts = List<Number>

pub spec fn is_in_doubt(number: Str, in_doubt: [Number]) -> Bool {
  any parent in in_doubt { is_under(number, parent) }
}

// Says that `action` names a number that's in doubt, or would change a section that has one.
pub spec fn is_held_up(sections: [Section], action: Action, in_doubt: [Number]) -> Bool {
  any number in action.numbers() { is_in_doubt(number, in_doubt) } or any section in sections {
    affects(action, section.current()) and is_in_doubt(section.current().number, in_doubt)
  }
}

// Says that a change has left its numbers in doubt just if it's a failed insertion or renumbering.
pub spec fn are_noted(before: [Number], after: [Number], action: Action, has_failed: Bool) -> Bool {
  if has_failed and action is :insert(_, _, _) | :renumber(_) {
    after == before + action.numbers()
  } else {
    after == before
  }
}

// Says that a section whose number is in doubt stays as it is, even if its parent is repealed or
// moved. But one that lapsed with such a number can be inserted again under its first.
pub spec fn are_spared(
  before: [Section],
  after: [Section],
  in_doubt: [Number],
  change: Change,
  laws: [Law],
) -> Bool {
  every id, section in before {
    if is_in_doubt(section.current().number, in_doubt) {
      after.get(id) == section or inserts_again(change, section, laws)
    }
  }
}

pub fn note_failure(edit in_doubt: Doubts, action: Action) {
  if action is :insert(_, _, _) | :renumber(_) { in_doubt.extend(action.numbers()) }
}

// Returns a number in doubt that holds up `action`, if there is one.
pub fn holding_up(register: Register, action: Action, in_doubt: [Number]) -> Number? {
  claim (result is not none) == is_held_up(register.sections, action, in_doubt)

  if in_doubt.is_empty() { return none }
  if action.numbers().first_where(number => is_within_any(number, in_doubt)) is some(number) {
    return number
  }

  taken = try register.sections.first_where(section => {
    number = section.current().number
    not section.is_repealed() and action.takes_along(number) and is_within_any(number, in_doubt)
  })

  taken.current().number
}

// Returns the numbers under which a change can find a section. One that's in doubt may be
// another's.
pub fn sure_numbers(action: Action, in_doubt: [Number]) -> List<Number> {
  claim every number: Text {
    result.has(number) == (names(action, number) and not is_in_doubt(number, in_doubt))
  }

  action.sought_numbers().filter(number => not is_within_any(number, in_doubt))
}
