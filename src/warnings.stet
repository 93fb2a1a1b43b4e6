// Chooses the sections that report a change that couldn't be made.
import ./amendments { Action }
import ./effects { is_holder, must_report }
import ./references
import ./register { Register, SectionId, has_distinct_numbers }
import ./words { Step }

// `register` is as it stood when the change was tried.
pub fn sections_for(register: Register, action: Action, step: Step) -> List<SectionId> {
  proved require has_distinct_numbers(register.sections)
  claim effects.has_all_reporters(result, register.sections, action)

  named = action.numbers()
  prove if action is :renumber(moves) {
    every move in moves { named.has(move.from) }
  }

  var found = named.filter_map(number => last_holder(register, number, step))
  holders = named.filter_map(number => holder(register, number))
  prove every number in named {
    every id, section in register.sections {
      now = section.current()
      if now.cause != :repealed and is_holder(register.sections, now.number, number) {
        holders.has(id)
      }
    }
  }

  found.extend(holders)
  if action is :repeal(_) | :renumber(_) { found.extend(register.in_force_under(named)) }
  prove every id, section in register.sections {
    if must_report(register.sections, action, section.current()) { found.has(id) }
  }

  Set.of(found).keys()
}

// Returns the section in force that has this number, or else the nearest that has it as an item.
fn holder(register: Register, number: Str) -> SectionId? {
  proved require has_distinct_numbers(register.sections)
  claim every id, section in register.sections {
    now = section.current()
    if now.cause != :repealed and is_holder(register.sections, now.number, number) { result == id }
  }

  nearest = try references.readings(number).first_where(each => register.find(each) is not none)
  register.find(nearest)
}

// This one may have been moved or repealed.
fn last_holder(register: Register, number: Str, step: Step) -> SectionId? {
  nearest = try references.readings(number).first_where(each => register.was_used_by(each, step))
  register.resolve(nearest, step)
}
