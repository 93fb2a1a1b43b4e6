// Remembers which sections each change is for, so that readopting it can't change others.
import ./amendments { Action, Origin }
import ./effects { names }
import ./numbers { Number }
import ./register { Register, SectionId }

// The first section that each change found under each number that it names.
pub type Targets = Map<(Origin, Number), SectionId>

// A change is for this `section`, but another has its `number`.
pub data Displaced { number: Number, section: SectionId }

// Notes the sections that a change finds under the `sought` numbers, unless it has found one there
// before.
pub fn note(edit targets: Targets, register: Register, origin: Origin, sought: [Number]) {
  claim every key: (Origin, Number) {
    is_first = key.0 == origin and sought.has(key.1) and not (old targets).has(key)
    targets.get(key) == if is_first { register.find(key.1) } else { (old targets).get(key) }
  }

  for number in sought {
    if not targets.has((origin, number)) and register.find(number) is some(id) {
      targets[(origin, number)] = id
    }
  }
}

// Says that `action` is for section `own` under this number, which another section has.
pub spec fn is_displaced(
  targets: Targets,
  register: Register,
  origin: Origin,
  action: Action,
  own: Displaced,
) -> Bool {
  names(action, own.number)
    and targets.get((origin, own.number)) == own.section
    and register.find(own.number) is some(holder)
    and holder != own.section
}

pub fn displaced(
  targets: Targets,
  register: Register,
  origin: Origin,
  action: Action,
) -> List<Displaced> {
  claim every own: Displaced {
    result.has(own) == is_displaced(targets, register, origin, action, own)
  }

  claim if result.first() is some(own) { is_displaced(targets, register, origin, action, own) }
  claim if result.is_empty() {
    every number: Text {
      if names(action, number) and register.find(number) is some(id) {
        targets.get((origin, number)) is not some(own) or own == id
      }
    }
  }

  action.sought_numbers().filter_map(number => {
    section = try targets.get((origin, number))
    if (try register.find(number)) == section { none } else { Displaced { number, section } }
  })
}
