// What a readopted change keeps from its earlier adoptions: the sections that it's for, so that it
// can't change others, the section that it inserted, and the numbering of its words.
import ./amendments { Action, Change, Origin }
import ./doubts { is_in_doubt }
import ./effects { names }
import ./laws { Law }
import ./numbers { Number }
import ./provenance { inserts_again }
import ./references
import ./register { Register, SectionId, Version }
import ./words { Cited, Source }

// The first section that each change found under each number that it names.
pub type Targets = Map<(Origin, Number), SectionId>

// A change is for this `section`, but another has its `number`.
pub data Displaced { number: Number, section: SectionId }

// A readopted insertion brings back the `continued` section, and any readopted words get the
// `source`. A change that isn't readopted has neither.
pub data Past { continued: SectionId? = none, source: Frozen<Source>? = none }

// Says that a change is for the first section that it finds under each number, unless that number
// is in doubt, and that no other target has changed.
pub spec fn are_noted(
  before: Targets,
  after: Targets,
  register: Register,
  origin: Origin,
  action: Action,
  in_doubt: [Number],
) -> Bool {
  every key: (Origin, Number) {
    is_first = key.0 == origin
      and names(action, key.1)
      and not is_in_doubt(key.1, in_doubt)
      and not before.has(key)
    after.get(key) == if is_first { register.find(key.1) } else { before.get(key) }
  }
}

// Notes the sections that a change finds under the `sought` numbers, unless it has found one there
// before.
pub fn note(edit targets: Targets, register: Register, origin: Origin, sought: [Number]) {
  claim every key: (Origin, Number) {
    is_first = key.0 == origin and sought.has(key.1) and not (old targets).has(key)
    targets.get(key) == if is_first { register.find(key.1) } else { (old targets).get(key) }
  }

  for number in sought {
    if not targets.has((origin, number)) and register.find(number) is some(id) {
      targets[(origin, number)] = id
    }
  }
}

// Says that `action` is for section `own` under this number, which another section has.
pub spec fn is_displaced(
  targets: Targets,
  register: Register,
  origin: Origin,
  action: Action,
  own: Displaced,
) -> Bool {
  names(action, own.number)
    and targets.get((origin, own.number)) == own.section
    and register.find(own.number) is some(holder)
    and holder != own.section
}

pub fn displaced(
  targets: Targets,
  register: Register,
  origin: Origin,
  action: Action,
) -> List<Displaced> {
  claim every own: Displaced {
    result.has(own) == is_displaced(targets, register, origin, action, own)
  }

  claim if result.first() is some(own) { is_displaced(targets, register, origin, action, own) }
  claim if result.is_empty() {
    every number: Text {
      if names(action, number) and register.find(number) is some(id) {
        targets.get((origin, number)) is not some(own) or own == id
      }
    }
  }

  action.sought_numbers().filter_map(number => {
    section = try targets.get((origin, number))
    if (try register.find(number)) == section { none } else { Displaced { number, section } }
  })
}

// `laws` are those that have taken effect so far, and `title` is the code's.
pub fn past_of(
  targets: Targets,
  register: Register,
  laws: [Law],
  change: Change,
  title: Str,
) -> Past {
  claim match result.continued {
    some(id) => id < register.sections.size and inserts_again(change, register.sections[id], laws)
    none => every section in register.sections { not inserts_again(change, section, laws) }
  }

  claim (result.source is none) == (change.copy_of is none)
  claim if result.source is some(source) {
    laws.get(source.step) is some(:amendment(own)) and change.copy_of?.name == own.name
  }

  origin = change.copy_of else return Past {}
  step = laws.find_where(law => law is :amendment(own) and own.name == origin.name)
    else panic("only an earlier amendment can be readopted")
  lead = if change.action is :amend(number, _) and targets.get((origin, number)) is some(id) {
    first_lead(register, laws, origin, id, title)
  } else {
    none
  }

  Past {
    continued: inserted_before(register, laws, origin, change.action),
    source: Frozen.of(Source { step, lead }),
  }
}

// Returns the section that an insertion has made before. That was under an earlier edition, so it
// has been repealed.
fn inserted_before(register: Register, laws: [Law], origin: Origin, action: Action) -> SectionId? {
  :insert(number, _, _) = action else return none
  try register.holders_of(number).first_where(id => {
    first = register.sections[id].versions[0]
    first.number == number and is_from(first, origin, laws)
  })
}

// If an @amend put a label after a reference when it was first made, on section `id`, returns what
// that reference cited.
fn first_lead(
  register: Register,
  laws: [Law],
  origin: Origin,
  id: SectionId,
  title: Str,
) -> Cited? {
  versions = register.sections[id].versions
  at = try versions.find_where(version => is_from(version, origin, laws))
  references.lead_of_change(register, versions[at - 1].words.value, versions[at].words.value, title)
}

// Returns whether a version was made by this change, or by a readoption of it.
fn is_from(version: Version, origin: Origin, laws: [Law]) -> Bool {
  laws[version.step] is :amendment(amendment) and amendment.origin(version.position) == origin
}
