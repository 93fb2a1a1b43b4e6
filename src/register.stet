// Every section that there has been, with every version of it. A section is known by its id, which
// stays the same when its number changes. Versions are only ever added.
import ./numbers { Number, is_under }
import ./words { Step, Word }

pub type SectionId = Size

pub table Cause | label: Str {
  printed       | "Base text"
  inserted      | "Inserted"
  replaced      | "Replaced"
  reworded      | "Words changed"
  extended      | "Text added"
  renumbered    | "Renumbered"
  repealed      | "Repealed"
}

// A section as one change or edition left it. A repealed version keeps the number and heading, but
// no words.
pub data Version {
  step: Step,
  position: Size = 0,  // which of an amendment's changes it was, or of an edition's sections
  cause: Cause,
  number: Number,
  heading: List<Word>,
  words: Frozen<List<Word>>,
}

// The versions are oldest first.
pub data Section { versions: List<Version> } where versions.size > 0

// `holders` lists the sections that have ever had each number, and `editions` the steps that have
// printed any.
pub type Register {
  pub readonly sections: List<Section>,
  holders: Map<Number, List<SectionId>>,
  editions: List<Step>,
}
  claim every _, ids in @holders {
    every id in ids { id < @sections.size }
  }
  claim every number, ids in @holders {
    every id in ids { @sections[id].ever_had(number) }
  }
  claim every id, section in @sections {
    every version in section.versions { @holders.get(version.number) is some(ids) and ids.has(id) }
  }
  claim every step: Step { @editions.has(step) == is_edition(@sections, step) }

pub fn Version.is_in_force_as(self, number: Str) -> Bool {
  @number == number and @cause != :repealed
}

pub fn Section.current(self) -> read Version {
  claim @versions.last() == result

  @versions[@versions.size - 1]
}

pub fn Section.is_repealed(self) -> Bool { @current().cause == :repealed }

// Returns whether an amendment or an edition gave the section a new number in this version.
pub fn Section.is_renumbered_at(self, at: Size) -> Bool {
  at > 0 and @versions[at].number != @versions[at - 1].number
}

// Returns whether the section was in force with this number once `step` was complete.
pub fn Section.had(self, number: Str, step: Step) -> Bool {
  claim result == any at, version in @versions {
    version.step <= step
      and version.number == number
      and version.cause != :repealed
      and every later in at + 1..@versions.size { @versions[later].step > step }
  }

  @versions.find_last_where(version => version.step <= step) is some(at)
    and @versions[at].is_in_force_as(number)
}

pub spec fn Section.ever_had(self, number: Str) -> Bool {
  any version in @versions { version.number == number }
}

pub spec fn is_known(sections: [Section], number: Str) -> Bool {
  any section in sections { section.ever_had(number) }
}

pub spec fn was_known(sections: [Section], number: Str, step: Step) -> Bool {
  any section in sections {
    any version in section.versions { version.number == number and version.step <= step }
  }
}

spec fn is_edition(sections: [Section], step: Step) -> Bool {
  any section in sections {
    any version in section.versions { version.step == step and version.cause == :printed }
  }
}

// Says that an edition had come by `step`, and no section had been in force with this number since.
pub spec fn was_retired(sections: [Section], number: Str, step: Step) -> Bool {
  any edition: Step {
    edition <= step and is_edition(sections, edition) and every section in sections {
      every version in section.versions {
        if version.number == number and edition <= version.step <= step {
          version.cause == :repealed
        }
      }
    }
  }
}

// Says that section `id` is the one that the author of `step` meant by this number: the one that
// had it then, or failing that the last to have had it, or failing that the first to get it.
pub spec fn is_meant(sections: [Section], id: SectionId, number: Str, step: Step) -> Bool {
  if id >= sections.size { return false }
  if any section in sections { section.had(number, step) } { return sections[id].had(number, step) }
  any own in sections[id].versions {
    own.number == number and every section in sections {
      every other in section.versions { other.number != number or is_as_near(own, other, step) }
    }
  }
}

spec fn is_as_near(own: Version, other: Version, step: Step) -> Bool {
  if other.step <= step {
    own.step <= step and is_no_later(other, own)
  } else {
    own.step <= step or is_no_later(own, other)
  }
}

pub spec fn is_no_later(first: Version, second: Version) -> Bool {
  first.step < second.step or first.step == second.step and first.position <= second.position
}

// Says that no two sections in force have the same number.
pub spec fn has_distinct_numbers(sections: [Section]) -> Bool {
  every id, section in sections {
    every other_id, other in sections {
      id == other_id
        or section.current().cause == :repealed
        or other.current().cause == :repealed
        or section.current().number != other.current().number
    }
  }
}

pub fn Register.new() -> Register {
  claim result.sections.is_empty()

  Register { sections: [], holders: Map(), editions: [] }
}

pub fn Register.add(edit self, take first: Version) {
  claim @sections == old @sections + [Section { versions: [old first] }]

  @holders.get_or_insert(first.number, []).push(@sections.size)
  if first.cause == :printed { @editions.push_unique(first.step) }
  @sections.push(Section { versions: [first] })
}

pub fn Register.revise(edit self, id: SectionId, take next: Version) {
  require id < @sections.size
  claim @sections.size == old @sections.size
  claim @sections[id].versions == old @sections[id].versions + [old next]
  claim every other in 0..@sections.size {
    other == id or @sections[other] == (old @sections)[other]
  }

  @holders.get_or_insert(next.number, []).push_unique(id)
  if next.cause == :printed { @editions.push_unique(next.step) }
  @sections[id].versions.push(next)
}

// Returns the sections that have ever had this number.
pub fn Register.holders_of(self, number: Str) -> [SectionId] {
  claim every id in result { id < @sections.size }
  claim every id, section in @sections { result.has(id) == section.ever_had(number) }

  @holders.get(number) else return []
}

// Returns the section that's in force with this number.
pub fn Register.find(self, number: Str) -> SectionId? {
  claim match result {
    some(id) => id < @sections.size and @sections[id].current().is_in_force_as(number)
    none => every section in @sections { not section.current().is_in_force_as(number) }
  }

  ids = try @holders.get(number)
  ids[try ids.find_where(id => @sections[id].current().is_in_force_as(number))]
}

// Returns the sections in force under these numbers, in order, even where no section has the number
// itself. A renumbering asks once for each move, and that's a fifth slower unless this is inline.
pub inline fn Register.in_force_under(self, parents: [Number]) -> List<SectionId> {
  claim every at, id in result {
    id < @sections.size and every earlier in 0..at { result[earlier] < id }
  }

  claim every id, section in @sections {
    now = section.current()
    result.has(id)
      == (now.cause != :repealed and any each in parents { is_under(now.number, each) })
  }

  var members = List<SectionId>()
  for id, section in @sections {
    if numbers.is_within_any(section.current().number, parents) and not section.is_repealed() {
      members.push(id)
    }
  }

  members
}

// Returns the section that was in force with this number once `step` was complete.
pub fn Register.find_at(self, number: Str, step: Step) -> SectionId? {
  claim match result {
    some(id) => id < @sections.size and @sections[id].had(number, step)
    none => every section in @sections { not section.had(number, step) }
  }

  ids = try @holders.get(number)
  ids[try ids.find_where(id => @sections[id].had(number, step))]
}

// Returns the section that the author of `step` meant by this number. If one had it then, nothing
// that happens later, such as another section taking the number, changes the answer.
pub fn Register.resolve(self, number: Str, step: Step) -> SectionId? {
  claim (result is not none) == is_known(@sections, number)
  claim if result is some(id) { is_meant(@sections, id, number, step) }

  if @find_at(number, step) is some(id) { return id }
  ids = try @holders.get(number)
  at = try ids.find_min_by(id => @sections[id].distance(number, step))
  prove every id, section in @sections {
    every version in section.versions {
      if version.number == number {
        ids.has(id) and @sections[ids[at]].distance(number, step) <= version.distance(step)
      }
    }
  }

  ids[at]
}

// Returns whether any section had this number at or before `step`.
pub fn Register.was_used_by(self, number: Str, step: Step) -> Bool {
  claim result == was_known(@sections, number, step)

  @resolve(number, step) is some(id)
    and @sections[id].versions.any(version => version.number == number and version.step <= step)
}

// Returns whether the edition that `step` belongs to had yet to have a section with this number.
pub fn Register.was_retired_by(self, number: Str, step: Step) -> Bool {
  claim result == was_retired(@sections, number, step)

  edition = @editions.filter(each => each <= step).max() else return false
  ids = @holders.get(number) else return true
  not ids.any(
    id => @sections[id].versions.any(
      version => edition <= version.step <= step and version.is_in_force_as(number)
    )
  )
}

// Says how far from `step` the section had this number. Any time before is nearer than any after.
fn Section.distance(self, number: Str, step: Step) -> (Bool, Int, Int) {
  claim any version in @versions {
    version.number == number and version.distance(step) == result
  }

  claim every version in @versions { version.number != number or result <= version.distance(step) }

  distances =
    @versions.filter(version => version.number == number).map(version => version.distance(step))
  distances.min() else panic("a holder has had the number")
}

// One amendment can take a number from a section and give it to another, so steps alone could tie.
fn Version.distance(self, step: Step) -> (Bool, Int, Int) {
  if @step <= step { (false, -@step, -@position) } else { (true, @step, @position) }
}
