// Follows a cited number to the section that it means today.
import ./citations
import ./numbers { Number }
import ./register { Register, Section, SectionId }
import ./words { Step, Word }

// `at` is the position of the cited number in its passage. `target` is none if no section has ever
// had that number.
pub data Reference { at: Size, target: Target? }

pub data Target {
  section: SectionId,
  number: Number,             // the number to show
  renumbered_at: List<Step>,  // the steps that made it differ from the one that was written
  repealed_at: Step?,
}

pub fn find(register: Register, passage: [Word], title: Str) -> List<Reference> {
  citations.find(passage, title)
    .filter(each => not each.is_bare or was_in_use(register, passage[each.at]))
    .map(each => Reference { at: each.at, target: follow(register, passage[each.at]) })
}

// A citation of 210.8(A) leads to 210.8 if (A) was only an item in that section's text.
fn readings(cited: Str) -> List<Str> {
  var found: List<Str> = [cited], rest = cited
  while rest.find_last('(') is some(end) {
    rest = rest[..end]
    found.push(rest)
  }

  found
}

// Returns whether a section had the cited number when it was written, or earlier.
fn was_in_use(register: Register, citation: Word) -> Bool {
  readings(citation.text).any(each => register.was_used_by(each, citation.written_at))
}

fn follow(register: Register, citation: Word) -> Target? {
  choices = readings(citation.text)
  number = try (choices.first_where(each => register.was_used_by(each, citation.written_at))
    else choices.first_where(each => register.resolve(each, citation.written_at) is not none))
  target = try follow_number(register, number, citation.written_at)
  Target { ..target, number: target.number + citation.text[number.size..] }
}

fn follow_number(register: Register, number: Str, written_at: Step) -> Target? {
  // It leads to a section that had the number when it was written, and shows its number today.
  claim if register.sections.any(section => section.had(number, written_at)) {
    result is some(target)
      and register.sections[target.section].had(number, written_at)
      and target.number == register.sections[target.section].current().number
  }

  // It says that the section is repealed just when it is.
  claim if result is some(target) {
    (target.repealed_at is not none) == register.sections[target.section].is_repealed()
  }

  id = try register.resolve(number, written_at)
  section = register.sections[id]
  Target {
    section: id,
    number: section.current().number,
    renumbered_at: renumberings_since(section, number),
    repealed_at: if section.is_repealed() { section.current().step } else { none },
  }
}

fn renumberings_since(section: Section, number: Str) -> List<Step> {
  last_held = section.versions.find_last_where(version => version.number == number)
    else panic("a number resolves to a section that has had it")
  section.versions[last_held + 1..]
    .filter(version => version.cause == :renumbered)
    .map(version => version.step)
}

// Returns the passage with each reference showing its section's current number.
pub fn updated(passage: [Word], references: [Reference]) -> List<Word> {
  var shown = copy passage
  for reference in references {
    if reference.target is some(target) { shown[reference.at].text = target.number }
  }

  shown
}
