// Follows a cited number to the section that it means today.
import ./citations
import ./numbers { Number }
import ./register { Register, Section, SectionId, is_known, is_meant, was_known, was_retired }
import ./shortened
import ./words { Cited, Step, Word }

// It's the words from `at` up to `end`: one number, or else some labels. `cited` is its number in
// full, as it was first written, and `target` is none if no section has ever had that. Readopted
// labels are `astray` if the number before them would now make them read as another section's.
pub data Reference { at: Size, end: Size, cited: Cited, target: Target?, is_astray: Bool = false }
  where at < end

pub data Target {
  section: SectionId,
  number: Number,             // the number to show
  renumbered_at: List<Step>,  // the steps that made it differ from the one that was written
  repealed_at: Step?,
}

pub fn Reference.is_shortened(self) -> Bool { @end > @at + 1 }

// Returns the number that's shown in place of its words, or none if they stay as written. Labels do
// until their section is renumbered or repealed, unless they're astray.
pub fn Reference.shown_number(self) -> Number? {
  claim result is none or result == @target?.number
  claim (result is not none)
    == (@target is some(found)
      and (@end == @at + 1
        or @is_astray
        or found.renumbered_at.size > 0
        or found.repealed_at is not none))

  target = try @target
  is_untouched = target.renumbered_at.is_empty() and target.repealed_at is none
  if @is_shortened() and is_untouched and not @is_astray { none } else { target.number }
}

// Says that `cited` is this section number, or an item of it such as 210.8(A) of 210.8.
pub spec fn is_reading(cited: Str, number: Str) -> Bool {
  number.size <= cited.size
    and cited.bytes[..number.size] == number.bytes
    and (number.size == cited.size or cited[number.size] == '(')
}

// Says that a section had the cited number, or one that holds it, when it was written or earlier.
pub spec fn was_citable(sections: [Section], cited: Cited) -> Bool {
  any number: Text {
    is_reading(cited.number, number) and was_known(sections, number, cited.numbered_at)
  }
}

// Says that `number` is the fullest reading that a section had got when the citation was written.
// If there was none, it's the fullest that one has got since.
spec fn is_fullest_reading(sections: [Section], cited: Cited, number: Str) -> Bool {
  is_reading(cited.number, number)
    and if was_citable(sections, cited) {
      was_known(sections, number, cited.numbered_at) and every other: Text {
        if is_reading(cited.number, other) and other.size > number.size {
          not was_known(sections, other, cited.numbered_at)
        }
      }
    } else {
      every other: Text {
        if is_reading(cited.number, other) and other.size > number.size {
          not is_known(sections, other)
        }
      }
    }
}

// Says that a section that had this number when the citation was written is or holds what it cites.
spec fn was_holder(sections: [Section], cited: Cited, number: Str) -> Bool {
  is_reading(cited.number, number)
    and any section in sections { section.had(number, cited.numbered_at) }
}

spec fn was_nearest_holder(sections: [Section], cited: Cited, number: Str) -> Bool {
  was_holder(sections, cited, number) and every other: Text {
    if was_holder(sections, cited, other) { other.size <= number.size }
  }
}

// Says that `number` is the citation's fullest reading, unless only sections from before its
// author's edition had that. Then it's the nearest holder's, if there was one.
pub spec fn is_best_reading(sections: [Section], cited: Cited, number: Str) -> Bool {
  is_held = any other: Text { was_holder(sections, cited, other) }
  is_reading(cited.number, number) and any fullest: Text {
    gives_way = is_held and was_retired(sections, fullest, cited.numbered_at)
    is_fullest_reading(sections, cited, fullest)
      and if gives_way { was_nearest_holder(sections, cited, number) } else { number == fullest }
  }
}

// Says that `target` is the section that the citation's author meant, as it is today.
pub spec fn is_right(sections: [Section], cited: Cited, target: Target?) -> Bool {
  found = target else return every number: Text {
    if is_reading(cited.number, number) { not is_known(sections, number) }
  }

  if found.section >= sections.size { return false }
  today = sections[found.section].current()
  found.repealed_at == (if today.cause == :repealed { some(today.step) } else { none })
    and any number: Text {
      is_best_reading(sections, cited, number)
        and is_meant(sections, found.section, number, cited.numbered_at)
        and are_renumberings(found.renumbered_at, sections[found.section], number)
        and found.number.bytes == today.number.bytes + cited.number.bytes[number.size..]
    }
}

// Says that `steps` are the renumberings that the section has had since it last had this number.
pub spec fn are_renumberings(steps: [Step], section: Section, number: Str) -> Bool {
  every step: Step {
    steps.has(step) == any at, version in section.versions {
      version.step == step
        and at > 0
        and version.number != section.versions[at - 1].number
        and every later in at..section.versions.size { section.versions[later].number != number }
    }
  }
}

pub fn find(register: Register, passage: [Word], title: Str) -> List<Reference> {
  claim every reference in result {
    reference.end <= passage.size and is_right(register.sections, reference.cited, reference.target)
  }

  claim result.filter(each => not each.is_shortened()) == find_full(register, passage, title)

  var found = List<Reference>()
  full = find_full(register, passage, title)
  for at, reference in full {
    invariant found.filter(each => not each.is_shortened()) == full[..at]

    found.push(reference)
    found.extend(shortened.after(register, passage, reference))
  }

  found
}

// Returns the references that are written in full.
fn find_full(register: Register, passage: [Word], title: Str) -> List<Reference> {
  claim every reference in result {
    reference.at + 1 == reference.end <= passage.size
      and reference.cited == passage[reference.at].cited()
      and is_right(register.sections, reference.cited, reference.target)
  }

  // A citation is only dropped if it's bare and no section had got its number yet, or if none had
  // got one of its lookalikes.
  claim every at in 0..passage.size {
    (any reference in result { reference.at == at })
      == any citation in citations.find(passage, title) {
        citation.at == at
          and (not citation.is_bare or was_citable(register.sections, passage[at].cited()))
          and every other in citation.lookalikes {
            passage.get(other) is some(word) and was_citable(register.sections, word.cited())
          }
      }
  }

  citations.find(passage, title)
    .filter(each => {
      (not each.is_bare or was_in_use(register, passage[each.at].cited()))
        and each.lookalikes.all(other => was_in_use(register, passage[other].cited()))
    })
    .map(each => {
      cited = passage[each.at].cited()
      Reference { at: each.at, end: each.at + 1, cited, target: follow(register, cited) }
    })
}

// `after` is `before` once an amendment has changed some words. If the first reference that they're
// part of is shortened, returns the one that it's completed from.
pub fn lead_of_change(register: Register, before: [Word], after: [Word], title: Str) -> Cited? {
  var start = 0
  while start < min(before.size, after.size) and before[start] == after[start] { start += 1 }
  found = find(register, after, title)
  at = try found.find_where(each => each.end > start)
  if found[at].is_shortened() { found[at - 1].cited } else { none }
}

// Returns the numbers of the sections that could be meant, fullest first. A citation of 210.8(A)
// leads to 210.8 if (A) was only an item in that section's text.
pub fn readings(cited: Str) -> List<Str> {
  claim every number in result { is_reading(cited, number) }
  claim every number: Text {
    if is_reading(cited, number) { result.has(number) }
  }

  claim every at in 0..result.size {
    every later in at + 1..result.size { result[later].size < result[at].size }
  }

  var found: List<Str> = [cited], rest = cited
  while rest.find_last('(') is some(end) {
    invariant is_reading(cited, rest)
    invariant every number in found { is_reading(cited, number) and number.size >= rest.size }
    invariant every number: Text {
      if is_reading(cited, number) and number.size >= rest.size { found.has(number) }
    }

    rest = rest[..end]
    found.push(rest)
  }

  found
}

// Returns whether a section had the cited number when it was written, or earlier.
pub fn was_in_use(register: Register, cited: Cited) -> Bool {
  claim result == was_citable(register.sections, cited)

  readings(cited.number).any(each => register.was_used_by(each, cited.numbered_at))
}

// An edition may print as a mere item what used to be a section with this number. Returns the
// number of the section that held the item at `step`, if so.
pub fn successor(register: Register, number: Str, step: Step) -> Number? {
  spec item = Cited { number, numbered_at: step }
  claim match result {
    some(holder) => was_retired(register.sections, number, step)
      and was_nearest_holder(register.sections, item, holder)
    none => not was_retired(register.sections, number, step) or every other: Text {
      if was_holder(register.sections, item, other) { other == number }
    }
  }

  if not number.has('(') or not register.was_retired_by(number, step) { return none }
  try readings(number).first_where(each => register.find_at(each, step) is not none)
}

pub fn follow(register: Register, cited: Cited) -> Target? {
  claim is_right(register.sections, cited, result)

  choices = readings(cited.number)
  fullest = try (choices.first_where(each => register.was_used_by(each, cited.numbered_at))
    else choices.first_where(each => register.resolve(each, cited.numbered_at) is not none))
  prove is_reading(cited.number, fullest)
  prove was_citable(register.sections, cited)
    == choices.any(each => was_known(register.sections, each, cited.numbered_at))
  prove is_fullest_reading(register.sections, cited, fullest)
  spec item = Cited { ..cited, number: fullest }

  prove every other: Text {
    was_holder(register.sections, cited, other) == was_holder(register.sections, item, other)
  }

  number = successor(register, fullest, cited.numbered_at) else fullest
  prove is_best_reading(register.sections, cited, number)
  target = try follow_number(register, number, cited.numbered_at)
  Target { ..target, number: target.number + cited.number[number.size..] }
}

fn follow_number(register: Register, number: Str, numbered_at: Step) -> Target? {
  claim (result is not none) == is_known(register.sections, number)
  claim if result is some(target) {
    is_meant(register.sections, target.section, number, numbered_at)
      and are_renumberings(target.renumbered_at, register.sections[target.section], number)
      and target.number == register.sections[target.section].current().number
  }

  // It says that the section is repealed just when it is.
  claim if result is some(target) {
    today = register.sections[target.section].current()
    target.repealed_at == if today.cause == :repealed { some(today.step) } else { none }
  }

  id = try register.resolve(number, numbered_at)
  section = register.sections[id]
  Target {
    section: id,
    number: section.current().number,
    renumbered_at: renumberings_since(section, number),
    repealed_at: if section.is_repealed() { section.current().step } else { none },
  }
}

fn renumberings_since(section: Section, number: Str) -> List<Step> {
  claim are_renumberings(result, section, number)

  last_held = section.versions.find_last_where(version => version.number == number)
    else panic("a number resolves to a section that has had it")
  var steps = List<Step>()
  for at in last_held + 1..section.versions.size {
    if section.is_renumbered_at(at) { steps.push(section.versions[at].step) }
  }

  steps.dedup()
  steps
}

// Returns the passage as it reads today.
pub fn reading(register: Register, passage: [Word], title: Str) -> List<Word> {
  claim result.size == passage.size
  claim result == updated(passage, find(register, passage, title))

  updated(passage, find(register, passage, title))
}

// Returns the ways in which an amendment may quote the passage: as it was written, as it reads
// today, and as it would with its labels left short.
pub fn wordings(register: Register, passage: [Word], title: Str) -> List<List<Word>> {
  claim 2 <= result.size <= 3
    and result[0] == passage
    and result[1] == reading(register, passage, title)
  claim result[result.size - 1] == updated(passage, find_full(register, passage, title))

  found = find(register, passage, title)
  full = found.filter(each => not each.is_shortened())
  var all: List<List<Word>> = [copy passage, updated(passage, found)]
  if full != found { all.push(updated(passage, full)) }
  all
}

// Says that `reference` has a number to show in place of the word at `at`.
spec fn rewrites(reference: Reference, at: Int) -> Bool {
  reference.at <= at < reference.end and reference.shown_number() is not none
}

// Returns the passage with each reference showing its section's current number. That's in the last
// of its words, and any others are left empty, so that every word keeps its position.
pub fn updated(passage: [Word], references: [Reference]) -> List<Word> {
  claim result.size == passage.size

  // Only a reference's text can change, and then to the number of its target.
  claim every at, word in passage {
    result[at].gap == word.gap
      and result[at].written_at == word.written_at
      and if any reference in references { rewrites(reference, at) } {
        any reference in references {
          rewrites(reference, at)
            and if at + 1 < reference.end {
              result[at].text == ""
            } else {
              reference.target?.number == result[at].text
            }
        }
      } else {
        result[at].text == word.text
      }
  }

  var shown = copy passage
  for reference in references {
    number = reference.shown_number() else continue
    for at in reference.at..reference.end - 1 { shown[at].text = "" }
    shown[reference.end - 1].text = number
  }

  shown
}
