// The rules as they stood on one date. Everything on the screen is drawn from an Edition, which
// holds nothing of a later amendment.
import time { Date }
import ./amendments { Action, Amendment, Change }
import ./changes { Obstacle }
import ./effects { affects }
import ./numbers { Number, is_under }
import ./register { Register, Section, SectionId, Version, has_distinct_numbers }
import ./rulebook { Rulebook }
import ./words { Step }

// A change that couldn't be made. `sections` are those that it names, or that once had its numbers.
pub data Problem { step: Step, change: Change, obstacle: Obstacle, sections: List<SectionId> }

// Step n is the work of `amendments[n - 1]`.
pub type Edition {
  pub readonly title: Text,
  pub readonly base_date: Date,
  pub readonly date: Date,
  pub readonly amendments: List<Amendment>,
  pub readonly register: Register,
  pub readonly problems: List<Problem>,
}
  claim every amendment in @amendments { amendment.effective <= @date }
  claim has_distinct_numbers(@register.sections)

  // Every version is the base rulebook's, or names one of those amendments.
  claim every section in @register.sections {
    every version in section.versions { version.step <= @amendments.size }
  }

pub fn assemble(book: Rulebook, all: [Amendment], date: Date) -> Edition {
  // An amendment counts from its effective date, and not a day sooner or later.
  claim result.date == date
  claim is_permutation(result.amendments, all.filter(amendment => amendment.effective <= date))
  claim every at in 1..result.amendments.size {
    result.amendments[at - 1].effective <= result.amendments[at].effective
  }

  var edition = unamended(book, date)
  in_force = in_order(all.filter(amendment => amendment.effective <= date))
  for at, amendment in in_force {
    invariant edition.amendments == in_force[..at] and edition.date == date

    edition.enact(amendment)
  }

  edition
}

fn in_order(unsorted: [Amendment]) -> List<Amendment> {
  claim is_permutation(result, unsorted)
  claim every at in 1..result.size { result[at - 1].effective <= result[at].effective }

  unsorted.sorted_by(each => (each.effective, numbers.sort_key(each.name), each.name))
}

fn unamended(book: Rulebook, date: Date) -> Edition {
  claim result.date == date and result.amendments.is_empty()

  var base = Register.new()
  for at, provision in book.provisions {
    invariant base.sections.size == at
    invariant every id, section in base.sections {
      section.current().number == book.provisions[id].number
    }

    base.add(Version {
      step: 0,
      cause: :original,
      number: provision.number,
      heading: provision.heading,
      words: provision.words,
    })
  }

  Edition {
    title: book.title,
    base_date: book.effective,
    date,
    amendments: [],
    register: base,
    problems: [],
  }
}

fn Edition.enact(edit self, amendment: Amendment) {
  proved require amendment.effective <= @date
  claim @amendments == old @amendments + [amendment] and @date == old @date

  // No text changes without a version that names this amendment.
  claim changes.only_adds(old @register.sections, @register.sections, @amendments.size)

  @amendments.push(amendment)
  var unsettled = List<Number>()
  for position, change in amendment.changes { @attempt(change, position, edit unsettled) }
}

// Once an insertion or a renumbering has failed, its numbers are `unsettled`. The rest of the
// amendment was written as if it had worked, and could change the wrong section by using them.
fn Edition.attempt(edit self, change: Change, position: Size, edit unsettled: List<Number>) {
  claim @amendments == old @amendments and @date == old @date
  claim changes.only_adds(old @register.sections, @register.sections, @amendments.size)

  // The change is either made, or else reported with the text left as it was.
  claim if @register.sections == old @register.sections {
    @problems.size == old @problems.size + 1
      and @problems[..old @problems.size] == old @problems
      and @problems[old @problems.size].change == change
      and @problems[old @problems.size].step == @amendments.size
  } else {
    @problems == old @problems
  }

  // A section whose number is in doubt stays as it is, even if its parent is repealed or moved.
  claim every id, section in old @register.sections {
    if is_unsettled(section.current().number, old unsettled) { @register.sections[id] == section }
  }

  step = @amendments.size
  named = change.action.numbers()
  {
    if doubtful_number(@register, change.action, unsettled) is some(number) {
      fail Obstacle.unsettled(number)
    }

    changes.make(edit @register, change.action, step, position, @title)
  } catch obstacle {
    if change.action is :insert(_, _, _) | :renumber(_) { unsettled.extend(named) }
    concerned = named.filter_map(number => @register.resolve(number, step))
    @problems.push(Problem { step, change, obstacle, sections: concerned })
  }
}

spec fn is_unsettled(number: Str, unsettled: [Number]) -> Bool {
  any parent in unsettled { is_under(number, parent) }
}

// Says that `action` names an unsettled number, or would change a section that has one.
spec fn is_in_doubt(sections: [Section], action: Action, unsettled: [Number]) -> Bool {
  any number in action.numbers() { is_unsettled(number, unsettled) } or any section in sections {
    affects(action, section.current()) and is_unsettled(section.current().number, unsettled)
  }
}

fn doubtful_number(register: Register, action: Action, unsettled: [Number]) -> Number? {
  claim (result is not none) == is_in_doubt(register.sections, action, unsettled)

  if unsettled.is_empty() { return none }
  if action.numbers().first_where(number => is_within_any(number, unsettled)) is some(number) {
    return number
  }

  taken = try register.sections.first_where(section => {
    number = section.current().number
    not section.is_repealed() and action.takes_along(number) and is_within_any(number, unsettled)
  })

  taken.current().number
}

fn is_within_any(number: Str, parents: [Number]) -> Bool {
  parents.any(parent => numbers.is_within(number, parent))
}

// Returns the name and date of whatever did this step, as in "Ord. 19-4, effective 2019-07-01".
pub fn Edition.source(self, step: Step) -> Text {
  "{@name(step)}, effective {if step == 0 { @base_date } else { @amendments[step - 1].effective }}"
}

pub fn Edition.name(self, step: Step) -> Str {
  if step == 0 { @title } else { @amendments[step - 1].name }
}
