// The rules as they stood on one date. Everything on the screen is drawn from these, and they
// hold nothing of a later amendment.
import time { Date }
import ./amendments { Action, Amendment, Change }
import ./changes { Obstacle }
import ./effects { affects, is_carried_out, lacks_target, must_report, would_clash }
import ./numbers { Number, is_under }
import ./provenance { is_explained, starts_from }
import ./references
import ./register { Register, Section, SectionId, Version, has_distinct_numbers }
import ./rewording { Quotation, Span, all_spellings }
import ./rulebook { Rulebook }
import ./succession
import ./warnings
import ./words { Step }

// A change that couldn't be made. `sections` are those that report it.
pub data Problem {
  step: Step,
  position: Size,
  change: Change,
  obstacle: Obstacle,
  sections: List<SectionId>,
}

// Step n is the work of `amendments[n - 1]`.
pub type Rules {
  pub readonly title: Text,
  pub readonly base_date: Date,
  pub readonly date: Date,
  pub readonly amendments: List<Amendment>,
  pub readonly register: Register,
  pub readonly problems: List<Problem>,
}
  claim every amendment in @amendments { amendment.effective <= @date }
  claim has_distinct_numbers(@register.sections)

  // Every problem is about the change that it says.
  claim every problem in @problems {
    1 <= problem.step <= @amendments.size
      and @amendments[problem.step - 1].changes.get(problem.position) == problem.change
  }

  // Every version is the base rulebook's, or names one of those amendments.
  claim every section in @register.sections {
    every version in section.versions { version.step <= @amendments.size }
  }

  // Every version is what the change that it names made of the version before. So an @amend has
  // struck just the words that it quotes.
  claim every section in @register.sections { is_explained(section, @amendments) }

  // The changes were made in the order of the amendments, and then in the order written.
  claim every section in @register.sections {
    every at in 1..section.versions.size {
      not register.is_no_later(section.versions[at], section.versions[at - 1])
    }
  }

spec fn Rules.is_made(self, step: Int, position: Int) -> Bool {
  any section in @register.sections {
    any version in section.versions { version.step == step and version.position == position }
  }
}

spec fn Rules.is_reported(self, step: Int, position: Int) -> Bool {
  any problem in @problems { problem.step == step and problem.position == position }
}

// Says that each change of every amendment is either made or reported, and not both.
pub spec fn Rules.drops_nothing(self) -> Bool {
  every at, amendment in @amendments {
    every position in 0..amendment.changes.size {
      @is_made(at + 1, position) != @is_reported(at + 1, position)
    }
  }
}

// No word is credited to an amendment that didn't write it, or to the rulebook if one did.
pub proof fn every_word_has_its_author(rules: Rules) {
  claim every section in rules.register.sections {
    every word in section.current().words.value {
      provenance.has_true_author(word, section, rules.amendments)
    }
  } by {
    provenance.authors_are_true(section, rules.amendments, section.versions.size - 1)
  }
}

pub fn assemble(book: Rulebook, all: [Amendment], date: Date) -> Rules {
  // An amendment counts from its effective date, and not a day sooner or later.
  claim result.date == date
  claim is_permutation(result.amendments, all.filter(amendment => amendment.effective <= date))
  claim every at in 1..result.amendments.size {
    result.amendments[at - 1].effective <= result.amendments[at].effective
  }

  claim result.drops_nothing() and starts_from(result.register.sections, book)

  var rules = unamended(book, date)
  in_force = in_order(all.filter(amendment => amendment.effective <= date))
  for at, amendment in in_force {
    invariant rules.amendments == in_force[..at] and rules.date == date
    invariant rules.drops_nothing() and starts_from(rules.register.sections, book)

    rules.enact(amendment)
  }

  rules
}

fn in_order(unsorted: [Amendment]) -> List<Amendment> {
  claim is_permutation(result, unsorted)
  claim every at in 1..result.size { result[at - 1].effective <= result[at].effective }

  unsorted.sorted_by(each => (each.effective, numbers.sort_key(each.name), each.name))
}

fn unamended(book: Rulebook, date: Date) -> Rules {
  claim result.date == date and result.amendments.is_empty()
  claim starts_from(result.register.sections, book)

  Rules {
    title: book.title,
    base_date: book.effective,
    date,
    amendments: [],
    register: succession.as_printed(book),
    problems: [],
  }
}

fn Rules.enact(edit self, amendment: Amendment) {
  proved require amendment.effective <= @date
  claim @amendments == old @amendments + [amendment] and @date == old @date

  // No text changes without a version that names this amendment.
  claim changes.only_adds(old @register.sections, @register.sections, @amendments.size)

  // Every one of its changes is attempted.
  claim if (old self).drops_nothing() { @drops_nothing() }

  @amendments.push(amendment)
  var unsettled = List<Number>()
  for position, change in amendment.changes {
    invariant every step in 1..@amendments.size {
      every each: Size {
        @is_made(step, each) == (old self).is_made(step, each)
          and @is_reported(step, each) == (old self).is_reported(step, each)
      }
    }

    invariant every each in 0..position {
      @is_made(@amendments.size, each) != @is_reported(@amendments.size, each)
    }

    invariant every each in position..amendment.changes.size {
      not @is_made(@amendments.size, each) and not @is_reported(@amendments.size, each)
    }

    @attempt(change, position, edit unsettled)
  }
}

// Once an insertion or a renumbering has failed, its numbers are `unsettled`. The rest of the
// amendment was written as if it had worked, and could change the wrong section by using them.
fn Rules.attempt(edit self, change: Change, position: Size, edit unsettled: List<Number>) {
  proved require @amendments.size > 0
    and @amendments[@amendments.size - 1].changes.get(position) == change
  proved require every section in @register.sections {
    every version in section.versions {
      version.step < @amendments.size or version.position < position
    }
  }

  claim @amendments == old @amendments and @date == old @date
  claim changes.only_adds(old @register.sections, @register.sections, @amendments.size)

  // The change is either made, or else reported with the text left as it was.
  claim if @register.sections == old @register.sections {
    @problems.size == old @problems.size + 1
      and @problems[..old @problems.size] == old @problems
      and @problems[old @problems.size].change == change
      and @problems[old @problems.size].step == @amendments.size
      and @problems[old @problems.size].position == position
  } else {
    @problems == old @problems
      and is_carried_out(
        old @register.sections,
        @register.sections,
        change.action,
        @amendments.size,
        position,
      )
  }

  // It strikes only the words that it quotes, by the numbers of that moment.
  claim if @problems == old @problems
      and change.action is :amend(number, word_edit)
      and (old @register).find(number) is some(id) {
    before = (old @register.sections)[id].current().words.value
    after = @register.sections[id].current().words.value
    wordings = all_spellings(references.wordings(old @register, before, @title))
    any span: Span {
      effects.is_only_place(Quotation(word_edit), wordings, span)
        and effects.is_reworded(
          before,
          after,
          effects.added_at(before, word_edit, span),
          span,
          @amendments.size,
        )
    }
  }

  // The report is at every section where she'd read the text that it was meant for.
  claim if @problems.get(old @problems.size) is some(problem) {
    every id, section in @register.sections {
      if must_report(@register.sections, change.action, section.current()) {
        problem.sections.has(id)
      }
    }
  }

  // It's only left unmade for one of these reasons.
  claim if @register.sections == old @register.sections {
    is_in_doubt(old @register.sections, change.action, old unsettled)
      or lacks_target(old @register.sections, change.action)
      or would_clash(old @register.sections, change.action)
      or change.action is :amend(_, _) and changes.make failed _
  }

  claim unsettled
    == if @problems != old @problems and change.action is :insert(_, _, _) | :renumber(_) {
      old unsettled + change.action.numbers()
    } else {
      old unsettled
    }

  // No other change's fate is touched.
  claim every any_step: Step {
    every each: Size {
      is_this = any_step == @amendments.size and each == position
      @is_made(any_step, each)
          == ((old self).is_made(any_step, each) or is_this and @problems == old @problems)
        and @is_reported(any_step, each)
          == ((old self).is_reported(any_step, each) or is_this and @problems != old @problems)
    }
  }

  // A section whose number is in doubt stays as it is, even if its parent is repealed or moved.
  claim every id, section in old @register.sections {
    if is_unsettled(section.current().number, old unsettled) { @register.sections[id] == section }
  }

  step = @amendments.size
  {
    if doubtful_number(@register, change.action, unsettled) is some(number) {
      fail Obstacle.unsettled(number)
    }

    changes.make(edit @register, change.action, step, position, @title)
  } catch obstacle {
    if change.action is :insert(_, _, _) | :renumber(_) {
      unsettled.extend(change.action.numbers())
    }

    sections = warnings.sections_for(@register, change.action, step)
    @problems.push(Problem { step, position, change, obstacle, sections })
  }
}

spec fn is_unsettled(number: Str, unsettled: [Number]) -> Bool {
  any parent in unsettled { is_under(number, parent) }
}

// Says that `action` names an unsettled number, or would change a section that has one.
spec fn is_in_doubt(sections: [Section], action: Action, unsettled: [Number]) -> Bool {
  any number in action.numbers() { is_unsettled(number, unsettled) } or any section in sections {
    affects(action, section.current()) and is_unsettled(section.current().number, unsettled)
  }
}

fn doubtful_number(register: Register, action: Action, unsettled: [Number]) -> Number? {
  claim (result is not none) == is_in_doubt(register.sections, action, unsettled)

  if unsettled.is_empty() { return none }
  if action.numbers().first_where(number => is_within_any(number, unsettled)) is some(number) {
    return number
  }

  taken = try register.sections.first_where(section => {
    number = section.current().number
    not section.is_repealed() and action.takes_along(number) and is_within_any(number, unsettled)
  })

  taken.current().number
}

fn is_within_any(number: Str, parents: [Number]) -> Bool {
  parents.any(parent => numbers.is_within(number, parent))
}

// Returns the name and date of whatever did this step, as in "Ord. 19-4, effective 2019-07-01".
pub fn Rules.source(self, step: Step) -> Text {
  claim step == 0 or @is_named_in(result, step) by {
    prove step == 0 or appears_at(result, @amendments[step - 1].name, 0)
  }

  "{@name(step)}, effective {if step == 0 { @base_date } else { @amendments[step - 1].effective }}"
}

pub fn Rules.name(self, step: Step) -> Str {
  if step == 0 { @title } else { @amendments[step - 1].name }
}

// Says that `text` names the amendment that did `step`.
pub spec fn Rules.is_named_in(self, text: Str, step: Step) -> Bool {
  @amendments.get(step - 1) is some(amendment) and text.contains(amendment.name)
}

pub fn Rules.names(self, steps: [Step], separator: Str) -> Text {
  claim every step in steps { step == 0 or @is_named_in(result, step) }

  steps.map(step => @name(step)).join(separator)
}
