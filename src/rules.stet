// The rules as they stood on one date. Everything on the screen is drawn from these, and they
// hold nothing of a later amendment or edition.
import time { Date }
import ./amendments { Action, Amendment, Change, Origin }
import ./changes { Obstacle, Turn }
import ./doubts { Doubts, is_held_up }
import ./effects { is_carried_out, lacks_target, would_clash }
import ./laws { Law }
import ./provenance { is_explained, is_written_since, named_by, starts_from }
import ./register { Register, Section, SectionId, has_distinct_numbers }
import ./rulebook { Rulebook }
import ./succession
import ./targets { Displaced, Targets, is_displaced }
import ./warnings
import ./words { Step }

// A change that couldn't be made, which `sections` report. It met an `obstacle`, or it's readopted
// and other sections have taken the numbers of the `displaced` ones that it's for, or both.
pub data Problem {
  step: Step,
  position: Size,
  change: Change,
  obstacle: Obstacle?,
  displaced: List<Displaced>,
  sections: List<SectionId>,
} where obstacle is not none or displaced.size > 0

// Step n is the work of `laws[n]`. The `governing` edition is step `adopted_at`. `problems` are
// those of its amendments, and `lapsed_problems` those of earlier editions'.
pub type Rules {
  pub readonly title: Text,
  pub readonly date: Date,
  pub readonly laws: List<Law>,
  pub readonly governing: Frozen<Rulebook>,
  pub readonly adopted_at: Step,
  pub readonly register: Register,
  pub readonly problems: List<Problem>,
  pub readonly lapsed_problems: List<Problem>,
  targets: Targets,
}
  claim every law in @laws { law.effective() <= @date }
  claim has_distinct_numbers(@register.sections)

  // The last edition governs.
  claim @laws.get(@adopted_at) == :edition(@governing)
  claim every step, law in @laws { step <= @adopted_at or law is :amendment(_) }

  // Nothing of an earlier edition or a lapsed amendment is left in the text in force.
  claim every section in @register.sections { is_written_since(section.current(), @adopted_at) }

  // Every problem is about the change that it says, and lapses with its amendment.
  claim every problem in @problems { problem.step > @adopted_at and is_about(problem, @laws) }
  claim every problem in @lapsed_problems {
    problem.step < @adopted_at and is_about(problem, @laws)
  }

  // Every version names one of those laws.
  claim every section in @register.sections {
    every version in section.versions { version.step < @laws.size }
  }

  // Every version is what the edition or the change that it names made of the version before. So an
  // @amend has struck just the words that it quotes.
  claim every section in @register.sections { is_explained(section, @laws) }

  // A change has only been made on the sections that it's for.
  claim every id, section in @register.sections {
    every at in 0..section.versions.size {
      named_by(section, at, @laws) is not some(key) or @targets.get(key) == id
    }
  }

  // The changes were made in the order of the laws, and then in the order written.
  claim every section in @register.sections {
    every at in 1..section.versions.size {
      not register.is_no_later(section.versions[at], section.versions[at - 1])
    }
  }

spec fn is_about(problem: Problem, all: [Law]) -> Bool {
  all.get(problem.step) is some(:amendment(amendment))
    and amendment.changes.get(problem.position) == problem.change
}

spec fn Rules.is_made(self, step: Int, position: Int) -> Bool {
  any section in @register.sections {
    any version in section.versions { version.step == step and version.position == position }
  }
}

spec fn Rules.is_reported(self, step: Int, position: Int) -> Bool {
  any problem in @problems { problem.step == step and problem.position == position }
    or any problem in @lapsed_problems { problem.step == step and problem.position == position }
}

// Says that each change of every amendment is either made or reported, and not both.
pub spec fn Rules.drops_nothing(self) -> Bool {
  every step, law in @laws {
    if law is :amendment(amendment) {
      every position in 0..amendment.changes.size {
        @is_made(step, position) != @is_reported(step, position)
      }
    }
  }
}

// Says that the latest edition governs, with just the amendments from its first day on.
pub spec fn Rules.has_right_edition(self) -> Bool {
  every step, law in @laws {
    match law {
      :edition(book) => book.effective <= @governing.effective
      :amendment(amendment) => (step > @adopted_at) == (amendment.effective >= @governing.effective)
    }
  }
}

// No word is credited to an amendment or an edition that didn't write it.
pub proof fn every_word_has_its_author(rules: Rules) {
  claim every section in rules.register.sections {
    every word in section.current().words.value {
      provenance.has_true_author(word, section, rules.laws)
    }
  } by {
    provenance.authors_are_true(section, rules.laws, section.versions.size - 1)
  }
}

// However often a change is readopted, a number that it names never has it made on two sections.
pub proof fn no_change_strays(rules: Rules, id: SectionId, other_id: SectionId) {
  require id < rules.register.sections.size, other_id < rules.register.sections.size

  spec (section, other) = (rules.register.sections[id], rules.register.sections[other_id])
  claim every at in 0..section.versions.size {
    every other_at in 0..other.versions.size {
      named = named_by(section, at, rules.laws)
      if named is not none and named == named_by(other, other_at, rules.laws) { id == other_id }
    }
  }
}

// `later` has the other editions and all of the amendments, in any order. Each edition's lines have
// to work on the edition before it, as `library.load` makes sure.
pub fn assemble(earliest: Frozen<Rulebook>, later: [Law], date: Date) -> Rules {
  require earliest.effective <= date, every law in later { earliest.effective <= law.effective() }

  // A law counts from its effective date, and not a day sooner or later.
  claim result.date == date and result.laws[0] == :edition(earliest)
  claim is_permutation(result.laws[1..], later.filter(law => law.effective() <= date))
  claim laws.is_in_order(result.laws[1..]) and result.has_right_edition()
  claim result.drops_nothing() and starts_from(result.register.sections, earliest.value)

  var rules = unamended(earliest, date)
  in_effect = laws.in_order(later.filter(law => law.effective() <= date))
  for at, law in in_effect {
    invariant rules.laws == [Law.edition(earliest)] + in_effect[..at] and rules.date == date
    invariant rules.drops_nothing() and starts_from(rules.register.sections, earliest.value)

    match law {
      :edition(book) => rules.adopt(book)
      :amendment(amendment) => rules.enact(amendment)
    }
  }

  rules
}

fn unamended(book: Frozen<Rulebook>, date: Date) -> Rules {
  proved require book.effective <= date
  claim result.date == date and result.laws == [Law.edition(book)]
  claim starts_from(result.register.sections, book.value)

  Rules {
    title: book.title,
    date,
    laws: [:edition(book)],
    governing: book,
    adopted_at: 0,
    register: succession.as_printed(book.value),
    problems: [],
    lapsed_problems: [],
    targets: Map(),
  }
}

fn Rules.adopt(edit self, book: Frozen<Rulebook>) {
  proved require book.effective <= @date
  claim @laws == old @laws + [Law.edition(book)] and @date == old @date
  claim changes.only_adds(old @register.sections, @register.sections, old @laws.size)
  claim if (old self).drops_nothing() { @drops_nothing() }
  claim any ids: List<SectionId?> {
    effects.is_adopted(old @register.sections, @register.sections, book.value, ids, @adopted_at)
  }

  former = succession.former_numbers(@governing.value, book.value) catch _ {
    panic("an edition's lines are tried when it's loaded")
  }

  continued = former.map(
    number => some(
      @register.find_at(try number, @adopted_at) else panic("that edition printed this number")
    )
  )
  succession.adopt(edit @register, book.value, continued, @laws.size)
  (@governing, @adopted_at) = (book, @laws.size)
  @laws.push(:edition(book))
  @lapsed_problems.append(replace(edit @problems, []))
}

fn Rules.enact(edit self, amendment: Amendment) {
  proved require amendment.effective <= @date
  claim @laws == old @laws + [Law.amendment(amendment)] and @date == old @date

  // No text changes without a version that names this amendment.
  claim changes.only_adds(old @register.sections, @register.sections, old @laws.size)

  // Every one of its changes is attempted.
  claim if (old self).drops_nothing() { @drops_nothing() }

  @laws.push(:amendment(amendment))
  var in_doubt: Doubts = []
  for position, change in amendment.changes {
    invariant every step in 0..@laws.size - 1 {
      every each: Size {
        @is_made(step, each) == (old self).is_made(step, each)
          and @is_reported(step, each) == (old self).is_reported(step, each)
      }
    }

    invariant every each in 0..position {
      @is_made(@laws.size - 1, each) != @is_reported(@laws.size - 1, each)
    }

    invariant every each in position..amendment.changes.size {
      not @is_made(@laws.size - 1, each) and not @is_reported(@laws.size - 1, each)
    }

    @attempt(change, position, amendment.origin(position), edit in_doubt)
  }
}

// Says that this is the latest amendment's change at `position`, and that none from there on has
// been made.
spec fn Rules.is_next(self, change: Change, position: Size, origin: Origin) -> Bool {
  @laws.last() is some(:amendment(amendment))
    and amendment.changes.get(position) == change
    and amendment.origin(position) == origin
    and every section in @register.sections {
      every version in section.versions {
        version.step < @laws.size - 1 or version.position < position
      }
    }
}

// Says that these rules have the problems that they had `before`, and then one about this change.
spec fn Rules.has_one_more_report(
  self,
  before: Rules,
  change: Change,
  step: Int,
  position: Int,
) -> Bool {
  at = before.problems.size
  @problems.size == at + 1
    and @problems[..at] == before.problems
    and @problems[at].change == change
    and @problems[at].step == step
    and @problems[at].position == position
}

// Says that this change has been made or reported since `before`, and no other's fate is touched.
spec fn Rules.settles_only(self, before: Rules, step: Int, position: Int) -> Bool {
  every any_step: Step {
    every each: Size {
      is_this = any_step == step and each == position
      @is_made(any_step, each)
          == (before.is_made(any_step, each) or is_this and @problems == before.problems)
        and @is_reported(any_step, each)
          == (before.is_reported(any_step, each) or is_this and @problems != before.problems)
    }
  }
}

// Makes or reports the change at `position` in the latest amendment.
fn Rules.attempt(edit self, change: Change, position: Size, origin: Origin, edit in_doubt: Doubts) {
  proved require @is_next(change, position, origin)
  spec was = old self
  spec before = was.register.sections
  spec its_step = was.laws.size - 1
  spec its_past = targets.past_of(was.targets, was.register, was.laws, change, was.title)
  claim @laws == was.laws and @date == was.date
  claim changes.only_adds(before, @register.sections, its_step)
  claim @settles_only(was, its_step, position)

  // The change is either made, or else reported with the text left as it was.
  claim if @register.sections == before {
    @has_one_more_report(was, change, its_step, position)
  } else {
    @problems == was.problems
      and is_carried_out(
        before, @register.sections, change.action, its_step, position, its_past.continued,
      )
  }

  // The words that it brings go by the numbers of the ordinance that first wrote them.
  claim effects.brings_only(before, @register.sections, its_past.source)
  claim if @problems == was.problems {
    effects.strikes_only_quoted(was.register, @register.sections, change.action, its_step, @title)
  }

  // It's only left unmade for one of these reasons.
  claim if @register.sections == before {
    is_held_up(before, change.action, old in_doubt)
      or (any own: Displaced {
        is_displaced(was.targets, was.register, origin, change.action, own)
      })
      or lacks_target(before, change.action)
      or would_clash(before, change.action)
      or change.action is :amend(_, _) and changes.make failed _
  }

  // The report is at every section where she'd read the text that it was meant for.
  claim if @problems.get(was.problems.size) is some(problem) {
    effects.has_all_reporters(problem.sections, @register.sections, change.action)
  }

  // If another section has taken the number, it's reported, and at its own section too.
  claim every own: Displaced {
    if is_displaced(was.targets, was.register, origin, change.action, own) {
      @problems.get(was.problems.size) is some(problem)
        and problem.displaced.has(own)
        and problem.sections.has(own.section)
    }
  }

  claim targets.are_noted(was.targets, @targets, was.register, origin, change.action, old in_doubt)
  claim doubts.are_noted(old in_doubt, in_doubt, change.action, @problems != was.problems)
  claim doubts.are_spared(before, @register.sections, old in_doubt, change, @laws)

  (step, action) = (@laws.size - 1, change.action)
  past = targets.past_of(@targets, @register, @laws, change, @title)
  displaced = targets.displaced(@targets, @register, origin, action)
  targets.note(edit @targets, @register, origin, doubts.sure_numbers(action, in_doubt))
  var obstacle = doubts.holding_up(@register, action, in_doubt).map(each => Obstacle.in_doubt(each))
  if obstacle is none and displaced.is_empty() {
    changes.make(edit @register, action, Turn { step, position }, @title, past) catch met {
      obstacle = met
    }

    if obstacle is none { return }
  }

  doubts.note_failure(edit in_doubt, action)
  sections = warnings.sections_for(@register, action, step) + displaced.map(own => own.section)
  @problems.push(Problem { step, position, change, obstacle, displaced, sections })
}

// Returns the name and date of whatever did this step, as in "Ord. 19-4, effective 2019-07-01".
pub fn Rules.name_and_date(self, step: Step) -> Text {
  claim @is_named_in(result, step) by { prove appears_at(result, @laws[step].name(), 0) }

  "{@name(step)}, effective {@laws[step].effective()}"
}

pub fn Rules.name(self, step: Step) -> Str { @laws[step].name() }

// Says that `text` names the amendment or the edition that did `step`.
pub spec fn Rules.is_named_in(self, text: Str, step: Step) -> Bool {
  @laws.get(step) is some(law) and text.contains(law.name())
}

pub fn Rules.names(self, steps: [Step], separator: Str) -> Text {
  claim every step in steps { @is_named_in(result, step) }

  steps.map(step => @name(step)).join(separator)
}

pub fn Rules.amendment(self, step: Step) -> read Amendment {
  :amendment(amendment) = @laws[step] else panic("this step is an amendment's")
  amendment
}

// Returns whether `step` is one of the governing edition's amendments.
pub fn Rules.is_local(self, step: Step) -> Bool { step > @adopted_at }

// Returns the steps of the governing edition's amendments, oldest first.
pub fn Rules.local_steps(self) -> List<Step> {
  List.filled_by(@laws.size - @adopted_at - 1, at => @adopted_at + 1 + at)
}
