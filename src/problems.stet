// Puts a change that couldn't be made into words.
import ./changes { Obstacle }
import ./register { SectionId, Version }
import ./rules { Rules, Problem }
import ./targets { Displaced }

// As in: Ord. 19-4 can't amend 305.4: the words "12 inches" aren't there.
pub fn describe(rules: Rules, problem: Problem) -> Text {
  var reasons = List<Text>()
  if problem.obstacle is some(obstacle) { reasons.push(explanation(rules, problem, obstacle)) }
  if not problem.displaced.is_empty() {
    reasons.push(problem.displaced.map(own => displacement(rules, problem, own)).join("; "))
  }

  reason = reasons.join(". Also, ")
  "{rules.name(problem.step)} can't {problem.change.action.summary()}: {reason.replace("\n", " ")}."
}

fn explanation(rules: Rules, problem: Problem, obstacle: Obstacle) -> Text {
  :no_section(number) = obstacle else return obstacle.reason()
  whereabouts(rules, problem, number) else obstacle.reason()
}

// Says the first thing that had become of the section with this number, if there ever was one.
fn whereabouts(rules: Rules, problem: Problem, number: Str) -> Text? {
  for id in problem.sections {
    versions = since_last_held(rules, problem, id, number) else continue
    if events(rules, versions).first() is some(event) { return "{number} was {event}" }
  }

  none
}

// Says all that had become of a section since it last had the number that a change names it by.
fn displacement(rules: Rules, problem: Problem, own: Displaced) -> Text {
  versions = since_last_held(rules, problem, own.section, own.number)
    else panic("the change found it under this number")
  fate = events(rules, versions).join(", then ")
  "its section {own.number} was {fate}, and {own.number} went to another section"
}

// Returns a section's versions before `problem`, from the last that had this number, if any did.
fn since_last_held(rules: Rules, problem: Problem, id: SectionId, number: Str) -> [Version]? {
  all = rules.register.sections[id].versions
  end = all.count(each => (each.step, each.position) < (problem.step, problem.position))
  all[(try all[..end].find_last_where(each => each.number == number))..end]
}

// Lists the moves in these versions. A repeal only counts at the end, since an edition may have
// brought the section back.
fn events(rules: Rules, versions: [Version]) -> List<Text> {
  var found = List<Text>()
  for at, version in versions {
    if at > 0 and version.number != versions[at - 1].number {
      found.push("renumbered {version.number} by {rules.name(version.step)}")
    } else if at + 1 == versions.size and version.cause == :repealed {
      found.push("repealed by {rules.name(version.step)}")
    }
  }

  found
}

// Returns where the change is written, as in "2019.txt:12".
pub fn file_and_line(rules: Rules, problem: Problem) -> Text {
  "{rules.amendment(problem.step).file}:{problem.change.line}"
}
