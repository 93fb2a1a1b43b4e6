// Puts a change that couldn't be made into words.
import ./changes { Obstacle }
import ./register { SectionId, Version }
import ./rules { Rules, Problem }
import ./targets { Displaced }

// As in: Ord. 19-4 can't amend 305.4: the words "12 inches" aren't there.
pub fn describe(rules: Rules, problem: Problem) -> Text {
  var reasons = List<Text>()
  if problem.obstacle is some(obstacle) { reasons.push(explanation(rules, problem, obstacle)) }
  if not problem.displaced.is_empty() {
    reasons.push(problem.displaced.map(own => displacement(rules, problem, own)).join("; "))
  }

  reason = reasons.join(". Also, ")
  "{rules.name(problem.step)} can't {problem.change.action.summary()}: {reason.replace("\n", " ")}."
}

fn explanation(rules: Rules, problem: Problem, obstacle: Obstacle) -> Text {
  :no_section(number) = obstacle else return obstacle.reason()
  whereabouts(rules, problem, number) else obstacle.reason()
}

// Says all that had become of a section since it last had the number that a change names it by.
fn displacement(rules: Rules, problem: Problem, own: Displaced) -> Text {
  versions = versions_before(rules, problem, own.section)
  last_held = versions.find_last_where(version => version.number == own.number)
    else panic("the change found it under this number")
  var events = List<Text>()
  for at in last_held..versions.size {
    version = versions[at]
    if at > last_held and version.number != versions[at - 1].number {
      events.push("renumbered {version.number} by {rules.name(version.step)}")
    } else if at + 1 == versions.size and version.cause == :repealed {
      events.push("repealed by {rules.name(version.step)}")
    }
  }

  "its section {own.number} was {events.join(", then ")}, and {own.number} went to another section"
}

fn versions_before(rules: Rules, problem: Problem, id: SectionId) -> List<Version> {
  rules.register.sections[id].versions.filter(
    each => (each.step, each.position) < (problem.step, problem.position)
  )
}

// Says what had become of the section with this number, if there ever was one.
fn whereabouts(rules: Rules, problem: Problem, number: Str) -> Text? {
  for id in problem.sections {
    versions = versions_before(rules, problem, id)
    at = versions.find_last_where(version => version.number == number) else continue

    // This comes first, since an edition may have brought a repealed section back with a new
    // number.
    if versions.get(at + 1) is some(next) {
      return "{number} was renumbered {next.number} by {rules.name(next.step)}"
    }

    if versions[at].cause == :repealed {
      return "{number} was repealed by {rules.name(versions[at].step)}"
    }
  }

  none
}

// Returns where the change is written, as in "2019.txt:12".
pub fn file_and_line(rules: Rules, problem: Problem) -> Text {
  "{rules.amendment(problem.step).file}:{problem.change.line}"
}
