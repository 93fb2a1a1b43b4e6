// Puts a change that couldn't be made into words.
import ./rules { Rules, Problem }

// As in: Ord. 19-4 can't amend 305.4: the words "12 inches" aren't there.
pub fn describe(rules: Rules, problem: Problem) -> Text {
  fate = if problem.obstacle is :no_section(number) {
    whereabouts(rules, problem, number)
  } else {
    none
  }

  reason = fate else problem.obstacle.reason()
  "{rules.name(problem.step)} can't {problem.change.action.summary()}: {reason.replace("\n", " ")}."
}

// Says what had become of the section with this number, if there ever was one.
fn whereabouts(rules: Rules, problem: Problem, number: Str) -> Text? {
  for id in problem.sections {
    versions = rules.register.sections[id].versions.filter(
      each => (each.step, each.position) < (problem.step, problem.position)
    )
    at = versions.find_last_where(version => version.number == number) else continue

    // This comes first, since an edition may have brought a repealed section back with a new
    // number.
    if versions.get(at + 1) is some(next) {
      return "{number} was renumbered {next.number} by {rules.name(next.step)}"
    }

    if versions[at].cause == :repealed {
      return "{number} was repealed by {rules.name(versions[at].step)}"
    }
  }

  none
}

// Returns the file and line where the change is written.
pub fn origin(rules: Rules, problem: Problem) -> Text {
  "{rules.amendment(problem.step).file}:{problem.change.line}"
}
