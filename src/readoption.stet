// Turns each @readopt into the changes of the amendment that it names.
import time { Date }
import ./amendments { Amendment, Change, Clause, Draft, Origin }
import ./numbers

// A @readopt that stops the program.
pub data Refusal { file: Text, line: Size, message: Text }

// `editions` has the day that each takes effect. Both lists may be in any order.
pub fn spell_out(take drafts: List<Draft>, editions: [Date]) -> List<Amendment> {
  drafts.sort_by(each => (each.effective, numbers.sort_key(each.name), each.name))
  var done = List<Amendment>(), readopters: Readopters = Map()
  for draft in drafts {
    var changes = List<Change>()
    for clause in draft.clauses {
      changes.append(changes_of(clause, draft, drafts, done, editions))
    }

    amendment = Amendment {
      name: draft.name,
      title: draft.title,
      effective: draft.effective,
      file: draft.file,
      summary: draft.clauses.map(clause => clause.summary()).join("; "),
      changes,
    }

    note_copies(edit readopters, amendment, editions)
    done.push(amendment)
  }

  done
}

// `done` has the amendments that come before `draft`.
fn changes_of(
  clause: Clause,
  draft: Draft,
  drafts: [Draft],
  done: [Amendment],
  editions: [Date],
) -> List<Change> {
  (line, name) = match clause {
    :change(change) => return [change]
    :readopt(line, name) => (line, name)
  }

  if done.first_where(each => each.name == name) is some(source)
      and has_lapsed(source.effective, draft.effective, editions) {
    return List.filled_by(source.changes.size, at => Change {
      line,
      action: source.changes[at].action,
      copy_of: source.origin(at),
    })
  }

  reason = if drafts.any(each => each.name == name) {
    "it hasn't lapsed by {draft.effective}"
  } else {
    "no amendment with that name is loaded"
  }

  fail Refusal { file: draft.file, line, message: "{draft.name} can't readopt {name}: {reason}" }
}

// Returns whether an amendment that's `effective` on one day has lapsed by `date`.
fn has_lapsed(effective: Date, date: Date, editions: [Date]) -> Bool {
  editions.any(edition => effective < edition <= date)
}

// The name and the date of the latest amendment to have readopted each change.
type Readopters = Map<Origin, (Text, Date)>

// Every amendment comes to at least one change, so one that's readopted twice repeats a change.
fn note_copies(edit readopters: Readopters, amendment: Amendment, editions: [Date]) {
  for change in amendment.changes {
    origin = change.copy_of else continue
    if readopters.get(origin) is some((name, effective))
        and not has_lapsed(effective, amendment.effective, editions) {
      fail Refusal {
        file: amendment.file,
        line: change.line,
        message: "{origin.name} has already been readopted under this edition, by {name}",
      }
    }

    readopters[origin] = (amendment.name, amendment.effective)
  }
}
