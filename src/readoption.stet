// Turns each @readopt into the changes of the amendment that it names.
import time { Date }
import ./amendments { Amendment, Change, Clause, Draft, Origin }
import ./numbers

// A @readopt that stops the program.
pub data Refusal { file: Text, line: Size, message: Text }

// Says that no edition took effect after the earlier of two days, up to the later.
spec fn share_edition(one: Date, other: Date, editions: [Date]) -> Bool {
  every edition in editions { (edition <= one) == (edition <= other) }
}

// Says that `source` belongs to an earlier edition than `date` does.
spec fn is_lapsed(source: Amendment, date: Date, editions: [Date]) -> Bool {
  source.effective < date and not share_edition(source.effective, date, editions)
}

// Says that `clause` comes to just these changes, in an amendment that takes effect on `date`.
spec fn comes_to(
  clause: Clause,
  changes: [Change],
  date: Date,
  all: [Amendment],
  editions: [Date],
) -> Bool {
  match clause {
    :change(change) => changes == [change]
    :readopt(line, name) => any source in all {
      source.name == name
        and is_lapsed(source, date, editions)
        and are_copies(changes, source, line)
    }
  }
}

spec fn are_copies(changes: [Change], source: Amendment, line: Size) -> Bool {
  changes.size == source.changes.size and every at, change in changes {
    change.line == line
      and change.action == source.changes[at].action
      and change.copy_of == source.origin(at)
  }
}

// Says that `amendment` is `draft`, with what each of its clauses comes to in their order.
spec fn is_spelled_out(
  amendment: Amendment,
  draft: Draft,
  all: [Amendment],
  editions: [Date],
) -> Bool {
  amendment.name == draft.name
    and amendment.effective == draft.effective
    and amendment.file == draft.file
    and any parts: List<List<Change>> {
      parts.size == draft.clauses.size
        and amendment.changes == parts.flatten()
        and every at, part in parts {
          comes_to(draft.clauses[at], part, draft.effective, all, editions)
        }
    }
}

// Says that no change is readopted twice under one edition.
spec fn repeats_nothing(all: [Amendment], editions: [Date]) -> Bool {
  every at, amendment in all {
    has_distinct_copies(amendment.changes) and every earlier in all[..at] {
      not share_edition(earlier.effective, amendment.effective, editions)
        or every change in amendment.changes {
          change.copy_of is not some(origin) or not has_copy(earlier.changes, origin)
        }
    }
  }
}

spec fn has_copy(changes: [Change], origin: Origin) -> Bool {
  any change in changes { change.copy_of == origin }
}

spec fn has_distinct_copies(changes: [Change]) -> Bool {
  every at, change in changes {
    change.copy_of is none or every earlier in 0..at { changes[earlier].copy_of != change.copy_of }
  }
}

// `editions` has the day that each takes effect. Both lists may be in any order.
pub fn spell_out(take drafts: List<Draft>, editions: [Date]) -> List<Amendment> {
  claim if succeeds {
    result.size == old drafts.size and every draft in old drafts {
      any at, amendment in result { is_spelled_out(amendment, draft, result[..at], editions) }
    }
  }

  claim if succeeds { repeats_nothing(result, editions) }

  drafts.sort_by(each => (each.effective, numbers.sort_key(each.name), each.name))
  var done = List<Amendment>(), readopters: Readopters = Map()
  for at, draft in drafts {
    invariant done.size == at and every each, amendment in done {
      is_spelled_out(amendment, drafts[each], done[..each], editions)
    }

    invariant repeats_nothing(done, editions)
    invariant every earlier in done {
      every change in earlier.changes {
        change.copy_of is not some(origin)
          or readopters.has((origin, edition_on(earlier.effective, editions)))
      }
    }

    amendment = amendment_for(draft, drafts, done, editions)
    prove every earlier in done {
      if share_edition(earlier.effective, amendment.effective, editions) {
        edition_on(earlier.effective, editions) == edition_on(amendment.effective, editions)
      }
    } by {
      shared_editions_match(earlier.effective, amendment.effective, editions)
    }

    note_copies(edit readopters, amendment, editions)
    done.push(amendment)
  }

  done
}

// `done` has the amendments that come before `draft`.
fn amendment_for(draft: Draft, drafts: [Draft], done: [Amendment], editions: [Date]) -> Amendment {
  claim if succeeds { is_spelled_out(result, draft, done, editions) }

  var parts = List<List<Change>>()
  for clause in draft.clauses {
    parts.push(changes_of(clause, draft, drafts, done, editions))
  }

  Amendment {
    name: draft.name,
    title: draft.title,
    effective: draft.effective,
    file: draft.file,
    summary: draft.clauses.map(clause => clause.summary()).join("; "),
    changes: parts.flatten(),
  }
}

fn changes_of(
  clause: Clause,
  draft: Draft,
  drafts: [Draft],
  done: [Amendment],
  editions: [Date],
) -> List<Change> {
  claim if succeeds { comes_to(clause, result, draft.effective, done, editions) }

  (line, name) = match clause {
    :change(change) => return [change]
    :readopt(line, name) => (line, name)
  }

  if done.first_where(each => each.name == name) is some(source)
      and has_lapsed(source.effective, draft.effective, editions) {
    return List.filled_by(source.changes.size, at => Change {
      line,
      action: source.changes[at].action,
      copy_of: source.origin(at),
    })
  }

  reason = if drafts.any(each => each.name == name) {
    "it hasn't lapsed by {draft.effective}"
  } else {
    "no amendment with that name is loaded"
  }

  fail Refusal { file: draft.file, line, message: "{draft.name} can't readopt {name}: {reason}" }
}

// Returns whether an amendment that's `effective` on one day has lapsed by `date`.
fn has_lapsed(effective: Date, date: Date, editions: [Date]) -> Bool {
  editions.any(edition => effective < edition <= date)
}

// The amendment that has readopted each change under each edition, which is known by its first day.
type Readopters = Map<(Origin, Date?), Text>

fn edition_on(date: Date, editions: [Date]) -> Date? {
  editions.filter(edition => edition <= date).max()
}

proof fn shared_editions_match(one: Date, other: Date, editions: [Date]) {
  claim if share_edition(one, other, editions) {
    edition_on(one, editions) == edition_on(other, editions)
  }
}

// Every amendment comes to at least one change, so one that's readopted twice repeats a change.
fn note_copies(edit readopters: Readopters, amendment: Amendment, editions: [Date]) {
  claim every key, _ in old readopters { readopters.has(key) }
  claim if succeeds {
    has_distinct_copies(amendment.changes) and every change in amendment.changes {
      if change.copy_of is some(origin) {
        key = (origin, edition_on(amendment.effective, editions))
        readopters.has(key) and not (old readopters).has(key)
      }
    }
  }

  edition = edition_on(amendment.effective, editions)
  for change in amendment.changes {
    origin = change.copy_of else continue
    if readopters.get((origin, edition)) is some(name) {
      fail Refusal {
        file: amendment.file,
        line: change.line,
        message: "{origin.name} has already been readopted under this edition, by {name}",
      }
    }

    readopters[(origin, edition)] = amendment.name
  }
}
