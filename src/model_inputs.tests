// Turns the model's ordinances and editions into ones that the program reads.
import time { Date }
import ./amendments { Action, Amendment, Change, Clause, Move, WordEdit }
import ./fixtures { day }
import ./laws { Law }
import ./model {
  Citation, Day, Noun, Order, Ordinance, Reprint, base_slots, binder_of, moves_of, readoptable,
}
import ./readoption
import ./rulebook
import ./rules { Rules }
import ./words

// Mends editions that would stop the program, by dropping a repeated day, a repeated number and any
// line that can't be made. Renumberings in a row would be one change, so only the first is kept.
pub fn loadable(drafts: [Reprint]) -> List<Reprint> {
  var reprints = List<Reprint>(), guide = binder_of(base_slots)
  for draft in drafts.sorted_by(each => each.day) {
    if draft.sections.is_empty() or reprints.last()?.day == draft.day { continue }
    var reprint = Reprint { day: draft.day, lines: [], sections: [] }
    for line in draft.lines {
      follows_move = reprint.lines.last() is some(:renumber(_, _) | :swap(_, _))
      is_move = moves_of(line).any(((from, to)) => from != to)
      if line is not :repeal(_) and (follows_move or not is_move) { continue }
      guide.pages = guide.carried_out(line, "") else continue
      reprint.lines.push(line)
    }

    for printed in draft.sections {
      if reprint.sections.all(other => other.slot != printed.slot) {
        reprint.sections.push(printed)
      }
    }

    guide = binder_of(reprint.sections.map(printed => printed.slot))
    reprints.push(reprint)
  }

  reprints
}

pub fn prose(cites: Citation, noun: Noun) -> Text {
  "{if cites.is_bare { "See" } else { "Section" }} {cites.slot.number} {noun.name}"
}

fn clause_for(order: Order, line: Size) -> Clause {
  action: Action = match order {
    :replace(slot, noun, cites) => :replace(slot.number, [], words.split(prose(cites, noun)))
    :insert(slot, noun, cites) => :insert(slot.number, [], words.split(prose(cites, noun)))
    :append(slot, noun) => :append(slot.number, words.split(noun.name))
    :amend(slot, struck, added) => :amend(slot.number, WordEdit {
      after: [],
      struck: words.split(struck.name),
      added: words.split_sequel(added.name),
      cells: words.split_sequel(added.name),
    })
    :renumber(_, _) | :swap(_, _) =>
      :renumber(moves_of(order).map(((from, to)) => Move { line: 0, from, to }))
    :repeal(slot) => :repeal(slot.number)
    :readopt(index) => return :readopt(line, "Ord. {index}")
  }

  :change(Change { line, action })
}

fn date_of(number: Day) -> Date { day("2020-01-0{number}") }

fn edition_for(reprint: Reprint) -> Law {
  var source = "@code Code\n@edition {reprint.day}\n@effective {date_of(reprint.day)}\n"
  for line in reprint.lines {
    if line is :repeal(slot) { source.add("@repeal {slot.number}\n") }
    for (from, to) in moves_of(line) { source.add("@renumber {from} to {to}\n") }
  }

  for each in reprint.sections {
    source.add("@section {each.slot.number}\n{prose(each.cites, each.noun)}\n")
  }

  :edition(Frozen.of(rulebook.parse(source)))
}

pub fn amendments_for(ordinances: [Ordinance], reprints: [Reprint]) -> List<Amendment> {
  drafts = List.filled_by(ordinances.size, index => {
    orders = ordinances[index].orders
    amendments.Draft {
      name: "Ord. {index}",
      title: "",
      effective: date_of(ordinances[index].day),
      file: "",
      clauses: List.filled_by(orders.size, line => clause_for(orders[line], line)),
    }
  })

  readoption.spell_out(drafts.reversed(), reprints.map(each => date_of(each.day)))
}

pub fn assembled(
  cites: Citation,
  ordinances: [Ordinance],
  reprints: [Reprint],
  permit_day: Day,
) -> Rules {
  sections = base_slots.map(slot => "@section {slot.number}\n{prose(cites, :pipe)}\n").join("")
  book = rulebook.parse("@code Code\n@effective 2018-01-01\n{sections}")
  all = amendments_for(readoptable(ordinances, reprints), reprints)
  rules.assemble(
    Frozen.of(book),
    (reprints.map(each => edition_for(each)) + all.map(each => Law.amendment(each))).reversed(),
    date_of(permit_day),
  )
}
