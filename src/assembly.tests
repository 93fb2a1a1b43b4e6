// Compares the rules that are assembled with the plain model's.
import ./model {
  Citation, Day, Meaning, Order, Ordinance, Printed, Reprint, Slot, base_slots, readoptable,
}
import ./model_inputs { amendments_for, assembled, loadable, prose }
import ./references
import ./rules { Rules }
import ./words { Word }

fn meaning_in(real: Rules, passage: [Word]) -> Meaning {
  match references.find(real.register, passage, "Code") {
    [] => :not_a_reference
    [only] => match only.target {
      some(target) => :page(target.section, target.number, target.repealed_at is not none)
      none => :no_such_section
    }
    else => panic("a page cites one number")
  }
}

fn expect_agreement(
  cites: Citation,
  ordinances: [Ordinance],
  reprints: [Reprint],
  permit_day: Day,
) {
  real = assembled(cites, ordinances, reprints, permit_day)
  expected = model.model(cites, ordinances, reprints, permit_day)
  expect real.problems.map(each => (Text(real.name(each.step)), each.change.line))
    == expected.failures
  expect real.lapsed_problems.map(each => (Text(real.name(each.step)), each.change.line))
    == expected.lapsed_failures
  expect real.register.sections.size == expected.pages.size
  for id, page in expected.pages {
    section = real.register.sections[id]
    expect real.problems
        .filter(each => each.sections.has(id))
        .map(each => Text(real.name(each.step)))
      == page.reports
    expect section.current().number == page.number and section.is_repealed() == page.is_repealed
    expect section.versions[if id < base_slots.size { 1 } else { 0 }..].map(
      version => Text(real.name(version.step))
    ) == page.changed_by
    if page.is_repealed { continue }

    passage = section.current().words.value
    expect passage[2..].map(word => word.text) == page.nouns.map(noun => Text(noun.name))
    expect passage[2..].map(word => word.written_at) == page.authors
    expect meaning_in(real, passage) == expected.meaning(page.cites, page.meant_at)
  }

  // Few pages cite a vacant number, so try every citation that each author could have written.
  for slot in Slot.all {
    for is_bare in [false, true] {
      probe = Citation { slot, is_bare }
      written = words.split(prose(probe, :pipe))
      for step in 0..expected.indexes.size {
        expect meaning_in(real, written.map(word => Word { ..word, written_at: step }))
          == expected.meaning(probe, step)
      }
    }
  }
}

test "assembly agrees with the model" (ordinances: List<Ordinance>, permit_day: Day) {
  expect_agreement(
    Citation { slot: :one_one, is_bare: each(false, true) },
    ordinances,
    [],
    permit_day,
  )
}

test "assembly of several editions agrees with the model" (
  ordinances: List<Ordinance>,
  drafts: List<Reprint>,
  permit_day: Day,
) {
  cites = Citation { slot: :one_one, is_bare: each(false, true) }
  expect_agreement(cites, ordinances, loadable(drafts), permit_day)
}

test "a later edition changes nothing for a date before it" (
  cites: Citation,
  ordinances: List<Ordinance>,
  drafts: List<Reprint>,
  permit_day: Day,
) {
  all = loadable(drafts)
  expect assembled(cites, ordinances, all, permit_day)
    == assembled(cites, ordinances, all.filter(each => each.day <= permit_day), permit_day)
}

test "a number that changes hands three times agrees with the model, however they're grouped" {
  cites = Citation { slot: :one_one, is_bare: false }
  handovers: List<Order> = [
    :repeal(:one_one),
    :insert(:one_one, :trap, cites),
    :renumber(:one_one, :one_two),
    :renumber(:one_two, :one_one),
    :swap(:one_one, :ten),
    :append(:one_one, :vent),
  ]
  orders: List<Order> = [
    handovers[each(0..handovers.size)],
    handovers[each(0..handovers.size)],
    handovers[each(0..handovers.size)],
  ]
  cut = each(0..3)
  ordinances: List<Ordinance> = [
    Ordinance { day: 1, orders: orders[..cut] },
    Ordinance { day: 2, orders: orders[cut..] },
  ]
  expect_agreement(cites, ordinances, [], 2)
}

test "an item that was a section agrees with the model, whatever the next edition does with it" {
  cites = Citation { slot: :item, is_bare: false }
  orders: List<Order> = [
    :insert(:item, :trap, cites),
    :insert(:one_one, :trap, cites),
    :repeal(:item),
    :repeal(:one_one),
    :renumber(:one_one, :one_two),
    :renumber(:item, :two_one),
  ]
  ordinances = [1, 3, 4].map(day => Ordinance { day, orders: [orders[each(0..orders.size)]] })
  printed = Printed { slot: each(Slot.one_one, Slot.item, Slot.two), noun: :vent, cites }
  expect_agreement(cites, ordinances, [Reprint { day: 2, lines: [], sections: [printed] }], 4)
}

test "a readoption is refused just when the model has to mend it" (
  proposed: List<Ordinance>,
  days: List<Day>,
) {
  reprints = days.map(day => Reprint { day, lines: [], sections: [] })

  // A file can't hold an amendment with no changes.
  filled = proposed.first_items(6)
    .map(each => Ordinance { ..each, orders: each.orders + [Order.repeal(:two)] })
  sound = readoptable(filled, reprints)
  for index in 0..sound.size {
    for named in 0..=sound.size {
      var ordinances = copy sound
      ordinances[index].orders.push(:readopt(named))
      is_loaded = (amendments_for(ordinances, reprints).size == sound.size) catch _ { false }
      expect is_loaded == (readoptable(ordinances, reprints) == ordinances)
    }
  }
}

test "a readoption changes nothing for a date before it" (
  cites: Citation,
  ordinances: List<Ordinance>,
  drafts: List<Reprint>,
  permit_day: Day,
) {
  without = ordinances.map(each => Ordinance {
    ..each,
    orders: each.orders.filter(order => each.day <= permit_day or order is not :readopt(_)),
  })

  expect assembled(cites, ordinances, loadable(drafts), permit_day)
    == assembled(cites, without, loadable(drafts), permit_day)
}

test "sections that are inserted under three editions agree with the model" {
  cites = Citation { slot: :item, is_bare: false }
  orders: List<Order> = [
    :insert(:item, :trap, cites),
    :repeal(:item),
    :renumber(:item, :two_one),
    :amend(:item, :trap, :vent),
  ]
  chosen = List.filled_by(3, _ => orders[each(0..orders.size)])
  both: List<Order> = [:readopt(0), :readopt(1)]
  ordinances: List<Ordinance> = [
    Ordinance { day: 1, orders: [orders[0], chosen[0]] },
    Ordinance { day: 1, orders: chosen[1..] },
    Ordinance { day: 2, orders: each(both, both.reversed(), [Order.readopt(1)]) },
    Ordinance { day: 4, orders: each(both, [Order.readopt(2)]) },
  ]
  sections: List<Printed> = [Printed { slot: :one_one, noun: :pipe, cites }]
  expect_agreement(cites, ordinances, [2, 3].map(day => Reprint { day, lines: [], sections }), 4)
}

// Returns one of the lists of lines by which an edition can give the numbers to other sections.
fn shifting_lines(choice: Size) -> List<Order> {
  all: List<List<Order>> = [
    [],
    [:swap(:one, :two)],
    [:swap(:one_one, :ten)],
    [:repeal(:one)],
    [:repeal(:two), :renumber(:ten, :two)],
  ]
  all[choice % all.size]
}

// Few ordinances that are drawn freely get readopted, so here all of them may be, twice.
test "ordinances that are readopted after the numbers have shifted agree with the model" (
  orders: (List<Order>, List<Order>, List<Order>),
  shifts: (u8, u8),
) {
  cites = Citation { slot: :one_one, is_bare: false }
  both: List<Order> = [:readopt(0), :readopt(1)]
  ordinances: List<Ordinance> = [
    Ordinance { day: 1, orders: copy orders.0.first_items(4) },
    Ordinance { day: 1, orders: copy orders.1.first_items(4) },
    Ordinance {
      day: 2,
      orders: (copy orders.2.first_items(2)) + each(both, both.reversed(), [Order.readopt(1)]),
    },
    Ordinance { day: 4, orders: each(both, [Order.readopt(2)]) },
  ]
  sections = base_slots.map(slot => Printed { slot, noun: :pipe, cites })
  reprints: List<Reprint> = [
    Reprint { day: 2, lines: shifting_lines(shifts.0), sections },
    Reprint { day: 4, lines: shifting_lines(shifts.1), sections },
  ]
  expect_agreement(cites, ordinances, reprints, each(2, 4))
}
