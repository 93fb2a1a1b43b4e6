// A plain model of assembling the rules, which edits one list in place, as a clerk would. It notes
// who has each number as it goes, and never looks at a section's history. It uses none of the
// program's code, so that one slip can't change both.

// With so few numbers, words and days, changes often collide.
pub table Slot | number: Str | can_be_bare: Bool {
  one          | "11"        | false
  one_one      | "11.1"      | true
  one_two      | "11.2"      | true
  item         | "11.1(A)"   | true
  two          | "2"         | false
  two_one      | "2.1"       | false
  ten          | "110"       | false
}

// A bare citation has no "Section" before its number.
pub data Citation { slot: Slot, is_bare: Bool }

pub type Noun = pipe | trap | vent
pub type Day = Int where 1 <= it <= 4

pub type Order =
  | replace(Slot, Noun, cites: Citation)
  | insert(Slot, Noun, cites: Citation)
  | append(Slot, Noun)
  | amend(Slot, struck: Noun, added: Noun)
  | renumber(Slot, Slot)
  | swap(Slot, Slot)
  | repeal(Slot)
  | readopt(ordinance: Size)

pub data Ordinance { day: Day, orders: List<Order> }

// Where an order is written out.
pub data Source { ordinance: Size, line: Size }

// A later edition. Its `lines` are repeals and renumberings.
pub data Reprint { day: Day, lines: List<Order>, sections: List<Printed> }
pub data Printed { slot: Slot, noun: Noun, cites: Citation }

pub data Draft { number: Text?, nouns: List<Noun> }

pub data Page {
  number: Text,
  nouns: List<Noun>,
  authors: List<Size>,  // the step that wrote each noun
  cites: Citation,
  cited_at: Size = 0,
  meant_at: Size = 0,  // the step of the citation's own ordinance, even once that's readopted
  is_repealed: Bool = false,
  changed_by: List<Text> = [],
  drafts: List<Draft> = [],   // how it stood before each of those changes
  reports: List<Text> = [],   // the ordinances whose failed orders it reports
  printed_as: Text? = none,   // its number in the governing edition
  credited: List<Text> = [],  // the names under its heading
  is_amended: Bool = false,
  inserted_by: Source? = none,
}

// `holders` has the last page to have had each number, and `indexes` a copy of that from the base
// and from after each ordinance or edition.
pub data Binder {
  pages: List<Page>,
  holders: Map<Text, Size> = Map(),
  first_holders: Map<Text, Size> = Map(),
  indexes: List<Map<Text, Size>> = [],
  has_had_item: Bool = false,  // whether a page has been 11.1(A) under the governing edition
  failures: List<(Text, Size)> = [],
  lapsed_failures: List<(Text, Size)> = [],
  names: List<Text> = [],  // of the ordinances and later editions, in the order that they came
  adopted_at: Size = 0,
  first_found: Map<(Source, Slot), Size> = Map(),  // the page that each order is for
}

pub fn Page.draft(self) -> Draft {
  Draft { number: if @is_repealed { none } else { @number }, nouns: @nouns }
}

fn Page.note_change(edit self, name: Str) {
  @changed_by.push(name)
  @drafts.push(@draft())
  @credited.push(name)
  @is_amended = true
}

fn Binder.live(self, number: Str) -> Size? {
  @pages.find_where(page => page.number == number and not page.is_repealed)
}

fn is_under(number: Str, parent: Str) -> Bool {
  "{number}.".starts_with("{parent}.") or number.starts_with("{parent}(")
}

fn Binder.note_holders(edit self) {
  for at, page in @pages {
    if page.is_repealed { continue }
    @holders[page.number] = at
    if page.number == Slot.item.number { @has_had_item = true }
    if not @first_holders.has(page.number) { @first_holders[page.number] = at }
  }
}

// An earlier edition's 11.1(A) gives way to an 11.1 that's in force.
fn Binder.note_index(edit self) {
  var index = @holders
  if not @has_had_item and @live("11.1") is not none { _ = index.swap_remove(Slot.item.number) }
  @indexes.push(index)
}

// Where a reference leads, the number that it shows, and whether it says "repealed".
pub type Meaning = not_a_reference | no_such_section | page(Size, Text, Bool)

pub fn Binder.meaning(self, cites: Citation, step: Size) -> Meaning {
  if cites.is_bare and not cites.slot.can_be_bare { return :not_a_reference }
  if @look_up(cites.slot, @indexes[step]) is some(found) { return found }
  if cites.is_bare { return :not_a_reference }
  @look_up(cites.slot, @first_holders) else :no_such_section
}

fn Binder.look_up(self, slot: Slot, index: Map<Text, Size>) -> Meaning? {
  if index.get(slot.number) is some(at) {
    return :page(at, @pages[at].number, @pages[at].is_repealed)
  }

  if slot != :item { return none }
  at = try index.get("11.1")
  :page(at, "{@pages[at].number}(A)", @pages[at].is_repealed)
}

pub fn moves_of(order: Order) -> List<(Str, Str)> {
  match order {
    :renumber(from, to) => [(from.number, to.number)]
    :swap(first, second) => [(first.number, second.number), (second.number, first.number)]
    else => []
  }
}

fn slots_of(order: Order) -> List<Slot> {
  match order {
    :replace(slot, _, _) | :insert(slot, _, _) | :repeal(slot) => [slot]
    :append(slot, _) | :amend(slot, _, _) => [slot]
    :renumber(first, second) | :swap(first, second) => [first, second]
    :readopt(_) => []
  }
}

// Notes the pages that an order finds. Returns any that it's for whose number another page has.
fn Binder.displaced(edit self, order: Order, source: Source, in_doubt: [Slot]) -> List<Size> {
  sought: List<Slot> = match order {
    :insert(_, _, _) => []
    :renumber(from, _) => [from]
    else => slots_of(order)
  }

  var own_pages = List<Size>()
  for slot in sought {
    at = @live(slot.number) else continue
    if @first_found.get((source, slot)) is some(own) {
      if own != at { own_pages.push(own) }
    } else if not in_doubt.any(other => is_under(slot.number, other.number)) {
      @first_found[(source, slot)] = at
    }
  }

  own_pages
}

// Returns the pages after an order, or none if it can't be carried out.
pub fn Binder.carried_out(self, order: Order, name: Str, source: Source? = none) -> List<Page>? {
  var pages = @pages
  step = @indexes.size
  own_step = if source is some(own) and @names.find("Ord. {own.ordinance}") is some(at) {
    at + 1
  } else {
    step
  }

  number = slots_of(order)[0].number
  if order is :insert(_, noun, cites) {
    at = pages.find_where(page => page.inserted_by == source) else pages.size
    if at == pages.size {
      pages.push(Page {
        number,
        nouns: [],
        authors: [],
        cites,
        is_repealed: true,
        inserted_by: source,
      })
    }

    edit page = pages[at]
    page.note_change(name)
    (page.number, page.is_repealed) = (number, false)
    page.credited = [name]
    (page.nouns, page.authors, page.cites, page.cited_at) = ([noun], [step], cites, step)
    page.meant_at = own_step
  } else if order is :repeal(_) | :renumber(_, _) | :swap(_, _) {
    _ = try @live(number)
    for (from, _) in moves_of(order) { _ = try @live(from) }
    for edit page in pages {
      if page.is_repealed { continue }
      moves = moves_of(order).filter(((from, _)) => is_under(page.number, from))
      if moves.max_by(((from, _)) => from.size) is some((from, to)) {
        page.note_change(name)
        page.number = "{to}{page.number[from.size..]}"
      } else if order is :repeal(_) and is_under(page.number, number) {
        page.note_change(name)
        (page.is_repealed, page.nouns, page.authors) = (true, [], [])
      }
    }
  } else {
    edit page = pages[try @live(number)]
    page.note_change(name)
    if order is :replace(_, noun, cites) {
      (page.nouns, page.authors, page.cites, page.cited_at) = ([noun], [step], cites, step)
      page.meant_at = own_step
    } else if order is :append(_, noun) {
      page.nouns.push(noun)
      page.authors.push(step)
    } else if order is :amend(_, struck, added) {
      if page.nouns.count(noun => noun == struck) != 1 { return none }
      at = try page.nouns.find(struck)
      (page.nouns[at], page.authors[at]) = (added, step)
    }
  }

  in_force = pages.filter(page => not page.is_repealed).map(page => page.number)
  if Set.of(in_force).size == in_force.size { pages } else { none }
}

// Returns whether `pages` leave alone every page in force whose number is in doubt.
fn Binder.spares(self, in_doubt: [Slot], pages: [Page]) -> Bool {
  every at, page in @pages {
    page.is_repealed
      or page == pages[at]
      or not in_doubt.any(slot => is_under(page.number, slot.number))
  }
}

// Returns the pages that report an order that failed.
fn Binder.warned_of(self, order: Order) -> Set<Size> {
  var warned = Set<Size>()
  for slot in slots_of(order) {
    if @look_up(slot, @holders) is some(:page(at, _, _)) { warned.add(at) }
    if slot == :item and @live(slot.number) is none and @live("11.1") is some(at) { warned.add(at) }
    if order is not (:repeal(_) | :renumber(_, _) | :swap(_, _)) { continue }
    for at, page in @pages {
      if not page.is_repealed and is_under(page.number, slot.number) { warned.add(at) }
    }
  }

  warned
}

// Returns the governing edition as it's printed, with a repealed page for each that it doesn't
// have.
fn Binder.as_printed(self) -> Binder {
  Binder {
    pages: @pages.map(page => Page {
      ..page,
      number: page.printed_as else "",
      is_repealed: page.printed_as is none,
    }),
  }
}

fn Binder.adopt(edit self, reprint: Reprint) {
  (name, step) = ("the {reprint.day} edition", @indexes.size)
  var guide = @as_printed()
  for line in reprint.lines {
    guide.pages = guide.carried_out(line, name) else panic("it's loadable")
  }

  for edit page in @pages { page.printed_as = none }
  for printed in reprint.sections {
    (number, cites) = (printed.slot.number, printed.cites)
    at = guide.live(number) else @pages.size
    if at == @pages.size {
      @pages.push(Page { number, nouns: [], authors: [], cites, is_repealed: true })
    }

    edit page = @pages[at]
    page.note_change(name)
    page.credited = if page.number == number { [] } else { [name] }
    (page.number, page.printed_as, page.is_repealed) = (number, number, false)
    (page.nouns, page.authors, page.cites, page.cited_at) = ([printed.noun], [step], cites, step)
    page.meant_at = step
  }

  for edit page in @pages {
    if page.printed_as is none and not page.is_repealed {
      page.note_change(name)
      (page.is_repealed, page.nouns, page.authors) = (true, [], [])
    }

    if page.is_repealed { page.credited = copy page.changed_by.last_items(1) }
    (page.reports, page.is_amended) = ([], false)
  }

  @lapsed_failures.append(replace(edit @failures, []))
  @has_had_item = false
  @note_holders()
  @note_index()
  @names.push(name)
  @adopted_at = step
}

pub const base_slots: List<Slot> = [:one, :one_one, :two, :ten]

pub fn binder_of(
  slots: [Slot],
  cites: Citation = Citation { slot: :one, is_bare: false },
) -> Binder {
  Binder {
    pages: slots.map(slot => Page {
      number: slot.number,
      nouns: [:pipe],
      authors: [0],
      cites,
      printed_as: slot.number,
    }),
  }
}

// Returns an ordinance and all that it readopts, directly or through another.
fn lineage(ordinances: [Ordinance], index: Size) -> List<Size> {
  var found: List<Size> = [index]
  for order in ordinances[index].orders {
    if order is :readopt(other) { found.append(lineage(ordinances, other)) }
  }

  found
}

// Mends readoptions that would stop the program. One is given a lapsed ordinance if it has none,
// and is dropped if there's none or if it would readopt one twice. Any other stays as it is.
pub fn readoptable(drafts: [Ordinance], reprints: [Reprint]) -> List<Ordinance> {
  var mended = copy drafts, lapsed = List<Size>(), taken = List<Size>(), enacted = List<Size>()
  for today in 1..=4 {
    if reprints.any(each => each.day == today) { (lapsed, taken) = (enacted, []) }
    for index, draft in drafts {
      if draft.day != today { continue }
      enacted.push(index)
      mended[index].orders = []
      for order in draft.orders {
        :readopt(named) = order else {
          mended[index].orders.push(order)
          continue
        }

        if lapsed.is_empty() { continue }
        chosen = if lapsed.has(named) { named } else { lapsed[named % lapsed.size] }
        if lineage(mended, chosen).any(each => taken.has(each)) { continue }
        taken.append(lineage(mended, chosen))
        mended[index].orders.push(:readopt(chosen))
      }
    }
  }

  mended
}

// Returns the orders that an ordinance comes to, each with the line of its own that brings it in.
fn orders_of(ordinances: [Ordinance], index: Size) -> List<(Size, Source)> {
  var found = List<(Size, Source)>()
  for line, order in ordinances[index].orders {
    if order is :readopt(other) {
      for (_, source) in orders_of(ordinances, other) { found.push((line, source)) }
    } else {
      found.push((line, Source { ordinance: index, line }))
    }
  }

  found
}

pub fn model(
  base_cites: Citation,
  proposed: [Ordinance],
  reprints: [Reprint],
  permit_day: Day,
) -> Binder {
  ordinances = readoptable(proposed, reprints)
  var binder = binder_of(base_slots, base_cites)
  binder.note_holders()
  binder.note_index()
  for today in 1..=permit_day {
    if reprints.first_where(each => each.day == today) is some(reprint) { binder.adopt(reprint) }
    for index, ordinance in ordinances {
      if ordinance.day != today { continue }
      var in_doubt = List<Slot>()
      for (line, source) in orders_of(ordinances, index) {
        order = ordinances[source.ordinance].orders[source.line]
        is_held_up =
          slots_of(order).any(slot => in_doubt.any(other => is_under(slot.number, other.number)))
        displaced = binder.displaced(order, source, in_doubt)
        if not is_held_up
            and displaced.is_empty()
            and binder.carried_out(order, "Ord. {index}", source) is some(pages)
            and binder.spares(in_doubt, pages) {
          binder.pages = pages
          binder.note_holders()
        } else {
          binder.failures.push(("Ord. {index}", line))
          for at in binder.warned_of(order).union(Set.of(displaced)) {
            binder.pages[at].reports.push("Ord. {index}")
          }

          if order is :insert(_, _, _) | :renumber(_, _) | :swap(_, _) {
            in_doubt.extend(slots_of(order))
          }
        }
      }

      binder.note_index()
      binder.names.push("Ord. {index}")
    }
  }

  binder
}
