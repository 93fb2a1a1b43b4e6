// Compares what's drawn for each section, its history and the summary with the plain model.
import extra/tui { Run, Style }
import ./catalog { Catalog }
import ./history_page
import ./model { Binder, Citation, Day, Noun, Ordinance, Page, Reprint }
import ./model_inputs { assembled, loadable }
import ./readers { lines_of, page }
import ./section_page
import ./styles
import ./summary_page

// Nothing wraps at this width.
const columns = 100_000

const cites = Citation { slot: :one_one, is_bare: false }

fn words_in(runs: [Run], style: Style) -> List<Text> {
  runs.filter(run => run.style == style).flat_map(run => run.text.words().map(word => Text(word)))
}

// Returns the ordinances and later editions that a text names, in order.
fn names_in(text: Str) -> List<Text> {
  var names = List<Text>(), last = ""
  for word in text.words() {
    if last.ends_with("Ord.") { names.push("Ord. {word[..word.skip(0, digits)]}") }
    if word.starts_with("edition") { names.push("the {last} edition") }
    last = word
  }

  names
}

const digits = ascii_set("0123456789")

fn is_noun(word: Str) -> Bool { Noun.from_name(word) is not none }

// Each noun ends a paragraph, and the first has the citation before it.
fn expected_authors(binder: Binder, page: Page, at: Size) -> List<Text> {
  if page.nouns.size < 2 or page.authors.all(step => step == page.cited_at) { return [] }
  var steps: List<Size> = [page.authors[at]]
  if at == 0 and page.cited_at != steps[0] { steps.insert(0, page.cited_at) }
  steps.filter(step => step > binder.adopted_at).map(step => binder.names[step - 1])
}

fn expect_citation(row: Str, binder: Binder, page: Page) {
  written = page.cites.slot.number
  shown = row.cut(' ').1 else panic("a citation has two words")
  remark = if shown.cut(' ').1 is some(rest) and rest.starts_with("[") {
    rest[1..].cut(']').0
  } else {
    ""
  }

  match binder.meaning(page.cites, page.meant_at) {
    :not_a_reference => expect shown.starts_with("{written} ") and remark == ""
    :no_such_section => expect shown.starts_with("{written} ") and remark == "no such section"
    :page(id, number, is_repealed) => {
      changed_by = binder.pages[id].changed_by
      expect shown.starts_with("{number} ")
      expect number == written
        or remark.starts_with("renumbered from {written} by {names_in(remark)[0]}")
      expect number != written or not remark.contains("renumbered")
      expect remark.contains("repealed") == is_repealed
      expect not is_repealed or remark.ends_with("repealed by {changed_by[changed_by.size - 1]}")
      expect names_in(remark).all(name => changed_by.has(name))
    }
  }
}

test "a section names just the amendments that changed it, and colors their words" (
  ordinances: List<Ordinance>,
  drafts: List<Reprint>,
  permit_day: Day,
) {
  reprints = each([], loadable(drafts))
  catalog = Catalog(assembled(cites, ordinances, reprints, permit_day))
  binder = model.model(cites, ordinances, reprints, permit_day)
  for id, page in binder.pages {
    drawn = section_page.lay_out(catalog, id, columns)
    lines = lines_of(drawn)
    credited = lines.filter(line => line.starts_with("◆")).flat_map(line => names_in(line))
    expect lines[0] == page.number and Set.of(credited) == Set.of(page.credited)
    expect catalog.is_amended(id) == page.is_amended
    expect drawn.word_rows.size == if page.is_repealed { 0 } else { 2 + page.nouns.size }
    for at, noun in page.nouns {
      row = drawn.word_rows[2 + at]
      (_, some(after)) = lines[row].cut_text(noun.name) else panic("the noun isn't on its row")
      expect names_in(after) == expected_authors(binder, page, at)
      expect words_in(drawn.rows[row], styles.local).has(noun.name)
        == (page.authors[at] > binder.adopted_at)
      if at == 0 { expect_citation(lines[row], binder, page) }
    }
  }
}

// Returns the nouns of `these` that are left once each of `those` has canceled one.
fn surplus(these: [Noun], those: [Noun]) -> List<Text> {
  var left = copy these
  for noun in those {
    if left.find(noun) is some(at) { left.remove(at) }
  }

  left.map(noun => Text(noun.name)).sorted()
}

test "a history colors just what each change added and removed" (
  ordinances: List<Ordinance>,
  drafts: List<Reprint>,
  permit_day: Day,
) {
  reprints = each([], loadable(drafts))
  real = assembled(cites, ordinances, reprints, permit_day)
  for id, page in model.model(cites, ordinances, reprints, permit_day).pages {
    blocks = history_page.blocks(real, real.register.sections[id])
    expect blocks.flat_map(block => names_in(block.title)).reversed() == page.changed_by
    for at, was in page.drafts {
      now = page.drafts.get(at + 1) else page.draft()
      block = blocks[page.drafts.size - 1 - at]
      runs = history_page.lay_out([block], columns).rows.flatten()
      for (style, these, those) in [(styles.removed, was, now), (styles.added, now, was)] {
        marked = words_in(runs, style)
        expect marked.filter(word => is_noun(word)).sorted() == surplus(these.nouns, those.nouns)
        if block.title.starts_with("Replaced") or block.title.starts_with("Base text") { continue }

        // A citation is only marked along with its whole section.
        others = marked.filter(word => not is_noun(word))
        if these.number is none or these.number == those.number {
          expect others.is_empty()
        } else {
          expect others.first() == these.number
            and others.size == if those.number is none { 3 } else { 1 }
        }
      }
    }
  }
}

test "the summary reports each change that failed, and where it's written" (
  ordinances: List<Ordinance>,
  drafts: List<Reprint>,
  permit_day: Day,
) {
  reprints = each([], loadable(drafts))
  binder = model.model(cites, ordinances, reprints, permit_day)
  lines =
    lines_of(summary_page.lay_out(assembled(cites, ordinances, reprints, permit_day), columns))
  var reported = List<(Text, Text)>()
  for at, line in lines {
    if line.starts_with("!") { reported.push((names_in(line)[0], lines[at + 1].trim())) }
  }

  expect reported == binder.failures.map(((name, line)) => (name, ":{line}"))
  expect lines.filter(line => line.starts_with("◆")).flat_map(line => names_in(line))
    == binder.names[binder.adopted_at..].reversed()
}

test "a failed change is reported at each section that it concerns, and no other" (
  ordinances: List<Ordinance>,
  drafts: List<Reprint>,
  permit_day: Day,
) {
  reprints = each([], loadable(drafts))
  catalog = Catalog(assembled(cites, ordinances, reprints, permit_day))
  for id, page in model.model(cites, ordinances, reprints, permit_day).pages {
    reports =
      lines_of(section_page.lay_out(catalog, id, columns)).filter(line => line.starts_with("!"))
    expect reports.map(line => names_in(line)[0]) == page.reports
    expect catalog.has_problem(id) == not page.reports.is_empty()
  }
}
