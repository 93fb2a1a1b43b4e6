// Lays out a section for reading, with the name of every amendment in force that has changed it.
import extra/tui { Run, Style }
import ./catalog { Catalog }
import ./flow { Page, Piece }
import ./glossary
import ./links { Link }
import ./problems
import ./references { Reference }
import ./register { Cause, Section, SectionId }
import ./rules { Rules }
import ./styles
import ./words { Step, Word }

// `selected_link` is a position among the section's links, and `marked` has words to highlight.
pub data Emphasis { selected_link: Size? = none, marked: List<Size> = [] }

pub fn lay_out(
  catalog: Catalog,
  id: SectionId,
  columns: Size,
  emphasis: Emphasis = Emphasis {},
) -> Page {
  claim every line in credits(catalog.rules, catalog.section(id)) {
    Page.add_text(text: line.0) called
  }

  rules = catalog.rules
  section = catalog.section(id)
  var page = Page {}
  page.add_text("", catalog.caption(id), styles.heading, columns)
  for (text, style) in credits(rules, section) { page.add_text("◆ ", text, style, columns) }
  for problem in rules.problems {
    if problem.sections.has(id) {
      page.add_text("! ", problems.describe(rules, problem), styles.warning, columns)
    }
  }

  passage = catalog.passage(id)
  var pieces = passage.map(word => plain_piece(rules, word))
  for definition in glossary.definitions_in(id, passage) {
    for at in definition.start..definition.term_end { pieces[at].runs[0].style.bold = true }
  }

  for at, link in links.in_section(catalog, id) {
    draw_link(edit pieces[link.start..link.end], link, emphasis.selected_link == at, rules)
  }

  for at in emphasis.marked {
    pieces[at].runs[0].style = styles.marked(pieces[at].runs[0].style)
  }

  credit_paragraphs(edit pieces, passage, rules)
  page.add_pieces(pieces, columns)
  page
}

// Says that the lines under a heading have to name whatever made the section's version `at`.
spec fn needs_credit(rules: Rules, section: Section, at: Int) -> Bool {
  section.versions.get(at) is some(version)
    and (version.step > rules.adopted_at
      or version.cause == :repealed and at == section.versions.size - 1)
}

// Returns the lines that go under a section's heading.
fn credits(rules: Rules, section: Section) -> List<(Text, Style)> {
  claim every at, version in section.versions {
    is_new_number = at > 0 and version.number != section.versions[at - 1].number
    if needs_credit(rules, section, at) or version.step == rules.adopted_at and is_new_number {
      any line in result { rules.is_named_in(line.0, version.step) }
    }
  }

  var lines = change_credits(rules, section)
  for at, version in section.versions {
    if version.step == rules.adopted_at and section.is_renumbered_at(at) {
      lines.insert(
        0,
        (credit_line(:renumbered, [attribution(rules, section, at)]), styles.edition_credit),
      )
    }
  }

  lines
}

// Returns a line for each kind of change that the amendments in force have made. A repeal has one
// for as long as it stands, whatever made it.
fn change_credits(rules: Rules, section: Section) -> List<(Text, Style)> {
  claim every at, version in section.versions {
    not needs_credit(rules, section, at)
      or any line in result { rules.is_named_in(line.0, version.step) }
  }

  var by_cause = Map<Cause, List<Text>>()
  for at, version in section.versions {
    invariant every each, done in section.versions[..at] {
      not needs_credit(rules, section, each)
        or by_cause.get(done.cause) is some(sources)
          and any source in sources { rules.is_named_in(source, done.step) }
    }

    is_standing_repeal = section.is_repealed() and at == section.versions.size - 1
    if not rules.is_local(version.step) and not is_standing_repeal { continue }
    by_cause.get_or_insert(version.cause, []).push(attribution(rules, section, at))
  }

  by_cause.map(
    (cause, sources) => (
      credit_line(cause, sources),
      if cause == :repealed { styles.warning } else { styles.credit },
    )
  )
}

// As in " from 305.5 by Ord. 19-4, effective 2019-07-01".
fn attribution(rules: Rules, section: Section, at: Size) -> Text {
  claim rules.is_named_in(result, section.versions[at].step)

  version = section.versions[at]
  is_moved = section.is_renumbered_at(at) and version.cause != :inserted
  former = if is_moved { " from {section.versions[at - 1].number}" } else { "" }
  "{former} by {rules.name_and_date(version.step)}"
}

fn credit_line(cause: Cause, sources: [Text]) -> Text {
  claim every name: Text {
    if any source in sources { source.contains(name) } { result.contains(name) }
  }

  var distinct = copy sources
  distinct.dedup()
  cause.label + distinct.join(";")
}

fn plain_piece(rules: Rules, word: Word) -> Piece {
  claim result.runs[0].text == word.text
    and (result.runs[0].style == styles.local) == (word.written_at > rules.adopted_at)

  style = if rules.is_local(word.written_at) { styles.local } else { Style {} }
  Piece { gap: word.gap, runs: [Run { text: word.text, style }] }
}

fn draw_link(edit pieces: [Piece], link: Link, is_selected: Bool, rules: Rules) {
  for edit piece in pieces {
    piece.runs[0].style.underline = true
    piece.runs[0].style.reverse = is_selected
  }

  if link.destination is :reference(reference) { draw_reference(edit pieces, reference, rules) }
}

// Shows the target's current number, and then what has happened to it. `pieces` are its words.
fn draw_reference(edit pieces: [Piece], reference: Reference, rules: Rules) {
  require pieces.size > 0
  claim every at, piece in pieces {
    piece.runs[0].text == match reference.shown_number() {
      some(number) => if at + 1 == pieces.size { number } else { "" }
      none => (old pieces)[at].runs[0].text
    }
  }

  claim if links.remark(rules, reference.cited.number, reference.target) is some(remark) {
    runs = pieces[pieces.size - 1].runs
    runs[runs.size - 1].text == " [" + remark + "]"
  }

  is_live = reference.target is some(found) and found.repealed_at is none
  number = reference.shown_number()
  for at in 0..pieces.size {
    invariant every each, piece in pieces {
      piece.runs[0].text
        == if each < at and number is not none { "" } else { (old pieces)[each].runs[0].text }
    }

    edit run = pieces[at].runs[0]
    run.style.color = if is_live { styles.accent.color } else { styles.warning.color }
    if number is not none { run.text = "" }
  }

  edit last = pieces[pieces.size - 1]
  if number is some(text) { last.runs[0].text = text }
  if links.remark(rules, reference.cited.number, reference.target) is some(remark) {
    last.runs.push(Run {
      text: " [{remark}]",
      style: if is_live { styles.credit } else { styles.warning },
    })
  }
}

// Where paragraphs could have different authors, each ends with the amendments that wrote its
// words.
fn credit_paragraphs(edit pieces: List<Piece>, passage: [Word], rules: Rules) {
  paragraphs = words.paragraphs(passage.map(word => word.gap))
  if paragraphs.size < 2 or passage.all(word => word.written_at == passage[0].written_at) { return }
  for (start, end) in paragraphs {
    listed = authors(rules, passage[start..end]) else continue
    pieces[end - 1].runs.push(Run { text: " [{listed}]", style: styles.credit })
  }
}

// Lists the amendments that wrote some words of this paragraph, if any did.
fn authors(rules: Rules, paragraph: [Word]) -> Text? {
  claim (result is none) == every word in paragraph { word.written_at <= rules.adopted_at }
  claim every word in paragraph {
    word.written_at <= rules.adopted_at
      or result is some(listed) and rules.is_named_in(listed, word.written_at)
  }

  var steps: List<Step> =
    paragraph.map(word => word.written_at).filter(step => rules.is_local(step))
  steps.sort()
  steps.dedup()
  if steps.is_empty() { return none }
  rules.names(steps, "; ")
}
