// Lays out a section for reading, with the name of every amendment that has changed it.
import extra/tui { Run, Style }
import ./catalog { Catalog }
import ./edition { Edition }
import ./flow { Page, Piece }
import ./problems
import ./register { Section, SectionId }
import ./styles
import ./words { Step, Word }

pub fn lay_out(catalog: Catalog, id: SectionId, columns: Size) -> Page {
  edition = catalog.edition
  section = catalog.section(id)
  var page = Page {}
  page.add_text("", catalog.caption(id), styles.heading, columns)
  for (text, style) in credits(edition, section) { page.add_text("◆ ", text, style, columns) }
  for problem in edition.problems {
    if problem.sections.has(id) {
      page.add_text("! ", problems.describe(edition, problem), styles.warning, columns)
    }
  }

  passage = section.current().words.value
  var pieces = passage.map(word => plain_piece(word))
  credit_paragraphs(edit pieces, passage, edition)
  page.add_pieces(pieces, columns)
  page
}

// Returns a line for each kind of change that the section has been through.
fn credits(edition: Edition, section: Section) -> List<(Text, Style)> {
  var by_cause = Map<register.Cause, List<Text>>()
  for at, version in section.versions {
    if version.step == 0 { continue }
    former = if version.cause == :renumbered {
      " from {section.versions[at - 1].number}"
    } else {
      ""
    }

    by_cause.get_or_insert(version.cause, []).push("{former} by {edition.source(version.step)}")
  }

  by_cause.map((cause, sources) => {
    var distinct = copy sources
    distinct.dedup()
    (
      cause.label + distinct.join(";"),
      if cause == :repealed { styles.warning } else { styles.credit },
    )
  })
}

fn plain_piece(word: Word) -> Piece {
  style = if word.written_at > 0 { styles.local } else { Style {} }
  Piece { gap: word.gap, runs: [Run { text: word.text, style }] }
}

// Where paragraphs could have different authors, each ends with the amendments that wrote its
// words.
fn credit_paragraphs(edit pieces: List<Piece>, passage: [Word], edition: Edition) {
  paragraphs = words.paragraphs(passage)
  if paragraphs.size < 2 or passage.all(word => word.written_at == passage[0].written_at) { return }
  for (start, end) in paragraphs {
    var steps: List<Step> =
      passage[start..end].map(word => word.written_at).filter(step => step > 0)
    steps.sort()
    steps.dedup()
    if steps.is_empty() { continue }
    names = steps.map(step => edition.name(step)).join("; ")
    pieces[end - 1].runs.push(Run { text: " [{names}]", style: styles.credit })
  }
}
