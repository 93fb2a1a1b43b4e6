// Lays out a section's history, with added and removed words in color.
import extra/tui { Run, Style }
import ./flow { Page, Piece }
import ./history { Entry, Token }
import ./register { Section }
import ./rules { Rules }
import ./styles
import ./words

// One version, ready to be wrapped. Comparing long sections is too slow to do for each frame.
pub data Block { title: Text, pieces: List<Piece> }

pub fn blocks(rules: Rules, section: Section) -> List<Block> {
  history.entries(rules, section).map(entry => {
    var pieces = entry.caption.map(token => piece(token, styles.heading))
    pieces.append(body(entry))
    Block { title: title(rules, entry), pieces }
  })
}

fn title(rules: Rules, entry: Entry) -> Text {
  claim rules.is_named_in(result, entry.step)

  if entry.cause == :printed {
    return "{entry.cause.label} of {rules.name_and_date(entry.step)}"
  }

  subject = if rules.laws[entry.step] is :amendment(amendment) { amendment.title } else { "" }
  "{entry.cause.label} by {rules.name_and_date(entry.step)}"
    + if subject.is_empty() { "" } else { ": {subject}" }
}

// Paragraphs that were left alone are folded, so that a small change isn't lost among them.
fn body(entry: Entry) -> List<Piece> {
  var pieces = List<Piece>(), is_folding = false
  for (start, end) in words.paragraphs(entry.body.map(token => token.gap)) {
    paragraph = entry.body[start..end]
    is_folded = entry.step > 0 and paragraph.all(token => token.fate == :kept)
    if not is_folded {
      pieces.append(paragraph.map(token => piece(token, Style {})))
    } else if not is_folding {
      pieces.push(Piece {
        gap: words.new_paragraph,
        runs: [Run { text: "(unchanged text)", style: styles.muted }],
      })
    }

    is_folding = is_folded
  }

  // The text begins right below its caption.
  if not pieces.is_empty() { pieces[0].gap.line_breaks = 1 }
  pieces
}

fn piece(token: Token, usual: Style) -> Piece {
  style = match token.fate {
    :kept => usual
    :removed => styles.removed
    :added => styles.added
  }

  var runs: List<Run> = [Run { text: token.text, style }]
  if token.remark is some(remark) { runs.push(Run { text: " [{remark}]", style: styles.muted }) }
  Piece { gap: token.gap, runs }
}

pub fn lay_out(versions: [Block], columns: Size) -> Page {
  var page = Page {}
  for at, block in versions {
    if at > 0 { page.add_blank() }
    page.add_text("◆ ", block.title, styles.credit, columns)
    page.add_pieces(block.pieces, columns)
  }

  page
}
