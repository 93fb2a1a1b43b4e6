// Explains the keys and the colors.
import extra/tui { Style }
import ./flow { Page }
import ./styles

const keys: List<(Text, Text)> = [
  ("↑ ↓", "Read on, by a section or through a long one. So do k and j"),
  ("← →", "Go to the previous or next section"),
  ("PgUp PgDn", "Turn the page. Space turns forward too"),
  ("Home End", "Go to the start or the end of the book"),
  ("/", "Search by words or by a section number, even a former one"),
  ("n N", "Go to the next or previous search result"),
  ("Tab", "Choose a reference or a defined term. Shift-Tab goes backward"),
  ("Enter", "Follow it"),
  ("b", "Go back. So does Backspace"),
  ("h", "Open the section's history"),
  ("a", "List the amendments in force, and changes that couldn't be made"),
  ("d", "Enter another permit date"),
  ("q", "Quit"),
]

const legend: List<(Text, Style)> = [
  ("Words that an amendment wrote", styles.local),
  ("A defined term", Style { underline: true }),
  ("A reference", Style { ..styles.accent, underline: true }),
  ("◆ A section that has been amended", styles.credit),
  ("! A section with a change that couldn't be made", styles.warning),
]

pub fn lay_out(columns: Size) -> Page {
  var page = Page {}
  page.add_text("", "Keys", styles.heading, columns)
  for (key, action) in keys { page.add_text(key.pad_end(11), action, Style {}, columns) }
  page.add_blank()
  page.add_text("", "Colors", styles.heading, columns)
  for (meaning, style) in legend { page.add_text("", meaning, style, columns) }
  page
}
