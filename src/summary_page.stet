// Lists the changes that couldn't be made, and then the amendments in force. A change whose section
// doesn't exist has no other place to be reported.
import extra/tui { Style }
import ./flow { Page }
import ./problems
import ./rules { Rules }
import ./styles

pub fn lay_out(rules: Rules, columns: Size) -> Page {
  claim every problem in rules.problems {
    Page.add_text(text: problems.describe(rules, problem)) called
  }

  var page = Page {}
  if not rules.problems.is_empty() {
    page.add_text(
      "",
      "Changes that are in force but missing from the text",
      styles.heading,
      columns,
    )
    for problem in rules.problems {
      page.add_text("! ", problems.describe(rules, problem), styles.warning, columns)
      page.add_text("  ", problems.file_and_line(rules, problem), styles.muted, columns)
    }

    page.add_blank()
  }

  page.add_text("", "Amendments in force on {rules.date}", styles.heading, columns)
  steps = rules.local_steps()
  if steps.is_empty() { page.add_text("", "None.", Style {}, columns) }
  for step in reverse steps {
    amendment = rules.amendment(step)
    title = if amendment.title.is_empty() { "" } else { ": {amendment.title}" }
    page.add_text(
      "◆ ",
      "{amendment.name}, effective {amendment.effective}{title}",
      styles.credit,
      columns,
    )
    page.add_text("  ", amendment.summary, Style {}, columns)
  }

  page
}
