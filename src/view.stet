// What the screen shows, and what each key does.
import extra/term_ui as ui
import extra/tui { Run, Style }
import ./app { App, DateEntry }
import ./browser { Browser }
import ./catalog { Catalog }
import ./links
import ./reading_pane
import ./register { SectionId }
import ./styles

// A narrower screen has no room for the contents beside the text.
const min_columns_for_sidebar = 70

// This runs again after every key, so the state changes only inside a handler.
pub fn show(edit app: App) {
  title_bar(app)
  if edit app.browser is some(browser) {
    ui.intercept_keys(_ => {
      browser.notice.clear()
      false
    })

    ui.with_size((columns, rows) => body(edit browser, columns, rows))
    footer(browser)
    if ui.is_pressed(:char('d')) { app.date_entry = DateEntry {} }
    if ui.is_pressed(:char('q')) { ui.quit() }
  }

  date_dialog(edit app)
}

// The date is never cut short, since everything below depends on it.
fn title_bar(app: App) {
  ui.row(gap: 2, padding: (1, 0), style: Style { reverse: true }, () => {
    if app.browser is some(browser) {
      date = "Permit date {browser.catalog.edition.date}"
      ui.label(date, style: styles.heading, width: :fixed(date.size))
    }

    ui.label(app.library.rulebook.title, width: :fill)
    if app.browser is some(browser) {
      ui.label(browser.catalog.edition.amendments.size.with_noun("amendment", "amendments"))
    }
  })
}

fn body(edit browser: Browser, columns: Size, rows: Size) {
  sidebar = if columns < min_columns_for_sidebar { 0 } else { min(columns * 2 / 5, 42) }
  ui.row(height: :fill, () => match browser.screen {
    :text => text_screen(edit browser, sidebar, columns - sidebar, rows)
    :search => search_screen(edit browser, sidebar, columns - sidebar, rows)
  })
}

fn text_screen(edit browser: Browser, sidebar: Size, columns: Size, rows: Size) {
  shown = reading_pane.spread(browser.catalog.value, browser.place, columns, rows)
  reading_pane.handle_keys(edit browser, shown)
  if ui.is_pressed(:char('/')) { browser.start_search() }
  if ui.is_pressed(:char('n')) { browser.step_result(1) }
  if ui.is_pressed(:char('N')) { browser.step_result(-1) }
  contents(browser, sidebar)
  ui.canvas((edit frame) => shown.draw(edit frame))
}

// This only shows where she is. The keys that move are taken before the list sees them.
fn contents(browser: Browser, width: Size) {
  if width == 0 { return }
  ui.column(width: :fixed(width), padding: (1, 0), () => {
    _ = section_list(
      "contents",
      browser.catalog.value,
      browser.catalog.contents,
      browser.position(),
    )
  })
}

// The results take the place of the contents, or on a narrow screen of the text.
fn search_screen(edit browser: Browser, sidebar: Size, columns: Size, rows: Size) {
  ui.column(width: if sidebar > 0 { :fixed(sidebar) } else { :fill }, padding: (1, 0), () => {
    var typed = copy browser.search.typed
    ui.row(() => {
      ui.label("/ ", style: styles.accent)
      if ui.text_input("query", edit typed, placeholder: "words or a section number") {
        browser.open_result()
      }
    })

    if typed != browser.search.typed { browser.search_for(typed) }
    results = browser.search.results
    count = if typed.is_blank() {
      ""
    } else {
      results.size.with_noun("section", "sections") + " found"
    }

    ui.label("  {count}", style: styles.muted)
    browser.search.selected =
      section_list("results", browser.catalog.value, results, browser.search.selected)
  })

  if ui.is_pressed(:escape) { browser.screen = :text }
  if sidebar > 0 and browser.search_result() is some(place) {
    shown = reading_pane.spread(browser.catalog.value, place, columns, rows)
    ui.canvas((edit frame) => shown.draw(edit frame))
  }
}

fn section_list(name: Str, catalog: Catalog, ids: [SectionId], selected: Size) -> Size {
  ui.list(name, ids.size, selected, takes_focus: false, at => {
    id = ids[at]
    section = catalog.section(id)
    mark = if catalog.has_problem(id) {
      Run { text: "! ", style: styles.warning }
    } else {
      Run { text: if catalog.is_amended(id) { "◆ " } else { "  " }, style: styles.local }
    }

    is_subsection = section.current().number.find_in(ascii_set(".-(")) is not none
    caption = if section.is_repealed() {
      Run { text: "{section.current().number} (repealed)", style: styles.muted }
    } else {
      Run { text: catalog.caption(id), style: Style { bold: not is_subsection } }
    }

    ui.styled_text(
      [mark, Run { text: if is_subsection { " " } else { "" } }, caption],
      wraps: false,
    )
  })
}

fn footer(browser: Browser) {
  ui.separator()
  ui.column(height: :fixed(2), padding: (1, 0), () => {
    if browser.screen == :text
        and browser.notice.is_empty()
        and browser.selected_link() is some(link) {
      ui.text(links.preview(browser.catalog.value, link))
    } else {
      ui.text(browser.notice)
    }
  })

  match browser.screen {
    :text => key_line([
      ("/", "search"),
      ("Tab", "link"),
      ("Enter", "follow"),
      ("b", "back"),
      ("d", "date"),
      ("q", "quit"),
    ])
    :search => key_line([("↑↓", "choose"), ("Enter", "read"), ("Esc", "cancel")])
  }
}

fn key_line(keys: [(Str, Str)]) {
  runs = keys.flat_map(((key, action)) => [
    Run { text: " {key}", style: styles.accent },
    Run { text: " {action} ", style: styles.muted },
  ])
  ui.styled_text(runs, wraps: false)
}

fn date_dialog(edit app: App) {
  if app.date_entry is none { return }
  ui.dialog("date", "Permit date", () => {
    edit entry = app.date_entry else return
    ui.text("On what date was the permit issued?")
    is_entered = ui.text_input("typed date", edit entry.typed, placeholder: "YYYY-MM-DD")
    ui.text(entry.complaint, style: styles.warning)
    key_line([
      ("Enter", "show the rules"),
      ("Esc", if app.browser is none { "quit" } else { "cancel" }),
    ])
    if is_entered { app.enter_date(entry.typed) }
    if ui.is_pressed(:escape) {
      if app.browser is none { ui.quit() } else { app.date_entry = none }
    }
  })
}
