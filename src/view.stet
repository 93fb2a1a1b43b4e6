// What the screen shows, and what each key does.
import extra/term_ui as ui
import extra/tui { Run, Style }
import ./app { App, DateEntry }
import ./browser { Browser, Screen }
import ./catalog { Catalog }
import ./flow { Page }
import ./help_page
import ./history_page
import ./links
import ./reading_pane
import ./register { SectionId }
import ./rules { Rules }
import ./styles
import ./summary_page

// A narrower screen has no room for the contents beside the text.
const min_columns_for_sidebar = 70

// This runs again after every key, so the state changes only inside a handler.
pub fn show(edit app: App) {
  title_bar(app)
  if edit app.browser is some(browser) {
    ui.intercept_keys(_ => {
      browser.notice.clear()
      false
    })

    ui.with_size((columns, rows) => body(edit browser, columns, rows))
    footer(browser)
    if ui.is_pressed(:char('d')) { app.date_entry = DateEntry {} }
    if ui.is_pressed(:char('q')) { ui.quit() }
  }

  date_dialog(edit app)
}

// The date and the edition are cut short last, since everything below depends on them.
fn title_bar(app: App) {
  ui.row(gap: 2, padding: (1, 0), style: Style { reverse: true }, () => {
    if app.browser is some(browser) {
      whole_label("Permit date {browser.catalog.rules.date}")
      if browser.catalog.rules.governing.edition is some(edition) {
        whole_label("{edition} edition")
      }
    }

    ui.label(app.library.earliest.title, width: :fill)
    if app.browser is some(browser) { tally(browser.catalog.rules) }
  })
}

fn whole_label(text: Str) {
  ui.label(text, style: styles.heading, width: :fixed(tui.display_width(text)))
}

fn tally(rules: Rules) {
  if rules.problems.is_empty() {
    return ui.label("{rules.local_steps().size.with_noun("amendment", "amendments")} (a)")
  }

  ui.label(
    " {rules.problems.size.with_noun("change", "changes")} not made (a) ",
    style: styles.warning,
  )
}

fn body(edit browser: Browser, columns: Size, rows: Size) {
  sidebar = if columns < min_columns_for_sidebar { 0 } else { min(columns * 2 / 5, 42) }
  full_width = reading_pane.text_width(columns)
  ui.row(height: :fill, () => match browser.screen {
    :text => text_screen(edit browser, sidebar, columns - sidebar, rows)
    :search => search_screen(edit browser, sidebar, columns - sidebar, rows)
    :history(blocks) => {
      contents(browser, sidebar, rows)
      page = history_page.lay_out(blocks.value, reading_pane.text_width(columns - sidebar))
      page_screen(edit browser, page, 'h', rows)
    }
    :summary =>
      page_screen(edit browser, summary_page.lay_out(browser.catalog.rules, full_width), 'a', rows)
    :help => page_screen(edit browser, help_page.lay_out(full_width), '?', rows)
  })
}

fn text_screen(edit browser: Browser, sidebar: Size, columns: Size, rows: Size) {
  shown = reading_pane.spread(browser.catalog.value, browser.place, columns, rows)
  reading_pane.handle_keys(edit browser, shown)
  if ui.is_pressed(:char('h')) { browser.open_history() }
  if ui.is_pressed(:char('a')) { browser.open(:summary) }
  if ui.is_pressed(:char('?')) { browser.open(:help) }
  if ui.is_pressed(:char('/')) { browser.start_search() }
  if ui.is_pressed(:char('n')) { browser.step_result(1) }
  if ui.is_pressed(:char('N')) { browser.step_result(-1) }
  contents(browser, sidebar, rows)
  ui.canvas((edit frame) => shown.draw(edit frame))
}

// It closes with the key that opened it, or with any of those for going back.
fn page_screen(edit browser: Browser, take page: Page, opening_key: Char, rows: Size) {
  reading_pane.scrolled(page, edit browser.screen_scroll, rows)
  closing_keys: List<tui.Key> = [:char(opening_key), :escape, :backspace, :char('b')]
  if closing_keys.any(key => ui.is_pressed(key)) { browser.screen = :text }
}

// This only shows where she is. It has no keys of its own, so it keeps her section near the middle.
fn contents(browser: Browser, width: Size, rows: Size) {
  if width == 0 { return }
  ids = browser.catalog.contents
  first = (browser.position() - rows / 2).clamp(0, max(ids.size - rows, 0))
  ui.column(width: :fixed(width), padding: (1, 0), () => {
    for id in ids[first..].first_items(rows) {
      style = Style { reverse: id == browser.place.section }
      ui.row(style: style, () => section_label(browser.catalog.value, id))
    }
  })
}

// The results take the place of the contents, or on a narrow screen of the text.
fn search_screen(edit browser: Browser, sidebar: Size, columns: Size, rows: Size) {
  ui.column(width: if sidebar > 0 { :fixed(sidebar) } else { :fill }, padding: (1, 0), () => {
    var typed = copy browser.search.typed
    ui.row(() => {
      ui.label("/ ", style: styles.accent)
      if ui.text_input("query", edit typed, placeholder: "words or a section number") {
        browser.open_result()
      }
    })

    if typed != browser.search.typed { browser.search_for(typed) }
    results = browser.search.results
    count = if typed.is_blank() {
      ""
    } else {
      results.size.with_noun("section", "sections") + " found"
    }

    ui.label("  {count}", style: styles.muted)
    browser.search.selected = ui.list(
      "results",
      results.size,
      browser.search.selected,
      takes_focus: false,
      at => section_label(browser.catalog.value, results[at]),
    )
  })

  if ui.is_pressed(:escape) { browser.screen = :text }
  if sidebar > 0 and browser.search_result() is some(place) {
    shown = reading_pane.spread(browser.catalog.value, place, columns, rows)
    ui.canvas((edit frame) => shown.draw(edit frame))
  }
}

fn section_label(catalog: Catalog, id: SectionId) {
  section = catalog.section(id)
  number = section.current().number
  mark = if catalog.has_problem(id) {
    Run { text: "! ", style: styles.warning }
  } else {
    Run { text: if catalog.is_amended(id) { "◆ " } else { "  " }, style: styles.local }
  }

  is_subsection = number.find_in(ascii_set(".-(")) is not none
  indent = Run { text: if is_subsection { " " } else { "" } }
  caption = if section.is_repealed() {
    Run { text: "{number} (repealed)", style: styles.muted }
  } else {
    Run { text: catalog.caption(id), style: Style { bold: not is_subsection } }
  }

  ui.styled_text([mark, indent, caption], wraps: false, width: :fill)
}

fn footer(browser: Browser) {
  ui.separator()
  ui.column(height: :fixed(2), padding: (1, 0), () => ui.styled_text(status(browser)))
  key_line(keys_for(browser.screen))
}

fn status(browser: Browser) -> List<Run> {
  if browser.screen is :history(_) {
    return [
      Run { text: "History up to the permit date, newest first, with " },
      Run { text: "added", style: styles.added },
      Run { text: " and " },
      Run { text: "removed", style: styles.removed },
      Run { text: " words." },
    ]
  }

  if browser.screen is :text
      and browser.notice.is_empty()
      and browser.selected_link() is some(link) {
    return [Run { text: links.preview(browser.catalog.value, link) }]
  }

  [Run { text: browser.notice }]
}

fn keys_for(screen: Screen) -> List<(Str, Str)> {
  match screen {
    :text => [
      ("/", "search"),
      ("Tab", "link"),
      ("Enter", "follow"),
      ("b", "back"),
      ("h", "history"),
      ("d", "date"),
      ("?", "help"),
      ("q", "quit"),
    ]
    :history(_) | :summary | :help => [
      ("↑↓", "scroll"),
      ("Esc", "back to the text"),
      ("d", "date"),
      ("q", "quit"),
    ]
    :search => [("↑↓", "choose"), ("Enter", "read"), ("Esc", "cancel")]
  }
}

fn key_line(keys: [(Str, Str)]) {
  runs = keys.flat_map(((key, action)) => [
    Run { text: " {key}", style: styles.accent },
    Run { text: " {action} ", style: styles.muted },
  ])
  ui.styled_text(runs, wraps: false)
}

fn date_dialog(edit app: App) {
  if app.date_entry is none { return }
  ui.dialog("date", "Permit date", () => {
    edit entry = app.date_entry else return
    ui.text("On what date was the permit issued?")
    is_entered = ui.text_input("typed date", edit entry.typed, placeholder: "YYYY-MM-DD")
    ui.text(entry.complaint, style: styles.warning)
    key_line([
      ("Enter", "show the rules"),
      ("Esc", if app.browser is none { "quit" } else { "cancel" }),
    ])
    if is_entered { app.enter_date(entry.typed) }
    if ui.is_pressed(:escape) {
      if app.browser is none { ui.quit() } else { app.date_entry = none }
    }
  })
}
