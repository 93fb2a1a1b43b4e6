// The text itself. The current section is at the top, and the book runs on below it.
import extra/term_ui as ui
import extra/tui { Frame }
import ./browser { Browser, Place }
import ./catalog { Catalog }
import ./flow { Page }
import ./section_page { Emphasis }
import ./styles

// Longer lines are tiring to read.
const max_text_columns = 100
const margin = 2

// What the pane shows: `pages[0]` from its row `top`, and then as many more as fit.
pub data Spread { pages: List<Page>, top: Size, height: Size }

pub fn text_width(columns: Size) -> Size { (columns - margin - 1).clamp(1, max_text_columns) }

pub fn spread(catalog: Catalog, place: Place, columns: Size, height: Size) -> Spread {
  width = text_width(columns)
  emphasis = Emphasis { selected_link: place.selected_link, marked: place.marked }
  first = section_page.lay_out(catalog, place.section, width, emphasis)
  top = first.top(place.scroll, place.focus, height)
  var used = first.rows.size - top + 1, pages: List<Page> = [first]
  for id in catalog.contents[catalog.position(place.section) + 1..] {
    if used >= height { break }
    page = section_page.lay_out(catalog, id, width)
    used += page.rows.size + 1
    pages.push(page)
  }

  Spread { pages, top, height }
}

// Returns how many rows of the current section are out of sight below.
pub fn Spread.rows_below(self) -> Size { max(@pages[0].rows.size - @top - @height, 0) }

pub fn Spread.draw(self, edit frame: Frame) {
  var row = -@top
  for at, page in @pages {
    for runs in page.rows {
      if at == 0 { frame.put(0, row, "▌", styles.accent) }
      frame.put_row(margin, row, runs)
      row += 1
    }

    row += 1
  }

  if @top > 0 { frame.put(0, 0, "↑", styles.accent) }
  if @rows_below() > 0 { frame.put(0, @height - 1, "↓", styles.accent) }
}

// A long section scrolls to its end before a key moves on to the next, so no text is skipped.
pub fn handle_keys(edit browser: Browser, shown: Spread) {
  page_rows = max(shown.height - 1, 1)
  if ui.is_pressed(:down) or ui.is_pressed(:char('j')) { go_down(edit browser, shown, 1, 1) }
  if ui.is_pressed(:up) or ui.is_pressed(:char('k')) { go_up(edit browser, shown, 1, 1) }
  if ui.is_pressed(:page_down) or ui.is_pressed(:char(' ')) {
    go_down(edit browser, shown, page_rows, max(shown.pages.size - 1, 1))
  }

  if ui.is_pressed(:page_up) {
    go_up(edit browser, shown, page_rows, max(shown.height / 5, 1))
  }

  if ui.is_pressed(:tab) { select_link(edit browser, shown, 1) }
  if ui.is_pressed(:tab, mods: :shift) { select_link(edit browser, shown, -1) }
  if ui.is_pressed(:enter) { browser.follow_link() }
  if ui.is_pressed(:backspace) or ui.is_pressed(:char('b')) { browser.go_back() }
  if ui.is_pressed(:right) { browser.step(1) }
  if ui.is_pressed(:left) { browser.step(-1) }
  if ui.is_pressed(:home) { browser.step(-browser.catalog.contents.size) }
  if ui.is_pressed(:end) { browser.step(browser.catalog.contents.size) }
}

// Shows a page by itself, and scrolls it.
pub fn scrolled(take page: Page, edit scroll: Size, height: Size) {
  top = page.top(scroll, none, height)
  page_rows = max(height - 1, 1)
  if ui.is_pressed(:down) or ui.is_pressed(:char('j')) { scroll = top + 1 }
  if ui.is_pressed(:up) or ui.is_pressed(:char('k')) { scroll = max(top - 1, 0) }
  if ui.is_pressed(:page_down) or ui.is_pressed(:char(' ')) { scroll = top + page_rows }
  if ui.is_pressed(:page_up) { scroll = max(top - page_rows, 0) }
  if ui.is_pressed(:home) { scroll = 0 }
  if ui.is_pressed(:end) { scroll = page.rows.size }
  shown = Spread { pages: [page], top, height }
  ui.canvas((edit frame) => shown.draw(edit frame))
}

fn select_link(edit browser: Browser, shown: Spread, count: Int) {
  browser.place.scroll = shown.top
  browser.select_link(count, shown.pages[0].word_rows.partition_point(row => row < shown.top))
}

fn go_down(edit browser: Browser, shown: Spread, rows: Size, sections: Size) {
  if shown.rows_below() == 0 { return browser.step(sections) }
  browser.scroll_to(shown.top + rows)
}

fn go_up(edit browser: Browser, shown: Spread, rows: Size, sections: Size) {
  if shown.top == 0 { return browser.step(-sections) }
  browser.scroll_to(max(shown.top - rows, 0))
}
