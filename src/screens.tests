// Runs the view on the plumbing sample, with no terminal.
import extra/term_ui as ui
import extra/tui { Frame }
import ./amendments
import ./app { App }
import ./laws { Law }
import ./library { Library }
import ./readoption
import ./rulebook
import ./view

pub const up = "\x1b[A"
pub const down = "\x1b[B"
pub const right = "\x1b[C"
pub const end = "\x1b[F"
pub const escape = "\x1b"

const base: Str = embed "../samples/plumbing/base.txt"
const next_edition: Str = embed "../samples/plumbing/2024.txt"
const amendment_files = embed "../samples/plumbing/amendments/"

pub fn sample() -> Library {
  (first, second) = (rulebook.parse(base), rulebook.parse(next_edition))
  drafts = amendment_files.flat_map(((name, bytes)) => amendments.parse(bytes.utf8_lossy(), name))
  found = readoption.spell_out(drafts, [first.effective, second.effective])
  Library {
    earliest: Frozen.of(first),
    later: found.map(each => Law.amendment(each)) + [Law.edition(Frozen.of(second))],
  }
}

pub data Desk { app: App, session: ui.Session }

pub fn Desk.new(take library: Library, size: (Int, Int) = (120, 30)) -> Desk {
  Desk { app: App(library), session: ui.Session.new(size) }
}

// Returns the program once this permit date has been entered.
pub fn desk_on(date: Str, take library: Library = sample(), size: (Int, Int) = (120, 30)) -> Desk {
  var desk = Desk(library, size)
  _ = desk.press("{date}\r")
  desk
}

pub fn Desk.frame(edit self) -> Frame {
  @session.render((edit provider) => with ui.View = edit provider { view.show(edit @app) })
}

// Types the keys, and returns the text on the screen.
pub fn Desk.press(edit self, keys: Str) -> Text {
  @session.send_keys(keys, uses_alt: false)
  @frame().text()
}

// Returns the rows that are marked as the current section's, joined by spaces.
pub fn Desk.read(edit self, keys: Str) -> Text {
  @press(keys).lines().filter_map(line => line.cut_text("▌").1).map(row => row.trim()).join(" ")
}

// Returns the pieces of text on the screen that have this style.
pub fn Desk.styled(edit self, style: tui.Style) -> List<Text> {
  @frame().runs().flat_map(row => row.filter(run => run.style == style).map(run => run.text))
}
