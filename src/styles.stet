// What each color means.
import extra/tui { Style }

pub const heading = Style { bold: true }
pub const muted = Style { dim: true }
pub const accent = Style { color: :cyan }
pub const local = Style { color: :yellow }                 // an amendment's words
pub const credit = Style { color: :yellow, italic: true }  // an amendment's name
pub const edition_credit = Style { italic: true }          // an edition's name

// These differ in more than color, for readers and terminals that can't tell red from green.
pub const added = Style { color: :green, underline: true }
pub const removed = Style { color: :red, strike: true }

pub const warning = Style { color: :red, bold: true }

// What she searched for, or the term whose definition she went to.
pub fn marked(style: Style) -> Style {
  Style { ..style, color: :white, background: :blue, bold: true }
}
