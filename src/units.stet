// Tells whether a number has a unit of measure, and so can't be a section's.
import ./breaks
import ./fractions
import ./words { Word }

// These match in any case, and with a final s.
const names: Set<Text> = Set.of(
  """
    % ° º ′ \u{2033} percent pct degree deg times dollar cent
    inch inches foot feet ft yard yd mile mil meter metre millimeter millimetre centimeter
    centimetre kilometer kilometre micron mm cm km m square sq cubic cu linear lineal acre
    in2 in3 ft2 ft3 mm2 mm3 cm2 cm3 m2 m3
    gallon gal quart pint liter litre milliliter ml gpm gpf gph gpd lpm lpf cfm cfh fps mph ppm
    dfu wsfu pound lb lbf ounce oz ton gram kilogram kg mg newton kn
    psi psig psia psf pa kpa mpa pascal kilopascal bar mbar btu btuh joule kj mj cal
    volt kilovolt kv mv vac vdc ampere amp milliampere milliamp ma ka ah
    watt kilowatt megawatt kw mw wh kwh va kva mva kvar kilovar horsepower hp
    ohm megohm Ω Ω kΩ hertz hz khz mhz awg kcmil mcm cmil lumen lux footcandle db dba rpm
    second sec millisecond ms minute min hour hr day week month year
    """.lower_ascii()
    .words()
    .map(name => Text(name))
)

// These only match in this case, or "a" would be amperes.
const symbols: List<Text> = ["A", "V", "W", "C", "F", "K", "L", "N", "J", "g", "h", "s"]

// Returns whether the word at `at` is followed by a unit, as in "12 feet", "12-inch-thick" and
// "12–18 feet", or comes after a dollar sign.
pub fn is_measurement(passage: [Word], at: Size) -> Bool {
  if passage[..at].last()?.text == "$" { return true }
  last = if begins_range(passage[at..]) { at + 2 } else { at }
  end = last + (fractions.mixed_number_size(passage[last..]) else 1)
  is_hyphenated = passage.get(end)?.text == "-"
  unit_at = if is_hyphenated { end + 1 } else { end }
  unit = passage.get(unit_at) else return false
  if breaks.cuts_off_unit(passage, unit_at) { return false }
  match unit.text.cut('-').0 {
    "\"" | "”" => is_prime(passage, unit_at, ["\"", "“", "”"])
    "'" | "’" => is_prime(passage, unit_at, ["'", "‘", "’"])
    "in" => is_hyphenated or unit.text == "in-lb" or ends_clause(passage[unit_at + 1..])
    name => is_unit(name)
  }
}

fn is_unit(name: Str) -> Bool {
  lower = name.lower_ascii()
  symbols.has(name) or names.has(lower) or names.has(lower.trim_suffix("s"))
}

// As in 125V, 13.8kV and 120-240V. A section's number may look the same, as 110A does.
pub fn has_attached_unit(text: Str) -> Bool {
  last = text.cut_last('-').1 else text
  unit = last[last.skip(0, figures)..]
  text.get(0) is some('0'..='9') and unit.size < last.size and (is_unit(unit) or unit == "in")
}

const figures = ascii_set("0123456789.,/")

fn begins_range(passage: [Word]) -> Bool {
  [_, dash, last, ..] = passage else return false
  dash.text is "-" | "–" and last.gap == words.no_gap and last.text.get(0) is some('0'..='9')
}

// Tells "12 in. deep" and "12 in (305 mm)" from "210.8 in dwellings".
fn ends_clause(after: [Word]) -> Bool {
  next = after.first() else return true
  next.gap.line_breaks > 1 or next.text is "." | "," | ";" | ")" | "(" | "/" | "²" | "³"
}

// Returns whether the mark at `at` stands for inches or feet, and isn't an apostrophe or one end of
// a quotation. `marks` are the quotation marks of its kind.
fn is_prime(passage: [Word], at: Size, marks: [Str]) -> Bool {
  if passage.get(at + 1)?.text == "s" or opens_quotation(passage, at) { return false }
  previous = passage[..at].find_last_where(word => marks.has(word.text)) else return true
  if not opens_quotation(passage, previous) { return true }

  // It's inside a quotation, which it closes unless the next mark does.
  passage[at + 1..].find_where(word => marks.has(word.text)) is some(distance)
    and not opens_quotation(passage, at + 1 + distance)
}

fn opens_quotation(passage: [Word], at: Size) -> Bool {
  is_apart = at == 0 or passage[at].gap != words.no_gap or passage[at - 1].text is "(" | "["
  is_apart and passage.get(at + 1) is some(next) and next.gap == words.no_gap and next.is_wordlike()
}
