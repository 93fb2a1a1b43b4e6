// Completes the labels that follow a reference, so that the (B) of "210.8(A) and (B)" is 210.8(B).
// Amendments can change the number and the labels apart, so `completed` chooses whose numbering
// they're in.
import ./labels { Labels }
import ./numbers { Number }
import ./references { Reference, Target, follow, is_right, successor, was_in_use }
import ./register { Register }
import ./words { Cited, Step, Word }

// Returns the (B) and the (C) of "210.8(A), (B) and (C)". Each is completed from the one before it.
pub fn after(register: Register, passage: [Word], first: Reference) -> List<Reference> {
  require first.end <= passage.size
  claim every reference in result {
    reference.is_shortened()
      and reference.end <= passage.size
      and is_right(register.sections, reference.cited, reference.target)
  }

  var found = List<Reference>(), last = copy first, last_word = copy passage[first.at]
  var before = Antecedent { cited: first.cited, written_at: last_word.written_at }
  while labels.after(passage, last.end) is some(short) {
    lead = readopted_lead(short, last_word)
    if lead is some(cited) { before = Antecedent { cited, written_at: cited.numbered_at } }
    before = completed(register, before, short) else break
    target = follow(register, before.cited)
    is_astray = lead is not none and not reads_as(short, last, target)
    last = Reference { at: short.at, end: short.end, cited: before.cited, target, is_astray }
    last_word = short.newest
    found.push(last)
  }

  found
}

// What some labels are completed from. `written_at` is the author of the word whose numbering it's
// in.
data Antecedent { cited: Cited, written_at: Step }

// Labels that a readoption put after the word `previous` go by the reference that they were first
// put after. Returns what that cited, if these are such labels.
fn readopted_lead(short: Labels, previous: Word) -> Cited? {
  if short.newest.is_newer_than(previous) { short.newest.source?.lead } else { none }
}

// Returns whether a reader who completed `short` from the reference `before` would get `target`.
fn reads_as(short: Labels, before: Reference, target: Target?) -> Bool {
  short.stem_of(before.target?.number else before.cited.number) is some(stem)
    and target?.number == stem + short.text
}

// Returns the number that `short` stands for, which any next labels are completed from in turn. It
// and `before` may have different authors, and a renumbering between them.
fn completed(register: Register, before: Antecedent, short: Labels) -> Antecedent? {
  if is_later_addition(short, before) {
    return by_own_author(short, try stem_when_added(register, before.cited, short))
  }

  stem = Cited { ..before.cited, number: try short.stem_of(before.cited.number) }
  if stem_already_named(register, stem, short) is some(former) {
    return by_own_author(short, former)
  }

  // Any others take on the number before them, and its numbering.
  Antecedent { ..before, cited: Cited { ..stem, number: stem.number + short.text } }
}

// Completes labels with a `stem` that's in their own numbering.
fn by_own_author(short: Labels, stem: Str) -> Antecedent {
  Antecedent {
    cited: Cited { number: stem + short.text, numbered_at: short.newest.numbered_at() },
    written_at: short.newest.written_at,
  }
}

// Returns whether `short` was put after a reference that goes by earlier numbers. It takes both
// tests, since a readoption can put an old number before an edition's label.
fn is_later_addition(short: Labels, before: Antecedent) -> Bool {
  short.newest.written_at >= before.written_at
    and short.newest.numbered_at() > before.cited.numbered_at
}

// Labels that were added to a reference go by the number that it had when they were written.
fn stem_when_added(register: Register, before: Cited, short: Labels) -> Text? {
  seen = number_at(register, before, short.newest.numbered_at()) else before.number
  short.stem_of(seen) else short.stem_of(before.number)
}

// Labels that already named a section keep it, though the number before them is rewritten. Returns
// what `stem` was in their own day, if they did.
fn stem_already_named(register: Register, stem: Cited, short: Labels) -> Text? {
  step = short.newest.numbered_at()
  if step == stem.numbered_at { return none }
  former = try number_at(register, stem, step)
  named = former + short.first()
  is_section = register.was_used_by(named, step) and successor(register, named, step) is none
  if is_section { former } else { none }
}

// Returns how a citation read once `step` was complete, or none if its section wasn't there yet.
fn number_at(register: Register, cited: Cited, step: Step) -> Number? {
  by_then = Cited { ..cited, numbered_at: max(cited.numbered_at, step) }
  if not was_in_use(register, by_then) { return cited.number }
  target = try follow(register, cited)
  section = register.sections[target.section]
  then = try section.versions.last_where(version => version.step <= step)
  then.number + target.number[section.current().number.size..]
}
