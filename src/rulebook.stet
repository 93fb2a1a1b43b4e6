// One edition of the code, as it's written in its file.
import time { Date }
import ./amendments { Change }
import ./directives { Reader }
import ./numbers { Number }
import ./words { Word }

pub data Provision { number: Number, heading: List<Word>, words: Frozen<List<Word>> }

// `name` is what a sentence calls it: "the 2021 edition", or with no @edition "the Plumbing Code".
// `changes` are the repeals and renumberings that lead from the previous edition's numbers to its
// own.
pub type Rulebook {
  pub readonly title: Text,
  pub readonly edition: Text?,
  pub readonly name: Text,
  pub readonly effective: Date,
  pub readonly changes: List<Change>,
  pub readonly provisions: List<Provision>,
}
  claim every at, provision in @provisions {
    every earlier in 0..at { @provisions[earlier].number != provision.number }
  }
  claim every provision in @provisions {
    words.is_base_text(provision.heading) and words.is_base_text(provision.words.value)
  }

// Tells a rulebook from a file of amendments. If it's neither, reading it as amendments says why.
pub fn is_rulebook(source: Str) -> Bool {
  reader = Reader(source) catch _ { return false }
  reader.is_at("code")
}

pub fn parse(source: Str) -> Rulebook {
  var reader = Reader(source), provisions = List<Provision>(), lines = Map<Number, Size>()
  title = reader.demand("code").value()
  edition = if reader.accept("edition") is some(line) { some(line.value()) } else { none }
  name = if edition is some(given) { "the {given} edition" } else { "the {title}" }
  effective = reader.demand("effective").date()
  var changes = List<Change>()
  while (reader.accept("repeal") else reader.accept("renumber")) is some(first) {
    changes.push(amendments.read_change(edit reader, first))
  }

  while provisions.is_empty() or not reader.is_done() {
    invariant every provision in provisions { lines.has(provision.number) }

    section = reader.demand("section")
    (number, heading) = section.number_and_heading()
    if lines.get(number) is some(line) {
      fail section.mistake("there's already a section {number}, at line {line}")
    }

    lines[number] = section.line
    provisions.push(Provision { number, heading, words: Frozen.of(section.passage()) })
  }

  Rulebook { title, edition, name, effective, changes, provisions }
}
