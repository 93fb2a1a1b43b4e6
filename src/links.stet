// The references and defined terms in a section, which the reader can follow.
import ./catalog { Catalog }
import ./glossary { Definition }
import ./references { Reference, Target }
import ./register { SectionId }
import ./rules { Rules }
import ./words { Word }

pub type Destination = reference(Reference) | definition(Definition)

// The link covers the words from `start` up to `end`.
pub data Link { start: Size, end: Size, destination: Destination }

spec fn is_link_for(link: Link, reference: Reference) -> Bool {
  link.start == reference.at
    and link.end == reference.end
    and link.destination == :reference(reference)
}

// Returns a section's links in reading order.
pub fn in_section(catalog: Catalog, id: SectionId) -> List<Link> {
  spec cited = references.find(catalog.rules.register, catalog.passage(id), catalog.rules.title)
  claim every reference in cited {
    any link in result { is_link_for(link, reference) }
  }

  claim every link in result {
    link.destination is :definition(_) or any reference in cited { is_link_for(link, reference) }
  }

  rules = catalog.rules
  var found = references.find(rules.register, catalog.passage(id), rules.title)
    .map(each => Link { start: each.at, end: each.end, destination: :reference(each) })

  for term in catalog.glossary.uses(rules.register, id) {
    found.push(Link { start: term.start, end: term.end, destination: :definition(term.definition) })
  }

  found.sort_by(link => link.start)
  found
}

// Returns what has to be said beside a reference whose number was `written` this way, if anything.
pub fn remark(rules: Rules, written: Str, target: Target?) -> Text? {
  claim (result is none)
    == (target is some(found) and found.renumbered_at.is_empty() and found.repealed_at is none)
  claim if target is some(found) and found.repealed_at is some(step) {
    result is some(text) and text.ends_with("repealed by " + rules.laws[step].name())
  }

  claim if target is some(found) {
    every step in found.renumbered_at { result is some(text) and rules.is_named_in(text, step) }
  }

  found = target else return "no such section"
  var parts = List<Text>()
  if not found.renumbered_at.is_empty() {
    parts.push("renumbered from {written} by {rules.names(found.renumbered_at, " and ")}")
  }

  if found.repealed_at is some(step) { parts.push("repealed by {rules.name(step)}") }
  if parts.is_empty() { none } else { parts.join("; ") }
}

// Returns a passage for showing where there are no links, as in a heading. Each reference has its
// present number and its remark.
pub fn annotated(rules: Rules, passage: [Word]) -> List<Word> {
  found = references.find(rules.register, passage, rules.title)
  var shown = references.updated(passage, found)
  for reference in found {
    text = remark(rules, reference.cited.number, reference.target) else continue
    shown[reference.end - 1].text.add(" [{text}]")
  }

  shown
}

// Says where a link leads, so that she often needn't follow it.
pub fn preview(catalog: Catalog, link: Link) -> Text {
  rules = catalog.rules
  match link.destination {
    :reference(reference) => {
      target =
        reference.target else return "No section had this number on or before the permit date."
      if target.repealed_at is some(step) {
        return "{catalog.caption(target.section)} was repealed by {rules.name_and_date(step)}."
      }

      text = one_line(annotated(rules, catalog.passage(target.section)))
      "{catalog.caption(target.section)}: {text}"
    }
    :definition(found) =>
      one_line(annotated(rules, catalog.passage(found.section))[found.start..found.end])
  }
}

fn one_line(passage: [Word]) -> Text { words.join(passage).words().list().join(" ") }
