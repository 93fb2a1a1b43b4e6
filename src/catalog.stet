// The rules for one date, along with what's worked out once to browse them.
import ./glossary { Glossary }
import ./links
import ./numbers
import ./references
import ./register { Section, SectionId }
import ./rules { Rules }
import ./search { Query }
import ./words { Word }

// `contents` has every section in the order of the book. A repealed one comes after the one that
// has its number now.
pub data Catalog {
  rules: Rules,
  contents: List<SectionId>,
  glossary: Glossary,
  entries: List<search.Entry>,
}

pub fn Catalog.new(take rules: Rules) -> Catalog {
  sections = rules.register.sections
  keys = sections.map(each => (numbers.sort_key(each.current().number), each.is_repealed()))
  var contents: List<SectionId> = List.filled_by(sections.size, id => id)
  contents.sort_with((a, b) => keys[a] < keys[b])
  glossary = Glossary(rules.register)
  entries = sections.map(
    each => search.Entry(
      each,
      up_to_date(rules, each.current().heading),
      up_to_date(rules, each.current().words.value),
    )
  )
  Catalog { rules, contents, glossary, entries }
}

pub fn Catalog.section(self, id: SectionId) -> read Section { @rules.register.sections[id] }

// Returns a section's words as they were written.
pub fn Catalog.passage(self, id: SectionId) -> [Word] { @section(id).current().words.value }

// Returns a section's words as they read on this date, with its references brought up to date.
pub fn Catalog.reading(self, id: SectionId) -> List<Word> { up_to_date(@rules, @passage(id)) }

fn up_to_date(rules: Rules, passage: [Word]) -> List<Word> {
  references.reading(rules.register, passage, rules.title)
}

// Returns the sections that match, best first and then in the order of the book.
pub fn Catalog.search(self, query: Query) -> List<SectionId> {
  var hits = @contents.filter_map(id => query.rank(@entries[id]).map(rank => (Int(rank), id)))
  hits.sort_by(hit => hit.0)
  hits.map(hit => hit.1)
}

pub fn Catalog.position(self, id: SectionId) -> Size {
  @contents.find(id) else panic("every section is in the contents")
}

// As in "305.4 Freezing".
pub fn Catalog.caption(self, id: SectionId) -> Text {
  version = @section(id).current()
  "{version.number} {words.join(links.annotated(@rules, version.heading))}".trim_end()
}

pub fn Catalog.is_amended(self, id: SectionId) -> Bool {
  @rules.is_local(@section(id).current().step)
}

pub fn Catalog.has_problem(self, id: SectionId) -> Bool {
  @rules.problems.any(problem => problem.sections.has(id))
}
