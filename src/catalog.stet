// An edition, along with what's worked out once to browse it.
import ./edition { Edition }
import ./glossary { Glossary }
import ./numbers
import ./references
import ./register { Section, SectionId }
import ./words { Word }

// `contents` has every section in the order of the book. A repealed one comes after the one that
// has its number now.
pub data Catalog { edition: Edition, contents: List<SectionId>, glossary: Glossary }

pub fn Catalog.new(take edition: Edition) -> Catalog {
  sections = edition.register.sections
  keys = sections.map(each => (numbers.sort_key(each.current().number), each.is_repealed()))
  var contents: List<SectionId> = List.filled_by(sections.size, id => id)
  contents.sort_with((a, b) => keys[a] < keys[b])
  glossary = Glossary(edition.register)
  Catalog { edition, contents, glossary }
}

pub fn Catalog.section(self, id: SectionId) -> read Section { @edition.register.sections[id] }

// Returns a section's words as they were written.
pub fn Catalog.passage(self, id: SectionId) -> [Word] { @section(id).current().words.value }

// Returns a section's words as they read on this date, with its references brought up to date.
pub fn Catalog.reading(self, id: SectionId) -> List<Word> {
  references.updated(@passage(id), references.find(@edition.register, @passage(id), @edition.title))
}

pub fn Catalog.position(self, id: SectionId) -> Size {
  @contents.find(id) else panic("every section is in the contents")
}

// As in "305.4 Freezing".
pub fn Catalog.caption(self, id: SectionId) -> Text {
  version = @section(id).current()
  "{version.number} {version.heading}".trim_end()
}

pub fn Catalog.is_amended(self, id: SectionId) -> Bool { @section(id).current().step > 0 }

pub fn Catalog.has_problem(self, id: SectionId) -> Bool {
  @edition.problems.any(problem => problem.sections.has(id))
}
