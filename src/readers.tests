// Reads back what a catalog shows, for the tests of several modules.
import ./catalog { Catalog }
import ./flow { Page }
import ./links
import ./references { Target }
import ./register { SectionId }
import ./section_page
import ./words

pub fn lines_of(laid_out: Page) -> List<Text> {
  laid_out.rows.map(row => Text(row.map(run => run.text).join("").trim_end()))
}

// `name` is the number of a section in force, or the caption of any section.
pub fn id_of(book: Catalog, name: Str) -> SectionId {
  book.rules.register.find(name)
    else book.contents.first_where(id => book.caption(id) == name)
    else panic("there's no {name}")
}

// Returns a section's lines, on a screen that's too wide to wrap them.
pub fn page_at(book: Catalog, id: SectionId) -> List<Text> {
  lines_of(section_page.lay_out(book, id, 100_000))
}

pub fn page(book: Catalog, name: Str) -> List<Text> { page_at(book, id_of(book, name)) }

pub fn all_pages(book: Catalog) -> List<List<Text>> { book.contents.map(id => page_at(book, id)) }

// Returns where each of a section's links leads. They all have to be references.
pub fn destinations(book: Catalog, id: SectionId) -> List<Target?> {
  links.in_section(book, id).map(link => {
    :reference(reference) = link.destination else panic("no term is defined")
    reference.target
  })
}

// Returns the caption of the section that each of those links opens.
pub fn opened_from(book: Catalog, id: SectionId) -> List<Text> {
  destinations(book, id).map(each => book.caption(each?.section else panic("it leads somewhere")))
}

// Returns how a section reads with its remarks, and what its links open.
pub fn cited_in(book: Catalog, name: Str) -> (Text, List<Text>) {
  id = id_of(book, name)
  (words.join(links.annotated(book.rules, book.passage(id))), opened_from(book, id))
}
