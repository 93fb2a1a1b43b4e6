// Finds sections by their number or by their words, as they read on the permit date.
import text_search
import ./numbers
import ./register { Section }
import ./search_terms
import ./words { Word }

// Why a section was found, best first.
pub type Rank = number | former_number | subsection | former_item | heading | phrase | all_words

// `number` is what was typed, without a leading "Section" or the like. `terms` are its words.
pub type Query { number: Text, terms: List<Text> }

pub fn Query.new(typed: Str) -> Query {
  folded = text_search.fold(words.normalized(typed))
  bare = without_keyword(folded.trim())
  Query { number: bare, terms: search_terms.split(words.split(bare)).map(term => term.text) }
}

// Anywhere but before a number, these are words to search for.
const other_keywords: List<Text> = ["sec.", "subsection ", "article ", "art."]

fn without_keyword(typed: Str) -> Str {
  for keyword in other_keywords {
    after = typed.strip_prefix(keyword) else continue
    rest = after.trim().trim_prefix("§").trim()
    if words.split(rest).first() is some(first) and numbers.is_number(first.text) { return rest }
  }

  typed.trim_prefix("section ").trim_prefix("§").trim()
}

// A section, folded for searching. Each word has a space before it.
pub type Entry { number: Text?, former_numbers: List<Text>, heading: Text, body: Text }

// `heading` and `text` are the section's, with their references up to date.
pub fn Entry.new(section: Section, heading: [Word], text: [Word]) -> Entry {
  var former_numbers = section.versions.map(version => version.number.lower_ascii())
  former_numbers.dedup()
  Entry {
    number: if section.is_repealed() { none } else { section.current().number.lower_ascii() },
    former_numbers,
    heading: searchable(heading),
    body: searchable(text),
  }
}

fn searchable(passage: [Word]) -> Text {
  var text = ""
  for term in search_terms.split(passage) { text.add(" {term.text}") }
  text_search.fold(text)
}

pub fn Query.rank(self, entry: Entry) -> Rank? {
  if @terms.is_empty() { return none }
  if entry.number == @number { return :number }
  if entry.former_numbers.has(@number) { return :former_number }
  if entry.number is some(number)
      and (number.starts_with(@number) or @number.starts_with("{number}(")) {
    return :subsection
  }

  if entry.former_numbers.any(number => @number.starts_with("{number}(")) { return :former_item }
  if @terms.all(term => has_term(entry.heading, term)) { return :heading }
  if not @terms.all(term => has_term(entry.heading, term) or has_term(entry.body, term)) {
    return none
  }

  if entry.body.contains(" " + @terms.join(" ")) { :phrase } else { :all_words }
}

// Returns the positions of the words that the query matches.
pub fn Query.matches(self, passage: [Word]) -> List<Size> {
  var found = List<Size>()
  for word in search_terms.split(passage) {
    text = " " + text_search.fold(word.text)
    if not @terms.any(term => has_term(text, term)) { continue }
    for at in word.start..word.end { found.push(at) }
  }

  found.dedup()
  found
}

// A term matches the start of a word, so "2" doesn't find 12 or 1-1/2. But "trap" finds P-trap.
fn has_term(text: Str, term: Str) -> Bool {
  text.contains(" {term}") or not term[0].is_digit() and text.contains("-{term}")
}
