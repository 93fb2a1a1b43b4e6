// Defined terms. A paragraph that begins like `"Trap" means` defines one, so an amendment adds,
// changes or repeals a definition just as it does any other text.
import unicode
import ./numbers
import ./register { Register, SectionId }
import ./words { Word }

// The paragraph runs from word `start` up to `end`, and the quoted term up to `term_end`.
pub data Definition { section: SectionId, start: Size, term_end: Size, end: Size }

// The words from `start` up to `end` are a defined term.
pub data Use { start: Size, end: Size, definition: Definition }

// A key is a term's words in lower case, with a space before each. `beginnings` has the keys'
// proper prefixes, so that a search knows when to stop.
pub type Glossary { definitions: Map<Text, List<Definition>>, beginnings: Set<Text> }

pub fn Glossary.new(register: Register) -> Glossary {
  var glossary = Glossary { definitions: Map(), beginnings: Set() }
  for id, section in register.sections {
    passage = section.current().words.value
    for definition in definitions_in(id, passage) {
      var key = ""
      for word in passage[definition.start + 1..definition.term_end - 1] {
        if not key.is_empty() { glossary.beginnings.add(key) }
        key.add(key_part(word))
      }

      glossary.definitions.get_or_insert(key, []).push(definition)
    }
  }

  glossary
}

fn key_part(word: Word) -> Text {
  if word.text == "’" { " '" } else { " {unicode.lower(word.text)}" }
}

pub fn definitions_in(section: SectionId, passage: [Word]) -> List<Definition> {
  words.paragraphs(passage.map(word => word.gap)).filter_map(((start, end)) => {
    if passage[start].text is not ("\"" | "“") { return none }
    size = try passage[start + 1..end].find_where(word => word.text is "\"" | "”")
    term_end = start + size + 2
    verb = passage[term_end..end].first_items(2).map(word => word.text)
    if size == 0 or verb is not (["means" | "includes", ..] | ["shall", "mean"]) { return none }
    Definition { section, start, term_end, end }
  })
}

// Returns the defined terms in a section, in order. A definition doesn't link to itself.
pub fn Glossary.uses(self, register: Register, id: SectionId) -> List<Use> {
  passage = register.sections[id].current().words.value
  var found = List<Use>(), at = 0
  while at < passage.size {
    (size, key) = @longest_term(passage[at..]) else {
      at += 1
      continue
    }

    definition = nearest(@definitions[key], register, id)
    if definition.section != id or not definition.start <= at < definition.end {
      found.push(Use { start: at, end: at + size, definition })
    }

    at += size
  }

  found
}

// Returns the size and key of the longest term that these words begin with.
fn Glossary.longest_term(self, passage: [Word]) -> (Size, Text)? {
  var longest: (Size, Text)? = none, key = ""
  for at, word in passage {
    if at > 0 and word.gap.line_breaks > 1 { break }
    key.add(key_part(word))
    if @defined_form(key) is some(defined) { longest = (at + 1, defined) }
    if not @beginnings.has(key) { break }
  }

  longest
}

// A plural's ending, and its singular's. Only some take "es", or a tube would be a tub.
const endings: List<(Text, Text)> = [
  ("s", ""),
  ("ies", "y"),
  ("ses", "s"),
  ("xes", "x"),
  ("zes", "z"),
  ("ches", "ch"),
  ("shes", "sh"),
  ("oes", "o"),
]

// A term can be used in its regular plural.
fn Glossary.defined_form(self, key: Str) -> Text? {
  if @definitions.has(key) { return key }
  for (plural, singular) in endings {
    stem = key.strip_suffix(plural) else continue
    if @definitions.has(stem + singular) { return stem + singular }
  }

  none
}

// Of several definitions, the one that applies is the one whose number shares the most with the
// section's, or else the first in the book.
fn nearest(definitions: [Definition], register: Register, id: SectionId) -> Definition {
  if definitions is [only] { return only }
  here = numbers.sort_key(register.sections[id].current().number)
  best = definitions.min_by(definition => {
    there = numbers.sort_key(register.sections[definition.section].current().number)
    var shared = 0
    while shared < here.size and there.get(shared) == here[shared] { shared += 1 }
    (-shared, there)
  })

  best else panic("a term has a definition")
}
