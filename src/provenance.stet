// Says where every version and every word comes from. Only claims use this.
import ./amendments { Action, Change, Origin }
import ./effects { affects, is_dropped, is_insertion, is_outcome, is_printing, names }
import ./laws { Law }
import ./register { Section, Version }
import ./rulebook { Provision, Rulebook }
import ./words { Word }

// Says that the first sections are the earliest edition's, and that no other claims to be.
pub spec fn starts_from(sections: [Section], book: Rulebook) -> Bool {
  book.provisions.size <= sections.size and every id, section in sections {
    first = section.versions[0]
    if id < book.provisions.size { is_original(first, book.provisions[id]) } else { first.step > 0 }
  }
}

spec fn is_original(version: Version, provision: Provision) -> Bool {
  version.step == 0
    and version.number == provision.number
    and version.heading == provision.heading
    and version.words == provision.words
}

// Says that each version is the work of the edition, or of the amendment's change, that it names.
pub spec fn is_explained(section: Section, laws: [Law]) -> Bool {
  every at, version in section.versions {
    version.step < laws.size and match laws[version.step] {
      :edition(book) => is_work_of_edition(book.value, section, at)
      :amendment(amendment) => version.position < amendment.changes.size
        and is_work_of(amendment.changes[version.position].action, section, at)
    }
  }
}

// An edition makes at most one version of a section.
spec fn is_work_of_edition(book: Rulebook, section: Section, at: Int) -> Bool {
  version = section.versions.get(at) else return false
  was = section.versions.get(at - 1) else return is_printing(book, version)
  was.step < version.step and (is_printing(book, version) or is_dropped(was, version))
}

spec fn is_work_of(action: Action, section: Section, at: Int) -> Bool {
  if at < 0 or at >= section.versions.size { return false }
  version = section.versions[at]
  if at == 0 { return is_insertion(action, version.step, version) }
  was = section.versions[at - 1]
  if was.cause == :repealed { return is_insertion(action, version.step, version) }
  affects(action, was) and is_outcome(action, version.step, was, version)
}

// Says that `change` readopts the insertion that the section began with.
pub spec fn inserts_again(change: Change, section: Section, laws: [Law]) -> Bool {
  first = section.versions[0]
  change.action is :insert(number, _, _)
    and first.number == number
    and laws.get(first.step) is some(:amendment(amendment))
    and first.position < amendment.changes.size
    and change.copy_of == amendment.origin(first.position)
}

// If version `at` is the work of a change that named this section, returns that change as it was
// first written, and the number that it named. A subsection that's only taken along isn't named.
pub spec fn named_by(section: Section, at: Int, laws: [Law]) -> (Origin, Text)? {
  (was, version) = (try section.versions.get(at - 1), try section.versions.get(at))
  some(:amendment(amendment)) = laws.get(version.step) else return none
  change = try amendment.changes.get(version.position)
  if names(change.action, was.number) {
    (amendment.origin(version.position), was.number)
  } else {
    none
  }
}

// Says that a section has no text in force, or else that it and each of its words date from `step`
// or later.
pub spec fn is_written_since(now: Version, step: Int) -> Bool {
  if now.cause == :repealed { return now.words.value.size == 0 }
  now.step >= step
    and every word in now.heading { word.written_at >= step }
    and every word in now.words.value { word.written_at >= step }
}

// Says that the word's author did write it: it's in that edition's text of the section, or among
// the words that one of that amendment's changes brought to this section.
pub spec fn has_true_author(word: Word, section: Section, laws: [Law]) -> Bool {
  any version in section.versions {
    version.step == word.written_at
      and any source in words_brought(version, laws) { source.text == word.text }
  }
}

spec fn words_brought(version: Version, laws: [Law]) -> [Word] {
  law = laws.get(version.step) else return []
  :amendment(amendment) = law else return version.words.value
  change = amendment.changes.get(version.position) else return []
  match change.action {
    :replace(_, _, passage) | :insert(_, _, passage) | :append(_, passage) => passage
    :amend(_, word_edit) => word_edit.added + word_edit.cells
    :renumber(_) | :repeal(_) => []
  }
}

pub proof fn authors_are_true(section: Section, laws: [Law], at: Size) {
  require is_explained(section, laws), at < section.versions.size
  claim every word in section.versions[at].words.value { has_true_author(word, section, laws) }

  if at > 0 { authors_are_true(section, laws, at - 1) }
}
