// Says where every version and every word comes from. Only claims use this.
import ./amendments { Action, Amendment }
import ./effects { affects, is_insertion, is_outcome }
import ./register { Section, Version }
import ./rulebook { Provision, Rulebook }
import ./words { Word }

// Says that the first sections are the rulebook's, and that no other claims to be.
pub spec fn starts_from(sections: [Section], book: Rulebook) -> Bool {
  book.provisions.size <= sections.size and every id, section in sections {
    first = section.versions[0]
    if id < book.provisions.size { is_original(first, book.provisions[id]) } else { first.step > 0 }
  }
}

spec fn is_original(version: Version, provision: Provision) -> Bool {
  version.step == 0
    and version.number == provision.number
    and version.heading == provision.heading
    and version.words == provision.words
}

// Says that each version is the rulebook's, or the work of the change that it names.
pub spec fn is_explained(section: Section, amendments: [Amendment]) -> Bool {
  every at, version in section.versions {
    if version.step == 0 {
      at == 0 and version.cause == :original and words.is_base_text(version.words.value)
    } else {
      version.step <= amendments.size
        and version.position < amendments[version.step - 1].changes.size
        and is_work_of(amendments[version.step - 1].changes[version.position].action, section, at)
    }
  }
}

spec fn is_work_of(action: Action, section: Section, at: Int) -> Bool {
  if at < 0 or at >= section.versions.size { return false }
  version = section.versions[at]
  if at == 0 { return is_insertion(action, version.step, version) }
  was = section.versions[at - 1]
  affects(action, was) and is_outcome(action, version.step, was, version)
}

// Says that the word's author did write it: it's in the section's base text, or among the words
// that one of that amendment's changes brought to this section.
pub spec fn has_true_author(word: Word, section: Section, amendments: [Amendment]) -> Bool {
  any version in section.versions {
    version.step == word.written_at
      and any source in words_brought(version, amendments) { source.text == word.text }
  }
}

spec fn words_brought(version: Version, amendments: [Amendment]) -> [Word] {
  if version.step == 0 { return version.words.value }
  amendment = amendments.get(version.step - 1) else return []
  change = amendment.changes.get(version.position) else return []
  match change.action {
    :replace(_, _, passage) | :insert(_, _, passage) | :append(_, passage) => passage
    :amend(_, word_edit) => word_edit.added + word_edit.cells
    :renumber(_) | :repeal(_) => []
  }
}

pub proof fn authors_are_true(section: Section, amendments: [Amendment], at: Size) {
  require is_explained(section, amendments), at < section.versions.size
  claim every word in section.versions[at].words.value {
    has_true_author(word, section, amendments)
  }

  if at > 0 { authors_are_true(section, amendments, at - 1) }
}
