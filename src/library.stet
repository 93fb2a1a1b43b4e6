// Loads a code's editions and amendments. Anything that can't be read stops the program, since
// rules assembled without it would look right and be wrong.
import io
import time { Date }
import ./amendments { Draft }
import ./directives { Mistake }
import ./laws { Law }
import ./readoption
import ./rulebook { Rulebook }
import ./rules { Rules }
import ./succession

// `later` has the other editions and all of the amendments.
pub data Library { earliest: Frozen<Rulebook>, later: List<Law> }

pub data LoadError { message: Text }

type EditionFile { file: Path, book: Frozen<Rulebook> }

// What has been read so far.
type Shelf { editions: List<EditionFile> = [], amendments: List<Draft> = [] }

// `first` is a rulebook. Each of `sources` is another, a file of amendments, or a folder of both.
pub fn load(first: Path, sources: [Path]) -> Library {
  var shelf = Shelf {}
  shelf.add_edition(first, read(first))
  for source in sources {
    files = files_in(source) catch e { fail unreadable(e) }
    for file in files { shelf.add(file) }
  }

  shelf.into_library()
}

fn unreadable(error: io.Error) -> LoadError { LoadError { message: "{error.unquoted()}" } }

fn read(file: Path) -> Text {
  io.read_text(file) catch e { fail unreadable(e) }
}

fn located(file: Path, mistake: Mistake) -> LoadError {
  LoadError { message: "{file.display()}:{mistake.line}: {mistake.message}" }
}

// Hidden files are all that's passed over.
fn files_in(source: Path) -> List<Path> {
  if io.stat(source)?.kind != :folder { return [source] }
  var files = List<Path>()
  for entry in io.walk(source, below => not is_hidden(below)) {
    if entry.stat.kind == :folder or is_hidden(entry.name) { continue }
    files.push(source.inside(entry.name) else panic("a walk stays inside its folder"))
  }

  files
}

fn is_hidden(path: Str) -> Bool { path.split('/').any(name => name.starts_with(".")) }

fn Shelf.add(edit self, file: Path) {
  for edition in @editions {
    is_read = io.is_same_file(file, edition.file) catch e { fail unreadable(e) }
    if is_read { return }
  }

  source = read(file)
  if rulebook.is_rulebook(source) { return @add_edition(file, source) }
  found = amendments.parse(source, file.display()) catch Mistake(mistake) {
    fail located(file, mistake)
  }

  for amendment in take found { @add_amendment(amendment) }
}

fn Shelf.add_edition(edit self, file: Path, source: Str) {
  book = rulebook.parse(source) catch Mistake(mistake) { fail located(file, mistake) }
  @editions.push(EditionFile { file, book: Frozen.of(book) })
}

fn Shelf.add_amendment(edit self, take amendment: Draft) {
  if @amendments.first_where(other => other.name == amendment.name) is some(other) {
    fail refusal(amendment.file, "{amendment.name} has already been loaded from {other.file}")
  }

  @amendments.push(amendment)
}

fn refusal(file: Str, reason: Str) -> LoadError { LoadError { message: "{file}: {reason}" } }

// These checks wait until all is read, so that the order of the files doesn't matter.
fn Shelf.into_library(take self) -> Library {
  editions = @editions.sorted_by(each => (each.book.effective, each.file.display()))
  for at, edition in editions {
    if editions.size > 1 and edition.book.edition is none {
      fail refusal(
        edition.file.display(),
        "each of several rulebooks needs a line such as @edition 2021 after @code",
      )
    }

    for earlier in editions[..at] { check_pair(earlier, edition) }
  }

  var later = List<Law>()
  for at in 1..editions.size {
    _ = succession.former_numbers(
      editions[at - 1].book.value,
      editions[at].book.value,
    ) catch mistake {
      fail located(editions[at].file, mistake)
    }

    later.push(:edition(editions[at].book))
  }

  earliest = editions[0].book
  for amendment in @amendments {
    if amendment.effective < earliest.effective {
      fail refusal(
        amendment.file,
        "{amendment.name} takes effect before the rulebook does, on {earliest.effective}",
      )
    }
  }

  spelled_out = readoption.spell_out(
    take @amendments,
    editions.map(each => each.book.effective),
  ) catch e {
    fail refusal("{e.file}:{e.line}", e.message)
  }

  for amendment in take spelled_out { later.push(:amendment(amendment)) }
  Library { earliest, later }
}

fn check_pair(earlier: EditionFile, edition: EditionFile) {
  (book, file, other_file) = (edition.book, edition.file.display(), earlier.file.display())
  if book.title != earlier.book.title {
    fail refusal(
      file,
      "its @code is “{book.title}”, but that of {other_file} is “{earlier.book.title}”",
    )
  }

  if book.edition == earlier.book.edition { fail refusal(file, "{other_file} is {book.name} too") }
  if book.effective == earlier.book.effective {
    fail refusal(file, "{other_file} takes effect on {book.effective} too")
  }
}

// Returns none if no edition was in force yet.
pub fn Library.as_of(self, date: Date) -> Rules? {
  claim (result is none) == (date < @earliest.effective)
  claim if result is some(found) {
    found.date == date
      and found.drops_nothing()
      and found.has_right_edition()
      and is_permutation(found.laws[1..], @later.filter(law => law.effective() <= date))
  }

  if date < @earliest.effective { none } else { rules.assemble(@earliest, @later, date) }
}

// Returns the rules once every edition and amendment has taken effect.
pub fn Library.latest(self) -> Rules {
  claim is_permutation(result.laws[1..], @later) and result.drops_nothing()

  date = @later.map(law => law.effective()).max() else @earliest.effective
  rules.assemble(@earliest, @later, date)
}
