// Loads a rulebook and its amendments. Anything that can't be read stops the program, since rules
// assembled without it would look right and be wrong.
import io
import time { Date }
import ./amendments { Amendment }
import ./directives { Mistake }
import ./laws { Law }
import ./rulebook { Rulebook }
import ./rules { Rules }

// `later` has the other editions and all of the amendments.
pub data Library { earliest: Frozen<Rulebook>, later: List<Law> }

pub data LoadError { message: Text }

// Each of `sources` is a file of amendments, or a folder of such files.
pub fn load(base: Path, sources: [Path]) -> Library {
  book = rulebook.parse(read(base)) catch Mistake(mistake) { fail located(base, mistake) }
  var library = Library { earliest: Frozen.of(book), later: [] }
  for source in sources {
    files = amendment_files(source, base) catch e { fail LoadError { message: "{e.unquoted()}" } }
    for file in files {
      found = amendments.parse(read(file), file.display()) catch Mistake(mistake) {
        fail located(file, mistake)
      }

      for amendment in take found { library.add(amendment) }
    }
  }

  library
}

fn read(file: Path) -> Text {
  io.read_text(file) catch e { fail LoadError { message: "{e.unquoted()}" } }
}

fn located(file: Path, mistake: Mistake) -> LoadError {
  LoadError { message: "{file.display()}:{mistake.line}: {mistake.message}" }
}

// A folder may hold the rulebook too. That and hidden files are all that's passed over.
fn amendment_files(source: Path, base: Path) -> List<Path> {
  if io.stat(source)?.kind != :folder { return [source] }
  var files = List<Path>()
  for entry in io.walk(source, below => not is_hidden(below)) {
    if entry.stat.kind == :folder or is_hidden(entry.name) { continue }
    file = source.inside(entry.name) else panic("a walk stays inside its folder")
    if not io.is_same_file(file, base) { files.push(file) }
  }

  files
}

fn is_hidden(path: Str) -> Bool { path.split('/').any(name => name.starts_with(".")) }

fn Library.add(edit self, take amendment: Amendment) {
  named = "{amendment.file}: {amendment.name}"
  if @later.first_where(law => law.name() == amendment.name) is some(:amendment(other)) {
    fail LoadError { message: "{named} has already been loaded from {other.file}" }
  }

  if amendment.effective < @earliest.effective {
    fail LoadError {
      message: "{named} takes effect before the rulebook does, on {@earliest.effective}",
    }
  }

  @later.push(:amendment(amendment))
}

// Returns none if no edition was in force yet.
pub fn Library.as_of(self, date: Date) -> Rules? {
  claim (result is none) == (date < @earliest.effective)
  claim if result is some(found) {
    found.date == date
      and found.drops_nothing()
      and is_permutation(found.laws[1..], @later.filter(law => law.effective() <= date))
  }

  if date < @earliest.effective { none } else { rules.assemble(@earliest, @later, date) }
}

// Returns the rules once every edition and amendment has taken effect.
pub fn Library.latest(self) -> Rules {
  claim is_permutation(result.laws[1..], @later) and result.drops_nothing()

  date = @later.map(law => law.effective()).max() else @earliest.effective
  rules.assemble(@earliest, @later, date)
}
