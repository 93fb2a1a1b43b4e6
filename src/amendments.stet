// Local amendments, as they're written in their files.
import time { Date }
import ./directives { Directive, Reader }
import ./numbers { Number }
import ./words { Word }

// An amendment as it's written, before the ones that it readopts have been looked up.
pub data Draft { name: Text, title: Text, effective: Date, file: Text, clauses: List<Clause> }

pub type Clause = change(Change) | readopt(line: Size, name: Text)

// `summary` says what its clauses ask for, and `changes` has all that they come to.
pub data Amendment {
  name: Text,
  title: Text,
  effective: Date,
  file: Text,
  summary: Text,
  changes: List<Change>,
}

// A readopted change is a `copy_of` the original, and has the line of its @readopt.
pub data Change { line: Size, action: Action, copy_of: Origin? = none }

// The amendment that wrote a change out, and which of its changes that is.
pub data Origin { name: Text, position: Size }

pub type Action =
  // An empty heading keeps the old one.
  | replace(number: Number, heading: List<Word>, words: List<Word>)
  | amend(number: Number, WordEdit)
  | append(number: Number, words: List<Word>)
  | insert(number: Number, heading: List<Word>, words: List<Word>)
  | renumber(Moves)  // The moves are made at once, so numbers can shift or swap.
  | repeal(number: Number)

// Finds `after` followed by `struck`, and puts `added` in place of `struck`. The gap before the
// first added word says whether it starts a row or a paragraph. Within an indented row, `cells` are
// added instead. They're the same text with the spacing of the @add line, which can part it into
// other words: "1  1/2" is two cells, but in prose it's one number.
pub data WordEdit { after: List<Word>, struck: List<Word>, added: List<Word>, cells: List<Word> }
  where after.size + struck.size > 0

pub type Moves = List<Move> where it.size > 0
pub data Move { line: Size, from: Number, to: Number }

// Reads a file of one or more amendments. `file` is its name, for reports.
pub fn parse(source: Str, file: Str) -> List<Draft> {
  var reader = Reader(source), found = List<Draft>()
  while found.is_empty() or not reader.is_done() {
    name = reader.demand("amendment").value()
    title = if reader.accept("title") is some(line) { line.value() } else { "" }
    effective = reader.demand("effective").date()
    var clauses = List<Clause>()
    while clauses.is_empty() or not (reader.is_done() or reader.is_at("amendment")) {
      clauses.push(read_clause(edit reader))
    }

    found.push(Draft { name, title, effective, file, clauses })
  }

  found
}

fn read_clause(edit reader: Reader) -> Clause {
  first =
    reader.demand_one_of(["replace", "amend", "append", "insert", "renumber", "repeal", "readopt"])
  if first.keyword == "readopt" { return :readopt(first.line, first.value()) }
  :change(read_change(edit reader, first))
}

// Reads the change that begins with `first`.
pub fn read_change(edit reader: Reader, first: Directive) -> Change {
  action: Action = match first.keyword {
    "replace" => {
      (number, heading) = first.number_and_heading()
      :replace(number, heading, first.passage())
    }
    "amend" => :amend(first.number(first.value()), read_word_edit(edit reader))
    "append" => :append(first.number(first.argument), not_empty(first, first.passage()))
    "insert" => {
      (number, heading) = first.number_and_heading()
      :insert(number, heading, first.passage())
    }
    "renumber" => :renumber(read_moves(edit reader, first))
    "repeal" => :repeal(first.number(first.value()))
    else => panic("the keyword is one of those asked for")
  }

  Change { line: first.line, action }
}

fn read_word_edit(edit reader: Reader) -> WordEdit {
  after = if reader.accept("after") is some(line) { quotation(line) } else { [] }
  struck = if reader.accept("strike") is some(line) { quotation(line) } else { [] }
  if after.is_empty() and struck.is_empty() { fail reader.unexpected("@after or @strike") }
  if struck.is_empty() and not reader.is_at("add") { fail reader.unexpected("@strike or @add") }
  line = reader.accept("add") else return WordEdit { after, struck, added: [], cells: [] }
  added = quotation(line)
  cells = if line.argument.is_empty() {
    added
  } else {
    words.split_in_row("{line.argument}\n{line.body}")
  }

  WordEdit { after, struck, added, cells }
}

// Quoted words begin on the directive's line or below it. Only those below can start a row or a
// paragraph.
fn quotation(directive: Directive) -> List<Word> {
  is_alone = directive.argument.is_empty()
  prose = if is_alone { directive.body } else { "{directive.argument}\n{directive.body}" }
  not_empty(directive, words.split_sequel(prose))
}

fn not_empty(directive: Directive, take passage: List<Word>) -> List<Word> {
  if passage.is_empty() {
    fail directive.mistake("@{directive.keyword} needs some words")
  }

  passage
}

fn read_moves(edit reader: Reader, first: Directive) -> Moves {
  var moves: List<Move> = [read_move(first)]
  while reader.accept("renumber") is some(line) {
    move = read_move(line)
    if moves.any(other => other.from == move.from) {
      fail line.mistake("section {move.from} is renumbered twice")
    }

    moves.push(move)
  }

  moves
}

fn read_move(line: Directive) -> Move {
  value = line.value()
  [from, "to", to] = value.words().list()
    else fail line.mistake("expected two numbers, as in @renumber 305.5 to 305.6")

  if from == to { fail line.mistake("the old and new numbers are the same") }
  Move { line: line.line, from: line.number(from), to: line.number(to) }
}

// A change has the same origin however often it's readopted.
pub fn Amendment.origin(self, position: Size) -> Origin {
  @changes[position].copy_of else Origin { name: @name, position }
}

pub fn Clause.summary(self) -> Text {
  match self {
    :change(change) => change.action.summary()
    :readopt(_, name) => "readopt {name}"
  }
}

// Says what a change asks for, as in "repeal 305.4".
pub fn Action.summary(self) -> Text {
  match self {
    :replace(number, _, _) => "replace {number}"
    :amend(number, _) => "amend {number}"
    :append(number, _) => "append to {number}"
    :insert(number, _, _) => "insert {number}"
    :renumber(moves) => "renumber " + moves.map(move => "{move.from} to {move.to}").join(", ")
    :repeal(number) => "repeal {number}"
  }
}

// Returns every section number that a change takes or gives.
pub fn Action.numbers(self) -> List<Number> {
  match self {
    :replace(number, _, _) | :insert(number, _, _) | :repeal(number) => [number]
    :amend(number, _) | :append(number, _) => [number]
    :renumber(moves) => moves.map(move => move.from) + moves.map(move => move.to)
  }
}

// Returns the numbers under which a change has to find sections.
pub fn Action.sought_numbers(self) -> List<Number> {
  match self {
    :replace(number, _, _) | :amend(number, _) | :append(number, _) | :repeal(number) => [number]
    :insert(_, _, _) => []
    :renumber(moves) => moves.map(move => move.from)
  }
}

// Returns whether a change would repeal or move a section with this number, as it does the
// subsections of those that it names.
pub fn Action.takes_along(self, number: Str) -> Bool {
  match self {
    :repeal(parent) => numbers.is_within(number, parent)
    :renumber(moves) => moves.any(move => numbers.is_within(number, move.from))
    :replace(_, _, _) | :amend(_, _) | :append(_, _) | :insert(_, _, _) => false
  }
}
