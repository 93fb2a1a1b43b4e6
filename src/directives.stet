// The syntax that rulebooks and amendments share. A line that begins with @ is a directive, and
// the lines from there to the next one are its body. A @note is a comment of one line.
import time { Date }
import unicode
import ./numbers { Number }
import ./words { Word }

pub data Directive { line: Size, keyword: Text, argument: Text, body: Text = "" }

// Something wrong with the way that a file is written.
pub data Mistake { line: Size, message: Text }

// The directives of a file that haven't been read yet.
pub type Reader { rest: Deque<Directive>, last_line: Size }

pub fn Reader.new(source: Str) -> Reader {
  var found = Deque<Directive>()
  lines = words.normalized(source).lines()
  for index, line in lines {
    trimmed = unicode.trim(line)
    if trimmed.strip_prefix("@") is some(rest) {
      (keyword, argument) = unicode.split_prefix_where(rest, char => not char.is_space())
      if keyword == "note" { continue }
      found.push_back(Directive { line: index + 1, keyword, argument: unicode.trim(argument) })
    } else if found.size > 0 {
      found[found.size - 1].body.add("{line}\n")
    } else if not trimmed.is_empty() {
      fail Mistake { line: index + 1, message: "this text comes before the first @ line" }
    }
  }

  Reader { rest: found, last_line: max(lines.size, 1) }
}

pub fn Reader.is_done(self) -> Bool { @rest.size == 0 }

pub fn Reader.is_at(self, keyword: Str) -> Bool { @rest.first()?.keyword == keyword }

// Takes the next directive, if it has this keyword.
pub fn Reader.accept(edit self, keyword: Str) -> Directive? {
  if @is_at(keyword) { @rest.pop_front() } else { none }
}

// Takes the next directive, which has to have this keyword.
pub fn Reader.demand(edit self, keyword: Str) -> Directive {
  @accept(keyword) else fail @unexpected("@{keyword}")
}

pub fn Reader.demand_one_of(edit self, keywords: [Str]) -> Directive {
  keyword = keywords.first_where(each => @is_at(each))
    else fail @unexpected("one of @{keywords.join(" @")}")

  @demand(keyword)
}

pub fn Reader.unexpected(self, wanted: Str) -> Mistake {
  match @rest.first() {
    some(next) => next.mistake("expected {wanted}, but found @{next.keyword}")
    none => Mistake { line: @last_line, message: "expected {wanted}, but the file ends" }
  }
}

pub fn Directive.mistake(self, message: Str) -> Mistake { Mistake { line: @line, message } }

// Returns the argument of a directive that has no body.
pub fn Directive.value(self) -> Text {
  if @argument.is_empty() { fail @mistake("@{@keyword} needs something after it") }
  if not unicode.trim(@body).is_empty() { fail @mistake("@{@keyword} takes no text below it") }
  @argument
}

pub fn Directive.date(self) -> Date {
  Date.parse(@value()) else fail @mistake("{@argument} isn't a date such as 2021-03-15")
}

pub fn Directive.number(self, text: Str) -> Number {
  if not numbers.is_number(text) { fail @mistake("\"{text}\" isn't a section number") }
  text
}

// Reads an argument such as "305.4 Freezing". The heading may be empty.
pub fn Directive.number_and_heading(self) -> (Number, List<Word>) {
  (first, rest) = unicode.split_prefix_where(@argument, char => not char.is_space())
  (@number(first), words.split_sequel(unicode.trim(rest)))
}

pub fn Directive.passage(self) -> List<Word> { words.split(@body) }
