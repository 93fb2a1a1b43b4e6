import ./directives { Mistake }

const top = "@code Plumbing Code\n@effective 2018-01-01\n"

fn mistake_in(source: Str) -> Text {
  _ = parse(source) catch Mistake(mistake) { return "{mistake.line}: {mistake.message}" }
  "none"
}

test "a rulebook has a title, a date and sections" {
  book = parse("\u{feff}{top}\n@section 1 General rules\r\n@section 1.1\n#10 wire\nis used.\n")
  expect book.title == "Plumbing Code" and "{book.effective}" == "2018-01-01"
  expect book.provisions.map(
    each => "{each.number}|{words.join(each.heading)}|{words.join(each.words.value)}"
  ) == ["1|General rules|", "1.1||#10 wire is used."]
}

test "a line right after @code may name the edition" {
  named = parse("@code Code\n@edition 2021\n@effective 2022-01-01\n@section 1")
  expect named.edition == "2021" and named.name == "the 2021 edition"
  unnamed = parse("{top}@section 1")
  expect unnamed.edition is none and unnamed.name == "the Plumbing Code"
  expect mistake_in("@code Code\n@edition") == "2: @edition needs something after it"
  expect mistake_in("{top}@edition 2021") == "3: expected @section, but found @edition"
}

test "repeals and renumberings may come before the first section, and no other change" {
  book = parse("{top}@repeal 1\n@renumber 2 to 3\n@renumber 3 to 4\n@section 3")
  expect book.changes.map(change => change.action.summary())
    == ["repeal 1", "renumber 2 to 3, 3 to 4"]
  expect mistake_in("{top}@insert 1\n@section 2") == "3: expected @section, but found @insert"
  expect mistake_in("{top}@section 2\n@repeal 1") == "4: expected @section, but found @repeal"
}

test "a note is left out, and takes none of the rule with it" {
  book = parse("@note Typed from print.\n{top}@section 1 Scope\nBury it\n@note Check this.\ndeep.")
  expect words.join(book.provisions[0].words.value) == "Bury it deep."
}

test "a mistake is reported with its line" {
  expect mistake_in("") == "1: expected @code, but the file ends"
  expect mistake_in("\nPlumbing") == "2: this text comes before the first @ line"
  expect mistake_in("@code") == "1: @code needs something after it"
  expect mistake_in("@code A\n@effective 2019-02-29")
    == "2: 2019-02-29 isn't a date such as 2021-03-15"
  expect mistake_in("{top}Stray text") == "2: @effective takes no text below it"
  expect mistake_in(top) == "2: expected @section, but the file ends"
  expect mistake_in("{top}@section Scope") == "3: \"Scope\" isn't a section number"
  expect mistake_in("{top}@section 1\n @sectoin 2") == "4: expected @section, but found @sectoin"
  expect mistake_in("{top}@section 1\n@section 1") == "4: there's already a section 1, at line 3"
}

test "no text makes it panic" (text: Text) {
  _ = mistake_in(each("", top, "{top}@section ") + text)
}
