import ./directives { Mistake }

const top = "@amendment Ord. 1\n@effective 2019-07-01\n"

fn actions(changes: Str) -> List<Action> {
  parse(top + changes, "a.txt")[0].clauses.map(clause => written_out(clause).action)
}

fn written_out(clause: Clause) -> Change {
  :change(change) = clause else panic("it isn't a @readopt")
  change
}

fn mistake_in(changes: Str) -> Text {
  _ = parse(top + changes, "a.txt") catch Mistake(mistake) {
    return "{mistake.line}: {mistake.message}"
  }

  "none"
}

test "a file can hold several amendments" {
  second = "@amendment Ord. 2\n@title Frost\n@effective 2020-01-01\n@repeal 2\n@repeal 3"
  found = parse("{top}@repeal 1\n{second}", "a.txt")
  expect found.map(each => "{each.name}|{each.title}|{each.effective}|{each.file}")
    == ["Ord. 1||2019-07-01|a.txt", "Ord. 2|Frost|2020-01-01|a.txt"]
  expect found[1].clauses.map(clause => written_out(clause).line) == [7, 8]
}

test "each kind of change is read" {
  (heading, text) = (words.split_sequel("Scope"), words.split("New text."))
  expect actions("@replace 1 Scope\nNew text.") == [:replace("1", heading, text)]
  expect actions("@insert 1.1 Scope\nNew text.") == [:insert("1.1", heading, text)]
  expect actions("@append 1\nNew text.") == [:append("1", text)]
  expect actions("@repeal 1") == [:repeal("1")]
}

test "quoted words can run on to the next line" {
  [:amend("1", found)] = actions(
    "@amend 1\n@after at least\n@strike 12\ninches\n@add 2 feet"
  ) else {
    panic("it should be one @amend")
  }

  expect [found.after, found.struck, found.added].map(part => words.join(part))
    == ["at least", "12 inches", "2 feet"]
}

test "renumberings that follow each other are one change" {
  found = actions("@renumber 1 to 2\n@renumber 2 to 1\n@repeal 3\n@renumber 4 to 3")
  expect found.map(action => action.summary())
    == ["renumber 1 to 2, 2 to 1", "repeal 3", "renumber 4 to 3"]
}

test "a @readopt stands wherever a change may, and parts two renumberings" {
  source = "{top}@readopt Ord. 7\n@renumber 1 to 2\n@readopt Local Law 8\n@renumber 2 to 1"
  expect parse(source, "a.txt")[0].clauses.map(clause => clause.summary())
    == ["readopt Ord. 7", "renumber 1 to 2", "readopt Local Law 8", "renumber 2 to 1"]
}

test "a mistake is reported with its line" {
  expect mistake_in("@delete 1")
    == "3: expected one of @replace @amend @append @insert @renumber @repeal @readopt, but found @delete"
  expect mistake_in("").ends_with("but the file ends")
  expect mistake_in("@amend 1\n@add words") == "4: expected @after or @strike, but found @add"
  expect mistake_in("@amend 1\n@after words") == "4: expected @strike or @add, but the file ends"
  expect mistake_in("@amend 1\n@strike") == "4: @strike needs some words"
  expect mistake_in("@append 1") == "3: @append needs some words"
  expect mistake_in("@repeal 1 and 2") == "3: \"1 and 2\" isn't a section number"
  expect mistake_in("@repeal 1\nNew text.") == "3: @repeal takes no text below it"
  expect mistake_in("@readopt") == "3: @readopt needs something after it"
  expect mistake_in("@readopt Ord. 7\nOrd. 8") == "3: @readopt takes no text below it"
  expect mistake_in("@renumber 1 2") == "3: expected two numbers, as in @renumber 305.5 to 305.6"
  expect mistake_in("@renumber 1 to 1") == "3: the old and new numbers are the same"
  expect mistake_in("@renumber 1 to 2\n@renumber 1 to 3") == "4: section 1 is renumbered twice"
}

test "no text makes it panic" (text: Text) {
  _ = mistake_in(each("", "@renumber ", "@amend 1\n@strike ", "@insert ", "@readopt ") + text)
}
