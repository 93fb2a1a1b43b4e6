import ./fixtures { code_of, ordinance, rules_on }

const definitions = """
  @section 2
  "Trap" means a seal.

  “Trap arm” shall mean the pipe after a trap.

  "Assembly" includes a box.

  "Stop" is painted on each valve.
  """

// Returns each term in the first section, with the number of the section that defines it.
fn terms(first: Str, source: Str = "", date: Str = "2030-01-01") -> List<Text> {
  book = rules_on(date, code_of("{first}\n{definitions}", source)).register
  passage = book.sections[0].current().words.value
  Glossary(book).uses(book, 0).map(found => {
    number = book.sections[found.definition.section].current().number
    "{words.join(passage[found.start..found.end])} {number}"
  })
}

test "the longest term wins, in any case and in the plural" {
  expect terms("@section 1\nTRAPS, trap arms and assemblies. A trap armor.")
    == ["TRAPS 2", "trap arms 2", "assemblies 2", "trap 2"]
}

test "part of a word isn't a term, and nor is just any quotation" {
  expect terms("@section 1\nStop at the strap or trapdoor.").is_empty()
}

test "a definition links to others, but not to itself" {
  expect terms("@section 1\n\"Vent\" means a vent for a trap.\n\nAdd a vent.")
    == ["trap 2", "vent 1"]
}

test "a term is defined only while its definition is in force" {
  source = ordinance(1, "@insert 3\n\"Vent\" means air.") + ordinance(2, "@repeal 2")
  passage = "@section 1\nVent each trap."
  expect terms(passage, source, "2018-12-31") == ["trap 2"]
  expect terms(passage, source, "2019-01-01") == ["Vent 3", "trap 2"]
  expect terms(passage, source, "2020-01-01") == ["Vent 3"]
}

test "the nearest of two definitions applies" {
  special = "@section 7.1\n\"Trap\" means a grease trap."
  expect terms("@section 7.2\nA trap.\n{special}") == ["trap 7.1"]
  expect terms("@section 8\nA trap.\n{special}") == ["trap 2"]
}

test "a tube isn't a tub, and an apostrophe's style doesn't hide a term" {
  defined = "@section 3\n\"Tub\" means a bath.\n\n\"Owner's agent\" means a builder."
  expect terms("@section 1\nTubes, tubs and the owner’s agent.\n{defined}")
    == ["tubs 3", "owner’s agent 3"]
}

// `other` is another word, which only looks like the term's plural.
table Noun | singular: Str | plural: Str | other: Str {
  tub      | "tub"         | "tubs"      | "tubes"
  tap      | "tap"         | "taps"      | "tapes"
  pan      | "pan"         | "pans"      | "panes"
  box      | "box"         | "boxes"     | "boxers"
  gas      | "gas"         | "gases"     | "gashes"
  switch   | "switch"      | "switches"  | "switched"
  flush    | "flush"       | "flushes"   | "flusher"
  gazebo   | "gazebo"      | "gazeboes"  | "gaze"
  hose     | "hose"        | "hoses"     | "hosts"
  supply   | "supply"      | "supplies"  | "supplied"
}

test "a term is found in each form that it can take, and in no other word" (
  noun: Noun,
  is_capitals: Bool,
) {
  owners = ["", "owner's ", "owner’s ", "P-", "P\u{2011}"]
  (as_defined, as_used) = each((0, 0), (1, 2), (2, 1), (3, 4), (4, 3))
  forms = [noun.singular, noun.other, noun.plural].map(form => {
    phrase = "{owners[as_used]}{form}"
    if is_capitals { phrase.upper_ascii() } else { phrase }
  })

  defined = "@section 3\n\"{owners[as_defined]}{noun.singular}\" means a part."
  expect terms("@section 1\n{forms.join(", ")}\n{defined}")
    == [forms[0], forms[2]].map(form => "{words.normalized(form)} 3")
}
