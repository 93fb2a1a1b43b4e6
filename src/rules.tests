import ./fixtures { code_of, edition, library_of, ordinance, rules_on }

const base = "@section 1\nOne.\n@section 2\nTwo."

fn texts(rules: Rules) -> List<Text> {
  rules.register.sections.map(
    section => "{section.current().number} {words.join(section.current().words.value)}"
  )
}

test "an amendment counts from its effective date" {
  source = ordinance(1, "@replace 1\nNew.")
  expect texts(rules_on("2018-12-31", code_of(base, source))) == ["1 One.", "2 Two."]
  expect texts(rules_on(each("2019-01-01", "9999-12-31"), code_of(base, source)))
    == ["1 New.", "2 Two."]
  expect rules_on("2019-01-01", code_of(base, source)).name_and_date(1)
    == "Ord. 1, effective 2019-01-01"
}

test "amendments go by date, and then by name, whatever order they're loaded in" {
  early = ordinance(1, "@append 1\nA")
  ninth = ordinance(9, "@append 1\nB", on: "2020-01-01")
  tenth = ordinance(10, "@append 1\nC", on: "2020-01-01")
  source = each(early + ninth + tenth, tenth + ninth + early, ninth + tenth + early)
  expect texts(rules_on("2020-01-01", code_of(base, source)))[0] == "1 One.\n\nA\n\nB\n\nC"
}

test "a change that fails is reported, and the amendment's others are made" {
  source = ordinance(1, "@amend 1\n@strike Won\n@replace 2\nNew.")
  rules = rules_on("2020-01-01", code_of(base, source))
  expect texts(rules) == ["1 One.", "2 New."]
  expect rules.problems.map(each => (each.step, each.change.line, each.obstacle, each.sections))
    == [(1, 3, :words_absent("Won"), [0])]
  expect rules_on("2018-12-31", code_of(base, source)).problems.is_empty()
}

test "a change that counted on a failed renumbering doesn't land on the wrong section" {
  source = ordinance(1, "@renumber 1 to 2\n@replace 2\nMeant for one.")
    + ordinance(2, "@append 2\nMeant for two.")
  rules = rules_on("2021-01-01", code_of(base, source))
  expect texts(rules) == ["1 One.", "2 Two.\n\nMeant for two."]
  expect rules.problems.map(each => each.obstacle) == [:number_taken("2"), :in_doubt("2")]
}

test "a subsection that failed to move out doesn't go with its parent" {
  source =
    ordinance(1, "@renumber 1.1 to 2\n@append 1\nMore.\n{each("@repeal 1", "@renumber 1 to 3")}")
  rules = rules_on("2021-01-01", code_of("{base}\n@section 1.1\nKeep.", source))
  expect texts(rules) == ["1 One.\n\nMore.", "2 Two.", "1.1 Keep."]
  expect rules.problems.map(each => each.obstacle) == [:number_taken("2"), :in_doubt("1.1")]
}

test "a failed move of a subsection that isn't there doesn't hold up its parent" {
  rules = rules_on("2021-01-01", code_of(base, ordinance(1, "@renumber 1.1 to 3\n@repeal 1")))
  expect texts(rules) == ["1 ", "2 Two."]
  expect rules.problems.map(each => each.obstacle) == [:no_section("1.1")]
}

test "a change to a number that has moved is reported at the section that had it" {
  source = ordinance(1, "@renumber 2 to 3") + ordinance(2, "@repeal 2")
  expect rules_on("2021-01-01", code_of(base, source)).problems
      .map(each => (each.obstacle, each.sections))
    == [(:no_section("2"), [1])]
}

test "only a reference to this code can be quoted by its new number" {
  code = each("Test", "Fire")
  source = ordinance(1, "@renumber 2 to 3\n@amend 1\n@strike Section 3 of\n@add all of")
  rules = rules_on(
    "2021-01-01",
    code_of("@section 1\nSee Section 2 of the {code} Code\n@section 2", source),
  )
  expect texts(rules)[0]
    == if code == "Test" {
      "1 See all of the Test Code"
    } else {
      "1 See Section 2 of the Fire Code"
    }

  expect rules.problems.size == if code == "Test" { 0 } else { 1 }
}

// Returns the rules with a 2021 edition of this `body`, which takes effect on 2022-07-01.
fn with_next(date: Str, body: Str, source: Str = "") -> Rules {
  rules_on(
    date,
    library_of([edition("2018", "2018-01-01", base), edition("2021", "2022-07-01", body)], source),
  )
}

test "an edition governs from its first day, and just the amendments before that lapse" {
  source = ordinance(1, "@append 1\nOld.\n@repeal 8")
    + ordinance(5, "@append 1\nNew.\n@repeal 9", on: "2022-07-01")
  before = with_next("2022-06-30", "@section 1\nUno.", source)
  expect texts(before) == ["1 One.\n\nOld.", "2 Two."]
  expect before.problems.map(each => each.obstacle) == [:no_section("8")]
  after = with_next("2022-07-01", "@section 1\nUno.", source)
  expect texts(after) == ["1 Uno.\n\nNew.", "2 "]
  expect after.problems.map(each => each.obstacle) == [:no_section("9")]
  expect after.local_steps().map(step => after.amendment(step).name) == ["Ord. 5"]
}

test "an edition continues a section that an amendment moved or repealed, and not one that it inserted" {
  source = ordinance(1, "@repeal 1\n@renumber 2 to 3\n@insert 2\nLocal.\n@insert 4\nFour.")
  expect texts(with_next("2023-01-01", "{base}\n@section 4\nFour.", source))
    == ["1 One.", "2 Two.", "2 ", "4 ", "4 Four."]
}
