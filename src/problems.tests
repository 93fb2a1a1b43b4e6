import ./fixtures { code_of, ordinance, rules_on }

fn reports(changes: Str) -> List<Text> {
  base = "@section 1\nA pipe or a pipe.\n@section 2\n@section 3"
  source = ordinance(1, "@repeal 2\n@renumber 3 to 4") + ordinance(2, changes)
  assembled = rules_on("2021-01-01", code_of(base, source))
  assembled.problems.map(problem => describe(assembled, problem))
}

test "a missing section is reported, with what became of it" {
  expect reports("@repeal 9") == ["Ord. 2 can't repeal 9: there's no section 9."]
  expect reports("@replace 2") == ["Ord. 2 can't replace 2: 2 was repealed by Ord. 1."]
  expect reports("@append 3\nA") == ["Ord. 2 can't append to 3: 3 was renumbered 4 by Ord. 1."]
}

test "words that can't be placed are quoted" {
  expect reports("@amend 1\n@after A\n@strike copper\ntube")
    == ["Ord. 2 can't amend 1: the words “A copper tube” aren't there."]
  expect reports("@amend 1\n@strike pipe")
    == ["Ord. 2 can't amend 1: the words “pipe” are there more than once."]
}

test "a clash of numbers is reported, and so is what depended on it" {
  expect reports("@insert 1\n@repeal 1") == [
    "Ord. 2 can't insert 1: there would be two sections 1.",
    "Ord. 2 can't repeal 1: an earlier change of its own left the number 1 in doubt.",
  ]
}

test "what happens to a number later in the amendment isn't given as the reason" {
  expect reports("@insert 9.1\n@repeal 9\n@renumber 9.1 to 9\n@repeal 9")
    == ["Ord. 2 can't repeal 9: there's no section 9."]
}
