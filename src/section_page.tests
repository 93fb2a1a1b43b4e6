import ./fixtures { catalog_on, code_of, ordinance }
import ./readers { lines_of }

fn shown(sections: Str, source: Str, id: SectionId = 0) -> List<Text> {
  lines_of(lay_out(catalog_on("2030-01-01", code_of(sections, source)), id, 200))
}

const base = "@section 1 Depth\nBury it 12 inches deep."

test "a section that was never amended names nothing" {
  expect shown(base, "") == ["1 Depth", "Bury it 12 inches deep."]
}

test "each kind of change names its amendment, even if it left no words" {
  (change, credit) = each(
    ("@replace 1\nNew.", "Replaced"),
    ("@amend 1\n@strike deep", "Words changed"),
    ("@append 1\nMore.", "Text added"),
    ("@renumber 1 to 2", "Renumbered from 1"),
    ("@repeal 1", "Repealed"),
  )
  expect shown(base, ordinance(1, change))[1] == "◆ {credit} by Ord. 1, effective 2019-01-01"
  expect shown(base, ordinance(1, "@insert 2"), 1)
    == ["2", "◆ Inserted by Ord. 1, effective 2019-01-01"]
}

test "each amendment is named once, and each paragraph names its own" {
  source = ordinance(1, "@append 1\nOr heat it.")
    + ordinance(2, "@amend 1\n@strike heat\n@add wrap\n@amend 1\n@strike Or\n@add Else")
    + ordinance(3, "@amend 1\n@strike deep")
  expect shown(base, source) == [
    "1 Depth",
    "◆ Text added by Ord. 1, effective 2019-01-01",
    "◆ Words changed by Ord. 2, effective 2020-01-01; by Ord. 3, effective 2021-01-01",
    "Bury it 12 inches.",
    "",
    "Else wrap it. [Ord. 1; Ord. 2]",
  ]
}

test "a change that failed is reported at its section" {
  expect shown(base, ordinance(1, "@amend 1\n@strike 2 inches"))[1]
    == "! Ord. 1 can't amend 1: the words “2 inches” aren't there."
}

test "a reference shows its section's number today, and says what has happened to it" {
  citing = "@section 1\nSee Sections 2, 3, 4 and 9.\n@section 2\n@section 3\n@section 4"
  source = ordinance(1, "@renumber 2 to 5\n@renumber 3 to 6\n@insert 2")
    + ordinance(2, "@renumber 5 to 7\n@repeal 6")
  expect shown(citing, source)[1]
    == "See Sections 7 [renumbered from 2 by Ord. 1 and Ord. 2], "
      + "6 [renumbered from 3 by Ord. 1; repealed by Ord. 2], 4 and 9 [no such section]."
}

test "a vacant number means its last section, even if that replaced another in one amendment" {
  source = ordinance(1, "@repeal 2\n@insert 2")
    + ordinance(2, "@renumber 2 to 3")
    + ordinance(3, "@replace 1\nSee Section 2.")
  expect shown("@section 1\n@section 2", source)[2]
    == "See Section 3 [renumbered from 2 by Ord. 2]."
}

test "a reference in a heading or a preview follows its section too" {
  sections = "@section 1 Exceptions to Section 2\nSee Section 4.\n@section 2\n@section 3\n"
    + "@section 4\nTest it by Section 3."
  source = ordinance(1, "@renumber 2 to 5\n@insert 2\n@repeal 3")
  book = catalog_on("2030-01-01", code_of(sections, source))
  expect links.preview(book, links.in_section(book, 0)[0])
    == "4: Test it by Section 3 [repealed by Ord. 1]."
  expect shown(sections, source)[0] == "1 Exceptions to Section 5 [renumbered from 2 by Ord. 1]"
}

test "a remark names an amendment once, though it moved the section twice" {
  source = ordinance(1, "@renumber 2 to 3\n@insert 2\n@renumber 3 to 4")
  expect shown("@section 1\nSee Section 2.\n@section 2", source)[1]
    == "See Section 4 [renumbered from 2 by Ord. 1]."
}

test "an added 's joins the word before it, and the section names its amendment" {
  mark = each("'", "’")
  source = ordinance(1, "@amend 105\n@after owner\n@add {mark}s")
  expect shown("@section 105\nGet the owner consent in writing.", source) == [
    "105",
    "◆ Words changed by Ord. 1, effective 2019-01-01",
    "Get the owner{mark}s consent in writing.",
  ]
}

test "a list runs on to a number that begins a row, unless that numbers an item" {
  rows = "  See Sections 305 and\n  12. Vents\n  See Sections 305 and\n  12 for vents"
  sections = "@section 100 Vents\n{rows}\n@section 12\n@section 305"
  expect shown(sections, ordinance(1, "@repeal 12")) == [
    "100 Vents",
    "  See Sections 305 and",
    "  12. Vents",
    "  See Sections 305 and",
    "  12 [repealed by Ord. 1] for vents",
  ]
}
