// Quoting a mixed number, and what only looks like one.
import ./changes { Obstacle }
import ./fixtures { catalog_on, code_of, edition, library_of, ordinance }
import ./search { Query }
import ./stories { fifth }
import ./words

// Returns how section 1 reads once each of these ordinances has amended it, and what was reported.
fn amended(text: Str, edits: [Text]) -> (Text, List<Obstacle?>) {
  source = List.filled_by(edits.size, at => ordinance(at + 1, "@amend 1\n{edits[at]}")).join("")
  book = catalog_on("2030-01-01", code_of("@section 1\n{text}", source))
  (words.join(book.reading(0)), book.rules.problems.map(problem => problem.obstacle))
}

test "a fraction that an amendment added can't be quoted without its whole number" {
  edits: List<Text> = ["@after a 1\n@add 1/2", "@strike 1/2 inch\n@add 3/4 inch"]
  expect amended("Use a 1 inch drain.", edits)
    == ("Use a 1 1/2 inch drain.", [:words_absent("1/2 inch")])
  expect amended("Use a 1 inch drain and a 1/2 inch vent.", edits)
    == ("Use a 1 1/2 inch drain and a 3/4 inch vent.", [])
}

test "a count and a wire size are two words" {
  text = "Run 2 12/2 cables to the kitchen, and one 12/2 cable to the bath."
  expect amended(text, ["@strike 12/2\n@add 10/2"]) == (text, [:words_ambiguous("12/2")])
  expect amended("Run 3 1/0 AWG conductors.", [
    "@strike 1/0 AWG\n@add 2/0 AWG",
    "@strike 3\n@add 4",
  ]) == ("Run 4 2/0 AWG conductors.", [])
}

type Small = Int where 0 <= it <= 120

// Returns the ways to arrive at "Use {whole}{joint}{fraction} here", as a text and changes to it.
fn makings(whole: Int, joint: Str, fraction: Str) -> List<(Text, List<Text>)> {
  var found: List<(Text, List<Text>)> = [
    ("Use {whole}{joint}{fraction} here", []),
    ("Use it here", ["@strike it\n@add {whole}{joint}{fraction}"]),
  ]
  if joint == " " {
    found.push(("Use {whole} here", ["@after Use {whole}\n@add {fraction}"]))
    found.push(("Use {fraction} here", ["@after Use\n@add {whole}"]))
    found.push(("Use {whole} or {fraction} here", ["@strike or"]))
  } else {
    found.push(("Use {whole}{joint}some here", ["@strike some\n@add {fraction}"]))
  }

  found
}

// Checks that a part can be quoted just when the parts aren't `is_one_word`, and the whole always.
fn expect_quotable(whole: Int, joint: Str, fraction: Str, is_one_word: Bool) {
  for (text, edits) in makings(whole, joint, fraction) {
    expect amended(text, edits) == ("Use {whole}{joint}{fraction} here", [])
    expect amended(text, edits + ["@strike {whole}{joint}{fraction}\n@add it"])
      == ("Use it here", [])
    for part in ["@strike Use {whole}", "@strike {fraction} here", "@after Use {whole}\n@add or"] {
      expect amended(text, edits + [part]).1.size == if is_one_word { 1 } else { 0 }
    }
  }
}

test "two numbers are quoted as one just when they're a mixed number, whoever wrote them" (
  whole: Small,
  top: Small,
  bottom: Small,
) {
  (joint, low, high) = (each(" ", "-", "–"), top % 100, bottom % 100)

  // A hyphen also joins a larger whole number to a fraction, as it does the ends of a range.
  is_joined = whole <= 99 or joint == "-"
  expect_quotable(whole, joint, "{low}/{high}", is_joined and low < high)
  expect_quotable(whole, joint, "{low}/{low}", false)
  expect_quotable(whole, joint, "½", whole <= 99)
}

test "a mixed number is two words if a row has it apart, whoever wrote them" {
  (text, change) = each(
    ("  Sink 1  inch", "@strike inch\n@add 1/2 inch"),
    ("  Sink 1", "@after Sink 1\n@add\n  1/2 inch"),
  )
  expect amended(text, [Text(change), "@strike 1/2\n@add 3/4"]).1.is_empty()
}

test "a mixed number's whole part isn't cited, whoever wrote its fraction" {
  source = ordinance(1, "@amend 1\n@after or 2\n@add 1/2\n@renumber 2 to 3")
  book =
    catalog_on("2030-01-01", code_of("@section 1\nSee Section 1 or 2 inches.\n@section 2", source))
  expect words.join(book.reading(0)) == "See Section 1 or 2 1/2 inches."
}

test "a readopted fraction is part of its mixed number, for a quotation and for a search" {
  text = "@section 1\nUse a 1 inch drain."
  (first, second) = (edition("2018", "2018-01-01", text), edition("2021", "2022-01-01", text))
  source = ordinance(1, "@amend 1\n@after a 1\n@add 1/2")
    + fifth("@readopt Ord. 1\n@amend 1\n@strike 1/2 inch\n@add 3/4 inch")
  book = catalog_on("2022-03-01", library_of([first, second], source))
  expect words.join(book.reading(0)) == "Use a 1 1/2 inch drain."
  expect book.rules.problems.map(problem => problem.obstacle) == [:words_absent("1/2 inch")]
  expect book.search(Query("1½")) == [0] and book.search(Query("1/2")).is_empty()
}

test "a fraction after a number over 99 can be quoted alone, but a search doesn't find it alone" {
  source = ordinance(1, "@amend 7\n@strike 1/2\n@add 3/4")
  book = catalog_on("2022-03-01", code_of("@section 7\nAllow 100 1/2 inches.", source))
  expect words.join(book.reading(0)) == "Allow 100 3/4 inches." and book.rules.problems.is_empty()
  expect book.search(Query("100¾")) == [0] and book.search(Query("3/4")).is_empty()
}
