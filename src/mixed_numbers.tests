// Quoting a mixed number, and what only looks like one.
import ./catalog { Catalog }
import ./changes { Obstacle }
import ./fixtures { nth_ordinance, rules_on }
import ./words

// Returns how section 1 reads once each of these ordinances has amended it, and what was reported.
fn amended(text: Str, edits: [Text]) -> (Text, List<Obstacle>) {
  source = List.filled_by(edits.size, at => nth_ordinance(at + 1, "@amend 1\n{edits[at]}")).join("")
  book = Catalog(rules_on("2030-01-01", "@section 1\n{text}", source))
  (words.join(book.reading(0)), book.rules.problems.map(problem => problem.obstacle))
}

test "a fraction that an amendment added can't be quoted without its whole number" {
  edits: List<Text> = ["@after a 1\n@add 1/2", "@strike 1/2 inch\n@add 3/4 inch"]
  expect amended("Use a 1 inch drain.", edits)
    == ("Use a 1 1/2 inch drain.", [:words_absent("1/2 inch")])
  expect amended("Use a 1 inch drain and a 1/2 inch vent.", edits)
    == ("Use a 1 1/2 inch drain and a 3/4 inch vent.", [])
}

test "a count and a wire size are two words" {
  text = "Run 2 12/2 cables to the kitchen, and one 12/2 cable to the bath."
  expect amended(text, ["@strike 12/2\n@add 10/2"]) == (text, [:words_ambiguous("12/2")])
  expect amended("Run 3 1/0 AWG conductors.", [
    "@strike 1/0 AWG\n@add 2/0 AWG",
    "@strike 3\n@add 4",
  ]) == ("Run 4 2/0 AWG conductors.", [])
}
