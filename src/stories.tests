// The editions and ordinances that the tests of several modules share.
import ./fixtures { edition, ordinance }

// Returns an Ord. 5 that comes soon after the 2021 edition.
pub fn fifth(changes: Str = "@readopt Ord. 1") -> Text { ordinance(5, changes, on: "2022-03-01") }

// Two editions, and an amendment of the first, that use the same numbers for different sections.
pub const edition_2018 = edition(
  "2018",
  "2018-01-01",
  """
    @section 305.4 Freezing
    Bury pipe 12 inches deep.
    @section 305.4.1 Sewers
    Bury sewers too.
    @section 305.5 Sleeves
    Sleeve pipe in concrete.
    @section 312 Tests
    Test pipe laid under Section 305.4.
    @section 504.1 Valves
    Fit a relief valve.
    """,
)

pub const ordinance_1 = ordinance(1, """
  @amend 305.4
  @strike 12
  @add 36
  @repeal 312
  @renumber 504.1 to 504.2
  @insert 504.1 Straps
  Strap the heater.
  """)

pub const sections_2021 = """
  @section 305.5 Plates
  Shield pipe at studs.
  @section 305.6 Freezing
  Bury pipe 18 inches deep.
  @section 305.6.1 Sewers
  Bury sewers too.
  @section 312 Tests
  Test pipe laid under Section 305.6.
  @section 504.1 Valves
  Fit a relief valve.
  """

pub const edition_2021 =
  edition("2021", "2022-01-01", "@repeal 305.5\n@renumber 305.4 to 305.6\n{sections_2021}")

// Each would work in the other's edition.
pub const ordinances_3_and_4 = ordinance(3, "@repeal 305.6", on: "2021-12-31")
  + ordinance(4, "@amend 305.6\n@strike 36\n@add 48", on: "2023-01-01")

fn steady_sections(pipe: Str, feet: Int) -> Text {
  """
    @section 305.4 Freezing
    Bury {pipe} 12 inches deep.
    @section 312 Tests
    Test pipe with air.
    @section 708.1 Cleanouts
    Space them {feet} feet apart.
    """
}

// Three editions that reword their sections, and keep their numbers.
pub const steady_editions: List<Text> = [
  edition("2018", "2018-01-01", steady_sections("pipe", 100)),
  edition("2021", "2022-01-01", steady_sections("all pipe", 75)),
  edition("2024", "2025-01-01", steady_sections("all pipe", 75)),
]

// Ord. 1 and Ord. 2, which lapse with the first of them.
pub const lapsed = ordinance(
  1,
  "@amend 305.4\n@strike 12\n@add 36\n@repeal 312\n@insert 504.3 Straps\nStrap the heater once.",
) + ordinance(2, "@amend 504.3\n@strike once\n@add twice\n@amend 708.1\n@strike 100\n@add 50")

// Its words are only in the next edition.
pub const third = ordinance(3, "@amend 708.1\n@strike 75\n@add 60")

pub const both_and_more = "@readopt Ord. 1\n@readopt Ord. 2\n@amend 305.4\n@strike 36\n@add 42"

const unmoved = """
  @section 312 Tests
  Test pipe with air.
  @section 313 Fees
  Pay $50.
  @section 504.1 Valves
  Fit a relief valve.
  """

const first_sections = """
  @section 305.4 Freezing
  Bury pipe 12 inches deep.
  @section 305.5 Sleeves
  Sleeve pipe in concrete.
  {unmoved}
  """

const later_sections = """
  @section 305.4 Corrosion
  Wrap pipe for 12 inches past a footing.
  @section 305.5 Plates
  Shield pipe at studs.
  @section 305.6 Freezing
  Bury pipe 12 inches deep.
  {unmoved}
  """

// Three editions, of which the second gives 305.4 and 305.5 to other sections.
pub const shifting_editions: List<Text> = [
  edition("2018", "2018-01-01", first_sections),
  edition("2021", "2022-01-01", "@repeal 305.5\n@renumber 305.4 to 305.6\n{later_sections}"),
  edition("2024", "2025-01-01", later_sections),
]

// Returns an Ord. 1 whose second change is `to_sleeves`.
pub fn three_changes(to_sleeves: Str = "@replace 305.5\nUse steel sleeves.") -> Text {
  ordinance(1, "@amend 305.4\n@strike 12\n@add 36\n{to_sleeves}\n@append 312\nCall a day ahead.")
}

pub const shift_and_replace = ordinance(1, "@renumber 312 to 313\n@renumber 313 to 314")
  + ordinance(2, "@replace 313\nTest it twice.")

pub const cite_move_and_quote = ordinance(1, "@append 504.1\nTest it under Section 312.")
  + ordinance(2, "@renumber 312 to 314\n@insert 312 Inspection")
  + ordinance(3, "@amend 504.1\n@after Section 314\n@add before backfill")

pub const all_three = "@readopt Ord. 1\n@readopt Ord. 2\n@readopt Ord. 3"
