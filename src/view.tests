import ./fixtures { code_of, library_of }
import ./screens { Desk, desk_on, down, end, escape, right, sample, up }

test "no rules are shown until there's a date that the rulebook covers" {
  var desk = Desk(sample())
  expect not desk.press("").contains("Scope")
  expect desk.press("2021-02-30\r").contains("That isn't a date")
  expect desk.press("\x152017-12-31\r").contains("only took effect on 2018-01-01")
  screen = desk.press("\x152018-01-01\r")
  expect screen.contains("Permit date 2018-01-01") and screen.contains("This code applies")
}

test "the top line names the edition after the date, and cuts the title short first" {
  (named, columns, line) = each(
    ("", 70, "Permit date 2022-01-01 Plumbing Code 0 amendments (a)"),
    ("@edition 2021", 80, "Permit date 2022-01-01 2021 edition Plumbing Code 0 amendments (a)"),
    ("@edition 2021", 64, "Permit date 2022-01-01 2021 edition Plumb… 0 amendments (a)"),
    ("@edition 2021", 59, "Permit date 2022-01-01 2021 edition … 0 amendments (a)"),
    ("@edition 2021", 40, "Permit date 2022-01-01 2021 edition …"),
  )
  book = "@code Plumbing Code\n{named}\n@effective 2022-01-01\n@section 1"
  var desk = Desk(library_of([book]), (columns, 12))
  expect desk.press("2022-01-01\r").lines()[0].words().list().join(" ") == line
}

test "Esc quits at the first date, and later keeps the date as it was" {
  var first = Desk(sample()), later = desk_on("2020-01-01")
  _ = first.press(escape)
  expect first.session.has_quit()
  expect later.press("d2024{escape}").contains("Permit date 2020-01-01")
    and not later.session.has_quit()
}

test "another date shows the same section as it stood then" {
  var desk = desk_on("2019-06-30")
  expect desk.read(right.repeat(6))
    .starts_with("305.4 Freezing A water service shall be buried not less than 12 inches")
  text = desk.read("d2019-07-01\r")
  expect text.contains("by Ord. 2019-14, effective 2019-07-01") and text.contains("36 inches")
}

test "a section keeps its place across a renumbering, and one that's too new is left" {
  var desk = desk_on("2021-03-14")
  expect desk.read(right.repeat(14)).starts_with("504.1 Relief valve")
  expect desk.read("d2021-03-15\r").starts_with("504.2 Relief valve")
  expect desk.read(up).starts_with("504.1 Seismic straps")
  screen = desk.press("d2021-03-14\r")
  expect screen.contains("didn't exist on this date") and not screen.contains("Seismic")
}

test "the ends of the book stop the arrows" {
  var desk = desk_on("2018-01-01")
  expect desk.read(up) == "101 Administration"
  expect desk.read(end + down).starts_with("1002.2 Drum traps")
}

test "reading on shows every line, even of a section that's taller than the screen" {
  var source = "@code Long\n@effective 2018-01-01\n"
  for line in 0..60 {
    if line is 0 | 3 | 5 | 40 { source.add("@section {line}\n") }
    source.add("  w{line}.\n")
  }

  var desk = Desk(library_of([source]), (50, 12))
  var seen = desk.press("2018-01-01\r")
  key = each(down, " ")
  for _ in 0..70 { seen.add(desk.press(key)) }
  for line in 0..60 { expect seen.contains("w{line}.") }
}

test "a reference is followed to its renumbered section, and b comes back" {
  var desk = desk_on("2021-03-15")
  expect desk.read(right.repeat(16))
    .contains("Section 504.2 [renumbered from 504.1 by Ord. 2021-03]")
  expect desk.press("\t").contains("504.2 Relief valve: Each storage")
  expect desk.read("\r").starts_with("504.2 Relief valve")
  expect desk.read("b").starts_with("504.3 Discharge pipe")
  expect desk.read("\r").starts_with("504.2 Relief valve")
  expect desk.press("bb").contains("nowhere to go back")
}

test "a reference to a repealed section says so, but not before the repeal" {
  var before = desk_on("2021-03-14"), after = desk_on("2021-03-15")
  expect before.read(right.repeat(10)).contains("Section 312.3 may be used")
  expect before.read("\t\r").contains("hold air at 5 psi")
  expect after.read(right.repeat(10))
    .contains("Section 312.3 [repealed by Ord. 2021-03] may be used")
  expect after.read("\t\r") == "312.3 Air test ◆ Repealed by Ord. 2021-03, effective 2021-03-15"
}

test "a reference to no section says so, and leads nowhere" {
  book = "@code Code\n@effective 2018-01-01\n@section 1\n@section 2\nSee Section 9."
  var desk = Desk(library_of([book]))
  expect desk.press("2018-01-01\r{right}\t").contains("No section had this number")
  expect desk.read("\r") == "2 See Section 9 [no such section]."
  expect desk.read("h").ends_with("See Section 9 [no such section].")
}

test "a history calls a rulebook with no @edition by its title" {
  var desk = Desk(library_of(["@code Gas Code\n@effective 2018-01-01\n@section 1"]))
  expect desk.read("2018-01-01\rh") == "◆ Base text of the Gas Code, effective 2018-01-01 1"
}

test "a defined term is explained below, and leads to its paragraph on a small screen" {
  var desk = Desk(sample(), (60, 12))
  _ = desk.press("2020-01-01\r{right.repeat(6)}")
  expect desk.press("\t\x1b[Z").contains("\"Finished grade\" means the level")
  screen = desk.press("\r")
  expect screen.contains("\"Finished grade\" means the level") and not screen.contains("Air gap")
}

test "a search shows its results as it's typed, and n goes through them" {
  var desk = desk_on("2024-01-01")
  expect desk.press("/buried").contains("2 sections found")
  expect desk.read(down).starts_with("305.4.1 Sewer depth")
  expect desk.read("\r").starts_with("305.4.1 Sewer depth")
  expect desk.read("n").starts_with("305.4 Freezing") and desk.press("").contains("Result 1 of 2")
  expect desk.read("bb") == "101 Administration"
}

const three_pipes = "@section 1\nA pipe.\n@section 2\nA pipe.\n@section 3\nA pipe."

test "a key that has nothing to work on says so" {
  var desk = desk_on("2022-03-01", code_of(three_pipes))
  expect desk.press("n").contains("Press / to search.")
  expect desk.press("\t").contains("This section has no references or defined terms.")
  expect desk.press("\r").contains("Press Tab to choose a reference or a defined term first.")
}

test "N goes from the first result to the last, and Backspace comes back" {
  var desk = desk_on("2022-03-01", code_of(three_pipes))
  expect desk.read("/pipe\r") == "1 A pipe."
  expect desk.read("N") == "3 A pipe." and desk.press("").contains("Result 3 of 3 for “pipe”.")
  expect desk.read("\x7f") == "1 A pipe."
}

test "letters in a search aren't commands, and Esc leaves her where she was" {
  var desk = desk_on("2024-01-01")
  expect desk.press("/qdb\r").contains("0 sections found") and not desk.session.has_quit()
  expect desk.read(escape) == "101 Administration"
}

test "a narrow screen can be searched too" {
  var desk = Desk(sample(), (40, 12))
  expect desk.press("2024-01-01\r/604.1").contains("Maximum flow rates")
  expect desk.read("\r").starts_with("604.1 Maximum flow rates")
}

test "h opens a section's history, with added and removed words in color" {
  var desk = desk_on("2024-01-01")
  text = desk.read("/305.4\rh")
  expect text.starts_with(
    "◆ Words changed by Ord. 2023-22, effective 2023-10-01: Water conservation"
  ) and text.contains("◆ Base text of the 2018 edition, effective 2018-01-01")
  expect desk.styled(styles.removed) == ["36", "12", "removed"]
  expect desk.styled(styles.added) == ["42", "36", "finished", "added"]
  expect desk.read(escape).starts_with("305.4 Freezing")
}

test "a history folds the paragraphs that didn't change, and scrolls" {
  var desk = Desk(sample(), (80, 14))
  expect desk.read("2024-01-01\r/202\rh")
    .contains("202 Definitions (unchanged text)  \"Finished grade\"")
  expect desk.read(end).ends_with("from the water main to the building.")
}

test "a change that can't be made is reported from its effective date" {
  report = "Ord. 2023-22 can't amend 708.1: the words “75 feet” aren't there."
  var desk = desk_on("2023-10-01")
  expect desk.press("").contains("1 change not made")
  expect desk.read("a").contains("{report} 2023-22.txt:18")
  expect desk.read("a/708.1\r").contains(report)
  expect desk.press("d2023-09-30\r").contains("2 amendments")
    and not desk.press("").contains("75 feet")
}

test "a lists the amendments in force, and ? the keys" {
  var desk = desk_on("2019-07-01")
  expect desk.read("a")
    == "Amendments in force on 2019-07-01 "
      + "◆ Ord. 2019-14, effective 2019-07-01: Frost depth amend 305.4; amend 305.4.1; append to 202"
  expect desk.read("b?").contains("Enter another permit date")
  expect desk.read("?") == "101 Administration"
}

const commands: List<Text> = [
  up,
  down,
  right,
  end,
  escape,
  " ",
  "\x1b[5~",
  "\t",
  "\x1b[Z",
  "\r",
  "b",
  "h",
  "a",
  "?",
  "n",
  "N",
  "/",
  "/504",
  "/grade\r",
  "/312\r",
  "/strap",
  "/604.1\r",
  "/708.1\r",
  "/trap\r",
]

// Each amendment's or edition's date and name, and some words that only it has.
const telltales: List<(Text, Text, Text)> = [
  ("2019-07-01", "2019-14", "inished grade"),
  ("2021-03-15", "Ord. 2021", "Seismic"),
  ("2023-10-01", "2023-22", "Maximum"),
  ("2025-01-01", "2024 edition", "305.6"),
]

type Action = command(u8) | set_date(u8) | resize(u8, u8)

test "whatever she presses, nothing of a later amendment is shown" (actions: List<Action>) {
  set_time_limit(120s)
  dates = [
    "2019-06-30", "2019-07-01", "2021-03-14", "2021-03-15", "2023-09-30", "2023-10-01",
    "2024-12-31", "2025-01-01",
  ]
  var desk = desk_on("2023-10-01"), date = "2023-10-01"[..]
  for action in actions.first_items(30) {
    match action {
      :command(choice) => _ = desk.press(commands[choice % commands.size])
      :set_date(choice) => {
        date = dates[choice % dates.size]
        _ = desk.press("{escape}d{date}\r")
      }
      :resize(columns, rows) => desk.session.resize((columns, rows / 4))
    }

    screen = desk.press("")
    for (effective, name, phrase) in telltales {
      expect effective <= date or not (screen.contains(name) or screen.contains(phrase))
    }
  }
}
