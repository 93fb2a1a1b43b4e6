// These tests run the real main on a fake terminal. Time is simulated, so waiting takes no time.
import sockets { FakeSignals }
import system { FakeDisk, FakeEnv, FakeLog, FakeStdin, FakeStdout }
import unix { FakeTerminal }
import ./catalog { Catalog }
import ./fixtures { edition, ordinance }
import ./readers { all_pages }
import ./stories {
  all_three, both_and_more, cite_move_and_quote, edition_2018, edition_2021, fifth, ordinance_1,
  ordinances_3_and_4, shift_and_replace, third, three_changes,
}

const base = "@code Test Code\n@effective 2018-01-01\n@section 1 Depth\nBury it 12 inches deep."

fn disk_with_rules() -> FakeDisk {
  var disk = FakeDisk.new()
  disk.files["city/base.txt"] = copy base.bytes
  disk.files["city/2019/a.txt"] = copy ordinance(1, "@amend 1\n@strike 12\n@add 18").bytes
  disk
}

fn save(path: Str, text: Str) { Fs.files[path] = copy text.bytes }

// Returns the exit code and all that was printed.
fn run_check() -> (u8, Text) {
  run_as_written()
  Env.arguments.push("--check")
  (main(), Stdout.out.utf8_lossy() + Log.lines.join("\n"))
}

with Env = FakeEnv { arguments: ["city/base.txt", "city"] },
  Fs, Disk, FileInfo = disk_with_rules(),
  Log = FakeLog.new(),
  Signals = FakeSignals.new(),
  Stdin = FakeStdin { input: [], stays_open: true },
  Stdout, Console = FakeStdout.new(),
  Terminal = FakeTerminal.new()

test "q quits, and the terminal is put back" {
  // If the q were lost, the program would rightly keep running.
  run_as_written()
  Stdin.after(1s, "2020-01-01\r")
  Stdin.after(2s, "q")
  expect main() == 0 and Terminal.mode is :normal
  expect Stdout.out.contains("Ord. 1")
}

test "Ctrl-C isn't a success" {
  run_as_written()
  Stdin.after(1s, "\x03")
  expect main() == 130
}

test "the terminal is put back after SIGTERM" {
  run_as_written()  // If the signal were lost, the program would rightly keep running.
  Signals.after(1s, :term)
  _ = main()
  expect Terminal.mode is :normal and Signals.exit_signal == :term
}

test "it says so if there's no terminal" {
  Terminal.attached = false
  expect main() == 2 and Log.lines.any(line => line.contains("can't use the terminal"))
}

test "a folder is read to any depth, apart from hidden files and the rulebook" {
  save("city/.notes/old.txt", "not an amendment")
  save("city/.swap", "not an amendment")
  expect run_check() == (0, "1 change made, 0 not made.\n")
}

test "--check lists each change that can't be made, whatever its date" {
  save("city/b.txt", ordinance(99, "@amend 1\n@strike 12 inches\n@append 1\nMore."))
  expect run_check()
    == (
      1,
      "city/b.txt:3: Ord. 99 can't amend 1: the words “12 inches” aren't there.\n2 changes made, 1 not made.\n",
    )
}

test "--check lists a change once, however many sections report it" {
  save("city/base.txt", "{base}\n@section 1.1\n@section 2\n@section 2.1")
  save("city/b.txt", ordinance(2, "@repeal 1(B)\n@renumber 1 to 2"))
  (code, printed) = run_check()
  expect code == 1
    and printed.lines() == [
      "city/b.txt:3: Ord. 2 can't repeal 1(B): there's no section 1(B).",
      "city/b.txt:4: Ord. 2 can't renumber 1 to 2: there would be two sections 2.",
      "1 change made, 2 not made.",
    ]
}

test "a file that can't be understood stops the program" {
  (source, message) = each(
    (Text("A memo"), "city/b.txt:1: this text comes before the first @ line"),
    (ordinance(1, "@repeal 1"), "city/b.txt: Ord. 1 has already been loaded from city/2019/a.txt"),
    (
      ordinance(17, "@repeal 1", on: "2017-07-01"),
      "city/b.txt: Ord. 17 takes effect before the rulebook does, on 2018-01-01",
    ),
  )
  save("city/b.txt", source)
  expect run_check() == (2, "permit-day: {message}")
}

test "a rulebook that gives two sections one number is refused" {
  save("city/base.txt", "{base}\n@section 1 Again")
  expect run_check() == (2, "permit-day: city/base.txt:5: there's already a section 1, at line 3")
}

test "a file that's missing stops the program" {
  Env.arguments.push("lost.txt")
  expect run_check() == (2, "permit-day: lost.txt: no such file or folder")
}

test "a failing disk never leaves an amendment out unnoticed" {
  save("city/b.txt", ordinance(2, "@append 1\nMore."))
  simulate(() => {
    loaded = library.load("city/base.txt", ["city"]) catch _ { return }
    expect loaded.later.size == 2
  })
}

test "an invisible character before an @ doesn't turn its line into text" {
  save("city/base.txt", "{base}\n\u{feff}@section 2 Vents")
  save("city/b.txt", ordinance(2, "@append 2\nMore.\n\u{200b}@repeal 1"))
  expect run_check() == (0, "3 changes made, 0 not made.\n")
}

fn save_editions() {
  save("code/2018.txt", edition_2018)
  save("code/2021.txt", edition_2021)
  save("code/1.txt", ordinance_1)
  Env.arguments = each(["code/2018.txt", "code"], ["code/2021.txt", "code"])
}

test "editions load the same in any order, and one that's reached twice is read once" {
  run_as_written()
  save_editions()
  loaded = match each(0..4) {
    0 => library.load("code/2021.txt", ["code/1.txt", "code/2018.txt"])
    1 => library.load("code/2018.txt", ["code"])
    2 => library.load("code/2021.txt", ["code"])
    else => library.load("code/2021.txt", ["code/2018.txt", "code", "./code/2021.txt"])
  }

  expect loaded == library.load("code/2018.txt", ["code/2021.txt", "code/1.txt"])
  expect loaded.earliest.edition == "2018"
  expect loaded.later.map(law => law.name()) == ["the 2021 edition", "Ord. 1"]
}

test "--check covers every edition's amendments" {
  save_editions()
  save("code/3.txt", ordinances_3_and_4)
  (code, printed) = run_check()
  expect code == 1
    and printed.lines() == [
      "code/3.txt:3: Ord. 3 can't repeal 305.6: there's no section 305.6.",
      "code/3.txt:6: Ord. 4 can't amend 305.6: the words “36” aren't there.",
      "4 changes made, 2 not made.",
    ]
}

test "editions that don't fit together stop the program" {
  save_editions()
  (was, now, message) = each(
    (
      "@edition 2021\n",
      "",
      " each of several rulebooks needs a line such as @edition 2021 after @code",
    ),
    ("@edition 2021", "@edition 2018", " code/2018.txt is the 2018 edition too"),
    ("2022-01-01", "2018-01-01", " code/2018.txt takes effect on 2018-01-01 too"),
    ("Test Code", "Gas Code", " its @code is “Gas Code”, but that of code/2018.txt is “Test Code”"),
    (
      "@section 305.5",
      "@repeal 504.2\n@section 305.5",
      "6: the 2021 edition can't repeal 504.2 in the 2018 edition as printed: there's no section 504.2",
    ),
  )
  save("code/2021.txt", edition_2021.replace(was, now))
  run_as_written()
  if each(false, true) { Env.arguments.push("--check") }
  expect main() == 2 and Log.lines == ["permit-day: code/2021.txt:{message}"]
}

test "the earliest of several editions needs a name, and one that no later edition has" {
  save_editions()
  save("code/2015.txt", edition("2021", "2015-01-01", "@section 1"))
  expect run_check() == (2, "permit-day: code/2021.txt: code/2015.txt is the 2021 edition too")
  save("code/2015.txt", "@code Test Code\n@effective 2015-01-01\n@section 1")
  expect main() == 2 and Log.lines[1].starts_with("permit-day: code/2015.txt: each of several")
}

test "an amendment from before the earliest edition that's loaded is refused" {
  save_editions()
  Env.arguments = ["code/2021.txt", "code/1.txt"]
  expect run_check()
    == (2, "permit-day: code/1.txt: Ord. 1 takes effect before the rulebook does, on 2022-01-01")
}

test "a failing disk never leaves an edition out unnoticed" {
  save_editions()
  simulate(() => {
    loaded = library.load("code/2018.txt", ["code"]) catch _ { return }
    expect loaded.later.map(law => law.name()) == ["the 2021 edition", "Ord. 1"]
  })
}

// Saves three editions, the lapsed Ord. 1 and Ord. 2, and `more`. They're named in either order.
fn save_readoption(more: Str) {
  for at, book in stories.steady_editions { save("code/{at}.txt", book) }
  save("old.txt", stories.lapsed)
  save("new.txt", more)
  Env.arguments =
    each(["code/0.txt", "code", "old.txt", "new.txt"], ["code/1.txt", "new.txt", "old.txt", "code"])
}

test "--check counts each readopted change" {
  (more, count) = each(
    (fifth(), 8),
    (fifth() + ordinance(7, "@readopt Ord. 5"), 11),
    (ordinance(7, "@readopt Ord. 1") + fifth(), 11),
  )
  save_readoption(more)
  expect run_check() == (0, "{count} changes made, 0 not made.\n")
}

test "--check lists a readopted change that fails at its own amendment's @readopt" {
  absent = "can't amend 708.1: the words “100” aren't there."
  (more, listed, total) = each(
    (fifth(both_and_more), "new.txt:4: Ord. 5 {absent}", "10 changes made, 1 not made."),
    (
      fifth("@readopt Ord. 2\n@readopt Ord. 1"),
      "new.txt:3: Ord. 5 can't amend 504.3: 504.3 was repealed by the 2021 edition.\nnew.txt:3: Ord. 5 {absent}",
      "8 changes made, 2 not made.",
    ),
    (
      third + fifth("@readopt Ord. 1\n@readopt Ord. 3"),
      "new.txt:3: Ord. 3 can't amend 708.1: the words “75” aren't there.",
      "9 changes made, 1 not made.",
    ),
    (
      fifth(both_and_more) + ordinance(7, "@readopt Ord. 5"),
      "new.txt:4: Ord. 5 {absent}\nnew.txt:10: Ord. 7 {absent}",
      "15 changes made, 2 not made.",
    ),
  )
  save_readoption(more)
  expect run_check() == (1, "{listed}\n{total}\n")
}

test "a @readopt stops the program unless its amendment is loaded, has lapsed and comes once" {
  again = "Ord. 1 has already been readopted under this edition, by"
  (more, message) = each(
    (
      fifth("@readopt Ord. 9"),
      Text("3: Ord. 5 can't readopt Ord. 9: no amendment with that name is loaded"),
    ),
    (
      fifth("@readopt ord. 1"),
      "3: Ord. 5 can't readopt ord. 1: no amendment with that name is loaded",
    ),
    (fifth("@readopt Ord. 5"), "3: Ord. 5 can't readopt Ord. 5: it hasn't lapsed by 2022-03-01"),
    (
      fifth("@readopt Ord. 7") + ordinance(7, "@readopt Ord. 5"),
      "3: Ord. 5 can't readopt Ord. 7: it hasn't lapsed by 2022-03-01",
    ),
    (ordinance(6, "@readopt Ord. 1", on: "2023-01-01") + fifth(), "3: {again} Ord. 5"),
    (fifth("@readopt Ord. 1\n@readopt Ord. 1"), "4: {again} Ord. 5"),
    (fifth() + ordinance(7, "@readopt Ord. 5\n@readopt Ord. 1"), "7: {again} Ord. 7"),
    (fifth() + ordinance(7, "@readopt Ord. 1\n@readopt Ord. 5"), "7: {again} Ord. 7"),
  )
  save_readoption(more)
  expect_stop("new.txt:{message}")
}

test "an amendment can't readopt one of its own edition, though both lapse later" {
  save_readoption(fifth())
  save("old.txt", "{stories.lapsed}@readopt Ord. 1")
  expect_stop("old.txt:17: Ord. 2 can't readopt Ord. 1: it hasn't lapsed by 2020-01-01")
}

fn expect_stop(message: Str) {
  run_as_written()
  if each(false, true) { Env.arguments.push("--check") }
  expect main() == 2 and Log.lines == ["permit-day: {message}"]
}

// Saves the editions whose numbers shift, with the amendments in `lapsed` and `readopting`.
fn save_shifted(lapsed: Str, readopting: Str) {
  for at, book in stories.shifting_editions { save("code/{at}.txt", book) }
  save("old.txt", lapsed)
  save("new.txt", readopting)
  Env.arguments = ["code/0.txt", "code", "old.txt", "new.txt"]
}

test "--check lists a readopted change whose number has gone to another section" {
  (lapsed, readopting, lines, total) = each(
    (three_changes(), fifth(), "3 3", "4 changes made, 2 not made."),
    (three_changes("@repeal 305.5"), fifth(), "3 3", "4 changes made, 2 not made."),
    (
      three_changes(),
      fifth() + ordinance(7, "@readopt Ord. 5"),
      "3 3 6 6",
      "5 changes made, 4 not made.",
    ),
    (shift_and_replace, fifth("@readopt Ord. 2"), "3", "2 changes made, 1 not made."),
    (
      shift_and_replace,
      fifth("@readopt Ord. 1\n@readopt Ord. 2"),
      "",
      "4 changes made, 0 not made.",
    ),
  )
  save_shifted(lapsed, readopting)
  (code, printed) = run_check()
  expect code == if lines.is_empty() { 0 } else { 1 }
  expect printed.lines().map(line => Text(line.cut_text(": ").0))
    == lines.words().map(line => "new.txt:{line}") + [Text(total)]
}

test "--check passes a readopted change that quotes a readopted reference by its new number" {
  save_shifted(cite_move_and_quote, fifth(all_three))
  expect run_check() == (0, "8 changes made, 0 not made.\n")
}

test "a renumbering that's for another section fails, and leaves its numbers in doubt" {
  sections = "@section 311 Tests\n@section 312 Fees\n@section 400 Vents"
  save("code/0.txt", edition("2018", "2018-01-01", "@section 312 Tests"))
  save("code/1.txt", edition("2021", "2022-01-01", "@renumber 312 to 311\n{sections}"))
  save("code/old.txt", ordinance(1, "@renumber 312 to 313"))
  save("code/new.txt", fifth("@readopt Ord. 1\n@insert 313 Pans\n@append 400\nSize them."))
  Env.arguments = ["code/0.txt", "code"]
  moved = "Ord. 5 can't renumber 312 to 313: its section 312 was renumbered 313 by Ord. 1, "
    + "then renumbered 311 by the 2021 edition, and 312 went to another section."
  held = "Ord. 5 can't insert 313: an earlier change of its own left the number 313 in doubt."
  expect run_check()
    == (1, "code/new.txt:3: {moved}\ncode/new.txt:4: {held}\n2 changes made, 2 not made.\n")

  book = Catalog(library.load("code/0.txt", ["code"]).latest())
  expect all_pages(book) == [
    [
      "311 Tests",
      "◆ Renumbered from 313 by the 2021 edition, effective 2022-01-01",
      "! {moved}",
      "! {held}",
    ],
    ["312 Fees", "! {moved}"],
    ["400 Vents", "◆ Text added by Ord. 5, effective 2022-03-01", "Size them."],
  ]
}
