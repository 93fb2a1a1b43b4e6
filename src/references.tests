import ./register { Cause, Version }

fn version(step: Step, cause: Cause, number: Str) -> Version {
  Version { step, cause, number, heading: [], words: Frozen.of([]) }
}

// Section 0 moves from 5 to 6 to 7. Section 1 takes 5 and is repealed.
fn busy_register() -> Register {
  var book = Register.new()
  book.add(version(0, :printed, "5"))
  book.revise(0, version(1, :renumbered, "6"))
  book.add(version(1, :inserted, "5"))
  book.revise(0, version(2, :renumbered, "7"))
  book.revise(0, version(3, :reworded, "7"))
  book.revise(1, version(4, :repealed, "5"))
  book
}

fn target_of(number: Str, numbered_at: Step) -> Target? {
  follow(busy_register(), Cited { number, numbered_at })
}

test "a reference follows its section through each renumbering" {
  expect target_of("5", 0)
    == Target { section: 0, number: "7", renumbered_at: [1, 2], repealed_at: none }
  expect target_of("7", 2)
    == Target { section: 0, number: "7", renumbered_at: [], repealed_at: none }
}

test "a reference says when its section was repealed" {
  expect target_of("5", 1) == Target { section: 1, number: "5", renumbered_at: [], repealed_at: 4 }
}

test "a reference to an item leads to the section that holds it" {
  expect target_of("5(A)(2)", 0)?.number == "7(A)(2)"
  expect target_of("9(A)", 0) is none
}

test "a reference to an item isn't captured by a later section with its number" {
  var book = busy_register()
  book.add(version(5, :inserted, "5(A)"))
  expect follow(book, Cited { number: "5(A)", numbered_at: 0 })?.number == "7(A)"
  expect follow(book, Cited { number: "5(A)", numbered_at: 5 })?.section == 2
}

test "only cited numbers are brought up to date" {
  passage = words.split("Allow 5 feet, as in Section 5 and Section 9.")
  expect words.join(updated(passage, find(busy_register(), passage, "Code")))
    == "Allow 5 feet, as in Section 7 and Section 9."
}

test "a number with a non-breaking hyphen is followed whole" {
  passage = words.split("See Section 5\u{2011}2.")
  expect words.join(reading(busy_register(), passage, "Code")) == "See Section 5-2."
}
