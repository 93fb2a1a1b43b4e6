fn version(step: Step, cause: Cause, number: Str) -> Version {
  Version { step, cause, number, heading: [], words: Frozen.of([]) }
}

// Section 0 moves from 5 to 6. Section 1 takes 5 and is repealed, and later section 2 takes it.
fn busy_register() -> Register {
  var register = Register.new()
  register.add(version(0, :printed, "5"))
  register.revise(0, version(1, :renumbered, "6"))
  register.add(version(3, :inserted, "5"))
  register.revise(1, version(4, :repealed, "5"))
  register.add(version(6, :inserted, "5"))
  register
}

test "a number finds the section that has it now" {
  register = busy_register()
  expect register.find("5") == 2 and register.find("6") == 0 and register.find("7") is none
}

test "a number means the section that had it when it was written" {
  register = busy_register()
  expect register.resolve("5", 0) == 0
  expect register.resolve("5", 3) == 1
  expect register.resolve("5", 6) == 2
}

test "a number that was vacant means the last section to have had it" {
  expect busy_register().resolve("5", each(1, 2)) == 0
  expect busy_register().resolve("5", each(4, 5)) == 1
}

test "a number that was never used means the first section to get it" {
  expect busy_register().resolve("6", 0) == 0
  expect busy_register().resolve("7", 0) is none
}
