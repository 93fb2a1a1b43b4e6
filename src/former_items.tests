// References to an item whose number was a section's before their edition.
import ./catalog { Catalog }
import ./fixtures { edition, library_of, ordinance }
import ./library { Library }
import ./links
import ./screens { Desk }
import ./words

const saunas =
  ordinance(4, "@insert 210.8(C) Saunas\n@append 305.4\nSee 210.8(C).", on: "2021-06-01")

const gfci = "@section 210.8 GFCI"

// The 2021 edition has these `sections`, and then a 422.5 with this `text`.
fn library_with(sections: Str, text: Str, more: Str = "") -> Library {
  library_of(
    [
      edition("2018", "2018-01-01", "{gfci}\n@section 305.4 Freezing"),
      edition(
        "2021",
        "2022-01-01",
        "{sections}\n@section 305.4 Freezing\n@section 422.5 Appliances\n{text}\n@section 708.1 Cleanouts",
      ),
    ],
    saunas + more,
  )
}

// Returns how 422.5 reads in the end, and the section that its last reference opens.
fn outcome(sections: Str, text: Str, more: Str = "") -> (Text, Text) {
  book = Catalog(library_with(sections, text, more).latest())
  id = book.rules.register.find("422.5") else panic("it's in force")
  some(:reference(reference)) =
    links.in_section(book, id).last()?.destination else panic("it has a reference")
  target = reference.target else panic("it leads somewhere")
  (words.join(links.annotated(book.rules, book.passage(id))), book.caption(target.section))
}

test "an edition's item leads to its own section, and so does its amendment's" {
  fifth = ordinance(5, "@append 708.1\nSee 210.8(C).", on: "2022-03-01")
  var desk = Desk(library_with(gfci, "See 210.8(C).", fifth))
  expect desk.read("2022-03-01\r/422.5\r") == "422.5 Appliances See 210.8(C)."
  expect desk.read("\t\r") == "210.8 GFCI"
  expect desk.read("/708.1\r").ends_with("2022-03-01 See 210.8(C).")
  expect desk.read("\t\r") == "210.8 GFCI"
  expect desk.read("/305.4\rh").contains(
    "Ord. 4, effective 2021-06-01 305.4 Freezing See 210.8(C) [repealed by the 2021 edition]."
  )
}

test "so does a label, and an item within that item" {
  text = each("See Section 210.8(C).", "See 210.8(A) and (C).", "See 210.8(C)(1).")
  expect outcome(gfci, text) == (text, "210.8 GFCI")
}

test "it leads to the nearest section that was in force" {
  (text, inserted) = ("See 210.8(D)(1).", ordinance(2, "@insert 210.8(D)(1)"))
  sections = "{gfci}\n@section 210.8(D) Pools"
  expect outcome(sections, text, inserted) == (text, "210.8(D) Pools")
  expect outcome(sections, "", inserted + ordinance(5, "@repeal 210.8(D)\n@append 422.5\n{text}"))
    == (text, "210.8 GFCI")
}

test "with no section to hold it then, it leads to the old one" {
  expect outcome("", "See 210.8(C).", each("", ordinance(5, "@insert 210.8")))
    == ("See 210.8(C) [repealed by the 2021 edition].", "210.8(C) Saunas")
}

test "it follows the section that held it, and not a later one with its number" {
  (change, shown, caption) = each(
    ("@insert 210.8(C) Spas", "210.8(C)", "210.8 GFCI"),
    ("@readopt Ord. 4", "210.8(C)", "210.8 GFCI"),
    ("@renumber 210.8 to 210.9", "210.9(C) [renumbered from 210.8(C) by Ord. 5]", "210.9 GFCI"),
    ("@repeal 210.8", "210.8(C) [repealed by Ord. 5]", "210.8 GFCI"),
  )
  expect outcome(gfci, "See 210.8(C).", ordinance(5, change)) == ("See {shown}.", caption)
}

test "a section that has had the whole number under this edition is still the one that's meant" {
  source = ordinance(5, "@repeal 210.8(C)") + ordinance(6, "@append 422.5\nSee 210.8(C).")
  expect outcome("{gfci}\n@section 210.8(C) Spas", "", source)
    == ("See 210.8(C) [repealed by Ord. 5].", "210.8(C) Spas")
}

test "a label that was only an item in its edition goes by the number that's put before it" {
  change = "@insert 210.8(C) Spas\n@amend 422.5\n@strike 305.4(A)\n@add 210.8(A)"
  expect outcome(gfci, "See 305.4(A) and (C).", ordinance(5, change))
    == ("See 210.8(A) and (C).", "210.8(C) Spas")
}

test "once the section has been readopted, a new reference leads to it" {
  source = ordinance(5, "@readopt Ord. 4\n@append 422.5\nSee 210.8(C).")
  expect outcome(gfci, "", source) == ("See 210.8(C).", "210.8(C) Saunas")
}
