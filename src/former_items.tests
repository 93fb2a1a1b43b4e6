// References to an item whose number was a section's before their edition.
import ./catalog { Catalog }
import ./fixtures { edition, library_of, ordinance }
import ./library { Library }
import ./readers { cited_in }
import ./screens { Desk }

const saunas =
  ordinance(4, "@insert 210.8(C) Saunas\n@append 305.4\nSee 210.8(C).", on: "2021-06-01")

const gfci = "@section 210.8 GFCI"

// The 2021 edition has these `sections`, and then a 422.5 with this `text`.
fn library_with(sections: Str, text: Str, more: Str = "") -> Library {
  library_of(
    [
      edition("2018", "2018-01-01", "{gfci}\n@section 305.4 Freezing"),
      edition(
        "2021",
        "2022-01-01",
        "{sections}\n@section 305.4 Freezing\n@section 422.5 Appliances\n{text}\n@section 708.1 Cleanouts",
      ),
    ],
    saunas + more,
  )
}

fn latest(sections: Str, text: Str, more: Str = "") -> Catalog {
  Catalog(library_with(sections, text, more).latest())
}

test "an edition's item leads to its own section, and so does its amendment's" {
  fifth = ordinance(5, "@append 708.1\nSee 210.8(C).", on: "2022-03-01")
  var desk = Desk(library_with(gfci, "See 210.8(C).", fifth))
  expect desk.read("2022-03-01\r/422.5\r") == "422.5 Appliances See 210.8(C)."
  expect desk.read("\t\r") == "210.8 GFCI"
  expect desk.read("/708.1\r").ends_with("2022-03-01 See 210.8(C).")
  expect desk.read("\t\r") == "210.8 GFCI"
  expect desk.read("/305.4\rh").contains(
    "Ord. 4, effective 2021-06-01 305.4 Freezing See 210.8(C) [repealed by the 2021 edition]."
  )
}

test "so does a label, and an item within that item" {
  (text, count) =
    each(("See Section 210.8(C).", 1), ("See 210.8(A) and (C).", 2), ("See 210.8(C)(1).", 1))
  expect cited_in(latest(gfci, text), "422.5") == (text, List.filled(count, Text("210.8 GFCI")))
}

test "it leads to the nearest section that was in force" {
  (text, inserted) = ("See 210.8(D)(1).", ordinance(2, "@insert 210.8(D)(1)"))
  sections = "{gfci}\n@section 210.8(D) Pools"
  expect cited_in(latest(sections, text, inserted), "422.5") == (text, ["210.8(D) Pools"])
  expect cited_in(
    latest(sections, "", inserted + ordinance(5, "@repeal 210.8(D)\n@append 422.5\n{text}")),
    "422.5",
  ) == (text, ["210.8 GFCI"])
}

test "with no section to hold it then, it leads to the old one" {
  expect cited_in(latest("", "See 210.8(C).", each("", ordinance(5, "@insert 210.8"))), "422.5")
    == ("See 210.8(C) [repealed by the 2021 edition].", ["210.8(C) Saunas"])
}

test "it follows the section that held it, and not a later one with its number" {
  (change, shown, caption) = each(
    ("@insert 210.8(C) Spas", "210.8(C)", "210.8 GFCI"),
    ("@readopt Ord. 4", "210.8(C)", "210.8 GFCI"),
    ("@renumber 210.8 to 210.9", "210.9(C) [renumbered from 210.8(C) by Ord. 5]", "210.9 GFCI"),
    ("@repeal 210.8", "210.8(C) [repealed by Ord. 5]", "210.8 GFCI"),
  )
  expect cited_in(latest(gfci, "See 210.8(C).", ordinance(5, change)), "422.5")
    == ("See {shown}.", [Text(caption)])
}

test "a section that has had the whole number under this edition is still the one that's meant" {
  source = ordinance(5, "@repeal 210.8(C)") + ordinance(6, "@append 422.5\nSee 210.8(C).")
  expect cited_in(latest("{gfci}\n@section 210.8(C) Spas", "", source), "422.5")
    == ("See 210.8(C) [repealed by Ord. 5].", ["210.8(C) Spas"])
}

test "a label that was only an item in its edition goes by the number that's put before it" {
  change = "@insert 210.8(C) Spas\n@amend 422.5\n@strike 305.4(A)\n@add 210.8(A)"
  expect cited_in(latest(gfci, "See 305.4(A) and (C).", ordinance(5, change)), "422.5")
    == ("See 210.8(A) and (C).", ["210.8 GFCI", "210.8(C) Spas"])
}

test "once the section has been readopted, a new reference leads to it" {
  source = ordinance(5, "@readopt Ord. 4\n@append 422.5\nSee 210.8(C).")
  expect cited_in(latest(gfci, "", source), "422.5") == ("See 210.8(C).", ["210.8(C) Saunas"])
}
