fn cited(prose: Str) -> List<Text> {
  passage = words.split(prose)
  find(passage, "Millbrook Plumbing Code").map(citation => passage[citation.at].text)
}

test "a number after Section, Article or § is a citation" {
  expect cited("See Section 305.4, §306 and article 250.") == ["305.4", "306", "250"]
  expect cited("(section 210.8(A)(1))") == ["210.8(A)(1)"]
  expect cited("Table 305.4 and this section.\n\n1. Pipes").is_empty()
  expect cited("this section\n\n1. Pipes").is_empty()
}

test "each number in a list is a citation" {
  expect cited("Sections 305.4, 90.2, and 306") == ["305.4", "90.2", "306"]
  expect cited("§§ 305.4 through 305.7") == ["305.4", "305.7"]
  expect cited("Section 8 and/or 9") == ["8", "9"]
}

test "a quantity after a citation isn't one" {
  rest = each(", 2 traps", " or 1.5 inches", " and 1.5-inch pipe", " to 120 volts", " 306")
  expect cited("Section 305.4{rest}") == ["305.4"]
}

test "a section of another code isn't a citation" {
  expect cited("Sections 1612 and 1613 of the Building Code").is_empty()
  expect cited("Section 5.2 of NFPA 70").is_empty()
  expect cited("IBC Section 1612, or NFPA 70 Section 250.52").is_empty()
}

test "this code can be named" {
  name = each("this code", "the Code", "the Plumbing Code", "the MPC", "Chapter 3")
  expect cited("Section 305.4 of {name}") == ["305.4"]
  expect cited("MPC Section 305.4") == ["305.4"]
}

test "whatever is found is a number" (choices: List<u8>) {
  vocabulary = ["Section", "§", "1", "2.5", ",", "and", "of", "the", "NEC", "feet", "\n\n"]
  prose = choices.map(choice => vocabulary[choice % vocabulary.size]).join(" ")
  expect cited(prose).all(text => numbers.is_number(text))
}

test "a citation can run on to the next line of a list, but not into its next item" {
  expect cited("  1. See Section\n     305.4 and\n     305.5.") == ["305.4", "305.5"]
  expect cited("  1. See Section 5 and\n  2. Test it by this section\n  3. Stop.") == ["5"]
  expect cited("  1. See Section 5 of the\n     Building Code").is_empty()
}

test "a length of pipe isn't a citation, and capitals don't hide one" {
  expect cited("a pipe section 10 feet long, or a section 4-inch wide").is_empty()
  expect cited("Under Section 604.3 meters are sealed. SEE SECTION 5") == ["604.3", "5"]
}

test "a measurement isn't a citation, however its unit is written" {
  unit = each(" in.", " ohms", " A", "-ampere", "-inch-thick", " sq ft", "”")
  expect cited("Section 305.4 or 12.5{unit}") == ["305.4"]
}

test "a quotation mark or the next paragraph isn't a unit" {
  rest = each(" \"Sleeves\"", "'s rule", "\n\nMeters are sealed.")
  expect cited("Sections 305.4 and 305.5{rest}") == ["305.4", "305.5"]
}

test "inches are told from the end of a quotation" {
  expect cited("Mark it “See Sections 305.4 and 305.5”.") == ["305.4", "305.5"]
  expect cited("Mark it \"See Section 305.4 or 12.5\" pipe\".") == ["305.4"]
}

test "a double section sign doesn't hide another code's initials" {
  expect cited("IBC §§ 1612 and 1613").is_empty()
}

test "a bare number needs a dot, with two digits before it" {
  expect cited("210.8(A), 1.25, 210, 15-2.1 and P2603.5") == ["210.8(A)", "15-2.1", "P2603.5"]
}

test "a bare number can begin a paragraph, and can name this code" {
  expect cited("See the table\n\n305.4 and MPC 305.5 of the Plumbing Code") == ["305.4", "305.5"]
}

test "a list of tables ends at other words, and at the next item" {
  rest = each(" and Section ", " as in ", ", or\n  (2) ", ", or\n  2. ", ". ", " (see ")
  expect cited("Table 310.16{rest}210.8") == ["210.8"]
}

test "another code's list is left whole, but its name alone starts none" {
  expect cited("IBC Sections 304.7(A), (B), 5 and 304.8").is_empty()
  expect cited("NFPA 70 and 210.8") == ["210.8"]
}

test "a row that begins with A isn't amperes, but a last word \"in\" is inches" {
  expect cited("  See 305.4\n  A trap is needed") == ["305.4"]
  expect cited("Section 305.4 or 12.5 in") == ["305.4"]
}

test "a word for tables with no number after it hides nothing" {
  expect cited("the table and 210.8") == ["210.8"]
  expect cited("305.4 applies") == ["305.4"]
}

test "another code can be named first, in lower case, or after a part of the section" {
  expect cited(
    each(
      "Building Code Section 305.4",
      "Section 305.4 of the building code",
      "Section 305.4 in the Fire Code",
      "Section 305.4 of the Code of Federal Regulations",
      "Section 305.4(A) and (B) of the Fire Code",
      "Section 305.4, Item 2, of the Fire Code",
      "Section 305.4 of Chapter 3 of the Fire Code",
    )
  ).is_empty()
}

test "a city's other codes aren't this one" {
  passage = words.split("Section 305.4 of the City of Millbrook Building Code")
  expect find(passage, "City of Millbrook Plumbing Code").is_empty()
}

test "a list goes on past a shorter number, a title or an item" {
  expect cited("Sections 1002 and 305") == ["1002", "305"]
  expect cited("Sections 8.1 (Pipe sizing) & 8.2") == ["8.1", "8.2"]
  expect cited("Sections 210.8(A), (B) and 215") == ["210.8(A)", "215"]
  expect cited("Sections 305 and 306, 2 traps") == ["305", "306"]
}

test "a range can be written with a hyphen" {
  expect cited("Sections 305.4-305.7, 15-2.1 and 15.2-2286.1")
    == ["305.4", "305.7", "15-2.1", "15.2-2286.1"]
  expect cited("a gap of 10.5{each("-", "–")}10.75 mm").is_empty()
}

test "this code isn't taken for another" {
  expect cited("Section 305.4 of {each("This Code", "12 inches", "the Plumbing Code\n  Vents")}")
    == ["305.4"]
  passage = words.split("Section 305.4 of the Plumbing Code")
  expect find(passage, each("MILLBROOK PLUMBING CODE", "Plumbing, Gas and Heating Code")).size == 1
}

test "initials that only describe something aren't a code's, unless they come right after \"of\"" {
  expect cited("Section 305.4 {each("in the GFCI circuit", "and 2 of the PVC traps")}") == ["305.4"]
  expect cited("Section 305.4 in the {each("IBC.", "FIRE CODE")}").is_empty()
}
