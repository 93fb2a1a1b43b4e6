test "a row cuts words off just as the table at the top of the module says" {
  (row, is_ended, is_unit_cut_off) = each(
    ("12 for vents", false, false),
    ("12. Vents", true, false),
    ("Meter base", false, true),
    ("m. Sheds", true, true),
    ("ft. away", true, false),
    ("and (B)", false, false),
    ("(B) Garages", false, false),
  )
  passage = words.split("210.8(A)\n  {row}")
  expect ends_citation(passage, 1) == is_ended and cuts_off_unit(passage, 1) == is_unit_cut_off
}

test "labels can follow a word that begins a row, but can't begin one" {
  (text, is_cut_off) = each(("210.8(A)\n  and (B)", false), ("210.8(A) and\n  (B) Garages", true))
  passage = words.split(text)
  expect cuts_off_labels(passage[1..2], passage[2]) == is_cut_off
}
