import ./search_terms

test "quoting and searching differ just as the table at the top of the module says" {
  (text, is_one_word, is_one_amount) = each(
    (each("1 1/2", "1–1/2", "100-1/2"), true, true),
    (each("100 1/2", "1,000 1/2"), false, true),
    (each("3 ¹/₂", "1 1/2in"), false, true),
    (each("2 12/2", "2-12/2"), false, false),
  )
  passage = words.split(text)
  expect (passage.size == 1) == is_one_word
  expect (search_terms.split(passage).size == 1) == is_one_amount
}
