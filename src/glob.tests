test "a pattern's letters are treated as for a key, in brackets too" {
  expect parse("É-?^ [ÀB2]*[^Ñß]")
    == [:one_of(['e']), :none_of([]), :one_of(['a', 'b', '2']), :run, :none_of(['n', 'ß'])]
}

test "a bad pattern is refused" {
  expect parse(each("-", " !", "^", "\u{301}")) fails Problem.empty
  expect parse(each("[]", "a[^]", "[]a]")) fails Problem.empty_set
  expect parse(each("[", "]", "[ab", "a]b", "[a]]", "[a][^")) fails Problem.unmatched
  expect parse(
    each("[a-e]", "[a b]", "[?]", "[*]", "[a^]", "[^^a]", "[[a]", "[e\u{301}]")
  ) fails Problem.dropped_in_set
}

test "a run gives letters back to the places after it" {
  expect is_match("abaabab".char_list(), parse("*ab*ab"))
  expect not is_match("aba".char_list(), parse("ab*ba"))
  expect is_match("a".char_list(), parse("**a**"))
}

test "twenty stars don't multiply the work" {
  stars = parse("*a".repeat(20) + "b")
  expect not is_match("a".repeat(1000).char_list(), stars)
  expect is_match(("a".repeat(1000) + "b").char_list(), stars)
}
