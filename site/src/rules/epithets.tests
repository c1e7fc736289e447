// Whether spelling, a primary type and italics each take its first word for an epithet.
fn answers(rest: Str) -> (Bool, Bool, Bool) {
  (
    cut_epithet_to_spell(rest) is not none,
    cut_epithet_for_a_type(rest) is not none,
    is_epithet_in_italics(rest.cut(' ').0),
  )
}

test "all three take a plain epithet, and none takes a code or an abbreviation" {
  for rest in ["lucens", "mülleri Haury", "c-nigrum"] { expect answers(rest) == (true, true, true) }
  for rest in ["Ce", "morpho1", "sp. 1", ""] { expect answers(rest) == (false, false, false) }
}

test "they differ as the top of epithets.stet says" {
  expect answers("Lucens") == (true, true, false)
  expect answers("lucens?") == (true, true, false)
  expect answers("lucens.") == (false, true, false)
  expect answers("Lucens, 2002") == (false, true, false)
  expect answers("ce") == (false, true, false)
  expect answers("жук") == (false, true, false)
  expect answers("species") == (true, false, true)
  expect answers("near") == (true, false, false)
}
