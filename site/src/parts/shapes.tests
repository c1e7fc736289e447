test "a beetle has its family's shape, whatever comes before or after the family" {
  label =
    each("Staphylinidae", "undet. Staphylinidae", "?Staphylinidae B", "Staphylinidae: Aleocharinae")
  expect shape_for(label) == :rove
}

test "any other beetle is drawn as a ground beetle" {
  expect shape_for(each("Carabidae", "cf. Agra", "undet.")) == :ground
}
