pub fn marked_up(name: Str) -> Text {
  typeset(name).map(piece => if piece.is_italic { "[{piece.text}]" } else { piece.text }).join("")
}

test "a name is spelled one way, however it's typed" {
  expect tidy(each("agra lucens", " AGRA   LUCENS ", "Agra\u{a0}Lucens")) == "Agra lucens"
}

test "authors and codes keep their capitals" {
  name = each("Agra lucens Erwin, 2002", "Agra Fabricius, 1801", "Agra sp. A", "Carabidae B")
  expect tidy(name) == name
}

test "notes within a name stay as typed" {
  name = each("Agra cf. lucens", "Lebiini gen. sp.")
  expect tidy(name) == name
}

test "a blank name stays blank" { expect tidy(each("", "  ", "\u{a0}")) == "" }

test "only genera and species are in italics" {
  expect marked_up("Agra lucens") == "[Agra lucens]"
  expect marked_up("Agra lucens Erwin, 2002") == "[Agra lucens] Erwin, 2002"
  expect marked_up("Agra cf. lucens") == "[Agra] cf.[ lucens]"
  expect marked_up("Agra sp. A") == "[Agra] sp. A"
  expect marked_up("Carabidae") == "Carabidae"
  expect marked_up("Lebiini undetermined") == "Lebiini undetermined"
}

test "qualifiers and groups of genera are written as they are on an invoice" {
  (typed, shown) = each(
    ("undet. Carabidae", "undet. Carabidae"),
    ("Staphylinidae: Aleocharinae", "Staphylinidae: Aleocharinae"),
    ("Carabidae Lebiini", "Carabidae Lebiini"),
    ("nr. Lebia", "nr. [Lebia]"),
    ("cf. Agra lucens", "cf. [Agra lucens]"),
    ("? calleida", "?[Calleida]"),
    ("UNDET", "undet."),
  )
  expect marked_up(tidy(typed)) == shown
}

test "a name that only resembles a qualified one or a group's is a genus and a species" {
  (typed, shown) = each(
    ("agra Erwini", "[Agra erwini]"),
    ("Affinia nova", "[Affinia nova]"),
    ("Agra Fabricius", "[Agra fabricius]"),
  )
  expect marked_up(tidy(typed)) == shown
}

test "a name that was saved misspelled keeps its text, and is listed by what it means" {
  expect marked_up("Undet. carabidae") == "Undet. carabidae"
  expect marked_up("Nr lebia") == "Nr [lebia]"
  expect marked_up("? calleida") == "? [calleida]"
  in_order: List<Text> = [
    "Agra lucens", "Cf. agra lucens", "Zabrus", "Carabidae", "Undet. carabidae", "Ptiliidae",
  ]
  expect ranks(in_order.reversed()).keys() == in_order
}

test "a family that's typed with a dotted capital İ is still a family once it's been spelled" {
  name = tidy("CİCINDELIDAE:Oxycheila")
  expect tidy(name) == name and is_unidentified(name)
}

test "a qualifier is known in Turkish capitals too" { expect tidy("İNDET") == "indet." }

test "a primary type stands for its genus, its species and any subspecies" {
  (name, species) = each(
    ("Agra (Agridia) Lucens", "Agra lucens"),
    ("Agra(Agridia)lucens", "Agra lucens"),
    ("Agra lu\u{ad}cens.", "Agra lucens"),
    ("Agra lucens Erwin andina", "Agra lucens"),
    ("Agra lucens var. andina", "Agra lucens"),
    ("Agra lucens andina Erwin", "Agra lucens andina"),
    ("Agra lucens van Emden", "Agra lucens van"),
  )
  expect species_of(name) == species
}

test "a name with no species of its own stands for just itself" {
  name = each("Agra n. sp. 1", "Agra ?lucens", "Carabidae genus A", "cf. Agra lucens", "Agra (", "")
  expect species_of(name) == name
}

test "a species is in lower case and italics, even with an accent or after a subgenus" {
  (typed, shown) = each(
    ("Carabus Mülleri", "[Carabus mülleri]"),
    ("Carabus (Morphocarabus) Monilis", "[Carabus] (Morphocarabus)[ monilis]"),
    ("CARABUS (MORPHOCARABUS) MONILIS", "[Carabus] (Morphocarabus)[ monilis]"),
    ("Carabus (morphocarabus) monilis", "[Carabus] (Morphocarabus)[ monilis]"),
    ("Carabus (s. str.) Granulatus", "[Carabus] (s. str.)[ granulatus]"),
    ("cf. Carabus Mülleri Haury", "cf. [Carabus mülleri] Haury"),
  )
  expect marked_up(tidy(typed)) == shown
}

test "an author with a year, or a working name, isn't taken for a species" {
  name = each(
    "Agra (Agridia) Erwin, 1982",
    "Agra Guérin-Méneville, 1844",
    "Agra (Agridia) Sp. 1",
    "Lebia (black)",
  )
  expect tidy(name) == name
}
