// Which names can have a primary type, as she meets that on the page.
import test_tabs { css, open_tab, role }
import ../rules/fixtures { pasted }
import ../steps { carabids, mark_holotype, mark_type, paste_worksheet, rename, staphylinids, trays }

with test_tabs

const needs_a_species =
  "A primary type needs a genus and a species, or a working name such as Agra sp. 1."

const cannot_be_qualified =
  "A primary type defines its species, so its name can't begin with a qualifier."

const has_a_type = "Agra lucens already has a primary type, and a species has only one."

test "a second holotype is refused under any form of a name, and so is one with no sure species" {
  set_time_limit(120s)
  tab = open_tab(carabids)
  for (name, why) in [
    ("Agra lucens Erwin", has_a_type),
    ("Agra (Agridia) lucens (Erwin, 2002)", has_a_type),
    ("Agra lucens sp. nov.", has_a_type),
    ("cf. Agra lucens", cannot_be_qualified),
    ("cf. Agra nova", cannot_be_qualified),
    ("Agra", needs_a_species),
    ("", needs_a_species),
  ] {
    mark_holotype(tab, "20 Carabidae", name)
    expect tab.texts(role(:alert)) == [why]
    tab.click("Cancel")
  }

  expect tab.is_disabled("Undo")
}

test "a subspecies and each working name can have a holotype" {
  tab = open_tab(carabids)
  for marked, name in ["Agra lucens andina", "Agra sp. 1", "Agra sp. 2"] {
    mark_holotype(tab, "{20 - marked} Carabidae", name)
  }

  expect trays(tab, "held") == [
    "1 Agra lucens andina Holotype",
    "1 Agra sp. 1 Holotype",
    "1 Agra sp. 2 Holotype",
    "9 Calleida vespertina",
    "17 Carabidae",
  ]
}

test "a species with a holotype can be given its author everywhere, but not a qualifier" {
  tab = open_tab("/species")
  rename(tab, "Agra lucens", "cf. Agra lucens")
  expect tab.texts(role(:alert)) == [cannot_be_qualified]
  tab.click("Cancel")
  expect tab.is_disabled("Undo")
  rename(tab, "Agra lucens", "Agra lucens Erwin")
  expect tab.is_visible("13 beetles are now Agra lucens Erwin.")
}

test "marking, renaming and pasting all refuse a second primary type in the same words" {
  set_time_limit(120s)
  why = "Carabus (Morphocarabus) mülleri already has a primary type, and a species has only one."
  tab = open_tab(staphylinids)
  mark_type(tab, "52 Staphylinidae", "Carabus (Morphocarabus) Mülleri", "Lectotype")
  tab.visit("/lots/7")
  mark_type(tab, "22 Carabidae", "CARABUS MÜLLERI Haury", "Neotype")
  expect tab.texts(role(:alert)) == [why]
  tab.visit("/species")
  rename(tab, "Agra noctiluca", "carabus mülleri")
  expect tab.texts(role(:alert)) == [why]
  tab.click("Cancel")
  paste_worksheet(tab, pasted([
    "KBM|E-114, lot 3|Buprestidae|Carabus Mülleri|Neotype||1|",
    "KBM|E-114, lot 3|Buprestidae||||13|",
  ]))

  expect tab.texts(css(".faults li")) == ["Line 2: {why}"]
}
