import test_tabs { BrowserTab, css, open_tab, role, wait }
import ../steps { carabids, kestrel_bay, mark_holotype, paste_into_l07, rename, rows, send }

with test_tabs

test "each owner's total is what it lent, by present name" {
  tab = open_tab("/species")
  expect rows(tab)[..4] == [
    "Kestrel Bay Museum (KBM) 105 0 30 1 74",
    "Agra lucens Holotype ♂, KBM 40217 KBM 1 0 1 0 0",
    "Agra lucens Paratype KBM 7 0 6 1 0",
    "Agrilus smaragdulus KBM 8 0 0 0 8",
  ]

  // These are from two loans.
  expect rows(tab).has("Carabidae KBM 42 0 0 0 42")
}

test "a species is totaled across its owners, with its holotype still by itself" {
  tab = open_tab(kestrel_bay)
  send(tab)
  tab.click("Species")
  tab.click("By species")
  tab.type(role(:field), "lucens")
  wait(1s)
  expect rows(tab) == [
    "Agra lucens 13 7 5 1 0",
    "Agra lucens Holotype ♂, KBM 40217 KBM 1 1 0 0 0",
    "Agra lucens Paratype KBM 7 6 0 1 0",
    "Agra lucens Paratype MHNV 5 0 5 0 0",
  ]
}

fn rows_named(tab: BrowserTab, name: Str) -> List<Text> {
  tab.type(role(:field), name)
  wait(1s)
  rows(tab).filter(it => it.starts_with(name))
}

test "a species is renamed in every museum's lots, and no beetle changes owner" {
  tab = open_tab("/species")
  rename(tab, "Lebia nebulosa", "lebia obscura")
  expect tab.is_visible("25 beetles are now Lebia obscura.")
  expect rows_named(tab, "Lebia")
    == ["Lebia obscura KBM 15 0 15 0 0", "Lebia obscura MHNV 10 0 0 0 10"]
}

test "beetles that have been sent are renamed too, even if all of their species has gone" {
  tab = open_tab(kestrel_bay)
  send(tab)
  tab.click("Species")
  rename(tab, "Lebia nebulosa", "Lebia obscura")
  expect rows_named(tab, "Lebia")
    == ["Lebia obscura KBM 15 15 0 0 0", "Lebia obscura MHNV 10 0 0 0 10"]
  rename(tab, "Oreodera fumosa", "Oreodera nova")
  expect rows_named(tab, "Oreodera") == ["Oreodera nova KBM 8 8 0 0 0"]
}

test "a species that's renamed after its holotype has gone has one total, and gets no second" {
  set_time_limit(120s)
  tab = open_tab(kestrel_bay)
  send(tab)
  tab.click("Species")
  rename(tab, "Agra lucens", "Agra splendens")
  expect tab.is_visible("13 beetles are now Agra splendens.")
  expect rows_named(tab, "Agra lucens").is_empty()
  expect rows_named(tab, "Agra splendens") == [
    "Agra splendens Holotype ♂, KBM 40217 KBM 1 1 0 0 0",
    "Agra splendens Paratype KBM 7 6 0 1 0",
    "Agra splendens Paratype MHNV 5 0 5 0 0",
  ]

  rename(tab, "Agra splendens", "Agra noctiluca")
  expect tab.texts(role(:alert))
    == ["Agra noctiluca already has a primary type, and a species has only one."]
  tab.visit(carabids)
  mark_holotype(tab, "20 Carabidae", "Agra splendens")
  expect tab.texts(role(:alert))
    == ["Agra splendens already has a primary type, and a species has only one."]
}

test "two species that each have a holotype can't be merged, and a blank name is turned down" {
  tab = open_tab("/species")
  rename(tab, "Agra noctiluca", "Agra lucens")
  expect tab.texts(role(:alert))
    == ["Agra lucens already has a primary type, and a species has only one."]
  tab.type("New name", " ")
  tab.click("Rename")
  expect tab.texts(role(:alert)) == ["Choose a name, and say what it's to become."]
  tab.click("Cancel")
  expect tab.is_disabled("Undo")
}

test "an invoice's families keep their spelling, and are listed upright with the unidentified" {
  tab = open_tab("/")
  paste_into_l07(
    tab,
    "12 undet. Carabidae, Peru\n30 Staphylinidae: Aleocharinae\n8 Carabidae Lebiini",
  )
  expect tab.texts(css("tbody a"))[2..]
    == ["undet. Carabidae", "Staphylinidae: Aleocharinae", "Carabidae Lebiini"]
  expect tab.count(css("tbody i")) == 0
  tab.click("Species")
  tab.type(role(:field), "Thornleigh")
  wait(1s)
  expect rows(tab) == [
    "Thornleigh University Insect Collection (TUIC) 132 0 0 0 132",
    "Platyphora gemmata TUIC 12 0 0 0 12",
    "undet. Carabidae TUIC 12 0 0 0 12",
    "Carabidae Lebiini TUIC 8 0 0 0 8",
    "Chrysomelidae TUIC 18 0 0 0 18",
    "Staphylinidae TUIC 52 0 0 0 52",
    "Staphylinidae: Aleocharinae TUIC 30 0 0 0 30",
  ]

  expect tab.texts(css("tbody i")) == ["Platyphora gemmata"]
}

test "a species is renamed as a doubtful genus, and keeps its count and its owner" {
  tab = open_tab("/species")
  rename(tab, "Calleida vespertina", "? calleida")
  expect rows_named(tab, "?Calleida") == ["?Calleida KBM 9 0 0 0 9"]
  expect tab.texts(css("tbody i")) == ["Calleida"]
}

fn open_with_qualified_names() -> BrowserTab {
  tab = open_tab("/")
  paste_into_l07(
    tab,
    "2 nr. Agra lucens\n3 Agra lucens aurea\n4 ?Agra lucens\n5 cf. Agra lucens\n6 nr. Agra",
  )
  tab.click("Species")
  tab
}

const in_order: List<Text> = [
  "nr. Agra", "Agra lucens", "?Agra lucens", "cf. Agra lucens", "nr. Agra lucens",
  "Agra lucens aurea", "Agra noctiluca",
]

test "by species, a qualified name has its own group, which follows the plain name's" {
  set_time_limit(120s)
  tab = open_with_qualified_names()
  tab.click("By species")
  expect tab.texts(css(".table-group"))[..7] == [
    "nr. Agra 6 0 0 0 6",
    "Agra lucens 13 0 12 1 0",
    "?Agra lucens 4 0 0 0 4",
    "cf. Agra lucens 5 0 0 0 5",
    "nr. Agra lucens 2 0 0 0 2",
    "Agra lucens aurea 3 0 0 0 3",
    "Agra noctiluca 8 0 0 0 8",
  ]

  expect rows(tab)[1] == "nr. Agra TUIC 6 0 0 0 6"
  tab.click(css(".table-group button", text: "nr. Agra"))
  expect rows(tab)[1] == "Agra lucens 13 0 12 1 0"
}

test "sorting by name and choosing a name both pass over the qualifier" {
  set_time_limit(120s)
  tab = open_with_qualified_names()
  tab.click("Name")
  expect rows(tab).filter(it => it.contains(" TUIC "))[..6] == [
    "nr. Agra TUIC 6 0 0 0 6",
    "?Agra lucens TUIC 4 0 0 0 4",
    "cf. Agra lucens TUIC 5 0 0 0 5",
    "nr. Agra lucens TUIC 2 0 0 0 2",
    "Agra lucens aurea TUIC 3 0 0 0 3",
    "Chrysomelidae TUIC 18 0 0 0 18",
  ]

  tab.click("Rename everywhere")
  tab.type("New name", "agra")
  expect tab.texts(css("[role=option]")) == in_order
}
