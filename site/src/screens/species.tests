import test_tabs { BrowserTab, open_tab, role, wait }
import ../steps { rows, send }

with test_tabs

test "each owner's total is what it lent, by present name" {
  tab = open_tab("/species")
  expect rows(tab)[..4] == [
    "Kestrel Bay Museum (KBM) 105 0 30 1 74",
    "Agra lucens Holotype ♂, KBM 40217 KBM 1 0 1 0 0",
    "Agra lucens Paratype KBM 7 0 6 1 0",
    "Agrilus smaragdulus KBM 8 0 0 0 8",
  ]

  // These are from two loans.
  expect rows(tab).has("Carabidae KBM 42 0 0 0 42")
}

test "a species is totaled across its owners, with its holotype still by itself" {
  tab = open_tab("/")
  send(tab)
  tab.click("Species")
  tab.click("By species")
  tab.type(role(:field), "lucens")
  wait(1s)
  expect rows(tab) == [
    "Agra lucens 13 7 5 1 0",
    "Agra lucens Holotype ♂, KBM 40217 KBM 1 1 0 0 0",
    "Agra lucens Paratype KBM 7 6 0 1 0",
    "Agra lucens Paratype MHNV 5 0 5 0 0",
  ]
}

fn rename(tab: BrowserTab, from: Str, to: Str) {
  tab.click("Rename everywhere")
  tab.type("Present name", from)
  tab.type("New name", to)
  tab.click("Rename")
}

fn rows_named(tab: BrowserTab, name: Str) -> List<Text> {
  tab.type(role(:field), name)
  wait(1s)
  rows(tab).filter(it => it.starts_with(name))
}

test "a species is renamed in every museum's lots, and no beetle changes owner" {
  tab = open_tab("/species")
  rename(tab, "Lebia nebulosa", "lebia obscura")
  expect tab.is_visible("25 beetles are now Lebia obscura.")
  expect rows_named(tab, "Lebia")
    == ["Lebia obscura KBM 15 0 15 0 0", "Lebia obscura MHNV 10 0 0 0 10"]
}

test "beetles that have been sent keep the name that they went under" {
  tab = open_tab("/")
  send(tab)
  tab.click("Species")
  rename(tab, "Lebia nebulosa", "Lebia obscura")
  expect rows_named(tab, "Lebia")
    == ["Lebia nebulosa KBM 15 15 0 0 0", "Lebia obscura MHNV 10 0 0 0 10"]
}

test "two species that each have a holotype can't be merged, and a blank name is turned down" {
  tab = open_tab("/species")
  rename(tab, "Agra noctiluca", "Agra lucens")
  expect tab.texts(role(:alert))
    == ["Agra lucens already has a primary type, and a species has only one."]
  tab.type("New name", " ")
  tab.click("Rename")
  expect tab.texts(role(:alert)) == ["Choose a name, and say what it's to become."]
  tab.click("Cancel")
  expect tab.is_disabled("Undo")
}
