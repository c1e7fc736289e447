import test_tabs { css, open_tab, role }
import ../steps { balance, carabids, divide, staphylinids, trays }

with test_tabs

test "a lot shows its owner, and its beetles by where they're going" {
  tab = open_tab("/")
  tab.click(css(".loan:first-of-type .lot:first-child a"))
  expect tab.is_visible("Property of Kestrel Bay Museum, on loan E-114")
  expect balance(tab) == ["48", "0", "18", "1", "29"]
  expect tab.texts(css(".fate h2")) == ["On the desk 29", "Going back 18", "Keeping 1"]
  expect trays(tab, "held") == ["9 Calleida vespertina", "20 Carabidae"]
  expect trays(tab, "returned")
    == ["1 Agra lucens Holotype ♂, KBM 40217", "6 Agra lucens Paratype", "11 Lebia nebulosa"]
  expect trays(tab, "kept") == ["1 Agra lucens Paratype"]
}

test "part of a tray is renamed and returned, and joins others of that name however it's typed" {
  tab = open_tab(carabids)
  divide(tab, "20 Carabidae", 7, " lebia  Nebulosa", "Going back")
  expect trays(tab, "held") == ["9 Calleida vespertina", "13 Carabidae"]
  expect trays(tab, "returned").last() == "18 Lebia nebulosa"
  expect balance(tab) == ["48", "0", "25", "1", "22"]
  expect tab.is_visible("Property of Kestrel Bay Museum, on loan E-114")
}

test "clicking a beetle picks as far as that one, and a blank name leaves the name alone" {
  tab = open_tab(carabids)
  tab.click(css(".fate-held .tray:last-child .pick:nth-child(5)"))
  expect tab.value("How many") == "5"
  tab.click(css("dialog .pick:nth-child(3)"))
  expect (tab.value("How many"), tab.count(css("dialog .picked"))) == ("3", 3)
  tab.click(css("dialog label", text: "Keeping"))
  tab.click("Apply")
  expect trays(tab, "kept") == ["1 Agra lucens Paratype", "3 Carabidae"]
}

test "a whole tray is returned, kept or put back with one click" {
  tab = open_tab(carabids)
  tab.click("Return 9 Calleida vespertina")
  tab.click("Keep 20 Carabidae")
  expect balance(tab) == ["48", "0", "27", "21", "0"]
  expect tab.is_visible("Nothing from this lot is left on the desk.")
  tab.click("Put back 6 Agra lucens (paratype)")
  expect balance(tab) == ["48", "0", "21", "21", "6"]
}

test "all that's left of a lot is returned in one step, and what's kept stays kept" {
  tab = open_tab(carabids)
  tab.click("Return all of these")
  expect balance(tab) == ["48", "0", "47", "1", "0"]
  tab.click("Undo")
  expect balance(tab) == ["48", "0", "18", "1", "29"]
}

test "a double click moves one tray, and not the next one too" {
  tab = open_tab("/lots/5")
  place = tab.bounding_box("Return 8 Agrilus smaragdulus")
  tab.double_click("Return 8 Agrilus smaragdulus")
  expect balance(tab) == ["14", "0", "8", "0", "6"]
  expect tab.bounding_box("Return 6 Chrysobothris ardens") == place
}

test "names that are in use are suggested" {
  tab = open_tab(carabids)
  tab.click("Name or divide 20 Carabidae")
  tab.type("Name", "agra")
  expect tab.texts(css("[role=option]")) == ["Agra lucens", "Agra noctiluca"]
  tab.click(role(:option, "Agra noctiluca"))
  tab.click("Apply")
  expect trays(tab, "held") == ["20 Agra noctiluca", "9 Calleida vespertina"]
}

test "a count that isn't there is explained, and Cancel changes nothing" {
  set_time_limit(120s)
  tab = open_tab(carabids)
  divide(tab, "20 Carabidae", 21, "Agra nova")
  expect tab.texts(role(:alert)) == ["There are only 20 to pick from."]
  tab.type("How many", each("", "0", "-2"))
  tab.click("Apply")
  expect tab.texts(role(:alert)) == ["Say how many to pick, from 1 to 20."]
  tab.click("Cancel")
  expect trays(tab, "held") == ["9 Calleida vespertina", "20 Carabidae"]
}

test "a holotype is one beetle, in a tray of its own, with no way to keep it" {
  tab = open_tab(carabids)
  tab.click("Name or divide 9 Calleida vespertina")
  tab.click(css("dialog label", text: "Keeping"))
  tab.type("Type status", "Holotype")
  expect tab.value("How many") == "1"
  expect tab.is_disabled(role(:radio, "Keeping")) and tab.is_checked(role(:radio, "On the desk"))
  tab.type("How many", "2")
  tab.click("Apply")
  expect tab.texts(role(:alert)) == ["A primary type is a single specimen, so pick just one."]
  tab.type("How many", "1")
  tab.click("Apply")
  expect trays(tab, "held")
    == ["1 Calleida vespertina Holotype", "8 Calleida vespertina", "20 Carabidae"]
  expect tab.is_visible("Keep 8 Calleida vespertina")
  expect not tab.is_visible("Keep 1 Calleida vespertina (holotype)")
}

test "a species whose holotype is another museum's can't get a second" {
  tab = open_tab(carabids)
  tab.click("Name or divide 20 Carabidae")
  tab.type("Name", "agra noctiluca")
  tab.type("Type status", "Holotype")
  tab.click("Apply")
  expect tab.texts(role(:alert))
    == ["Agra noctiluca already has a primary type, and a species has only one."]
}

test "a lot that isn't there says so" {
  expect open_tab("/lots/999").is_visible("There's no such lot")
}

test "a renamed holotype keeps its status, its note and its place in the parcel" {
  tab = open_tab(carabids)
  tab.click("Name or divide 1 Agra lucens (holotype, ♂, KBM 40217)")
  tab.type("Name", "Agra fulgens")
  tab.click("Apply")
  expect trays(tab, "returned")[0] == "1 Agra fulgens Holotype ♂, KBM 40217"
}

test "a name that's copied from a PDF is the species that it looks like" {
  tab = open_tab(carabids)
  divide(tab, "20 Carabidae", 7, "Lebia\u{2009}nebu\u{ad}losa", "Going back")
  expect trays(tab, "returned").last() == "18 Lebia nebulosa"
  tab.click("Name or divide 13 Carabidae")
  tab.type("Name", "Agra lucens\u{200b}")
  tab.type("Type status", "Holotype")
  tab.click("Apply")
  expect tab.texts(role(:alert))
    == ["Agra lucens already has a primary type, and a species has only one."]
}

test "a placeholder, a doubted species and a code are each left upright" {
  tab = open_tab(staphylinids)
  for named, name in ["agra Near lucens", "Agra Lucens?", "Agra Ce"] {
    divide(tab, "{52 - named} Staphylinidae", 1, name)
  }

  expect trays(tab, "held")
    == ["1 Agra Ce", "1 Agra lucens?", "1 Agra near lucens", "49 Staphylinidae"]
  expect tab.texts(css(".fate-held h3 i")) == ["Agra", "Agra", "Agra", "lucens"]
}
