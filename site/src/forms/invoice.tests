import test_tabs { css, open_tab, role }
import ../steps { balance, first_loan, paste_into_l07, rows }

with test_tabs

test "pasted lots are previewed, added all or not at all, and undone together" {
  tab = open_tab(first_loan)
  tab.click("Paste lots")
  tab.type("One lot to a line", "5 elateridae, Chile\nHisteridae")
  tab.click("Add these lots")
  expect tab.has_text(role(:alert), "Line 2 doesn't start with a count and a name")
  tab.type("One lot to a line", "5\tElateridae\t\"Chile\n12 km N of Talca\"")
  tab.click("Add these lots")
  expect tab.has_text(role(:alert), "Line 1 has a cell with an unclosed quotation mark")
  expect balance(tab)[0] == "79"
  tab.type("One lot to a line", "5 elateridae, Chile\nHisteridae\t30")
  expect tab.texts(css(".read-as")) == ["35 beetles in 2 lots: 5 Elateridae, 30 Histeridae"]
  tab.click("Add these lots")
  expect rows(tab)[3..] == ["4 Elateridae Chile 5 0 0 0 5", "5 Histeridae 30 0 0 0 30"]
  tab.click("Undo")
  expect balance(tab)[0] == "79"
}

test "a times sign after a pasted count isn't part of the name, and isn't a name by itself" {
  tab = open_tab("/")
  lines = "48 x Carabidae, Peru\n5 × Buprestidae\n3 Xyleborus ferrugineus"
  paste_into_l07(tab, "{lines}\n48 x")
  expect tab.texts(role(:alert))
    == ["Line 4 doesn't start with a count and a name, so nothing was added."]
  expect balance(tab)[0] == "82"
  tab.type("One lot to a line", lines)
  expect tab.texts(css(".read-as"))
    == ["56 beetles in 3 lots: 48 Carabidae, 5 Buprestidae, 3 Xyleborus ferrugineus"]
  tab.click("Add these lots")
  expect rows(tab)[2..] == [
    "3 Carabidae Peru 48 0 0 0 48",
    "4 Buprestidae 5 0 0 0 5",
    "5 Xyleborus ferrugineus 3 0 0 0 3",
  ]
}
