import test_tabs { css, open_tab, role }
import ../steps { add_loan, add_museum }

with test_tabs

test "each museum lists its loans, with their sizes and dates" {
  tab = open_tab("/loans")
  expect tab.texts(css(".museum:first-of-type li")) == [
    "Loan E-114 79 beetles in 3 lots Due Feb 17, 2027 12 days overdue",
    "Loan E-231 26 beetles in 1 lot Due Dec 16, 2027 in 290 days",
  ]
}

test "a museum is added, and can be deleted while it has no loans" {
  tab = open_tab("/loans")
  add_museum(tab, "Fen Museum", "FEN")
  expect tab.texts(css("h2")).last() == "Fen Museum FEN"
  expect not tab.is_visible("Delete KBM")
  tab.click("Delete FEN")
  expect tab.count(css("h2")) == 3
}

test "a museum's new name reaches its packing list, and Cancel drops a half-made edit" {
  tab = open_tab("/loans")
  tab.click("Edit KBM")
  tab.type("Curator", "Nobody")
  tab.click("Cancel")
  tab.click("Edit KBM")
  tab.type("Name", " Kestrel Institute ")
  tab.click("Save")
  tab.click("Packing")
  expect tab.texts(css(".addresses dd"))[0]
    == "Kestrel Institute Dr. Miriam Okafor, Entomology 14 Harbor Parade Kestrel Bay 7012"
}

test "a museum with no name, or with another's code, is turned down" {
  tab = open_tab("/loans")
  add_museum(tab, "  ", "FEN")
  expect tab.texts(role(:alert)) == ["A museum needs a name and a short code."]
  tab.type("Name", "Fen Museum")
  tab.type("Short code", "kbm")
  tab.click("Save")
  expect tab.texts(role(:alert)) == ["Another museum already has the code kbm."]
}

test "a loan needs a due date, and a number of its own" {
  tab = open_tab("/loans")
  add_loan(tab, "KBM", "E-114", "")
  expect tab.texts(role(:alert)) == ["A loan needs a number and a due date."]
  tab.type("Due back", "2027-09-01")
  tab.click("Save")
  expect tab.texts(role(:alert)) == ["This museum already has a loan numbered E-114."]
  tab.type("Loan number", "E-300")
  tab.click("Save")
  tab.click("Loans")
  expect tab.texts(css(".museum:first-of-type li"))[2]
    == "Loan E-300 0 beetles in 0 lots Due Sep 1, 2027 in 184 days"
}

test "once she has added a museum, the desk no longer calls the loans made up" {
  tab = open_tab("/")
  expect tab.is_visible("Start with my own loans")
  tab.click("Loans")
  add_museum(tab, "Fen Museum", "FEN")
  tab.click("Desk")
  expect not tab.is_visible("Start with my own loans")
}
