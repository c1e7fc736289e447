import test_tabs { BrowserTab, css, open_tab, role }
import ../old_backups { misspelled_backup, three_more_holotypes }
import ../steps {
  add_loan, add_lot, add_museum, balance, carabids, choose_backup, divide, figures, kestrel_bay,
  mark_holotype, rename, restore, rows, send, trays,
}

with test_tabs

test "a backup carries the lots and the filed lists to another browser" {
  tab = open_tab(kestrel_bay)
  send(tab)
  filed = tab.address()
  tab.click("Backup")
  tab.click("Download a backup")
  file = tab.downloads()[0]
  expect file.name == "beetle-loans-2027-03-01.json"

  other = open_tab("/", browser: "laptop")
  choose_backup(other, file.text())
  expect other.is_visible("It has 288 beetles on 4 loans, and replaces all that's here.")
  other.click("Restore")
  expect balance(other) == ["288", "30", "22", "4", "232"] and other.count(role(:dialog)) == 0
  other.visit(filed)
  expect figures(other) == figures(tab) and figures(tab).size == 6
}

test "a file that isn't a backup changes nothing" {
  tab = open_tab("/")
  choose_backup(tab, each("", "\{}", "Carabidae,48"))
  expect tab.has_text(role(:alert), "isn't a backup")
  expect balance(tab)[0] == "288"
}

test "a backup whose filed list or settled beetles have been tampered with changes nothing" {
  tab = open_tab("/")
  (right, wrong) = each((`"held":8`, `"held":7`), (`"settled_by":5`, `"settled_by":4`))
  choose_backup(tab, misspelled_backup.replace(right, wrong))
  expect tab.has_text(role(:alert), "isn't a backup")
  expect balance(tab)[0] == "288"
}

test "clearing the example asks first, and leaves each screen saying what to do" {
  tab = open_tab("/")
  tab.click("Start with my own loans")
  tab.click("Cancel")
  expect balance(tab)[0] == "288"
  tab.click("Start with my own loans")
  tab.click("Clear the desk")
  expect tab.has_text(css(".empty"), "Add a museum that you've borrowed from.")
  tab.click("Species")
  expect tab.is_visible("Nothing has been borrowed yet.")
  tab.click("Packing")
  expect tab.is_visible("There are no museums to send anything to yet.")
  tab.click("Desk")
  expect tab.is_visible("Enter your loans") and not tab.is_visible("Start with my own loans")
  tab.click("Undo")
  expect balance(tab)[0] == "288"
}

test "a loan goes from its paperwork to an empty desk" {
  set_time_limit(120s)
  tab = open_tab("/")
  tab.click("Backup")
  tab.click("Start afresh")
  tab.click("Clear the desk")
  add_museum(tab, "Fen Museum", "FEN")
  add_loan(tab, "FEN", "7", "2027-05-01")
  add_lot(tab, "9", "Dytiscidae")
  tab.click("Dytiscidae")
  divide(tab, "9 Dytiscidae", 2, "Agabus palustris", "Keeping")
  divide(tab, "7 Dytiscidae", 7, "Agabus palustris", "Going back")
  tab.click("Packing")
  send(tab)
  expect figures(tab) == ["9 0 7 2 0", "9 0 7 2 0"]
  tab.click("Desk")
  expect tab.is_visible("Your desk is clear. Nothing is owed to any museum.")
  tab.click("Loans")
  expect tab.is_visible("Nothing owed")
}

fn open_misspelled_loan() -> BrowserTab {
  tab = open_tab("/")
  restore(tab, misspelled_backup)
  tab.visit("/loans/2")
  tab
}

test "a misspelled lot is restored as it was, and correcting it leaves what was sent alone" {
  tab = open_misspelled_loan()
  expect rows(tab) == ["1 Undet. carabidae 12 4 0 0 8", "2 Cf. agra lucens 1 0 0 0 1"]
  tab.click("Correct lot 1")
  tab.type("Name on the invoice", "undet. Carabidae")
  tab.click("Save")
  expect rows(tab)[0] == "1 undet. Carabidae 12 4 0 0 8"
  tab.click("undet. Carabidae")
  expect trays(tab, "held") == ["8 undet. Carabidae"]
  expect tab.texts(css(".settled li")) == ["4 Undet. carabidae Sent back Mar 1, 2027"]
  tab.click("Sent back Mar 1, 2027")
  expect tab.texts(css(".species td")) == ["Undet. carabidae", "4", "4"]
  expect tab.texts(css(".as-lent")) == ["1. Undet. carabidae", "2. Cf. agra lucens"]
}

test "a saved name isn't respelled when only something else about it is changed" {
  tab = open_misspelled_loan()
  tab.click("Correct lot 2")
  tab.type("Number borrowed", "3")
  tab.click("Save")
  tab.click("Cf. agra lucens")
  tab.click("Name or divide 3 Cf. agra lucens")
  tab.type("How many", "1")
  tab.click(css("dialog label", text: "Keeping"))
  tab.click("Apply")
  expect trays(tab, "kept") == ["1 Cf. agra lucens"]
  divide(tab, "2 Cf. agra lucens", 1, "cf. Agra lucens")
  expect trays(tab, "held") == ["1 Cf. agra lucens", "1 cf. Agra lucens"]
}

fn open_with_three_more_holotypes() -> BrowserTab {
  tab = open_tab("/")
  restore(tab, three_more_holotypes)
  tab.visit(carabids)
  tab
}

test "types that would now be refused are restored, can be sent, and block no other change" {
  set_time_limit(120s)
  tab = open_with_three_more_holotypes()
  expect trays(tab, "held").filter(it => it.ends_with("Holotype"))
    == ["1 cf. Agra lucens Holotype", "1 Agra lucens Erwin Holotype", "1 Carabidae Holotype"]
  tab.click("Species")
  rename(tab, "Lebia nebulosa", "Lebia obscura")
  expect tab.is_visible("25 beetles are now Lebia obscura.")
  tab.visit(carabids)
  for name in ["Agra lucens Erwin", "cf. Agra lucens", "Carabidae"] {
    tab.click("Return 1 {name} (holotype)")
  }

  tab.click("Packing")
  send(tab)
  expect tab.address().starts_with("/shipments/")
  expect tab.texts(css(".contents")) == ["33 specimens in 3 boxes"]
  expect tab.texts(css(".for-types li")) == [
    "1 Agra lucens Holotype ♂, KBM 40217 E-114, lot 1",
    "1 cf. Agra lucens Holotype E-114, lot 1",
    "1 Agra lucens Erwin Holotype E-114, lot 1",
    "1 Carabidae Holotype E-114, lot 1",
  ]

  tab.visit(carabids)
  mark_holotype(tab, "17 Carabidae", "Agra lucens Chaudoir")
  expect tab.texts(role(:alert))
    == ["Agra lucens already has a primary type, and a species has only one."]
}

test "such a type can be annotated, unmarked or given an allowed name, but not another bad one" {
  set_time_limit(120s)
  tab = open_with_three_more_holotypes()
  mark_holotype(tab, "1 Agra lucens Erwin (holotype)", "Agra lucens Chaudoir")
  expect tab.has_text(role(:alert), "Agra lucens already has a primary type")
  tab.type("Name", "Agra nova")
  tab.click("Apply")
  tab.click("Name or divide 1 cf. Agra lucens (holotype)")
  tab.type("Type status", "Not a type")
  tab.click("Apply")
  tab.click("Name or divide 1 Carabidae (holotype)")
  tab.type("Note", "♀")
  tab.click("Apply")
  expect trays(tab, "held") == [
    "1 cf. Agra lucens",
    "1 Agra nova Holotype",
    "9 Calleida vespertina",
    "1 Carabidae Holotype ♀",
    "17 Carabidae",
  ]
}

test "a saved species keeps its capital" {
  tab = open_tab("/")
  restore(tab, misspelled_backup.replace("Cf. agra lucens", "Carabus Mülleri"))
  tab.visit("/loans/2")
  expect rows(tab)[1] == "2 Carabus Mülleri 1 0 0 0 1"
}
