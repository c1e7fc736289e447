import test_tabs { BrowserTab, css, open_tab, role }
import ../steps {
  add_loan, add_lot, balance, chrysomelids, csv_of, figures, first_loan, kestrel_bay, rows, send,
  thornleigh, worksheet_of,
}

with test_tabs

test "a loan lists its lots as they were lent, and what has become of each" {
  tab = open_tab("/loans")
  tab.click("Loan E-114")
  expect balance(tab) == ["79", "0", "26", "1", "52"]
  expect rows(tab) == [
    "1 Carabidae Peru, canopy fogging 48 0 18 1 29",
    "2 Cerambycidae Peru, at light 17 0 8 0 9",
    "3 Buprestidae Bolivia, on felled trees 14 0 0 0 14",
  ]
}

test "a new loan opens ready for its lots, which then appear on the desk" {
  tab = open_tab("/loans")
  add_loan(tab, "TUIC", "L-08", "2027-03-01")
  add_lot(tab, "12", "elateridae")
  expect tab.is_focused("Count") and tab.value(role(:field, "Lent as")) == ""
  add_lot(tab, "3", "Agra")
  expect rows(tab) == ["1 Elateridae 12 0 0 0 12", "2 Agra 3 0 0 0 3"]
  tab.click("Desk")
  expect balance(tab)[0] == "303"
  expect tab.texts(css(".due"))[1] == "Due Mar 1, 2027 today"
}

test "a lot with no name or no sensible count is turned down" {
  tab = open_tab(first_loan)
  (count, label) = each(("", "Agra"), ("0", "Agra"), ("10000", "Agra"), ("4", " "))
  add_lot(tab, count, label)
  expect tab.texts(role(:alert)) == ["A lot needs a name, and a count from 1 to 9999."]
  expect balance(tab)[0] == "79"
}

test "a count is corrected, but not to fewer than have been sorted" {
  tab = open_tab(first_loan)
  tab.click("Correct lot 1")
  tab.type("Number borrowed", "27")
  tab.click("Save")
  expect tab.has_text(role(:alert), "You've named or moved 28 of this lot")
  tab.type("Number borrowed", "30")
  tab.click("Save")
  expect rows(tab)[0] == "1 Carabidae Peru, canopy fogging 30 0 18 1 11"
}

test "an extended loan moves down the desk" {
  tab = open_tab(first_loan)
  tab.click("Edit loan")
  tab.type("Due back", "2027-04-01")
  tab.click("Save")
  expect tab.has_text(css("hgroup"), "Permission to keep: One paratype of each new species")
  tab.click("Desk")
  expect tab.texts(css(".due"))[..2]
    == ["Due Mar 24, 2027 in 23 days", "Due Apr 1, 2027 in 31 days"]
}

test "deleting a lot or a loan asks first, and can be undone" {
  tab = open_tab(first_loan)
  tab.click("Delete lot 1")
  tab.click("Cancel")
  expect balance(tab)[0] == "79"
  tab.click("Delete lot 1")
  tab.click("Delete")
  expect rows(tab).map(row => row.first_bytes(5)) == ["1 Cer", "2 Bup"]
  tab.click("Delete loan")
  tab.click("Delete")
  expect tab.address() == "/loans" and not tab.is_visible("Loan E-114")
  tab.click("Undo")
  expect tab.is_visible("Loan E-114")
}

test "what has been sent can't be deleted" {
  tab = open_tab(kestrel_bay)
  send(tab)
  tab.visit(first_loan)
  expect rows(tab)[0] == "1 Carabidae Peru, canopy fogging 48 18 0 1 29"
  expect tab.is_disabled("Delete lot 1") and not tab.is_disabled("Delete lot 3")
  expect not tab.is_visible("Delete loan")
}

fn replace_first_lot_of_l07(tab: BrowserTab) {
  tab.click("Loans")
  tab.click("Loan L-07")
  tab.click("Delete lot 1")
  tab.click("Delete")
  add_lot(tab, "5", "Buprestidae")
}

test "a lot that a sent list showed as held is struck, and the others keep their numbers" {
  set_time_limit(120s)
  tab = open_tab(chrysomelids)
  tab.click("Return 12 Platyphora gemmata")
  tab.visit(thornleigh)
  send(tab)
  (filed, sheet) = (tab.address(), tab.texts(css(".sheet")))
  replace_first_lot_of_l07(tab)
  expect rows(tab) == ["2 Chrysomelidae Costa Rica, swept 30 12 0 0 18", "3 Buprestidae 5 0 0 0 5"]
  tab.visit(chrysomelids)
  tab.click("Return 18 Chrysomelidae")
  tab.visit(thornleigh)
  expect tab.texts(css(".box li")) == ["18 Chrysomelidae L-07, lot 2"]
  expect csv_of(tab).lines()[1] == `"L-07, lot 2",Chrysomelidae,Chrysomelidae,,,18,Box 1`
  expect tab.texts(css(".as-lent")) == ["2. Chrysomelidae", "3. Buprestidae"]
  expect figures(tab) == ["30 12 18 0 0", "5 0 0 0 5", "35 12 18 0 5"]
  expect tab.texts(css(".struck")) == ["Lot 1 has been struck from the record."]
  tab.visit(thornleigh)
  send(tab)
  expect tab.texts(css(".struck")) == ["Lot 1 has been struck from the record."]
  tab.visit(filed)
  expect tab.texts(css(".sheet")) == sheet
}

test "a lot that no sent list has shown gives its number to the next" {
  tab = open_tab(chrysomelids)
  tab.click("Return 18 Chrysomelidae")
  replace_first_lot_of_l07(tab)
  tab.visit(thornleigh)
  expect tab.texts(css(".box li")) == ["18 Chrysomelidae L-07, lot 1"]
  expect tab.texts(css(".as-lent")) == ["1. Chrysomelidae", "2. Buprestidae"]
  expect tab.count(css(".struck")) == 0
}

test "every screen, the worksheet and the list pass over the same struck numbers" {
  set_time_limit(120s)
  tab = open_tab("/loans/14")
  add_lot(tab, "5", "Elateridae")
  add_lot(tab, "7", "Lucanidae")
  tab.visit(chrysomelids)
  tab.click("Return 12 Platyphora gemmata")
  tab.visit(thornleigh)
  send(tab)
  tab.visit("/loans/14")
  for number in [3, 1] {
    tab.click("Delete lot {number}")
    tab.click("Delete")
  }

  add_lot(tab, "2", "Histeridae")
  expect rows(tab).map(row => row.first_bytes(5)) == ["2 Chr", "4 Luc", "5 His"]
  tab.click("Histeridae")
  expect tab.texts(css(".lot-number")) == ["Lot 5"]
  tab.click("Return 2 Histeridae")
  tab.click("Desk")
  expect tab.texts(css(".loan:nth-of-type(3) .lot-number")) == ["Lot 2", "Lot 4", "Lot 5"]
  expect worksheet_of(tab).lines().filter(it => it.starts_with("TUIC")) == [
    `TUIC,"L-07, lot 2",Chrysomelidae,Chrysomelidae,,,18,On the desk`,
    `TUIC,"L-07, lot 4",Lucanidae,Lucanidae,,,7,On the desk`,
    `TUIC,"L-07, lot 5",Histeridae,Histeridae,,,2,Going back`,
  ]

  tab.visit(thornleigh)
  expect tab.texts(css(".as-lent")) == ["2. Chrysomelidae", "4. Lucanidae", "5. Histeridae"]
  expect tab.texts(css(".box li")) == ["2 Histeridae L-07, lot 5"]
  expect tab.texts(css(".struck"))
    == ["Lot 1 has been struck from the record.", "Lot 3 has been struck from the record."]
}

test "the largest lot is counted in full, though only some of it is drawn" {
  set_time_limit(120s)
  tab = open_tab(first_loan)
  add_lot(tab, "9999", "Ptiliidae")
  tab.click("Ptiliidae")
  expect tab.count(css(".beetle")) == 120 and tab.is_visible("+9,879")
  tab.click("Return 9999 Ptiliidae")
  tab.click("Packing")
  expect tab.texts(css(".contents")) == ["10,029 specimens in 419 boxes"]
}
