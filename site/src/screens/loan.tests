import test_tabs { BrowserTab, css, open_tab, role }
import ../steps {
  add_loan, add_lot, balance, carabids, chrysomelids, csv_of, figures, kestrel_bay, paste_into_l07,
  rows, send, thornleigh,
}

with test_tabs

const first_loan = "/loans/2"

test "a loan lists its lots as they were lent, and what has become of each" {
  tab = open_tab("/loans")
  tab.click("Loan E-114")
  expect balance(tab) == ["79", "0", "26", "1", "52"]
  expect rows(tab) == [
    "1 Carabidae Peru, canopy fogging 48 0 18 1 29",
    "2 Cerambycidae Peru, at light 17 0 8 0 9",
    "3 Buprestidae Bolivia, on felled trees 14 0 0 0 14",
  ]
}

test "a new loan opens ready for its lots, which then appear on the desk" {
  tab = open_tab("/loans")
  add_loan(tab, "TUIC", "L-08", "2027-03-01")
  add_lot(tab, "12", "elateridae")
  expect tab.is_focused("Count") and tab.value(role(:field, "Lent as")) == ""
  add_lot(tab, "3", "Agra")
  expect rows(tab) == ["1 Elateridae 12 0 0 0 12", "2 Agra 3 0 0 0 3"]
  tab.click("Desk")
  expect balance(tab)[0] == "303"
  expect tab.texts(css(".due"))[1] == "Due Mar 1, 2027 today"
}

test "a lot with no name or no sensible count is turned down" {
  tab = open_tab(first_loan)
  (count, label) = each(("", "Agra"), ("0", "Agra"), ("10000", "Agra"), ("4", " "))
  add_lot(tab, count, label)
  expect tab.texts(role(:alert)) == ["A lot needs a name, and a count from 1 to 9999."]
  expect balance(tab)[0] == "79"
}

test "a count is corrected, but not to fewer than have been sorted" {
  tab = open_tab(first_loan)
  tab.click("Correct lot 1")
  tab.type("Number borrowed", "27")
  tab.click("Save")
  expect tab.has_text(role(:alert), "You've named or moved 28 of this lot")
  tab.type("Number borrowed", "30")
  tab.click("Save")
  expect rows(tab)[0] == "1 Carabidae Peru, canopy fogging 30 0 18 1 11"
}

test "an extended loan moves down the desk" {
  tab = open_tab(first_loan)
  tab.click("Edit loan")
  tab.type("Due back", "2027-04-01")
  tab.click("Save")
  expect tab.has_text(css("hgroup"), "Permission to keep: One paratype of each new species")
  tab.click("Desk")
  expect tab.texts(css(".due"))[..2]
    == ["Due Mar 24, 2027 in 23 days", "Due Apr 1, 2027 in 31 days"]
}

test "deleting a lot or a loan asks first, and can be undone" {
  tab = open_tab(first_loan)
  tab.click("Delete lot 1")
  tab.click("Cancel")
  expect balance(tab)[0] == "79"
  tab.click("Delete lot 1")
  tab.click("Delete")
  expect rows(tab).map(row => row.first_bytes(5)) == ["1 Cer", "2 Bup"]
  tab.click("Delete loan")
  tab.click("Delete")
  expect tab.address() == "/loans" and not tab.is_visible("Loan E-114")
  tab.click("Undo")
  expect tab.is_visible("Loan E-114")
}

test "what has been sent can't be deleted" {
  tab = open_tab(kestrel_bay)
  send(tab)
  tab.visit(first_loan)
  expect rows(tab)[0] == "1 Carabidae Peru, canopy fogging 48 18 0 1 29"
  expect tab.is_disabled("Delete lot 1") and not tab.is_disabled("Delete lot 3")
  expect not tab.is_visible("Delete loan")
}

fn replace_first_lot_of_l07(tab: BrowserTab) {
  tab.click("Loans")
  tab.click("Loan L-07")
  tab.click("Delete lot 1")
  tab.click("Delete")
  add_lot(tab, "5", "Buprestidae")
}

test "a lot that a sent list showed as held is struck, and the others keep their numbers" {
  set_time_limit(120s)
  tab = open_tab(chrysomelids)
  tab.click("Return 12 Platyphora gemmata")
  tab.visit(thornleigh)
  send(tab)
  (filed, sheet) = (tab.address(), tab.texts(css(".sheet")))
  replace_first_lot_of_l07(tab)
  expect rows(tab) == ["2 Chrysomelidae Costa Rica, swept 30 12 0 0 18", "3 Buprestidae 5 0 0 0 5"]
  tab.visit(chrysomelids)
  tab.click("Return 18 Chrysomelidae")
  tab.visit(thornleigh)
  expect tab.texts(css(".box li")) == ["18 Chrysomelidae L-07, lot 2"]
  expect csv_of(tab).lines()[1] == `"L-07, lot 2",Chrysomelidae,Chrysomelidae,,,18,Box 1`
  expect tab.texts(css(".as-lent")) == ["2. Chrysomelidae", "3. Buprestidae"]
  expect figures(tab) == ["30 12 18 0 0", "5 0 0 0 5", "35 12 18 0 5"]
  expect tab.texts(css(".struck")) == ["Lot 1 has been struck from the record."]
  tab.visit(thornleigh)
  send(tab)
  expect tab.texts(css(".struck")) == ["Lot 1 has been struck from the record."]
  tab.visit(filed)
  expect tab.texts(css(".sheet")) == sheet
}

test "a lot that no sent list has shown gives its number to the next" {
  tab = open_tab(chrysomelids)
  tab.click("Return 18 Chrysomelidae")
  replace_first_lot_of_l07(tab)
  tab.visit(thornleigh)
  expect tab.texts(css(".box li")) == ["18 Chrysomelidae L-07, lot 1"]
  expect tab.texts(css(".as-lent")) == ["1. Chrysomelidae", "2. Buprestidae"]
  expect tab.count(css(".struck")) == 0
}

test "pasted lots are previewed, added all or not at all, and undone together" {
  tab = open_tab(first_loan)
  tab.click("Paste lots")
  tab.type("One lot to a line", "5 elateridae, Chile\nHisteridae")
  tab.click("Add these lots")
  expect tab.has_text(role(:alert), "Line 2 doesn't start with a count and a name")
  tab.type("One lot to a line", "5\tElateridae\t\"Chile\n12 km N of Talca\"")
  tab.click("Add these lots")
  expect tab.has_text(role(:alert), "Line 1 has a cell with an unclosed quotation mark")
  expect balance(tab)[0] == "79"
  tab.type("One lot to a line", "5 elateridae, Chile\nHisteridae\t30")
  expect tab.texts(css(".read-as")) == ["35 beetles in 2 lots: 5 Elateridae, 30 Histeridae"]
  tab.click("Add these lots")
  expect rows(tab)[3..] == ["4 Elateridae Chile 5 0 0 0 5", "5 Histeridae 30 0 0 0 30"]
  tab.click("Undo")
  expect balance(tab)[0] == "79"
}

test "the largest lot is counted in full, though only some of it is drawn" {
  set_time_limit(120s)
  tab = open_tab(first_loan)
  add_lot(tab, "9999", "Ptiliidae")
  tab.click("Ptiliidae")
  expect tab.count(css(".beetle")) == 120 and tab.is_visible("+9,879")
  tab.click("Return 9999 Ptiliidae")
  tab.click("Packing")
  expect tab.texts(css(".contents")) == ["10,029 specimens in 419 boxes"]
}

test "a times sign after a pasted count isn't part of the name, and isn't a name by itself" {
  tab = open_tab("/")
  lines = "48 x Carabidae, Peru\n5 × Buprestidae\n3 Xyleborus ferrugineus"
  paste_into_l07(tab, "{lines}\n48 x")
  expect tab.texts(role(:alert))
    == ["Line 4 doesn't start with a count and a name, so nothing was added."]
  expect balance(tab)[0] == "82"
  tab.type("One lot to a line", lines)
  expect tab.texts(css(".read-as"))
    == ["56 beetles in 3 lots: 48 Carabidae, 5 Buprestidae, 3 Xyleborus ferrugineus"]
  tab.click("Add these lots")
  expect rows(tab)[2..] == [
    "3 Carabidae Peru 48 0 0 0 48",
    "4 Buprestidae 5 0 0 0 5",
    "5 Xyleborus ferrugineus 3 0 0 0 3",
  ]
}

const nothing_deleted =
  "Nothing was deleted, because that has changed or gone meanwhile, perhaps in another tab."

fn open_loan(tab: BrowserTab, number: Str) {
  tab.click("Loans")
  tab.click("Loan {number}")
}

fn borrowed_in_all(tab: BrowserTab) -> Text {
  tab.click("Desk")
  balance(tab)[0]
}

test "agreeing to delete a lot that has gone doesn't delete the one that was added next" {
  (count, label, in_all) = each(("70", "Lucanidae", "358"), ("5", "Elateridae", "293"))
  (other, asked) = (open_tab("/loans/14"), open_tab("/loans/14"))
  add_lot(other, "5", "Elateridae")
  asked.click("Delete lot 3")
  other.click("Undo")
  open_loan(other, "E-114")
  add_lot(other, count, label)
  asked.click("Delete")
  expect rows(other).size == 4 and borrowed_in_all(other) == in_all
  expect asked.is_visible(nothing_deleted)
}

test "agreeing to delete a loan that has gone doesn't delete the one that was added next" {
  (other, asked) = (open_tab("/loans"), open_tab("/loans"))
  add_loan(other, "TUIC", "N-1", "2027-09-01")
  asked.click("Loan N-1")
  asked.click("Delete loan")
  other.click("Undo")
  other.click("Loans")
  add_loan(other, "KBM", "Z-9", "2027-09-01")
  asked.click("Delete")
  other.click("Loans")
  expect other.is_visible("Loan Z-9") and asked.is_visible(nothing_deleted)
}

test "a lot that's been corrected is only deleted once she's been asked again" {
  (other, asked) = (open_tab("/loans/14"), open_tab("/loans/14"))
  asked.click("Delete lot 1")
  other.click("Correct lot 1")
  other.type("Number borrowed", "520")
  other.click("Save")
  asked.click("Delete")
  expect borrowed_in_all(other) == "756" and asked.is_visible(nothing_deleted)
  asked.click("Delete lot 1")
  expect asked.is_visible("Delete this lot of 520 Staphylinidae?")
  other.visit(carabids)
  other.click("Return 9 Calleida vespertina")
  asked.click("Delete")
  expect borrowed_in_all(asked) == "236"
  asked.click("Undo")
  expect balance(asked)[0] == "756"
}
