// While one tab asks whether to delete a lot or a loan, another changes things.
import json
import test_tabs { BrowserTab, css, open_tab }
import ../steps {
  add_loan, add_lot, add_museum, balance, carabids, divide, rows, saved_work, set_saved_work,
}
import ../workspace { Workspace }

with test_tabs

const nothing_deleted =
  "Nothing was deleted, because that has changed or gone meanwhile, perhaps in another tab."

test "agreeing to delete a lot that has gone doesn't delete the one that was added next" {
  (count, label, in_all) = each(("70", "Lucanidae", "358"), ("5", "Elateridae", "293"))
  (other, asked) = (open_tab("/loans/14"), open_tab("/loans/14"))
  add_lot(other, "5", "Elateridae")
  asked.click("Delete lot 3")
  other.click("Undo")
  other.click("Loans")
  other.click("Loan E-114")
  add_lot(other, count, label)
  asked.click("Delete")
  expect rows(other).size == 4
  other.click("Desk")
  expect balance(other)[0] == in_all
  expect asked.is_visible(nothing_deleted)
}

test "agreeing to delete a loan that has gone doesn't delete the one that was added next" {
  (other, asked) = (open_tab("/loans"), open_tab("/loans"))
  add_loan(other, "TUIC", "N-1", "2027-09-01")
  asked.click("Loan N-1")
  asked.click("Delete loan")
  other.click("Undo")
  other.click("Loans")
  add_loan(other, "KBM", "Z-9", "2027-09-01")
  asked.click("Delete")
  other.click("Loans")
  expect other.is_visible("Loan Z-9") and asked.is_visible(nothing_deleted)
}

test "a lot that's been corrected is only deleted once she's been asked again" {
  (other, asked) = (open_tab("/loans/14"), open_tab("/loans/14"))
  asked.click("Delete lot 1")
  other.click("Correct lot 1")
  other.type("Number borrowed", "520")
  other.click("Save")
  asked.click("Delete")
  other.click("Desk")
  expect balance(other)[0] == "756" and asked.is_visible(nothing_deleted)
  asked.click("Delete lot 1")
  expect asked.is_visible("Delete this lot of 520 Staphylinidae?")
  other.visit(carabids)
  other.click("Return 9 Calleida vespertina")
  asked.click("Delete")
  asked.click("Desk")
  expect balance(asked)[0] == "236"
  asked.click("Undo")
  expect balance(asked)[0] == "756"
}

// The question is about the loan N-1, or about its second lot. The columns say what a change
// touches.
table Change     | is_to_lot: Bool | is_to_loan: Bool {
  details        | true            | true
  beetles        | true            | true
  lot_deleted    | true            | true
  loan_deleted   | true            | true
  another_loan   | true            | true
  another_museum | true            | true
  other_lot      | false           | true
  lot_added      | false           | true
  numbers_move   | false           | true
  loan_number    | false           | true
  museum_code    | false           | false
  other_beetles  | false           | false
}

fn add_loan_with_lots(tab: BrowserTab, code: Str, number: Str) {
  add_loan(tab, code, number, "2027-09-01")
  add_lot(tab, "3", "Histeridae")
  add_lot(tab, "5", "Elateridae")
}

// The tab is on N-1's screen, and has just added its museum, the loan and its lots.
fn make(tab: BrowserTab, change: Change) {
  match change {
    :details | :other_lot => {
      tab.click(if change == :details { "Correct lot 2" } else { "Correct lot 1" })
      tab.type("Details on the invoice", "Peru")
      tab.click("Save")
    }
    :beetles => {
      tab.click("Elateridae")
      divide(tab, "5 Elateridae", 1, "Ampedus")
    }
    :lot_deleted => tab.click("Undo")
    :loan_deleted | :numbers_move => {
      tab.click(if change == :loan_deleted { "Delete loan" } else { "Delete lot 1" })
      tab.click("Delete")
    }

    // What takes their place has the same ids, and lots that look just the same.
    :another_loan => {
      for _ in 0..3 { tab.click("Undo") }
      tab.visit("/loans")
      add_loan_with_lots(tab, "FEN", "Z-9")
    }
    :another_museum => {
      for _ in 0..4 { tab.click("Undo") }
      tab.visit("/loans")
      add_museum(tab, "Moor Museum", "MOOR")
      add_loan_with_lots(tab, "MOOR", "N-1")
    }
    :lot_added => add_lot(tab, "70", "Lucanidae")
    :loan_number => {
      tab.click("Edit loan")
      tab.type("Loan number", "N-2")
      tab.click("Save")
    }
    :museum_code => {
      tab.click("Loans")
      tab.click("Edit FEN")
      tab.type("Short code", "FENM")
      tab.click("Save")
    }
    :other_beetles => {
      tab.visit(carabids)
      tab.click("Return 9 Calleida vespertina")
    }
  }
}

fn borrowed_in_all(tab: BrowserTab) -> Int {
  saved = json.try_decode<Workspace>(saved_work(tab) else "")
  (saved else panic("it's been saved")).ledger.lots.values().sum(lot => lot.entry.borrowed)
}

// Says yes, expects it to delete that many beetles or else nothing at all, and takes that back.
fn expect_deleted(asked: BrowserTab, beetles: Int) {
  saved = saved_work(asked)
  before = borrowed_in_all(asked)
  asked.click("Delete")
  expect asked.has_text(css("body"), nothing_deleted) == (beetles == 0)
  expect borrowed_in_all(asked) == before - beetles
  if beetles > 0 { asked.click("Undo") }
  expect saved_work(asked) == saved
}

test "a yes deletes what she was asked about, unless that has changed or gone" {
  set_time_limit(300s)
  change = Change.all[each(0..Change.all.size)]
  other = open_tab("/loans")
  add_museum(other, "Fen Museum", "FEN")
  add_loan_with_lots(other, "FEN", "N-1")
  (about_lot, about_loan) = (open_tab(other.address()), open_tab(other.address()))
  about_lot.click("Delete lot 2")
  about_loan.click("Delete loan")
  make(other, change)
  expect_deleted(about_lot, if change.is_to_lot { 0 } else { 5 })
  expect_deleted(about_loan, if change.is_to_loan { 0 } else { 8 })
}

test "a tab that hasn't yet heard of another's work deletes none of it" {
  (tab, elsewhere) = (open_tab("/loans"), open_tab("/loans", browser: "laptop"))
  add_museum(tab, "Fen Museum", "FEN")
  add_museum(elsewhere, "Moor Museum", "MOOR")
  button = each("Delete FEN", "Delete loan", "Delete lot 2")
  if button != "Delete FEN" {
    add_loan_with_lots(tab, "FEN", "N-1")
    add_loan(elsewhere, "KBM", "N-1", "2027-09-01")
    for _ in 0..2 { add_lot(elsewhere, "5", "Elateridae") }
  }

  theirs = saved_work(elsewhere)
  set_saved_work(tab, theirs, is_heard: false)
  tab.click(button)
  if button != "Delete FEN" { tab.click("Delete") }
  expect saved_work(tab) == theirs
  expect tab.has_text(css("body"), nothing_deleted)
}
