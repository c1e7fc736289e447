// While one tab asks whether to delete a lot or a loan, another makes each kind of change.
import test_tabs { BrowserTab, css, open_tab }
import ../steps { add_loan, add_lot, add_museum, balance, carabids, divide }

with test_tabs

// The question is about the loan N-1, or about its second lot. The columns say what a change
// touches.
table Change     | is_to_lot: Bool | is_to_loan: Bool {
  details        | true            | true
  beetles        | true            | true
  lot_deleted    | true            | true
  loan_deleted   | true            | true
  another_loan   | true            | true
  another_museum | true            | true
  other_lot      | false           | true
  lot_added      | false           | true
  numbers_move   | false           | true
  loan_number    | false           | true
  museum_code    | false           | false
  other_beetles  | false           | false
}

fn add_loan_with_lots(tab: BrowserTab, code: Str, number: Str) {
  add_loan(tab, code, number, "2027-09-01")
  add_lot(tab, "3", "Histeridae")
  add_lot(tab, "5", "Elateridae")
}

// The tab is on N-1's screen, and has just added its museum, the loan and its lots.
fn make(tab: BrowserTab, change: Change) {
  match change {
    :details | :other_lot => {
      tab.click(if change == :details { "Correct lot 2" } else { "Correct lot 1" })
      tab.type("Details on the invoice", "Peru")
      tab.click("Save")
    }
    :beetles => {
      tab.click("Elateridae")
      divide(tab, "5 Elateridae", 1, "Ampedus")
    }
    :lot_deleted => tab.click("Undo")
    :loan_deleted | :numbers_move => {
      tab.click(if change == :loan_deleted { "Delete loan" } else { "Delete lot 1" })
      tab.click("Delete")
    }

    // What takes their place has the same ids, and lots that look just the same.
    :another_loan => {
      for _ in 0..3 { tab.click("Undo") }
      tab.click("Loans")
      add_loan_with_lots(tab, "FEN", "Z-9")
    }
    :another_museum => {
      for _ in 0..4 { tab.click("Undo") }
      tab.click("Loans")
      add_museum(tab, "Moor Museum", "MOOR")
      add_loan_with_lots(tab, "MOOR", "N-1")
    }
    :lot_added => add_lot(tab, "70", "Lucanidae")
    :loan_number => {
      tab.click("Edit loan")
      tab.type("Loan number", "N-2")
      tab.click("Save")
    }
    :museum_code => {
      tab.click("Loans")
      tab.click("Edit FEN")
      tab.type("Short code", "FENM")
      tab.click("Save")
    }
    :other_beetles => {
      tab.visit(carabids)
      tab.click("Return 9 Calleida vespertina")
    }
  }
}

fn borrowed_in_all(tab: BrowserTab) -> Int {
  tab.click("Desk")
  balance(tab)[0].to_int() else panic("that isn't a count")
}

test "a yes deletes what she was asked about, unless that has changed or gone" {
  set_time_limit(180s)
  (change, is_loan) = (Change.all[each(0..Change.all.size)], each(false, true))
  other = open_tab("/loans")
  add_museum(other, "Fen Museum", "FEN")
  add_loan_with_lots(other, "FEN", "N-1")
  asked = open_tab(other.address())
  asked.click(if is_loan { "Delete loan" } else { "Delete lot 2" })
  make(other, change)
  (saved, borrowed) = (other.stored(:local, "beetle-loans"), borrowed_in_all(other))
  asked.click("Delete")
  is_refused = if is_loan { change.is_to_loan } else { change.is_to_lot }
  expect asked.has_text(css("body"), "Nothing was deleted") == is_refused
  if is_refused {
    expect other.stored(:local, "beetle-loans") == saved
  } else {
    expect borrowed_in_all(other) == borrowed - (if is_loan { 8 } else { 5 })
  }
}

test "a tab that hasn't yet heard of another's work deletes none of it" {
  (tab, elsewhere) = (open_tab("/loans"), open_tab("/loans", browser: "laptop"))
  add_museum(tab, "Fen Museum", "FEN")
  add_museum(elsewhere, "Moor Museum", "MOOR")
  button = each("Delete FEN", "Delete loan", "Delete lot 2")
  if button != "Delete FEN" {
    add_loan_with_lots(tab, "FEN", "N-1")
    add_loan(elsewhere, "KBM", "N-1", "2027-09-01")
    for _ in 0..2 { add_lot(elsewhere, "5", "Elateridae") }
  }

  theirs = elsewhere.stored(:local, "beetle-loans")
  tab.store(:local, "beetle-loans", theirs, is_heard: false)
  tab.click(button)
  if button != "Delete FEN" { tab.click("Delete") }
  expect tab.stored(:local, "beetle-loans") == theirs
  expect tab.has_text(css("body"), "Nothing was deleted")
}
