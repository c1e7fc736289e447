import ./fixtures {
  carabid, day, north_loan, send_list, south, south_carabids, south_loan, two_museums,
}
import ./specimen { Specimen }

test "a loan is overdue from the day after it's due, and pressing for 30 days before" {
  due = day("2027-03-01")
  expect urgency(due, day("2027-03-02")) == :overdue(1)
  expect urgency(due, day("2027-03-01")) == :today
  expect urgency(due, day("2027-01-30")) == :soon(30)
  expect urgency(due, day("2027-01-29")) == :later(31)
}

test "the loan that's due first is listed first" {
  expect open_loans(two_museums()) == [south_loan, north_loan]
}

test "packed and kept beetles are still owed, until their list is sent" {
  var ledger = two_museums()
  packed = Specimen { ..carabid, fate: :returned }
  ledger.assign(south_carabids, carabid, 7, packed)
  expect open_loans(ledger) == [south_loan, north_loan]
  ledger.assign(south_carabids, packed, 7, Specimen { ..carabid, fate: :kept })
  expect open_loans(ledger) == [south_loan, north_loan]
  _ = send_list(edit ledger, south)
  expect open_loans(ledger) == [north_loan]
}
