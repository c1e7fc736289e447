import ./tally { Tally }
import ./fixtures {
  agra, carabid, day, delete_loan, delete_lot, holotype, north, north_carabids, north_loan,
  north_weevils, send_list, south, south_carabids, south_loan, two_museums,
}

test "beetles from two museums can share a name, and each keeps its owner" {
  var ledger = two_museums()
  ledger.assign(north_carabids, carabid, 3, agra)
  ledger.assign(south_carabids, carabid, 5, agra)
  owners = ledger.lots.map((_, lot) => (lot.owner, lot.count(agra)))
  expect owners == [(north, 3), (north, 0), (south, 5)]
}

test "a name can't have a second primary type, in the same lot or another museum's" {
  var ledger = two_museums()
  ledger.assign(north_carabids, carabid, 1, holotype)
  second = Specimen { ..holotype, status: each(:holotype, :neotype), note: "female" }
  lot = each(north_carabids, south_carabids)
  expect ledger.assign(lot, carabid, 1, second) fails :has_a_type("Agra lucens")
}

test "a primary type can be annotated and packed" {
  var ledger = two_museums()
  ledger.assign(north_carabids, carabid, 1, holotype)
  annotated = Specimen { ..holotype, note: "male", fate: :returned }
  ledger.assign(north_carabids, holotype, 1, annotated)
  expect ledger.lots[north_carabids].count(annotated) == 1
}

test "nothing that isn't there can be corrected, sent or reopened" {
  var ledger = two_museums()
  terms = copy ledger.loans[north_loan].terms
  list = packing_list(ledger, north)
  (east, entry) = (Museum { code: "E", name: "East" }, Entry { label: "Agra", borrowed: 1 })
  expect ledger.correct_museum(MuseumId(99), east, east) fails :gone
  expect ledger.correct_loan(LoanId(99), terms, terms) fails :gone
  expect ledger.correct_lot(LotId(99), entry, entry) fails :gone
  expect ledger.send(MuseumId(99), list, day("2027-02-01"), "") fails :gone
  expect ledger.reopen(ShipmentId(99)) fails :gone
  expect ledger == two_museums()
}

test "nothing can be added to a museum, a loan or a lot that isn't there" {
  var ledger = two_museums()
  terms = copy ledger.loans.values()[0].terms
  expect ledger.add_loan(MuseumId(99), terms) fails :gone
  expect ledger.add_lot(LoanId(99), Entry { label: "Carabidae", borrowed: 1 }) fails :gone
  expect ledger.assign(LotId(99), carabid, 1, agra) fails :gone
}

const packed = Specimen { ..agra, fate: :returned }

// North is sent 3 beetles and told of 2 that are kept, while South's 4 are only packed.
fn after_one_shipment() -> (Ledger, ShipmentId) {
  var ledger = two_museums()
  ledger.assign(north_carabids, carabid, 3, packed)
  ledger.assign(north_carabids, carabid, 2, Specimen { ..agra, fate: :kept })
  ledger.assign(south_carabids, carabid, 4, packed)
  shipment = send_list(edit ledger, north)
  (ledger, shipment)
}

test "a shipment settles one museum's beetles, which then can't be changed or sent again" {
  var (ledger, shipment) = after_one_shipment()
  expect ledger.lots[north_carabids].tally() == Tally { sent: 3, kept: 2, held: 5 }
  expect ledger.lots[south_carabids].tally() == Tally { packed: 4, held: 3 }
  expect send_list(edit ledger, north) fails :nothing_to_send
  sent = Specimen { ..packed, settled_by: shipment }
  expect ledger.assign(north_carabids, sent, 1, agra) fails :already_settled
}

test "a settled beetle that gets its listed name back has only the one" {
  var (ledger, _) = after_one_shipment()
  ledger.rename("Agra lucens", "Agra splendens")
  expect ledger.lots[north_carabids].specimens.count(it => it.listed_as == "Agra lucens") == 5
  ledger.rename("Agra splendens", "Agra lucens")
  expect ledger == after_one_shipment().0
}

test "a list that's out of date, or is another museum's, isn't filed" {
  var ledger = two_museums()
  ledger.assign(north_carabids, carabid, 3, packed)
  ledger.assign(south_carabids, carabid, 3, packed)
  before = packing_list(ledger, north)
  ledger.rename("Agra lucens", "Agra fulgens")
  shown = each(before, packing_list(ledger, south))
  expect ledger.send(north, shown, day("2027-02-01"), "") fails :list_has_changed
}

test "only the latest shipment is reopened, and it gives back just its own beetles" {
  var (ledger, first) = after_one_shipment()
  ledger.assign(north_carabids, carabid, 1, packed)
  second = send_list(edit ledger, north)
  expect ledger.reopen(first) fails :later_shipment
  ledger.reopen(second)
  expect ledger.lots[north_carabids].tally() == Tally { sent: 3, packed: 1, kept: 2, held: 4 }
  expect ledger.shipments_to(north) == [first]
}

test "only a beetle that was reported as kept is put back, and no more than there are" {
  var (ledger, shipment) = after_one_shipment()
  sent = Specimen { ..packed, settled_by: shipment }
  expect ledger.put_back(north_carabids, each(sent, carabid), 1) fails :not_reported_as_kept
  expect ledger.put_back(north_carabids, Specimen { ..sent, fate: :kept }, 3) fails :too_few(2)
  expect ledger == after_one_shipment().0
}

// South has been told that all 7 of its carabids are kept, and 2 have since been put back.
fn after_putting_back() -> Ledger {
  var ledger = two_museums()
  kept = Specimen { ..carabid, fate: :kept }
  ledger.assign(south_carabids, carabid, 7, kept)
  shipment = send_list(edit ledger, south)
  ledger.put_back(south_carabids, Specimen { ..kept, settled_by: shipment }, 2)
  ledger
}

test "a beetle that's kept again is still counted as no longer kept, and is reported anew" {
  var ledger = after_putting_back()
  expect send_list(edit ledger, south) fails :nothing_to_send
  ledger.assign(south_carabids, carabid, 1, Specimen { ..carabid, fate: :kept })
  list = packing_list(ledger, south)
  expect (list.accounts[0].no_longer_kept, list.newly_kept()) == (2, 1)
  second = send_list(edit ledger, south)
  expect packing_list(ledger, south).accounts[0].no_longer_kept == 0
  ledger.reopen(second)
  expect packing_list(ledger, south) == list
}

test "the next list tells of beetles that were put back, even if a correction has removed them" {
  var ledger = after_putting_back()
  shown = copy ledger.lots[south_carabids].entry
  ledger.correct_lot(south_carabids, shown, Entry { ..shown, borrowed: 5 })
  expect packing_list(ledger, south).accounts.map(it => it.no_longer_kept) == [2]
}

test "a lot that a sent list reported as kept stays on record, though all of it is put back" {
  var ledger = after_putting_back()
  shipment = ledger.shipments_to(south)[0]
  ledger.put_back(south_carabids, Specimen { ..carabid, fate: :kept, settled_by: shipment }, 5)
  expect delete_lot(edit ledger, south_carabids) fails :has_shipped
  expect delete_loan(edit ledger, south_loan) fails :has_shipped
  ledger.reopen(shipment)
  expect ledger.lots == two_museums().lots
}

test "a lot or a loan can be deleted until some of it has been sent" {
  var (ledger, _) = after_one_shipment()
  expect delete_lot(edit ledger, north_carabids) fails :has_shipped
  expect delete_loan(edit ledger, north_loan) fails :has_shipped
  delete_lot(edit ledger, north_weevils)
  expect ledger.remove_museum(south, copy ledger.museums[south]) fails :has_loans
  delete_loan(edit ledger, south_loan)
  ledger.remove_museum(south, copy ledger.museums[south])
  expect (ledger.museums.keys(), ledger.lots.keys()) == ([north], [north_carabids])
}

test "a museum's code, and its number for a loan, can't be used twice" {
  var ledger = two_museums()
  expect ledger.add_museum(Museum { code: "n", name: "New" }) fails :code_is_taken("n")
  shown = copy ledger.museums[south]
  expect ledger.correct_museum(south, shown, Museum { ..shown, code: "N" }) fails :code_is_taken(
    "N"
  )
  terms = Terms { number: "N-1", due: day("2028-01-01") }
  expect ledger.add_loan(north, terms) fails :number_is_taken("N-1")
  for loan in [north_loan, south_loan] {
    ledger.correct_loan(loan, copy ledger.loans[loan].terms, terms)
  }
}
