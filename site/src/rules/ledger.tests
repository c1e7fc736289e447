import ./fixtures {
  agra, carabid, holotype, north, north_carabids, south, south_carabids, two_museums,
}

test "beetles from two museums can share a name, and each keeps its owner" {
  var ledger = two_museums()
  ledger.assign(north_carabids, carabid, 3, agra)
  ledger.assign(south_carabids, carabid, 5, agra)
  owners = ledger.lots.map((_, lot) => (lot.owner, lot.count(agra)))
  expect owners == [(north, 3), (north, 0), (south, 5)]
}

test "a name can't have a second primary type, in the same lot or another museum's" {
  var ledger = two_museums()
  ledger.assign(north_carabids, carabid, 1, holotype)
  second = Specimen { ..holotype, status: each(:holotype, :neotype), note: "female" }
  lot = each(north_carabids, south_carabids)
  expect ledger.assign(lot, carabid, 1, second) fails :has_a_type("Agra lucens")
}

test "a primary type can be annotated and packed" {
  var ledger = two_museums()
  ledger.assign(north_carabids, carabid, 1, holotype)
  packed = Specimen { ..holotype, note: "male", fate: :returned }
  ledger.assign(north_carabids, holotype, 1, packed)
  expect ledger.lots[north_carabids].count(packed) == 1
}

test "nothing can be added to a museum, a loan or a lot that isn't there" {
  var ledger = two_museums()
  terms = copy ledger.loans.values()[0].terms
  expect ledger.add_loan(MuseumId(99), terms) fails :gone
  expect ledger.add_lot(LoanId(99), Entry { label: "Carabidae", borrowed: 1 }) fails :gone
  expect ledger.assign(LotId(99), carabid, 1, agra) fails :gone
}
