import ./ids { ShipmentId }

const unsorted = Specimen { name: "Carabidae" }
const agra = Specimen { name: "Agra lucens" }
const holotype = Specimen { ..agra, status: :holotype }

fn ten_carabids() -> Lot {
  Lot(MuseumId(1), LoanId(2), Entry { label: "Carabidae", borrowed: 10 })
}

test "a lot is divided under new names, and still adds up" {
  var lot = ten_carabids()
  lot.assign(unsorted, 6, agra)
  lot.assign(agra, 3, Specimen { ..agra, fate: :returned })
  lot.assign(agra, 2, Specimen { ..agra, fate: :kept })
  expect (lot.count(unsorted), lot.count(agra)) == (4, 1)
  expect lot.tally() == Tally { packed: 3, kept: 2, held: 5 }
}

test "no more can be picked than are there" {
  var lot = ten_carabids()
  expect lot.assign(unsorted, 11, agra) fails :too_few(10)
  expect lot.assign(agra, 1, unsorted) fails :too_few(0)
  expect lot == ten_carabids()
}

test "a primary type is one specimen, and can't be kept" {
  var lot = ten_carabids()
  expect lot.assign(unsorted, 2, holotype) fails :type_is_one_specimen
  lot.assign(unsorted, 1, holotype)
  kept = Specimen { ..holotype, status: each(:holotype, :lectotype, :neotype), fate: :kept }
  expect lot.assign(holotype, 1, kept) fails :type_cannot_be_kept
}

test "paratypes can be kept, several at a time" {
  var lot = ten_carabids()
  lot.assign(unsorted, 2, Specimen { ..agra, status: :paratype, fate: :kept })
  expect lot.tally() == Tally { kept: 2, held: 8 }
}

test "only a shipment can settle a specimen" {
  var lot = ten_carabids()
  sent = Specimen { ..agra, fate: :returned, settled_by: ShipmentId(3) }
  expect lot.assign(unsorted, 1, sent) fails :already_settled
}

test "correcting the paperwork only touches the beetles that haven't been studied" {
  var lot = ten_carabids()
  lot.assign(unsorted, 6, agra)
  lot.correct(Entry { label: "Lebiini", borrowed: 12 })
  expect (lot.count(agra), lot.count(Specimen { name: "Lebiini" })) == (6, 6)
  expect lot.correct(Entry { label: "Lebiini", borrowed: 5 }) fails :already_sorted(6)
  lot.correct(Entry { label: "Lebiini", borrowed: 6 })
  expect lot.specimens == List.filled(6, agra)
}
