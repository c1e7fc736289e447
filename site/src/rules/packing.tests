import ./fixtures {
  agra, carabid, holotype, north, north_carabids, north_weevils, south, south_carabids, texts,
  two_museums, weevil,
}

fn packed(specimen: Specimen) -> Specimen { Specimen { ..specimen, fate: :returned } }

test "a species is totaled across a museum's lots, and never across museums" {
  var ledger = two_museums()
  ledger.assign(north_carabids, carabid, 1, packed(Specimen { ..holotype, note: "male" }))
  ledger.assign(north_carabids, carabid, 3, packed(Specimen { ..agra, note: "female" }))
  ledger.assign(north_weevils, weevil, 2, packed(agra))
  ledger.assign(south_carabids, carabid, 6, packed(agra))

  list = packing_list(ledger, north)
  expect texts(list.species) == ["1 Agra lucens (holotype, male)", "5 Agra lucens"]
  expect list.boxes.map(box => box.count()) == [1, 5]
  expect list.accounts.map(it => it.tally)
    == [Tally { packed: 4, held: 6 }, Tally { packed: 2, held: 2 }]
  expect list.lot_titles()[north_weevils] == "N-1, lot 2"
  expect texts(packing_list(ledger, south).species) == ["6 Agra lucens"]
}

test "kept beetles are reported, and aren't put in a box" {
  var ledger = two_museums()
  expect packing_list(ledger, north).is_empty()
  ledger.assign(north_carabids, carabid, 2, Specimen { ..agra, fate: :kept })
  list = packing_list(ledger, north)
  expect list.boxes.is_empty() and not list.is_empty()
  expect texts(list.accounts[0].newly_kept) == ["2 Agra lucens"]
}
