// What the ledger itself allows of a paste, however its text was read.
import ./fixtures {
  agra, carabid, holotype, north, north_carabids, north_weevils, send_list, south_carabids,
  two_museums, weevil,
}
import ./ids { LotId, ShipmentId }
import ./ledger { Ledger }
import ./refusal { Refusal }
import ./specimen { Specimen }

// Each lot has the beetles that are given, and the rest of it is as lent.
fn redetermine(edit ledger: Ledger, lots: [(LotId, List<Specimen>)]) {
  wanted = Map.of(lots, ((id, beetles)) => {
    lot = ledger.lots[id]
    (
      id,
      beetles
        + List.filled(lot.unsettled().size - beetles.size, Specimen { name: lot.entry.label }),
    )
  })

  ledger.redetermine(wanted)
}

test "several lots are redetermined at once, and what's settled stays as it was" {
  var ledger = two_museums()
  ledger.assign(north_carabids, carabid, 3, Specimen { ..agra, fate: :returned })
  parcel = send_list(edit ledger, north)
  before = copy ledger
  redetermine(edit ledger, [(north_carabids, [agra, agra]), (south_carabids, [holotype])])
  sent = Specimen { ..agra, fate: :returned, settled_by: parcel }
  expect [sent, agra, carabid].map(it => ledger.lots[north_carabids].count(it)) == [3, 2, 5]
  expect [holotype, carabid].map(it => ledger.lots[south_carabids].count(it)) == [1, 6]
  expect ledger.lots[north_weevils] == before.lots[north_weevils]
  expect ledger.shipments == before.shipments
}

test "if one lot is refused, no other changes" {
  var ledger = two_museums()
  (lot, beetles, why) = each(
    (north_weevils, List.filled(3, weevil), Refusal.does_not_add_up),
    (north_weevils, List.filled(5, weevil), Refusal.does_not_add_up),
    (LotId(99), List.filled(4, weevil), Refusal.gone),
    (
      north_weevils,
      List.filled(4, Specimen { ..weevil, fate: :kept, settled_by: ShipmentId(1) }),
      Refusal.already_settled,
    ),
  )

  wanted = Map.of_pairs([(south_carabids, List.filled(7, agra)), (lot, beetles)])
  var refusal: Refusal? = none
  ledger.redetermine(wanted) catch it { refusal = it }
  expect refusal == why and ledger == two_museums()
}

test "a primary type can be moved and annotated, but not kept, renamed, unmarked or doubled" {
  var ledger = two_museums()
  ledger.assign(north_carabids, carabid, 1, holotype)
  for other in [
    agra,
    Specimen { ..holotype, status: :neotype },
    Specimen { ..holotype, name: "Agra nova" },
  ] {
    expect redetermine(edit ledger, [(north_carabids, [other])]) fails Refusal.type_would_be_lost(
      "Agra lucens"
    )
  }

  expect redetermine(edit ledger, [
    (north_carabids, [Specimen { ..holotype, fate: :kept }]),
  ]) fails Refusal.type_cannot_be_kept
  expect redetermine(edit ledger, [
    (north_carabids, [holotype, holotype]),
  ]) fails Refusal.has_a_type("Agra lucens")
  moved = Specimen { ..holotype, note: "♀", fate: :returned }
  redetermine(edit ledger, [(north_carabids, [moved])])
  expect ledger.lots[north_carabids].count(moved) == 1
}

test "new primary types are judged against each other" {
  var ledger = two_museums()
  rival = Specimen { ..holotype, name: each("Agra lucens", "Agra lucens Erwin") }
  expect redetermine(edit ledger, [
    (north_carabids, [holotype]),
    (south_carabids, [rival]),
  ]) fails Refusal.has_a_type(_)
  expect ledger == two_museums()
}
