// Damages one thing at a time in a saved ledger, and expects it not to be read.
import json
import ./fixtures {
  agra, carabid, delete_lot, holotype, north, north_carabids, north_loan, north_weevils, send_list,
  south, south_carabids, two_museums, weevil,
}
import ./ledger { Ledger }
import ./lot { Entry }
import ./specimen { Specimen }

// Shipment 8 took a holotype, 3 other carabids and 2 weevils north, with word of a kept carabid.
// Shipment 9 took 6 carabids south.
fn two_shipments() -> Ledger {
  var ledger = two_museums()
  ledger.assign(north_carabids, carabid, 1, Specimen { ..holotype, fate: :returned })
  ledger.assign(north_carabids, carabid, 3, Specimen { ..agra, fate: :returned })
  ledger.assign(north_carabids, carabid, 1, Specimen { name: "Lebia", fate: :kept })
  ledger.assign(north_weevils, weevil, 2, Specimen { ..weevil, fate: :returned })
  ledger.assign(south_carabids, carabid, 6, Specimen { ..carabid, fate: :returned })
  _ = send_list(edit ledger, north)
  _ = send_list(edit ledger, south)
  ledger
}

fn loads(text: Str) -> Bool { json.try_decode<Ledger>(text) is not none }

fn undamaged() -> Text { json.encode(two_shipments()) }

// Changes the first place that has `right`.
fn damaged(right: Str, wrong: Str) -> Text {
  text = undamaged()
  (before, some(after)) = text.cut_text(right) else panic("the ledger has no {right}")
  "{before}{wrong}{after}"
}

test "an undamaged ledger is read as it was" {
  expect json.try_decode<Ledger>(undamaged()) == two_shipments()
}

test "a filed row has to add up, with no figure below zero" {
  wrong = each(
    `"sent":1,"packed":4,"kept":1,"held":5`,
    `"sent":0,"packed":4,"kept":1,"held":4`,
    `"sent":-1,"packed":4,"kept":1,"held":6`,
    `"sent":6,"packed":4,"kept":1,"held":-1`,
    `"sent":9223372036854775807,"packed":4,"kept":1,"held":9223372036854775807`,
  )
  expect not loads(damaged(`"sent":0,"packed":4,"kept":1,"held":5`, wrong))
}

test "a filed row has to agree with its own lines" {
  wrong = each(`"packed":3,"kept":1,"held":6`, `"packed":4,"kept":0,"held":6`)
  expect not loads(damaged(`"packed":4,"kept":1,"held":5`, wrong))
}

test "no count on a filed list can be changed by itself" {
  parts = undamaged().split_text(`"count":`).list()
  expect parts.size == 14
  for at in 1..parts.size {
    for wrong in ["0", "-1", "7", "9223372036854775807"] {
      rest = parts[at..].join(`"count":`)[1..]
      expect not loads(parts[..at].join(`"count":`) + `"count":` + wrong + rest)
    }
  }
}

test "a filed list can't have a primary type that's kept, or that shares a line" {
  place = each(
    `"status":"ordinary","note":"","fate":"kept"},"count":1`,
    `"status":"ordinary","note":"","fate":"returned"}},"count":3`,
    `"status":"ordinary","note":"","fate":"held"},"count":3},`,
    `"status":"ordinary","note":"","fate":"held"},"count":3}]`,
  )
  expect not loads(damaged(place, place.replace("ordinary", "neotype")))
}

test "a filed list's boxes have to fit, and its lots and loans have to be on it" {
  (right, wrong) = each(
    (`"box_size":24},"borrower"`, `"box_size":4},"borrower"`),
    (`"boxes":[`, `"boxes":[{"lines":[]},`),
    (`"item":{"lot":6`, `"item":{"lot":7`),
    (`{"lot":6,"loan":3`, `{"lot":6,"loan":4`),
  )
  expect not loads(damaged(right, wrong))
}

test "a beetle can't be settled by a shipment that isn't there, or that went to another museum" {
  wrong = each(
    `"fate":"returned","settled_by":99`,
    `"fate":"kept","settled_by":99`,
    `"fate":"returned","settled_by":9`,
    `"fate":"kept","settled_by":9`,
  )
  expect not loads(damaged(`"fate":"held"`, wrong))
}

test "a shipment can't go missing, or change its museum, while its beetles are settled" {
  (before, some(_)) = undamaged().cut_text(`,[9,{"museum":2`) else panic("it has shipment 9")
  expect not loads(before + `],"next_id":10}`)
  expect not loads(damaged(`[9,{"museum":2`, `[9,{"museum":1`))
}

test "a lot has to agree with its filed row on how many were sent and kept" {
  (right, wrong) = each(
    // Each of these would be sent or reported a second time.
    (`"fate":"returned","settled_by":8`, `"fate":"returned"`),
    (`"fate":"kept","settled_by":8`, `"fate":"kept"`),
    // And each of these would no longer be owed, though the museum was never sent it.
    (`"fate":"held"`, `"fate":"returned","settled_by":8`),
    (`"fate":"held"`, `"fate":"kept","settled_by":8`),
    (`"fate":"kept","settled_by":8`, `"fate":"returned","settled_by":8`),
  )
  expect not loads(damaged(right, wrong))
}

test "a beetle can't have been put back unless a list reported it as kept" {
  by = each(8, 9, 99)
  expect not loads(damaged(`"retractions":[]`, `"retractions":[{"reported_by":` + "{by}}]"))
}

test "a filed row that sent beetles has to be of a lot that's still there" {
  expect not loads(damaged(`[6,{"owner"`, `[0,{"owner"`))
}

test "a settled beetle's lot has to have a row on its list" {
  var ledger = two_shipments()
  _ = ledger.add_lot(north_loan, Entry { label: "Histeridae", borrowed: 1 })
  held = `"name":"Histeridae","status":"ordinary","note":"","fate":"held"`
  sent = held.replace(`"held"`, `"returned","settled_by":8`)
  expect loads(json.encode(ledger)) and not loads(json.encode(ledger).replace(held, sent))
}

test "a lot that a filed list only showed as held can be corrected or deleted" {
  var ledger = two_museums()
  ledger.assign(north_carabids, carabid, 1, Specimen { ..agra, fate: :returned })
  _ = send_list(edit ledger, north)
  shown = copy ledger.lots[north_weevils].entry
  ledger.correct_lot(north_weevils, shown, Entry { label: "Brentidae", borrowed: 2 })
  expect loads(json.encode(ledger))
  delete_lot(edit ledger, north_weevils)
  expect loads(json.encode(ledger))
}
