// Adds, sends and deletes a loan's lots, and compares their numbers with those of a plain list in
// which each lot carries its own.
import json
import ./fixtures {
  carabid, delete_lot, north, north_carabids, north_loan, north_weevils, send_list, two_museums,
}
import ./ledger { Ledger }
import ./lot { Entry }
import ./packing { packing_list }
import ./specimen { Specimen }

// `lists` is how many of the lists that stand have shown it.
data Numbered { lot: LotId, number: Int, lists: Int = 0 }

// The loan's first lot gives each parcel something to report, so it's never deleted.
type Step = add | delete(which: u8) | send | reopen

test "a lot that a sent list showed is struck, and moves no other lot's number" (
  steps: List<Step>,
) {
  var ledger = two_museums(), struck = List<Int>()
  var lots: List<Numbered> = [
    Numbered { lot: north_carabids, number: 1 },
    Numbered { lot: north_weevils, number: 2 },
  ]

  for step in steps {
    match step {
      :add => {
        var number = lots[lots.size - 1].number + 1
        while struck.has(number) { number += 1 }
        lot = ledger.add_lot(north_loan, Entry { label: "Histeridae", borrowed: 1 })
        lots.push(Numbered { lot, number })
      }
      :delete(which) => {
        if lots.size == 1 { continue }
        at = 1 + Int(which) % (lots.size - 1)
        delete_lot(edit ledger, lots[at].lot)
        if lots[at].lists > 0 {
          struck.push(lots[at].number)
        } else {
          for later in reverse at + 1..lots.size { lots[later].number = lots[later - 1].number }
        }

        _ = lots.remove(at)
      }
      :send => {
        if ledger.lots[north_carabids].count(carabid) == 1 { continue }
        ledger.assign(north_carabids, carabid, 1, Specimen { ..carabid, fate: :returned })
        _ = send_list(edit ledger, north)
        for edit it in lots { it.lists += 1 }
      }
      :reopen => {
        ledger.reopen(ledger.shipments_to(north).last() else continue)
        for edit it in lots { it.lists = max(it.lists - 1, 0) }
      }
    }

    list = packing_list(ledger, north)
    expect list.struck_from(north_loan) == struck.sorted()
    for it in lots {
      expect list.lot_titles()[it.lot] == "N-1, lot {it.number}"
      expect ledger.lot_numbers()[it.lot] == it.number
    }
  }

  expect json.try_decode<Ledger>(json.encode(ledger)) == ledger
}
