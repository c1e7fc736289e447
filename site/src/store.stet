// The ledger that the page shows. Every change to it goes through `change`.
import ./calendar
import ./example { example_ledger }
import ./rules/ids { LotId }
import ./rules/ledger { Ledger }
import ./rules/lot { Count }
import ./rules/refusal { Refusal }
import ./rules/specimen { Specimen }

pub var ledger = example_ledger(calendar.local_date())

// Makes the whole of a change, or none of it.
fn change<R: Owned>(make_change: pure fn(edit Ledger) -> R fails Refusal) -> R fails Refusal {
  var changed = copy @ledger
  result = make_change(edit changed)
  @ledger = changed
  result
}

pub fn assign(lot: LotId, from: Specimen, count: Count, to: Specimen) {
  change(it => it.assign(lot, from, count, to))
}
