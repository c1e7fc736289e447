// The one way to apply a pasted worksheet, which is whole and as it was previewed.
import ../ids { LotId }
import ../ledger { Ledger }
import ../lot { is_redetermined }
import ../refusal { Refusal }
import ../specimen { Specimen }
import ./preview { Preview, preview }

// `shown` is the preview that she was looking at, whose lots another tab may have changed since.
pub fn apply_worksheet(edit ledger: Ledger, text: Str, shown: Preview) {
  claim if fails { identical(ledger, old ledger) }
  claim if succeeds {
    shown == preview(old ledger, text) and shown.faults.is_empty()
  }

  // Each lot in the preview was as it's shown before, and is as it's shown after.
  claim if succeeds {
    every id, change in shown.changes {
      (old ledger).lots.get(id) == change.lot
        and ledger.lots.get(id) is some(after)
        and is_redetermined(change.lot, after, change.beetles)
    }
  }

  // No other lot changes, and nor does any paperwork or filed list.
  claim ledger.lots.keys() == (old ledger).lots.keys()
  claim every id, lot in (old ledger).lots { shown.changes.has(id) or ledger.lots.get(id) == lot }
  claim identical(ledger.shipments, (old ledger).shipments)
  claim identical(ledger.loans, (old ledger).loans)
  claim identical(ledger.museums, (old ledger).museums)

  if preview(ledger, text) != shown { fail Refusal.preview_has_changed }
  if not shown.faults.is_empty() { fail Refusal.worksheet_has_faults }
  if shown.changes.is_empty() { fail Refusal.nothing_to_apply }
  var wanted = Map<LotId, List<Specimen>>()
  for id, change in shown.changes { wanted[id] = change.beetles }
  ledger.redetermine(wanted)
}
