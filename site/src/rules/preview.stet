// What a pasted worksheet would change, and the one way to apply it.
import ./determinations { read_determinations }
import ./ids { LotId }
import ./ledger { Ledger }
import ./lot { Lot, is_redetermined }
import ./names
import ./refusal { Refusal }
import ./specimen { Specimen }

// `beetles` are to replace the unsettled ones of `lot`.
pub data Change { museum: Text, title: Text, lot: Lot, beetles: List<Specimen> }

pub data Preview { faults: List<Text> = [], changes: Map<LotId, Change> = Map() }

// How many beetles like `specimen` a lot has, and how many it would have.
pub data Tray { specimen: Specimen, before: Int = 0, after: Int = 0 }

pub fn preview(ledger: Ledger, text: Str) -> Preview {
  claim result.faults.is_empty() or result.changes.is_empty()
  claim every id, change in result.changes { ledger.lots.get(id) == change.lot }

  wanted = read_determinations(ledger, text) catch faults { return Preview { faults: faults.all } }
  titles = ledger.lot_titles()
  var changes = Map<LotId, Change>()
  for id, beetles in wanted {
    lot = ledger.lots[id]
    change = Change { museum: ledger.museums[lot.owner].name, title: titles[id], lot, beetles }
    if change.trays().any(it => it.before != it.after) { changes[id] = change }
  }

  Preview { changes }
}

// The trays that would change come first, and then the rest, each in order of name.
pub fn Change.trays(self) -> List<Tray> {
  // Each figure is right, and no beetle is left out or listed twice.
  claim every it in result {
    it.before == @lot.unsettled().count(one => one == it.specimen)
      and it.after == @beetles.count(one => one == it.specimen)
  }

  claim every it in result { result.count(other => other.specimen == it.specimen) == 1 }
  claim result.sum(it => it.before) == @lot.unsettled().size
  claim result.sum(it => it.after) == @beetles.size

  trays = compare(@lot.unsettled(), @beetles)
  ranks = names.ranks(trays.map(it => it.specimen.name))
  trays.sorted_by(
    it => (it.before == it.after, it.specimen.list_order(ranks), Int(it.specimen.fate))
  )
}

fn compare(before: [Specimen], after: [Specimen]) -> List<Tray> {
  claim every it in result {
    it.before == before.count(one => one == it.specimen)
      and it.after == after.count(one => one == it.specimen)
  }

  claim every it in result { result.count(other => other.specimen == it.specimen) == 1 }
  claim result.sum(it => it.before) == before.size and result.sum(it => it.after) == after.size

  var trays = Map<Specimen, Tray>()
  for done, specimen in before {
    invariant counts(trays, before[..done], [])

    trays.get_or_insert(specimen, Tray { specimen }).before += 1
  }

  for done, specimen in after {
    invariant counts(trays, before, after[..done])

    trays.get_or_insert(specimen, Tray { specimen }).after += 1
  }

  trays.values()
}

spec fn counts(trays: Map<Specimen, Tray>, before: [Specimen], after: [Specimen]) -> Bool {
  trays.values().sum(it => it.before) == before.size
    and trays.values().sum(it => it.after) == after.size
    and every specimen: Specimen {
      tray = trays.get(specimen) else Tray { specimen }
      tray.specimen == specimen
        and tray.before == before.count(it => it == specimen)
        and tray.after == after.count(it => it == specimen)
    }
}

// `shown` is the preview that she was looking at, whose lots another tab may have changed since.
pub fn apply(edit ledger: Ledger, text: Str, shown: Preview) {
  claim if fails { identical(ledger, old ledger) }
  claim if succeeds {
    shown == preview(old ledger, text) and shown.faults.is_empty()
  }

  // Each lot in the preview was as it's shown before, and is as it's shown after.
  claim if succeeds {
    every id, change in shown.changes {
      (old ledger).lots.get(id) == change.lot
        and ledger.lots.get(id) is some(after)
        and is_redetermined(change.lot, after, change.beetles)
    }
  }

  // No other lot changes, and nor does any paperwork or filed list.
  claim ledger.lots.keys() == (old ledger).lots.keys()
  claim every id, lot in (old ledger).lots { shown.changes.has(id) or ledger.lots.get(id) == lot }
  claim identical(ledger.shipments, (old ledger).shipments)
  claim identical(ledger.loans, (old ledger).loans)
  claim identical(ledger.museums, (old ledger).museums)

  if preview(ledger, text) != shown { fail Refusal.preview_has_changed }
  if not shown.faults.is_empty() { fail Refusal.worksheet_has_faults }
  if shown.changes.is_empty() { fail Refusal.nothing_to_apply }
  var wanted = Map<LotId, List<Specimen>>()
  for id, change in shown.changes { wanted[id] = change.beetles }
  ledger.redetermine(wanted)
}
