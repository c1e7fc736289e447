// What a pasted worksheet would change.
import ./reading { read_worksheet }
import ../ids { LotId }
import ../ledger { Ledger }
import ../lot { Lot }
import ../names
import ../specimen { Specimen }

// `beetles` are to replace the unsettled ones of `lot`.
pub data Change { museum: Text, title: Text, lot: Lot, beetles: List<Specimen> }

pub data Preview { faults: List<Text> = [], changes: Map<LotId, Change> = Map() }

// How many beetles like `specimen` a lot has, and how many it would have.
pub data Tray { specimen: Specimen, before: Int = 0, after: Int = 0 }

pub fn preview(ledger: Ledger, text: Str) -> Preview {
  claim result.faults.is_empty() or result.changes.is_empty()
  claim every id, change in result.changes { ledger.lots.get(id) == change.lot }

  wanted = read_worksheet(ledger, text) catch faults { return Preview { faults: faults.all } }
  titles = ledger.lot_titles()
  var changes = Map<LotId, Change>()
  for id, beetles in wanted {
    lot = ledger.lots[id]
    change = Change { museum: ledger.museums[lot.owner].name, title: titles[id], lot, beetles }
    if change.trays().any(it => it.before != it.after) { changes[id] = change }
  }

  Preview { changes }
}

// The trays that would change come first, and then the rest, each in order of name.
pub fn Change.trays(self) -> List<Tray> {
  // Each figure is right, and no beetle is left out or listed twice.
  claim every it in result {
    it.before == @lot.unsettled().count(one => one == it.specimen)
      and it.after == @beetles.count(one => one == it.specimen)
  }

  claim every it in result { result.count(other => other.specimen == it.specimen) == 1 }
  claim result.sum(it => it.before) == @lot.unsettled().size
  claim result.sum(it => it.after) == @beetles.size

  trays = compare(@lot.unsettled(), @beetles)
  ranks = names.ranks(trays.map(it => it.specimen.name))
  trays.sorted_by(
    it => (it.before == it.after, it.specimen.list_order(ranks), Int(it.specimen.fate))
  )
}

fn compare(before: [Specimen], after: [Specimen]) -> List<Tray> {
  claim every it in result {
    it.before == before.count(one => one == it.specimen)
      and it.after == after.count(one => one == it.specimen)
  }

  claim every it in result { result.count(other => other.specimen == it.specimen) == 1 }
  claim result.sum(it => it.before) == before.size and result.sum(it => it.after) == after.size

  var trays = Map<Specimen, Tray>()
  for done, specimen in before {
    invariant counts(trays, before[..done], [])

    trays.get_or_insert(specimen, Tray { specimen }).before += 1
  }

  for done, specimen in after {
    invariant counts(trays, before, after[..done])

    trays.get_or_insert(specimen, Tray { specimen }).after += 1
  }

  trays.values()
}

spec fn counts(trays: Map<Specimen, Tray>, before: [Specimen], after: [Specimen]) -> Bool {
  trays.values().sum(it => it.before) == before.size
    and trays.values().sum(it => it.after) == after.size
    and every specimen: Specimen {
      tray = trays.get(specimen) else Tray { specimen }
      tray.specimen == specimen
        and tray.before == before.count(it => it == specimen)
        and tray.after == after.count(it => it == specimen)
    }
}
