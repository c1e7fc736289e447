// Totals the borrowed beetles by owner and by their present names, whichever lots they came in.
import ./ids { MuseumId }
import ./ledger { Ledger }
import ./specimen { Specimen }
import ./tally { Tally }

pub data Total { species: Specimen, tally: Tally }

pub fn totals_for(ledger: Ledger, owner: MuseumId) -> List<Total> {
  // Whatever they're called now, the totals come to what the museum lent.
  claim result.sum(it => it.tally.sent + it.tally.packed + it.tally.kept + it.tally.held)
    == ledger.lots.values().filter(lot => lot.owner == owner).sum(lot => lot.entry.borrowed)

  lots = ledger.lots.values().filter(lot => lot.owner == owner)
  specimens = lots.flat_map(lot => lot.specimens)
  prove specimens.size == lots.sum(lot => lot.entry.borrowed)
  groups = specimens.group_by(it => it.species())
  proof sum_by_groups(specimens, it => it.species(), groups, _ => 1)
  prove groups.entry_list().sum(group => group.value.size) == specimens.size

  var totals = List<Total>()
  for at, group in groups.entry_list() {
    invariant totals.sum(it => it.tally.sent + it.tally.packed + it.tally.kept + it.tally.held)
      == groups.entry_list()[..at].sum(it => it.value.size)

    totals.push(Total { species: group.key, tally: Tally.of(group.value) })
  }

  totals
}
