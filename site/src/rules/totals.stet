// Totals the borrowed beetles by owner and by their present names, whichever lots they came in.
import ./ids { MuseumId }
import ./ledger { Ledger }
import ./lot { Lot }
import ./specimen { Specimen }
import ./tally { Tally }

pub data Total { totaled_as: Specimen, tally: Tally }

spec fn lent_by(ledger: Ledger, owner: MuseumId) -> [Specimen] {
  ledger.lots.values().filter(lot => lot.owner == owner).flat_map(lot => lot.specimens)
}

// Each beetle is in one total, which counts the beetles that are totaled alike and no others.
spec fn are_totals_of(totals: [Total], specimens: [Specimen]) -> Bool {
  (every it in specimens {
    totals.count(total => total.totaled_as == it.totaled_as()) == 1
  })
    and every total in totals {
      specimens.any(it => it.totaled_as() == total.totaled_as)
        and total.tally.counts(specimens.filter(it => it.totaled_as() == total.totaled_as))
    }
}

pub fn totals_for(ledger: Ledger, owner: MuseumId) -> List<Total> {
  claim are_totals_of(result, lent_by(ledger, owner))

  // Whatever they're called now, the totals come to what the museum lent.
  claim result.sum(it => it.tally.sent + it.tally.packed + it.tally.kept + it.tally.held)
    == ledger.lots.values().filter(lot => lot.owner == owner).sum(lot => lot.entry.borrowed)

  // A primary type has a total to itself.
  claim every it in result {
    not it.totaled_as.status.is_primary
      or it.tally.sent + it.tally.packed + it.tally.kept + it.tally.held == 1
  }

  lots = ledger.lots.values().filter(lot => lot.owner == owner)
  specimens = lots.flat_map(lot => lot.specimens)
  prove specimens.size == lots.sum(lot => lot.entry.borrowed)
  prove every name: Text { specimens.count(it => it.is_primary_type_of(name)) <= 1 } by {
    one_lot_has_the_type(ledger, name)
    types_in_all(lots, name)
    prove lots.count(lot => lot.has_type_of(name))
      <= ledger.lots.values().count(lot => lot.has_type_of(name))
  }

  by_species(specimens)
}

fn by_species(specimens: [Specimen]) -> List<Total> {
  claim are_totals_of(result, specimens)
  claim result.sum(it => it.tally.sent + it.tally.packed + it.tally.kept + it.tally.held)
    == specimens.size
  claim every total in result {
    if total.totaled_as.status.is_primary {
      1
        <= total.tally.sent + total.tally.packed + total.tally.kept + total.tally.held
        <= specimens.count(it => it.is_primary_type_of(total.totaled_as.name))
    }
  }

  groups = specimens.group_by(it => it.totaled_as())
  proof sum_by_groups(specimens, it => it.totaled_as(), groups, _ => 1)
  prove groups.entry_list().sum(group => group.value.size) == specimens.size

  var totals = List<Total>()
  for at, group in groups.entry_list() {
    invariant totals.sum(it => it.tally.sent + it.tally.packed + it.tally.kept + it.tally.held)
      == groups.entry_list()[..at].sum(it => it.value.size)
    invariant totals.map(it => it.totaled_as) == groups.keys()[..at]
    invariant every it in totals {
      groups.get(it.totaled_as) is some(alike)
        and it.tally.counts(alike)
        and it.tally.sent + it.tally.packed + it.tally.kept + it.tally.held == alike.size
    }

    totals.push(Total { totaled_as: group.key, tally: Tally.of(group.value) })
  }

  prove every it in specimens {
    totals.count(total => total.totaled_as == it.totaled_as()) == 1
  } by {
    at_most_one(totals, total => total.totaled_as == it.totaled_as())
    prove groups.keys().has(it.totaled_as())
    prove totals.any(total => total.totaled_as == it.totaled_as())
  }

  totals
}

// These carry "no name has two primary types" over to the list of all of a museum's beetles.
proof fn one_lot_has_the_type(ledger: Ledger, name: Text) {
  claim ledger.lots.values().count(lot => lot.has_type_of(name)) <= 1

  at_most_one(ledger.lots.entry_list(), it => it.value.has_type_of(name))
}

proof fn types_in_all(lots: [Lot], name: Text) {
  claim lots.flat_map(lot => lot.specimens).count(it => it.is_primary_type_of(name))
    == lots.count(lot => lot.has_type_of(name))

  if lots.last() is some(last) { types_in_all(lots[..lots.size - 1], name) }
}

proof fn at_most_one<T: Exact>(items: [T], passes: fn(T) -> Bool) {
  require every i in 0..items.size {
    every j in 0..i { not (passes(items[i]) and passes(items[j])) }
  }

  claim items.count(passes) <= 1

  if items.size > 0 { at_most_one(items[..items.size - 1], passes) }
}
