// The parts of a packing list, totaled by name for the outside of the parcel. They're worked out
// from the list alone, so a filed one keeps the names that it was sent with.
import ./boxes { ShippingBox, total_in }
import ./counting { Line, listed }
import ./ids { LoanId }
import ./packing { Account, PackingList }
import ./specimen { Specimen, lines_of }

// A primary type keeps its status, since it's always listed individually.
pub fn shortened(specimen: Specimen) -> Specimen {
  claim result == Specimen { name: specimen.name, status: result.status }
  claim result.status == if specimen.status == :paratype { :ordinary } else { specimen.status }

  status = if specimen.status.is_primary { specimen.status } else { :ordinary }
  Specimen { name: specimen.name, status }
}

// How many of the full form's beetles the short form has to list as `like`.
spec fn total_of(lines: [Line<Specimen>], like: Specimen) -> Int {
  lines.sum(line => if shortened(line.item) == like { line.count } else { 0 })
}

// No line has a note or a paratype label. A primary type has a line to itself, and any other line
// has the whole of its name's total.
spec fn are_short(lines: [Line<Specimen>]) -> Bool {
  every line in lines {
    line.item == Specimen { name: line.item.name, status: line.item.status }
      and line.item.status != :paratype
      and line.count >= 1
      and line.count == if line.item.status.is_primary { 1 } else { listed(lines, line.item) }
  }
}

fn by_name(lines: [Line<Specimen>]) -> List<Line<Specimen>> {
  proved require every line in lines { line.count >= 1 }
  claim are_short(result)
  claim result.sum(line => line.count) == lines.sum(line => line.count)
  claim every like: Specimen { listed(result, like) == total_of(lines, like) }

  lines_of(lines.flat_map(line => List.filled(line.count, shortened(line.item))))
}

pub fn species_by_name(list: PackingList) -> List<Line<Specimen>> {
  claim are_short(result)
  claim result.sum(line => line.count) == total_in(list.boxes)
  claim every like: Specimen { listed(result, like) == total_of(list.species, like) }

  by_name(list.species)
}

pub fn boxed_by_name(box: ShippingBox) -> List<Line<Specimen>> {
  require every line in box.lines { line.count >= 1 }
  claim are_short(result)
  claim result.sum(line => line.count) == box.lines.sum(line => line.count)
  claim every like: Specimen {
    listed(result, like)
      == box.lines.sum(line => if shortened(line.item.specimen) == like { line.count } else { 0 })
  }

  by_name(box.lines.map(line => Line { item: line.item.specimen, count: line.count }))
}

pub fn kept_by_name(list: PackingList, loan: LoanId) -> List<Line<Specimen>> {
  claim are_short(result)
  claim result.sum(line => line.count) == list.accounts.sum(it => if it.loan == loan {
    it.newly_kept.sum(line => line.count)
  } else {
    0
  })

  claim every like: Specimen {
    listed(result, like)
      == list.accounts.sum(it => if it.loan == loan { total_of(it.newly_kept, like) } else { 0 })
  }

  var kept = List<Line<Specimen>>()
  for done, account in list.accounts {
    invariant every like: Specimen {
      total_of(kept, like) == list.accounts[..done].sum(it => if it.loan == loan {
        total_of(it.newly_kept, like)
      } else {
        0
      })
    }

    if account.loan == loan { kept.extend(account.newly_kept) }
  }

  by_name(kept)
}

pub fn enclosed_by_name(account: Account) -> List<Line<Specimen>> {
  claim are_short(result)
  claim result.sum(line => line.count) == account.tally.packed
  claim every like: Specimen { listed(result, like) == total_of(account.returned_as, like) }

  by_name(account.returned_as)
}
