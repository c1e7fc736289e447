// The parts of a packing list, totaled by name for the outside of the parcel. They're worked out
// from the list alone, so a filed one keeps the names that it was sent with.
import ./boxes { ShippingBox }
import ./counting { Line }
import ./ids { LoanId }
import ./packing { PackingList }
import ./specimen { Specimen, lines_of }

// A primary type keeps its status, since it's always listed individually.
pub fn shortened(specimen: Specimen) -> Specimen {
  status = if specimen.status.is_primary { specimen.status } else { :ordinary }
  Specimen { name: specimen.name, status }
}

pub fn by_name(lines: [Line<Specimen>]) -> List<Line<Specimen>> {
  lines_of(lines.flat_map(line => List.filled(line.count, shortened(line.item))))
}

pub fn boxed_by_name(box: ShippingBox) -> List<Line<Specimen>> {
  by_name(box.lines.map(line => Line { item: line.item.specimen, count: line.count }))
}

pub fn kept_by_name(list: PackingList, loan: LoanId) -> List<Line<Specimen>> {
  by_name(list.accounts_of(loan).flat_map(it => it.newly_kept))
}
