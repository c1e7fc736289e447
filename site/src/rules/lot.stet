// A lot is one line of a museum's paperwork, such as "48 Carabidae". It holds a record for each of
// its beetles, so study can change what they're called and where they go, but not how many there
// are.
import json { Json }
import ./counting { Line }
import ./ids { LoanId, MuseumId, ShipmentId }
import ./refusal { Refusal }
import ./specimen { Fate, Specimen, lines_of }
import ./tally { Tally }

// The page keeps a record for each beetle, so a slip of the finger mustn't ask for millions.
pub const max_lot_size = 9999

pub type Count = Int where 1 <= it <= max_lot_size, "Enter a whole number from 1 to 9999."

// What the museum wrote on its invoice.
pub data Entry { label: Text, details: Text = "", borrowed: Count }

// A list reported one beetle as kept, and it has since been put back on the desk. `told_by` is the
// later list that said so.
pub data Retraction { reported_by: ShipmentId, told_by: ShipmentId? = none }

pub type Lot {
  pub readonly owner: MuseumId,
  pub readonly loan: LoanId,
  pub readonly entry: Entry,
  pub readonly specimens: List<Specimen>,
  pub readonly retractions: List<Retraction> = [],
}
  claim @specimens.size == @entry.borrowed
  // A primary type is never marked as kept, and no name has two.
  claim every it in @specimens { not (it.status.is_primary and it.fate == :kept) }
  // allow(slow-guard): the inner loop only runs for primary types, which are few.
  claim every i in 0..@specimens.size {
    if @specimens[i].status.is_primary {
      every j in 0..@specimens.size {
        i == j or not @specimens[j].is_primary_type_of(@specimens[i].name)
      }
    }
  }
  // A beetle that's still on the desk hasn't been on any shipment's list.
  claim every it in @specimens { it.fate != :held or not it.is_settled() }
  // What a museum has been told can't be changed behind its back.
  claim every method except [settle, reopen, put_back] {
    settled(self) == settled(old self) and @retractions == old @retractions
  }
  claim every method except [settle, reopen] {
    every by: ShipmentId {
      every fate: Fate { @count_settled(by, fate) == old @count_settled(by, fate) }
    }
  }

pub Lot is Json

// The beetles that sent lists have settled, under the names that those lists gave them.
pub spec fn settled(lot: Lot) -> [Specimen] {
  lot.specimens.filter(it => it.settled_by is not none).map(it => it.as_listed())
}

pub fn Lot.new(owner: MuseumId, loan: LoanId, entry: Entry) -> Lot {
  claim result.owner == owner and result.loan == loan and result.entry == entry
  claim every it in result.specimens { it == Specimen { name: entry.label } }
  claim result.retractions.is_empty()

  Lot { owner, loan, entry, specimens: List.filled(entry.borrowed, Specimen { name: entry.label }) }
}

pub fn Lot.count(self, like: Specimen) -> Int {
  claim result == @specimens.filter(it => it == like).size

  @specimens.count(it => it == like)
}

pub fn Lot.tally(self) -> Tally {
  // Those returned, kept and still held add up to the number borrowed.
  claim result.sent + result.packed + result.kept + result.held == @entry.borrowed
  claim result.counts(@specimens)

  Tally.of(@specimens)
}

pub fn Lot.packed(self) -> List<Specimen> { @specimens.filter(it => it.is_packed()) }

pub fn Lot.unsettled(self) -> List<Specimen> {
  claim result == @specimens.filter(it => it.settled_by is none)

  @specimens.filter(it => not it.is_settled())
}

// The beetles with this fate that aren't settled, as the lot's screen lays them out.
pub fn Lot.trays(self, fate: Fate) -> List<Line<Specimen>> {
  lines_of(@specimens.filter(it => it.fate == fate and not it.is_settled()))
}

// A packed or a kept beetle is still owed, until a sent list has told its museum.
pub fn Lot.is_open(self) -> Bool {
  claim result == any it in @specimens { it.settled_by is none }

  @specimens.any(it => not it.is_settled())
}

pub fn Lot.has_type_of(self, name: Str) -> Bool {
  claim result == any it in @specimens { it.status.is_primary and it.name == name }

  @specimens.any(it => it.is_primary_type_of(name))
}

// Picks `count` of the specimens that are like `from`, and makes them like `to`. That one step
// divides a lot, renames beetles, marks types, and decides what goes back and what's kept.
pub fn Lot.assign(edit self, from: Specimen, count: Count, to: Specimen) {
  spec is_only_type = from.is_primary_type_of(to.name) or not old @has_type_of(to.name)
  spec suits_a_type = count == 1 and to.fate != :kept and is_only_type
  spec is_open = not from.is_settled() and not to.is_settled()
  claim succeeds
    == (is_open and count <= old @count(from) and (suits_a_type or not to.status.is_primary))
  claim if fails { identical(self, old self) }
  claim identical(self, Lot { ..old self, specimens: @specimens })
  claim every i in 0..@specimens.size {
    @specimens[i] == (old @specimens)[i] or ((old @specimens)[i] == from and @specimens[i] == to)
  }

  claim if succeeds and from != to {
    @count(from) == old @count(from) - count and @count(to) == old @count(to) + count
  }

  // A primary type that's renamed or unmarked leaves its old name without one.
  claim if succeeds and from.status.is_primary and not to.is_primary_type_of(from.name) {
    not @has_type_of(from.name)
  }

  if from.is_settled() or to.is_settled() { fail Refusal.already_settled }
  if count > @count(from) { fail Refusal.too_few(@count(from)) }
  if to.status.is_primary and to.fate == :kept { fail Refusal.type_cannot_be_kept }
  if to.status.is_primary and count > 1 { fail Refusal.type_is_one_specimen }
  if to.status.is_primary and not from.is_primary_type_of(to.name) and @has_type_of(to.name) {
    fail Refusal.has_a_type(to.name)
  }

  replace_some(edit @specimens, from, count, to)
}

// Says at once what all of its unsettled beetles now are. That can mark primary types, but it can't
// rename or unmark one.
pub fn Lot.redetermine(edit self, beetles: [Specimen]) {
  claim if fails { identical(self, old self) } else { is_redetermined(old self, self, beetles) }

  if beetles.any(it => it.is_settled()) { fail Refusal.already_settled }
  specimens = @specimens.filter(it => it.is_settled()) + beetles
  if specimens.size != @entry.borrowed { fail Refusal.does_not_add_up }
  for it in specimens {
    if not it.status.is_primary { continue }
    if it.fate == :kept { fail Refusal.type_cannot_be_kept }
    if specimens.count(other => other.is_primary_type_of(it.name)) > 1 {
      fail Refusal.has_a_type(it.name)
    }
  }

  for was in @specimens {
    if was.status.is_primary and not specimens.any(it => it.is_named_like(was)) {
      fail Refusal.type_would_be_lost(was.name)
    }
  }

  @specimens = specimens
}

// Its unsettled beetles are just those given, its settled ones are as they were, and each primary
// type that it had is still there, under the same name and status.
pub spec fn is_redetermined(before: Lot, after: Lot, beetles: [Specimen]) -> Bool {
  has_same_paperwork(before, after)
    and after.retractions == before.retractions
    and after.specimens.filter(it => it.settled_by is none) == beetles
    and after.specimens.filter(it => it.settled_by is not none)
      == before.specimens.filter(it => it.settled_by is not none)
    and every was in before.specimens {
      not was.status.is_primary
        or after.specimens.any(it => it.name == was.name and it.status == was.status)
    }
}

// Takes `count` of the beetles that are like `from`, and were reported as kept, back to the desk.
pub fn Lot.put_back(edit self, from: Specimen, count: Count) {
  claim succeeds == (from.fate == :kept and from.is_settled() and count <= old @count(from))
  claim if fails { identical(self, old self) } else { is_put_back(old self, self, from, count) }

  reported_by = from.settled_by else fail Refusal.not_reported_as_kept
  if from.fate != :kept { fail Refusal.not_reported_as_kept }
  if count > @count(from) { fail Refusal.too_few(@count(from)) }
  held = Specimen { ..from, fate: :held, settled_by: none, listed_as: none }
  replace_some(edit @specimens, from, count, held)
  @retractions.append(List.filled(count, Retraction { reported_by }))
}

// Just that many are held again, under their present name, and the museum has yet to be told of
// each.
pub spec fn is_put_back(before: Lot, after: Lot, from: Specimen, count: Count) -> Bool {
  held = Specimen { name: from.name, status: from.status, note: from.note }
  has_same_paperwork(before, after)
    and after.count(from) == before.count(from) - count
    and from.settled_by is some(reported_by)
    and after.retractions == before.retractions + List.filled(count, Retraction { reported_by })
    and every i, was in before.specimens {
      after.specimens[i] == was or (was == from and after.specimens[i] == held)
    }
}

fn replace_some(edit specimens: List<Specimen>, from: Specimen, count: Count, to: Specimen) {
  proved require count <= specimens.count(it => it == from)

  var left: Int = count
  for at in 0..specimens.size {
    invariant 0 <= left <= specimens[at..].count(it => it == from)
    invariant if left == count { specimens == old specimens }
    invariant left <= count
    invariant every by: ShipmentId {
      every fate: Fate {
        specimens.count(it => it.settled_by == by and it.fate == fate)
          == (old specimens).count(it => it.settled_by == by and it.fate == fate)
            - (if from.settled_by == by and from.fate == fate { count - left } else { 0 })
            + (if to.settled_by == by and to.fate == fate { count - left } else { 0 })
      }
    }

    invariant if from != to {
      specimens.count(it => it == from) == (old specimens).count(it => it == from) - (count - left)
        and specimens.count(it => it == to)
          == (old specimens).count(it => it == to) + (count - left)
    }

    if left > 0 and specimens[at] == from {
      specimens[at] = to
      left -= 1
    }
  }
}

// Corrects what was copied from the paperwork. Only beetles that study hasn't touched are
// relabeled, added or taken away.
pub fn Lot.correct(edit self, entry: Entry) {
  spec untouched = Specimen { name: (old @entry).label }
  spec sorted = (old @specimens).filter(it => it != untouched)
  claim succeeds == (sorted.size <= entry.borrowed)
  claim if fails { identical(self, old self) }
  claim if succeeds { is_corrected(old self, self, entry) }
  claim every it in @specimens {
    (old @specimens).has(it) or it == Specimen { name: entry.label }
  }

  as_lent = Specimen { name: @entry.label }
  studied = @specimens.filter(it => it != as_lent)
  if studied.size > entry.borrowed { fail Refusal.already_sorted(studied.size) }
  rest = List.filled(entry.borrowed - studied.size, Specimen { name: entry.label })
  prove rest.filter(it => it.is_settled()).is_empty()
  @specimens = studied + rest
  @entry = entry
}

// Each beetle that had been named or moved is still there, and any others are as they were lent.
pub spec fn is_corrected(before: Lot, after: Lot, entry: Entry) -> Bool {
  sorted = before.specimens.filter(it => it != Specimen { name: before.entry.label })
  after.entry == entry
    and sorted.size <= after.specimens.size
    and after.specimens[..sorted.size] == sorted
    and every it in after.specimens[sorted.size..] { it == Specimen { name: entry.label } }
}

// Whether a sent list returned any of its beetles or reported any as kept, wherever they are now.
pub fn Lot.has_shipped(self) -> Bool {
  claim result == not (settled(self).is_empty() and @retractions.is_empty())

  @specimens.any(it => it.is_settled()) or not @retractions.is_empty()
}

// How many a shipment's list gave this fate, counting any that have been put back since.
pub fn Lot.count_settled(self, by: ShipmentId, fate: Fate) -> Int {
  put_back = if fate == :kept { @retractions.count(it => it.reported_by == by) } else { 0 }
  @specimens.count(it => it.settled_by == by and it.fate == fate) + put_back
}

// How many the next list has to say are no longer kept.
pub fn Lot.no_longer_kept(self) -> Int { @retractions.count(it => it.told_by is none) }

pub fn Lot.rename(edit self, from: Str, to: Str) {
  proved require not (@has_type_of(from) and @has_type_of(to))
  claim is_renamed(old self, self, from, to)

  for edit it in @specimens {
    if it.name == from { it = it.renamed(to) }
  }
}

// Only names differ, so each beetle has the same owner, lot, type status and fate as before. A
// settled one still has the name that it was listed under, beside its new one.
pub spec fn is_renamed(before: Lot, after: Lot, from: Str, to: Str) -> Bool {
  has_same_paperwork(before, after) and every i in 0..before.specimens.size {
    (was, now) = (before.specimens[i], after.specimens[i])
    if was.name != from {
      now == was
    } else if was.settled_by is none {
      now == Specimen { ..was, name: to }
    } else {
      now.name == to and now.as_listed() == was.as_listed()
    }
  }
}

// The museum has been told of every beetle that has left the desk.
pub spec fn is_reported(lot: Lot) -> Bool {
  every it in lot.specimens { it.fate == :held or it.settled_by is not none }
}

// How many beetles have this fate, and haven't been on a sent list.
pub spec fn pending(lot: Lot, fate: Fate) -> Int {
  lot.specimens.count(it => it.fate == fate and it.settled_by is none)
}

// Records that the packed beetles have left, and that the owner has been told which are kept, and
// which no longer are.
pub fn Lot.settle(edit self, shipment: ShipmentId) {
  claim is_settled_by(old self, self, shipment) and is_reported(self)

  for edit it in @specimens {
    if it.fate != :held and not it.is_settled() { it.settled_by = shipment }
  }

  @retractions = @retractions.map(it => Retraction { ..it, told_by: it.told_by else shipment })
}

// The shipment has settled the beetles that were packed or newly kept, and told of those that were
// put back. Nothing else differs.
pub spec fn is_settled_by(before: Lot, after: Lot, shipment: ShipmentId) -> Bool {
  told = before.retractions.map(it => if it.told_by is none {
    Retraction { ..it, told_by: shipment }
  } else {
    it
  })

  has_same_paperwork(before, after)
    and after.retractions == told
    and every i in 0..before.specimens.size {
      was = before.specimens[i]
      is_listed = was.fate != :held and was.settled_by is none
      after.specimens[i] == if is_listed { Specimen { ..was, settled_by: shipment } } else { was }
    }
}

pub fn Lot.reopen(edit self, shipment: ShipmentId) {
  claim is_reopened(old self, self, shipment)
  claim every by: ShipmentId {
    every fate: Fate {
      by == shipment or @count_settled(by, fate) == old @count_settled(by, fate)
    }
  }

  for edit it in @specimens {
    if it.settled_by == shipment { it = Specimen { ..it, settled_by: none, listed_as: none } }
  }

  @retractions.retain(it => it.reported_by != shipment)
  for edit it in @retractions {
    if it.told_by == shipment { it.told_by = none }
  }
}

// The shipment's beetles are packed or kept as they were before it, under their present names, and
// no other beetle moves. What it reported needs no retracting, and what it retracted is untold
// again.
pub spec fn is_reopened(before: Lot, after: Lot, shipment: ShipmentId) -> Bool {
  standing = before.retractions
    .filter(it => it.reported_by != shipment)
    .map(it => if it.told_by == shipment { Retraction { ..it, told_by: none } } else { it })
  has_same_paperwork(before, after)
    and after.retractions == standing
    and every i in 0..before.specimens.size {
      was = before.specimens[i]
      after.specimens[i]
        == if was.settled_by == shipment {
          Specimen { ..was, settled_by: none, listed_as: none }
        } else {
          was
        }
    }
}

pub spec fn has_same_paperwork(before: Lot, after: Lot) -> Bool {
  after.owner == before.owner and after.loan == before.loan and after.entry == before.entry
}
