// The document that goes to a museum with its beetles.
import json { Json }
import time { Date }
import ./boxes { Beetle, ShippingBox, fewest_boxes, pack, total_in }
import ./counting { Line, listed }
import ./ids { LoanId, LotId, MuseumId }
import ./ledger { Ledger }
import ./lot { Entry, Lot, is_reported, pending }
import ./numbering { lot_title, number_lots }
import ./paperwork { Museum, Terms }
import ./specimen { Fate, Specimen, lines_of }
import ./tally { Tally }

// What has become of one line of the museum's paperwork.
pub type Account {
  pub readonly lot: LotId,
  pub readonly loan: LoanId,
  pub readonly entry: Entry,
  pub readonly tally: Tally,
  pub readonly returned_as: List<Line<Specimen>>,
  pub readonly newly_kept: List<Line<Specimen>>,
  // How many that earlier lists reported as kept have been put back since the last one.
  pub readonly no_longer_kept: Int = 0,
}
  // The row adds up, and its lines come to its figures.
  claim @tally.sent >= 0 and @tally.packed >= 0 and @tally.kept >= 0 and @tally.held >= 0
  claim @tally.sent + @tally.packed + @tally.kept + @tally.held == @entry.borrowed
  claim @returned_as.sum(line => line.count) == @tally.packed
  claim @newly_kept.sum(line => line.count) <= @tally.kept
  // A primary type has its own line, and is never reported as kept.
  claim every line in @returned_as { can_share_a_line(line.item, line.count) }
  claim every line in @newly_kept { line.count >= 1 and not line.item.status.is_primary }

pub Account is Json

fn can_share_a_line(specimen: Specimen, count: Int) -> Bool {
  count == 1 or (count > 1 and not specimen.status.is_primary)
}

// It refers to nothing outside itself, so a copy stays as it was when it was sent.
pub type PackingList {
  pub readonly museum: Museum,
  pub readonly borrower: Text,
  pub readonly boxes: List<ShippingBox>,
  pub readonly species: List<Line<Specimen>>,
  pub readonly loans: Map<LoanId, Terms>,
  pub readonly accounts: List<Account>,
  // The numbers that had been struck from each of those loans.
  pub readonly struck: Map<LoanId, List<Int>> = Map(),
}
  // No box is empty or overfull, and each primary type has its own line.
  claim every box in @boxes {
    1 <= box.lines.sum(line => line.count) <= @museum.box_size
      and every line in box.lines { can_share_a_line(line.item.specimen, line.count) }
  }
  claim every line in @species { can_share_a_line(line.item, line.count) }
  // The boxes, the species and the reconciliation all come to the same number.
  claim @boxes.sum(box => box.lines.sum(line => line.count)) == @species.sum(line => line.count)
  claim @boxes.sum(box => box.lines.sum(line => line.count)) == @accounts.sum(it => it.tally.packed)
  // Each lot in the boxes has one row, under a loan that's on the list.
  // allow(slow-guard): a list has hundreds of rows at most, and only their ids are compared.
  claim every it in @accounts {
    @loans.has(it.loan) and @accounts.count(other => other.lot == it.lot) == 1
  }
  // allow(slow-guard): as above.
  claim every box in @boxes {
    every line in box.lines { @accounts.any(it => it.lot == line.item.lot) }
  }

// A filed list is only read if it meets the claims above, and those of its rows.
pub PackingList is Json

// A parcel that has gone, with the list that went in it.
pub data Shipment { museum: MuseumId, sent_on: Date, tracking: Text, list: PackingList }

spec fn is_going_to(museum: MuseumId, beetle: Beetle, ledger: Ledger) -> Bool {
  ledger.lots.get(beetle.lot) is some(lot)
    and lot.owner == museum
    and lot.specimens.has(beetle.specimen)
    and beetle.specimen.fate == :returned
    and beetle.specimen.settled_by is none
}

// The beetles of a lot that the museum hasn't yet been told of.
spec fn unreported(lot: Lot, fate: Fate, like: Specimen) -> Int {
  lot.specimens.count(it => it == like and it.fate == fate and it.settled_by is none)
}

spec fn going_to(museum: MuseumId, like: Beetle, ledger: Ledger) -> Int {
  lot = ledger.lots.get(like.lot) else return 0
  if lot.owner == museum { unreported(lot, :returned, like.specimen) } else { 0 }
}

spec fn pending_for(museum: MuseumId, fate: Fate, ledger: Ledger) -> Int {
  ledger.lots.values().sum(lot => if lot.owner == museum { pending(lot, fate) } else { 0 })
}

proof fn nothing_is_pending(ledger: Ledger, museum: MuseumId) {
  claim (pending_for(museum, :returned, ledger) == 0 and pending_for(museum, :kept, ledger) == 0)
    == every _, lot in ledger.lots { lot.owner != museum or is_reported(lot) }
}

// The row has the lot's own figures, and names each beetle that's going back or is newly kept.
pub spec fn Account.is_true_of(self, lot: Lot) -> Bool {
  @loan == lot.loan
    and @entry == lot.entry
    and @tally.counts(lot.specimens)
    and @newly_kept.sum(line => line.count) == pending(lot, :kept)
    and @no_longer_kept == lot.retractions.count(it => it.told_by is none)
    and every like: Specimen {
      listed(@newly_kept, like) == unreported(lot, :kept, like)
        and listed(@returned_as, like) == packed_as(lot, like)
    }
}

spec fn packed_as(lot: Lot, like: Specimen) -> Int {
  lot.specimens.count(
    it => it.fate == :returned and it.settled_by is none and it.totaled_as() == like
  )
}

spec fn total_for(museum: MuseumId, like: Specimen, ledger: Ledger) -> Int {
  ledger.lots.values().sum(lot => if lot.owner == museum { packed_as(lot, like) } else { 0 })
}

spec fn is_outstanding(ledger: Ledger, loan: LoanId) -> Bool {
  any _, lot in ledger.lots {
    lot.loan == loan
      and (lot.specimens.any(it => it.settled_by is none)
        or lot.retractions.any(it => it.told_by is none))
  }
}

pub fn packing_list(ledger: Ledger, museum: MuseumId) -> PackingList {
  require ledger.museums.has(museum)

  // The boxes hold only this museum's beetles, and only those that are marked to go back.
  claim every box in result.boxes {
    every line in box.lines { is_going_to(museum, line.item, ledger) }
  }

  // They hold every such beetle once, under its own name and its own lot.
  claim every like: Beetle {
    result.boxes.sum(box => listed(box.lines, like)) == going_to(museum, like, ledger)
  }

  // Each species' total is the number of its beetles that are packed in this museum's lots.
  claim every like: Specimen {
    listed(result.species, like) == total_for(museum, like, ledger)
  }

  claim every line in result.species {
    line.count == if line.item.status.is_primary { 1 } else { total_for(museum, line.item, ledger) }
  }

  // No box is empty or overfull, and each primary type has its own line.
  claim every box in result.boxes {
    1 <= box.lines.sum(line => line.count) <= ledger.museums[museum].box_size
      and every line in box.lines { line.count == 1 or not line.item.specimen.status.is_primary }
  }

  // A primary type only shares its box with other primary types.
  claim every box in result.boxes { box.is_unmixed() }

  // Apart from that, no spare box is used.
  claim result.boxes.size == fewest_boxes(beetles_for(ledger, museum), result.museum.box_size)

  // It's addressed to this museum, and each row is true of one of that museum's lots.
  claim result.museum == ledger.museums[museum] and result.borrower == ledger.borrower
  claim every it in result.accounts {
    ledger.lots.get(it.lot) is some(lot)
      and lot.owner == museum
      and it.is_true_of(lot)
      and result.loans.get(it.loan) == ledger.loans[it.loan].terms
      and result.struck.get(it.loan) == ledger.loans[it.loan].struck
  }

  // A loan with no rows would be printed as closed, so there's none.
  claim every id, _ in result.loans { result.accounts.any(it => it.loan == id) }

  // A loan is reconciled whole, until lists have settled all of its beetles and told of all that
  // were put back.
  claim every id, lot in ledger.lots {
    result.accounts.count(it => it.lot == id)
      == if lot.owner == museum and is_outstanding(ledger, lot.loan) { 1 } else { 0 }
  }

  // No lot with a beetle to return, or a newly kept one, is left off.
  claim every id, lot in ledger.lots {
    lot.owner != museum or is_reported(lot) or result.accounts.any(it => it.lot == id)
  }

  // Its headline figures are those of all the museum's lots.
  claim result.count() == pending_for(museum, :returned, ledger)
  claim result.newly_kept() == pending_for(museum, :kept, ledger)

  // It's only empty if the museum has nothing to be told.
  claim result.is_empty() == every _, lot in ledger.lots { lot.owner != museum or is_reported(lot) }

  (accounts, beetles) = (accounts_for(ledger, museum), beetles_for(ledger, museum))
  var loans = Map<LoanId, Terms>(), struck = Map<LoanId, List<Int>>()
  for it in accounts {
    loans[it.loan] = ledger.loans[it.loan].terms
    struck[it.loan] = ledger.loans[it.loan].struck
  }

  proof nothing_is_pending(ledger, museum)
  prove every beetle in beetles { accounts.any(it => it.lot == beetle.lot) }
  PackingList {
    museum: ledger.museums[museum],
    borrower: ledger.borrower,
    boxes: pack(beetles, ledger.museums[museum].box_size),
    species: lines_of(beetles.map(it => it.specimen.totaled_as())),
    loans,
    accounts,
    struck,
  }
}

fn beetles_for(ledger: Ledger, museum: MuseumId) -> List<Beetle> {
  claim result.size == pending_for(museum, :returned, ledger)
  claim every it in result { is_going_to(museum, it, ledger) }
  claim every like: Beetle {
    result.count(it => it == like) == going_to(museum, like, ledger)
  }

  claim every like: Specimen {
    result.count(it => it.specimen.totaled_as() == like) == total_for(museum, like, ledger)
  }

  var beetles = List<Beetle>()
  for id, lot in ledger.lots {
    invariant every like: Beetle {
      beetles.count(it => it == like)
        == if _rest.has(like.lot) { 0 } else { going_to(museum, like, ledger) }
    }

    if lot.owner == museum { beetles.append(packed_from(id, lot)) }
  }

  beetles
}

fn accounts_for(ledger: Ledger, museum: MuseumId) -> List<Account> {
  claim result.sum(it => it.tally.packed) == pending_for(museum, :returned, ledger)
  claim result.sum(it => it.newly_kept.sum(line => line.count))
    == pending_for(museum, :kept, ledger)
  claim every it in result {
    ledger.lots.get(it.lot) is some(lot) and lot.owner == museum and it.is_true_of(lot)
  }

  claim every id, lot in ledger.lots {
    result.count(it => it.lot == id)
      == if lot.owner == museum and is_outstanding(ledger, lot.loan) { 1 } else { 0 }
  }

  claim every id, lot in ledger.lots {
    if lot.owner == museum and not is_reported(lot) {
      result.any(it => it.lot == id and it.is_true_of(lot))
    }
  }

  var accounts = List<Account>()
  for id, lot in ledger.lots {
    invariant every other, it in ledger.lots {
      accounts.count(account => account.lot == other)
        == if not _rest.has(other) and it.owner == museum and is_outstanding(ledger, it.loan) {
          1
        } else {
          0
        }
    }

    if lot.owner == museum and not is_closed(ledger, lot.loan) {
      accounts.push(account_of(id, lot))
    }
  }

  accounts
}

// Earlier lists have accounted for every beetle of a closed loan.
fn is_closed(ledger: Ledger, loan: LoanId) -> Bool {
  claim result == not is_outstanding(ledger, loan)

  ledger.lots.all((_, lot) => lot.loan != loan or (not lot.is_open() and lot.no_longer_kept() == 0))
}

fn packed_from(id: LotId, lot: Lot) -> List<Beetle> {
  claim result.size == pending(lot, :returned)
  claim every like: Specimen {
    result.count(it => it.specimen.totaled_as() == like) == packed_as(lot, like)
  }

  claim every like: Beetle {
    result.count(it => it == like)
      == if like.lot == id { unreported(lot, :returned, like.specimen) } else { 0 }
  }

  lot.packed().map(specimen => Beetle { lot: id, specimen })
}

fn account_of(id: LotId, lot: Lot) -> Account {
  claim result.lot == id and result.is_true_of(lot)

  Account {
    lot: id,
    loan: lot.loan,
    entry: lot.entry,
    tally: lot.tally(),
    returned_as: lines_of(lot.packed().map(it => it.totaled_as())),
    newly_kept: lines_of(lot.specimens.filter(it => it.is_newly_kept())),
    no_longer_kept: lot.no_longer_kept(),
  }
}

pub fn PackingList.count(self) -> Int {
  claim result == total_in(@boxes)

  @boxes.sum(box => box.count())
}

pub fn PackingList.newly_kept(self) -> Int {
  @accounts.sum(it => it.newly_kept.sum(line => line.count))
}

// A list with no boxes is still worth sending, if it tells the museum what's been kept.
pub fn PackingList.is_empty(self) -> Bool { @count() == 0 and @newly_kept() == 0 }

pub fn PackingList.account(self, lot: LotId) -> read Account? {
  @accounts.first_where(it => it.lot == lot)
}

pub fn PackingList.accounts_of(self, loan: LoanId) -> List<Account> {
  @accounts.filter(it => it.loan == loan)
}

pub fn PackingList.struck_from(self, loan: LoanId) -> List<Int> {
  @struck.get(loan)?.sorted() else []
}

// A list has a row for every lot of its loans, so these are the ledger's numbers as they were when
// it was made.
pub fn PackingList.lot_numbers(self) -> Map<LotId, Int> {
  number_lots(@accounts.map(it => (it.lot, it.loan)), loan => @struck_from(loan))
}

pub fn PackingList.lot_titles(self) -> Map<LotId, Text> {
  numbers = @lot_numbers()
  Map.of(@accounts, it => (it.lot, lot_title(@loans[it.loan].number, numbers[it.lot])))
}
