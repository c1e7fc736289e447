// All that one taxonomist has borrowed. Only the methods here can change it, and each has to keep
// the claims below.
import json { Json }
import time { Date }
import unicode
import ./filing { agrees_with_lots, are_settled_by, earlier_list_agrees, new_list_agrees }
import ./ids { LoanId, LotId, MuseumId, ShipmentId }
import ./lot {
  Count, Entry, Lot, is_corrected, is_put_back, is_redetermined, is_renamed, is_reopened,
  is_reported, is_settled_by, settled,
}
import ./names { alphabetical_order }
import ./numbering { lot_title, number_lots }
import ./packing { PackingList, Shipment, packing_list }
import ./paperwork { Loan, Museum, Terms }
import ./primary_types {
  can_name_a_type, check_new_types, check_type_name, has_type, new_types_keep_unique,
  renaming_moves_a_type, types_are_unique,
}
import ./refusal { Refusal }
import ./specimen { Specimen }

pub type Ledger {
  // Her name and address, for the packing lists.
  pub borrower: Text = "",
  pub readonly museums: Map<MuseumId, Museum> = Map(),
  pub readonly loans: Map<LoanId, Loan> = Map(),
  pub readonly lots: Map<LotId, Lot> = Map(),
  pub readonly shipments: Map<ShipmentId, Shipment> = Map(),
  next_id: Int = 1,
}
  claim every id, _ in @museums { Int(id) < @next_id }
  claim every id, loan in @loans { Int(id) < @next_id and @museums.has(loan.museum) }
  claim every id, _ in @shipments { Int(id) < @next_id }
  // A lot belongs to the museum that made its loan.
  claim every id, lot in @lots {
    Int(id) < @next_id and @loans.get(lot.loan)?.museum == lot.owner
  }
  // No name has two primary types, even in different museums' lots.
  // allow(slow-guard): the inner loop only runs for primary types, which are few.
  claim types_are_unique(@lots)
  // A settled beetle's shipment is on file, and went to its own museum.
  claim every _, lot in @lots {
    every it in lot.specimens {
      if it.settled_by is some(by) { @shipments.get(by)?.museum == lot.owner }
    }
  }
  // So is one that reported a beetle that's been put back.
  claim every _, lot in @lots {
    every it in lot.retractions { @shipments.get(it.reported_by)?.museum == lot.owner }
  }
  // Each shipment has settled just as many beetles of each lot as its list says.
  // allow(slow-guard): the browser only has room for some thousands of filed rows.
  claim every id, shipment in @shipments { agrees_with_lots(id, shipment, @lots) }
  // No change gives a species a second primary type, or a type a name that isn't a species'. This
  // is about changes, since saved work may have such types already.
  claim every method {
    every name: Text {
      if has_type(@lots, name) and not has_type(old @lots, name) {
        can_name_a_type(@lots, name, apart_from: name)
      }
    }
  }
  // Nothing, renaming included, moves a lot to another museum or another loan.
  claim every method {
    every id, before in old @lots {
      if @lots.get(id) is some(after) { after.owner == before.owner and after.loan == before.loan }
    }
  }
  // A lot is never forgotten once a list has settled any of it.
  claim every method {
    every id, before in old @lots { @lots.has(id) or not before.has_shipped() }
  }
  // Only sending and reopening can touch a filed list.
  claim every method except [send, reopen] { identical(@shipments, old @shipments) }
  // Only those, and putting back, can touch what a list said of a beetle, or has yet to take back.
  claim every method except [send, reopen, put_back] {
    every id, lot in @lots {
      if (old @lots).get(id) is some(before) {
        settled(lot) == settled(before) and lot.retractions == before.retractions
      } else {
        not lot.has_shipped()
      }
    }
  }
  // Beetles only leave the record if their lot or loan is deleted, or their paperwork is corrected.
  claim every method except [correct_lot, remove_lot, remove_loan] {
    every id, before in old @lots { @lots.get(id)?.entry == before.entry }
  }
  // They only join it when a lot is added or corrected.
  claim every method except [add_lot] {
    every id, _ in @lots { (old @lots).has(id) }
  }
  // No other change, such as one to a museum or a loan, alters a lot.
  claim every method except [assign, redetermine, put_back, rename, send, reopen, correct_lot] {
    every id, before in old @lots { not @lots.has(id) or @lots[id] == before }
  }
  // A loan stays with its museum, and only an edit of its terms moves its due date.
  claim every method except [correct_loan, remove_loan, remove_lot] {
    every id, before in old @loans { @loans.get(id) == before }
  }
  // A lot's owner is only an id, so the name and address behind it have to stay put too.
  claim every method except [correct_museum, remove_museum] {
    every id, before in old @museums { @museums.get(id) == before }
  }

// A saved ledger is only read if it meets the claims above, and those of its lots.
pub Ledger is Json

pub fn Ledger.new() -> Ledger { Ledger {} }

// A loan's lots, in the order of its paperwork.
pub fn Ledger.lots_of(self, loan: LoanId) -> Map<LotId, Lot> {
  claim every id, lot in @lots {
    result.get(id) == if lot.loan == loan { some(lot) } else { none }
  }

  @lots.filter((_, lot) => lot.loan == loan)
}

// Each lot's number on its loan's paperwork.
pub fn Ledger.lot_numbers(self) -> Map<LotId, Int> {
  number_lots(@lots.map((id, lot) => (id, lot.loan)), loan => @loans[loan].struck)
}

pub fn Ledger.lot_titles(self) -> Map<LotId, Text> {
  numbers = @lot_numbers()
  Map.of(numbers.keys(), id => (id, lot_title(@loans[@lots[id].loan].terms.number, numbers[id])))
}

// Every name that a specimen has, in alphabetical order.
pub fn Ledger.names(self) -> List<Text> {
  var names = Set<Text>()
  for _, lot in @lots {
    for specimen in lot.specimens { names.add(specimen.name) }
  }

  names.keys().sorted_by(alphabetical_order)
}

pub fn Ledger.add_museum(edit self, museum: Museum) -> MuseumId {
  claim if succeeds {
    @museums.get(result) == museum and not (old @museums).has(result)
  }

  @check_code(museum.code, apart_from: none)
  id = MuseumId(@next_id)
  @next_id += 1
  @museums[id] = museum
  id
}

// In each correction, `shown` is what her form began with. Another tab may have changed it since.
pub fn Ledger.correct_museum(edit self, id: MuseumId, shown: Museum, museum: Museum) {
  claim if succeeds { (old @museums).get(id) == shown }
  claim every other, before in old @museums {
    @museums.get(other) == if succeeds and other == id { museum } else { before }
  }

  if not @museums.has(id) { fail Refusal.gone }
  if @museums[id] != shown { fail Refusal.has_changed }
  @check_code(museum.code, apart_from: id)
  @museums[id] = museum
}

fn Ledger.check_code(self, code: Str, apart_from: MuseumId?) {
  if @museums.any((id, it) => id != apart_from and unicode.equals_no_case(it.code, code)) {
    fail Refusal.code_is_taken(code)
  }
}

// In each deletion, `shown` is what she chose to delete. Another tab may have changed it since, or
// undone it and given its id to something else.
pub fn Ledger.remove_museum(edit self, id: MuseumId, shown: Museum) {
  claim if succeeds { (old @museums).get(id) == shown }
  claim every other, before in old @museums {
    @museums.get(other) == if succeeds and other == id { none } else { before }
  }

  if @museums.get(id) != shown { fail Refusal.not_deleted }
  if @loans.any((_, loan) => loan.museum == id) { fail Refusal.has_loans }
  @museums.retain((other, _) => other != id)
}

pub fn Ledger.add_loan(edit self, museum: MuseumId, terms: Terms) -> LoanId {
  claim if succeeds {
    @loans.get(result) == Loan { museum, terms } and not (old @loans).has(result)
  }

  if not @museums.has(museum) { fail Refusal.gone }
  @check_number(museum, terms.number, apart_from: none)
  id = LoanId(@next_id)
  @next_id += 1
  @loans[id] = Loan { museum, terms }
  id
}

pub fn Ledger.correct_loan(edit self, id: LoanId, shown: Terms, terms: Terms) {
  claim if succeeds { (old @loans).get(id)?.terms == shown }
  claim every other, loan in old @loans {
    @loans.get(other) == if succeeds and other == id { Loan { ..loan, terms } } else { loan }
  }

  museum = @loans.get(id)?.museum else fail Refusal.gone
  if @loans[id].terms != shown { fail Refusal.has_changed }
  @check_number(museum, terms.number, apart_from: id)
  @loans[id].terms = terms
}

fn Ledger.check_number(self, museum: MuseumId, number: Str, apart_from: LoanId?) {
  for id, loan in @loans {
    if id == apart_from or loan.museum != museum { continue }
    if unicode.equals_no_case(loan.terms.number, number) { fail Refusal.number_is_taken(number) }
  }
}

// Its lots go with it.
pub fn Ledger.remove_loan(edit self, id: LoanId, shown: Loan, shown_lots: Map<LotId, Lot>) {
  spec is_as_shown = (old @loans).get(id) == shown and old @lots_of(id) == shown_lots
  claim succeeds
    == (is_as_shown and every _, lot in old @lots { lot.loan != id or not lot.has_shipped() })
  claim if fails { identical(self, old self) }

  // No loan or lot is lost unless she was asked about it, just as it is.
  claim every key, loan in old @loans { @loans.has(key) or (key == id and loan == shown) }
  claim every key, lot in old @lots { @lots.has(key) or shown_lots.get(key) == lot }
  claim every key, lot in old @lots { @lots.has(key) == (fails or lot.loan != id) }
  claim every other, loan in old @loans {
    @loans.get(other) == if succeeds and other == id { none } else { loan }
  }

  if @loans.get(id) != shown or @lots_of(id) != shown_lots { fail Refusal.not_deleted }
  if @lots.any((_, lot) => lot.loan == id and lot.has_shipped()) { fail Refusal.has_shipped }

  // No filed row counts on its lots, so each still agrees with the lots once they're gone.
  prove every _, lot in @lots {
    every by: ShipmentId {
      lot.loan != id
        or (lot.count_settled(by, :returned) == 0 and lot.count_settled(by, :kept) == 0)
    }
  }

  @lots.retain((_, lot) => lot.loan != id)
  @loans.retain((other, _) => other != id)
}

pub fn Ledger.add_lot(edit self, loan: LoanId, entry: Entry) -> LotId {
  claim succeeds == (old @loans).has(loan)
  claim if fails {
    identical(self, old self)
  } else {
    @lots.keys() == (old @lots).keys() + [result]
      and @lots[result].loan == loan
      and @lots[result].entry == entry
      and every it in @lots[result].specimens { it == Specimen { name: entry.label } }
  }

  owner = @loans.get(loan)?.museum else fail Refusal.gone
  id = LotId(@next_id)
  @next_id += 1
  @lots[id] = Lot(owner, loan, entry)
  id
}

pub fn Ledger.correct_lot(edit self, id: LotId, shown: Entry, entry: Entry) {
  spec untouched = Specimen { name: shown.label }
  claim succeeds
    == ((old @lots).get(id) is some(lot)
      and lot.entry == shown
      and lot.specimens.filter(it => it != untouched).size <= entry.borrowed)
  claim if fails {
    identical(self, old self)
  } else {
    is_corrected((old @lots)[id], @lots[id], entry)
  }

  claim every other, lot in old @lots { other == id or @lots.get(other) == lot }

  if not @lots.has(id) { fail Refusal.gone }
  if @lots[id].entry != shown { fail Refusal.has_changed }
  @lots[id].correct(entry)
}

pub fn Ledger.remove_lot(edit self, id: LotId, shown: Lot) {
  claim succeeds == ((old @lots).get(id) == shown and not shown.has_shipped())
  claim if fails { identical(self, old self) }

  // No lot is lost unless she was asked about it, just as it is.
  claim every key, lot in old @lots { @lots.has(key) or (key == id and lot == shown) }
  claim every other, _ in old @lots { @lots.has(other) == (fails or other != id) }

  // Its number is struck just if a sent list has shown it, and no loan changes in any other way.
  claim every key, loan in old @loans {
    if succeeds and (old @lots).get(id)?.loan == key and old @is_on_a_filed_list(id) {
      @loans.get(key) is some(after)
        and (after.museum, after.terms) == (loan.museum, loan.terms)
        and after.struck == loan.struck + [old @number_of(id)]
    } else {
      @loans.get(key) == loan
    }
  }

  if @lots.get(id) != shown { fail Refusal.not_deleted }
  if @lots[id].has_shipped() { fail Refusal.has_shipped }

  // No filed row counts on this lot, so each still agrees with the lots once it's gone.
  prove every by: ShipmentId {
    @lots[id].count_settled(by, :returned) == 0 and @lots[id].count_settled(by, :kept) == 0
  }

  if @is_on_a_filed_list(id) { @loans[shown.loan].struck.push(@number_of(id)) }
  @lots.retain((other, _) => other != id)
}

fn Ledger.is_on_a_filed_list(self, id: LotId) -> Bool {
  @shipments.any((_, shipment) => shipment.list.accounts.any(row => row.lot == id))
}

fn Ledger.number_of(self, id: LotId) -> Int { @lot_numbers()[id] }

// Does as `Lot.assign` does, unless that would give a primary type a name that it can't have.
pub fn Ledger.assign(edit self, id: LotId, from: Specimen, count: Count, to: Specimen) {
  claim if fails { identical(self, old self) }

  // Beetles that are there to pick can always be given an ordinary name and any fate.
  claim if old @lots.has(id) and count <= old @lots[id].count(from) {
    if not (to.status.is_primary or from.is_settled() or to.is_settled()) { succeeds }
  }

  // One of them can always become the primary type of a species that has no other, and one that's a
  // primary type already can always be moved.
  spec is_same_type = from.is_primary_type_of(to.name)
  claim if old @lots.has(id)
      and old @lots[id].count(from) >= 1
      and count == 1
      and to.fate != :kept {
    if from.settled_by is none
        and to.settled_by is none
        and (is_same_type or can_name_a_type(old @lots, to.name, apart_from: from.typifies())) {
      succeeds
    }
  }

  claim every other, lot in old @lots { other == id or @lots.get(other) == lot }
  claim if succeeds and from != to {
    @lots[id].count(from) == old @lots[id].count(from) - count
      and @lots[id].count(to) == old @lots[id].count(to) + count
  }

  // The rest of the lot is as it was.
  claim if succeeds {
    every i, was in (old @lots)[id].specimens {
      @lots[id].specimens[i] == was or (was == from and @lots[id].specimens[i] == to)
    }
  }

  if not @lots.has(id) { fail Refusal.gone }
  if to.status.is_primary and not from.is_primary_type_of(to.name) {
    check_type_name(@lots, to.name, apart_from: from.typifies())
  }

  @lots[id].assign(from, count, to)
  prove every name: Text {
    if @lots[id].has_type_of(name) and not (old @lots)[id].has_type_of(name) {
      to.is_primary_type_of(name) and not has_type(old @lots, name)
    }
  }

  proof new_types_keep_unique(old @lots, @lots, id)
}

// Does as `Lot.redetermine` does in each of these lots, or else in none of them.
pub fn Ledger.redetermine(edit self, wanted: Map<LotId, List<Specimen>>) {
  claim if fails { identical(self, old self) }
  claim identical(self, Ledger { ..old self, lots: @lots })
  claim if succeeds { are_redetermined(old @lots, @lots, wanted) }

  lots = redetermined(@lots, wanted)
  check_new_types(@lots, lots)
  @lots = lots
}

fn redetermined(before: Map<LotId, Lot>, wanted: Map<LotId, List<Specimen>>) -> Map<LotId, Lot> {
  claim if succeeds { are_redetermined(before, result, wanted) }

  var lots = copy before
  for id, beetles in wanted {
    invariant lots.keys() == before.keys()
    invariant every key, _ in wanted { _rest.has(key) or before.has(key) }
    invariant every key, was in before {
      lots.get(key) is some(now)
        and if wanted.has(key) and not _rest.has(key) {
          is_redetermined(was, now, wanted[key])
        } else {
          now == was
        }
    }

    if not lots.has(id) { fail Refusal.gone }
    lots[id].redetermine(beetles)
  }

  lots
}

// The lots that are `wanted` have those beetles, and the others are as they were.
pub spec fn are_redetermined(
  before: Map<LotId, Lot>,
  after: Map<LotId, Lot>,
  wanted: Map<LotId, List<Specimen>>,
) -> Bool {
  after.keys() == before.keys()
    and (every id, _ in wanted { before.has(id) })
    and every id, was in before {
      after.get(id) is some(now)
        and if wanted.get(id) is some(beetles) {
          is_redetermined(was, now, beetles)
        } else {
          now == was
        }
    }
}

pub fn Ledger.put_back(edit self, id: LotId, from: Specimen, count: Count) {
  // A beetle that was sent back never comes to the desk in this way.
  claim succeeds
    == ((old @lots).get(id) is some(lot)
      and from.fate == :kept
      and from.settled_by is not none
      and count <= lot.count(from))
  claim if fails {
    identical(self, old self)
  } else {
    is_put_back((old @lots)[id], @lots[id], from, count)
  }

  claim every other, lot in old @lots { other == id or @lots.get(other) == lot }

  if not @lots.has(id) { fail Refusal.gone }
  @lots[id].put_back(from, count)
}

pub fn Ledger.count_named(self, name: Str) -> Int {
  @lots.values().sum(lot => lot.specimens.count(it => it.name == name))
}

// Renames the beetles in every lot, even those that a shipment has settled.
pub fn Ledger.rename(edit self, from: Str, to: Str) {
  claim if fails { identical(self, old self) }

  // No beetle is left behind under the old name, wherever it is, so a species never splits in two.
  claim if succeeds and from != to {
    every _, lot in @lots {
      every it in lot.specimens { it.name != from }
    }
  }

  // It's only refused if it would give a primary type a name that it can't have.
  claim fails
    == (from != to
      and has_type(old @lots, from)
      and not can_name_a_type(old @lots, to, apart_from: from))
  claim if succeeds {
    every id, before in old @lots {
      @lots.get(id) is some(after) and is_renamed(before, after, from, to)
    }
  }

  if from == to { return }
  if @lots.any((_, lot) => lot.has_type_of(from)) { check_type_name(@lots, to, apart_from: from) }
  prove not (has_type(@lots, from) and has_type(@lots, to))
  for _, edit lot in @lots {
    invariant every key, before in old @lots {
      @lots.get(key) is some(after)
        and if _rest.has(key) { after == before } else { is_renamed(before, after, from, to) }
    }

    lot.rename(from, to)
  }

  proof renaming_moves_a_type(old @lots, @lots, from, to)
}

// Files a copy of the museum's packing list, and settles the beetles that are on it. `shown` is the
// list that she was looking at, which another tab may have changed since.
pub fn Ledger.send(
  edit self,
  museum: MuseumId,
  shown: PackingList,
  sent_on: Date,
  tracking: Str,
) -> ShipmentId {
  claim if fails { identical(self, old self) }
  claim every id, lot in old @lots { lot.owner == museum or @lots.get(id) == lot }

  // No beetle is left to be sent twice, or to be reported twice as kept.
  claim if succeeds {
    @shipments.has(result) and every _, lot in @lots { lot.owner != museum or is_reported(lot) }
  }

  // What's filed is the list that she saw, and it settles just the beetles that are on it.
  claim if succeeds { @shipments[result].list == shown }
  claim if succeeds {
    list = packing_list(old self, museum)
    identical(@shipments.get(result), some(Shipment { museum, sent_on, tracking, list }))
  }

  claim if succeeds {
    every id, before in old @lots {
      before.owner != museum
        or (@lots.get(id) is some(after) and is_settled_by(before, after, result))
    }
  }

  // It goes on the end of the file, and no earlier list changes.
  claim if succeeds { @shipments.keys() == (old @shipments).keys() + [result] }
  claim every id, filed in old @shipments { identical(@shipments.get(id), some(filed)) }

  // It's only refused if the museum has nothing to be told, or the list is out of date.
  spec has_news = any _, lot in old @lots { lot.owner == museum and not is_reported(lot) }
  claim succeeds == (has_news and shown == packing_list(old self, museum))

  if not @museums.has(museum) { fail Refusal.gone }
  list = packing_list(self, museum)
  if list.is_empty() { fail Refusal.nothing_to_send }
  if list != shown { fail Refusal.list_has_changed }
  id = ShipmentId(@next_id)
  @next_id += 1
  @shipments[id] = Shipment { museum, sent_on, tracking, list }
  settle_lots(edit @lots, museum, id)

  prove every key, lot in @lots {
    every i, it in lot.specimens {
      it.settled_by == (old @lots)[key].specimens[i].settled_by
        or (it.settled_by == id and lot.owner == museum)
    }
  }

  prove every name: Text { not has_type(@lots, name) or has_type(old @lots, name) }
  proof new_list_agrees(old @lots, @lots, id, @shipments[id])
  prove every earlier, filed in old @shipments { agrees_with_lots(earlier, filed, @lots) } by {
    earlier_list_agrees(old @lots, @lots, museum, id, earlier, filed)
  }

  id
}

fn settle_lots(edit lots: Map<LotId, Lot>, museum: MuseumId, shipment: ShipmentId) {
  claim are_settled_by(old lots, lots, museum, shipment)
  claim every _, lot in lots { lot.owner != museum or is_reported(lot) }
  claim if types_are_unique(old lots) { types_are_unique(lots) }
  claim every name: Text { not has_type(lots, name) or has_type(old lots, name) }

  for _, edit lot in lots {
    invariant every key, before in old lots {
      lots.get(key) is some(after)
        and if before.owner == museum and not _rest.has(key) {
          is_settled_by(before, after, shipment)
        } else {
          after == before
        }
    }

    if lot.owner == museum { lot.settle(shipment) }
  }
}

// A museum's shipments, in the order that they were recorded.
pub fn Ledger.shipments_to(self, museum: MuseumId) -> List<ShipmentId> {
  @shipments.filter((_, shipment) => shipment.museum == museum).keys()
}

spec fn is_latest(ledger: Ledger, id: ShipmentId) -> Bool {
  shipment = ledger.shipments.get(id) else return false
  ledger.shipments.entry_list().filter(it => it.value.museum == shipment.museum).last()?.key == id
}

// Takes back a shipment that didn't go after all. An earlier one has to stay, since the lists after
// it count its beetles as returned.
pub fn Ledger.reopen(edit self, id: ShipmentId) {
  claim succeeds == is_latest(old self, id)
  claim if fails { identical(self, old self) }

  // Its list is withdrawn, and all of its beetles can be sent again. No other list's can.
  claim if succeeds {
    not @shipments.has(id) and every key, before in old @lots {
      @lots.get(key) is some(after) and is_reopened(before, after, id)
    }
  }

  claim every other, filed in old @shipments {
    other == id or identical(@shipments.get(other), some(filed))
  }

  museum = @shipments.get(id)?.museum else fail Refusal.gone
  if @shipments_to(museum).last() != id { fail Refusal.later_shipment }
  @shipments.retain((other, _) => other != id)
  for _, edit lot in @lots {
    invariant every key, before in old @lots {
      @lots.get(key) is some(after)
        and if _rest.has(key) { after == before } else { is_reopened(before, after, id) }
    }

    lot.reopen(id)
  }

  prove every key, lot in @lots {
    every it in lot.retractions {
      it.reported_by != id
        and (old @lots)[key].retractions.any(was => was.reported_by == it.reported_by)
    }
  }
}
