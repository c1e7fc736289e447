// Adds, corrects and deletes lots.
part of ledger

// A loan's lots, in the order of its paperwork.
pub fn Ledger.lots_of(self, loan: LoanId) -> Map<LotId, Lot> {
  claim every id, lot in @lots {
    result.get(id) == if lot.loan == loan { some(lot) } else { none }
  }

  @lots.filter((_, lot) => lot.loan == loan)
}

pub fn Ledger.add_lot(edit self, loan: LoanId, entry: Entry) -> LotId {
  claim succeeds == (old @loans).has(loan)
  claim if fails {
    identical(self, old self)
  } else {
    @lots.keys() == (old @lots).keys() + [result]
      and @lots[result].loan == loan
      and @lots[result].entry == entry
      and every it in @lots[result].specimens { it == Specimen { name: entry.label } }
  }

  owner = @loans.get(loan)?.museum else fail Refusal.gone
  id = LotId(@next_id)
  @next_id += 1
  @lots[id] = Lot(owner, loan, entry)
  id
}

pub fn Ledger.correct_lot(edit self, id: LotId, shown: Entry, entry: Entry) {
  spec untouched = Specimen { name: shown.label }
  claim succeeds
    == ((old @lots).get(id) is some(lot)
      and lot.entry == shown
      and lot.specimens.filter(it => it != untouched).size <= entry.borrowed)
  claim if fails {
    identical(self, old self)
  } else {
    is_corrected((old @lots)[id], @lots[id], entry)
  }

  claim every other, lot in old @lots { other == id or @lots.get(other) == lot }

  if not @lots.has(id) { fail Refusal.gone }
  if @lots[id].entry != shown { fail Refusal.has_changed }
  @lots[id].correct(entry)
}

pub fn Ledger.remove_lot(edit self, id: LotId, shown: Lot) {
  claim succeeds == ((old @lots).get(id) == shown and not shown.has_shipped())
  claim if fails { identical(self, old self) }

  // No lot is lost unless she was asked about it, just as it is.
  claim every key, lot in old @lots { @lots.has(key) or (key == id and lot == shown) }
  claim every other, _ in old @lots { @lots.has(other) == (fails or other != id) }

  // Its number is struck just if a sent list has shown it, and no loan changes in any other way.
  claim every key, loan in old @loans {
    if succeeds and (old @lots).get(id)?.loan == key and old @is_on_a_filed_list(id) {
      @loans.get(key) is some(after)
        and (after.museum, after.terms) == (loan.museum, loan.terms)
        and after.struck == loan.struck + [old @number_of(id)]
    } else {
      @loans.get(key) == loan
    }
  }

  if @lots.get(id) != shown { fail Refusal.not_deleted }
  if @lots[id].has_shipped() { fail Refusal.has_shipped }

  // No filed row counts on this lot, so each still agrees with the lots once it's gone.
  prove every by: ShipmentId {
    @lots[id].count_settled(by, :returned) == 0 and @lots[id].count_settled(by, :kept) == 0
  }

  if @is_on_a_filed_list(id) { @loans[shown.loan].struck.push(@number_of(id)) }
  @lots.retain((other, _) => other != id)
}

fn Ledger.is_on_a_filed_list(self, id: LotId) -> Bool {
  @shipments.any((_, shipment) => shipment.list.accounts.any(row => row.lot == id))
}
