// Adds, corrects and deletes loans.
part of ledger

pub fn Ledger.add_loan(edit self, museum: MuseumId, terms: Terms) -> LoanId {
  claim if succeeds {
    @loans.get(result) == Loan { museum, terms } and not (old @loans).has(result)
  }

  if not @museums.has(museum) { fail Refusal.gone }
  @check_number(museum, terms.number, apart_from: none)
  id = LoanId(@next_id)
  @next_id += 1
  @loans[id] = Loan { museum, terms }
  id
}

pub fn Ledger.correct_loan(edit self, id: LoanId, shown: Terms, terms: Terms) {
  claim if succeeds { (old @loans).get(id)?.terms == shown }
  claim every other, loan in old @loans {
    @loans.get(other) == if succeeds and other == id { Loan { ..loan, terms } } else { loan }
  }

  museum = @loans.get(id)?.museum else fail Refusal.gone
  if @loans[id].terms != shown { fail Refusal.has_changed }
  @check_number(museum, terms.number, apart_from: id)
  @loans[id].terms = terms
}

fn Ledger.check_number(self, museum: MuseumId, number: Str, apart_from: LoanId?) {
  for id, loan in @loans {
    if id == apart_from or loan.museum != museum { continue }
    if unicode.equals_no_case(loan.terms.number, number) { fail Refusal.number_is_taken(number) }
  }
}

// Its lots go with it.
pub fn Ledger.remove_loan(edit self, id: LoanId, shown: Loan, shown_lots: Map<LotId, Lot>) {
  spec is_as_shown = (old @loans).get(id) == shown and old @lots_of(id) == shown_lots
  claim succeeds
    == (is_as_shown and every _, lot in old @lots { lot.loan != id or not lot.has_shipped() })
  claim if fails { identical(self, old self) }

  // No loan or lot is lost unless she was asked about it, just as it is.
  claim every key, loan in old @loans { @loans.has(key) or (key == id and loan == shown) }
  claim every key, lot in old @lots { @lots.has(key) or shown_lots.get(key) == lot }
  claim every key, lot in old @lots { @lots.has(key) == (fails or lot.loan != id) }
  claim every other, loan in old @loans {
    @loans.get(other) == if succeeds and other == id { none } else { loan }
  }

  if @loans.get(id) != shown or @lots_of(id) != shown_lots { fail Refusal.not_deleted }
  if @lots.any((_, lot) => lot.loan == id and lot.has_shipped()) { fail Refusal.has_shipped }

  // No filed row counts on its lots, so each still agrees with the lots once they're gone.
  prove every _, lot in @lots {
    every by: ShipmentId {
      lot.loan != id
        or (lot.count_settled(by, :returned) == 0 and lot.count_settled(by, :kept) == 0)
    }
  }

  @lots.retain((_, lot) => lot.loan != id)
  @loans.retain((other, _) => other != id)
}
