// The numbers that the lots have now. A filed list keeps those that they had.
part of ledger

// Each lot's number on its loan's paperwork.
pub fn Ledger.lot_numbers(self) -> Map<LotId, Int> {
  number_lots(@lots.map((id, lot) => (id, lot.loan)), loan => @loans[loan].struck)
}

fn Ledger.number_of(self, id: LotId) -> Int { @lot_numbers()[id] }

pub fn Ledger.lot_titles(self) -> Map<LotId, Text> {
  numbers = @lot_numbers()
  Map.of(numbers.keys(), id => (id, lot_title(@loans[@lots[id].loan].terms.number, numbers[id])))
}
