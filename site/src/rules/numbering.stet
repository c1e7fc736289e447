// A lot's number isn't saved. It's worked out here, from the lot's place among those of its loan.
import ./ids { LoanId, LotId }

// A loan's lots are numbered in order from 1, passing over the numbers that have been struck.
pub fn number_lots(
  lots: [(LotId, LoanId)],
  struck_from: pure fn(LoanId) -> List<Int>,
) -> Map<LotId, Int> {
  var numbers = Map<LotId, Int>(), places = Map<LoanId, Int>()
  for (lot, loan) in lots {
    places.get_or_insert(loan, 0) += 1
    var number = places[loan]
    for gone in struck_from(loan).sorted() {
      if gone <= number { number += 1 }
    }

    numbers[lot] = number
  }

  numbers
}

// Where a lot is on its museum's paperwork, as in "E-114, lot 2".
pub fn lot_title(loan_number: Str, number: Int) -> Text { "{loan_number}, lot {number}" }
