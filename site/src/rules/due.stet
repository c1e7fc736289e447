// What is still owed to the museums, and when.
import time { Date }
import ./ids { LoanId }
import ./ledger { Ledger }

pub const soon_days = 30

pub type Urgency = overdue(days: Int) | today | soon(days: Int) | later(days: Int)

pub fn urgency(due: Date, today: Date) -> Urgency {
  claim match result {
    :overdue(days) => due < today and days == time.days_between(due, today)
    :today => due == today
    :soon(days) => today < due and days == time.days_between(today, due) and days <= 30
    :later(days) => today < due and days == time.days_between(today, due) and days > 30
  }

  days = time.days_between(today, due)
  if days < 0 { return :overdue(-days) }
  if days == 0 { return :today }
  if days <= soon_days { :soon(days) } else { :later(days) }
}

// The loans that have beetles on the desk, packed and not yet sent, or kept and not yet reported.
// The most pressing is first.
pub fn open_loans(ledger: Ledger) -> List<LoanId> {
  // No beetle is forgotten until a sent list has told its museum what became of it.
  claim every _, lot in ledger.lots {
    every it in lot.specimens { it.settled_by is not none or result.has(lot.loan) }
  }

  // No loan is listed twice, or once nothing of it is owed.
  claim every id in result {
    result.count(it => it == id) == 1
      and any _, lot in ledger.lots { lot.loan == id and lot.is_open() }
  }

  claim every i in 1..result.size {
    ledger.loans[result[i - 1]].terms.due <= ledger.loans[result[i]].terms.due
  }

  open =
    ledger.loans.keys().filter(id => ledger.lots.any((_, lot) => lot.loan == id and lot.is_open()))
  prove every id in open { open.count(it => it == id) == 1 }
  open.sorted_by(id => ledger.loans[id].terms.due)
}
