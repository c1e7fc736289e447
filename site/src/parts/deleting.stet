// Asks whether to delete a lot or a loan.
import widgets/dialog
import ../rules/ids { LoanId, LotId }
import ../store
import ./forms { explain }

pub type Subject = lot(LotId) | loan(LoanId)

var asked_about: Subject? = none

live has_gone = match @asked_about {
  some(:lot(id)) => not store.ledger.lots.has(id)
  some(:loan(id)) => not store.ledger.loans.has(id)
  none => false
}

// Undo frees ids for use again. So what takes its place could look just the same to the ledger, and
// yet be on another loan, or from another museum.
task forget_what_has_gone {
  run while @has_gone

  @asked_about = none
}

pub fn agrees_to_delete(subject: Subject, question: Str, detail: Str) -> Bool {
  @asked_about = subject
  if not await dialog.confirm(question, detail, accept: "Delete", is_destructive: true) {
    return false
  }

  if @asked_about != subject { explain(:not_deleted) }
  @asked_about == subject
}
