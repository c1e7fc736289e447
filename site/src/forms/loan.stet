// Adds a loan from a museum, or corrects the terms of the one with `id`.
import time { Date }
import unicode { trim }
import ../parts/forms { FormDialog }
import ../rules/ids { LoanId, MuseumId }
import ../rules/paperwork { Terms }
import ../store

pub view LoanDialog(
  museum: MuseumId,
  id: LoanId? = none,
  terms: Terms? = none,
  on.saved: LoanId,
  on.close,
) {
  // `terms` follows other tabs' changes, and this doesn't.
  var shown = terms
  var number = terms?.number else ""
  var due: Date? = terms?.due
  var permission = terms?.permission else ""
  var problem = ""

  fn add_or_correct(entered: Terms) -> LoanId {
    known = id else return store.add_loan(museum, entered)
    store.correct_loan(known, @shown else panic("a loan with an id has terms"), entered)
    known
  }

  fn save() {
    if trim(@number).is_empty() or @due is none {
      @problem = "A loan needs a number and a due date."
      return
    }

    entered = Terms { number: trim(@number), due: @due else return, permission: trim(@permission) }
    saved = add_or_correct(entered) catch refusal {
      @problem = refusal.explanation()
      return
    }

    on.saved(saved)
  }

  <FormDialog
    title={if id is none { "Add a loan" } else { "Edit the loan" }}
    problem={edit @problem}
    on.accept={save()}
    on.close={on.close()}
  >
    <p class="muted">
      "From {store.ledger.museums.get(museum)?.name else "a museum that's been deleted"}"
    </p>
    <label>"Loan number" <input autofocus value={edit @number}/></label>
    <label>"Due back" <input type="date" value={edit @due}/></label>
    <label>
      "Permission to keep"
      <textarea
        rows="2"
        placeholder="What you may keep, and who said so"
        value={edit @permission}
      ></textarea>
    </label>
  </FormDialog>
}
