// One loan's paperwork, and what has become of each lot on it.
import icons { Icon }
import router
import ../app { Layout }
import ../forms/loan { LoanDialog }
import ../forms/entry { NewLotForm }
import ../forms/invoice { InvoiceDialog }
import ../parts/deleting { agrees_to_delete }
import ../parts/forms { explain }
import ../parts/labels { Balance, LoanState, Missing }
import ../parts/lot_table { LotTable }
import ../rules/ids { LoanId, LotId }
import ../rules/lot { Lot }
import ../rules/paperwork { Loan }
import ../store

view LoanScreen(number: Int) at "/loans/{number}" in Layout {
  id = LoanId(number)

  if store.ledger.loans.get(id) is some(loan) {
    lots = store.ledger.lots_of(id)
    <Heading id={id} loan={loan}/>
    if not lots.is_empty() { <Balance lots={lots.values()}/> }
    <LotTable lots={lots} numbers={store.ledger.lot_numbers()}/>
    <NewLotForm loan={id}/>
  } else {
    <Missing thing="loan"/>
  }
}

action delete_loan(id: LoanId, loan: Loan, lots: Map<LotId, Lot>) {
  skip if running

  detail = "Its lots go with it, and so do the names that you've given their beetles."
  if not await agrees_to_delete(:loan(id), "Delete loan {loan.terms.number}?", detail) { return }
  store.remove_loan(id, loan, lots) catch refusal { return explain(refusal) }
  router.replace("/loans")
}

view Heading(id: LoanId, loan: Loan) {
  var is_editing = false
  var is_pasting = false

  museum = store.ledger.museums.get(loan.museum) else return
  lots = store.ledger.lots_of(id).values()

  <title>"Loan {loan.terms.number} · Beetle Loans"</title>
  <header>
    <hgroup>
      <h1>"Loan {loan.terms.number}"</h1>
      <p>"From {museum.name} · " <LoanState lots={lots} due={loan.terms.due}/></p>
      if not loan.terms.permission.is_empty() {
        <p>"Permission to keep: {loan.terms.permission}"</p>
      }
    </hgroup>
    <div class="row screen-only">
      <button on.click={@is_pasting = true}>
        <Icon name={icons.clipboard_paste}/>"Paste lots"
      </button>
      <button on.click={@is_editing = true}><Icon name={icons.pencil}/>"Edit loan"</button>
      if not lots.any(lot => lot.has_shipped()) {
        <button class="ghost" on.click={delete_loan(id, loan, store.ledger.lots_of(id))}>
          <Icon name={icons.trash_2}/>"Delete loan"
        </button>
      }
    </div>
  </header>
  if @is_pasting {
    <InvoiceDialog loan={id} on.close={@is_pasting = false}/>
  }
  if @is_editing {
    <LoanDialog
      museum={loan.museum}
      id={id}
      terms={loan.terms}
      on.saved={@is_editing = false}
      on.close={@is_editing = false}
    />
  }
}
