// The museums, and the loans that each has made.
import icons { Icon }
import router
import ../app { Layout }
import ../forms/loan { LoanDialog }
import ../forms/museum { MuseumDialog }
import ../parts/forms { explain }
import ../parts/labels { LoanState }
import ../rules/ids { LoanId, MuseumId }
import ../rules/paperwork { Museum }
import ../store

view Museums() at "/loans" in Layout {
  var is_adding = false

  <title>"Loans · Beetle Loans"</title>
  <header>
    <hgroup>
      <h1>"Museums and loans"</h1>
      <p>"The original paperwork, which every packing list is checked against."</p>
    </hgroup>
    <button class="primary" on.click={@is_adding = true}>
      <Icon name={icons.plus}/>"Add a museum"
    </button>
  </header>
  for id, museum in store.ledger.museums key id { <MuseumCard id={id} museum={museum}/> }
  if store.ledger.museums.is_empty() {
    <div class="empty">
      <Icon name={icons.landmark}/>
      <p>
        "Add a museum that you've borrowed from. Then add its loan, and the lots on its invoice."
      </p>
    </div>
  }
  if @is_adding { <MuseumDialog on.close={@is_adding = false}/> }
}

view MuseumCard(id: MuseumId, museum: Museum) {
  var is_editing = false
  var is_adding_loan = false

  live loans = store.ledger.loans.filter((_, loan) => loan.museum == id).keys()

  <article class="paper museum">
    <header>
      <hgroup>
        <h2>{museum.name} " " <span class="badge">{museum.code}</span></h2>
        <p>{museum.curator}</p>
      </hgroup>
      <div class="row">
        <button class="ghost small" aria-label="Edit {museum.code}" on.click={@is_editing = true}>
          <Icon name={icons.pencil}/>"Edit"
        </button>
        if @loans.is_empty() {
          <button
            class="ghost small"
            aria-label="Delete {museum.code}"
            on.click={store.remove_museum(id, museum) catch refusal { explain(refusal) }}
          >
            <Icon name={icons.trash_2}/>"Delete"
          </button>
        }
        <button
          class="small"
          aria-label="Add a loan from {museum.code}"
          on.click={@is_adding_loan = true}
        >
          <Icon name={icons.plus}/>"Add a loan"
        </button>
      </div>
    </header>
    <ul class="list">
      for loan in @loans { <LoanRow id={loan}/> }
      if @loans.is_empty() { <li class="muted">"No loans yet."</li> }
    </ul>
  </article>
  if @is_editing {
    <MuseumDialog id={id} museum={museum} on.close={@is_editing = false}/>
  }
  if @is_adding_loan {
    <LoanDialog
      museum={id}
      on.saved={router.push("/loans/{Int(value)}")}
      on.close={@is_adding_loan = false}
    />
  }
}

view LoanRow(id: LoanId) {
  loan = store.ledger.loans.get(id) else return
  lots = store.ledger.lots_of(id).values()
  borrowed = lots.sum(lot => lot.entry.borrowed)

  <li>
    <div>
      <a href="/loans/{Int(id)}">"Loan {loan.terms.number}"</a> " "
      <small>
        "{borrowed.with_noun("beetle", "beetles")} in {lots.size.with_noun("lot", "lots")}"
      </small>
    </div>
    " "
    <LoanState lots={lots} due={loan.terms.due}/>
  </li>
}
