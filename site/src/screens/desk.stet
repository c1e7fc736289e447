// What remains on the desk, loan by loan, and when it's due.
import icons { Icon }
import text_search
import ../app { Layout }
import ../forms/backup
import ../forms/worksheet { WorksheetDialog, download_worksheet }
import ../parts/beetles { Beetle, Undrawn, share_of_drawings }
import ../parts/labels { Balance, Determination, DueDate, Name }
import ../parts/shapes { shape_for }
import ../rules/due
import ../rules/ids { LoanId, LotId }
import ../rules/ledger { Ledger }
import ../rules/lot { Lot }
import ../rules/names
import ../rules/specimen { lines_of }
import ../store

view Desk(edit search: Text = "") at "/" in Layout {
  var is_pasting = false

  <title>"Desk · Beetle Loans"</title>
  if store.everything.is_example { <Welcome/> }
  <header>
    <hgroup>
      <h1>"On your desk"</h1>
      <p class="screen-only">
        "Open a lot to name its beetles, and to choose which go back and which you keep."
      </p>
    </hgroup>
    <div class="row screen-only">
      <input
        type="search"
        aria-label="Find a lot"
        placeholder="Find a name, place or museum"
        value={edit @search}
      />
      <button on.click={download_worksheet()}>
        <Icon name={icons.download}/>"Download worksheet"
      </button>
      <button on.click={@is_pasting = true}>
        <Icon name={icons.clipboard_paste}/>"Paste worksheet"
      </button>
      <button class="wide-only" on.click={Window.print()}>
        <Icon name={icons.printer}/>"Print"
      </button>
    </div>
  </header>
  if @is_pasting { <WorksheetDialog on.close={@is_pasting = false}/> }
  if store.ledger.lots.is_empty() {
    <div class="empty">
      <p>"There are no beetles here yet."</p>
      <a class="button primary" href="/loans">"Enter your loans"</a>
    </div>
  } else {
    <Balance lots={store.ledger.lots.values()}/>
    <Drawers search={@search.trim()}/>
  }
}

view Drawers(search: Str) {
  live open_loans = due.open_loans(store.ledger)
  live numbers = store.ledger.lot_numbers()
  live found =
    store.ledger.lots.filter((_, lot) => lot.is_open() and matches(store.ledger, lot, search))

  if not search.is_empty() and not @found.is_empty() {
    <p class="muted">"Only the lots that match “{search}”:"</p>
  }
  for id in @open_loans {
    lots = @found.filter((_, lot) => lot.loan == id)
    if not lots.is_empty() {
      <Drawer id={id} lots={lots} numbers={@numbers} drawn={share_of_drawings(@found.size)}/>
    }
  }
  if @open_loans.is_empty() {
    <p class="empty">"Your desk is clear. Nothing is owed to any museum."</p>
  } else if @found.is_empty() {
    <p class="empty">"No lot on your desk matches “{search}”."</p>
  }
}

fn matches(ledger: Ledger, lot: Lot, search: Str) -> Bool {
  if search.is_empty() { return true }
  owner = ledger.museums[lot.owner]
  paperwork = [
    lot.entry.label,
    lot.entry.details,
    owner.name,
    owner.code,
    ledger.loans[lot.loan].terms.number,
  ]
  descriptions = lines_of(lot.specimens).map(line => line.item.description())
  paperwork.any(text => text_search.contains(text, search))
    or descriptions.any(text => text_search.contains(text, search))
}

view Welcome() {
  <aside class="welcome screen-only">
    <p>
      <b>"Borrowed beetles, sorted and sent home. "</b>
      "These loans are made up, so try anything."
    </p>
    <button class="small" on.click={backup.start_afresh()}>"Start with my own loans"</button>
  </aside>
}

view Drawer(id: LoanId, lots: Map<LotId, Lot>, numbers: Map<LotId, Int>, drawn: Int) {
  loan = store.ledger.loans.get(id) else return

  <section class="loan">
    <header>
      <h2>
        {store.ledger.museums[loan.museum].name} " " <small>"Loan {loan.terms.number}"</small>
      </h2>
      <DueDate day={loan.terms.due}/>
    </header>
    <div class="drawer">
      for lot_id, lot in lots key lot_id {
        <LotTray id={lot_id} number={numbers[lot_id]} lot={lot} drawn={drawn}/>
      }
    </div>
  </section>
}

view LotTray(id: LotId, number: Int, lot: Lot, drawn: Int) {
  live held = lines_of(lot.specimens.filter(it => it.fate == :held))
  live tally = lot.tally()
  live newly_kept = lot.specimens.count(it => it.is_newly_kept())

  <article class="tray lot">
    <header>
      <h3><a href="/lots/{Int(id)}"><Name name={lot.entry.label}/></a></h3>
      <span class="left">"{@tally.held} of {lot.entry.borrowed}"</span>
      <small class="muted">
        <span class="lot-number">"Lot {number}"</span> " " {lot.entry.details}
      </small>
    </header>
    <Pins lot={lot} drawn={drawn}/>
    <ul>
      for i, line in @held key i {
        <li><b>"{line.count}"</b> " " <span><Determination specimen={line.item}/></span></li>
      }
    </ul>
    if @tally.packed > 0 {
      <p class="waiting">"{@tally.packed} packed, not yet sent"</p>
    }
    if @newly_kept > 0 {
      <p class="waiting">"{@newly_kept} kept, not yet reported"</p>
    }
  </article>
}

// A beetle that has left the desk leaves the hole that its pin made.
view Pins(lot: Lot, drawn: Int) {
  live ranks = names.ranks(lot.specimens.map(it => it.name))
  live in_order = lot.specimens.sorted_by(it => (it.fate != :held, it.list_order(@ranks)))

  <div class="pins">
    for i, specimen in @in_order.first_items(drawn) key i {
      if specimen.fate == :held {
        <Beetle specimen={specimen} shape={shape_for(lot.entry.label)}/>
      } else {
        <span class="hole"></span>
      }
    }
    <Undrawn count={lot.specimens.size} drawn={drawn}/>
  </div>
}
