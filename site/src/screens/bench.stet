// One lot, laid out in trays, where its beetles are named and their fates are chosen.
import icons { Icon }
import locale
import ../app { Layout }
import ../forms/divide { DivideDialog }
import ../forms/put_back { PutBackDialog }
import ../parts/beetles { Picker }
import ../parts/forms { explain }
import ../parts/labels { Balance, Determination, DueDate, Missing, Name }
import ../parts/shapes { Shape, shape_for }
import ../rules/ids { LotId }
import ../rules/lot { Count, Lot }
import ../rules/specimen { Fate, Specimen, lines_of }
import ../store

data Pick { specimen: Specimen, count: Int }

view Bench(number: Int) at "/lots/{number}" in Layout {
  var pick: Pick? = none

  id = LotId(number)

  if store.ledger.lots.get(id) is some(lot) {
    <Heading number={store.ledger.lot_numbers()[id]} lot={lot}/>
    <Balance lots={[lot]}/>
    <p class="muted hint screen-only">
      "Click a beetle to pick as far as that one, and then name them or send them on."
    </p>
    <div class="fates">
      for fate in Fate.all {
        <Drawer id={id} lot={lot} fate={fate} on.pick={@pick = value}/>
      }
    </div>
    <Settled id={id} lot={lot}/>
    if @pick is some(pick) {
      <DivideDialog
        id={id}
        lot={lot}
        from={pick.specimen}
        picked={pick.count}
        on.close={@pick = none}
      />
    }
  } else {
    <Missing thing="lot"/>
  }
}

view Heading(number: Int, lot: Lot) {
  terms = store.ledger.loans.get(lot.loan)?.terms else return
  owner = store.ledger.museums.get(lot.owner) else return

  <title>"{lot.entry.label}, {owner.code} · Beetle Loans"</title>
  <header>
    <hgroup>
      <h1><Name name={lot.entry.label}/> " " <small>{lot.entry.details}</small></h1>
      <p class="owner">
        <span class="lot-number">"Lot {number}"</span>
        " "
        <span>
          "Property of {owner.name}, on " <a href="/loans/{Int(lot.loan)}">"loan {terms.number}"</a>
        </span>
      </p>
    </hgroup>
    if lot.is_open() { <DueDate day={terms.due}/> }
  </header>
}

table empty_note(fate: Fate) -> Str {
  :held     => "Nothing from this lot is left on the desk."
  :returned => "Beetles that you return go on this museum's packing list."
  :kept     => "Keep only what the museum has said that you may."
}

view Drawer(id: LotId, lot: Lot, fate: Fate, on.pick: Pick) {
  live lines = lot.trays(fate)
  live permission = store.ledger.loans.get(lot.loan)?.terms.permission else ""

  <section class="fate fate-{fate.name}" tabindex="-1">
    <h2>{fate.label} " " <small>"{@lines.sum(line => line.count)}"</small></h2>
    <div class="drawer">
      for line in @lines key line.item {
        <Tray
          id={id}
          specimen={line.item}
          count={line.count}
          shape={shape_for(lot.entry.label)}
          on.pick={on.pick(Pick { specimen: line.item, count: value })}
        />
      }
      if @lines.is_empty() { <p class="vacant">{empty_note(fate)}</p> }
    </div>
    if fate == :held and @lines.size > 1 {
      <p>
        <button
          class="link"
          on.click={store.return_all_held(id) catch refusal { explain(refusal) }}
        >
          "Return all of these"
        </button>
      </p>
    }
    if fate == :returned and not @lines.is_empty() {
      <p><a href="/packing?museum={Int(lot.owner)}">"See the packing list"</a></p>
    }
    if fate == :kept and not @permission.is_empty() {
      <p class="muted permission">"Permission: {@permission}"</p>
    }
  </section>
}

view Tray(id: LotId, specimen: Specimen, count: Int, shape: Shape, on.pick: Int) {
  live title = "{count} {specimen.description()}"

  fn move_to(fate: Fate) {
    all = Count.of(count) else panic("a tray has part of a lot")
    store.assign(id, specimen, all, Specimen { ..specimen, fate }) catch refusal {
      explain(refusal)
    }
  }

  <article class="tray">
    <h3><b>"{count}"</b> " " <Determination specimen={specimen}/></h3>
    <Picker specimen={specimen} shape={shape} count={count} on.pick={on.pick(value)}/>
    <div class="row">
      <button class="small" aria-label="Name or divide {@title}" on.click={on.pick(count)}>
        <Icon name={icons.tag}/>
        if count > 1 { "Name or divide" } else { "Name" }
      </button>
      if specimen.fate != :held {
        <button class="small ghost" aria-label="Put back {@title}" on.click={move_to(:held)}>
          <Icon name={icons.corner_up_left}/>"Put back"
        </button>
      } else {
        <button class="small ghost" aria-label="Return {@title}" on.click={move_to(:returned)}>
          <Icon name={icons.package}/>"Return"
        </button>
        if not specimen.status.is_primary {
          <button class="small ghost" aria-label="Keep {@title}" on.click={move_to(:kept)}>
            <Icon name={icons.bookmark}/>"Keep"
          </button>
        }
      }
    </div>
  </article>
}

view Settled(id: LotId, lot: Lot) {
  var putting_back: Specimen? = none

  lines = lines_of(lot.specimens.filter(it => it.is_settled()))

  if not lines.is_empty() {
    <section class="settled">
      <h2>"Already settled"</h2>
      <ul class="list">
        for line in lines key line.item {
          <SettledLine
            specimen={line.item}
            count={line.count}
            on.put_back={@putting_back = line.item}
          />
        }
      </ul>
    </section>
  }
  if @putting_back is some(from) {
    <PutBackDialog id={id} lot={lot} from={from} on.close={@putting_back = none}/>
  }
}

view SettledLine(specimen: Specimen, count: Int, on.put_back) {
  shipment = specimen.settled_by else return
  sent_on = locale.date(store.ledger.shipments.get(shipment)?.sent_on else return)
  outcome = if specimen.fate == :kept { "Reported as kept" } else { "Sent back" }

  <li>
    <span>
      <b>"{count}"</b> " " <Determination specimen={specimen}/>
      if specimen.listed_as is some(name) {
        " " <span class="muted">"(listed as " <Name name={name}/> ")"</span>
      }
    </span>
    " "
    if specimen.fate == :kept {
      <button
        class="small ghost screen-only"
        aria-label="Put back {count} {specimen.description()}, reported as kept {sent_on}"
        on.click={on.put_back()}
      >
        <Icon name={icons.corner_up_left}/>"Put back"
      </button>
      " "
    }
    <a href="/shipments/{Int(shipment)}">"{outcome} {sent_on}"</a>
  </li>
}
