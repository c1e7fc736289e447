// Each museum's packing list, as it stands.
import icons { Icon }
import locale
import widgets/tabs
import ../app { Layout }
import ../calendar
import ../forms/send { SendDialog }
import ../parts/forms { explain }
import ../parts/parcel { Copies, Parcel, Shipments }
import ../parts/sheet { Sheet }
import ../rules/boxes { BoxSize }
import ../rules/ids { MuseumId }
import ../rules/packing { PackingList, packing_list }
import ../store

view Packing(edit museum: Int = 0) at "/packing" in Layout {
  live museums = store.ledger.museums.keys()
  live chosen = if @museums.has(MuseumId(@museum)) { MuseumId(@museum) } else { @museums.first() }

  <title>"Packing lists · Beetle Loans"</title>
  <header class="screen-only">
    <hgroup>
      <h1>"Packing lists"</h1>
      <p>
        "Whatever you mark as going back is boxed and listed here, under the museum that owns it."
      </p>
    </hgroup>
  </header>
  if @chosen is some(id) {
    <tabs.Tabs
      id="museums"
      class="screen-only"
      aria-label="Museums"
      items={@museums}
      selected={id}
      on.select={@museum = Int(value)}
    >
      view label(each) { <TabLabel id={each}/> }
    </tabs.Tabs>
    <tabs.Panel id="museums"><NextList key={id} id={id}/></tabs.Panel>
  } else {
    <p class="empty">"There are no museums to send anything to yet."</p>
  }
}

view TabLabel(id: MuseumId) {
  museum = store.ledger.museums.get(id) else return
  packed = store.ledger.lots.values().filter(lot => lot.owner == id).sum(lot => lot.tally().packed)

  {museum.name}
  if packed > 0 { " " <span class="badge success">"{packed}"</span> }
}

view NextList(id: MuseumId) {
  if not store.ledger.museums.has(id) { return }

  list = packing_list(store.ledger, id)

  <Parcel>
    if list.is_empty() {
      <div class="empty">
        <Icon name={icons.package_open}/>
        <p>"Nothing is packed for {list.museum.name}."</p>
        <a href="/">"Pick from the lots on your desk"</a>
      </div>
    } else {
      <Sheet
        list={list}
        dated="Prepared {locale.date(calendar.today)}"
        is_short={parcel.is_short_form}
      />
    }
    view controls() {
      if not list.is_empty() { <Controls id={id} list={list}/> }
      <Shipments museum={id}/>
    }
  </Parcel>
}

view Controls(id: MuseumId, list: PackingList) {
  var is_sending = false

  fn set_box_size(size: BoxSize) {
    store.set_box_size(id, size) catch refusal { explain(refusal) }
  }

  fn set_borrower(borrower: Str) {
    store.set_borrower(borrower) catch refusal { explain(refusal) }
  }

  <Copies list={list}/>
  <button on.click={@is_sending = true}><Icon name={icons.send}/>"Mark as sent"</button>
  if @is_sending {
    <SendDialog id={id} list={list} on.close={@is_sending = false}/>
  }
  <label>
    "Beetles to a box"
    <input type="number" min="1" value={list.museum.box_size} on.change={set_box_size(value)}/>
  </label>
  <label>
    "Your name and address"
    <textarea rows="3" value={list.borrower} on.input={set_borrower(value)}></textarea>
  </label>
}
