// What goes around a packing list on the screen.
import icons { Icon }
import locale
import ../rules/ids { MuseumId, ShipmentId }
import ../rules/packing { PackingList }
import ../rules/packing_csv { packing_csv }
import ../store
import ./sheet { contents }

// It's only a way to look at a list, so it's kept out of the store.
pub var is_short_form = false

pub view Parcel(children: view(), controls: view()) {
  <div class="parcel">
    children()
    <aside class="stack screen-only">controls()</aside>
  </div>
}

pub view Copies(list: PackingList) {
  fn download() {
    name = "packing-list-{list.museum.code}.csv"
    Files.download(Files.from_bytes(name, "text/csv", packing_csv(list)))
  }

  <button class="primary" on.click={Window.print()}><Icon name={icons.printer}/>"Print"</button>
  <label><input type="checkbox" checked={edit @is_short_form}/>"Short form"</label>
  <button on.click={download()}><Icon name={icons.download}/>"Download as CSV"</button>
}

pub view Shipments(museum: MuseumId, current: ShipmentId? = none) {
  ids = store.ledger.shipments_to(museum).reversed()

  if ids.is_empty() { return }

  <h2>"Sent so far"</h2>
  <ul class="shipments">
    for id in ids {
      shipment = store.ledger.shipments.get(id) else continue
      <li>
        <a href="/shipments/{Int(id)}" aria-current={if id == current { "page" }}>
          {locale.date(shipment.sent_on)}
        </a>
        " "
        <small class="muted">{contents(shipment.list)}</small>
      </li>
    }
  </ul>
}
