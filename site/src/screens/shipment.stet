// The filed copy of a packing list that has been sent.
import icons { Icon }
import locale
import router
import widgets/dialog
import ../app { Layout }
import ../parts/forms { explain }
import ../parts/labels { Missing }
import ../parts/parcel { Copies, Parcel, Shipments }
import ../parts/sheet { Sheet }
import ../rules/ids { ShipmentId }
import ../rules/packing { Shipment }
import ../store

view FiledList(number: Int) at "/shipments/{number}" in Layout {
  id = ShipmentId(number)

  if store.ledger.shipments.get(id) is some(shipment) {
    <Copy id={id} shipment={shipment}/>
  } else {
    <Missing thing="shipment"/>
  }
}

action reopen(id: ShipmentId, shipment: Shipment) {
  skip if running

  tracking = if shipment.tracking.is_empty() {
    ""
  } else {
    ", and its tracking number, {shipment.tracking}"
  }

  detail = "This withdraws the list that was sent {locale.date(shipment.sent_on)}{tracking}. Its beetles go back on the packing list."
  if not await dialog.confirm(
    "Reopen this parcel?",
    detail,
    accept: "Reopen",
    is_destructive: true,
  ) {
    return
  }

  store.reopen(id, shipment) catch refusal { return explain(refusal) }
  router.replace("/packing?museum={Int(shipment.museum)}")
}

view Copy(id: ShipmentId, shipment: Shipment) {
  live sent = "Sent {locale.date(shipment.sent_on)}"

  <title>"Sent to {shipment.list.museum.code} · Beetle Loans"</title>
  <header class="screen-only">
    <hgroup>
      <h1>"Sent to {shipment.list.museum.name}"</h1>
      <p>"This is the list as it was sent. Later changes don't alter it."</p>
    </hgroup>
  </header>
  <Parcel>
    <Sheet
      list={shipment.list}
      dated={
        if shipment.tracking.is_empty() { @sent } else { "{@sent}\nTracking {shipment.tracking}" }
      }
      is_short={parcel.is_short_form}
    />
    view controls() {
      <Copies list={shipment.list}/>
      if store.ledger.shipments_to(shipment.museum).last() == id {
        <button on.click={reopen(id, shipment)}>
          <Icon name={icons.package_open}/>"Reopen this parcel"
        </button>
      }
      <Shipments museum={shipment.museum} current={id}/>
    }
  </Parcel>
}
