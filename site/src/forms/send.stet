// Records that a parcel has gone.
import router
import time { Date }
import unicode
import ../calendar
import ../parts/forms { FormDialog }
import ../parts/sheet { contents }
import ../rules/ids { MuseumId }
import ../rules/packing { PackingList, packing_list }
import ../store

pub view SendDialog(id: MuseumId, list: PackingList, on.close) {
  // `list` follows other tabs' changes. This only does once she's been warned of them.
  var shown = list
  var day: Date? = calendar.today
  var tracking = ""
  var problem = ""

  fn send() {
    sent_on = @day else return
    shipment = store.send(id, @shown, sent_on, unicode.trim(@tracking)) catch refusal {
      if refusal == :list_has_changed { @shown = packing_list(store.ledger, id) }
      @problem = refusal.explanation()
      return
    }

    router.push("/shipments/{Int(shipment)}")
  }

  <FormDialog
    title="Sent to {@shown.museum.name}"
    accept="Record shipment"
    problem={edit @problem}
    on.accept={send()}
    on.close={on.close()}
  >
    <p class="summary">
      "{contents(@shown)}"
      if @shown.newly_kept() > 0 { ", and word of {@shown.newly_kept()} that you're keeping" }
      ". A copy of this list is filed, and doesn't change unless you reopen the parcel."
    </p>
    <label>"Date sent" <input type="date" required value={edit @day}/></label>
    <label>
      "Tracking number" <input autofocus placeholder="Optional" value={edit @tracking}/>
    </label>
  </FormDialog>
}
