// Records that a parcel has gone.
import router
import time { Date }
import unicode
import ../calendar
import ../parts/forms { FormDialog }
import ../parts/sheet { contents }
import ../rules/ids { MuseumId }
import ../rules/packing { PackingList }
import ../store

pub view SendDialog(id: MuseumId, list: PackingList, on.close) {
  var day: Date? = calendar.today
  var tracking = ""
  var problem = ""

  fn send() {
    sent_on = @day else return
    shipment = store.send(id, list, sent_on, unicode.trim(@tracking)) catch refusal {
      @problem = refusal.explanation()
      return
    }

    router.push("/shipments/{Int(shipment)}")
  }

  <FormDialog
    title="Sent to {list.museum.name}"
    accept="Record shipment"
    problem={edit @problem}
    on.accept={send()}
    on.close={on.close()}
  >
    <p class="summary">
      "{contents(list)}"
      if list.newly_kept() > 0 { ", and word of {list.newly_kept()} that you're keeping" }
      ". A copy of this list is filed, and its beetles can't be changed unless you reopen it."
    </p>
    <label>"Date sent" <input type="date" required value={edit @day}/></label>
    <label>
      "Tracking number" <input autofocus placeholder="Optional" value={edit @tracking}/>
    </label>
  </FormDialog>
}
