// Takes some beetles that were reported as kept back to the desk.
import ../parts/forms { FormDialog }
import ../parts/labels { Determination }
import ../rules/ids { LotId }
import ../rules/lot { Count, Lot }
import ../rules/specimen { Specimen }
import ../store

pub view PutBackDialog(id: LotId, lot: Lot, from: Specimen, on.close) {
  var count: Int? = lot.count(from)
  var problem = ""

  live available = lot.count(from)

  fn put_back() {
    how_many = Count.of(@count else 0) else {
      @problem = "Say how many to put back, from 1 to {@available}."
      return
    }

    store.put_back(id, from, how_many) catch refusal {
      @problem = refusal.explanation()
      return
    }

    on.close()
  }

  <FormDialog
    title="Put back on the desk"
    accept="Put back"
    problem={edit @problem}
    on.accept={put_back()}
    on.close={on.close()}
  >
    <p>
      "The museum has been told that you're keeping {@available} " <Determination specimen={from}/>
      ". Any that you put back are owed again, and its next list says that they're no longer kept."
    </p>
    <label>"How many" <input autofocus inputmode="numeric" value={edit @count}/></label>
  </FormDialog>
}
