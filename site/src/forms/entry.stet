// Copies a line of a museum's invoice, or corrects one.
import icons { Icon }
import unicode
import ../parts/forms { FormDialog, Problem }
import ../rules/ids { LoanId, LotId }
import ../rules/lot { Count, Entry, max_lot_size }
import ../rules/names
import ../store

const incomplete = "A lot needs a name, and a count from 1 to {max_lot_size}."

data Typed { borrowed: Int? = none, label: Text = "", details: Text = "" }

fn Typed.entry(self, saved_label: Str = "") -> Entry? {
  label = names.tidy_if_changed(@label, saved_label)
  if label.is_empty() { return none }
  Entry { label, details: unicode.trim(@details), borrowed: try Count.of(try @borrowed) }
}

// After each lot it's ready for the next, so a whole invoice can be typed without the pointer.
pub view NewLotForm(loan: LoanId) {
  var typed = Typed {}
  var problem = ""

  fn add() {
    entry = @typed.entry() else {
      @problem = incomplete
      return
    }

    store.add_lots(loan, [entry]) catch refusal {
      @problem = refusal.explanation()
      return
    }

    @typed = Typed {}
    Window.focus("new-lot")
  }

  <form class="new-lot screen-only" on.submit={add()} on.input={@problem = ""}>
    <label>"Count" <input id="new-lot" inputmode="numeric" value={edit @typed.borrowed}/></label>
    <label>"Lent as" <input placeholder="Such as Carabidae" value={edit @typed.label}/></label>
    <label>
      "Details" <input placeholder="Locality or lot number" value={edit @typed.details}/>
    </label>
    <button class="primary"><Icon name={icons.plus}/>"Add lot"</button>
    <Problem text={@problem}/>
  </form>
}

pub view LotDialog(id: LotId, entry: Entry, on.close) {
  // `entry` follows other tabs' changes, and this doesn't.
  var shown = entry
  var typed = Typed { borrowed: entry.borrowed, label: entry.label, details: entry.details }
  var problem = ""

  fn save() {
    corrected = @typed.entry(saved_label: @shown.label) else {
      @problem = incomplete
      return
    }

    store.correct_lot(id, @shown, corrected) catch refusal {
      @problem = refusal.explanation()
      return
    }

    on.close()
  }

  <FormDialog
    title="Correct the paperwork"
    problem={edit @problem}
    on.accept={save()}
    on.close={on.close()}
  >
    <p class="muted">
      "This is for a mistake in copying the invoice. To give beetles new names, open the lot."
    </p>
    <label>"Number borrowed" <input inputmode="numeric" value={edit @typed.borrowed}/></label>
    <label>"Name on the invoice" <input value={edit @typed.label}/></label>
    <label>"Details on the invoice" <input value={edit @typed.details}/></label>
  </FormDialog>
}
