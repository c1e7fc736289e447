// Picks some of the beetles in a tray, and says what they are and where they go.
import unicode
import widgets/dialog
import ../parts/beetles { Picker }
import ../parts/forms { Buttons, NameField, Problem }
import ../parts/labels { Determination }
import ../parts/shapes { shape_for }
import ../rules/ids { LotId }
import ../rules/lot { Count, Lot }
import ../rules/names
import ../rules/specimen { Fate, Specimen, Status }
import ../store

// A family's name is about to be replaced, so it's only shown as a placeholder.
fn name_to_edit(specimen: Specimen) -> Text {
  if names.is_unidentified(specimen.name) { "" } else { specimen.name }
}

pub view DivideDialog(id: LotId, lot: Lot, from: Specimen, picked: Int, on.close) {
  var count: Int? = picked
  var name = name_to_edit(from)
  var status = from.status
  var note = from.note
  var fate = from.fate
  var problem = ""

  live available = lot.count(from)
  live spelled = names.tidy_if_changed(@name, name_to_edit(from))
  live to = Specimen {
    name: if @spelled.is_empty() { from.name } else { @spelled },
    status: @status,
    note: unicode.trim(@note),
    fate: @fate,
  }

  fn suit_the_status() {
    if not @status.is_primary { return }
    @count = 1
    if @fate == :kept { @fate = :held }
  }

  fn apply() {
    how_many = Count.of(@count else 0) else {
      @problem = "Say how many to pick, from 1 to {@available}."
      return
    }

    store.assign(id, from, how_many, @to) catch refusal {
      @problem = refusal.explanation()
      return
    }

    on.close()
  }

  <dialog.AlertDialog role="dialog" aria-label="Name or divide" on.close={on.close()}>
    <form novalidate on.submit={apply()} on.input={@problem = ""}>
      <h2>"Pick from {@available} " <Determination specimen={from}/></h2>
      <div class="tray">
        <Picker
          specimen={from}
          shape={shape_for(lot.entry.label)}
          count={@available}
          picked={@count else 0}
          picked_as={@to}
          on.pick={@count = value}
        />
      </div>
      <div class="pair">
        <label>
          "How many" <input type="number" min="1" max={@available} value={edit @count}/>
        </label>
        <NameField label="Name" name={edit @name} placeholder={from.name} autofocus/>
        <label>
          "Type status"
          <select value={edit @status} on.change={suit_the_status()}>
            for choice in Status.all { <option value={choice.name}>{choice.label}</option> }
          </select>
        </label>
        <label>
          "Note" <input value={edit @note} placeholder="Such as its sex or catalog number"/>
        </label>
      </div>
      <FateChoice fate={edit @fate} status={@status}/>
      <Problem text={@problem}/>
      <Buttons accept="Apply" on.cancel={on.close()}/>
    </form>
  </dialog.AlertDialog>
}

view FateChoice(edit fate: Fate, status: Status) {
  <fieldset>
    <legend>"Where they go"</legend>
    <div class="row">
      for choice in Fate.all {
        <label>
          <input
            type="radio"
            name="fate"
            checked={@fate == choice}
            disabled={choice == :kept and status.is_primary}
            on.change={@fate = choice}
          />
          {choice.label}
        </label>
      }
    </div>
    if status.is_primary {
      <small class="muted">
        "A {status.name} is the unique reference for its species. It's listed by itself, and can't be kept."
      </small>
    }
  </fieldset>
}
