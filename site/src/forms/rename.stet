// Changes a name in every lot at once, as when a working name gives way to the published one.
import widgets/toasts
import ../parts/forms { FormDialog, NameField }
import ../rules/names
import ../store

pub view RenameDialog(on.close) {
  var from: Text? = none
  var to = ""
  var problem = ""

  live choices = store.ledger.names()

  fn rename() {
    old_name = copy (@from else "")
    new_name = names.tidy(@to)
    if old_name.is_empty() or new_name.is_empty() {
      @problem = "Choose a name, and say what it's to become."
      return
    }

    count = store.ledger.count_named(old_name)
    store.rename(old_name, new_name) catch refusal {
      @problem = refusal.explanation()
      return
    }

    toasts.show("{count.with_noun("beetle is", "beetles are")} now {new_name}.", kind: :success)
    on.close()
  }

  <FormDialog
    title="Rename everywhere"
    accept="Rename"
    problem={edit @problem}
    on.accept={rename()}
    on.close={on.close()}
  >
    <p>
      "Each beetle stays in its own lot, with its own museum. Those that have been sent are renamed too, though their filed lists keep the old name."
    </p>
    <label>
      "Present name"
      <select autofocus value={edit @from}>
        <option value="">"Choose a name"</option>
        for name in @choices { <option value={name}>{name}</option> }
      </select>
    </label>
    <NameField label="New name" name={edit @to}/>
  </FormDialog>
}
