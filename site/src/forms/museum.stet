// Adds a museum, or corrects the one with `id`.
import unicode { trim }
import ../parts/forms { FormDialog }
import ../rules/ids { MuseumId }
import ../rules/paperwork { Museum }
import ../store

pub view MuseumDialog(
  id: MuseumId? = none,
  museum: Museum = Museum { code: "", name: "" },
  on.close,
) {
  // `museum` follows other tabs' changes, and this doesn't.
  var shown = museum
  var draft = museum
  var problem = ""

  fn save() {
    entered = Museum {
      ..@draft,
      code: trim(@draft.code),
      name: trim(@draft.name),
      curator: trim(@draft.curator),
      address: trim(@draft.address),
    }

    if entered.name.is_empty() or entered.code.is_empty() {
      @problem = "A museum needs a name and a short code."
      return
    }

    {
      match id {
        some(known) => store.correct_museum(known, @shown, entered)
        none => store.add_museum(entered)
      }
    } catch refusal {
      @problem = refusal.explanation()
      return
    }

    on.close()
  }

  <FormDialog
    title={if id is none { "Add a museum" } else { "Edit the museum" }}
    problem={edit @problem}
    on.accept={save()}
    on.close={on.close()}
  >
    <label>"Name" <input autofocus value={edit @draft.name}/></label>
    <label>"Short code" <input placeholder="Such as NHMUK" value={edit @draft.code}/></label>
    <label>"Curator" <input placeholder="Optional" value={edit @draft.curator}/></label>
    <label>
      "Address" <textarea rows="3" placeholder="Optional" value={edit @draft.address}></textarea>
    </label>
  </FormDialog>
}
