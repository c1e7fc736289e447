// Takes the trays out to a spreadsheet, and brings them back after showing what would change.
import widgets/dialog
import widgets/toasts
import ../calendar
import ../parts/lot_preview { LotPreview }
import ../parts/forms { Buttons, Problem }
import ../rules/worksheet/preview { Preview, preview }
import ../rules/refusal { Refusal }
import ../rules/worksheet/writing { worksheet }
import ../store

pub fn download_worksheet() {
  name = "worksheet-{calendar.today}.csv"
  Files.download(Files.from_bytes(name, "text/csv", worksheet(store.ledger)))
}

pub view WorksheetDialog(on.close) {
  var text = ""
  var refusal: Refusal? = none
  var tries = 0

  // This only follows another tab's change to its lots as she's warned of it.
  var shown = Preview {}

  fn set_text(typed: Str) {
    is_stale = @shown.changes.any((id, it) => store.ledger.lots.get(id) != it.lot)
    @refusal = if is_stale or @refusal == :preview_has_changed {
      :preview_has_changed
    } else {
      none
    }

    @text = typed
    @shown = preview(store.ledger, typed)
  }

  fn apply() {
    store.paste_worksheet(@text, @shown) catch why {
      @shown = preview(store.ledger, @text)
      @refusal = why
      @tries += 1
      Window.focus("refusal")
      return
    }

    toasts.show(
      "The worksheet changed {@shown.changes.size.with_noun("lot", "lots")}.",
      kind: :success,
    )
    on.close()
  }

  <dialog.AlertDialog
    role="dialog"
    aria-label="Paste worksheet"
    class="worksheet"
    on.close={on.close()}
  >
    <form on.submit={apply()}>
      <h2>"Paste worksheet"</h2>
      <label>
        "Rows from your spreadsheet, with their headings"
        <textarea
          autofocus
          spellcheck="false"
          wrap="off"
          value={@text}
          on.input={set_text(value)}
        ></textarea>
      </label>
      <div id="outcome" class="stack">
        if @refusal is some(why) {
          <div id="refusal" tabindex="-1"><Problem text={why.explanation()}/></div>
        }
        if not @text.is_blank() { <Outcome preview={@shown}/> }
      </div>
      <Columns is_open={@text.is_blank()}/>
      // Each try gets a new button, so the second half of a double click can't accept a warning.
      <Buttons key={@tries} accept="Apply" on.cancel={on.close()}/>
    </form>
  </dialog.AlertDialog>
}

view Outcome(preview: Preview) {
  <p role="status">
    if not preview.faults.is_empty() {
      <b class="danger">
        "{preview.faults.size.with_noun("fault", "faults")} to mend before anything is applied:"
      </b>
    } else if preview.changes.is_empty() {
      <b>"Nothing would change."</b>
    } else {
      <b>"{preview.changes.size.with_noun("lot", "lots")} would change:"</b>
    }
  </p>
  if not preview.faults.is_empty() {
    <ul class="faults">
      for i, fault in preview.faults key i { <li>{fault}</li> }
    </ul>
  }
  for id, change in preview.changes key id { <LotPreview change={change}/> }
}

view Columns(is_open: Bool) {
  <details open={is_open}>
    <summary>"What the columns mean"</summary>
    <p>
      "The first line has these eight headings, in any order. A lot's rows have to cover all of its beetles that haven't been on a sent list. Lots without rows don't change."
    </p>
    <dl>
      <dt>"Museum"</dt>
      <dd>"Its short code."</dd>
      <dt>"Lot"</dt>
      <dd>"Its loan and number, as in “E-114, lot 1”."</dd>
      <dt>"Lent as"</dt>
      <dd>"The lot's name on its paperwork."</dd>
      <dt>"Name"</dt>
      <dd>"What they are now. Blank means as lent."</dd>
      <dt>"Type status"</dt>
      <dd>
        "Holotype, Lectotype, Neotype, Paratype or blank. A primary type that you've marked keeps its name and status."
      </dd>
      <dt>"Note"</dt>
      <dd>"Such as its sex or catalog number."</dd>
      <dt>"Specimens"</dt>
      <dd>"How many, 1 or more."</dd>
      <dt>"Where"</dt>
      <dd>"On the desk, Going back or Keeping. Blank means on the desk."</dd>
    </dl>
  </details>
}
