// Adds a whole invoice's lots at once, after showing how they were read.
import ../parts/forms { FormDialog }
import ../parts/labels { Name }
import ../rules/ids { LoanId }
import ../rules/lot { Entry }
import ../rules/invoice { OpenQuote, UnreadableLine, read_entries }
import ../store

pub view InvoiceDialog(loan: LoanId, on.close) {
  var text = ""
  var problem = ""

  live preview = read_entries(@text) catch _ { List<Entry>() }

  fn add() {
    entries = read_entries(@text) catch error {
      fault = match error {
        UnreadableLine(line) => "Line {line.number} doesn't start with a count and a name"
        OpenQuote(line) =>
          "Line {line.number} has a cell with an unclosed quotation mark or a line break"
      }

      @problem = "{fault}, so nothing was added."
      return
    }

    store.add_lots(loan, entries) catch refusal {
      @problem = refusal.explanation()
      return
    }

    on.close()
  }

  <FormDialog
    title="Paste lots"
    accept="Add these lots"
    problem={edit @problem}
    on.accept={add()}
    on.close={on.close()}
  >
    <label>
      "One lot to a line"
      <textarea
        autofocus
        required
        rows="5"
        placeholder="48 Carabidae, Peru\n17 Cerambycidae"
        value={edit @text}
      ></textarea>
    </label>
    <small class="muted">
      "Rows from a spreadsheet work too, with the count and the name in their first two columns."
    </small>
    if not @preview.is_empty() {
      <p class="read-as">
        <b>
          "{@preview.sum(it => it.borrowed).with_noun("beetle", "beetles")} in {@preview.size.with_noun("lot", "lots")}: "
        </b>
        for i, entry in @preview key i {
          if i > 0 { ", " }
          "{entry.borrowed} " <Name name={entry.label}/>
        }
      </p>
    }
  </FormDialog>
}
