// One lot's trays, before and after a paste.
import fields
import extra/data_table
import ../rules/worksheet/preview { Change, Tray }
import ./labels { Determination, Name }

// `place` is the tray's position in the change.
data Row { place: Int, name: Text, before: Int, after: Int }
Row is fields.Fields

fn rows_of(trays: [Tray]) -> List<Row> {
  List.filled_by(trays.size, place => {
    tray = trays[place]
    Row { place, name: tray.specimen.name, before: tray.before, after: tray.after }
  })
}

pub view LotPreview(change: Change) {
  live trays = change.trays()
  live before = @trays.count(it => it.before > 0)
  live after = @trays.count(it => it.after > 0)
  live columns = [
    data_table.column("name", "Tray", sortable: false, cell_class: "wrap"),
    data_table.column("before", "Before", sortable: false, width: 64),
    data_table.column("after", "After", sortable: false, width: 56),
  ]

  live table = data_table.table(rows_of(@trays), row => "{row.place}", @columns, is_paged: false)

  <section class="change">
    <h3>"{change.title}: " <Name name={change.lot.entry.label}/></h3>
    <p class="muted">
      "{change.museum}. From {@before.with_noun("tray", "trays")} to {@after.with_commas()}."
    </p>
    <data_table.Table table={@table} label="Trays of {change.title}" cards={false}>
      view cell(row, field) {
        if field != "name" {
          "{@table.cell_text(row, field)}"
        } else if @trays.get(row.place) is some(tray) {
          <TrayLabel tray={tray}/>
        }
      }
    </data_table.Table>
  </section>
}

view TrayLabel(tray: Tray) {
  <span class="label">
    <span><Determination specimen={tray.specimen}/></span>
    " "
    <span class="outcome">
      <span class="muted">{tray.specimen.fate.label}</span>
      " "
      if tray.before == tray.after {
        <span class="badge same">"Unchanged"</span>
      } else if tray.before == 0 {
        <span class="badge success">"New"</span>
      } else if tray.after == 0 {
        <span class="badge danger">"Emptied"</span>
      } else if tray.after > tray.before {
        <span class="badge warning">"{tray.after - tray.before} more"</span>
      } else {
        <span class="badge warning">"{tray.before - tray.after} fewer"</span>
      }
    </span>
  </span>
}
