// The lots of one loan, numbered as they are on its packing lists.
import fields
import icons { Icon }
import extra/data_table
import ../forms/entry { LotDialog }
import ../rules/ids { LotId }
import ../rules/lot { Lot }
import ../rules/tally { Tally }
import ../store
import ./deleting { agrees_to_delete }
import ./forms { explain }
import ./labels { Name }

data Row {
  id: Int,
  number: Int,
  label: Text,
  details: Text,
  borrowed: Int,
  tally: Tally,
  has_shipped: Bool,
}

Row is fields.Fields

fn rows_of(lots: Map<LotId, Lot>, numbers: Map<LotId, Int>) -> List<Row> {
  var rows = List<Row>()
  for id, lot in lots {
    rows.push(Row {
      id: Int(id),
      number: numbers[id],
      label: lot.entry.label,
      details: lot.entry.details,
      borrowed: lot.entry.borrowed,
      tally: lot.tally(),
      has_shipped: lot.has_shipped(),
    })
  }

  rows
}

action delete_lot(id: LotId, lot: Lot) {
  skip if running

  question = "Delete this lot of {lot.entry.borrowed} {lot.entry.label}?"
  detail = "Any names that you've given its beetles go with it."
  if not await agrees_to_delete(:lot(id), question, detail) { return }
  store.remove_lot(id, lot) catch refusal { explain(refusal) }
}

pub view LotTable(lots: Map<LotId, Lot>, numbers: Map<LotId, Int>) {
  var correcting: LotId? = none

  live columns = [
    data_table.column("number", "Lot", width: 56),
    data_table.column("label", "Lent as", cell_class: "wrap"),
    data_table.column("borrowed", "Borrowed", width: 112),
    data_table.column("tally.sent", "Sent back", width: 112),
    data_table.column("tally.packed", "Packed", width: 96),
    data_table.column("tally.kept", "Kept", width: 80),
    data_table.column("tally.held", "On the desk", width: 120),
    data_table.actions_column("Changes", width: 104),
  ]

  live table =
    data_table.table(rows_of(lots, numbers), row => "{row.id}", @columns, is_paged: false)

  <div class="paper">
    <data_table.Table
      table={@table}
      label="Lots"
      empty="Copy in the lots from the museum's invoice, below."
    >
      view cell(row, field) {
        match field {
          "label" => <span>
            <a href="/lots/{row.id}"><Name name={row.label}/></a> " "
            <span class="muted">{row.details}</span>
          </span>
          "actions" => <LotButtons
            row={row}
            on.correct={@correcting = LotId(row.id)}
            on.delete={delete_lot(LotId(row.id), lots[LotId(row.id)])}
          />
          else => "{@table.cell_text(row, field)}"
        }
      }
    </data_table.Table>
  </div>
  if @correcting is some(id) and lots.get(id) is some(lot) {
    <LotDialog id={id} entry={lot.entry} on.close={@correcting = none}/>
  }
}

view LotButtons(row: Row, on.correct, on.delete) {
  <span class="screen-only">
    <button class="icon ghost small" aria-label="Correct lot {row.number}" on.click={on.correct()}>
      <Icon name={icons.pencil}/>
    </button>
    <button
      class="icon ghost small"
      aria-label="Delete lot {row.number}"
      disabled={row.has_shipped}
      on.click={on.delete()}
    >
      <Icon name={icons.trash_2}/>
    </button>
  </span>
}
