// Every borrowed beetle, totaled by owner and species.
import icons { Icon }
import extra/data_table
import ../app { Layout }
import ../forms/rename { RenameDialog }
import ../parts/labels { Determination }
import ../store
import ./species_rows { Row, rows_of }

table Grouping | label: Str   | field: Str {
  owner        | "By owner"   | "owner"
  name         | "By species" | "filed_as"
}

fn figure_column(field: Str, label: Str) -> data_table.Column {
  data_table.column(field, label, width: 112, searchable: false)
}

view Species(edit by: Grouping = :owner) at "/species" in Layout {
  var is_renaming = false

  live columns = [
    data_table.column("filed_as", "Name", cell_class: "wrap", also_shows: ["status", "note"]),
    data_table.column("owner", "Owner", width: 96),
    figure_column("borrowed", "Borrowed"),
    figure_column("sent", "Sent back"),
    figure_column("packed", "Packed"),
    figure_column("kept", "Kept"),
    figure_column("held", "On the desk"),
  ]

  live table = data_table.table(rows_of(store.ledger), row => row.id, @columns, is_paged: false)

  <title>"Species · Beetle Loans"</title>
  <header>
    <hgroup>
      <h1>"Species and owners"</h1>
      <p>"Every beetle under its present name, whichever lot it came in."</p>
    </hgroup>
    <button class="screen-only" on.click={@is_renaming = true}>
      <Icon name={icons.pencil}/>"Rename everywhere"
    </button>
  </header>
  if @is_renaming { <RenameDialog on.close={@is_renaming = false}/> }
  <div class="row screen-only">
    <data_table.Search table={@table}/>
    <div class="segmented end">
      for choice in Grouping.all {
        <button aria-pressed={@by == choice} on.click={@by = choice}>{choice.label}</button>
      }
    </div>
  </div>
  <div class="paper">
    <data_table.Table table={@table} label="Totals" empty="Nothing has been borrowed yet.">
      view body() { <Groups table={@table} by={@by}/> }
    </data_table.Table>
  </div>
}

// This takes the place of GroupedTable, which would head a species' group with its `filed_as`.
view Groups(table: data_table.table<Row>, by: Grouping) {
  live grouping = data_table.grouping(table, by.field)

  for index, line in @grouping.lines key @grouping.key_of(line) row_height 40 {
    match line {
      :heading(at) => {
        group = @grouping.groups.get(at) else continue
        rows = table.rows_at(group.positions)
        label = if by == :name { rows.first()?.name else "" } else { group.label }
        <data_table.GroupRow
          table={table}
          index={index}
          group={data_table.Group { ..group, label }}
          on.fold={@grouping.set_folded(group, value)}
        >
          view subtotal(_, field) { "{rows.sum(row => row.figure(field))}" }
        </data_table.GroupRow>
      }
      :row(position) => {
        row = table.row_at(position) else continue
        <data_table.TableRow table={table} index={index} row={row} cell={Cell}/>
      }
    }
  }
}

view Cell(row: Row, field: Text) {
  match field {
    "filed_as" => <span><Determination specimen={row.totaled_as()}/></span>
    "owner" => "{row.code}"
    else => <span class.muted={row.figure(field) == 0}>"{row.figure(field)}"</span>
  }
}
