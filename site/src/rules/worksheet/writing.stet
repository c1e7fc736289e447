// The trays that aren't settled, as CSV, so that she can name their beetles in a spreadsheet.
import csv
import unicode
import ../csv_style { specimen_cells, with_byte_order_mark }
import ../due { open_loans }
import ../ledger { Ledger }
import ../specimen { Fate }

pub table Column | heading: Str {
  museum         | "Museum"
  lot            | "Lot"
  lent_as        | "Lent as"
  name           | "Name"
  status         | "Type status"
  note           | "Note"
  count          | "Specimens"
  fate           | "Where"
}

// As words, a catalog number such as 007 or 3-4 is marked so that a spreadsheet won't convert it.
fn writer() -> csv.Writer {
  csv.Writer.for_people(',', List.filled(Column.all.size, csv.ColumnFormat.words))
}

// Takes off the apostrophes that the worksheet would have marked a cell with. The library would
// also take the one in '98 trip, so that's put back.
pub fn unmarked(cell: Str) -> Text {
  plain = csv.unescape_formula(cell)
  if leading_apostrophes(plain) == leading_apostrophes(cell) { return plain }
  var out = writer()
  out.write_cell(plain)
  written = out.take_text()
  is_marked =
    leading_apostrophes(written.strip_prefix("\"") else written) == leading_apostrophes(cell)
  if is_marked { plain } else { "'{plain}" }
}

fn leading_apostrophes(text: Str) -> Int {
  unicode.split_prefix_where(text, it => it == '\'').0.size
}

pub fn worksheet(ledger: Ledger) -> Text {
  var out = writer()
  out.write_row(Column.all.map(it => "{it.heading}"))
  titles = ledger.lot_titles()
  for loan in open_loans(ledger) {
    for id, lot in ledger.lots_of(loan) {
      for tray in Fate.all.flat_map(fate => lot.trays(fate)) {
        paperwork: List<Text> = [ledger.museums[lot.owner].code, titles[id], lot.entry.label]
        out.write_row(paperwork + specimen_cells(tray.item, tray.count) + [tray.item.fate.label])
      }
    }
  }

  with_byte_order_mark(out.take_text())
}
