// Cuts a pasted worksheet into rows, and finds each row's cells by their headings.
import csv
import unicode
import ./writing { Column, unmarked }

// A row `is_broken` if a cell has a line break or an unclosed quotation. It lacks any cell that
// couldn't be found, because of that or of a fault in the headings.
pub data Row {
  line: Int,
  cells: Map<Column, Text> = Map(),
  // It's trimmed before it's unmarked, since a space in front would hide its mark.
  trimmed_note: Text = "",
  is_broken: Bool = false,
  // It has text beyond the last cell of the headings' line.
  is_too_long: Bool = false,
}

pub data Grid { missing: List<Column> = [], repeated: List<Column> = [], rows: List<Row> = [] }

// What a heading or a cell is compared by, where capitals and surrounding spaces don't matter.
pub fn strict_key_of(text: Str) -> Text { unicode.fold_simple(unicode.trim(text)) }

// The same, but a no-break space of any width counts as a space.
pub fn key_of(text: Str) -> Text {
  strict_key_of(text).replace("\u{a0}", " ").replace("\u{2007}", " ").replace("\u{202f}", " ")
}

pub fn read_grid(text: Str) -> Grid {
  all = text.lines()
  first = all.find_where(it => not is_blank(it.replace(",", ""))) else return Grid {}
  lines = all[first..]
  separator: csv.Separator = if lines[0].has('\t') { '\t' } else { ',' }
  headings = cut_cells(lines[0], separator)?.map(key_of)
    else return Grid { rows: [Row { line: 1, is_broken: true }] }

  var grid = Grid {}, places = Map<Column, Int>()
  for column in Column.all {
    key = key_of(column.heading)
    match headings.find(key) {
      none => grid.missing.push(column)
      some(place) if place == headings.find_last(key) => places[column] = place
      else => grid.repeated.push(column)
    }
  }

  var at = 1
  while at < lines.size {
    (cells, size) = cut_row(lines[at..], separator, headings.size)
    var row = Row { line: at + 1, is_broken: cells is none or size > 1 }
    if cells is some(found) {
      // A spreadsheet may leave off a row's last cells if they're blank.
      for column, place in places {
        cell = found.get(place) else ""
        row.cells[column] = unmarked(cell)
        if column == :note {
          row.trimmed_note = unicode.trim(unmarked(unicode.trim(cell)))
        }
      }

      row.is_too_long =
        found.find_last_where(it => not is_blank(it)) is some(last) and last >= headings.size
    }

    if row.is_broken or row.is_too_long or row.cells.any((_, cell) => not is_blank(cell)) {
      grid.rows.push(row)
    }

    at += size
  }

  grid
}

fn is_blank(text: Str) -> Bool { unicode.trim(text).is_empty() }

// Returns the cells of the row that `lines` begin with, and how many lines it takes. An unclosed
// quotation only spoils its own line, so that the next row's faults are found too.
fn cut_row(lines: [Str], separator: csv.Separator, width: Int) -> (List<Text>?, Int) {
  if cut_cells(lines[0], separator) is some(cells) {
    // Two ditto marks in a row look like one cell with a tab in it, but they leave the row short.
    return (if cells.size < width and cells.any(it => it.has('\t')) { none } else { cells }, 1)
  }

  if not has_odd_quotes(lines[0]) { return (none, 1) }
  size = 2 + (lines[1..].find_where(has_odd_quotes) else return (none, 1))
  cells = cut_cells(lines[..size].map(it => "{it}").join("\n"), separator) else return (none, 1)

  // Two in a column look like one cell with a line break, but that has a whole row's cells in it.
  is_one_row =
    cells.size <= width and cells.all(cell => cell.bytes.count(it => it == separator) < width - 1)
  if is_one_row { (cells, size) } else { (none, 1) }
}

fn has_odd_quotes(line: Str) -> Bool { line.bytes.count(it => it == '"') % 2 == 1 }

// Some spreadsheets copy a cell such as `"dry" vial` without putting it in quotes.
fn cut_cells(row: Str, separator: csv.Separator) -> List<Text>? {
  if is_blank(row) { return [] }
  leniency = csv.Leniency { quotes: :allow_stray, trim_around_quotes: true }
  rows = csv.rows(csv.repair(row, separator, leniency), separator) catch _ { return none }
  if rows.size == 1 { rows[0] } else { none }
}
