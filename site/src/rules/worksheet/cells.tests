import ../fixtures { headings }

// A bar stands for a tab.
fn read(lines: [Text]) -> Grid { read_grid(lines.join("\n").replace("|", "\t")) }

fn with_note(note: Str) -> Text { "N|N-1, lot 1|Carabidae|||{note}|1|" }

// Each row's line, with its note, or none if it's broken.
fn notes(grid: Grid) -> List<(Int, Text?)> {
  grid.rows.map(row => (row.line, if row.is_broken { none } else { row.cells[:note] }))
}

test "headings come in any order and capitals, and other columns and blank rows are ignored" {
  grid = read([
    "",
    " where|Locality|SPECIMENS|note|Type Status |Name|lent as|Lot|Museum|Locality",
    "|||",
    "|Peru",
    "  ",
    "Keeping|Peru|3|dry|Paratype|Agra|Carabidae|N-1, lot 1|N|x|y",
    "Keeping",
  ])

  expect grid.missing.is_empty() and grid.repeated.is_empty()
  expect grid.rows.map(row => (row.line, row.cells.values().join("|")))
    == [(5, "N|N-1, lot 1|Carabidae|Agra|Paratype|dry|3|Keeping"), (6, "|||||||Keeping")]
}

test "a heading that's missing or repeated is named, and the other columns are still read" {
  grid =
    read(["Museum|Lot|Lent as|Name|name|Type status|Specimens", "N|N-1, lot 1|Carabidae|a|b||3"])
  expect grid.missing == [Column.note, Column.fate] and grid.repeated == [Column.name]
  expect grid.rows[0].cells.values() == ["N", "N-1, lot 1", "Carabidae", "", "3"]
  expect read(["\"{headings}", with_note("")]).rows == [Row { line: 1, is_broken: true }]
}

test "quoted cells are read as spreadsheets write them" {
  (cell, note) = each(
    (`"+ vial, ""dry"" ♀"`, `+ vial, "dry" ♀`),
    (`+ vial, "dry" ♀`, `+ vial, "dry" ♀`),
    (`'+ vial, "dry" ♀`, `+ vial, "dry" ♀`),
    (`"dry" vial`, `"dry" vial`),
    (`5" pin`, `5" pin`),
    (` "dry" `, "dry"),
    (`"a|b"`, "a\tb"),
    ("'007", "007"),
    ("'tis dry", "'tis dry"),
    ("'98 trip", "'98 trip"),
  )

  expect notes(read([headings, with_note(cell)])) == [(2, some("{note}"))]
}

test "a line break or an unclosed quotation breaks its own row, and no other" {
  good = with_note("dry")
  for (broken, next_line) in [
    (`"wet`, 3),
    (`"`, 3),
    (`"|"`, 3),
    ("\"a\nb\"", 4),
    ("\"a\n\n\"\"b\"\"\nc\"", 6),
    ("a\rb", 3),
  ] {
    row = if broken == `"|"` { `N|N-1, lot 1|Carabidae|"|"||1|` } else { with_note(broken) }
    expect notes(read([headings, row, good])) == [(2, none), (next_line, some("dry"))]
  }

  ditto = with_note(`"`)
  expect notes(read([headings, ditto, ditto, good, ditto]))
    == [(2, none), (3, none), (4, some("dry")), (5, none)]
}

test "any cells that are written as CSV, or with tabs, are read back" (note: Text, name: Text) {
  separator: csv.Separator = each(',', '\t')
  cells: List<Text> = ["N", "N-1, lot 1", "Carabidae", name, "", note, "1", ""]
  var out = csv.Writer.for_people(separator, List.filled(8, csv.ColumnFormat.words))
  out.write_row(Column.all.map(it => "{it.heading}"))
  out.write_row(cells)
  row = read_grid("\u{feff}{out.take_text()}").rows[0]
  expect row.is_broken == (note + name).has('\n')
  expect row.is_broken or row.cells.values() == cells
}

test "no text makes it panic" (lines: List<Text>) { _ = read([headings] + lines) }
