// Reads what a pasted worksheet says each lot's unsettled beetles now are, and finds all its
// faults.
import unicode
import ./cells { Grid, Row, key_of, read_grid, strict_key_of }
import ../ids { LotId }
import ../ledger { Ledger }
import ../lot { Count, Lot, max_lot_size }
import ../names { species_of, tidy }
import ../primary_types { primary_types, refusal_of_new_type }
import ../refusal { Refusal }
import ../specimen { Fate, Specimen, Status }

// Each is a sentence. Those of the rows come in order, and then those of whole lots.
pub data Faults { all: List<Text> }

// What a row says. A cell that's at fault is none, so that the rest can still be judged.
data Reading { name: Text?, status: Status?, note: Text, count: Count?, fate: Fate? }

// A lot that has rows, with the names and notes that are in it already.
data Pasted { lot: Lot, title: Text, names: Set<Text>, notes: Set<Text>, rows: List<Reading> = [] }

// The primary type that a species has so far. It has a `line` if a pasted row marked it.
data Rival { name: Text, line: Int? = none }

pub fn read_worksheet(ledger: Ledger, text: Str) -> Map<LotId, List<Specimen>> {
  grid = read_grid(text)
  titles = ledger.lot_titles()
  ids = ids_by_key(ledger, titles)
  var faults = heading_faults(grid), lots = Map<LotId, Pasted>()
  var rivals = Map.of(primary_types(ledger.lots), it => (it.species, Rival { name: it.name }))

  for row in grid.rows {
    var found = List<Text>()
    if row.is_broken {
      found.push("A cell has a line break or an unclosed quotation mark.")
    }

    if row.is_too_long {
      found.push(
        "There's text beyond the last heading. In CSV, a cell with a comma needs quotation marks."
      )
    }

    lot = find_lot(ledger, ids, row, edit found)
    var reading = read_row(row, edit found)
    if lot is some(id) {
      edit pasted = lots.get_or_insert_by(id, () => Pasted(ledger, id, titles[id]))
      pasted.spell(row, edit reading, edit found)
      if pasted.newly_typified(reading) is some(name) {
        judge_new_type(name, row.line, edit rivals, edit found)
      }

      pasted.rows.push(reading)
    }

    for fault in found { faults.push("Line {row.line}: {fault}") }
  }

  for _, pasted in lots { faults.append(pasted.faults()) }
  if not faults.is_empty() { fail Faults { all: faults } }
  Map.of(lots.keys(), id => (id, lots[id].rows.flat_map(it => it.beetles())))
}

fn heading_faults(grid: Grid) -> List<Text> {
  var faults = grid.repeated.map(it => "Line 1: More than one column is headed “{it.heading}”.")
  if not grid.missing.is_empty() {
    missing = grid.missing.map(it => "“{it.heading}”").join(" or ")
    faults.push("Line 1: No column is headed {missing}.")
  }

  faults
}

// As in: Where is “Lost”.
fn what_it_is(heading: Str, cell: Str) -> Text {
  typed = unicode.trim(cell)
  if typed.is_empty() { "{heading} is blank" } else { "{heading} is “{typed}”" }
}

// Two codes or loan numbers may differ only in their kinds of space, so a strict key comes first.
fn ids_by_key(ledger: Ledger, titles: Map<LotId, Text>) -> Map<(Text, Text), LotId> {
  var ids = Map<(Text, Text), LotId>()
  for id, title in titles {
    code = ledger.museums[ledger.lots[id].owner].code
    ids[(strict_key_of(code), strict_key_of(title))] = id
    _ = ids.get_or_insert((key_of(code), key_of(title)), id)
  }

  ids
}

fn find_lot(
  ledger: Ledger,
  ids: Map<(Text, Text), LotId>,
  row: Row,
  edit faults: List<Text>,
) -> LotId? {
  code = try row.cells.get(:museum)
  museum = ledger.museums.values().first_where(it => key_of(it.code) == key_of(code)) else {
    faults.push("{what_it_is("Museum", code)}, which isn't the code of any of your museums.")
    return none
  }

  title = try row.cells.get(:lot)
  if ids.get((strict_key_of(code), strict_key_of(title))) is some(id) { return id }
  id = ids.get((key_of(code), key_of(title))) else {
    faults.push("{what_it_is("Lot", title)}, and {museum.code} has no such lot.")
    return none
  }

  id
}

// All that can be read without knowing its lot.
fn read_row(row: Row, edit faults: List<Text>) -> Reading {
  var reading = Reading { name: none, status: none, note: "", count: none, fate: none }
  if row.cells.get(:status) is some(cell) {
    key = key_of(cell)
    reading.status = if key.is_empty() {
      Status.ordinary
    } else {
      Status.all.first_where(it => key_of(it.label) == key)
    }

    if reading.status is none {
      faults.push(
        "{what_it_is("Type status", cell)}. It can be Holotype, Lectotype, Neotype, Paratype or blank."
      )
    }
  }

  if row.cells.get(:count) is some(cell) {
    if unicode.trim(cell).bytes.parse_digits(10) is some(number) {
      reading.count = Count.of(number)
    }

    if reading.count is none {
      faults.push(
        "{what_it_is("Specimens", cell)}. It has to be a whole number from 1 to {max_lot_size}."
      )
    }
  }

  if row.cells.get(:fate) is some(cell) {
    key = key_of(cell)
    reading.fate = if key.is_empty() {
      Fate.held
    } else {
      Fate.all.first_where(it => key_of(it.label) == key)
    }

    if reading.fate is none {
      faults.push(
        "{what_it_is("Where", cell)}. It can be On the desk, Going back, Keeping or blank."
      )
    }
  }

  if reading.status?.is_primary == true {
    if reading.fate == :kept { faults.push(Refusal.type_cannot_be_kept.explanation()) }
    if reading.count is some(count) and count > 1 {
      faults.push("A primary type is a single specimen, but this row has {count}.")
    }
  }

  reading
}

fn Reading.beetles(self) -> List<Specimen> {
  (some(name), some(status), some(count), some(fate)) =
    (@name, @status, @count, @fate) else panic("a row with no fault has all its cells")
  List.filled(count, Specimen { name, status, note: @note, fate })
}

// The name that it was lent as counts as one of its own, since a blank Name can bring that back.
fn Pasted.new(ledger: Ledger, id: LotId, title: Str) -> Pasted {
  lot = ledger.lots[id]
  Pasted {
    lot,
    title: "{ledger.museums[lot.owner].code} {title}",
    names: Set.of(lot.specimens.map(it => it.name) + [lot.entry.label]),
    notes: Set.of(lot.specimens.map(it => it.note)),
  }
}

// Reads the cells that depend on the lot. What's in it already keeps its text.
fn Pasted.spell(self, row: Row, edit reading: Reading, edit faults: List<Text>) {
  label = @lot.entry.label
  if row.cells.get(:lent_as) is some(cell) and cell != label and tidy(cell) != tidy(label) {
    faults.push("{what_it_is("Lent as", cell)}, but {@title} was lent as {label}.")
  }

  if row.cells.get(:name) is some(cell) {
    trimmed = unicode.trim(cell)
    name: Text = if @names.has(cell) {
      cell
    } else if @names.has(trimmed) {
      trimmed
    } else {
      tidy(cell)
    }

    reading.name = if name.is_empty() { label } else { name }
  }

  if row.cells.get(:note) is some(cell) {
    reading.note = if @notes.has(cell) { cell } else { row.trimmed_note }
  }
}

// The name that a row gives a primary type, unless it's the first row for one that the lot has.
fn Pasted.newly_typified(self, reading: Reading) -> Text? {
  (name, status) = (try reading.name, try reading.status)
  if not status.is_primary { return none }
  is_present =
    @lot.specimens.any(it => it.status == status and it.name == name and not it.is_settled())
  if is_present and not @rows.any(it => it.status == status and it.name == name) {
    none
  } else {
    name
  }
}

fn judge_new_type(name: Str, line: Int, edit rivals: Map<Text, Rival>, edit faults: List<Text>) {
  species = species_of(name)
  rival = rivals.get(species)
  match refusal_of_new_type(name, rival?.name) {
    none => rivals[species] = Rival { name, line }
    some(:has_a_type(other)) if rival?.line is some(earlier) =>
      faults.push("{other} gets a primary type on line {earlier}, and a species has only one.")
    some(refusal) => faults.push(refusal.explanation())
  }
}

// A cell that couldn't be read has had its own fault, so it gets the benefit of the doubt here.
fn Pasted.faults(self) -> List<Text> {
  var faults = List<Text>()
  unsettled = @lot.unsettled()
  counts = @rows.filter_map(it => it.count)
  total = counts.sum(it => Int(it))
  if counts.size == @rows.size and total != unsettled.size {
    beetles = unsettled.size.with_noun("unsettled beetle", "unsettled beetles")
    faults.push("{@title} has {beetles}, but its rows come to {total.with_commas()}.")
  }

  for was in unsettled {
    if not was.status.is_primary { continue }
    if not @rows.any(
      it => (it.status is none or it.status == was.status)
        and (it.name is none or it.name == was.name)
    ) {
      faults.push(
        "{@title} needs a row for its {was.status.name} of {was.name}. A paste can't rename or unmark a primary type."
      )
    }
  }

  faults
}
