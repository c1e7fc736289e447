// The rows of the Species screen. They're apart from its views, so that their claims can be proved.
import fields
import ../rules/ids { MuseumId }
import ../rules/ledger { Ledger }
import ../rules/names
import ../rules/paperwork { Museum }
import ../rules/specimen { Specimen, Status }
import ../rules/tally { Tally }
import ../rules/totals { Total, totals_for }

pub data Row {
  id: Text,
  name: Text,
  filed_as: Text,
  status: Status,
  note: Text,
  owner: Text,
  code: Text,
  borrowed: Int,
  sent: Int,
  packed: Int,
  kept: Int,
  held: Int,
}

pub Row is fields.Fields

pub fn Row.totaled_as(self) -> Specimen { Specimen { name: @name, status: @status, note: @note } }

pub fn Row.figure(self, field: Str) -> Int {
  match field {
    "borrowed" => @borrowed
    "sent" => @sent
    "packed" => @packed
    "kept" => @kept
    "held" => @held
    else => 0
  }
}

// The table can only sort and group by a field's text, in which a tab goes before any space or
// letter.
fn filed_as(name: Str) -> Text {
  (taxon, tie_breaker) = names.alphabetical_order(name)
  "{taxon}\t{tie_breaker}"
}

// The row gives this total, under this museum's name and code.
spec fn Row.shows(self, total: Total, museum: Museum) -> Bool {
  @code == museum.code
    and @owner == "{museum.name} ({museum.code})"
    and (@name, @status, @note)
      == (total.totaled_as.name, total.totaled_as.status, total.totaled_as.note)
    and Tally { sent: @sent, packed: @packed, kept: @kept, held: @held } == total.tally
    and @borrowed == @sent + @packed + @kept + @held
}

spec fn lent(ledger: Ledger, owner: MuseumId) -> Int {
  ledger.lots.values().filter(lot => lot.owner == owner).sum(lot => lot.entry.borrowed)
}

spec fn has_rows_for(ledger: Ledger, id: MuseumId, museum: Museum, rows: [Row]) -> Bool {
  every total in totals_for(ledger, id) { rows.any(row => row.shows(total, museum)) }
}

pub fn rows_of(ledger: Ledger) -> List<Row> {
  // A primary type has a row to itself.
  claim every row in result { not row.status.is_primary or row.borrowed == 1 }

  // Every museum's totals have their rows.
  claim every id, museum in ledger.museums { has_rows_for(ledger, id, museum, result) }

  // No beetle is in two rows.
  claim result.sum(row => row.borrowed) == ledger.museums.keys().sum(id => lent(ledger, id))

  ranks = names.ranks(ledger.names())
  var rows = List<Row>()
  for id, museum in ledger.museums { rows.append(rows_for(ledger, id, museum, ranks)) }

  rows
}

fn rows_for(ledger: Ledger, id: MuseumId, museum: Museum, ranks: Map<Text, Int>) -> List<Row> {
  claim every row in result { not row.status.is_primary or row.borrowed == 1 }
  claim has_rows_for(ledger, id, museum, result)
  claim result.sum(row => row.borrowed) == lent(ledger, id)

  totals = totals_for(ledger, id).sorted_by(it => it.totaled_as.list_order(ranks))
  prove totals.sum(it => it.tally.sent + it.tally.packed + it.tally.kept + it.tally.held)
    == lent(ledger, id)
  totals.map(total => row_for(id, museum, total))
}

fn row_for(id: MuseumId, museum: Museum, total: Total) -> Row {
  claim result.shows(total, museum)

  (specimen, tally) = (total.totaled_as, total.tally)
  Row {
    id: "{Int(id)} {specimen.status.name} {specimen.name}",
    name: specimen.name,
    filed_as: filed_as(specimen.name),
    status: specimen.status,
    note: specimen.note,
    owner: "{museum.name} ({museum.code})",
    code: museum.code,
    borrowed: tally.total(),
    sent: tally.sent,
    packed: tally.packed,
    kept: tally.kept,
    held: tally.held,
  }
}
