// A small ledger that the tests of the rules share.
import time { Date }
import ./counting { Line }
import ./ids { LoanId, LotId, MuseumId, ShipmentId }
import ./ledger { Ledger }
import ./lot { Entry }
import ./packing { packing_list }
import ./paperwork { Museum, Terms }
import ./specimen { Specimen }

pub const north = MuseumId(1)
pub const south = MuseumId(2)
pub const north_loan = LoanId(3)
pub const south_loan = LoanId(4)
pub const north_carabids = LotId(5)
pub const north_weevils = LotId(6)
pub const south_carabids = LotId(7)

pub const carabid = Specimen { name: "Carabidae" }
pub const weevil = Specimen { name: "Curculionidae" }
pub const agra = Specimen { name: "Agra lucens" }
pub const holotype = Specimen { ..agra, status: :holotype }

pub fn day(text: Str) -> Date { Date.parse(text) else panic("that isn't a date") }

// North has lent 10 carabids and 4 weevils, and South has lent 7 carabids, which are due sooner.
pub fn two_museums() -> Ledger {
  var ledger = Ledger()
  _ = ledger.add_museum(Museum { code: "N", name: "North" })
  _ = ledger.add_museum(Museum { code: "S", name: "South" })
  _ = ledger.add_loan(north, Terms { number: "N-1", due: day("2027-06-01") })
  _ = ledger.add_loan(south, Terms { number: "S-1", due: day("2027-03-01") })
  _ = ledger.add_lot(north_loan, Entry { label: "Carabidae", borrowed: 10 })
  _ = ledger.add_lot(north_loan, Entry { label: "Curculionidae", borrowed: 4 })
  _ = ledger.add_lot(south_loan, Entry { label: "Carabidae", borrowed: 7 })
  ledger
}

// Sends the museum's list as it stands.
pub fn send_list(edit ledger: Ledger, museum: MuseumId) -> ShipmentId {
  shown = packing_list(ledger, museum)
  ledger.send(museum, shown, day("2027-02-01"), "")
}

// These two delete a lot or a loan as it stands.
pub fn delete_lot(edit ledger: Ledger, id: LotId) { ledger.remove_lot(id, copy ledger.lots[id]) }

pub fn delete_loan(edit ledger: Ledger, id: LoanId) {
  ledger.remove_loan(id, copy ledger.loans[id], ledger.lots_of(id))
}

pub fn texts(lines: [Line<Specimen>]) -> List<Text> {
  lines.map(line => "{line.count} {line.item.description()}")
}

pub const headings = "Museum|Lot|Lent as|Name|Type status|Note|Specimens|Where"

// The start of a worksheet's row for North's 10 carabids, and for South's 7.
pub const n1 = "N|N-1, lot 1|Carabidae"
pub const s1 = "S|S-1, lot 1|Carabidae"

// A worksheet with these rows, in which a bar stands for a tab.
pub fn pasted(rows: [Text]) -> Text { "{headings}\n{rows.join("\n")}".replace("|", "\t") }
