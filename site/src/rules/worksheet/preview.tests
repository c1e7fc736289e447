import csv
import ../fixtures { agra, carabid, n1, north, north_carabids, north_loan, pasted, s1, two_museums }
import ../lot { Entry }
import ../paperwork { Museum, Terms }
import ../specimen { Fate, Status }
import ./applying { apply_worksheet }
import ./writing { Column, worksheet }

test "only a lot that would change is previewed, and its changed trays come first" {
  var ledger = two_museums()
  ledger.assign(north_carabids, carabid, 2, agra)
  ledger.assign(north_carabids, carabid, 1, Specimen { name: "Zabrus" })
  rows: List<Text> = [
    "{s1}||||3",
    "{n1}|Agra lucens|||2",
    "{n1}||||4",
    "{n1}|Lebia|||1",
    "{s1}||||4",
    "{n1}|Lebia|||3",
  ]

  changes = preview(ledger, pasted(rows)).changes
  expect changes.map((_, it) => (it.museum, it.title)) == [("North", "N-1, lot 1")]
  expect changes[north_carabids].trays().map(it => "{it.specimen.name} {it.before} {it.after}")
    == ["Lebia 0 4", "Zabrus 1 0", "Carabidae 7 4", "Agra lucens 2 2"]
}

// Text that a spreadsheet, a CSV or spelling might take for something else.
table Awkward | text: Str {
  plain       | "Agra lucens"
  old         | "Undet. carabidae"
  spelled     | "undet. Carabidae"
  plus        | "+"
  minus       | "-1 leg"
  formula     | "=A1"
  at          | "@"
  quote       | "\""
  apostrophe  | "'"
  comma       | ", lot 1"
  semicolon   | ";"
  zeros       | "007"
  space       | " "
  tab         | "\t"
  unseen      | "\u{ad}"
  accent      | "e\u{301}♀"
}

data Jumble { first: Awkward, second: Awkward?, third: Awkward? }

fn Jumble.text(self) -> Text { "{@first.text}{@second?.text else ""}{@third?.text else ""}" }

data Odd { name: Jumble, note: Jumble, is_paratype: Bool, fate: Fate }

// North has a lot with those beetles, and its own names may be odd too.
fn odd_ledger(paperwork: Jumble, beetles: [Odd]) -> Ledger {
  var ledger = two_museums()
  (museum, terms) = (copy ledger.museums[north], copy ledger.loans[north_loan].terms)
  ledger.correct_museum(north, museum, Museum { ..museum, code: paperwork.text() })
  ledger.correct_loan(north_loan, terms, Terms { ..terms, number: paperwork.text() })
  lot = ledger.add_lot(north_loan, Entry { label: paperwork.text(), borrowed: 12 })
  for it in beetles.first_items(12) {
    status = if it.is_paratype { Status.paratype } else { Status.ordinary }
    to = Specimen { name: it.name.text(), status, note: it.note.text(), fate: it.fate }
    ledger.assign(lot, Specimen { name: paperwork.text() }, 1, to)
  }

  ledger
}

test "a fresh worksheet would change nothing, however odd its text" (
  paperwork: Jumble,
  beetles: List<Odd>,
) {
  ledger = odd_ledger(paperwork, beetles)
  expect preview(ledger, worksheet(ledger)) == Preview {}
}

test "a paste that's been applied would change nothing more" (
  paperwork: Jumble,
  saved: List<Odd>,
  typed: List<Odd>,
) {
  var ledger = odd_ledger(paperwork, saved), out = csv.Writer.for_people(',')
  out.write_row(Column.all.map(it => "{it.heading}"))
  lot: List<Text> = [paperwork.text(), "{paperwork.text()}, lot 3", paperwork.text()]
  rows = typed.first_items(11)
  for it in rows {
    out.write_row(lot + [it.name.text(), "", it.note.text(), "1", it.fate.label])
  }

  out.write_row(lot + ["", "", "new", "{12 - rows.size}", ""])
  text = out.take_text()
  shown = preview(ledger, text)
  apply_worksheet(edit ledger, text, shown)
  expect preview(ledger, text) == Preview {}
}
