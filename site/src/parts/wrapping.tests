// However long its text, a packing list shows all of it, and keeps each figure whole.
import json
import test_tabs { BrowserTab, css, open_tab }
import ../rules/fixtures { day }
import ../rules/ledger { Ledger }
import ../rules/lot { Entry }
import ../rules/paperwork { Museum, Terms }
import ../rules/specimen { Specimen }
import ../steps { figures, paste_into_l07, send, set_saved_work, thornleigh }
import ../workspace { Workspace }

with test_tabs

// A page's printable width is what's left inside margins of an inch.
table Medium | width: Int | is_printed: Bool {
  letter     | 624        | true
  a4         | 602        | true
  wide       | 1280       | false
  phone      | 360        | false
}

fn tallest(tab: BrowserTab, selector: Str) -> F64 {
  tab.bounding_boxes(css(selector)).map(it => it.height).max() else panic("there's always a box")
}

fn expect_it_fits(tab: BrowserTab) {
  expect not tab.overflows_horizontally(css("html"))
  expect not tab.overflows_horizontally(css(".sheet, .sheet :not(wbr)"))
  sheet = tab.bounding_box(css(".sheet"))
  for it in tab.bounding_boxes(css(".sheet .number")) {
    expect sheet.x <= it.x and it.x + it.width <= sheet.x + sheet.width + 0.5
  }

  // A figure that's been broken takes a second line.
  expect tallest(tab, ".sheet :is(.lines b, .box h4)") < 30.0
  expect tallest(tab, ".sheet tfoot .number") < 45.0

  // No text is squeezed into a column of single letters.
  expect tallest(tab, ".sheet h2") < 100.0 and tallest(tab, ".sheet :is(li, tr, dd)") < 2000.0
}

// Checks the list that's shown in both forms and on each medium, and again once it's been filed.
fn in_every_way(tab: BrowserTab, tracking: Str, check: fn()) {
  for is_filed in [false, true] {
    if is_filed { send(tab, tracking: tracking) }

    for _ in 0..2 {
      for medium in Medium.all {
        tab.resize(medium.width, 900)
        tab.set_printing(medium.is_printed)
        check()
      }

      tab.click("Short form")
    }
  }
}

test "twenty catalog numbers without spaces leave the reconciliation on the sheet" {
  set_time_limit(120s)
  numbers = List.filled_by(20, i => "TUIC{1000 + i}").join(",")
  tab = open_tab("/")
  paste_into_l07(tab, "20 Elateridae, {numbers}")
  tab.click("Elateridae")
  tab.click("Return 20 Elateridae")
  tab.visit(thornleigh)
  in_every_way(tab, "", () => {
    expect_it_fits(tab)
    expect tab.has_text(css(".reconciliation"), numbers)
    expect tallest(tab, ".reconciliation tr:nth-child(3) small span") < 25.0
    expect tab.texts(css(".reconciliation th.number"))
      == ["Borrowed", "Returned earlier", "Enclosed", "Kept", "Still held"]
    expect figures(tab) == ["52 0 0 0 52", "30 0 0 0 30", "20 0 20 0 0", "102 0 20 0 82"]
  })
}

// Each piece of text that a list can have.
type Field =
  | museum
  | curator
  | address
  | borrower
  | loan
  | permission
  | lent_as
  | details
  | species
  | note
  | tracking

const unbroken: Text = "W" + "m".repeat(199)

fn text_for(field: Field, long: [Field]) -> Text {
  if long.has(field) { unbroken } else { "Short" }
}

// Its figures have four digits, and each part of the list has a line.
fn ledger_with(long: [Field]) -> Ledger {
  var ledger = Ledger()
  ledger.borrower = text_for(:borrower, long)
  museum = ledger.add_museum(Museum {
    code: "N",
    name: text_for(:museum, long),
    curator: text_for(:curator, long),
    address: text_for(:address, long),
    box_size: 1000,
  })

  loan = ledger.add_loan(museum, Terms {
    number: text_for(:loan, long),
    due: day("2027-06-01"),
    permission: text_for(:permission, long),
  })

  lent = Specimen { name: text_for(:lent_as, long) }
  entry = Entry { label: lent.name, details: text_for(:details, long), borrowed: 1012 }
  lot = ledger.add_lot(loan, entry)
  named = Specimen { name: "{text_for(:species, long)} nova", note: text_for(:note, long) }
  ledger.assign(lot, lent, 1, Specimen { ..named, status: :holotype, fate: :returned })
  ledger.assign(lot, lent, 1000, Specimen { ..named, fate: :returned })
  ledger.assign(lot, lent, 11, Specimen { ..named, fate: :kept })
  ledger
}

test "any text on a list wraps, or all of it at once, and leaves the figures whole" {
  set_time_limit(300s)
  at = each(0..Field.all.size + 1)
  long: List<Field> = if Field.all.get(at) is some(one) { [one] } else { Field.all }
  tab = open_tab("/packing")
  set_saved_work(tab, json.encode(Workspace { ledger: ledger_with(long) }))
  in_every_way(tab, text_for(:tracking, long), () => {
    expect_it_fits(tab)
    expect figures(tab) == ["1012 0 1001 11 0", "1012 0 1001 11 0"]
  })

  expect tab.has_text(css(".sheet"), unbroken)
}
