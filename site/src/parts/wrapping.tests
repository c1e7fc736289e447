// However long its text, a packing list shows all of it, and keeps each figure whole.
import test_tabs { BrowserTab, css, open_tab }
import ../steps { figures, paste_into_l07, thornleigh }

with test_tabs

// A page's printable width is what's left inside margins of an inch.
table Medium | width: Int | is_printed: Bool {
  letter     | 624        | true
  a4         | 602        | true
  wide       | 1280       | false
  phone      | 360        | false
}

fn expect_it_fits(tab: BrowserTab) {
  expect not tab.overflows_horizontally(css("html"))
  expect not tab.overflows_horizontally(css(".sheet"))
  sheet = tab.bounding_box(css(".sheet"))
  for it in tab.bounding_boxes(css(".sheet .number")) {
    expect sheet.x <= it.x and it.x + it.width <= sheet.x + sheet.width + 0.5
  }
}

// Checks the list that's shown in both forms and on each medium, and again once it's been filed.
fn in_every_way(tab: BrowserTab, check: fn()) {
  for is_filed in [false, true] {
    if is_filed {
      tab.click("Mark as sent")
      tab.click("Record shipment")
    }

    for _ in 0..2 {
      for medium in Medium.all {
        tab.resize(medium.width, 900)
        tab.set_printing(medium.is_printed)
        check()
      }

      tab.click("Short form")
    }
  }
}

test "twenty catalog numbers without spaces leave the reconciliation on the sheet" {
  set_time_limit(120s)
  numbers = List.filled_by(20, i => "TUIC{1000 + i}").join(",")
  tab = open_tab("/")
  paste_into_l07(tab, "20 Elateridae, {numbers}")
  tab.click("Elateridae")
  tab.click("Return 20 Elateridae")
  tab.visit(thornleigh)
  in_every_way(tab, () => {
    expect_it_fits(tab)
    expect tab.has_text(css(".reconciliation"), numbers)
    expect tab.texts(css(".reconciliation th.number"))
      == ["Borrowed", "Returned earlier", "Enclosed", "Kept", "Still held"]
    expect figures(tab) == ["52 0 0 0 52", "30 0 0 0 30", "20 0 20 0 0", "102 0 20 0 82"]
  })
}
