// The short form of a packing list. Each test starts from the example loans.
import test_tabs { BrowserTab, css, open_tab, role }
import ../old_backups { misspelled_backup }
import ../rules/fixtures { pasted }
import ../steps {
  add_lot, chrysomelids, csv_of, divide, figures, paste_worksheet, rename, restore, saved_work,
  send, thornleigh, thousand_rows, valdoro,
}

with test_tabs

const checkbox = "Short form"

fn lines(tab: BrowserTab, selector: Str) -> List<Text> { tab.texts(css(selector)) }

fn totals(tab: BrowserTab) -> List<Text> {
  lines(tab, ".species tbody td").chunks(2).list().map(row => "{row[1]} {row[0]}")
}

fn in_box(tab: BrowserTab, number: Int) -> List<Text> {
  lines(tab, ".box:nth-of-type({number}) li")
}

fn enclosed_from(tab: BrowserTab, lot: Int) -> List<Text> {
  lines(tab, "tr:nth-child({lot}) .returned-as")
}

const stenus: List<Text> = [
  "TUIC|L-07, lot 1|Staphylinidae|Stenus clarus|Paratype|TUIC 1|1|Going back",
  "TUIC|L-07, lot 1|Staphylinidae|Stenus clarus|Paratype|TUIC 2|1|Going back",
  "TUIC|L-07, lot 1|Staphylinidae|Stenus clarus||teneral|20|Going back",
  "TUIC|L-07, lot 1|Staphylinidae|cf. Stenus clarus|||5|Going back",
  "TUIC|L-07, lot 1|Staphylinidae|Stenus clarus|Paratype||3|Keeping",
  "TUIC|L-07, lot 1|Staphylinidae||||22|",
  "TUIC|L-07, lot 2|Chrysomelidae|Stenus clarus|||4|Going back",
  "TUIC|L-07, lot 2|Chrysomelidae|Platyphora gemmata|||12|Going back",
  "TUIC|L-07, lot 2|Chrysomelidae|Stenus clarus|||1|Keeping",
  "TUIC|L-07, lot 2|Chrysomelidae||||13|",
]

fn short_form_of_stenus() -> BrowserTab {
  tab = open_tab("/")
  paste_worksheet(tab, pasted(stenus))
  tab.click("Apply")
  tab.visit(thornleigh)
  tab.click(checkbox)
  tab
}

test "the short form has no paratype labels or lots, and says what it is" {
  tab = open_tab(valdoro)
  expect lines(tab, ".sheet h2") == ["Packing list"]
  expect tab.count(css(".sheet .type-tag")) == 3 and tab.count(css(".sheet .type-label")) == 5
  tab.click(checkbox)
  expect lines(tab, ".sheet h2") == ["Packing list Short form"]
  expect lines(tab, ".contents") == ["22 specimens in 1 box"]
  expect totals(tab) == ["5 Agra lucens", "17 Cholus palmarum"] and in_box(tab, 1) == totals(tab)
  expect tab.count(css(".sheet .type-tag")) == 0 and tab.count(css(".sheet .type-label")) == 0
  expect tab.count(css(".box .beetle")) == 22
  expect lines(tab, ".retained :is(h4, li, p)") == [
    "Loan P-0931",
    "3 Cholus palmarum",
    "Permission: Up to three duplicates from any long series",
  ]
}

test "ticking it isn't saved or a step to undo, and a reload gives the full list" {
  tab = open_tab(valdoro)
  (full, saved) = (lines(tab, ".sheet"), saved_work(tab))
  tab.click(checkbox)
  expect lines(tab, ".sheet") != full and tab.is_disabled("Undo")
  expect saved_work(tab) == saved and tab.address() == valdoro
  tab.click(checkbox)
  expect lines(tab, ".sheet") == full and tab.is_disabled("Undo")
  tab.click(checkbox)
  tab.reload()
  expect lines(tab, ".sheet") == full and not tab.is_checked(checkbox)
}

test "each part of the short form totals a name across its notes, paratypes and lots" {
  tab = short_form_of_stenus()
  expect lines(tab, ".contents") == ["43 specimens in 2 boxes"]
  expect totals(tab) == ["12 Platyphora gemmata", "26 Stenus clarus", "5 cf. Stenus clarus"]
  expect in_box(tab, 1) == ["12 Platyphora gemmata", "12 Stenus clarus"]
  expect in_box(tab, 2) == ["14 Stenus clarus", "5 cf. Stenus clarus"]
  expect lines(tab, ".retained li") == ["4 Stenus clarus"]
  expect figures(tab) == ["52 0 27 3 22", "30 0 16 1 13", "82 0 43 4 35"]
  expect enclosed_from(tab, 1) == ["22 as Stenus clarus", "5 as cf. Stenus clarus"]
  expect enclosed_from(tab, 2) == ["12 as Platyphora gemmata", "4 as Stenus clarus"]
}

test "it stays ticked when the size of box is changed" {
  tab = short_form_of_stenus()
  tab.type("Beetles to a box", "10")
  tab.press("enter")
  expect tab.is_checked(checkbox) and lines(tab, ".contents") == ["43 specimens in 5 boxes"]
  expect in_box(tab, 2) == ["2 Platyphora gemmata", "8 Stenus clarus"]
  expect in_box(tab, 4) == ["8 Stenus clarus", "2 cf. Stenus clarus"]
}

test "a list that only reports what's kept has a short form too" {
  tab = open_tab(chrysomelids)
  divide(tab, "12 Platyphora gemmata", 12, "Platyphora gemmata", "Keeping")
  tab.visit(thornleigh)
  tab.click(checkbox)
  expect lines(tab, ".contents") == ["No specimens enclosed"]
  expect lines(tab, ".retained li") == ["12 Platyphora gemmata"]
  expect figures(tab)[1] == "30 0 0 12 18"
}

test "a holotype is still listed by itself in every part of the short form" {
  tab = open_tab("/packing")
  tab.click(checkbox)
  expect totals(tab)
    == ["1 Agra lucens Holotype", "6 Agra lucens", "15 Lebia nebulosa", "8 Oreodera fumosa"]
  expect in_box(tab, 1) == ["1 Agra lucens Holotype"]
  expect in_box(tab, 2) == ["6 Agra lucens", "15 Lebia nebulosa", "3 Oreodera fumosa"]
  expect lines(tab, ".returned-as")[..3]
    == ["1 as Agra lucens Holotype", "6 as Agra lucens", "11 as Lebia nebulosa"]
  expect tab.count(css(".box .type-label")) == 1
}

test "the rest of the sheet is the same in both forms" {
  tab = open_tab("/packing")
  rest = ".sheet :is(.dated, dd, .contents, h3, .box h4, tfoot, .as-lent, .outcome, footer)"
  full = (lines(tab, rest), figures(tab))
  tab.click(checkbox)
  expect (lines(tab, rest), figures(tab)) == full and totals(tab).has("6 Agra lucens")
}

test "what's kept is totaled under each loan, before that loan's permission" {
  tab = open_tab("/lots/7")
  divide(tab, "22 Carabidae", 2, "Agra lucens", "Keeping")
  tab.click("Packing")
  tab.click(checkbox)
  expect lines(tab, ".retained :is(h4, li, p)") == [
    "Loan E-114",
    "1 Agra lucens",
    "Permission: One paratype of each new species (letter from M. Okafor)",
    "Loan E-231",
    "2 Agra lucens",
  ]
}

test "it stays ticked for the next museum's list, but isn't ticked in another tab" {
  (tab, other) = (open_tab("/packing"), open_tab(valdoro))
  tab.click(checkbox)
  tab.click(role(:tab, "Museo de Historia Natural de Valdoro 22"))
  expect tab.is_checked(checkbox) and totals(tab)[0] == "5 Agra lucens"
  expect not other.is_checked(checkbox) and totals(other)[0] == "5 Agra lucens Paratype"
}

test "the CSV and what's filed are the full list, even while it's ticked" {
  set_time_limit(120s)
  tab = short_form_of_stenus()
  unticked = open_tab("/", browser: "laptop")
  paste_worksheet(unticked, pasted(stenus))
  unticked.click("Apply")
  unticked.visit(thornleigh)
  csv = csv_of(unticked)
  expect csv_of(tab) == csv and csv.contains("TUIC 1")
  send(tab)
  send(unticked)
  expect saved_work(tab) == saved_work(unticked)
  expect tab.is_checked(checkbox) and csv_of(tab) == csv
  tab.click(checkbox)
  expect in_box(tab, 1) == [
    "12 Platyphora gemmata L-07, lot 2",
    "1 Stenus clarus Paratype TUIC 1 L-07, lot 1",
    "1 Stenus clarus Paratype TUIC 2 L-07, lot 1",
    "4 Stenus clarus L-07, lot 2",
    "6 Stenus clarus teneral L-07, lot 1",
  ]
}

test "a filed list's short form has the names that it was sent with" {
  set_time_limit(120s)
  tab = short_form_of_stenus()
  send(tab)
  (filed, short) = (tab.address(), lines(tab, ".sheet"))
  tab.click("Species")
  rename(tab, "Stenus clarus", "Stenus obscurus")
  expect tab.is_visible("30 beetles are now Stenus obscurus.")
  tab.visit(filed)
  tab.click(checkbox)
  expect totals(tab) == ["12 Platyphora gemmata", "26 Stenus clarus", "5 cf. Stenus clarus"]
  expect lines(tab, ".sheet") == short
}

test "a list that was filed long ago has a short form, and its names aren't respelled" {
  tab = open_tab("/")
  restore(tab, misspelled_backup)
  tab.visit("/shipments/5")
  tab.click(checkbox)
  expect totals(tab) == ["4 Undet. carabidae"] and in_box(tab, 1) == totals(tab)
  expect enclosed_from(tab, 1) == ["4 as Undet. carabidae"]
}

fn with_a_thousand_notes() -> BrowserTab {
  tab = open_tab("/loans/14")
  add_lot(tab, "1000", "Carabidae")
  paste_worksheet(tab, pasted(thousand_rows))
  tab.click("Apply")
  tab.visit(thornleigh)
  tab
}

test "a thousand lines come to fifty totals, and the printout has no checkbox" {
  set_time_limit(180s)
  tab = with_a_thousand_notes()
  expect tab.count(css(".box li")) == 1000
  tab.click(checkbox)
  expect totals(tab) == List.filled_by(50, i => "20 Agra sp. {i}").sorted()
  expect tab.count(css(".box")) == 42 and tab.count(css(".box li")) == 83
  expect tab.is_visible(css("[type=checkbox]"))
  tab.set_printing(true)
  expect tab.is_visible(css("h2 small", text: "Short form"))
  expect not tab.is_visible(css("[type=checkbox]")) and tab.count(css(".box li")) == 83
}

test "on a phone, the short form fits, and the checkbox stays in view as the sheet shrinks" {
  set_time_limit(180s)
  tab = with_a_thousand_notes()
  tab.resize(360, 740)
  for is_ticked in [true, false] {
    tab.click(checkbox)
    expect tab.is_checked(checkbox) == is_ticked
    expect not tab.overflows_horizontally(css("html"))
    expect not tab.overflows_horizontally(css(".sheet"))
    expect 0 < tab.bounding_box(css("[type=checkbox]")).y < 740
  }
}
