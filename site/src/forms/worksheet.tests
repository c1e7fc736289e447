// The worksheet as she meets it on the page. Each test starts from the example loans.
import csv
import test_tabs { BrowserTab, css, open_tab }
import ../steps { carabids, chrysomelids, put_back, send, send_to, thornleigh }

with test_tabs

fn download(tab: BrowserTab) -> Text {
  tab.click("Desk")
  tab.click("Download worksheet")
  tab.downloads().last()?.text() else panic("it was just downloaded")
}

fn cells_of(worksheet: Str) -> List<List<Text>> {
  csv.rows(worksheet, ',') catch _ { panic("that isn't CSV") }
}

// Its rows without the headings, with a bar between the cells.
fn rows_of(worksheet: Str) -> List<Text> { cells_of(worksheet)[1..].map(row => row.join("|")) }

// How many rows it has, and what they come to.
fn size_of(worksheet: Str) -> (Int, Int) {
  rows = cells_of(worksheet)[1..].list()
  (rows.size, rows.sum(row => row[6].to_int() else panic("that isn't a count")))
}

test "the worksheet has each tray that isn't settled, in the screens' order, whatever the search" {
  tab = open_tab("/")
  tab.type("Find a lot", "bolivia")
  tab.click("Download worksheet")
  file = tab.downloads()[0]
  expect file.name == "worksheet-2027-03-01.csv" and size_of(file.text()) == (27, 288)
  expect cells_of(file.text())[0].join("|")
    == "Museum|Lot|Lent as|Name|Type status|Note|Specimens|Where"
  expect rows_of(file.text())[..6] == [
    "KBM|E-114, lot 1|Carabidae|Calleida vespertina|||9|On the desk",
    "KBM|E-114, lot 1|Carabidae|Carabidae|||20|On the desk",
    "KBM|E-114, lot 1|Carabidae|Agra lucens|Holotype|♂, KBM 40217|1|Going back",
    "KBM|E-114, lot 1|Carabidae|Agra lucens|Paratype||6|Going back",
    "KBM|E-114, lot 1|Carabidae|Lebia nebulosa|||11|Going back",
    "KBM|E-114, lot 1|Carabidae|Agra lucens|Paratype||1|Keeping",
  ]

  expect Set.of(cells_of(file.text())[1..].map(row => "{row[0]} {row[1]}")).keys() == [
    "KBM E-114, lot 1",
    "KBM E-114, lot 2",
    "KBM E-114, lot 3",
    "MHNV P-0931, lot 1",
    "MHNV P-0931, lot 2",
    "MHNV P-0931, lot 3",
    "TUIC L-07, lot 1",
    "TUIC L-07, lot 2",
    "KBM E-231, lot 1",
  ]
}

test "what's been sent leaves the worksheet, and what's put back returns to it" {
  tab = open_tab("/")
  send(tab)
  expect size_of(download(tab)) == (21, 257)
  tab.visit(carabids)
  put_back(tab, "1 Agra lucens (paratype)", 1)
  expect size_of(download(tab)) == (22, 258)
}

fn delete_first_lot_of_l07(tab: BrowserTab) {
  tab.visit("/loans/14")
  tab.click("Delete lot 1")
  tab.click("Delete")
}

test "a lot keeps its number when the one before it is struck" {
  tab = open_tab(chrysomelids)
  tab.click("Return 12 Platyphora gemmata")
  send_to(tab, thornleigh)
  delete_first_lot_of_l07(tab)
  expect rows_of(download(tab)).filter(it => it.starts_with("TUIC"))
    == ["TUIC|L-07, lot 2|Chrysomelidae|Chrysomelidae|||18|On the desk"]
  expect tab.texts(css(".loan:nth-of-type(3) .lot-number")) == ["Lot 2"]
  tab.click("Chrysomelidae")
  expect tab.texts(css(".lot-number")) == ["Lot 2"]
}
