// Things that a person does, which several page tests share.
import test_tabs { BrowserTab, css, role }

// In the example, these are Kestrel Bay's loan E-114, and its lot of 48 Carabidae.
pub const first_loan = "/loans/2"
pub const carabids = "/lots/3"

// The two lots of Thornleigh's only loan.
pub const staphylinids = "/lots/15"
pub const chrysomelids = "/lots/16"

// Each museum's packing list.
pub const kestrel_bay = "/packing?museum=1"
pub const valdoro = "/packing?museum=8"
pub const thornleigh = "/packing?museum=13"

// This isn't taken from the store, so that a test fails if the page starts to look elsewhere.
pub const saved_key = "beetle-loans"

pub fn saved_work(tab: BrowserTab) -> Text? { tab.stored(:local, saved_key) }

// Saves as another tab would. Unless it `is_heard`, this tab goes on showing what it had.
pub fn set_saved_work(tab: BrowserTab, text: Str?, is_heard: Bool = true) {
  tab.store(:local, saved_key, text, is_heard: is_heard)
}

// The figures for borrowed, sent back, packed, kept and on the desk.
pub fn balance(tab: BrowserTab) -> List<Text> { tab.texts(css(".balance dd")) }

pub fn trays(tab: BrowserTab, fate: Str) -> List<Text> { tab.texts(css(".fate-{fate} h3")) }

pub fn divide(tab: BrowserTab, tray: Str, count: Int, name: Str, fate: Str = "On the desk") {
  tab.click("Name or divide {tray}")
  tab.type("How many", "{count}")
  tab.type("Name", name)
  tab.click(css("dialog label", text: fate))
  tab.click("Apply")
}

pub fn mark_type(tab: BrowserTab, tray: Str, name: Str, status: Str) {
  tab.click("Name or divide {tray}")
  tab.type("Name", name)
  tab.type("Type status", status)
  tab.click("Apply")
}

pub fn mark_holotype(tab: BrowserTab, tray: Str, name: Str) {
  mark_type(tab, tray, name, "Holotype")
}

pub fn put_back(tab: BrowserTab, reported: Str, count: Int) {
  tab.click("Put back {reported}, reported as kept Mar 1, 2027")
  tab.type("How many", "{count}")
  tab.click("Put back")
}

pub fn rename(tab: BrowserTab, from: Str, to: Str) {
  tab.click("Rename everywhere")
  tab.type("Present name", from)
  tab.type("New name", to)
  tab.click("Rename")
}

// A packing list's reconciliations, by row: borrowed, returned earlier, enclosed, kept and held.
pub fn figures(tab: BrowserTab) -> List<Text> {
  tab.texts(css(".reconciliation td.number")).chunks(5).list().map(row => row.join(" "))
}

pub fn download(tab: BrowserTab, button: Str) -> Text {
  tab.click(button)
  tab.downloads().last()?.text() else panic("it was just downloaded")
}

pub fn csv_of(tab: BrowserTab) -> Text { download(tab, "Download as CSV") }

pub fn worksheet_of(tab: BrowserTab) -> Text {
  tab.click("Desk")
  download(tab, "Download worksheet")
}

// Records the packing list that's shown as sent, today unless it's given a date.
pub fn send(tab: BrowserTab, date: Str = "", tracking: Str = "") {
  tab.click("Mark as sent")
  if not date.is_empty() { tab.type("Date sent", date) }
  if not tracking.is_empty() { tab.type("Tracking number", tracking) }
  tab.click("Record shipment")
}

pub fn reopen(tab: BrowserTab) {
  tab.click("Reopen this parcel")
  tab.click("Reopen")
}

pub fn add_museum(tab: BrowserTab, name: Str, code: Str) {
  tab.click("Add a museum")
  tab.type("Name", name)
  tab.type("Short code", code)
  tab.click("Save")
}

pub fn add_loan(tab: BrowserTab, code: Str, number: Str, due: Str) {
  tab.click("Add a loan from {code}")
  tab.type("Loan number", number)
  tab.type("Due back", due)
  tab.click("Save")
}

// Gives Kestrel Bay this name and code, and its loan E-114 this number.
pub fn correct_kestrel_bay(tab: BrowserTab, name: Str, code: Str, number: Str) {
  tab.click("Loans")
  tab.click("Edit KBM")
  tab.type("Name", name)
  tab.type("Short code", code)
  tab.click("Save")
  tab.click("Loan E-114")
  tab.click("Edit loan")
  tab.type("Loan number", number)
  tab.click("Save")
}

pub fn add_lot(tab: BrowserTab, count: Str, label: Str) {
  tab.type("Count", count)
  tab.type(role(:field, "Lent as"), label)
  tab.click("Add lot")
}

// A long table has an empty row at each end, which stands for those that aren't drawn.
pub fn rows(tab: BrowserTab) -> List<Text> {
  tab.texts(css("tbody tr")).filter(it => not it.is_empty())
}

// Pastes lots into Thornleigh's loan, which has two already.
pub fn paste_into_l07(tab: BrowserTab, lines: Str) {
  tab.click("Loans")
  tab.click("Loan L-07")
  tab.click("Paste lots")
  tab.type("One lot to a line", lines)
  tab.click("Add these lots")
}

pub const worksheet_field = "Rows from your spreadsheet, with their headings"

// Leaves the dialog open at its preview.
pub fn paste_worksheet(tab: BrowserTab, text: Str) {
  if not tab.is_visible(role(:dialog)) {
    tab.click("Desk")
    tab.click("Paste worksheet")
  }

  tab.type(worksheet_field, "")
  tab.paste(worksheet_field, text)
}

// These give 50 names, and a note each, to a lot of 1,000 Carabidae that's been added to L-07.
pub const thousand_rows: List<Text> =
  List.filled_by(1000, i => "TUIC|L-07, lot 3|Carabidae|Agra sp. {i % 50}||TUIC {i}|1|Going back")

pub fn choose_backup(tab: BrowserTab, text: Str) {
  tab.add_file("backup.json", "application/json", text.bytes)
  tab.click("Backup")
  tab.type(css("input[type=file]"), "backup.json")
}

pub fn restore(tab: BrowserTab, text: Str) {
  choose_backup(tab, text)
  tab.click("Restore")
}
