import test_tabs { css, open_tab, role }
import ../steps {
  balance, carabids, chrysomelids, correct_kestrel_bay, csv_of, divide, figures, kestrel_bay,
  rename, reopen, saved_work, send, set_saved_work, staphylinids, thornleigh, trays,
}

with test_tabs

test "a shipment is filed, and its beetles count as sent back" {
  tab = open_tab("/packing")
  tab.click("Mark as sent")
  expect tab.has_text(
    css(".summary"),
    "30 specimens in 3 boxes, and word of 1 that you're keeping.",
  )
  tab.type("Date sent", "2027-02-27")
  tab.type("Tracking number", "RX 42")
  tab.click("Record shipment")
  expect tab.texts(css(".dated")) == ["Sent Feb 27, 2027 Tracking RX 42"]
  tab.click("Packing")
  expect tab.is_visible("Nothing is packed for Kestrel Bay Museum.")
  expect tab.texts(css(".shipments li")) == ["Feb 27, 2027 30 specimens in 3 boxes"]
  tab.click("Desk")
  expect balance(tab) == ["288", "30", "22", "4", "232"]
}

test "a lot shows what's been settled, and only what was kept can be put back" {
  tab = open_tab(kestrel_bay)
  send(tab)
  tab.visit(carabids)
  expect trays(tab, "returned").is_empty() and trays(tab, "kept").is_empty()
  expect tab.texts(css(".settled li")) == [
    "1 Agra lucens Holotype ♂, KBM 40217 Sent back Mar 1, 2027",
    "6 Agra lucens Paratype Sent back Mar 1, 2027",
    "1 Agra lucens Paratype Put back Reported as kept Mar 1, 2027",
    "11 Lebia nebulosa Sent back Mar 1, 2027",
  ]
}

test "a filed list keeps the old name, its lot shows both, and reopening gives back the new one" {
  set_time_limit(120s)
  tab = open_tab(kestrel_bay)
  send(tab)
  (filed, sheet, csv) = (tab.address(), tab.texts(css(".sheet")), csv_of(tab))
  tab.click("Species")
  rename(tab, "Agra lucens", "Agra fulgens")
  rename(tab, "Agra fulgens", "Agra splendens")
  tab.visit(carabids)
  expect tab.texts(css(".settled li > span:first-child")) == [
    "1 Agra splendens Holotype ♂, KBM 40217 (listed as Agra lucens)",
    "6 Agra splendens Paratype (listed as Agra lucens)",
    "1 Agra splendens Paratype (listed as Agra lucens)",
    "11 Lebia nebulosa",
  ]

  tab.visit(filed)
  tab.reload()
  expect tab.texts(css(".sheet")) == sheet and csv_of(tab) == csv
  expect csv.contains("Agra lucens") and not csv.contains("splendens")
  reopen(tab)
  expect tab.texts(css(".contents")) == ["30 specimens in 3 boxes"]
  expect tab.texts(css(".species td"))[..4]
    == ["Agra splendens Holotype ♂, KBM 40217", "1", "Agra splendens Paratype", "6"]
  expect not tab.screen().contains("lucens")
}

test "a second list counts the first as returned earlier, and the filed one doesn't change" {
  tab = open_tab(kestrel_bay)
  send(tab)
  filed = tab.address()
  tab.visit(carabids)
  divide(tab, "20 Carabidae", 4, "Lebia nebulosa", "Going back")
  tab.click("Packing")
  expect figures(tab)[..4] == ["48 18 4 1 25", "17 8 0 0 9", "14 0 0 0 14", "79 26 4 1 48"]
  expect tab.texts(css(".species td")) == ["Lebia nebulosa", "4", "4"]
  expect tab.count(css(".retained")) == 0
  tab.visit(filed)
  expect figures(tab)[0] == "48 0 18 1 29" and tab.count(css(".retained")) == 1
}

test "a loan leaves the desk once the last of it is sent, and later lists leave it out" {
  tab = open_tab("/lots/7")
  tab.click("Return 22 Carabidae")
  tab.click("Desk")
  expect tab.is_visible("Loan E-231")
  tab.click("Packing")
  send(tab)
  expect tab.texts(css(".outcome"))[1] == "Nothing is still held, so this closes the loan."
  tab.click("Desk")
  expect not tab.is_visible("Loan E-231")
  tab.visit(carabids)
  tab.click("Return 20 Carabidae")
  tab.click("Packing")
  expect tab.texts(css(".reconciliation h3")) == ["Reconciliation of loan E-114"]
}

test "only the latest parcel can be reopened, which puts its beetles back on the packing list" {
  tab = open_tab(kestrel_bay)
  send(tab)
  first = tab.address()
  tab.visit(carabids)
  tab.click("Return 9 Calleida vespertina")
  tab.click("Packing")
  send(tab)
  second = tab.address()
  tab.visit(first)
  expect not tab.is_visible("Reopen this parcel")
  tab.visit(second)
  reopen(tab)
  expect tab.texts(css(".contents")) == ["9 specimens in 1 box"] and tab.is_visible("Mark as sent")
  expect tab.count(css(".shipments li")) == 1
}

test "reopening asks first, with the date and the tracking number, and Undo brings both back" {
  tab = open_tab("/packing")
  send(tab, date: "2027-02-27", tracking: "RX 4471")
  (filed, saved) = (tab.address(), saved_work(tab))
  tab.click("Reopen this parcel")
  expect tab.has_text(css("dialog"), "sent Feb 27, 2027, and its tracking number, RX 4471.")
  tab.click("Cancel")
  expect (tab.address(), saved_work(tab)) == (filed, saved)
  reopen(tab)
  expect tab.is_visible("Mark as sent") and tab.count(css(".shipments li")) == 0
  tab.click("Undo")
  tab.visit(filed)
  expect tab.texts(css(".dated")) == ["Sent Feb 27, 2027 Tracking RX 4471"]
}

test "a yes doesn't withdraw a parcel that another tab has sent in place of the one asked about" {
  elsewhere = open_tab(kestrel_bay)
  send(elsewhere)
  tab = open_tab(elsewhere.address())
  tab.click("Reopen this parcel")
  expect tab.has_text(css("dialog"), "the list that was sent Mar 1, 2027. Its beetles")
  elsewhere.click("Undo")
  elsewhere.click("Packing")
  send(elsewhere, tracking: "RX 4471")
  tab.click("Reopen")
  expect tab.screen().contains("This list has just been changed in another tab.")
  expect tab.texts(css(".dated")) == ["Sent Mar 1, 2027 Tracking RX 4471"]
}

test "undoing a shipment withdraws its list, and undoing a reopening files it again" {
  tab = open_tab(kestrel_bay)
  send(tab)
  filed = tab.address()
  tab.click("Undo")
  expect tab.is_visible("There's no such shipment")
  tab.click("Redo")
  reopen(tab)
  expect tab.texts(css(".retained li")) == ["1 Agra lucens Paratype E-114, lot 1"]
  tab.click("Undo")
  expect tab.is_visible("Nothing is packed for Kestrel Bay Museum.")
  tab.visit(filed)
  expect figures(tab)[0] == "48 0 18 1 29"
}

test "a parcel that another tab has just recorded isn't recorded twice" {
  (first, second) = (open_tab("/packing"), open_tab("/"))
  first.click("Mark as sent")
  second.click("Packing")
  send(second)
  expect not first.is_visible("Record shipment")
  expect first.count(css(".shipments li")) == 1
}

test "a list that another tab has just changed isn't filed unseen" {
  elsewhere = open_tab(carabids, browser: "laptop")
  elsewhere.click("Return 9 Calleida vespertina")
  tab = open_tab("/packing")
  tab.click("Mark as sent")
  set_saved_work(tab, saved_work(elsewhere), is_heard: false)
  expect tab.has_text(css(".summary"), "30 specimens in 3 boxes")
  tab.click("Record shipment")
  expect tab.count(css(".shipments li")) == 0
  expect tab.texts(role(:alert))
    == ["This list has just been changed in another tab. Check it against the parcel first."]
  expect tab.has_text(css(".summary"), "39 specimens in 3 boxes")
  tab.click("Record shipment")
  expect tab.texts(css(".shipments li")) == ["Mar 1, 2027 39 specimens in 3 boxes"]
}

test "beetles that another tab packs while the dialog is open aren't recorded as sent" {
  (first, second) = (open_tab("/packing"), open_tab(carabids))
  first.click("Mark as sent")
  second.click("Return 9 Calleida vespertina")
  first.click("Record shipment")
  expect balance(second) == ["48", "0", "27", "1", "20"]
  expect first.has_text(role(:alert), "Check it against the parcel first.")
}

// A change to each part of a list. None of them alters the figures that the dialog gives.
const changes: List<(Text, Text, Text, Text, Text)> = [
  ("/lots/4", "Name or divide 8 Oreodera fumosa", "Name", "Oreodera nova", "Apply"),
  ("/loans/2", "Correct lot 3", "Number borrowed", "41", "Save"),
  ("/loans/2", "Edit loan", "Due back", "2028-01-01", "Save"),
  ("/loans", "Edit KBM", "Address", "1 New Road", "Save"),
]

test "a list that changes in any way while the dialog is open is only filed after a warning" {
  set_time_limit(120s)
  (address, button, field, typed, accept) = changes[each(0..changes.size)]
  (tab, elsewhere) = (open_tab("/packing"), open_tab(address, browser: "laptop"))
  tab.click("Mark as sent")
  tab.type("Tracking number", "RX 42")
  elsewhere.click(button)
  elsewhere.type(field, typed)
  elsewhere.click(accept)
  theirs = saved_work(elsewhere)
  set_saved_work(tab, theirs, is_heard: each(true, false))
  tab.click("Record shipment")
  expect saved_work(tab) == theirs
  expect tab.has_text(role(:alert), "Check it against the parcel first.")
  tab.click("Record shipment")
  expect tab.texts(css(".dated")) == ["Sent Mar 1, 2027 Tracking RX 42"]
  elsewhere.click("Packing")
  expect tab.texts(css(".sheet :is(dd, td, .outcome)"))
    == elsewhere.texts(css(".sheet :is(dd, td, .outcome)"))
}

test "the latest parcel is the one that was recorded last, whatever its date" {
  set_time_limit(120s)
  tab = open_tab(staphylinids)
  tab.click("Return 52 Staphylinidae")
  tab.visit(thornleigh)
  send(tab, date: "2027-02-20")
  tab.visit(chrysomelids)
  tab.click("Keep 12 Platyphora gemmata")
  tab.visit(thornleigh)
  send(tab, date: "2027-02-10")
  expect tab.texts(css(".shipments li"))
    == ["Feb 10, 2027 No specimens enclosed", "Feb 20, 2027 52 specimens in 3 boxes"]
  expect tab.is_visible("Reopen this parcel")
  expect csv_of(tab).lines()[1..] == [`"L-07, lot 2",Chrysomelidae,Platyphora gemmata,,,12,Kept`]
  tab.click("Feb 20, 2027")
  expect not tab.is_visible("Reopen this parcel")
}

test "a filed list keeps its museum's name and its loans' numbers, and the next has the new ones" {
  set_time_limit(120s)
  tab = open_tab(kestrel_bay)
  send(tab)
  filed = tab.address()
  correct_kestrel_bay(tab, "Kestrel Institute", "KI", "E-500")
  tab.visit(filed)
  expect tab.texts(css("h1")) == ["Sent to Kestrel Bay Museum"]
  expect tab.texts(css(".reconciliation h3"))
    == ["Reconciliation of loan E-114", "Reconciliation of loan E-231"]
  tab.click("Download as CSV")
  expect tab.downloads().last()?.name == "packing-list-KBM.csv"

  tab.visit(carabids)
  tab.click("Return 9 Calleida vespertina")
  tab.click("Packing")
  expect tab.texts(css(".box li")) == ["9 Calleida vespertina E-500, lot 1"]
  tab.click("Download as CSV")
  expect tab.downloads().last()?.name == "packing-list-KI.csv"
}
