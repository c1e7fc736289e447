import test_tabs { css, open_tab, wait }
import ../steps { chrysomelids, put_back, send, staphylinids, thornleigh }

with test_tabs

test "the desk adds up every loan" {
  tab = open_tab("/")
  expect tab.texts(css(".balance dt")) == ["Borrowed", "Sent back", "Packed", "Kept", "On the desk"]
  expect tab.texts(css(".balance dd")) == ["288", "0", "52", "4", "232"]
}

test "loans are listed by when they're due" {
  tab = open_tab("/")
  expect tab.texts(css(".loan h2 small"))
    == ["Loan E-114", "Loan P-0931", "Loan L-07", "Loan E-231"]
  expect tab.texts(css(".due .badge"))
    == ["12 days overdue", "in 23 days", "in 160 days", "in 290 days"]
}

test "a lot lists and draws what remains of it" {
  tab = open_tab("/")
  lot = ".loan:first-of-type .lot:first-child"
  expect tab.texts(css("{lot} .left")) == ["29 of 48"]
  expect tab.texts(css("{lot} li")) == ["9 Calleida vespertina", "20 Carabidae"]
  expect tab.texts(css("{lot} .waiting")) == ["18 packed, not yet sent", "1 kept, not yet reported"]
  expect (tab.count(css("{lot} .beetle")), tab.count(css("{lot} .hole"))) == (29, 19)
}

test "a lot is found by a beetle's new name, its place or its museum" {
  tab = open_tab("/")
  tab.type("Find a lot", "LUCENS")
  expect tab.texts(css(".left")) == ["29 of 48", "31 of 36"]
  tab.type("Find a lot", " bolivia")
  expect tab.texts(css(".lot h3")) == ["Buprestidae"]
  tab.type("Find a lot", "tuic")
  expect tab.texts(css(".lot h3")) == ["Staphylinidae", "Chrysomelidae"]
  tab.type("Find a lot", "moth")
  expect tab.is_visible("No lot on your desk matches “moth”.")
}

test "the desk and a lot's screen give its number in its loan, whatever the search" {
  tab = open_tab("/")
  expect tab.texts(css(".lot-number")) == [1, 2, 3, 1, 2, 3, 1, 2, 1].map(it => "Lot {it}")
  tab.type("Find a lot", "bolivia")
  expect tab.texts(css(".lot-number")) == ["Lot 3"]
  tab.click("Buprestidae")
  expect tab.texts(css(".owner")) == ["Lot 3 Property of Kestrel Bay Museum, on loan E-114"]
}

test "a page that's left open overnight counts the new day" {
  tab = open_tab("/")
  wait(24h)
  expect tab.texts(css(".due .badge"))[..2] == ["13 days overdue", "in 22 days"]
}

test "a crowded desk draws fewer beetles in each lot, and still counts them all" {
  set_time_limit(120s)
  tab = open_tab("/loans/2")
  tab.click("Paste lots")
  tab.type("One lot to a line", "50 Histeridae\n".repeat(41))
  tab.click("Add these lots")
  tab.click("Desk")
  lot = ".loan:first-of-type .lot:last-child"
  expect tab.texts(css("{lot} li")) == ["50 Histeridae"]
  expect tab.count(css("{lot} .beetle")) == 20 and tab.texts(css("{lot} .undrawn")) == ["+30"]
}

test "the bar is to scale, and only a holotype has a red label" {
  tab = open_tab("/")
  for (part, count) in [("sent", 0), ("packed", 52), ("kept", 4), ("held", 232)] {
    expect tab.attribute(css(".bar .{part}"), "style") == "flex-grow: {count};"
  }

  expect (tab.count(css(".type-label")), tab.count(css(".type-label.red"))) == (8, 1)
}

test "a lot leaves the desk once nothing of it is owed" {
  tab = open_tab("/lots/5")
  tab.click("Keep 8 Agrilus smaragdulus")
  tab.click("Keep 6 Chrysobothris ardens")
  tab.click("Desk")
  expect tab.texts(css(".loan:first-of-type h3")) == ["Carabidae", "Cerambycidae", "Buprestidae"]
  tab.click("Packing")
  send(tab)
  tab.click("Desk")
  expect tab.texts(css(".loan:first-of-type h3")) == ["Carabidae", "Cerambycidae"]
}

test "a loan whose last beetles are kept stays due, and on the desk, until its museum is told" {
  set_time_limit(120s)
  tab = open_tab(staphylinids)
  tab.click("Return 52 Staphylinidae")
  tab.visit(chrysomelids)
  tab.click("Return 18 Chrysomelidae")
  tab.visit(thornleigh)
  send(tab)
  tab.visit(chrysomelids)
  tab.click("Keep 12 Platyphora gemmata")
  expect tab.texts(css(".due")) == ["Due Aug 8, 2027 in 160 days"]
  tab.click("Loans")
  state = css(".museum:last-of-type li > :last-child")
  expect tab.texts(state) == ["Due Aug 8, 2027 in 160 days"]
  tab.click("Desk")
  expect tab.texts(css(".loan:nth-of-type(3) :is(h2 small, h3, .waiting)"))
    == ["Loan L-07", "Chrysomelidae", "12 kept, not yet reported"]

  tab.visit(thornleigh)
  send(tab)
  expect tab.texts(css(".contents")) == ["No specimens enclosed"]
  tab.click("Loans")
  expect tab.texts(state) == ["Nothing owed"]
  tab.click("Desk")
  expect not tab.is_visible("Loan L-07")

  tab.visit(chrysomelids)
  put_back(tab, "12 Platyphora gemmata", 1)
  tab.click("Loans")
  expect tab.texts(state) == ["Due Aug 8, 2027 in 160 days"]
  tab.click("Desk")
  expect tab.texts(css(".loan:nth-of-type(3) li")) == ["1 Platyphora gemmata"]
}
