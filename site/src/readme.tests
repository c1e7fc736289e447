// Follows the example in README.md, so a change to either needs one to the other.
import test_tabs { css, open_tab }
import ./steps { add_loan, add_lot, add_museum, figures, send }

test "a borrowed lot becomes the packing list that README.md describes" with test_tabs {
  set_time_limit(120s)
  tab = open_tab("/")
  tab.click("Start with my own loans")
  tab.click("Clear the desk")
  add_museum(tab, "Fen Museum", "FEN")
  add_loan(tab, "FEN", "F-7", "2027-05-01")
  add_lot(tab, "40", "Dytiscidae")
  tab.click("Dytiscidae")
  for (left, count, status, fate) in [
    (40, 1, "Holotype", "Going back"),
    (39, 27, "Not a type", "Going back"),
    (12, 2, "Paratype", "Keeping"),
  ] {
    tab.click("Name or divide {left} Dytiscidae")
    tab.type("How many", "{count}")
    tab.type("Name", "Agabus palustris")
    tab.type("Type status", status)
    tab.click(css("dialog label", text: fate))
    tab.click("Apply")
  }

  tab.click("Packing")
  expect tab.texts(css(".contents")) == ["28 specimens in 3 boxes"]
  expect tab.texts(css(".box h4 small")) == ["1 primary type", "24 specimens", "3 specimens"]
  expect tab.texts(css(".retained :is(h3, li)"))
    == ["Kept by permission", "2 Agabus palustris Paratype F-7, lot 1"]
  expect tab.texts(css(".as-lent")) == ["1. Dytiscidae"] and figures(tab)[0] == "40 0 28 2 10"
  expect tab.is_visible("10 specimens remain on loan, due May 1, 2027.")

  tab.type("Your name and address", "Ada Byron")
  tab.click("Print")
  send(tab)
  tab.click("Desk")
  expect tab.texts(css(".left")) == ["10 of 40"]
}
