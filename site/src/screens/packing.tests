import test_tabs { css, open_tab, role }
import ../steps { balance, carabids, csv_of, divide, figures, paste_into_l07, thornleigh, valdoro }

with test_tabs

test "a packing list totals one museum's beetles by species, with the holotype by itself" {
  tab = open_tab("/packing")
  expect tab.texts(css("[role=tab] .badge")) == ["30", "22"]
  expect tab.texts(css(".contents")) == ["30 specimens in 3 boxes"]
  expect tab.texts(css(".species td")) == [
    "Agra lucens Holotype ♂, KBM 40217", "1",
    "Agra lucens Paratype", "6",
    "Lebia nebulosa", "15",
    "Oreodera fumosa", "8",
    "30",
  ]
}

test "each box lists and draws what's in it, and says which lot that came from" {
  tab = open_tab("/packing")
  expect tab.texts(css(".box h4"))
    == ["Box 1 of 3 1 primary type", "Box 2 of 3 24 specimens", "Box 3 of 3 5 specimens"]
  expect tab.texts(css(".box li")) == [
    "1 Agra lucens Holotype ♂, KBM 40217 E-114, lot 1",
    "6 Agra lucens Paratype E-114, lot 1",
    "11 Lebia nebulosa E-114, lot 1",
    "4 Lebia nebulosa E-231, lot 1",
    "3 Oreodera fumosa E-114, lot 2",
    "5 Oreodera fumosa E-114, lot 2",
  ]

  expect tab.count(css(".box .beetle")) == 30
}

test "a holotype that's returned with the rest of its lot still gets a box of its own" {
  tab = open_tab("/lots/10")
  tab.click("Return all of these")
  expect balance(tab) == ["36", "0", "36", "0", "0"]
  tab.visit(valdoro)
  expect tab.texts(css(".contents")) == ["53 specimens in 4 boxes"]
  expect tab.texts(css(".box h4 small"))
    == ["1 primary type", "24 specimens", "24 specimens", "4 specimens"]
  expect tab.texts(css(".box:first-of-type li"))
    == ["1 Agra noctiluca Holotype ♀, MHNV 882 P-0931, lot 1"]
}

test "each loan is reconciled with its paperwork, including the lots that weren't touched" {
  tab = open_tab("/packing")
  expect tab.texts(css(".as-lent"))
    == ["1. Carabidae", "2. Cerambycidae", "3. Buprestidae", "1. Carabidae"]
  expect figures(tab)
    == ["48 0 18 1 29", "17 0 8 0 9", "14 0 0 0 14", "79 0 26 1 52", "26 0 4 0 22", "26 0 4 0 22"]
  expect tab.texts(css(".returned-as")) == [
    "1 as Agra lucens Holotype ♂, KBM 40217",
    "6 as Agra lucens Paratype",
    "11 as Lebia nebulosa",
    "8 as Oreodera fumosa",
    "4 as Lebia nebulosa",
  ]

  expect tab.texts(css(".outcome")) == [
    "52 specimens remain on loan, due Feb 17, 2027.",
    "22 specimens remain on loan, due Dec 16, 2027.",
  ]
  expect tab.texts(css(".retained li")) == ["1 Agra lucens Paratype E-114, lot 1"]
  expect tab.is_visible("Permission: One paratype of each new species (letter from M. Okafor)")
}

test "a beetle that takes the name of another museum's stays on its own museum's list" {
  tab = open_tab(carabids)
  divide(tab, "20 Carabidae", 2, "Cholus palmarum", "Going back")
  tab.click("Packing")
  expect tab.texts(css(".species td"))[4..6] == ["Cholus palmarum", "2"]
  tab.click(role(:tab, "Museo de Historia Natural de Valdoro 22"))
  expect tab.texts(css(".species td"))
    == ["Agra lucens Paratype", "5", "Cholus palmarum", "17", "22"]
}

test "each museum has its own size of box, and a size of none is turned down" {
  tab = open_tab("/packing")
  tab.type("Beetles to a box", "10")
  tab.press("enter")
  expect tab.texts(css(".box h4 small"))
    == ["1 primary type", "10 specimens", "10 specimens", "9 specimens"]
  tab.type("Beetles to a box", "0")
  tab.press("enter")
  expect tab.texts(css(".contents")) == ["30 specimens in 4 boxes"]
  tab.click(role(:tab, "Museo de Historia Natural de Valdoro 22"))
  expect tab.texts(css(".contents")) == ["22 specimens in 1 box"]
}

test "the list is addressed to the museum, from the borrower" {
  tab = open_tab("/packing")
  tab.type("Your name and address", "Ada Byron")
  tab.press("tab")
  expect tab.texts(css(".addresses dd")) == [
    "Kestrel Bay Museum Dr. Miriam Okafor, Entomology 14 Harbor Parade Kestrel Bay 7012",
    "Ada Byron",
  ]
}

test "a museum with nothing packed has no list" {
  tab = open_tab("/packing")
  tab.click(role(:tab, "Thornleigh University Insect Collection"))
  expect tab.is_visible("Nothing is packed for Thornleigh University Insect Collection.")
}

test "the CSV has a row for each line of each box, and for what's kept" {
  tab = open_tab("/packing")
  expect csv_of(tab).lines() == [
    "Lot,Lent as,Name,Type status,Note,Specimens,Where",
    `"E-114, lot 1",Carabidae,Agra lucens,Holotype,"♂, KBM 40217",1,Box 1`,
    `"E-114, lot 1",Carabidae,Agra lucens,Paratype,,6,Box 2`,
    `"E-114, lot 1",Carabidae,Lebia nebulosa,,,11,Box 2`,
    `"E-231, lot 1",Carabidae,Lebia nebulosa,,,4,Box 2`,
    `"E-114, lot 2",Cerambycidae,Oreodera fumosa,,,3,Box 2`,
    `"E-114, lot 2",Cerambycidae,Oreodera fumosa,,,5,Box 3`,
    `"E-114, lot 1",Carabidae,Agra lucens,Paratype,,1,Kept`,
  ]
}

test "a qualified name has its own total after the plain name, with the qualifier upright" {
  tab = open_tab(carabids)
  divide(tab, "20 Carabidae", 5, "NR lebia", "Going back")
  divide(tab, "15 Carabidae", 2, "Cf. agra Lucens", "Going back")
  tab.click("Packing")
  expect tab.texts(css(".contents")) == ["37 specimens in 3 boxes"]
  expect tab.texts(css(".species td")) == [
    "Agra lucens Holotype ♂, KBM 40217", "1",
    "Agra lucens Paratype", "6",
    "cf. Agra lucens", "2",
    "nr. Lebia", "5",
    "Lebia nebulosa", "15",
    "Oreodera fumosa", "8",
    "37",
  ]

  expect tab.texts(css(".species i"))[2..4] == ["Agra lucens", "Lebia"]
  expect csv_of(tab).lines()[3..5] == [
    `"E-114, lot 1",Carabidae,cf. Agra lucens,,,2,Box 2`,
    `"E-114, lot 1",Carabidae,nr. Lebia,,,5,Box 2`,
  ]
}

test "her address is on the list and saved as she types it, without leaving the field" {
  tab = open_tab("/packing")
  tab.type("Your name and address", "Ada Byron")
  if each(true, false) { tab.reload() }
  expect tab.texts(css(".addresses dd"))[1] == "Ada Byron"
}

test "a stretch of typing in her address is one step to undo" {
  tab = open_tab("/packing")
  before = tab.value("Your name and address")
  for round in ["Ada", "Mary"] {
    for typed in [round, "{round} B", "{round} Byron"] { tab.type("Your name and address", typed) }
    tab.click("Undo")
    expect tab.value("Your name and address") == before and tab.is_disabled("Undo")
  }

  tab.click("Redo")
  expect tab.texts(css(".addresses dd"))[1] == "Mary Byron" and tab.is_disabled("Redo")
}

test "capitals in a genus, a subgenus or a species don't split its total" {
  set_time_limit(120s)
  lots: List<Text> = [
    "3 Carabus (Morphocarabus) Monilis",
    "4 CARABUS (MORPHOCARABUS) MONILIS",
    "2 Carabus (morphocarabus) monilis",
    "1 Carabus monilis",
    "5 Carabus Mülleri",
    "6 Carabus mülleri",
  ]

  tab = open_tab("/")
  paste_into_l07(tab, lots.join("\n"))
  for at, lot in lots {
    tab.visit("/lots/{17 + at}")
    tab.click(css("button[aria-label^='Return {lot.cut(' ').0} ']"))
  }

  tab.visit(thornleigh)
  expect tab.texts(css(".species td")) == [
    "Carabus (Morphocarabus) monilis",
    "9",
    "Carabus monilis",
    "1",
    "Carabus mülleri",
    "11",
    "21",
  ]
}
