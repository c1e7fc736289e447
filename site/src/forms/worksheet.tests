// The worksheet as she meets it on the page. Each test starts from the example loans.
import csv
import test_tabs { BrowserTab, css, open_tab, role }
import ../old_backups { misspelled_backup, three_more_holotypes }
import ../rules/fixtures { headings, pasted }
import ../steps {
  add_lot, carabids, chrysomelids, correct_kestrel_bay, figures, kestrel_bay, mark_holotype,
  paste_worksheet, put_back, restore, saved_work, send, set_saved_work, staphylinids, thornleigh,
  thousand_rows, valdoro, worksheet_field, worksheet_of,
}

with test_tabs

fn cells_of(worksheet: Str) -> List<List<Text>> {
  csv.rows(worksheet, ',') catch _ { panic("that isn't CSV") }
}

// Its rows without the headings, with a bar between the cells.
fn rows_of(worksheet: Str) -> List<Text> { cells_of(worksheet)[1..].map(row => row.join("|")) }

// How many rows it has, and what they come to.
fn size_of(worksheet: Str) -> (Int, Int) {
  rows = cells_of(worksheet)[1..].list()
  (rows.size, rows.sum(row => row[6].to_int() else panic("that isn't a count")))
}

fn previewed(tab: BrowserTab) -> List<Text> {
  tab.texts(css(".change :is(h3, p, tbody tr)")).filter(it => not it.is_empty())
}

fn expect_no_change(tab: BrowserTab, text: Str) {
  paste_worksheet(tab, text)
  expect tab.texts(css("#outcome")) == ["Nothing would change."]
}

// Tries to apply it all the same, and returns the faults that are listed.
fn refused(tab: BrowserTab, text: Str) -> List<Text> {
  saved = saved_work(tab)
  paste_worksheet(tab, text)
  typed = tab.value(worksheet_field)
  tab.click("Apply")
  expect tab.texts(role(:alert)) == ["Nothing was applied. Mend the faults first."]
  expect saved_work(tab) == saved and tab.value(worksheet_field) == typed
  expect previewed(tab).is_empty()
  tab.texts(css(".faults li"))
}

fn contents_of(tab: BrowserTab, packing_list: Str) -> Text {
  tab.visit(packing_list)
  tab.texts(css(".contents")).join("")
}

const stenus: List<Text> = [
  "TUIC|L-07, lot 1|Staphylinidae|stenus  Clarus|holotype|♂|1|going back",
  "TUIC|L-07, lot 1|Staphylinidae|Stenus clarus|Paratype||9|Going back",
  "TUIC|L-07, lot 1|Staphylinidae|NR paederus|||20|Going back",
  "tuic|l-07, Lot 1|staphylinidae|Stenus clarus|Paratype||2|Keeping",
  "TUIC|L-07, lot 1|Staphylinidae|nr. Paederus|||5|Going back",
  "TUIC|L-07, lot 1|Staphylinidae||||15|",
]

const two_museums: List<Text> = [
  "KBM|E-231, lot 1|Carabidae|Lebia obscura|||10|Going back",
  "MHNV|P-0931, lot 3|Scarabaeidae|Canthon cupreolus|||21|Going back",
  "KBM|E-231, lot 1|Carabidae||||16|On the desk",
]

// The rows for Stenus, with something replaced in one of them.
fn stenus_with(row: Int, right: Str, wrong: Str) -> List<Text> {
  var rows = copy stenus
  rows[row] = rows[row].replace(right, wrong)
  rows
}

test "the worksheet has each tray that isn't settled, in the screens' order, whatever the search" {
  tab = open_tab("/")
  tab.type("Find a lot", "bolivia")
  tab.click("Download worksheet")
  file = tab.downloads()[0]
  expect file.name == "worksheet-2027-03-01.csv" and size_of(file.text()) == (27, 288)
  expect cells_of(file.text())[0].join("|")
    == "Museum|Lot|Lent as|Name|Type status|Note|Specimens|Where"
  expect rows_of(file.text())[..6] == [
    "KBM|E-114, lot 1|Carabidae|Calleida vespertina|||9|On the desk",
    "KBM|E-114, lot 1|Carabidae|Carabidae|||20|On the desk",
    "KBM|E-114, lot 1|Carabidae|Agra lucens|Holotype|♂, KBM 40217|1|Going back",
    "KBM|E-114, lot 1|Carabidae|Agra lucens|Paratype||6|Going back",
    "KBM|E-114, lot 1|Carabidae|Lebia nebulosa|||11|Going back",
    "KBM|E-114, lot 1|Carabidae|Agra lucens|Paratype||1|Keeping",
  ]

  expect Set.of(cells_of(file.text())[1..].map(row => "{row[0]} {row[1]}")).keys() == [
    "KBM E-114, lot 1",
    "KBM E-114, lot 2",
    "KBM E-114, lot 3",
    "MHNV P-0931, lot 1",
    "MHNV P-0931, lot 2",
    "MHNV P-0931, lot 3",
    "TUIC L-07, lot 1",
    "TUIC L-07, lot 2",
    "KBM E-231, lot 1",
  ]
}

type Work = example | odd_note | misspelled | bad_types

test "a fresh worksheet would change nothing, as CSV or with tabs" {
  set_time_limit(120s)
  tab = open_tab(carabids)
  work = Work.all[each(0..Work.all.size)]
  if work == :odd_note {
    tab.click("Name or divide 9 Calleida vespertina")
    tab.type("Note", `+ vial, "dry" ♀`)
    tab.click("Apply")
  } else if work != :example {
    restore(tab, if work == :misspelled { misspelled_backup } else { three_more_holotypes })
  }

  worksheet = worksheet_of(tab)
  expect_no_change(tab, worksheet)
  expect_no_change(tab, pasted(rows_of(worksheet)))
  expect_no_change(tab, pasted(rows_of(worksheet)).replace("'+", "+"))
  tab.click("Apply")
  expect tab.texts(role(:alert)) == ["There's nothing to apply."]
}

test "a paste is previewed, applied and undone as one step" {
  set_time_limit(120s)
  tab = open_tab("/")
  paste_worksheet(tab, pasted(stenus))
  expect previewed(tab) == [
    "L-07, lot 1: Staphylinidae",
    "Thornleigh University Insect Collection. From 1 tray to 5.",
    "nr. Paederus Going back New 0 25",
    "Stenus clarus Holotype ♂ Going back New 0 1",
    "Stenus clarus Paratype Going back New 0 9",
    "Stenus clarus Paratype Keeping New 0 2",
    "Staphylinidae On the desk 37 fewer 52 15",
  ]

  tab.click("Cancel")
  expect tab.is_disabled("Undo")
  paste_worksheet(tab, pasted(stenus))
  tab.click("Apply")
  expect tab.is_visible("The worksheet changed 1 lot.")
  expect_no_change(tab, pasted(stenus))
  tab.click("Cancel")
  tab.click("Undo")
  expect tab.texts(css(".loan:nth-of-type(3) .lot:first-child li")) == ["52 Staphylinidae"]
  expect tab.is_disabled("Undo")
  tab.click("Redo")

  expect contents_of(tab, thornleigh) == "35 specimens in 3 boxes"
  expect tab.texts(css(".for-types li")) == ["1 Stenus clarus Holotype ♂ L-07, lot 1"]
  expect tab.texts(css(".species tbody tr")).filter(it => it.contains("Paederus"))
    == ["nr. Paederus 25"]
  expect figures(tab)[0] == "52 0 35 2 15"
}

test "columns come in any order, and one paste can change several museums' lots" {
  tab = open_tab("/")
  lines = pasted(two_museums)
    .lines()
    .map(it => it.split('\t').list().map(cell => "{cell}").reversed().join("\t"))
  paste_worksheet(tab, "{lines[0]}\tLocality\n{lines[1..].join("\tPeru\n")}")
  expect previewed(tab) == [
    "E-231, lot 1: Carabidae",
    "Kestrel Bay Museum. From 2 trays to 2.",
    "Lebia nebulosa Going back Emptied 4 0",
    "Lebia obscura Going back New 0 10",
    "Carabidae On the desk 6 fewer 22 16",
    "P-0931, lot 3: Scarabaeidae",
    "Museo de Historia Natural de Valdoro. From 2 trays to 1.",
    "Canthon cupreolus On the desk Emptied 13 0",
    "Canthon cupreolus Going back New 0 21",
    "Scarabaeidae On the desk Emptied 8 0",
  ]

  tab.click("Apply")
  expect contents_of(tab, kestrel_bay) == "36 specimens in 3 boxes"
  expect tab.texts(css(".species tbody tr")).filter(it => it.starts_with("Lebia"))
    == ["Lebia nebulosa 11", "Lebia obscura 10"]
  expect contents_of(tab, valdoro) == "43 specimens in 2 boxes"
}

test "any fault refuses the whole paste, and all are listed" {
  set_time_limit(120s)
  tab = open_tab("/")
  short = "TUIC L-07, lot 1 has 52 unsettled beetles, but its rows come to"
  syntype =
    "Line 3: Type status is “Syntype”. It can be Holotype, Lectotype, Neotype, Paratype or blank."
  lost = "Line 6: Where is “Lost”. It can be On the desk, Going back, Keeping or blank."
  whole = "It has to be a whole number from 1 to 9999."
  for (row, right, wrong, faults) in [
    (5, "15", "14", "{short} 51."),
    (1, "TUIC", "KBM", "Line 3: Lot is “L-07, lot 1”, and KBM has no such lot. {short} 43."),
    (1, "lot 1", "lot 9", "Line 3: Lot is “L-07, lot 9”, and TUIC has no such lot. {short} 43."),
    (
      1,
      "Staphylinidae",
      "Carabidae",
      "Line 3: Lent as is “Carabidae”, but TUIC L-07, lot 1 was lent as Staphylinidae.",
    ),
    (1, "Paratype", "Syntype", syntype),
    (4, "Going back", "Lost", lost),
    (1, "9", "0", "Line 3: Specimens is “0”. {whole}"),
    (1, "9", "2.5", "Line 3: Specimens is “2.5”. {whole}"),
    (1, "9", "", "Line 3: Specimens is blank. {whole}"),
  ] {
    expect refused(tab, pasted(stenus_with(row, right, wrong) + two_museums)).join(" ") == faults
  }

  two_faults =
    stenus_with(1, "Paratype", "Syntype")[..4] + stenus_with(4, "Going back", "Lost")[4..]
  expect refused(tab, pasted(two_faults)) == [syntype, lost]
  no_notes = pasted(
    stenus.map(it => it.replace("|♂", "").replace("e||", "e|").replace("s||", "s|"))
  ).replace("\tNote", "")
  expect refused(tab, no_notes) == ["Line 1: No column is headed “Note”."]
}

test "a new primary type follows the usual rules" {
  set_time_limit(120s)
  tab = open_tab("/")
  if each(false, true) {
    tab.click("Packing")
    send(tab)
  }

  expect refused(tab, pasted(stenus_with(0, "going back", "Keeping")))
    == ["Line 2: A primary type belongs in its museum, and can't be kept."]
  expect refused(tab, pasted(stenus_with(0, "|1|", "|2|")).replace("15", "14"))
    == ["Line 2: A primary type is a single specimen, but this row has 2."]
  expect refused(tab, pasted(stenus_with(0, "stenus  Clarus", "cf. Stenus clarus")))
    == ["Line 2: A primary type defines its species, so its name can't begin with a qualifier."]
  expect refused(tab, pasted(stenus_with(0, "stenus  Clarus", "Agra lucens Erwin")))
    == ["Line 2: Agra lucens already has a primary type, and a species has only one."]
  rival: List<Text> = [
    "KBM|E-231, lot 1|Carabidae|Stenus clarus Sharp|Holotype||1|",
    "KBM|E-231, lot 1|Carabidae||||25|",
  ]
  expect refused(tab, pasted(stenus + rival))[0]
    == "Line 8: Stenus clarus gets a primary type on line 2, and a species has only one."
}

test "a paste can move and annotate a holotype, but not rename or unmark it" {
  set_time_limit(120s)
  tab = open_tab("/")
  rows = rows_of(worksheet_of(tab))
  holotype = "Agra noctiluca|Holotype|♀, MHNV 882|1|On the desk"
  for wrong in [holotype.replace("Holotype", "Paratype"), holotype.replace("noctiluca", "nova")] {
    expect refused(tab, pasted(rows.map(it => it.replace(holotype, wrong)))) == [
      "MHNV P-0931, lot 1 needs a row for its holotype of Agra noctiluca. A paste can't rename or unmark a primary type.",
    ]
  }

  paste_worksheet(
    tab,
    pasted(rows.map(it => it.replace(holotype, "Agra noctiluca|Holotype|♀|1|Going back"))),
  )
  expect previewed(tab)[2..5] == [
    "Agra noctiluca Holotype ♀ Going back New 0 1",
    "Agra noctiluca Holotype ♀, MHNV 882 On the desk Emptied 1 0",
    "Agra lucens Paratype Going back Unchanged 5 5",
  ]

  tab.click("Apply")
  expect contents_of(tab, valdoro) == "23 specimens in 2 boxes"
}

test "saved types that would now be refused can be moved by a paste, but not mended by one" {
  set_time_limit(120s)
  tab = open_tab("/")
  restore(tab, three_more_holotypes)
  text = pasted(rows_of(worksheet_of(tab)))
  expect refused(tab, text.replace("cf. Agra lucens", "Agra nova")) == [
    "KBM E-114, lot 1 needs a row for its holotype of cf. Agra lucens. A paste can't rename or unmark a primary type.",
  ]
  paste_worksheet(tab, text.replace("Holotype\t\t1\tOn the desk", "Holotype\t\t1\tGoing back"))
  tab.click("Apply")
  expect contents_of(tab, kestrel_bay) == "33 specimens in 3 boxes"
}

test "what's been sent leaves the worksheet, and what's put back returns to it" {
  set_time_limit(120s)
  tab = open_tab("/")
  stale = worksheet_of(tab)
  tab.click("Packing")
  send(tab)
  (filed, as_filed) = (tab.address(), tab.texts(css(".parcel")))
  expect refused(tab, stale)
    .has("KBM E-114, lot 1 has 29 unsettled beetles, but its rows come to 48.")
  tab.click("Cancel")
  expect size_of(worksheet_of(tab)) == (21, 257)
  tab.visit(carabids)
  put_back(tab, "1 Agra lucens (paratype)", 1)
  worksheet = worksheet_of(tab)
  expect size_of(worksheet) == (22, 258)

  paste_worksheet(tab, worksheet.replace("Paratype,,1,On the desk", "Paratype,,1,Going back"))
  tab.click("Apply")
  expect contents_of(tab, kestrel_bay) == "1 specimen in 1 box"
  expect figures(tab)[0] == "48 18 1 0 29"
  expect tab.has_text(css(".reconciliation"), "1 reported as kept is no longer kept")
  tab.visit(filed)
  expect tab.texts(css(".parcel")) == as_filed
}

fn delete_first_lot_of_l07(tab: BrowserTab) {
  tab.visit("/loans/14")
  tab.click("Delete lot 1")
  tab.click("Delete")
}

test "a lot keeps its number when the one before it is struck" {
  tab = open_tab(chrysomelids)
  tab.click("Return 12 Platyphora gemmata")
  tab.visit(thornleigh)
  send(tab)
  delete_first_lot_of_l07(tab)
  expect rows_of(worksheet_of(tab)).filter(it => it.starts_with("TUIC"))
    == ["TUIC|L-07, lot 2|Chrysomelidae|Chrysomelidae|||18|On the desk"]
  expect tab.texts(css(".loan:nth-of-type(3) .lot-number")) == ["Lot 2"]
  tab.click("Chrysomelidae")
  expect tab.texts(css(".lot-number")) == ["Lot 2"]
  expect refused(tab, pasted(["TUIC|L-07, lot 1|Chrysomelidae||||18|"]))
    == ["Line 2: Lot is “L-07, lot 1”, and TUIC has no such lot."]
}

test "a row for a deleted lot isn't taken for the lot that has moved up to its number" {
  tab = open_tab("/")
  delete_first_lot_of_l07(tab)
  expect refused(tab, pasted(["TUIC|L-07, lot 1|Staphylinidae||||30|"]))
    == ["Line 2: Lent as is “Staphylinidae”, but TUIC L-07, lot 1 was lent as Chrysomelidae."]
}

test "a row has to give its museum's present code, and its loan's present number" {
  tab = open_tab("/")
  correct_kestrel_bay(tab, "Kestrel Bay Museum", "KBMX", "E-1")
  text = pasted(["KBM|E-114, lot 3|Buprestidae||||14|", "KBMX|E-114, lot 3|Buprestidae||||14|"])
  expect refused(tab, text) == [
    "Line 2: Museum is “KBM”, which isn't the code of any of your museums.",
    "Line 3: Lot is “E-114, lot 3”, and KBMX has no such lot.",
  ]
}

test "an empty desk's worksheet has only its headings, and would change nothing" {
  tab = open_tab("/")
  tab.click("Start with my own loans")
  tab.click("Clear the desk")
  worksheet = worksheet_of(tab)
  expect cells_of(worksheet).map(row => row.join("|")) == [headings]
  expect_no_change(tab, worksheet)
  tab.click("Apply")
  expect tab.texts(role(:alert)) == ["There's nothing to apply."]
}

test "the dialog explains the columns, and fits a phone" {
  set_time_limit(120s)
  tab = open_tab("/")
  tab.resize(360, 740)
  tab.click("Paste worksheet")
  expect tab.texts(css("dialog dt")).join("|") == headings
  for row in [stenus_with(0, "♂", "m".repeat(80)), stenus_with(0, "TUIC", "m".repeat(80))] {
    paste_worksheet(tab, pasted(row))
    expect not tab.overflows_horizontally(css("dialog"))
    expect tab.bounding_box("Apply").y < 740
  }
}

const warning = "Your lots have just been changed in another tab, so nothing was applied. Check the new preview first."

// Previews the rows for Stenus, and then has another tab return the beetles that they're for.
fn preview_and_return_elsewhere(is_heard: Bool) -> BrowserTab {
  (tab, elsewhere) = (open_tab("/"), open_tab(staphylinids, browser: "laptop"))
  paste_worksheet(tab, pasted(stenus))
  elsewhere.click("Return 52 Staphylinidae")
  set_saved_work(tab, saved_work(elsewhere), is_heard: is_heard)
  tab
}

test "if another tab changes a previewed lot, the first try only warns, even by a double click" {
  set_time_limit(120s)
  tab = preview_and_return_elsewhere(each(true, false))
  theirs = saved_work(tab)

  // In a short window, the warning doesn't move the button from under the pointer.
  tab.resize(800, 500)
  if each(false, true) { tab.double_click("Apply") } else { tab.click("Apply") }
  expect saved_work(tab) == theirs and tab.texts(role(:alert)) == [warning]
  expect previewed(tab).has("Staphylinidae Going back Emptied 52 0")
  tab.click("Apply")
  expect contents_of(tab, thornleigh) == "35 specimens in 3 boxes"
}

test "the warning is brought into view from the end of a long preview" {
  tab = preview_and_return_elsewhere(is_heard: true)
  tab.resize(360, 500)
  tab.scroll_by(css("dialog"), 0, 2000)
  tab.click("Apply")
  expect 0 < tab.bounding_box(role(:alert)).y < 350 and tab.is_focused(css("#refusal"))
}

test "editing the text doesn't slip another tab's change past her" {
  tab = preview_and_return_elsewhere(is_heard: true)
  paste_worksheet(tab, pasted(stenus_with(0, "♂", "♀")))
  expect tab.texts(role(:alert)) == [warning]
  expect previewed(tab).has("Staphylinidae Going back Emptied 52 0")
}

test "another tab's change to some other lot is kept, and one that makes a fault shows it" {
  set_time_limit(120s)
  (tab, other) = (open_tab("/"), open_tab(carabids))
  paste_worksheet(tab, pasted(two_museums))
  other.click("Return 9 Calleida vespertina")
  tab.click("Apply")
  expect contents_of(tab, kestrel_bay) == "45 specimens in 3 boxes"

  paste_worksheet(tab, pasted(stenus))
  mark_holotype(other, "20 Carabidae", "Stenus clarus Sharp")
  tab.click("Apply")
  expect tab.texts(role(:alert)) == [warning]
  expect tab.texts(css(".faults li"))
    == ["Line 2: Stenus clarus Sharp already has a primary type, and a species has only one."]
}

test "a thousand rows are applied, and survive a reload" {
  set_time_limit(180s)
  tab = open_tab("/loans/14")
  add_lot(tab, "1000", "Carabidae")
  paste_worksheet(tab, pasted(thousand_rows))
  expect tab.texts(css(".change p"))
    == ["Thornleigh University Insect Collection. From 1 tray to 1,000."]
  tab.click("Apply")
  tab.reload()
  expect contents_of(tab, thornleigh) == "1,000 specimens in 42 boxes"
  expect_no_change(tab, pasted(thousand_rows))
}

test "a row with text beyond the last heading is a fault, but blank cells there aren't" {
  start = "Museum,Lot,Lent as,Name,Type status,Specimens,Where,Note\nTUIC,\"L-07, lot 1\",Staphylinidae,Stenus clarus,,52,,"
  tab = open_tab("/")
  expect refused(tab, start + "male, dry") == [
    "Line 2: There's text beyond the last heading. In CSV, a cell with a comma needs quotation marks.",
  ]
  paste_worksheet(tab, start + each(`"male, dry"`, `"male, dry",,`))
  tab.click("Apply")
  expect rows_of(worksheet_of(tab))
    .has("TUIC|L-07, lot 1|Staphylinidae|Stenus clarus||male, dry|52|On the desk")
}

test "a note keeps an apostrophe of its own, and a no-break space counts as a space" {
  set_time_limit(120s)
  rows: List<Text> = [
    "TUIC | L-07,\u{a0}lot\u{a0}1 | Staphylinidae | Stenus clarus | | '98 trip | 50 | Going\u{a0}back",
    "TUIC | L-07, lot 1 | Staphylinidae | Stenus clarus | | '007 | 1 |",
    "TUIC | L-07, lot 1 | Staphylinidae | Stenus clarus | | '+ vial | 1 |",
  ]

  is_padded = each(false, true)
  tab = open_tab("/")
  paste_worksheet(tab, pasted(rows.map(it => if is_padded {
    it
  } else {
    it.replace(" |", "|").replace("| ", "|")
  })))

  expect tab.texts(css(".faults li")).is_empty()
  tab.click("Apply")
  tab.visit(staphylinids)
  expect steps.trays(tab, "returned") == ["50 Stenus clarus '98 trip"]
  expect steps.trays(tab, "held") == ["1 Stenus clarus + vial", "1 Stenus clarus 007"]
  expect_no_change(tab, worksheet_of(tab))
}
