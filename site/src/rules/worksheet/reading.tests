import csv
import ../fixtures {
  agra, carabid, day, headings, holotype, n1, north, north_carabids, north_weevils, pasted, s1,
  send_list, south_carabids, two_museums, weevil,
}
import ../lot { Entry }
import ../paperwork { Museum, Terms }
import ./preview { Preview, preview }
import ./writing { worksheet }

fn faults_in(ledger: Ledger, text: Str) -> List<Text> {
  _ = read_worksheet(ledger, text) catch faults { return faults.all }
  []
}

test "a lot's rows are gathered from wherever they stand, and blanks have their meanings" {
  found = read_worksheet(
    two_museums(),
    pasted([
      " n | n-1, LOT 1 | carabidae | agra  Lucens | HOLOTYPE | ♂ | 1 | going BACK ",
      "N|N-1, lot 2|Curculionidae|\u{200b}|not a type||4|Keeping",
      "{n1}| | | |9",
    ]),
  )

  expect found.keys() == [north_carabids, north_weevils]
  expect found[north_carabids]
    == [Specimen { ..holotype, note: "♂", fate: :returned }] + List.filled(9, carabid)
  expect found[north_weevils] == List.filled(4, Specimen { ..weevil, fate: :kept })
}

test "a name that's in the lot, or that it was lent as, keeps its text there and nowhere else" {
  var ledger = two_museums()
  shown = copy ledger.lots[north_carabids].entry
  ledger.correct_lot(north_carabids, shown, Entry { label: "Undet. carabidae", borrowed: 3 })
  ledger.assign(north_carabids, Specimen { name: "Undet. carabidae" }, 3, Specimen {
    name: "Cf. agra",
  })

  lot = "N|N-1, lot 1|undet carabidae"
  found = read_worksheet(ledger, pasted([
    "{lot}| Cf. agra |||1",
    "{lot}|cf. agra|||1",
    "{lot}|Undet. carabidae|||1",
    "{s1}|Cf. agra|||7",
  ]))

  expect found[north_carabids].map(it => it.name) == ["Cf. agra", "cf. Agra", "Undet. carabidae"]
  expect found[south_carabids][0].name == "cf. Agra"
}

test "every fault is listed, even if a row has several, or a heading is missing" {
  text = pasted([
    "X|N-1, lot 1|Carabidae||Syntype||2.5|Lost",
    "",
    "S|N-1, lot 1|Carabidae||||1",
    "S|S-1, lot 1|||||6",
    "{n1}|\"Agra|||1",
    "{n1}|cf. Agra lucens|Neotype||2|Keeping",
    "{n1}|Agra|Lectotype||",
  ])

  expect faults_in(two_museums(), text.replace("Note", "Remarks")) == [
    "Line 1: No column is headed “Note”.",
    "Line 2: Museum is “X”, which isn't the code of any of your museums.",
    "Line 2: Type status is “Syntype”. It can be Holotype, Lectotype, Neotype, Paratype or blank.",
    "Line 2: Specimens is “2.5”. It has to be a whole number from 1 to 9999.",
    "Line 2: Where is “Lost”. It can be On the desk, Going back, Keeping or blank.",
    "Line 4: Lot is “N-1, lot 1”, and S has no such lot.",
    "Line 5: Lent as is blank, but S S-1, lot 1 was lent as Carabidae.",
    "Line 6: A cell has a line break or an unclosed quotation mark.",
    "Line 7: A primary type belongs in its museum, and can't be kept.",
    "Line 7: A primary type is a single specimen, but this row has 2.",
    "Line 7: A primary type defines its species, so its name can't begin with a qualifier.",
    "Line 8: Specimens is blank. It has to be a whole number from 1 to 9999.",
    "Line 8: A primary type needs a genus and a species, or a working name such as Agra sp. 1.",
    "S S-1, lot 1 has 7 unsettled beetles, but its rows come to 6.",
  ]
}

test "a count is only digits, and a huge one is refused" {
  count = each("0", "-7", "+7", "7.0", "7 7", "10000", "9223372036854775807", "9".repeat(30))
  expect faults_in(two_museums(), pasted(["{s1}||||{count}"]))
    == ["Line 2: Specimens is “{count}”. It has to be a whole number from 1 to 9999."]
}

test "a primary type needs one row, and no more once it's been sent" {
  var ledger = two_museums()
  ledger.assign(north_carabids, carabid, 1, Specimen { ..holotype, fate: :returned })
  row = "{n1}|Agra lucens|Holotype||1"
  second = "Agra lucens already has a primary type, and a species has only one."
  lost = "N N-1, lot 1 needs a row for its holotype of Agra lucens. A paste can't rename or unmark a primary type."
  expect faults_in(ledger, pasted([row, "{n1}||||9"])).is_empty()
  expect faults_in(ledger, pasted([row, row, "{n1}||||8"])) == ["Line 3: {second}"]
  expect faults_in(ledger, pasted(["{n1}|{agra.name}|||10"])) == [lost]
  expect faults_in(ledger, pasted([row.replace("Holo", "Neo"), "{n1}||||9"]))
    == ["Line 2: {second}", lost]
  expect faults_in(ledger, pasted([row.replace("Holo", "Hollow"), "{n1}||||9"])).size == 1
  _ = send_list(edit ledger, north)
  expect faults_in(ledger, pasted([row, "{n1}||||8"])) == ["Line 2: {second}"]
  expect faults_in(ledger, pasted(["{n1}||||9"])).is_empty()
}

table Extra | text: Str | is_blank: Bool {
  empty     | ""        | true
  spaces    | " \u{a0}" | true
  quoted    | "\"\""    | true
  word      | "dry"     | false
  mark      | "'"       | false
}

test "no text is dropped from a row unless the headings' line has a cell above it" (
  spare_headings: List<Extra>,
  extras: List<Extra>,
) {
  separator = each("\t", ",")
  row = each("S|\"S-1, lot 1\"|Carabidae||||7|", "|||||||")
  text = "{headings}{spare_headings.map(it => "|{it.text}").join("")}\n{row}{extras.map(it => "|{it.text}").join("")}"
  faults = faults_in(two_museums(), text.replace("|", separator))
  if extras[min(spare_headings.size, extras.size)..].all(it => it.is_blank) {
    expect faults.is_empty()
  } else {
    expect faults.any(it => it.starts_with("Line 2: There's text beyond the last heading."))
  }
}

const scraps: List<Text> = ["'", "'", "98", "007", " trip", "+", "-", "=", ".", "TRUE", "%"]

test "a typed note is kept as it is, unless it's how the worksheet writes another" (
  picks: List<u8>,
  is_padded: Bool,
) {
  typed = each("", "'") + picks.first_items(4).map(at => scraps[Int(at) % scraps.size]).join("")
  if typed.trim() != typed or typed.starts_with("' ") { return }
  padding = if is_padded { " " } else { "" }
  var ledger = two_museums()
  found = read_worksheet(ledger, pasted(["{s1}|||{padding}{typed}{padding}|7"]))
  ledger.redetermine(found)
  written = csv.rows(worksheet(ledger), ',')[1][5]
  expect found[south_carabids][0].note == typed or written == typed
}

// Adds a museum, each of whose loans has a lot of 2 Carabidae.
fn lend(edit ledger: Ledger, code: Str, numbers: [Text]) {
  museum = ledger.add_museum(Museum { code, name: code })
  for number in numbers {
    loan = ledger.add_loan(museum, Terms { number, due: day("2027-06-01") })
    _ = ledger.add_lot(loan, Entry { label: "Carabidae", borrowed: 2 })
  }
}

table Space | text: Str {
  plain     | " "
  no_break  | "\u{a0}"
  figure    | "\u{2007}"
  narrow    | "\u{202f}"
}

test "any space in a heading, Museum, Lot, Type status or Where can be one that doesn't break" (
  saved: Space,
  spaces: List<Space>,
) {
  var ledger = two_museums()
  lend(edit ledger, "F{saved.text}M", ["F{saved.text}1"])
  plain = pasted([" F M |F 1, lot 1|Carabidae|Agra|Not a type||2|On the desk "])
  var text = ""
  for at, part in plain.split(' ').list() {
    if at > 0 {
      text.add((spaces.get(at % max(spaces.size, 1)) else Space.plain).text)
    }

    text.add(part)
  }

  expect read_worksheet(ledger, text).values() == [List.filled(2, Specimen { name: "Agra" })]
}

test "a fresh worksheet changes nothing, even if codes or loans differ only in their spaces" {
  var ledger = two_museums()
  spaces = each(Space.all.map(it => "{it.text}"), Space.all.reversed().map(it => "{it.text}"))
  for space in spaces { lend(edit ledger, "F{space}M", spaces.map(it => "F{it}1")) }
  expect preview(ledger, worksheet(ledger)) == Preview {}
}
