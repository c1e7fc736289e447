test "a lot is read from a sentence, or from a spreadsheet's columns in either order" {
  line =
    each("48 carabidae, Peru, 1998", "48\tCarabidae\tPeru\t1998", "Carabidae\t48\t\tPeru, 1998\r\n")
  expect read_entries(line) == [Entry { label: "Carabidae", details: "Peru, 1998", borrowed: 48 }]
}

test "blank lines are skipped, but count toward a bad line's number" {
  expect read_entries("\n3 Agra\n \n4 Lebia\n").map(it => it.borrowed) == [3, 4]
  bad = each(
    "Agra",
    "12",
    "0 Agra",
    "-3 Agra",
    "1,200 Agra",
    "1 200 Agra",
    "10000 Agra",
    "Count\tName",
    "3\t4",
  )
  expect read_entries("3 Agra\n\n{bad}\n4 Lebia") fails UnreadableLine { number: 3 }
}

test "any text is read whole, or not at all" (text: Text) {
  entries = read_entries(text) catch _ { return }
  expect entries.size == text.lines().count(line => not line.is_blank())
}

table Sign | text: Str {
  absent   | ""
  small    | "x"
  capital  | "X"
  times    | "×"
}

// Some of these have an x of their own.
table Label | text: Str {
  family    | "Carabidae"
  qualified | "undet. Carabidae"
  doubtful  | "?Agra"
  genus     | "Xyleborus ferrugineus"
  suffix    | "Trox"
  code      | "Agra sp. X"
  hybrid    | "Carabus auratus x cancellatus"
  authored  | "Agra (Agridia) lucens (Erwin, 2002)"
}

// A spreadsheet that has no signs has no column for them.
fn column_of(sign: Str) -> Text {
  if sign.is_empty() { "" } else { "{sign}\t" }
}

// Each way that a line can put its count, its sign and its name.
fn layouts(count: Str, sign: Str, name: Str) -> List<Text> {
  [
    "{count} {sign} {name}, Peru",
    "{count} {sign}\u{a0}{name}, Peru",
    "{count}\u{a0}{sign} {name}, Peru",
    "{count}\t{column_of(sign)}{name}\tPeru",
    "{count} {sign}\t{name}\tPeru",
    "{count}\t{sign} {name}\tPeru",
  ]
}

test "a line is read as the count and the name that it was written from" (
  borrowed: Count,
  sign: Sign,
  label: Label,
) {
  name_first: List<Text> = [
    "{label.text}\t{column_of(sign.text)}{borrowed}\tPeru",
    "{label.text}\t{sign.text} {borrowed}\tPeru",
  ]
  for line in layouts("{borrowed}", sign.text, label.text) + name_first {
    expect read_entries(line) == [Entry { label: label.text, details: "Peru", borrowed }]
  }
}

test "a line with no name, or with a second number for one, is refused" (count: Count, sign: Sign) {
  for line in layouts("{count}", sign.text, each("", "200 Carabidae")) {
    expect read_entries(line.replace("Peru", "")) fails UnreadableLine { number: 1 }
  }
}

test "a row with a blank count or name doesn't take one from its details" {
  row = each("Carabidae\t\t1998", "\tCarabidae\t1998", "48\t\tPeru")
  expect read_entries("3\tAgra\n{row}") fails UnreadableLine { number: 2 }
}

test "the second line of a spreadsheet's cell isn't a lot" {
  expect read_entries("48\tCarabidae\t\"Peru\n12 km N of Cusco\"") fails OpenQuote { number: 1 }
}

test "a comma in an author's parentheses doesn't cut the name short" {
  expect read_entries("2 Agra lucens (Erwin, 2002), Peru")
    == [Entry { label: "Agra lucens (Erwin, 2002)", details: "Peru", borrowed: 2 }]
}

test "a space that doesn't break can follow the count" {
  expect read_entries("48\u{a0}Carabidae") == [Entry { label: "Carabidae", borrowed: 48 }]
}

// Most of these would pass for a count, a name or a whole lot. They're as a spreadsheet copies
// them.
table Detail | cell: Str {
  blank      | ""
  place      | "Peru"
  year       | "1998"
  distance   | "12 km N of Cusco"
  quoted     | "\"Los Cedros\" reserve"
  two_lines  | "\"Peru\n12 km N of Cusco\""
  new_line   | "\"\n12 km N of Cusco\""
}

data Row { count: Count?, label: Label?, sign: Sign, is_name_first: Bool, details: List<Detail> }

fn Row.copied(self) -> Text {
  (count, name) = (@count.map(it => "{it}") else "", @label?.text else "")
  (first, second) = if @is_name_first { ("{name}", count) } else { (count, "{name}") }
  "{first}\t{column_of(@sign.text)}{second}\t{@details.map(it => it.cell).join("\t")}"
}

test "a row is read as its own count and name or is refused, whatever its details are" (row: Row) {
  if row.copied().is_blank() { return }
  is_one_line = row.details.all(it => not it.cell.has('\n'))
  if row.count is some(count) and row.label is some(label) and is_one_line {
    expect read_entries(row.copied()).map(it => (it.borrowed, it.label)) == [(count, label.text)]
  } else {
    expect read_entries(row.copied()) fails _
  }
}
