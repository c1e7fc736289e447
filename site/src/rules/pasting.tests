test "a lot is read from a sentence, or from a spreadsheet's columns in either order" {
  line =
    each("48 carabidae, Peru, 1998", "48\tCarabidae\tPeru\t1998", "Carabidae\t48\t\tPeru, 1998\r\n")
  expect read_entries(line) == [Entry { label: "Carabidae", details: "Peru, 1998", borrowed: 48 }]
}

test "blank lines are skipped, but count toward a bad line's number" {
  expect read_entries("\n3 Agra\n \n4 Lebia\n").map(it => it.borrowed) == [3, 4]
  bad = each(
    "Agra",
    "12",
    "0 Agra",
    "-3 Agra",
    "1,200 Agra",
    "1 200 Agra",
    "10000 Agra",
    "Count\tName",
    "3\t4",
  )
  expect read_entries("3 Agra\n\n{bad}\n4 Lebia") fails UnreadableLine { number: 3 }
}

test "any text is read whole, or not at all" (text: Text) {
  entries = read_entries(text) catch _ { return }
  expect entries.size == text.lines().count(line => not line.is_blank())
}
