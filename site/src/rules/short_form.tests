import ./fixtures {
  agra, carabid, day, holotype, north, north_carabids, north_loan, north_weevils, texts,
  two_museums, weevil,
}
import ./lot { Entry }
import ./packing { packing_list }
import ./paperwork { Terms }
import ./specimen { Status }

fn named(count: Int, name: Str) -> Line<Specimen> { Line { item: Specimen { name }, count } }

expect by_name([]).is_empty()

test "notes and paratypes share their name's total, but a primary type has its own line" {
  status = each(Status.holotype, Status.lectotype, Status.neotype)
  lines = [
    Line { item: Specimen { ..agra, note: "teneral" }, count: 20 },
    Line { item: Specimen { ..agra, status, note: "N 1" }, count: 1 },
    Line { item: Specimen { ..agra, status: :paratype, note: "N 2" }, count: 3 },
  ]

  expect texts(by_name(lines)) == ["1 Agra lucens ({status.name})", "23 Agra lucens"]
}

test "each whole name has its own total, in the usual order" {
  lines = [
    named(1, "Carabidae"),
    named(2, "Lebia"),
    named(3, "cf. Agra lucens"),
    named(4, "Agra lucens Erwin"),
    named(5, "Agra lucens"),
    named(6, "Lebia"),
  ]

  expect texts(by_name(lines))
    == ["5 Agra lucens", "3 cf. Agra lucens", "4 Agra lucens Erwin", "8 Lebia", "1 Carabidae"]
}

test "a box is totaled across its lots, and a box of primary types still lists each one" {
  var ledger = two_museums()
  ledger.assign(north_carabids, carabid, 1, Specimen { ..holotype, fate: :returned })
  ledger.assign(north_carabids, carabid, 3, Specimen { ..agra, note: "female", fate: :returned })
  ledger.assign(north_weevils, weevil, 2, Specimen { ..agra, status: :paratype, fate: :returned })
  cholus = Specimen { name: "Cholus palmarum", status: :neotype, fate: :returned }
  ledger.assign(north_weevils, weevil, 1, cholus)

  expect packing_list(ledger, north).boxes.map(box => texts(boxed_by_name(box)))
    == [["1 Agra lucens (holotype)", "1 Cholus palmarum (neotype)"], ["5 Agra lucens"]]
}

test "what's kept is totaled across a loan's lots, and never across loans" {
  var ledger = two_museums()
  second_loan = ledger.add_loan(north, Terms { number: "N-2", due: day("2027-09-01") })
  more_carabids = ledger.add_lot(second_loan, Entry { label: "Carabidae", borrowed: 9 })
  ledger.assign(north_carabids, carabid, 1, Specimen { name: "Lebia", fate: :kept })
  ledger.assign(north_carabids, carabid, 2, Specimen { name: "Stenus", fate: :kept })
  ledger.assign(north_weevils, weevil, 1, Specimen { ..agra, status: :paratype, fate: :kept })
  ledger.assign(north_weevils, weevil, 3, Specimen { name: "Lebia", fate: :kept })
  ledger.assign(more_carabids, carabid, 7, Specimen { name: "Lebia", fate: :kept })

  list = packing_list(ledger, north)
  expect texts(kept_by_name(list, north_loan)) == ["1 Agra lucens", "4 Lebia", "2 Stenus"]
  expect texts(kept_by_name(list, second_loan)) == ["7 Lebia"]
}

// The names are in the order that a list has them.
table Name  | text: Str {
  lucens    | "Agra lucens"
  qualified | "cf. Agra lucens"
  lebia     | "Lebia"
  family    | "Carabidae"
}

type Few = Int where 1 <= it <= 30
data Tray { name: Name, status: Status, note: Text, count: Few }

test "any lines come to the same totals as adding up each name by hand" (trays: List<Tray>) {
  var expected = List<Text>()
  for name in Name.all {
    for status in [Status.neotype, Status.lectotype, Status.holotype] {
      types = trays.filter(it => it.name == name and it.status == status).sum(it => Int(it.count))
      expected.append(List.filled(types, "1 {name.text} ({status.name})"))
    }

    others = trays.filter(it => it.name == name and it.status is :ordinary | :paratype)
    if not others.is_empty() {
      expected.push("{others.sum(it => Int(it.count))} {name.text}")
    }
  }

  lines = trays.map(it => Line {
    item: Specimen { name: it.name.text, status: it.status, note: it.note },
    count: it.count,
  })

  expect texts(by_name(lines)) == expected
}
