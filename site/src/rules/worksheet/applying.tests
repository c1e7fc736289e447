import ../fixtures {
  agra, carabid, holotype, n1, north_carabids, north_weevils, pasted, s1, south_carabids,
  two_museums, weevil,
}
import ../lot { Entry }

test "a paste is refused if its preview is out of date in any way" {
  text = pasted(["{n1}|Agra lucens|Holotype||1", "{n1}||||9", "{s1}||||7"])
  var ledger = two_museums()
  shown = preview(ledger, text)
  entry = copy ledger.lots[north_carabids].entry
  match each(0..4) {
    0 => ledger.assign(north_carabids, carabid, 1, agra)
    1 => ledger.correct_lot(north_carabids, entry, Entry { ..entry, details: "Peru" })
    // The preview didn't show this lot, but its row would now undo the change.
    2 => ledger.assign(south_carabids, carabid, 1, agra)
    else => ledger.assign(north_weevils, weevil, 1, holotype)
  }

  before = copy ledger
  expect apply_worksheet(edit ledger, text, shown) fails Refusal.preview_has_changed
  expect ledger == before
}

test "a change to a lot that has no rows doesn't hold up a paste, and isn't undone by it" {
  text = pasted(["{n1}|Agra lucens|||10"])
  var ledger = two_museums()
  shown = preview(ledger, text)
  ledger.assign(north_weevils, weevil, 1, agra)
  apply_worksheet(edit ledger, text, shown)
  expect [north_carabids, north_weevils].map(id => ledger.lots[id].count(agra)) == [10, 1]
}
