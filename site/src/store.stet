// The work that the page shows, which is saved in the browser, and each change that she can make.
//
// Only its two parts write to `saved`. In store/history.stet, `change` saves a change and lets it
// be undone, and Undo and Redo save the version that they go to. In store/unreadable.stet,
// discarding saves what's already on the page, which isn't a step to undo.
import json
import storage
import time { Date }
import extra/undo
import widgets/toasts
import ./calendar
import ./example { example_ledger }
import ./rules/boxes { BoxSize }
import ./rules/ids { LoanId, LotId, MuseumId, ShipmentId }
import ./rules/lot { Count, Entry, Lot }
import ./rules/packing { PackingList, Shipment }
import ./rules/paperwork { Loan, Museum, Terms }
import ./rules/worksheet/applying { apply_worksheet }
import ./rules/worksheet/preview { Preview }
import ./rules/refusal { Refusal }
import ./rules/specimen { Specimen, lines_of }
import ./workspace { Workspace }

part store/history, store/unreadable

const saved_key = "beetle-loans"

var example = Workspace { ledger: example_ledger(calendar.local_date()), is_example: true }

// Once another tab has saved, undoing would erase its work.
live saved =
  storage.slot(saved_key, @example, shows_notice: false, on.outside_change: @history.clear())

pub live everything = @saved.value
pub live ledger = @saved.value.ledger
pub live has_load_failed = @saved.is_unreadable
pub live has_save_failed = @saved.has_failed

pub fn replace_all(description: Str, replacement: Workspace) {
  change(description, it => it = replacement)
}

pub fn assign(lot: LotId, from: Specimen, count: Count, to: Specimen) {
  change("the change to {count} {from.name}", it => it.ledger.assign(lot, from, count, to))
}

pub fn put_back(lot: LotId, from: Specimen, count: Count) {
  change("putting back {count} {from.name}", it => it.ledger.put_back(lot, from, count))
}

pub fn return_all_held(id: LotId) {
  change("returning the rest of the lot", it => {
    lot = copy (it.ledger.lots.get(id) else fail Refusal.gone)
    for line in lines_of(lot.specimens.filter(specimen => specimen.fate == :held)) {
      count = Count.of(line.count) else panic("a line is part of a lot")
      it.ledger.assign(id, line.item, count, Specimen { ..line.item, fate: :returned })
    }
  })
}

pub fn paste_worksheet(text: Str, shown: Preview) {
  change("pasting the worksheet", it => apply_worksheet(edit it.ledger, text, shown))
}

pub fn set_borrower(borrower: Str) {
  change("the change to your address", it => it.ledger.borrower = borrower, is_typing: true)
}

pub fn set_box_size(id: MuseumId, box_size: BoxSize) {
  change("the change of box size", it => {
    museum = copy (it.ledger.museums.get(id) else fail Refusal.gone)
    it.ledger.correct_museum(id, museum, Museum { ..museum, box_size })
  })
}

pub fn send(museum: MuseumId, shown: PackingList, sent_on: Date, tracking: Str) -> ShipmentId {
  change("recording the shipment", it => it.ledger.send(museum, shown, sent_on, tracking))
}

// While she was being asked about `shown`, another tab may have undone it and reused its id.
pub fn reopen(id: ShipmentId, shown: Shipment) {
  change("reopening the parcel", it => {
    if it.ledger.shipments.get(id) is some(filed) and filed != shown {
      fail Refusal.list_has_changed
    }

    it.ledger.reopen(id)
  })
}

pub fn rename(from: Str, to: Str) {
  change("renaming {from} as {to}", it => it.ledger.rename(from, to))
}

pub fn add_museum(museum: Museum) {
  _ = change("adding {museum.name}", it => {
    // With a museum of her own in it, it's no longer just the example.
    it.is_example = false
    it.ledger.add_museum(museum)
  })
}

pub fn correct_museum(id: MuseumId, shown: Museum, museum: Museum) {
  change("the change to {museum.name}", it => it.ledger.correct_museum(id, shown, museum))
}

pub fn remove_museum(id: MuseumId, shown: Museum) {
  change("deleting the museum", it => it.ledger.remove_museum(id, shown))
}

pub fn add_loan(museum: MuseumId, terms: Terms) -> LoanId {
  change("adding loan {terms.number}", it => it.ledger.add_loan(museum, terms))
}

pub fn correct_loan(id: LoanId, shown: Terms, terms: Terms) {
  change("the change to loan {terms.number}", it => it.ledger.correct_loan(id, shown, terms))
}

pub fn remove_loan(id: LoanId, shown: Loan, shown_lots: Map<LotId, Lot>) {
  change("deleting the loan", it => it.ledger.remove_loan(id, shown, shown_lots))
}

pub fn add_lots(loan: LoanId, entries: [Entry]) {
  change("adding {entries.size.with_noun("lot", "lots")}", it => {
    for entry in entries { _ = it.ledger.add_lot(loan, entry) }
  })
}

pub fn correct_lot(id: LotId, shown: Entry, entry: Entry) {
  change("the correction to {entry.label}", it => it.ledger.correct_lot(id, shown, entry))
}

pub fn remove_lot(id: LotId, shown: Lot) {
  change("deleting the lot", it => it.ledger.remove_lot(id, shown))
}
