// The ledger that the page shows. Every change to it goes through `change`, which saves it in the
// browser and lets it be undone.
import json
import storage
import time { Date }
import extra/undo
import widgets/toasts
import ./calendar
import ./example { example_ledger }
import ./rules/boxes { BoxSize }
import ./rules/ids { LoanId, LotId, MuseumId, ShipmentId }
import ./rules/lot { Count, Entry, Lot }
import ./rules/packing { PackingList, Shipment }
import ./rules/paperwork { Loan, Museum, Terms }
import ./rules/worksheet/applying { apply_worksheet }
import ./rules/worksheet/preview { Preview }
import ./rules/refusal { Refusal }
import ./rules/specimen { Specimen, lines_of }
import ./workspace { Workspace }

const saved_key = "beetle-loans"

// A save first moves work that couldn't be read to this key, or to a numbered one if that's taken.
const unread_key = "{saved_key}.unread"
const undo_steps = 100
const address_change = "the change to your address"

// `made_by` describes the change that led to this version, as in "reopening the parcel".
data Version { workspace: Workspace, made_by: Text }

var history = undo.History<Version>.new(undo_steps)
var last_change = ""
var example = Workspace { ledger: example_ledger(calendar.local_date()), is_example: true }

// Once another tab has saved, undoing would erase its work.
live saved =
  storage.slot(saved_key, @example, shows_notice: false, on.outside_change: @history.clear())

pub live everything = @saved.value
pub live ledger = @saved.value.ledger
pub live can_undo = @history.can_undo()
pub live can_redo = @history.can_redo()
pub live is_unreadable = @saved.is_unreadable
pub live has_save_failed = @saved.has_failed

pub live has_unreadable_work = @is_unreadable or not @unread_keys.is_empty()

var unread_keys = find_unread_keys()
live other_tabs = storage.watch(unread_key, on.outside_change: @unread_keys = find_unread_keys())

// The watch doesn't hear this tab's own save, which may have moved something aside.
task notice_what_was_moved {
  restart on @is_unreadable

  @unread_keys = find_unread_keys()
}

fn find_unread_keys() -> List<Text> {
  Storage.keys(:local).filter(it => it.starts_with(unread_key))
}

fn unreadable_keys() -> List<Text> {
  // After a failed save this tab doesn't hear of others, and one may have saved good work since.
  is_still_unreadable = @is_unreadable
    and Storage.get(:local, saved_key) is some(text)
    and json.try_decode<Workspace>(text) is none
  var keys = find_unread_keys()
  if is_still_unreadable { keys.insert(0, saved_key) }
  keys
}

// Saved work that couldn't be read. If there are several pieces, this is the first of them.
pub fn unreadable_text() -> Text? { Storage.get(:local, try unreadable_keys().first()) }

// Frees the room that `shown` takes, and saves what's on the page.
pub fn discard_unreadable(shown: Str) {
  keys = unreadable_keys().filter(key => Storage.get(:local, key) == shown)
  if keys.is_empty() { fail Refusal.not_deleted }
  on_the_page = copy @saved.value
  for key in keys { _ = Storage.set(:local, key, none) }
  @unread_keys = find_unread_keys()

  // If it had been moved aside, another tab may have saved in its place, and `set` would erase
  // that. A tab that didn't hear of the move can't save over that work, and trying would make a new
  // copy.
  if keys.has(saved_key) {
    @saved.set(on_the_page)
  } else if not @is_unreadable {
    @saved.change(_ => {})
  }
}

fn change<R: Owned>(description: Str, make_change: pure fn(edit Workspace) -> R fails Refusal) -> R
    fails Refusal {
  (before, result) = @saved.change(it => {
    was = copy it
    (was, make_change(edit it))
  })

  // Her address is saved at each key, and a stretch of that is one step.
  is_still_typing =
    description == address_change and @last_change == description and @can_undo and not @can_redo
  if before != @saved.value and not is_still_typing {
    @history.record(Version { workspace: before, made_by: @last_change })
    @last_change = description
  }

  result
}

pub fn undo_change() {
  var version = current_version()
  if not @history.undo(edit version) { return }
  toasts.show("Undid {@last_change}.")
  go_to(version)
}

pub fn redo_change() {
  var version = current_version()
  if not @history.redo(edit version) { return }
  toasts.show("Redid {version.made_by}.")
  go_to(version)
}

fn current_version() -> Version {
  @saved.read_again()
  Version { workspace: @saved.value, made_by: @last_change }
}

fn go_to(version: Version) {
  // After a failed save this tab doesn't hear of others, and `set` would erase what they've saved.
  @saved.change(it => it = version.workspace)
  @last_change = version.made_by
}

pub fn replace_all(description: Str, replacement: Workspace) {
  change(description, it => it = replacement)
}

pub fn assign(lot: LotId, from: Specimen, count: Count, to: Specimen) {
  change("the change to {count} {from.name}", it => it.ledger.assign(lot, from, count, to))
}

pub fn put_back(lot: LotId, from: Specimen, count: Count) {
  change("putting back {count} {from.name}", it => it.ledger.put_back(lot, from, count))
}

pub fn return_all_held(id: LotId) {
  change("returning the rest of the lot", it => {
    lot = copy (it.ledger.lots.get(id) else fail Refusal.gone)
    for line in lines_of(lot.specimens.filter(specimen => specimen.fate == :held)) {
      count = Count.of(line.count) else panic("a line is part of a lot")
      it.ledger.assign(id, line.item, count, Specimen { ..line.item, fate: :returned })
    }
  })
}

pub fn paste_worksheet(text: Str, shown: Preview) {
  change("pasting the worksheet", it => apply_worksheet(edit it.ledger, text, shown))
}

pub fn set_borrower(borrower: Str) { change(address_change, it => it.ledger.borrower = borrower) }

pub fn set_box_size(id: MuseumId, box_size: BoxSize) {
  change("the change of box size", it => {
    museum = copy (it.ledger.museums.get(id) else fail Refusal.gone)
    it.ledger.correct_museum(id, museum, Museum { ..museum, box_size })
  })
}

pub fn send(museum: MuseumId, shown: PackingList, sent_on: Date, tracking: Str) -> ShipmentId {
  change("recording the shipment", it => it.ledger.send(museum, shown, sent_on, tracking))
}

// While she was being asked about `shown`, another tab may have undone it and reused its id.
pub fn reopen(id: ShipmentId, shown: Shipment) {
  change("reopening the parcel", it => {
    if it.ledger.shipments.get(id) is some(filed) and filed != shown {
      fail Refusal.list_has_changed
    }

    it.ledger.reopen(id)
  })
}

pub fn rename(from: Str, to: Str) {
  change("renaming {from} as {to}", it => it.ledger.rename(from, to))
}

pub fn add_museum(museum: Museum) {
  _ = change("adding {museum.name}", it => {
    // With a museum of her own in it, it's no longer just the example.
    it.is_example = false
    it.ledger.add_museum(museum)
  })
}

pub fn correct_museum(id: MuseumId, shown: Museum, museum: Museum) {
  change("the change to {museum.name}", it => it.ledger.correct_museum(id, shown, museum))
}

pub fn remove_museum(id: MuseumId, shown: Museum) {
  change("deleting the museum", it => it.ledger.remove_museum(id, shown))
}

pub fn add_loan(museum: MuseumId, terms: Terms) -> LoanId {
  change("adding loan {terms.number}", it => it.ledger.add_loan(museum, terms))
}

pub fn correct_loan(id: LoanId, shown: Terms, terms: Terms) {
  change("the change to loan {terms.number}", it => it.ledger.correct_loan(id, shown, terms))
}

pub fn remove_loan(id: LoanId, shown: Loan, shown_lots: Map<LotId, Lot>) {
  change("deleting the loan", it => it.ledger.remove_loan(id, shown, shown_lots))
}

pub fn add_lots(loan: LoanId, entries: [Entry]) {
  change("adding {entries.size.with_noun("lot", "lots")}", it => {
    for entry in entries { _ = it.ledger.add_lot(loan, entry) }
  })
}

pub fn correct_lot(id: LotId, shown: Entry, entry: Entry) {
  change("the correction to {entry.label}", it => it.ledger.correct_lot(id, shown, entry))
}

pub fn remove_lot(id: LotId, shown: Lot) {
  change("deleting the lot", it => it.ledger.remove_lot(id, shown))
}
