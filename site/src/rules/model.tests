// Takes the same steps in a ledger and in one flat list of beetles, and compares what the museums
// would be told. The list shares no code with the rules.
import csv
import json
import ./counting { Line }
import ./due { open_loans }
import ./fixtures {
  north, north_carabids, north_weevils, pasted, send_list, south, south_carabids, two_museums,
}
import ./ids { LotId, MuseumId }
import ./ledger { Ledger }
import ./packing { packing_list }
import ./paperwork { Museum }
import ./worksheet/applying { apply_worksheet }
import ./worksheet/preview { Preview, preview }
import ./short_form { boxed_by_name, enclosed_by_name, kept_by_name, species_by_name }
import ./specimen { Fate, Specimen, Status }
import ./packing_csv { packing_csv }
import ./tally { Tally }
import ./totals { totals_for }
import ./worksheet/writing { worksheet }

// `parcel` is the number of the step that settled it, or 0, and `listed_as` is what it was then.
data Modeled {
  lot: LotId,
  name: Text,
  is_type: Bool = false,
  fate: Fate = :held,
  parcel: Int = 0,
  listed_as: Text = "",
}

data Parcel { owner: MuseumId, step: Int }

// At `step`, she put back a beetle that `parcel` had reported as kept.
data PutBack { lot: LotId, parcel: Int, step: Int }

data Model { beetles: List<Modeled>, parcels: List<Parcel> = [], put_backs: List<PutBack> = [] }

type Position = Int where 0 <= it < 21
type Few = Int where 1 <= it <= 3

// A name whose `species` is 0 can't be a primary type's.
table Name  | text: Str           | species: Int {
  lucens    | "Agra lucens"       | 1
  authored  | "Agra lucens Erwin" | 1
  working   | "Agra sp. 1"        | 2
  qualified | "cf. Agra lucens"   | 0
}

fn species_named(text: Str) -> Int { Name.all.first_where(it => it.text == text)?.species else 0 }

// She changes one beetle's row in a spreadsheet.
data Edit { at: Position, name: Name, is_type: Bool, fate: Fate }

type Step =
  | pick(like: Position, count: Few, name: Name, is_type: Bool, fate: Fate)
  | rename(from: Name, to: Name)
  | paste(first: Edit, second: Edit)
  | put_back(like: Position, count: Few)
  | send(is_north: Bool)
  | reopen(is_north: Bool)

fn museum(is_north: Bool) -> MuseumId {
  if is_north { north } else { south }
}

fn Modeled.owner(self) -> MuseumId { museum(@lot != south_carabids) }

fn Modeled.is_enclosed(self) -> Bool { @fate == :returned and @parcel == 0 }

fn Model.latest_parcel(self, owner: MuseumId) -> Int {
  @parcels.last_where(it => it.owner == owner)?.step else 0
}

// Those put back since the last parcel went, if the one that reported them still stands.
fn Model.no_longer_kept(self, owner: MuseumId, lot: LotId) -> Int {
  recent = @put_backs.filter(it => it.lot == lot and it.step > @latest_parcel(owner))
  recent.count(it => @parcels.has(Parcel { owner, step: it.parcel }))
}

fn places_where(beetles: [Modeled], passes: fn(Modeled) -> Bool) -> List<Int> {
  List.filled_by(beetles.size, i => i).filter(i => passes(beetles[i]))
}

// Few beetles are settled, so a step that puts some back chooses among those, if there are any.
fn Model.settled_place(self, like: Position) -> Int {
  places = places_where(@beetles, it => it.parcel > 0)
  if places.is_empty() { like } else { places[like % places.size] }
}

const lots: List<LotId> = [north_carabids, north_weevils, south_carabids]

// A row for each unsettled beetle of the lots that she edits.
fn Model.edited_rows(self, edits: [Edit]) -> List<Modeled> {
  var rows = copy @beetles
  for it in edits {
    rows[it.at] = Modeled { ..rows[it.at], name: it.name.text, is_type: it.is_type, fate: it.fate }
  }

  rows.filter(row => row.parcel == 0 and edits.any(it => @beetles[it.at].lot == row.lot))
}

// Steps find beetles by their places, so a changed lot is put in the ledger's order.
fn Model.with_rows(self, rows: [Modeled]) -> Model {
  beetles = lots.flat_map(lot => {
    were = @beetles.filter(it => it.lot == lot)
    given = rows.filter(it => it.lot == lot)
    is_same = given.all(one => given.count(it => it == one) == were.count(it => it == one))
    if is_same { were } else { were.filter(it => it.parcel > 0) + given }
  })

  Model { ..self, beetles }
}

// A step that would break a rule leaves the model as it was.
fn modeled_step(before: Model, step: Step, number: Int) -> Model {
  var model = copy before
  match step {
    :pick(at, count, name, is_type, fate) => {
      like = before.beetles[at]
      alike = places_where(before.beetles, it => it == like)
      if like.parcel > 0 or alike.size < count { return before }
      for i in alike[..count] {
        model.beetles[i] = Modeled { lot: like.lot, name: name.text, is_type, fate }
      }
    }
    :rename(from, to) => for edit it in model.beetles {
      if it.name == from.text { it.name = to.text }
    }
    :paste(first, second) => {
      model = before.with_rows(before.edited_rows([first, second]))
      for was in before.beetles.filter(it => it.is_type) {
        if not model.beetles.any(it => it.is_type and it.lot == was.lot and it.name == was.name) {
          return before
        }
      }
    }
    :put_back(at, count) => {
      like = before.beetles[before.settled_place(at)]
      alike = places_where(before.beetles, it => it == like)
      if like.parcel == 0 or like.fate != :kept or alike.size < count { return before }
      for i in alike[..count] {
        model.beetles[i] = Modeled { lot: like.lot, name: like.name }
        model.put_backs.push(PutBack { lot: like.lot, parcel: like.parcel, step: number })
      }
    }
    :send(is_north) => {
      for edit it in model.beetles {
        if it.owner() == museum(is_north) and it.fate != :held and it.parcel == 0 {
          it = Modeled { ..it, parcel: number, listed_as: it.name }
        }
      }

      if model != before {
        model.parcels.push(Parcel { owner: museum(is_north), step: number })
      }
    }
    :reopen(is_north) => {
      latest = before.latest_parcel(museum(is_north))
      model.parcels.retain(it => it.step != latest)
      for edit it in model.beetles {
        if it.parcel == latest { it = Modeled { ..it, parcel: 0, listed_as: "" } }
      }
    }
  }

  types = model.beetles.filter(it => it.is_type)
  species = types.map(it => species_named(it.name))
  is_allowed = types.all(it => it.fate != :kept)
    and species.all(one => one != 0 and species.count(it => it == one) == 1)
  if is_allowed { model } else { before }
}

fn beetles_of(ledger: Ledger) -> List<(LotId, Specimen)> {
  ledger.lots.map((id, lot) => lot.specimens.map(it => (id, it))).flatten()
}

fn real_step(edit ledger: Ledger, step: Step, before: Model) {
  match step {
    :pick(at, count, name, is_type, fate) => {
      (lot, from) = copy beetles_of(ledger)[at]
      status = if is_type { Status.holotype } else { Status.ordinary }
      ledger.assign(lot, from, count, Specimen { name: name.text, status, fate })
    }
    :rename(from, to) => ledger.rename(from.text, to.text)
    :paste(first, second) => {
      text = pasted(before.edited_rows([first, second]).map(it => it.in_a_worksheet()))
      shown = preview(ledger, text)

      // A preview with no faults is a promise, so the ledger mustn't turn it down.
      apply_worksheet(edit ledger, text, shown) catch _ { expect shown.changes.is_empty() }
    }
    :put_back(at, count) => {
      (lot, from) = copy beetles_of(ledger)[before.settled_place(at)]
      ledger.put_back(lot, from, count)
    }
    :send(is_north) => _ = send_list(edit ledger, museum(is_north))
    :reopen(is_north) => ledger.reopen(ledger.shipments_to(museum(is_north)).last() else return)
  }
}

fn tally_of(beetles: [Modeled]) -> Tally {
  Tally {
    sent: beetles.count(it => it.fate == :returned and it.parcel > 0),
    packed: beetles.count(it => it.is_enclosed()),
    kept: beetles.count(it => it.fate == :kept),
    held: beetles.count(it => it.fate == :held),
  }
}

fn Modeled.is_like(self, specimen: Specimen) -> Bool {
  @name == specimen.name and @is_type == (specimen.status == :holotype)
}

// A short form has a line for each primary type, and a total of the other beetles for each name.
fn compare_short(lines: [Line<Specimen>], beetles: [Modeled]) {
  var totals = Map<Text, Int>()
  for it in beetles.filter(it => not it.is_type) { totals.get_or_insert(it.name, 0) += 1 }
  types = beetles.filter(it => it.is_type).map(it => "1 {it.name} (holotype)")
  expect lines.map(line => "{line.count} {line.item.description()}").sorted()
    == (types + totals.map((name, count) => "{count} {name}")).sorted()
}

fn compare(ledger: Ledger, owner: MuseumId, model: Model) {
  owned = model.beetles.filter(it => it.owner() == owner)
  list = packing_list(ledger, owner)
  enclosed = owned.filter(it => it.is_enclosed())
  expect list.count() == enclosed.size
  expect list.newly_kept() == owned.count(it => it.fate == :kept and it.parcel == 0)
  for line in list.species {
    expect line.count == enclosed.count(it => it.is_like(line.item))
  }

  for account in list.accounts {
    expect account.tally == tally_of(owned.filter(it => it.lot == account.lot))
    expect account.no_longer_kept == model.no_longer_kept(owner, account.lot)
    compare_short(enclosed_by_name(account), enclosed.filter(it => it.lot == account.lot))
  }

  compare_short(species_by_name(list), enclosed)
  for box in list.boxes {
    expect boxed_by_name(box).sum(line => line.count) == box.count()
  }

  // Each museum has one loan.
  for loan, _ in list.loans {
    compare_short(kept_by_name(list, loan), owned.filter(it => it.fate == :kept and it.parcel == 0))
  }

  boxed = list.boxes.flat_map(box => box.beetles())
  for one in boxed {
    expect boxed.count(it => it == one)
      == enclosed.count(it => it.lot == one.lot and it.is_like(one.specimen))
  }

  totals = totals_for(ledger, owner)
  expect totals.sum(it => it.tally.total()) == owned.size
  for total in totals {
    expect total.tally == tally_of(owned.filter(it => it.is_like(total.totaled_as)))
  }

  untold = owned.filter(it => it.fate != :held and it.parcel == 0)
  expect beetles_in(packing_csv(list)).sorted() == untold.map(it => it.in_a_packing_csv()).sorted()
}

// Its lot, its name, its type status, and whether it's kept.
fn Modeled.in_a_packing_csv(self) -> (Text, Text, Text, Bool) {
  source = if @lot == south_carabids {
    "S-1, lot 1"
  } else if @lot == north_weevils {
    "N-1, lot 2"
  } else {
    "N-1, lot 1"
  }

  (source, @name, if @is_type { "Holotype" } else { "" }, @fate == :kept)
}

fn Modeled.in_a_worksheet(self) -> Text {
  (source, name, status, _) = @in_a_packing_csv()
  lent_as = if @lot == north_weevils { "Curculionidae" } else { "Carabidae" }
  "{source[..1]}|{source}|{lent_as}|{name}|{status}||1|{@fate.label}"
}

fn beetles_in(text: Str) -> List<(Text, Text, Text, Bool)> {
  rows = csv.rows(text, ',') catch _ { panic("that isn't CSV") }
  rows[1..].flat_map(row => {
    count = row[5].to_int() else panic("that isn't a count")
    List.filled(count, (row[0], row[2], row[3], row[6] == "Kept"))
  })
}

fn compare_each_step(steps: [Step]) {
  var ledger = two_museums()

  // Small boxes make a series run on from one into the next.
  shown = copy ledger.museums[north]
  ledger.correct_museum(north, shown, Museum { ..shown, box_size: 2 })
  var model = Model {
    beetles: beetles_of(ledger).map(((lot, it)) => Modeled { lot, name: it.name }),
  }

  for index, step in steps {
    // If only one of the two refuses a step, they'll differ below.
    real_step(edit ledger, step, model) catch _ {}
    model = modeled_step(model, step, index + 1)
    for owner in [north, south] { compare(ledger, owner, model) }

    for at, (_, it) in beetles_of(ledger) {
      if it.is_settled() {
        expect (it.listed_as else it.name) == model.beetles[at].listed_as
      }
    }

    expect preview(ledger, worksheet(ledger)) == Preview {}
    owed = model.beetles.filter(it => it.parcel == 0)
    expect open_loans(ledger).map(id => ledger.loans[id].museum)
      == [south, north].filter(owner => owed.any(it => it.owner() == owner))
  }

  expect json.try_decode<Ledger>(json.encode(ledger)) == ledger
}

test "the lists and totals agree with a flat list of beetles" (steps: List<Step>) {
  set_time_limit(120s)
  compare_each_step(steps)
}

test "they still agree once kept beetles have been reported, and some put back" (
  steps: List<Step>,
) {
  set_time_limit(120s)
  start: List<Step> = [:pick(0, 3, :lucens, false, :kept), :send(true), :put_back(0, 2)]
  compare_each_step(start + steps)
}
