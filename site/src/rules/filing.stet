// How a filed list has to agree with the lots, and why sending keeps every list in agreement.
import ./ids { LotId, MuseumId, ShipmentId }
import ./lot { Lot, is_reported, is_settled_by, pending }
import ./packing { Shipment }
import ./specimen { Fate }

// Each row sent and reported just as many beetles as the shipment has settled in that lot, and
// each of the museum's lots in which it has settled any has a row.
pub spec fn agrees_with_lots(id: ShipmentId, shipment: Shipment, lots: Map<LotId, Lot>) -> Bool {
  (every row in shipment.list.accounts {
    row.tally.packed == settled_in(lots, row.lot, id, :returned)
      and row.newly_kept.sum(line => line.count) == settled_in(lots, row.lot, id, :kept)
  })
    and every key, lot in lots {
      lot.owner != shipment.museum
        or shipment.list.accounts.any(row => row.lot == key)
        or (lot.specimens.all(it => it.settled_by != id)
          and lot.retractions.all(it => it.reported_by != id))
    }
}

// A lot that a list only showed as held may have been deleted since.
fn settled_in(lots: Map<LotId, Lot>, lot: LotId, by: ShipmentId, fate: Fate) -> Int {
  lots.get(lot)?.count_settled(by, fate) else 0
}

// The shipment has settled the museum's lots, and no others have changed.
pub spec fn are_settled_by(
  before: Map<LotId, Lot>,
  after: Map<LotId, Lot>,
  museum: MuseumId,
  shipment: ShipmentId,
) -> Bool {
  after.keys() == before.keys() and every id, was in before {
    after.get(id) is some(now)
      and if was.owner == museum { is_settled_by(was, now, shipment) } else { now == was }
  }
}

proof fn settling_counts(
  before: Lot,
  after: Lot,
  shipment: ShipmentId,
  by: ShipmentId,
  fate: Fate,
) {
  require is_settled_by(before, after, shipment), fate != :held
  claim after.count_settled(by, fate)
    == before.count_settled(by, fate) + if by == shipment { pending(before, fate) } else { 0 }
}

pub proof fn new_list_agrees(
  before: Map<LotId, Lot>,
  after: Map<LotId, Lot>,
  id: ShipmentId,
  shipment: Shipment,
) {
  require are_settled_by(before, after, shipment.museum, id)
  require every _, lot in before {
    lot.specimens.all(it => it.settled_by != id) and lot.retractions.all(it => it.reported_by != id)
  }

  require every row in shipment.list.accounts {
    before.get(row.lot) is some(lot) and lot.owner == shipment.museum and row.is_true_of(lot)
  }

  require every key, lot in before {
    lot.owner != shipment.museum
      or is_reported(lot)
      or shipment.list.accounts.any(row => row.lot == key)
  }

  claim agrees_with_lots(id, shipment, after)

  prove every row in shipment.list.accounts {
    row.tally.packed == settled_in(after, row.lot, id, :returned)
      and row.newly_kept.sum(line => line.count) == settled_in(after, row.lot, id, :kept)
  } by {
    settling_counts(before[row.lot], after[row.lot], id, id, :returned)
    settling_counts(before[row.lot], after[row.lot], id, id, :kept)
  }
}

pub proof fn earlier_list_agrees(
  before: Map<LotId, Lot>,
  after: Map<LotId, Lot>,
  museum: MuseumId,
  latest: ShipmentId,
  id: ShipmentId,
  shipment: Shipment,
) {
  require are_settled_by(before, after, museum, latest)
  require id != latest, agrees_with_lots(id, shipment, before)
  claim agrees_with_lots(id, shipment, after)

  prove every key, was in before {
    if was.owner == museum {
      after[key].count_settled(id, :returned) == was.count_settled(id, :returned)
        and after[key].count_settled(id, :kept) == was.count_settled(id, :kept)
    }
  } by {
    settling_counts(was, after[key], latest, id, :returned)
    settling_counts(was, after[key], latest, id, :kept)
  }
}
