// Sends and reopens parcels, and puts back beetles that a list reported as kept.
part of ledger

// Files a copy of the museum's packing list, and settles the beetles that are on it. `shown` is the
// list that she was looking at, which another tab may have changed since.
pub fn Ledger.send(
  edit self,
  museum: MuseumId,
  shown: PackingList,
  sent_on: Date,
  tracking: Str,
) -> ShipmentId {
  claim if fails { identical(self, old self) }
  claim every id, lot in old @lots { lot.owner == museum or @lots.get(id) == lot }

  // No beetle is left to be sent twice, or to be reported twice as kept.
  claim if succeeds {
    @shipments.has(result) and every _, lot in @lots { lot.owner != museum or is_reported(lot) }
  }

  // What's filed is the list that she saw, and it settles just the beetles that are on it.
  claim if succeeds { @shipments[result].list == shown }
  claim if succeeds {
    list = packing_list(old self, museum)
    identical(@shipments.get(result), some(Shipment { museum, sent_on, tracking, list }))
  }

  claim if succeeds {
    every id, before in old @lots {
      before.owner != museum
        or (@lots.get(id) is some(after) and is_settled_by(before, after, result))
    }
  }

  // It goes on the end of the file, and no earlier list changes.
  claim if succeeds { @shipments.keys() == (old @shipments).keys() + [result] }
  claim every id, filed in old @shipments { identical(@shipments.get(id), some(filed)) }

  // It's only refused if the museum has nothing to be told, or the list is out of date.
  spec has_news = any _, lot in old @lots { lot.owner == museum and not is_reported(lot) }
  claim succeeds == (has_news and shown == packing_list(old self, museum))

  if not @museums.has(museum) { fail Refusal.gone }
  list = packing_list(self, museum)
  if list.is_empty() { fail Refusal.nothing_to_send }
  if list != shown { fail Refusal.list_has_changed }
  id = ShipmentId(@next_id)
  @next_id += 1
  @shipments[id] = Shipment { museum, sent_on, tracking, list }
  settle_lots(edit @lots, museum, id)

  prove every key, lot in @lots {
    every i, it in lot.specimens {
      it.settled_by == (old @lots)[key].specimens[i].settled_by
        or (it.settled_by == id and lot.owner == museum)
    }
  }

  prove every key, lot in @lots {
    every i, it in lot.retractions {
      it.reported_by == (old @lots)[key].retractions[i].reported_by
    }
  }

  prove every name: Text { not has_type(@lots, name) or has_type(old @lots, name) }
  proof new_list_agrees(old @lots, @lots, id, @shipments[id])
  prove every earlier, filed in old @shipments { agrees_with_lots(earlier, filed, @lots) } by {
    earlier_list_agrees(old @lots, @lots, museum, id, earlier, filed)
  }

  id
}

fn settle_lots(edit lots: Map<LotId, Lot>, museum: MuseumId, shipment: ShipmentId) {
  claim are_settled_by(old lots, lots, museum, shipment)
  claim every _, lot in lots { lot.owner != museum or is_reported(lot) }
  claim if types_are_unique(old lots) { types_are_unique(lots) }
  claim every name: Text { not has_type(lots, name) or has_type(old lots, name) }
  claim every key, lot in lots { lot.retractions.size == (old lots)[key].retractions.size }

  for _, edit lot in lots {
    invariant every key, before in old lots {
      lots.get(key) is some(after)
        and if before.owner == museum and not _rest.has(key) {
          is_settled_by(before, after, shipment)
        } else {
          after == before
        }
    }

    if lot.owner == museum { lot.settle(shipment) }
  }
}

// A museum's shipments, in the order that they were recorded.
pub fn Ledger.shipments_to(self, museum: MuseumId) -> List<ShipmentId> {
  @shipments.filter((_, shipment) => shipment.museum == museum).keys()
}

spec fn is_latest(ledger: Ledger, id: ShipmentId) -> Bool {
  shipment = ledger.shipments.get(id) else return false
  ledger.shipments.entry_list().filter(it => it.value.museum == shipment.museum).last()?.key == id
}

// Takes back a shipment that didn't go after all. An earlier one has to stay, since the lists after
// it count its beetles as returned.
pub fn Ledger.reopen(edit self, id: ShipmentId) {
  claim succeeds == is_latest(old self, id)
  claim if fails { identical(self, old self) }

  // Its list is withdrawn, and all of its beetles can be sent again. No other list's can.
  claim if succeeds {
    not @shipments.has(id) and every key, before in old @lots {
      @lots.get(key) is some(after) and is_reopened(before, after, id)
    }
  }

  claim every other, filed in old @shipments {
    other == id or identical(@shipments.get(other), some(filed))
  }

  museum = @shipments.get(id)?.museum else fail Refusal.gone
  if @shipments_to(museum).last() != id { fail Refusal.later_shipment }
  @shipments.retain((other, _) => other != id)
  for _, edit lot in @lots {
    invariant every key, before in old @lots {
      @lots.get(key) is some(after)
        and if _rest.has(key) { after == before } else { is_reopened(before, after, id) }
    }

    lot.reopen(id)
  }

  prove every key, lot in @lots {
    every it in lot.retractions {
      it.reported_by != id
        and (old @lots)[key].retractions.any(was => was.reported_by == it.reported_by)
    }
  }
}

pub fn Ledger.put_back(edit self, id: LotId, from: Specimen, count: Count) {
  // A beetle that was sent back never comes to the desk in this way.
  claim succeeds
    == ((old @lots).get(id) is some(lot)
      and from.fate == :kept
      and from.settled_by is not none
      and count <= lot.count(from))
  claim if fails {
    identical(self, old self)
  } else {
    is_put_back((old @lots)[id], @lots[id], from, count)
  }

  claim every other, lot in old @lots { other == id or @lots.get(other) == lot }

  if not @lots.has(id) { fail Refusal.gone }
  @lots[id].put_back(from, count)
}
