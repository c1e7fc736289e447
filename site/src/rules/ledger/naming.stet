// Names and moves some beetles of one lot, or changes a name in every lot.
part of ledger

// Every name that a specimen has, in alphabetical order.
pub fn Ledger.names(self) -> List<Text> {
  var names = Set<Text>()
  for _, lot in @lots {
    for specimen in lot.specimens { names.add(specimen.name) }
  }

  names.keys().sorted_by(alphabetical_order)
}

pub fn Ledger.count_named(self, name: Str) -> Int {
  @lots.values().sum(lot => lot.specimens.count(it => it.name == name))
}

// Does as `Lot.assign` does, unless that would give a primary type a name that it can't have.
pub fn Ledger.assign(edit self, id: LotId, from: Specimen, count: Count, to: Specimen) {
  claim if fails { identical(self, old self) }

  // Beetles that are there to pick can always be given an ordinary name and any fate.
  claim if old @lots.has(id) and count <= old @lots[id].count(from) {
    if not (to.status.is_primary or from.is_settled() or to.is_settled()) { succeeds }
  }

  // One of them can always become the primary type of a species that has no other, and one that's a
  // primary type already can always be moved.
  spec is_same_type = from.is_primary_type_of(to.name)
  claim if old @lots.has(id)
      and old @lots[id].count(from) >= 1
      and count == 1
      and to.fate != :kept {
    if from.settled_by is none
        and to.settled_by is none
        and (is_same_type or can_name_a_type(old @lots, to.name, apart_from: from.typifies())) {
      succeeds
    }
  }

  claim every other, lot in old @lots { other == id or @lots.get(other) == lot }
  claim if succeeds and from != to {
    @lots[id].count(from) == old @lots[id].count(from) - count
      and @lots[id].count(to) == old @lots[id].count(to) + count
  }

  // The rest of the lot is as it was.
  claim if succeeds {
    every i, was in (old @lots)[id].specimens {
      @lots[id].specimens[i] == was or (was == from and @lots[id].specimens[i] == to)
    }
  }

  if not @lots.has(id) { fail Refusal.gone }
  if to.status.is_primary and not from.is_primary_type_of(to.name) {
    check_type_name(@lots, to.name, apart_from: from.typifies())
  }

  @lots[id].assign(from, count, to)
  prove every name: Text {
    if @lots[id].has_type_of(name) and not (old @lots)[id].has_type_of(name) {
      to.is_primary_type_of(name) and not has_type(old @lots, name)
    }
  }

  proof new_types_keep_unique(old @lots, @lots, id)
}

// Renames the beetles in every lot, even those that a shipment has settled.
pub fn Ledger.rename(edit self, from: Str, to: Str) {
  claim if fails { identical(self, old self) }

  // No beetle is left behind under the old name, wherever it is, so a species never splits in two.
  claim if succeeds and from != to {
    every _, lot in @lots {
      every it in lot.specimens { it.name != from }
    }
  }

  // It's only refused if it would give a primary type a name that it can't have.
  claim fails
    == (from != to
      and has_type(old @lots, from)
      and not can_name_a_type(old @lots, to, apart_from: from))
  claim if succeeds {
    every id, before in old @lots {
      @lots.get(id) is some(after) and is_renamed(before, after, from, to)
    }
  }

  if from == to { return }
  if @lots.any((_, lot) => lot.has_type_of(from)) { check_type_name(@lots, to, apart_from: from) }
  prove not (has_type(@lots, from) and has_type(@lots, to))
  for _, edit lot in @lots {
    invariant every key, before in old @lots {
      @lots.get(key) is some(after)
        and if _rest.has(key) { after == before } else { is_renamed(before, after, from, to) }
    }

    lot.rename(from, to)
  }

  proof renaming_moves_a_type(old @lots, @lots, from, to)
}
