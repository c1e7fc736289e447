// Which names can be given a primary type, of which a species has one across all the museums.
import ./ids { LotId }
import ./lot { Lot, is_renamed }
import ./names { is_one_word, is_qualified, species_of }
import ./refusal { Refusal }
import ./specimen { Specimen }

// Marking, renaming and pasting all go by this. `rival` is the name of another primary type of the
// same species, if there is one.
pub fn refusal_of_new_type(name: Str, rival: Str?) -> Refusal? {
  if is_qualified(name) { return :type_is_qualified }
  if is_one_word(name) { return :type_needs_a_species }
  :has_a_type(try rival)
}

// Judges one name. A primary type that's being renamed is no rival to itself, so `apart_from` is
// its present name.
pub fn check_type_name(lots: Map<LotId, Lot>, name: Str, apart_from: Str?) {
  claim succeeds == can_name_a_type(lots, name, apart_from)

  rival = find_rival(lots, species_of(name), apart_from)
  if refusal_of_new_type(name, rival) is some(refusal) { fail refusal }
}

fn find_rival(lots: Map<LotId, Lot>, species: Str, apart_from: Str?) -> Text? {
  claim (result is none) == every other: Text {
    not has_type(lots, other) or other == apart_from or species_of(other) != species
  }

  for _, lot in lots {
    for it in lot.specimens {
      if it.status.is_primary and it.name != apart_from and species_of(it.name) == species {
        return it.name
      }
    }
  }

  prove every _, lot in lots {
    every it in lot.specimens {
      not it.status.is_primary or it.name == apart_from or species_of(it.name) != species
    }
  }

  none
}

// Judges each primary type that's new in `after`, against the old ones and each other.
pub fn check_new_types(before: Map<LotId, Lot>, after: Map<LotId, Lot>) {
  proved require after.keys() == before.keys()
  claim succeeds == every id, lot in after {
    every name: Text {
      not lot.has_type_of(name) or before[id].has_type_of(name) or is_sole_type(after, id, name)
    }
  }

  types = primary_types(after)
  for done, one in types {
    invariant every it in types[..done] {
      before[it.lot].has_type_of(it.name) or is_sole_type(after, it.lot, it.name)
    }

    if before[one.lot].has_type_of(one.name) { continue }
    rival = types.first_where(it => it.species == one.species and it != one)
    if refusal_of_new_type(one.name, rival?.name) is some(refusal) { fail refusal }
  }
}

pub data PrimaryType { lot: LotId, name: Text, species: Text }

// Reading a name is slow, and there may be a thousand new types to judge, so each is read once.
pub fn primary_types(lots: Map<LotId, Lot>) -> List<PrimaryType> {
  claim every it in result { is_type_in(lots, it) }
  claim every id, lot in lots { are_among(result, id, lot.specimens) }

  var types = List<PrimaryType>()
  for id, lot in lots { types.append(types_of(id, lot)) }

  types
}

fn types_of(id: LotId, lot: Lot) -> List<PrimaryType> {
  claim every it in result {
    it.lot == id and lot.has_type_of(it.name) and it.species == species_of(it.name)
  }

  claim are_among(result, id, lot.specimens)

  lot.specimens
    .filter(it => it.status.is_primary)
    .map(it => PrimaryType { lot: id, name: it.name, species: species_of(it.name) })
}

// The spec functions below say the rule again for the claims. They never call the code above, so
// that one slip can't change both.

pub spec fn types_are_unique(lots: Map<LotId, Lot>) -> Bool {
  every id, lot in lots {
    every it in lot.specimens {
      if it.status.is_primary {
        every other_id, other in lots { other_id == id or not other.has_type_of(it.name) }
      }
    }
  }
}

pub spec fn has_type(lots: Map<LotId, Lot>, name: Str) -> Bool {
  any _, lot in lots { lot.has_type_of(name) }
}

// It's a name for a species, and no primary type has that species, unless it's called `apart_from`.
pub spec fn can_name_a_type(lots: Map<LotId, Lot>, name: Str, apart_from: Str?) -> Bool {
  not is_qualified(name) and not is_one_word(name) and every other: Text {
    not has_type(lots, other) or other == apart_from or species_of(other) != species_of(name)
  }
}

// It's a name for a species, and the one in this lot is that species' only primary type.
spec fn is_sole_type(lots: Map<LotId, Lot>, id: LotId, name: Str) -> Bool {
  not is_qualified(name) and not is_one_word(name) and every key, lot in lots {
    every other: Text {
      not lot.has_type_of(other)
        or (key == id and other == name)
        or species_of(other) != species_of(name)
    }
  }
}

spec fn is_type_in(lots: Map<LotId, Lot>, one: PrimaryType) -> Bool {
  lots.get(one.lot) is some(lot)
    and lot.has_type_of(one.name)
    and one.species == species_of(one.name)
}

spec fn are_among(types: [PrimaryType], id: LotId, specimens: [Specimen]) -> Bool {
  every it in specimens {
    not it.status.is_primary or types.any(one => one.lot == id and one.name == it.name)
  }
}

pub proof fn new_types_keep_unique(before: Map<LotId, Lot>, after: Map<LotId, Lot>, id: LotId) {
  require types_are_unique(before), before.has(id), after.has(id)
  require every other, lot in after { other == id or before.get(other) == lot }
  require every name: Text {
    not after[id].has_type_of(name) or before[id].has_type_of(name) or not has_type(before, name)
  }

  claim types_are_unique(after)
}

pub proof fn renaming_moves_a_type(
  before: Map<LotId, Lot>,
  after: Map<LotId, Lot>,
  from: Str,
  to: Str,
) {
  require after.keys() == before.keys(), types_are_unique(before)
  require every id, was in before { is_renamed(was, after[id], from, to) }
  require not (has_type(before, from) and has_type(before, to))
  claim types_are_unique(after)
  claim every name: Text {
    has_type(after, name)
      == ((name != from and has_type(before, name)) or (name == to and has_type(before, from)))
  }

  prove every id, was in before {
    every name: Text {
      after[id].has_type_of(name)
        == ((name != from and was.has_type_of(name)) or (name == to and was.has_type_of(from)))
    }
  }
}
