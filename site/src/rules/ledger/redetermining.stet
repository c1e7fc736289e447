// Replaces whole lots' unsettled beetles at once, as a pasted worksheet does.
part of ledger

// Does as `Lot.redetermine` does in each of these lots, or else in none of them.
pub fn Ledger.redetermine(edit self, wanted: Map<LotId, List<Specimen>>) {
  claim if fails { identical(self, old self) }
  claim identical(self, Ledger { ..old self, lots: @lots })
  claim if succeeds { are_redetermined(old @lots, @lots, wanted) }

  lots = redetermined(@lots, wanted)
  check_new_types(@lots, lots)
  @lots = lots
}

fn redetermined(before: Map<LotId, Lot>, wanted: Map<LotId, List<Specimen>>) -> Map<LotId, Lot> {
  claim if succeeds { are_redetermined(before, result, wanted) }

  var lots = copy before
  for id, beetles in wanted {
    invariant lots.keys() == before.keys()
    invariant every key, _ in wanted { _rest.has(key) or before.has(key) }
    invariant every key, was in before {
      lots.get(key) is some(now)
        and if wanted.has(key) and not _rest.has(key) {
          is_redetermined(was, now, wanted[key])
        } else {
          now == was
        }
    }

    if not lots.has(id) { fail Refusal.gone }
    lots[id].redetermine(beetles)
  }

  lots
}

// The lots that are `wanted` have those beetles, and the others are as they were.
pub spec fn are_redetermined(
  before: Map<LotId, Lot>,
  after: Map<LotId, Lot>,
  wanted: Map<LotId, List<Specimen>>,
) -> Bool {
  after.keys() == before.keys()
    and (every id, _ in wanted { before.has(id) })
    and every id, was in before {
      after.get(id) is some(now)
        and if wanted.get(id) is some(beetles) {
          is_redetermined(was, now, beetles)
        } else {
          now == was
        }
    }
}
