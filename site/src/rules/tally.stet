// How many of some beetles are in each place.
import ./specimen { Specimen }

// Those that are returned are either `sent` already, or `packed` for the next shipment.
pub data Tally { sent: Int = 0, packed: Int = 0, kept: Int = 0, held: Int = 0 }

// Each figure counts the beetles that are in that place, and no others.
pub spec fn Tally.counts(self, specimens: [Specimen]) -> Bool {
  @sent == specimens.count(it => it.fate == :returned and it.settled_by is not none)
    and @packed == specimens.count(it => it.fate == :returned and it.settled_by is none)
    and @kept == specimens.count(it => it.fate == :kept)
    and @held == specimens.count(it => it.fate == :held)
}

pub fn Tally.of(specimens: [Specimen]) -> Tally {
  claim result.counts(specimens)
  claim result.total() == specimens.size

  Tally {
    sent: specimens.count(it => it.fate == :returned and it.is_settled()),
    packed: specimens.count(it => it.is_packed()),
    kept: specimens.count(it => it.fate == :kept),
    held: specimens.count(it => it.fate == :held),
  }
}

pub fn Tally.total(self) -> Int { @sent + @packed + @kept + @held }

pub fn add_up(tallies: [Tally]) -> Tally {
  claim result.sent == tallies.sum(it => it.sent) and result.packed == tallies.sum(it => it.packed)
  claim result.kept == tallies.sum(it => it.kept) and result.held == tallies.sum(it => it.held)

  Tally {
    sent: tallies.sum(it => it.sent),
    packed: tallies.sum(it => it.packed),
    kept: tallies.sum(it => it.kept),
    held: tallies.sum(it => it.held),
  }
}
