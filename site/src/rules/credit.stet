// The part of a trip that counts toward its reef's best. A best has to be a trip that the player
// fished, so this is closed just before the pilot's first move, and stays so if they take over.
import ./record { Record }
import ./trip { Trip }

pub type Credit { pub readonly record: Record? = none, pub readonly is_closed: Bool = false }
  // Nothing that happens from the pilot's first move on is added, and nothing earlier is taken
  // away.
  claim every pub method {
    if old @is_closed { identical(self, old self) }
  }

pub fn Credit.new() -> Credit { Credit {} }

// Takes in the trip as far as it has gone, unless the pilot has made a move in it.
pub fn Credit.extend(edit self, outing: Trip) {
  claim @is_closed == old @is_closed
  claim if not old @is_closed { is_up_to_date(@record, outing) }

  if not @is_closed { @record = Record(outing) }
}

pub fn Credit.close(edit self, outing: Trip) {
  claim @is_closed
  claim if not old @is_closed { is_up_to_date(@record, outing) }

  @extend(outing)
  @is_closed = true
}

spec fn is_up_to_date(record: Record?, outing: Trip) -> Bool {
  record is some(kept)
    and kept.length() == outing.time
    and kept.prizes.size == outing.shoal.landings.size
}
