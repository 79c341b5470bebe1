// What a peer remembers of another.

import ./spacing { Slot }
import ./turns { Turn }

pub data Neighbor {
  latest: Turn,

  // The last time that it's known to have been there.
  last_present: MonotonicTime,

  // The turn that's nearest to our own last one, which is what our next is planned from. If the
  // plan followed `latest`, it would keep changing up to the moment that it was due. This is none
  // if the neighbor arrived too late to count in this round.
  nearest: Turn? = none,
} where latest.duration >= 0s and (nearest?.duration else 0s) >= 0s

// Takes in a report, which may be repeated or out of order. A second report of a turn replaces the
// first, so that a duration can be corrected.
pub fn Neighbor.hear(edit self, turn: Turn, own_turn: Turn?, period: Duration) {
  require turn.duration >= 0s

  if turn.start >= @latest.start { @latest = turn }

  own = own_turn else return
  offset = turn.start - own.start
  if offset >= period { return }
  if @nearest is some(nearest) and (nearest.start - own.start).abs() < offset.abs() { return }
  @nearest = turn
}

// Called when we've taken a turn of our own.
pub fn Neighbor.begin_round(edit self) { @nearest = @latest }

// Places a turn in the period that begins at origin. A turn from an earlier period stands in for
// one that we missed, or that's still to come.
pub fn slot_of(id: u64, turn: Turn, origin: MonotonicTime, period: Duration) -> Slot {
  require period > 0s and turn.duration >= 0s

  phase = (turn.start - origin).micros().floor_mod(period.micros()) * 1us
  Slot { id, phase, duration: turn.duration }
}
