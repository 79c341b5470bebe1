// What a peer remembers of another.

import ./spacing { Slot }
import ./turns { Settings, Turn, start_together }

pub data Neighbor {
  latest: Turn,

  // The turn before the latest. A turn of ours may not be recorded until its task has ended, and a
  // neighbor that tied with it can go again meanwhile. It can't go twice in less than a period.
  previous: Turn? = none,

  // The last time that it's known to have been there.
  last_present: MonotonicTime,

  // The turn that's nearest to our own last one, which is what our next is planned from. If the
  // plan followed `latest`, it would keep changing up to the moment that it was due. This is none
  // if the neighbor arrived too late to count in this round.
  nearest: Turn? = none,
}
  where latest.duration >= 0s
    and (previous?.duration else 0s) >= 0s
    and (nearest?.duration else 0s) >= 0s

// Whether either of its last two turns started together with ours.
pub spec fn Neighbor.has_turn_with(self, own: Turn, settings: Settings) -> Bool {
  start_together(own, @latest, settings)
    or (@previous is some(turn) and start_together(own, turn, settings))
}

// Takes in a report, which may be repeated or out of order. A second report of a turn replaces the
// first, so that a duration can be corrected.
pub fn Neighbor.hear(edit self, turn: Turn, own_turn: Turn?, period: Duration) {
  require turn.duration >= 0s

  if turn.start >= @latest.start {
    if turn.start > @latest.start { @previous = @latest }
    @latest = turn
  } else if turn.start >= (@previous?.start else turn.start) {
    @previous = turn
  }

  if own_turn is some(own) { @nearest = nearer(@nearest, turn, own.start, period) }
}

// Whether this is what we should know of a neighbor after a report, given what we knew before.
pub spec fn Neighbor.has_taken_in(
  self,
  turn: Turn,
  before: Neighbor?,
  own_turn: Turn?,
  period: Duration,
) -> Bool {
  has_last_two = match before {
    none => @latest == turn and @previous is none
    some(known) if turn.start > known.latest.start => @latest == turn and @previous == known.latest
    some(known) if turn.start == known.latest.start =>
      @latest == turn and @previous == known.previous
    some(known) => {
      kept = known.previous else turn
      @latest == known.latest and @previous == if kept.start > turn.start { kept } else { turn }
    }
  }

  if not has_last_two { return false }
  own = own_turn else return @nearest == before?.nearest
  is_nearest_of(@nearest, before?.nearest, turn, own.start, period)
}

// Called when we've taken a turn of our own, which started at origin.
pub fn Neighbor.begin_round(edit self, origin: MonotonicTime, period: Duration) {
  claim identical(self, Neighbor { ..old self, nearest: @nearest })
  claim is_nearest_of(@nearest, @previous, @latest, origin, period)

  earlier = if @previous is some(turn) { nearer(none, turn, origin, period) } else { none }
  @nearest = nearer(earlier, @latest, origin, period)
}

// Whether `chosen` is the nearer to origin of two turns, leaving out any that's too late to count.
pub spec fn is_nearest_of(
  chosen: Turn?,
  a: Turn?,
  b: Turn,
  origin: MonotonicTime,
  period: Duration,
) -> Bool {
  b_counts = b.start - origin < period
  if a is some(first) and first.start - origin < period {
    to_a = (first.start - origin).abs()
    to_b = (b.start - origin).abs()
    a_wins = not b_counts or to_a < to_b or (to_a == to_b and first.start > b.start)
    chosen == if a_wins { first } else { b }
  } else if b_counts {
    chosen == b
  } else {
    chosen is none
  }
}

// Returns which of two turns to plan by, in the round that begins at origin. If they're equally
// near, it's the later one, so that the order of their reports doesn't matter.
fn nearer(best: Turn?, turn: Turn, origin: MonotonicTime, period: Duration) -> Turn? {
  if turn.start - origin >= period { return best }
  other = best else return turn

  gain = (other.start - origin).abs() - (turn.start - origin).abs()
  if gain > 0s or (gain == 0s and turn.start >= other.start) { turn } else { other }
}

// Places a turn in the period that begins at origin. A turn from an earlier period stands in for
// one that we missed, or that's still to come.
pub fn slot_of(id: u64, turn: Turn, origin: MonotonicTime, period: Duration) -> Slot {
  require period > 0s and turn.duration >= 0s

  // The turn is only moved by whole periods.
  claim result.id == id and result.duration == turn.duration and result.phase < period
  claim ((turn.start - origin).micros() - result.phase.micros()) % period.micros() == 0

  phase = (turn.start - origin).micros().floor_mod(period.micros()) * 1us
  Slot { id, phase, duration: turn.duration }
}
