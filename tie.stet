// How peers that took a turn together get apart. They all see the same gap, so they'd all move to
// the same middle. Instead they divide the time around them into shares, in order of their ids.

import ./settings { Settings }
import ./spacing { Gap, Slot }

pub fn is_tied(slot: Slot, settings: Settings) -> Bool {
  // The slot's turn comes both after ours and, a period earlier, before it.
  claim if settings.is_valid() and slot.phase < settings.period {
    result == (min(slot.phase, settings.period - slot.phase) <= settings.tie_window)
  }

  slot.phase <= settings.tie_window or slot.phase >= settings.period - settings.tie_window
}

// Returns the interval for the peer that has the given rank among `count` tied peers. The gap is
// between the nearest neighbors that aren't in the tie.
pub fn interval(id: u64, rank: Size, count: Size, gap: Gap?, settings: Settings) -> Duration {
  require rank < count and settings.problem() is none

  claim settings.min_interval() <= result <= settings.max_interval()
  claim if settings.can_separate(count) { result.micros() % count == rank }

  // The tie takes only the nearer half of each side, since the neighbors may be tied too. It's cut
  // to the permitted range before it's divided, or several peers would stop at the range's edge.
  period = settings.period
  low = max(period + (gap?.previous_start else -period) / 2, settings.min_interval())
  high = min(period + (gap?.next_start else period) / 2, settings.max_interval())

  share = (high - low).micros() / count
  wanted = low.micros() + share * rank + place_in_share(id, share)
  marked_with_rank(wanted, rank, count, settings)
}

// Returns a place near the middle of a share. Peers that missed different parts of a tie can choose
// the same share, so the exact place depends on the id.
fn place_in_share(id: u64, share: Int) -> Int {
  require share >= 0

  claim 0 <= result <= share

  scrambled = Int((id *% 0x9e37_79b9_7f4a_7c15) >> 1)
  share / 2 - share / 16 + scrambled % (share / 8 + 1)
}

// Tied peers may have different ranges or see different gaps, and then different shares can
// overlap. So this adjusts an interval, by less than `count` microseconds, until dividing it by
// `count` leaves the peer's rank. No other rank can give the same interval.
fn marked_with_rank(wanted: Int, rank: Size, count: Size, settings: Settings) -> Duration {
  require rank < count and settings.problem() is none
  require settings.min_interval().micros() <= wanted <= settings.max_interval().micros()

  claim settings.min_interval() <= result <= settings.max_interval()
  claim if settings.can_separate(count) { result.micros() % count == rank }

  // If the range has fewer microseconds than there are peers, some have to tie again.
  lowest = settings.min_interval().micros()
  cycle = min(count, settings.max_interval().micros() - lowest + 1)
  below = wanted - (wanted - rank).floor_mod(cycle)
  marked = if below >= lowest { below } else { below + cycle }
  marked * 1us
}
