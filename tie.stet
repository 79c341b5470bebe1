// How peers that took a turn together get apart. They all see the same gap, so they'd all move to
// the same middle. Instead they divide the time around them into shares, in order of their ids.

import ./settings { Settings }
import ./spacing { Gap }

pub fn is_tied(phase: Duration, settings: Settings) -> Bool {
  // A turn with this phase comes both after ours and, a period earlier, before it.
  claim if settings.is_valid() and 0s <= phase < settings.period {
    result == (min(phase, settings.period - phase) <= settings.tie_window)
  }

  phase <= settings.tie_window or phase >= settings.period - settings.tie_window
}

// Returns the interval for the peer that has the given rank among `count` tied peers. The gap is
// between the nearest neighbors that aren't in the tie, and task_time is how long this peer took.
// It learned of the tie at heard_after, which counts from the start of its last turn.
pub fn interval(
  id: u64,
  rank: Size,
  count: Size,
  gap: Gap?,
  task_time: Duration,
  heard_after: Duration,
  settings: Settings,
) -> Duration {
  require rank < count and settings.problem() is none

  claim settings.min_interval() <= result <= settings.max_interval()
  claim if settings.can_separate(count) { result.micros() % count == rank }
  claim if task_time.micros() + count <= settings.max_interval().micros() { result > task_time }
  claim if heard_after.micros() + count <= settings.max_interval().micros() { result > heard_after }

  // The tie takes only the nearer half of each side, since the neighbors may be tied too. It's cut
  // to the permitted range before it's divided, or several peers would stop at the range's edge.
  period = settings.period
  earliest = max(
    earliest_interval(task_time, count, settings),
    earliest_interval(heard_after, count, settings),
  )
  low = max(period + (gap?.previous_start else -period) / 2, earliest)

  // A task that fills the period runs into every neighbor, wherever it starts. A peer that hears
  // of the tie that late may already be past its next neighbor.
  ahead = if earliest > period { period } else { gap?.next_start else period }
  high = min(period + ahead / 2, settings.max_interval())

  share = (high - low).micros() / count
  wanted = low.micros() + share * rank + place_in_share(id, share)
  marked_with_rank(wanted, rank, count, earliest, settings.max_interval())
}

// Tied peers may all be put off until the same time. So each takes the first interval from there on
// that's marked with its rank, or the last in its range. With a count of 1, that's the one wanted.
pub fn put_off_interval(wanted: Duration, rank: Size, count: Size, settings: Settings) -> Duration {
  require rank < count and settings.problem() is none
  require settings.min_interval() <= wanted <= settings.max_interval()

  claim settings.min_interval() <= result <= settings.max_interval()
  claim if settings.can_separate(count) { result.micros() % count == rank }

  latest = min(wanted.micros() + count - 1, settings.max_interval().micros())
  marked_with_rank(latest, rank, count, settings.min_interval(), settings.max_interval())
}

// Peers whose plans a report has moved into the past would all go at once. Instead they go as soon
// as they can, in order. Each has `count` microseconds to find its mark in, so they keep that order
// even if their last turns started apart. They don't divide the rest of the range, since a peer
// that has waited for the end of a long task would miss the only gap, and might tie again forever.
pub fn after_report(
  planned: Duration,
  reported_after: Duration,
  rank: Size,
  count: Size,
  settings: Settings,
) -> Duration {
  require rank < count and settings.problem() is none
  require settings.min_interval() <= planned <= settings.max_interval()

  if planned >= reported_after { return planned }
  wanted = min(reported_after + count * 1us * rank, settings.max_interval())
  max(planned, put_off_interval(wanted, rank, count, settings))
}

// Peers that are held up past their plans, by a task or by late news, would all go at once and tie
// again. So a peer plans for after that, if it leaves an interval for each of them.
fn earliest_interval(held_for: Duration, count: Size, settings: Settings) -> Duration {
  has_room = (settings.max_interval() - held_for).micros() >= count
  if has_room { max(settings.min_interval(), held_for + 1us) } else { settings.min_interval() }
}

// Returns a place near the middle of a share. Peers that missed different parts of a tie can choose
// the same share, so the exact place depends on the id.
fn place_in_share(id: u64, share: Int) -> Int {
  require share >= 0

  claim 0 <= result <= share

  scrambled = Int((id *% 0x9e37_79b9_7f4a_7c15) >> 1)
  share / 2 - share / 16 + scrambled % (share / 8 + 1)
}

// Tied peers may have different ranges or see different gaps, and then different shares can
// overlap. So this adjusts an interval, by less than `count` microseconds, until dividing it by
// `count` leaves the peer's rank. No other rank can give the same interval.
fn marked_with_rank(
  wanted: Int,
  rank: Size,
  count: Size,
  earliest: Duration,
  latest: Duration,
) -> Duration {
  require rank < count and 0 < earliest.micros() <= wanted <= latest.micros()

  claim earliest <= result <= latest
  claim if count <= latest.micros() - earliest.micros() + 1 { result.micros() % count == rank }

  // If the range has fewer microseconds than there are peers, some have to tie again.
  cycle = min(count, latest.micros() - earliest.micros() + 1)
  below = wanted - (wanted - rank).floor_mod(cycle)
  marked = if below >= earliest.micros() { below } else { below + cycle }
  marked * 1us
}
