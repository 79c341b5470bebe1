// How peers that took a turn together get apart. They all see the same gap, so they'd all move to
// the same middle. Instead they divide the time around them into shares, in order of their ids.

part proofs/tie

import ./settings { Settings }
import ./spacing { Gap }

// Whether a phase is within the tie window of our own turn, on either side.
pub fn is_in_window(phase: Duration, settings: Settings) -> Bool {
  // A turn with this phase comes both after ours and, a period earlier, before it.
  claim if settings.is_valid() and 0s <= phase < settings.period {
    result == (min(phase, settings.period - phase) <= settings.tie_window)
  }

  phase <= settings.tie_window or phase >= settings.period - settings.tie_window
}

// All that one tied peer's plan goes by. Its times count from the start of that peer's last turn.
pub data Tie {
  id: u64,

  // The peer's position among the tied peers, in order of their ids, and how many there are.
  rank: Size,
  count: Size,

  // The gap between the nearest neighbors that aren't in the tie.
  gap: Gap?,

  // When its task ended, when it learned of the tie, and when a report last changed any of this.
  task_time: Duration,
  heard_after: Duration,
  replanned_after: Duration,
} where rank < count

// Returns the time from the peer's last turn to its next, which has been put off until not_before.
pub fn Tie.interval(self, not_before: Duration, settings: Settings) -> Duration {
  require settings.problem() is none

  spec limit = settings.max_interval()
  claim settings.min_interval() <= result <= limit
  claim if settings.can_separate(@count) { result.micros() % @count == @rank }
  claim if @task_time.micros() + @count <= limit.micros() { result > @task_time }
  claim if @heard_after.micros() + @count <= limit.micros() { result > @heard_after }
  claim if @replanned_after.micros() + @count <= limit.micros() + 1 { result >= @replanned_after }

  in_share = @interval_in_share(settings)
  wanted = if in_share < @replanned_after { @just_after_report() } else { in_share }
  @first_marked_from(max(wanted, not_before), settings)
}

// An interval near the middle of the peer's share, which is marked with its rank.
fn Tie.interval_in_share(self, settings: Settings) -> Duration {
  require settings.problem() is none

  // The tie takes only the nearer half of each side, since the neighbors may be tied too. It's cut
  // to the permitted range before it's divided, or several peers would stop at the range's edge.
  period = settings.period
  earliest = max(
    earliest_interval(@task_time, @count, settings),
    earliest_interval(@heard_after, @count, settings),
  )
  low = max(period + (@gap?.previous_start else -period) / 2, earliest)

  // A task that fills the period runs into every neighbor, wherever it starts. A peer that hears
  // of the tie that late may already be past its next neighbor.
  ahead = if earliest > period { period } else { @gap?.next_start else period }
  high = min(period + ahead / 2, settings.max_interval())

  share = (high - low).micros() / @count
  wanted = low.micros() + share * @rank + offset_in_share(@id, share)
  marked_with_rank(wanted, @rank, @count, earliest, settings.max_interval())
}

// Peers whose shares a report has moved into the past would all go at once. Instead they go as soon
// as they can, in order. Each has `count` microseconds to find its mark in, so they keep that order
// even if their last turns started apart. They don't divide the rest of the range, since a peer
// that has waited for the end of a long task would miss the only gap, and might tie again forever.
fn Tie.just_after_report(self) -> Duration { @replanned_after + @count * 1us * @rank }

// Tied peers may all want the same interval, as when they're put off until one time. So each takes
// the first from there on that's marked with its rank, or else the last such one in its range.
fn Tie.first_marked_from(self, wanted: Duration, settings: Settings) -> Duration {
  require settings.problem() is none and wanted >= settings.min_interval()

  claim settings.min_interval() <= result <= settings.max_interval()
  claim if settings.can_separate(@count) { result.micros() % @count == @rank }

  latest = min(wanted.micros() + @count - 1, settings.max_interval().micros())
  marked_with_rank(latest, @rank, @count, settings.min_interval(), settings.max_interval())
}

// Peers that are held up past their plans, by a task or by late news, would all go at once and tie
// again. So a peer plans for after that, if it leaves an interval for each of them.
fn earliest_interval(held_for: Duration, count: Size, settings: Settings) -> Duration {
  has_room = (settings.max_interval() - held_for).micros() >= count
  if has_room { max(settings.min_interval(), held_for + 1us) } else { settings.min_interval() }
}

// Returns an offset near the middle of a share. Peers that missed different parts of a tie can
// choose the same share, so the exact offset depends on the id.
fn offset_in_share(id: u64, share: Int) -> Int {
  require share >= 0

  claim 0 <= result <= share

  scrambled = Int((id *% 0x9e37_79b9_7f4a_7c15) >> 1)
  share / 2 - share / 16 + scrambled % (share / 8 + 1)
}

// Tied peers may have different ranges or see different gaps, and then different shares can
// overlap. So this adjusts an interval, by less than `count` microseconds, until dividing it by
// `count` leaves the peer's rank. No other rank can give the same interval.
fn marked_with_rank(
  wanted: Int,
  rank: Size,
  count: Size,
  earliest: Duration,
  latest: Duration,
) -> Duration {
  require rank < count and 0 < earliest.micros() <= wanted <= latest.micros()

  claim earliest <= result <= latest
  claim if count <= latest.micros() - earliest.micros() + 1 { result.micros() % count == rank }

  // If the range has fewer microseconds than there are peers, some have to tie again.
  cycle = min(count, latest.micros() - earliest.micros() + 1)
  below = wanted - (wanted - rank).floor_mod(cycle)
  marked = if below >= earliest.micros() { below } else { below + cycle }
  marked * 1us
}
