// What a peer is told about the period and about how far it may move.

pub data Settings {
  // How often each peer takes a turn. It has to be the same for all of them.
  period: Duration,

  // The permitted range for the time from the start of one of this peer's turns to the start of
  // its next. It has to include the period, and may differ from peer to peer.
  shortest: Duration,
  longest: Duration,

  // Turns that start no further apart than this are tied. If you time other peers' turns by when
  // their messages arrive, make it a little more than a message's delay. Otherwise two peers can
  // each think that they went first, and move together. Keep it far below the spacing.
  tie_window: Duration = 0s,

  // How many of a neighbor's turns in a row can be missed without removing it. Raise this if many
  // observations are lost. A neighbor that has really left then keeps its room for longer.
  misses_allowed: Int = 1,

  // How far a gap may be from even in a spacing that counts as settled, as a percentage of the
  // period divided by the number of peers.
  tolerance_percent: Int = 2,

  // Whether to go by the whole group, and not just by the two nearest neighbors. That spreads a
  // large group much sooner. It may differ from peer to peer.
  is_quick: Bool = false,
}

pub type BadSettings =
  | not_positive
  | period_outside_range
  | no_room_to_move
  | bad_tie_window
  | no_misses_allowed
  | bad_tolerance

pub BadSettings is Shown {
  fn text(self) -> Text {
    match self {
      :not_positive => "shortest has to be more than 0s"
      :period_outside_range => "period has to be between shortest and longest"
      :no_room_to_move => "a turn can't move unless longest > shortest and period > 1us"
      :bad_tie_window => "tie_window has to be at least 0s, and less than half the period"
      :no_misses_allowed => "misses_allowed has to be at least 1"
      :bad_tolerance => "tolerance_percent has to be from 1 to 100"
    }
  }
}

// The settings that a peer accepts.
pub spec fn Settings.is_valid(self) -> Bool {
  0s < @shortest <= @period <= @longest
    and @shortest < @longest
    and @period > 1us
    and 0 <= 2 * @tie_window.micros() < @period.micros()
    and @misses_allowed >= 1
    and 1 <= @tolerance_percent <= 100
}

// Says why these settings can't be used, or returns none if they can.
pub fn Settings.problem(self) -> BadSettings? {
  claim (result is none) == @is_valid()

  if @shortest <= 0s { return :not_positive }
  if not (@shortest <= @period <= @longest) { return :period_outside_range }
  if @min_interval() == @max_interval() { return :no_room_to_move }
  if @tie_window < 0s or @tie_window * 2 >= @period { return :bad_tie_window }
  if @misses_allowed < 1 { return :no_misses_allowed }
  if not (1 <= @tolerance_percent <= 100) { return :bad_tolerance }
  none
}

// The shortest and longest intervals that a peer will plan. They stay within half a period of the
// period even if the permitted range is wider, since any phase can be reached that way.
internal fn Settings.min_interval(self) -> Duration { max(@shortest, @period - @period / 2) }
internal fn Settings.max_interval(self) -> Duration { min(@longest, @period + @period / 2) }

// How close a peer may move to a neighbor's start. Each of the two can misjudge the other's time by
// up to a window, and they still mustn't seem tied.
internal fn Settings.clearance(self) -> Duration { @tie_window * 3 + 1us }

// How long a neighbor can go unheard before it's taken to have left. That's time for the turns that
// may be missed and the one after them, and for that one to end and be announced. task_time is how
// long its latest turn took.
pub fn Settings.silence_limit(self, task_time: Duration = 0s) -> Duration {
  // It's exact up to the longest Duration that there is, which is about 36,000 years.
  spec per_turn = max(max(@longest, task_time).micros(), 3 * @period.micros() / 2)
  claim if @is_valid() {
    result.micros() == min((@misses_allowed + 2) * per_turn, 1 << 60)
  }

  // A neighbor may have a wider range than ours, but never plans more than a period and a half. It
  // may still have to wait for its task to end.
  slowest = max(max(@longest, task_time), @period + @period / 2)
  slowest * @misses_allowed + slowest * 2
}

// How long a peer remembers a turn of its own. That covers a report that's a period and a half
// late, and the widest tie window.
internal fn Settings.memory_time(self) -> Duration { @period * 2 }

// How long a peer waits after it has overtaken a late neighbor. That's three turns: long enough for
// the neighbor to hear where it is, and for news of the answer to come back.
internal fn Settings.waiting_time(self) -> Duration { @period * 2 + @period / 2 }

// How long a quick peer hurries after an arrival or a departure. A group of quick peers has stopped
// overlapping by then.
internal fn Settings.hurrying_time(self) -> Duration { @period * 8 }

// How long it hurries after it last saw the group spread out. A peer that reboots isn't an arrival
// unless it was removed, so the last may come back about seven periods later. It then needs as long
// as after an arrival.
internal fn Settings.recovery_time(self) -> Duration { @period * 7 + @hurrying_time() }

// How far a gap may be from even, when there are so many peers.
internal fn Settings.tolerance(self, peer_count: Int) -> Duration {
  require @problem() is none and peer_count >= 1

  claim result.micros() == @period.micros() / peer_count * @tolerance_percent / 100

  micros = (@period / peer_count).micros().mul_div(@tolerance_percent, 100, :floor) else never
  micros * 1us
}

// Whether there's a different interval, to the microsecond, for each of so many tied peers.
pub spec fn Settings.can_separate(self, count: Int) -> Bool {
  earlier = min(@period - @shortest, @period / 2)
  later = min(@longest - @period, @period / 2)
  count <= earlier.micros() + later.micros() + 1
}

// Whether there are still enough, among the intervals that are at least this long.
internal spec fn Settings.can_separate_from(self, elapsed: Duration, count: Int) -> Bool {
  @can_separate(count) and count <= @max_interval_micros() - elapsed.micros() + 1
}

// The same, among those that are longer.
internal spec fn Settings.can_separate_past(self, elapsed: Duration, count: Int) -> Bool {
  @can_separate(count) and count <= @max_interval_micros() - elapsed.micros()
}

// The same, among those that are longer than a task.
pub spec fn Settings.can_separate_after(self, task_time: Duration, count: Int) -> Bool {
  @can_separate_past(task_time, count)
}

// This judges `max_interval`, so it mustn't call it.
spec fn Settings.max_interval_micros(self) -> Int {
  min(@longest.micros(), 3 * @period.micros() / 2)
}
