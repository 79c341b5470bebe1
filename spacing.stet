// Where a turn belongs between its neighbors. All times here are measured from the start of the
// peer's own last turn.

// A neighbor's turn in the period. Its phase is how long after ours it starts.
pub data Slot { id: u64, phase: Duration, duration: Duration } where phase >= 0s and duration >= 0s

// The turns on either side of ours. With only one neighbor, they're two turns of the same peer.
pub data Gap { previous_start: Duration, previous_duration: Duration, next_start: Duration }
  where previous_start <= 0s <= next_start and previous_duration >= 0s

// Returns the gap between the nearest neighbors, or none if there are no neighbors.
pub fn gap_around(slots: [Slot], period: Duration) -> Gap? {
  proved require slots.all(slot => slot.phase < period)

  claim (result is none) == slots.is_empty()
  claim if result is some(gap) {
    slots.all(slot => gap.next_start <= slot.phase <= gap.previous_start + period)
      and slots.any(slot => slot.phase == gap.next_start)
      and slots.any(
        slot => slot.phase - period == gap.previous_start and slot.duration == gap.previous_duration
      )
  }

  // Of several turns that start together, the longest is the one to stay clear of.
  claim if result is some(gap) {
    every slot in slots {
      if slot.phase - period == gap.previous_start { slot.duration <= gap.previous_duration }
    }
  }

  previous = try slots.max_by(slot => (slot.phase, slot.duration))
  next = try slots.min_by(slot => slot.phase)
  Gap {
    previous_start: previous.phase - period,
    previous_duration: previous.duration,
    next_start: next.phase,
  }
}

// Returns where a task should start to leave as much idle time before it as after it.
pub fn Gap.middle(self, duration: Duration) -> Duration {
  require duration >= 0s

  spec idle_before = result.micros() - @previous_start.micros() - @previous_duration.micros()
  spec idle_after = @next_start.micros() - result.micros() - duration.micros()
  claim @previous_start <= result <= @next_start
  claim if idle_before + idle_after >= 0 { 0 <= idle_after - idle_before <= 1 }

  // If the tasks don't fit, their rooms are in proportion to their durations, to a microsecond.
  spec room_before = result.micros() - @previous_start.micros()
  spec room_after = @next_start.micros() - result.micros()
  claim if idle_before + idle_after < 0 {
    0
      <= room_after * @previous_duration.micros() - room_before * duration.micros()
      < @previous_duration.micros() + duration.micros()
  }

  span = @next_start.micros() - @previous_start.micros()
  busy = @previous_duration.micros() + duration.micros()
  previous_room = if busy <= span {
    @previous_duration.micros() + (span - busy) / 2
  } else {
    // The two tasks don't fit. Equal overlaps could push a short task past its neighbor, and the
    // order would never stop changing, so they share the span in proportion to their durations.
    span.mul_div(@previous_duration.micros(), busy, :floor) else never
  }

  (@previous_start.micros() + previous_room) * 1us
}

// Returns how much of a distance to cover in one turn, if nothing is in the way. The neighbors are
// moving too, so peers that went all the way could overshoot each other back and forth forever.
pub fn full_step(distance: Duration) -> Duration { distance - distance / 4 }

// Returns how much of a distance to cover in one turn, while staying inside the gap.
pub fn Gap.step_toward(
  self,
  distance: Duration,
  clearance: Duration,
  has_late_news: Bool,
) -> Duration {
  // A short task in a full period belongs right beside its neighbor, but if it got there they'd tie
  // and jump apart. So each takes at most a quarter of the room that's left before the clearance.
  // Half would be too much: the neighbor may have moved since the turn that we heard, and then two
  // peers can pass each other again and again. With late news it may have moved twice, so we only
  // take an eighth.
  parts = if has_late_news { 8 } else { 4 }
  earliest = min((@previous_start + clearance) / parts, 0s)
  latest = max((@next_start - clearance) / parts, 0s)
  full_step(distance).clamp(earliest, latest)
}
