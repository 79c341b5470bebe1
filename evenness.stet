// Judges the whole period. A peer's own two gaps aren't enough: in a large group, every peer can be
// near the middle of its neighbors while one side of the period is still much more crowded.

import ./spacing { Slot }

// Returns the part of the period that no task needs, or none if the tasks don't fit.
pub fn spare_time(durations: [Duration], period: Duration) -> Duration? {
  proved require period >= 0s and durations.all(duration => duration >= 0s)

  spec needed = durations.sum(duration => duration.micros())
  claim if result is some(spare) {
    spare >= 0s and spare.micros() == period.micros() - needed
  } else {
    needed > period.micros()
  }

  // This counts down, since a sum of Durations could stop at the end of their range.
  var spare = period
  for duration in durations {
    if duration > spare { return none }
    spare -= duration
  }

  spare
}

// Whether the idle time after every turn is within the tolerance of `idle`.
pub fn is_even(
  take slots: List<Slot>,
  period: Duration,
  idle: Duration,
  tolerance: Duration,
) -> Bool {
  proved require slots.all(slot => slot.phase < period)
  proved require slots.all_distinct(slot => slot.id)
  proved require idle >= 0s and slots.all(slot => slot.duration <= period - idle)

  claim result == has_even_gaps(old slots, period, idle.micros(), tolerance.micros())

  // In an even spacing, no turn runs into another by more than the tolerance, even around the end
  // of the period.
  claim if result {
    every a in old slots {
      every b in old slots { overlap_micros(a, b, period) <= tolerance.micros() }
    }
  }

  slots.sort_by(slot => (slot.phase, slot.duration, slot.id))

  // This is the order of the definition, so it's enough to compare each turn with the next.
  prove every i in 0..slots.size {
    every j in 0..slots.size { goes_first(slots[i], slots[j]) == (i < j) }
  }

  for i, slot in slots {
    invariant every done in slots[..i] {
      has_even_gap(done, slots, period, idle.micros(), tolerance.micros())
    }

    to_next = if i + 1 < slots.size {
      slots[i + 1].phase - slot.phase
    } else {
      period - slot.phase + slots[0].phase
    }

    if (to_next - slot.duration - idle).abs() > tolerance { return false }
  }

  true
}

// What it means for a spacing to be even. This doesn't rely on the slots' order. `idle` and
// `tolerance` are in microseconds.
pub spec fn has_even_gaps(slots: [Slot], period: Duration, idle: Int, tolerance: Int) -> Bool {
  every slot in slots { has_even_gap(slot, slots, period, idle, tolerance) }
}

// After this turn ends, no turn starts too soon, and one starts soon enough.
spec fn has_even_gap(
  slot: Slot,
  slots: [Slot],
  period: Duration,
  idle: Int,
  tolerance: Int,
) -> Bool {
  (every other in slots { idle_between(slot, other, period) >= idle - tolerance })
    and (any other in slots { idle_between(slot, other, period) <= idle + tolerance })
}

// The microseconds from the end of a's turn to the start of b's next, which may be a's own.
spec fn idle_between(a: Slot, b: Slot, period: Duration) -> Int {
  b_start = b.phase.micros() + if goes_first(a, b) { 0 } else { period.micros() }
  b_start - a.phase.micros() - a.duration.micros()
}

// Of turns that start together, the shorter goes first, so an instant task fits in a full period.
spec fn goes_first(a: Slot, b: Slot) -> Bool {
  (a.phase, a.duration, a.id) < (b.phase, b.duration, b.id)
}

// How far a's turn runs past the next start of b's.
pub spec fn overlap_micros(a: Slot, b: Slot, period: Duration) -> Int {
  b_start = b.phase.micros() + if b.phase > a.phase { 0 } else { period.micros() }
  a.phase.micros() + a.duration.micros() - b_start
}
