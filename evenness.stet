// Judges the whole period. A peer's own two gaps aren't enough: in a large group, every peer can be
// near the middle of its neighbors while one side of the period is still much more crowded.

import ./spacing { Slot }

// Returns the part of the period that no task needs, or none if the tasks don't fit.
pub fn spare_time(durations: [Duration], period: Duration) -> Duration? {
  proved require period >= 0s and durations.all(duration => duration >= 0s)

  spec needed = durations.sum(duration => duration.micros())
  claim if result is some(spare) {
    spare >= 0s and spare.micros() == period.micros() - needed
  } else {
    needed > period.micros()
  }

  // This counts down, since a sum of Durations could stop at the end of their range.
  var spare = period
  for duration in durations {
    if duration > spare { return none }
    spare -= duration
  }

  spare
}

// Whether the idle time after every turn is within the tolerance of `idle`.
pub fn is_even(
  take slots: List<Slot>,
  period: Duration,
  idle: Duration,
  tolerance: Duration,
) -> Bool {
  proved require slots.all(slot => slot.phase < period)

  // In an even spacing, no turn runs into another by more than the tolerance, even around the end
  // of the period.
  claim if result and idle >= 0s {
    every a in old slots {
      every b in old slots { overlap_micros(a, b, period) <= tolerance.micros() }
    }
  }

  slots.sort_by(slot => (slot.phase, slot.duration))
  for i, slot in slots {
    to_next = if i + 1 < slots.size {
      slots[i + 1].phase - slot.phase
    } else {
      period - slot.phase + slots[0].phase
    }

    if (to_next - slot.duration - idle).abs() > tolerance { return false }
  }

  true
}

// How far a's turn runs past the next start of b's.
pub spec fn overlap_micros(a: Slot, b: Slot, period: Duration) -> Int {
  b_start = b.phase.micros() + if b.phase > a.phase { 0 } else { period.micros() }
  a.phase.micros() + a.duration.micros() - b_start
}
