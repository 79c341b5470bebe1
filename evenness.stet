// Judges the whole period. A peer's own two gaps aren't enough: in a large group, every peer can be
// near the middle of its neighbors while one side of the period is still much more crowded.

must only panic explicitly

import ./spacing { Slot }

// Returns the part of the period that no task needs, or none if the tasks don't fit.
pub fn spare_time(durations: [Duration], period: Duration) -> Duration? {
  proved require period >= 0s and durations.all(duration => duration >= 0s)

  spec needed = durations.sum(duration => duration.micros())
  claim if result is some(spare) {
    spare >= 0s and spare.micros() == period.micros() - needed
  } else {
    needed > period.micros()
  }

  // This counts down, since a sum of Durations could stop at the end of their range.
  var spare = period
  for duration in durations {
    if duration > spare { return none }
    spare -= duration
  }

  spare
}

// Whether the idle time after every turn is within the tolerance of `idle`.
pub fn is_even(
  take slots: List<Slot>,
  period: Duration,
  idle: Duration,
  tolerance: Duration,
) -> Bool {
  proved require slots.all(slot => slot.phase < period)

  slots.sort_by(slot => (slot.phase, slot.duration))
  for i, slot in slots {
    to_next = if i + 1 < slots.size {
      slots[i + 1].phase - slot.phase
    } else {
      period - slot.phase + slots[0].phase
    }

    if (to_next - slot.duration - idle).abs() > tolerance { return false }
  }

  true
}
