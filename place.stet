// Where a turn belongs in the whole group. A ring here is a list of turns in their order around the
// period, starting with the peer's own. All times are measured from the start of that one.

part proofs/place

import ./evenness
import ./spacing { Slot }

pub data Place {
  shift: Duration,

  // Whether some turns overlap, and two tasks differ by as much as the idle time that each should
  // get. If those two pass each other, the places jump far enough to send others past each other.
  is_tangled: Bool,
}

// Finds where the first turn lands, if they're all shifted so that each is followed by the same
// idle time and the shifts add up to zero. Returns none if the tasks don't fit.
pub fn of_first(ring: [Slot], period: Duration) -> Place? {
  proved require not ring.is_empty() and ring.all(slot => slot.phase < period)

  claim (result is none) == (busy_micros(ring) > period.micros())
  claim if result is some(found) { found.is_of_first(ring, period) }

  durations = ring.map(slot => slot.duration)
  spare = try evenness.spare_time(durations, period)

  // If the first turn stayed still, each would belong after the tasks before it, and an idle time
  // for each of those. The first moves by the average of how far they all are past those points.
  var busy = 0s, total_idle = i128(0)
  for i, slot in ring {
    invariant busy.micros() == busy_micros(ring[..i]) and total_idle == total_idle_micros(ring[..i])
    invariant -i * busy.micros() <= total_idle <= i * period.micros()

    total_idle += (slot.phase - busy).micros()
    busy += slot.duration
  }

  // This rounds toward 0s, so that it's never past the exact place.
  count = i128(ring.size)
  shift = Int((2 * total_idle - (count - 1) * spare.micros()) / (2 * count)) * 1us

  difference = (durations.max() else never) - (durations.min() else never)
  has_overlap = not has_idle_times(ring, 0s, period)
  Place { shift, is_tangled: has_overlap and difference >= spare / ring.size }
}

// Whether every turn is followed by at least so much idle time.
pub fn has_idle_times(ring: [Slot], least: Duration, period: Duration) -> Bool {
  proved require ring.all(slot => slot.phase < period)

  claim if least == 0s { result == is_apart(ring, period) }

  for i, slot in ring {
    next_start = ring.get(i + 1)?.phase else period
    if next_start - slot.phase - slot.duration < least { return false }
  }

  true
}

pub spec fn Place.is_of_first(self, ring: [Slot], period: Duration) -> Bool {
  not ring.is_empty()
    and @shift.micros() == shift_micros(ring, period)
    and not (@is_tangled and is_apart(ring, period))
}

pub spec fn busy_micros(ring: [Slot]) -> Int { ring.sum(slot => slot.duration.micros()) }

// The microseconds from the end of one turn to the start of the next.
pub spec fn idle_after(ring: [Slot], i: Int, period: Duration) -> Int {
  require 0 <= i < ring.size

  next_start = if i + 1 < ring.size { ring[i + 1].phase } else { period }
  next_start.micros() - ring[i].phase.micros() - ring[i].duration.micros()
}

pub spec fn is_apart(ring: [Slot], period: Duration) -> Bool {
  every i in 0..ring.size { idle_after(ring, i, period) >= 0 }
}

// The sum, over the turns, of all the idle time between the first turn and that one.
spec fn total_idle_micros(ring: [Slot]) -> Int {
  last = ring.last() else return 0
  earlier = ring[..ring.size - 1]
  total_idle_micros(earlier) + last.phase.micros() - busy_micros(earlier)
}

// The first turn's exact shift in microseconds, times twice the number of turns.
spec fn scaled_shift(ring: [Slot], period: Duration) -> Int {
  2 * total_idle_micros(ring) - (ring.size - 1) * (period.micros() - busy_micros(ring))
}

pub spec fn shift_micros(ring: [Slot], period: Duration) -> Int {
  require not ring.is_empty()

  scaled_shift(ring, period) / (2 * ring.size)
}

// The definition of the shifts: they leave the same idle time after each turn, and add up to zero.
// To keep them exact, they and `idle` are counted in units of which a microsecond has `parts`.
pub spec fn evens_out(
  shifts: [Int],
  idle: Int,
  parts: Int,
  ring: [Slot],
  period: Duration,
) -> Bool {
  shifts.size == ring.size and shifts.sum() == 0 and every i in 0..ring.size {
    parts * idle_after(ring, i, period) - shifts[i] + (shifts.get(i + 1) else shifts[0]) == idle
  }
}

// Whether a shift is less than a microsecond short of the exact one, and isn't past it.
pub spec fn is_rounded(micros: Int, exact: Int, parts: Int) -> Bool {
  (micros * parts - exact).abs() < parts and min(exact, 0) <= micros * parts <= max(exact, 0)
}

// Whether two rings have the same turns in the same order, but `next` starts from the second.
pub spec fn is_seen_from_second(ring: [Slot], next: [Slot], period: Duration) -> Bool {
  period > 0s and ring.size >= 2 and next.size == ring.size and every i in 0..ring.size {
    same = ring.get(i + 1) else Slot { ..ring[0], phase: period }
    next[i].duration == same.duration
      and next[i].phase.micros() == same.phase.micros() - ring[1].phase.micros()
  }
}
