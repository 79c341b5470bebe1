// Where a turn belongs in the whole group. A ring here is a list of turns in their order around the
// period, starting with the peer's own. All times are measured from the start of that one.

import ./evenness
import ./spacing { Slot }

pub data Place {
  shift: Duration,

  // Whether some turns overlap, and two tasks differ by as much as the idle time that each should
  // get. If those two pass each other, the places jump far enough to send others past each other.
  is_tangled: Bool,
}

// Finds where the first turn lands, if they're all shifted so that each is followed by the same
// idle time and the shifts add up to zero. Returns none if the tasks don't fit.
pub fn of_first(ring: [Slot], period: Duration) -> Place? {
  proved require not ring.is_empty() and ring.all(slot => slot.phase < period)

  claim (result is none) == (busy_micros(ring) > period.micros())
  claim if result is some(found) { found.is_of_first(ring, period) }

  durations = ring.map(slot => slot.duration)
  spare = try evenness.spare_time(durations, period)

  // If the first turn stayed still, each would belong after the tasks before it, and an idle time
  // for each of those. The first moves by the average of how far they all are past those points.
  var busy = 0s, total_idle = i128(0)
  for i, slot in ring {
    invariant busy.micros() == busy_micros(ring[..i]) and total_idle == total_idle_micros(ring[..i])
    invariant -i * busy.micros() <= total_idle <= i * period.micros()

    total_idle += (slot.phase - busy).micros()
    busy += slot.duration
  }

  // This rounds toward 0s, so that it's never past the exact place.
  count = i128(ring.size)
  shift = Int((2 * total_idle - (count - 1) * spare.micros()) / (2 * count)) * 1us

  difference = (durations.max() else never) - (durations.min() else never)
  Place { shift, is_tangled: has_overlap(ring, period) and difference >= spare / ring.size }
}

fn has_overlap(ring: [Slot], period: Duration) -> Bool {
  proved require ring.all(slot => slot.phase < period)

  claim result == not is_apart(ring, period)

  for i, slot in ring {
    next_start = ring.get(i + 1)?.phase else period
    if next_start - slot.phase < slot.duration { return true }
  }

  false
}

pub spec fn Place.is_of_first(self, ring: [Slot], period: Duration) -> Bool {
  not ring.is_empty()
    and @shift.micros() == shift_micros(ring, period)
    and not (@is_tangled and is_apart(ring, period))
}

pub spec fn busy_micros(ring: [Slot]) -> Int { ring.sum(slot => slot.duration.micros()) }

// The microseconds from the end of one turn to the start of the next.
pub spec fn idle_after(ring: [Slot], i: Int, period: Duration) -> Int {
  require 0 <= i < ring.size

  next_start = if i + 1 < ring.size { ring[i + 1].phase } else { period }
  next_start.micros() - ring[i].phase.micros() - ring[i].duration.micros()
}

pub spec fn is_apart(ring: [Slot], period: Duration) -> Bool {
  every i in 0..ring.size { idle_after(ring, i, period) >= 0 }
}

// The sum, over the turns, of all the idle time between the first turn and that one.
spec fn total_idle_micros(ring: [Slot]) -> Int {
  last = ring.last() else return 0
  earlier = ring[..ring.size - 1]
  total_idle_micros(earlier) + last.phase.micros() - busy_micros(earlier)
}

// The first turn's exact shift in microseconds, times twice the number of turns.
spec fn scaled_shift(ring: [Slot], period: Duration) -> Int {
  2 * total_idle_micros(ring) - (ring.size - 1) * (period.micros() - busy_micros(ring))
}

pub spec fn shift_micros(ring: [Slot], period: Duration) -> Int {
  require not ring.is_empty()

  scaled_shift(ring, period) / (2 * ring.size)
}

// The definition of the shifts: they leave the same idle time after each turn, and add up to zero.
// To keep them exact, they and `idle` are counted in units of which a microsecond has `parts`.
pub spec fn evens_out(
  shifts: [Int],
  idle: Int,
  parts: Int,
  ring: [Slot],
  period: Duration,
) -> Bool {
  shifts.size == ring.size and shifts.sum() == 0 and every i in 0..ring.size {
    parts * idle_after(ring, i, period) - shifts[i] + (shifts.get(i + 1) else shifts[0]) == idle
  }
}

// Whether a shift is less than a microsecond short of the exact one, and isn't past it.
pub spec fn is_rounded(micros: Int, exact: Int, parts: Int) -> Bool {
  (micros * parts - exact).abs() < parts and min(exact, 0) <= micros * parts <= max(exact, 0)
}

pub proof fn shift_meets_definition(
  shifts: [Int],
  idle: Int,
  parts: Int,
  ring: [Slot],
  period: Duration,
) {
  require parts > 0 and ring.first()?.phase == 0s and evens_out(shifts, idle, parts, ring, period)

  claim is_rounded(shift_micros(ring, period), shifts[0], parts)

  last = ring.size - 1
  shifts_up_to(last, shifts, idle, parts, ring, period)
  prove parts * idle_after(ring, last, period) - shifts[last] + shifts[0] == idle
  prove busy_micros(ring) == busy_micros(ring[..last]) + ring[last].duration.micros()
  prove ring.size * idle == parts * (period.micros() - busy_micros(ring))
  prove 2 * ring.size * shifts[0] == parts * scaled_shift(ring, period)
  division_rounds(scaled_shift(ring, period), 2 * ring.size, shifts[0], parts)
}

proof fn division_rounds(scaled: Int, scale: Int, exact: Int, parts: Int) {
  require scale > 0 and parts > 0 and scale * exact == parts * scaled

  claim is_rounded(scaled / scale, exact, parts)

  prove scale * (exact - scaled / scale * parts) == parts * (scaled % scale)
}

proof fn shifts_up_to(
  i: Int,
  shifts: [Int],
  idle: Int,
  parts: Int,
  ring: [Slot],
  period: Duration,
) {
  require 0 <= i < ring.size
    and ring[0].phase == 0s
    and evens_out(shifts, idle, parts, ring, period)

  claim shifts[i]
    == shifts[0] + i * idle - parts * (ring[i].phase.micros() - busy_micros(ring[..i]))
  claim 2 * shifts[..i + 1].sum()
    == (i + 1) * (2 * shifts[0] + i * idle) - 2 * parts * total_idle_micros(ring[..i + 1])

  if i > 0 {
    shifts_up_to(i - 1, shifts, idle, parts, ring, period)
    prove parts * idle_after(ring, i - 1, period) - shifts[i - 1] + shifts[i] == idle
    prove busy_micros(ring[..i]) == busy_micros(ring[..i - 1]) + ring[i - 1].duration.micros()
  }
}

// Whether two rings have the same turns in the same order, but `next` starts from the second.
pub spec fn is_seen_from_second(ring: [Slot], next: [Slot], period: Duration) -> Bool {
  period > 0s and ring.size >= 2 and next.size == ring.size and every i in 0..ring.size {
    same = ring.get(i + 1) else Slot { ..ring[0], phase: period }
    next[i].duration == same.duration
      and next[i].phase.micros() == same.phase.micros() - ring[1].phase.micros()
  }
}

// Two peers that go by the same turns find places that add no overlap.
pub proof fn places_agree(ring: [Slot], next: [Slot], period: Duration) {
  require is_seen_from_second(ring, next, period) and ring[0].phase == 0s

  claim if is_apart(ring, period) { is_apart(next, period) }
  claim if busy_micros(ring) <= period.micros() {
    shift_micros(ring, period) - shift_micros(next, period) <= max(idle_after(ring, 0, period), 0)
  }

  last = ring.size - 1
  totals_up_to(last, ring, next, period)
  prove busy_micros(next) == busy_micros(next[..last]) + next[last].duration.micros()
  prove idle_after(next, last, period) == idle_after(ring, 0, period)
  prove every i in 0..last {
    idle_after(next, i, period) == idle_after(ring, i + 1, period)
  }

  prove scaled_shift(next, period) - scaled_shift(ring, period)
    == 2 * (period.micros() - busy_micros(ring)) - 2 * ring.size * idle_after(ring, 0, period)
  rounding_keeps_gap(
    scaled_shift(ring, period),
    scaled_shift(next, period),
    2 * ring.size,
    max(idle_after(ring, 0, period), 0),
  )
}

proof fn rounding_keeps_gap(a: Int, b: Int, scale: Int, gap: Int) {
  require scale > 0 and gap >= 0

  claim if a - b <= scale * gap { a / scale - b / scale <= gap }
}

proof fn totals_up_to(i: Int, ring: [Slot], next: [Slot], period: Duration) {
  require 0 <= i < ring.size and is_seen_from_second(ring, next, period) and ring[0].phase == 0s

  claim busy_micros(next[..i]) == busy_micros(ring[..i + 1]) - ring[0].duration.micros()
  claim total_idle_micros(next[..i])
    == total_idle_micros(ring[..i + 1]) - i * idle_after(ring, 0, period)

  if i > 0 {
    totals_up_to(i - 1, ring, next, period)
    prove busy_micros(next[..i]) == busy_micros(next[..i - 1]) + next[i - 1].duration.micros()
    prove busy_micros(ring[..i + 1]) == busy_micros(ring[..i]) + ring[i].duration.micros()
  }
}

// If no turns overlap, a place is never earlier by more than half the time that its own task
// leaves.
pub proof fn place_is_after_own_task(ring: [Slot], period: Duration) {
  require not ring.is_empty() and is_apart(ring, period)

  claim 2 * shift_micros(ring, period) >= ring[0].duration.micros() - period.micros()

  last = ring.size - 1
  apart_up_to(last, ring, period)
  prove idle_after(ring, last, period) >= 0
  prove ring[0].duration.micros() <= busy_micros(ring) <= period.micros()
  prove scaled_shift(ring, period) >= ring.size * (ring[0].duration.micros() - period.micros())
}

proof fn apart_up_to(i: Int, ring: [Slot], period: Duration) {
  require 0 <= i < ring.size and is_apart(ring, period)

  claim ring[0].duration.micros()
    <= busy_micros(ring[..i + 1])
    <= ring[i].phase.micros() + ring[i].duration.micros()
  claim total_idle_micros(ring[..i + 1]) >= 0

  prove busy_micros(ring[..i + 1]) == busy_micros(ring[..i]) + ring[i].duration.micros()

  if i > 0 {
    apart_up_to(i - 1, ring, period)
    prove idle_after(ring, i - 1, period) >= 0
  }
}
