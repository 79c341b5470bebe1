// Lemmas about a peer's place, which proved.stet uses.

part of place

pub proof fn shift_meets_definition(
  shifts: [Int],
  idle: Int,
  parts: Int,
  ring: [Slot],
  period: Duration,
) {
  require parts > 0 and ring.first()?.phase == 0s and evens_out(shifts, idle, parts, ring, period)

  claim is_rounded(shift_micros(ring, period), shifts[0], parts)

  last = ring.size - 1
  shifts_up_to(last, shifts, idle, parts, ring, period)
  prove parts * idle_after(ring, last, period) - shifts[last] + shifts[0] == idle

  // Once around the period, the idle times add up to all that no task needs.
  prove ring.size * idle == parts * (period.micros() - busy_micros(ring))
  division_rounds(scaled_shift(ring, period), 2 * ring.size, shifts[0], parts)
}

proof fn division_rounds(scaled: Int, scale: Int, exact: Int, parts: Int) {
  require scale > 0 and parts > 0 and scale * exact == parts * scaled

  claim is_rounded(scaled / scale, exact, parts)
}

proof fn shifts_up_to(
  i: Int,
  shifts: [Int],
  idle: Int,
  parts: Int,
  ring: [Slot],
  period: Duration,
) {
  require 0 <= i < ring.size
    and ring[0].phase == 0s
    and evens_out(shifts, idle, parts, ring, period)

  claim shifts[i]
    == shifts[0] + i * idle - parts * (ring[i].phase.micros() - busy_micros(ring[..i]))
  claim 2 * shifts[..i + 1].sum()
    == (i + 1) * (2 * shifts[0] + i * idle) - 2 * parts * total_idle_micros(ring[..i + 1])

  if i > 0 { shifts_up_to(i - 1, shifts, idle, parts, ring, period) }
}

// Two peers that go by the same turns find places that add no overlap.
pub proof fn places_agree(ring: [Slot], next: [Slot], period: Duration) {
  require is_seen_from_second(ring, next, period) and ring[0].phase == 0s

  claim if is_apart(ring, period) { is_apart(next, period) }
  claim if busy_micros(ring) <= period.micros() {
    shift_micros(ring, period) - shift_micros(next, period) <= max(idle_after(ring, 0, period), 0)
  }

  last = ring.size - 1
  totals_up_to(last, ring, next, period)

  // The exact shifts differ by what it takes to make the idle time between the two an even share.
  prove scaled_shift(next, period) - scaled_shift(ring, period)
    == 2 * (period.micros() - busy_micros(ring)) - 2 * ring.size * idle_after(ring, 0, period)
}

proof fn totals_up_to(i: Int, ring: [Slot], next: [Slot], period: Duration) {
  require 0 <= i < ring.size and is_seen_from_second(ring, next, period) and ring[0].phase == 0s

  claim busy_micros(next[..i]) == busy_micros(ring[..i + 1]) - ring[0].duration.micros()
  claim total_idle_micros(next[..i])
    == total_idle_micros(ring[..i + 1]) - i * idle_after(ring, 0, period)

  if i > 0 { totals_up_to(i - 1, ring, next, period) }
}

// If no turns overlap, a place is never earlier by more than half the time that its own task
// leaves.
pub proof fn place_is_after_own_task(ring: [Slot], period: Duration) {
  require not ring.is_empty() and is_apart(ring, period)

  claim 2 * shift_micros(ring, period) >= ring[0].duration.micros() - period.micros()

  last = ring.size - 1
  apart_up_to(last, ring, period)
}

proof fn apart_up_to(i: Int, ring: [Slot], period: Duration) {
  require 0 <= i < ring.size and is_apart(ring, period)

  claim ring[0].duration.micros()
    <= busy_micros(ring[..i + 1])
    <= ring[i].phase.micros() + ring[i].duration.micros()
  claim total_idle_micros(ring[..i + 1]) >= 0

  if i > 0 { apart_up_to(i - 1, ring, period) }
}
