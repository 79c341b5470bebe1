// Where a turn belongs in the whole group. A ring here is a list of turns in their order around the
// period, starting with the peer's own. All times are measured from the start of that one.

import ./evenness
import ./spacing { Slot }

// Returns how far the first turn moves, if they're all shifted so that each is followed by the same
// idle time and the shifts add up to zero. Returns none if the tasks don't fit.
pub fn first_shift(ring: [Slot], period: Duration) -> Duration? {
  proved require not ring.is_empty() and ring.all(slot => slot.phase < period)

  spare = try evenness.spare_time(ring.map(slot => slot.duration), period)

  // If the first turn stayed still, each would belong after the tasks before it, and an idle time
  // for each of those. The first moves by the average of how far they all are past those points.
  var busy = 0s, total_idle = i128(0)
  for slot in ring {
    total_idle += (slot.phase - busy).micros()
    busy += slot.duration
  }

  // This rounds toward 0s, so that it's never past the exact place.
  count = i128(ring.size)
  Int((2 * total_idle - (count - 1) * spare.micros()) / (2 * count)) * 1us
}
