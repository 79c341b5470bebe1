// Where a turn belongs in the whole group. A ring here is a list of turns in their order around the
// period, starting with the peer's own. All times are measured from the start of that one.

import ./evenness
import ./spacing { Slot }

pub data Place {
  shift: Duration,

  // Whether some turns overlap, and two tasks differ by as much as the idle time that each should
  // get. If those two pass each other, the places jump far enough to send others past each other.
  is_tangled: Bool,
}

// Finds where the first turn lands, if they're all shifted so that each is followed by the same
// idle time and the shifts add up to zero. Returns none if the tasks don't fit.
pub fn of_first(ring: [Slot], period: Duration) -> Place? {
  proved require not ring.is_empty() and ring.all(slot => slot.phase < period)

  durations = ring.map(slot => slot.duration)
  spare = try evenness.spare_time(durations, period)

  // If the first turn stayed still, each would belong after the tasks before it, and an idle time
  // for each of those. The first moves by the average of how far they all are past those points.
  var busy = 0s, total_idle = i128(0)
  for slot in ring {
    total_idle += (slot.phase - busy).micros()
    busy += slot.duration
  }

  // This rounds toward 0s, so that it's never past the exact place.
  count = i128(ring.size)
  shift = Int((2 * total_idle - (count - 1) * spare.micros()) / (2 * count)) * 1us

  difference = (durations.max() else never) - (durations.min() else never)
  Place { shift, is_tangled: has_overlap(ring, period) and difference >= spare / ring.size }
}

fn has_overlap(ring: [Slot], period: Duration) -> Bool {
  for i, slot in ring {
    next_start = ring.get(i + 1)?.phase else period
    if next_start - slot.phase < slot.duration { return true }
  }

  false
}
