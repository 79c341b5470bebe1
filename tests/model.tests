// A plain model of an untied move and of a peer's place, for the settings `minute`. It shares no
// code with the package.

// The seconds from our last turn to our next, given each neighbor's phase and duration.
pub fn model_interval(others: [(Int, Int)], duration: Int, has_late_news: Bool = false) -> F64 {
  parts = if has_late_news { 8.0 } else { 4.0 }
  var move = if others.is_empty() { 0.0 } else { 0.75 * model_middle(others, duration) }
  for (phase, _) in others {
    move = move.clamp(F64(phase - 60) / parts, F64(phase) / parts)
  }

  (60.0 + move).clamp(F64(max(45, duration)), 75.0)
}

// The spec's rule in whole seconds, found by walking outward from our own turn.
fn model_middle(others: [(Int, Int)], duration: Int) -> F64 {
  var ahead = 0, behind = 59
  while not others.any(other => other.0 == ahead) { ahead += 1 }
  while not others.any(other => other.0 == behind) { behind -= 1 }

  var longest = 0
  for (phase, length) in others {
    if phase == behind and length > longest { longest = length }
  }

  previous = F64(behind - 60)
  previous_end = previous + F64(longest)
  latest_start = F64(ahead - duration)
  if previous_end <= latest_start { return (previous_end + latest_start) / 2.0 }
  previous + (F64(ahead) - previous) * F64(longest) / F64(longest + duration)
}

// The seconds from our last turn to our place. This lays the turns out evenly from ours, and then
// slides them all until their shifts add up to zero.
pub fn model_shift(others: [(Int, Int)], duration: Int) -> F64? {
  var ring = others.sorted()
  ring.insert(0, (0, duration))
  idle = F64(60 - ring.sum(other => other.1)) / F64(ring.size)
  if idle < 0.0 { return none }

  var start = 0.0, total_shift = 0.0
  for (phase, length) in ring {
    total_shift += start - F64(phase)
    start += F64(length) + idle
  }

  -total_shift / F64(ring.size)
}

// The seconds from a quick peer's last turn to its next, if it has a place.
pub fn model_quick_interval(others: [(Int, Int)], duration: Int, is_hurrying: Bool) -> F64 {
  var move = 0.75 * (model_shift(others, duration) else panic("the tasks fit"))
  if not is_hurrying and is_tangled(others + [(0, duration)]) {
    for (phase, _) in others { move = move.clamp(F64(phase - 60) / 4.0, F64(phase) / 4.0) }
  }

  (60.0 + move).clamp(F64(max(45, duration)), 75.0)
}

fn is_tangled(turns: [(Int, Int)]) -> Bool {
  spare = 60 - turns.sum(turn => turn.1)
  var overlaps = false, differs = false
  for i, (start, length) in turns {
    for j, (other_start, other_length) in turns {
      lead = (other_start - start).floor_mod(60)
      if i != j and lead < length and lead + other_length > 0 { overlaps = true }
      if (length - other_length) * turns.size >= spare { differs = true }
    }
  }

  overlaps and differs
}
