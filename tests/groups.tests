// How whole groups spread when their news is prompt.

import turns { Settings }
import ./helpers { minute }
import ./inputs { Joiners, Mix }
import ./network { Conditions, Network }

// Peers whose first turns are 10ms apart.
fn bunched(count: Int, conditions: Conditions = Conditions {}) -> Network {
  var network = Network.new(conditions)
  for i in 0..count { network.join(u64(i), i * 10ms) }
  network
}

test "a bunch of peers spreads evenly" {
  count = each(2, 3, 4, 5, 8)
  var network = bunched(count)
  network.run(1h)
  expect network.is_spread(60s / count)
}

test "longer tasks get more room, so that the idle time after each is the same" {
  var network = Network.new(Conditions { reports_at_end: each(false, true) })
  for i, duration in [30s, 1s, 9s, 0s] { network.join(u64(i), i * 10ms, duration) }
  network.run(2h)
  expect network.is_spread(5s)
}

test "a group takes the same turns whether they're recorded as they start or as they end" {
  durations = each([55s, 1s, 1s], [1s, 55s, 1s], [1s, 1s, 55s], [20s, 20s, 10s])
  stagger = each(0s, 3s)
  var at_start = Network.new(), at_end = Network.new(Conditions { records_at_end: true })
  for i, duration in durations {
    // A task has to end before its next turn can be due.
    settings = Settings { ..minute, shortest: max(45s, duration + 1s) }
    at_start.join(u64(i), i * stagger, duration, settings)
    at_end.join(u64(i), i * stagger, duration, settings)
  }

  for _ in 0..60 {
    at_start.run(30s)
    at_end.run(30s)
    for i, member in at_end.members {
      expect (member.running else member.peer.last_turn) == at_start.members[i].peer.last_turn
    }
  }
}

test "tasks that don't fit each get a share of the period in proportion to their durations" {
  var network = Network.new()
  for i, duration in [60s, 2s, 58s] { network.join(u64(i), i * 10ms, duration) }
  network.run(5h)

  // Each gets half of what it needs, so the other half overlaps the next.
  for i, idle in network.idle_times().sorted() { expect (idle - [-30s, -29s, -1s][i]).abs() <= 1ms }
}

test "peers spread even if their ranges are narrow or one-sided" {
  (shortest, longest) = each((59s, 61s), (60s, 75s), (45s, 60s))
  is_quick = each(false, true)
  var network = Network.new()
  for i in 0..5 {
    network.join(u64(i), i * 10ms, 1s, Settings { ..minute, shortest, longest, is_quick })
  }

  network.run(3h)
  expect network.is_spread(11s)
}

test "two peers with a wide range don't keep passing each other" {
  wide = Settings { ..minute, shortest: 30s, longest: 90s }
  var network = Network.new()
  network.join(1, 3s, 0s, wide)
  network.join(2, 0s, 15s, wide)
  network.run(2h)
  expect network.is_spread(22500ms)
}

test "two peers that announce their turns as they end don't keep passing each other" {
  var network = Network.new(Conditions { reports_at_end: true, records_at_end: true })
  network.join(1, 9s, 1s)
  network.join(2, 0s, 56s)
  network.run(2h)
  expect network.is_spread(1500ms)
}

test "a task that nearly fills the period doesn't keep tying with one that waits to hear of it" {
  var network = Network.new(Conditions { reports_at_end: true, records_at_end: true })
  network.join(0, 0s, 1s, Settings { ..minute, shortest: 59s })
  network.join(1, 0s, 58s)
  network.run(2h)
  expect network.is_spread(500ms)
}

test "a long task and an instant one that tie settle with a tie window, whichever id is lower" {
  (long_id, long) = (each(0, 1), each(56s, 58s, 59500ms))
  var network = Network.new(Conditions { reports_at_end: true })
  for id in 0..2 {
    duration = if id == long_id { long } else { 0s }
    network.join(u64(id), 0s, duration, Settings { ..minute, tie_window: 20ms })
  }

  network.run(2h)
  expect network.is_spread((60s - long) / 2)
}

test "peers spread even if a fifth of the observations are missed" {
  var network = bunched(6, Conditions { loss_percent: 20 })
  network.run(2h)
  expect network.is_spread(10s)
}

test "the others make room for a peer that arrives" {
  var network = bunched(4)
  network.run(1h)
  network.join(9, each(0s, 7s, 31s))
  network.run(1h)
  expect network.is_spread(12s)
}

// Few enough starts that many of them tie, and tasks that leave at least a tenth of the period.
type Start = Int where 0 <= it <= 5
type Length = Int where 0 <= it <= 9
type Group = List<(Start, Length)> where 1 <= it.size <= 6

test "any group settles, and then no turns overlap" (
  group: Group,
  seed: u64,
  is_lossy: Bool,
  reports_at_end: Bool,
  records_at_end: Bool,
  choices: u8,
) {
  mix = each(Mix.all)
  loss_percent = if is_lossy { 10 } else { 0 }
  var network = Network.new(Conditions { loss_percent, reports_at_end, records_at_end }, seed)
  settings = Settings { ..minute, misses_allowed: 8 }
  var spare = 60s
  for i, (start, length) in group {
    network.join(seed +% u64(i), start * 3s, length * 1s, mix.settings(settings, i, choices))
    spare -= length * 1s
  }

  network.run(2h)
  expect network.is_settled()
  expect network.is_spread(spare / group.size)
}

test "any few peers that fit spread evenly, whatever their ranges and however full the period" (
  joiners: Joiners,
  reports_at_end: Bool,
  records_at_end: Bool,
  choices: u8,
) {
  mix = each(Mix.all)
  var network = Network.new(Conditions { reports_at_end, records_at_end })
  var spare = 60s
  for id, joiner in joiners {
    duration = min(joiner.length * 1s, spare)
    network.join(u64(id), joiner.start * 1s, duration, mix.settings(joiner.settings(), id, choices))
    spare -= duration
  }

  network.run(4h)
  expect network.is_settled()
  expect network.is_spread(spare / joiners.size)
}
