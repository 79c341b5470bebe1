// When the spacing has settled, and when the period is overfull.

import turns { Peer, Settings, Status }
import ./helpers { at, hear, interval, minute, started, turn }
import ./network { Network }

// A peer that took turns at 0s and 60s, and heard turns with these starts and durations in between.
fn after_a_period(
  heard: [(Duration, Duration)],
  duration: Duration = 0s,
  settings: Settings = minute,
) -> Peer {
  var peer = started(0, settings, duration)
  for i, (start, length) in heard { hear(edit peer, u64(i + 1), start, length) }
  peer.record_turn(turn(60s, duration))
  peer
}

test "a peer that's alone has settled once it has listened for a period" {
  var peer = Peer.new(1, minute, at(-500s))
  expect peer.status() == :settling
  peer.record_turn(turn(0s))
  expect peer.status() == :settling
  peer.record_turn(turn(60s))
  expect peer.status() == :settled
}

test "listening takes a whole period, to the microsecond" {
  var peer = started(1)
  peer.record_turn(turn(60s - 1us))
  expect peer.status() == :settling
  peer.record_turn(turn(60s))
  expect peer.status() == :settled
}

test "a gap may be off by the tolerance, and no more" {
  (percent, tolerance) = each((2, 400ms), (10, 2s))
  settings = Settings { ..minute, tolerance_percent: percent }
  sign = each(-1, 1)
  close = after_a_period([(20s + sign * tolerance, 0s), (40s, 0s)], 0s, settings)
  far = after_a_period([(20s + sign * (tolerance + 1us), 0s), (40s, 0s)], 0s, settings)
  expect close.status() == :settled and far.status() == :settling
}

test "in a large group, the tolerance has to allow for a message's delay" {
  (tolerance_percent, status) = each((2, Status.settling), (3, Status.settled))
  heard = List.filled_by(99, i => ((i + 1) * 600ms + 15ms, 100ms))
  expect after_a_period(heard, 100ms, Settings { ..minute, tolerance_percent }).status() == status
}

test "it's the idle times that have to be even, and not the starts" {
  expect after_a_period([(30s, 0s)], 20s).status() == :settling
  expect after_a_period([(40s, 0s)], 20s).status() == :settled
}

test "crowding elsewhere in the period isn't settled, even if our own gaps are right" {
  expect after_a_period([(15s, 0s), (16s, 0s), (45s, 0s)]).status() == :settling
}

test "an arrival unsettles the spacing at once, and a missed observation doesn't" {
  var peer = after_a_period([(30s, 0s)])
  peer.record_turn(turn(120s))
  expect peer.status() == :settled
  hear(edit peer, 7, 170s)
  expect peer.status() == :settling
}

test "the status goes by a neighbor's latest turn, even while the plan goes by an earlier one" {
  var was_even = after_a_period([(30s, 0s)])
  hear(edit was_even, 1, 100s)
  expect was_even.status() == :settling and interval(was_even) == 60s

  var was_uneven = after_a_period([(38s, 0s)])
  hear(edit was_uneven, 1, 90s)
  expect was_uneven.status() == :settled and interval(was_uneven) == 66s
}

test "a peer that wakes from a long sleep listens again before it says that it's alone" {
  var peer = after_a_period([(30s, 0s)])
  peer.record_turn(turn(1h))
  expect peer.neighbor_ids().is_empty() and peer.status() == :settling
  peer.record_turn(turn(1h + 60s - 1us))
  expect peer.status() == :settling
  peer.record_turn(turn(1h + 60s))
  expect peer.status() == :settled
}

test "a period that's exactly full isn't overfull" {
  expect after_a_period([(20s, 40s)], 20s).status() == :settled
  expect after_a_period([(20s, 40s + 1us)], 20s).status() == :overfull
  expect started(1, duration: 61s).status() == :overfull
}

test "a tied peer hasn't settled, even if the gaps are within the tolerance" {
  (duration, status) = each((59s, Status.settling), (61s, Status.overfull))
  var peer = started(1)
  hear(edit peer, 2, 0s, duration)
  peer.record_turn(turn(60s))
  hear(edit peer, 2, 60s, duration)
  expect peer.status() == status
}

test "a peer can tell that the period is overfull before it takes a turn" {
  var peer = Peer.new(1, minute, at(60s))
  for id in 2..5 { hear(edit peer, u64(id), id * 10s, 21s) }
  expect peer.status() == :overfull
}

test "an overfull group settles when a peer leaves, even if that leaves it exactly full" {
  var network = Network.new()
  for id in 0..5 { network.join(u64(id), 0s, 15s) }
  network.run(1h)
  expect network.members.all(member => member.peer.status() == :overfull)

  network.leave(3)
  network.run(1h)
  expect network.is_settled()
  expect network.is_spread(0s)
}
