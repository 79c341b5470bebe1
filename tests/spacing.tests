// How a peer that's neither tied nor quick plans one move.

import turns { Peer, Settings }
import ./helpers { at, hear, interval, minute, started, turn }
import ./inputs { Phase, Seconds }
import ./model { model_interval }

test "a peer that hears nobody takes its first turn when asked, and then one each period" {
  var peer = Peer.new(1, minute, at(5s))
  expect peer.next_start() == at(5s)
  peer.record_turn(turn(5s, 2s))
  expect peer.next_start() == at(65s)
}

test "after a late turn, the period counts from when it really started" {
  var peer = started(1)
  peer.record_turn(turn(500s))
  expect peer.next_start() == at(560s)
}

test "a turn moves three quarters of the way to the middle of its nearest neighbors" {
  var peer = started(1)
  hear(edit peer, 2, -12s)
  hear(edit peer, 3, 20s)
  expect interval(peer) == 63s

  hear(edit peer, 4, 30s)  // This one isn't nearest on either side.
  expect interval(peer) == 63s
}

test "with one neighbor, a turn moves toward the opposite side of the period" {
  var peer = started(1)
  hear(edit peer, 2, 22s)
  expect interval(peer) == 54s
}

test "a long task before ours pushes us later, and a long task of our own pulls us earlier" {
  var after_long = started(1)
  hear(edit after_long, 2, -20s, 8s)
  hear(edit after_long, 3, 20s)
  expect interval(after_long) == 63s

  var long = started(1, duration: 8s)
  hear(edit long, 2, -20s)
  hear(edit long, 3, 20s)
  expect interval(long) == 57s
}

test "tasks that don't fit share the gap in proportion to their durations" {
  var peer = started(1, duration: 10s)
  hear(edit peer, 2, -14s, 30s)
  hear(edit peer, 3, 6s)
  expect interval(peer) == 60s + 750ms  // The middle is 15s into a gap of 20s.
}

test "of two neighbors that start together, the longer one counts" {
  var peer = started(1)
  (first, second) = each((8s, 1s), (1s, 8s))
  hear(edit peer, 2, -20s, first)
  hear(edit peer, 3, -20s, second)
  hear(edit peer, 4, 20s)
  expect interval(peer) == 63s
}

test "a move stops at the edge of the permitted range" {
  narrow = Settings { ..minute, shortest: 50s, longest: 70s }
  var early = started(1, narrow), late = started(1, narrow)
  hear(edit early, 2, 1s)
  hear(edit late, 2, -1s)
  expect interval(early) == 50s and interval(late) == 70s
}

test "a move stops just after the end of our own task, unless that fills the period" {
  (duration, planned) = each((55s, 55s + 1us), (60s - 2us, 60s - 1us), (60s - 1us, 50s))
  var peer = started(1, Settings { ..minute, shortest: 50s }, duration)
  hear(edit peer, 2, 5s)
  expect interval(peer) == planned
}

test "a move stops short of a quarter of the way to the next neighbor, however wide the range" {
  var peer = started(1, Settings { ..minute, shortest: 1us, longest: 1000h })
  hear(edit peer, 2, -1s, 500s)
  expect interval(peer) == 60s + 59s / 4 - 1us
}

test "a move takes a quarter of the room that's left before three tie windows and a microsecond" {
  settings = Settings { ..minute, tie_window: 1s }
  var pushed = started(1, settings)
  hear(edit pushed, 2, -20s, 30s)
  hear(edit pushed, 3, 7s)
  expect interval(pushed) == 61s - 1us

  var pulled = started(1, settings, 30s)
  hear(edit pulled, 2, -7s)
  hear(edit pulled, 3, 20s)
  expect interval(pulled) == 59s + 1us
}

test "turns that were heard before our first one count" {
  var peer = Peer.new(1, minute, at(0s))
  hear(edit peer, 2, -38s)
  expect peer.next_start() == at(0s)
  peer.record_turn(turn(0s))
  expect interval(peer) == 54s
}

test "a neighbor's turn of the next round waits for our own" {
  var peer = started(1)
  hear(edit peer, 2, -12s)
  hear(edit peer, 3, 20s)
  hear(edit peer, 2, 50s)
  hear(edit peer, 4, 62s)
  expect interval(peer) == 63s

  peer.record_turn(turn(68s))
  expect interval(peer) == 60s + 2250ms  // The gap is now from 62s to 80s.
}

test "the next round begins exactly a period after our turn" {
  var inside = started(1), outside = started(1)
  hear(edit inside, 2, 60s - 1us)
  expect interval(inside) == 75s - 1us

  // If this one counted, it would look like a tie with our last turn.
  hear(edit outside, 2, 60s)
  expect outside.tied_ids() == [1] and interval(outside) == 60s
}

test "a turn of the next round waits, even if it's heard before our own is recorded" {
  var peer = Peer.new(1, minute, at(0s))
  hear(edit peer, 2, each(60s, 62s))
  peer.record_turn(turn(0s, 63s))
  expect peer.tied_ids() == [1] and interval(peer) == 60s
}

test "of two turns that are equally near ours, the later counts, in any order of reports" {
  var peer = started(1)
  for start in each([-26s, 26s, -26s], [26s, -26s, 26s]) { peer.observe(2, turn(start), at(30s)) }
  expect interval(peer) == 57s
}

test "an echo of our own turn isn't a neighbor" {
  var peer = started(1)
  hear(edit peer, 1, 5ms)
  expect peer.neighbor_ids().is_empty() and interval(peer) == 60s
}

test "a move agrees with a plain model" (
  others: List<(Phase, Seconds)>,
  duration: Seconds,
  periods_ago: Bool,
) {
  var peer = started(0, duration: duration * 1s)
  for i, (phase, length) in others {
    hear(edit peer, u64(i + 1), phase * 1s - if periods_ago { 120s } else { 0s }, length * 1s)
  }

  planned = model_interval(others.map(other => (Int(other.0), Int(other.1))), duration)
  expect (interval(peer).float_seconds() - planned).abs() < 0.000_003
}
