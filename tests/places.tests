// A peer's place in the whole group.

import turns { Peer, Settings, Turn }
import ./helpers { at, hear, heard_each_other, minute, started, turn }
import ./inputs { Phase }
import ./model { model_shift }

test "a bunch of three is shifted outward, whatever their range" {
  settings = each(minute, Settings { ..minute, shortest: 60s, longest: 70s })
  peers = heard_each_other([(0s, 2s), (1s, 2s), (2s, 2s)], settings)
  expect peers.filter_map(peer => peer.shift()) == [-19s, 0s, 19s]
}

test "the shifts leave the same idle time after tasks of different lengths" {
  peers = heard_each_other([(0s, 8s), (10s, 2s), (20s, 6s), (30s, 4s)])
  expect peers.filter_map(peer => peer.shift()) == [-8500ms, -500ms, 1500ms, 7500ms]
}

test "a peer has no place before its first turn, and is at it if it's alone" {
  expect Peer.new(1, minute, at(0s)).shift() is none
  expect started(1, duration: each(2s, 60s)).shift() == 0s
  expect started(1, duration: 60s + 1us).shift() is none
}

// A peer that took a turn of 2s at 0s, and was told of one other.
fn told(other: Turn, now: Duration) -> Peer {
  var peer = started(1, duration: 2s)
  peer.observe(2, other, at(now))
  peer
}

test "there's no place with late news, a tie or tasks that don't fit" {
  expect told(turn(10s, 2s), 25s).shift() == -10s
  expect told(turn(10s, 2s), 26s).shift() is none
  expect told(turn(0s, 2s), 0s).shift() is none
  expect told(turn(10s, 58s), 10s).shift() == 4s
  overfull = told(turn(10s, 59s), 10s)
  expect overfull.shift() is none and overfull.status() == :overfull
}

test "of two neighbors at the same point, the shorter goes first" {
  var peer = started(1)
  for i, duration in each([3s, 9s], [9s, 3s]) { hear(edit peer, u64(2 + i), 30s, duration) }
  expect peer.shift() == 3s
}

test "the place goes by the same turns as the plan, and not by later ones" {
  var peer = told(turn(10s, 2s), 10s)
  hear(edit peer, 2, 55s, 59s)
  hear(edit peer, 3, 60s, 2s)
  expect peer.shift() == -10s and peer.status() == :overfull
}

test "a shift is exact even if the times add up to more than a Duration holds" {
  step = 100_000h
  origin = MonotonicTime.distant_past()
  var peer =
    Peer.new(0, Settings { period: step * 1000, shortest: 1s, longest: step * 1000 }, origin)
  peer.record_turn(Turn { start: origin, duration: 0s })
  for id in 1..1000 {
    start = origin + step * 999
    peer.observe(u64(id), Turn { start, duration: 0s }, start)
  }

  expect peer.shift() == step / 1000 * 499 * 999
}

type Length = Int where 0 <= it <= 9

test "a shift agrees with a plain model" (others: List<(Phase, Length, Bool)>, duration: Length) {
  var peer = started(0, duration: duration * 1s)
  for i, (phase, length, is_earlier) in others {
    hear(edit peer, u64(i + 1), phase * 1s - if is_earlier { 60s } else { 0s }, length * 1s)
  }

  if model_shift(others.map(other => (Int(other.0), Int(other.1))), duration) is some(shift) {
    expect peer.shift() is some(found) and (found.float_seconds() - shift).abs() < 0.000_001
  } else {
    expect peer.shift() is none
  }
}
