// Settings, turns and reports that are refused.

import turns { Peer, Settings, Turn }
import ./helpers { at, minute, started, turn }

test "settings that can't work are refused" {
  expect Peer.new(1, Settings { ..minute, shortest: 0s }, at(0s)) fails :not_positive
  expect Peer.new(1, Settings { ..minute, shortest: 61s }, at(0s)) fails :period_outside_range
  expect Peer.new(1, Settings { ..minute, longest: 59s }, at(0s)) fails :period_outside_range
  fixed = Settings { ..minute, shortest: 60s, longest: 60s }
  expect Peer.new(1, fixed, at(0s)) fails :no_room_to_move
  tiny = Settings { period: 1us, shortest: 1us, longest: 2us }
  expect Peer.new(1, tiny, at(0s)) fails :no_room_to_move
  blurred = Settings { ..minute, tie_window: each(-1us, 30s) }
  expect Peer.new(1, blurred, at(0s)) fails :bad_tie_window
  expect Peer.new(1, Settings { ..minute, misses_allowed: 0 }, at(0s)) fails :no_misses_allowed
  loose = Settings { ..minute, tolerance_percent: each(0, 101) }
  expect Peer.new(1, loose, at(0s)) fails :bad_tolerance
}

test "settings that are wrong in several ways are refused for the first" {
  strict = Settings { ..minute, misses_allowed: 0 }
  expect Peer.new(1, Settings { ..strict, shortest: 0s }, at(0s)) fails :not_positive
  blurred = Settings { ..strict, tie_window: 30s, tolerance_percent: 0 }
  expect Peer.new(1, blurred, at(0s)) fails :bad_tie_window
}

test "a turn that can't have happened is refused, and changes nothing" {
  var peer = started(1)
  expect peer.record_turn(turn(60s, -1us)) fails :negative_duration
  expect peer.record_turn(turn(each(0s, -1s))) fails :out_of_order
  at_the_end = Turn { start: MonotonicTime.distant_future() - 1s, duration: 0s }
  expect peer.record_turn(at_the_end) fails :clock_exhausted
  expect peer.next_start() == at(60s)
}

test "a turn is accepted as long as the clock has room for any interval that could be planned" {
  (longest, room) = each((75s, 75s), (1000h, 90s))
  var peer = started(1, Settings { ..minute, longest })
  start = MonotonicTime.distant_future() - room
  expect peer.record_turn(Turn { start: start + 1us, duration: 0s }) fails :clock_exhausted
  peer.record_turn(Turn { start, duration: 0s })
  expect peer.next_start() == start + 60s
}

test "a report that can't be true is refused" {
  var peer = started(1)
  expect peer.observe(2, turn(5s, -1us), at(5s)) fails :negative_duration
  expect peer.observe(2, turn(5s + 1us), at(5s)) fails :in_the_future
  expect peer.neighbor_ids().is_empty()
}

test "a negative duration is refused first, and even an echo of our own turn is checked" {
  var peer = started(1, minute, 2s)
  expect peer.record_turn(turn(0s, -1us)) fails :negative_duration
  expect peer.observe(1, turn(5s, -1us), at(4s)) fails :negative_duration
  expect peer.observe(1, turn(5s), at(4s)) fails :in_the_future
}

test "a refusal can be shown as text" {
  var peer = started(1, minute, 2s), messages = List<Text>()
  peer.record_turn(turn(0s, 2s)) catch e { messages.push("{e}") }
  _ = Peer.new(1, Settings { ..minute, longest: 59s }, at(0s)) catch e { messages.push("{e}") }
  expect messages == [
    "a peer's turn has to start after its last one did",
    "period has to be between shortest and longest",
  ]
}
