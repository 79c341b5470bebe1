// How a quick peer plans one move.

import turns { Peer, Settings }
import ./helpers { at, hear, heard_each_other, interval, minute, quick, started, turn }
import ./inputs { Phase }
import ./model { model_quick_interval }

test "quick peers move toward their places, as far as their ranges allow" {
  turns = [(0s, 2s), (1s, 2s), (2s, 2s)]
  starts = heard_each_other(turns, quick).map(peer => peer.next_start())
  expect starts == [at(45750ms), at(61s), at(76250ms)]

  later_only = Settings { ..quick, shortest: 60s, longest: 70s }
  expect heard_each_other(turns, later_only).map(interval) == [60s, 60s, 70s]
}

test "a quick peer goes toward its place, even if the middle of its gap is the other way" {
  turns = [(0s, 8s), (10s, 2s), (20s, 6s), (30s, 4s)]
  expect heard_each_other(turns, quick)[1].shift() == -500ms
  expect heard_each_other(turns, quick)[1].next_start() == at(69625ms)
  expect heard_each_other(turns, minute)[1].next_start() == at(72250ms)
}

test "a quick peer that's alone stays where it is" {
  expect Peer.new(1, quick, at(5s)).next_start() == at(5s)
  expect started(1, quick, 2s).next_start() == at(60s)
}

test "a quick peer with no place plans as if it weren't quick" {
  (start, duration, now) = each((10s, 2s, 26s), (0s, 2s, 0s), (10s, 59s, 10s))
  var peers = [started(1, quick, 2s), started(1, minute, 2s)]
  for edit peer in peers { peer.observe(2, turn(start, duration), at(now)) }
  expect peers[0].shift() is none and peers[0].next_start() == peers[1].next_start()
}

test "a quick peer waits for its own task to end" {
  var peer = started(1, quick, 55s)
  hear(edit peer, 2, 1s)
  expect peer.shift() == -28250ms and interval(peer) == 55s + 1us
}

test "a quick peer moves by at most half a period, however wide its range" {
  var peer = started(0, Settings { ..quick, shortest: 1s, longest: 1000h })
  for id in 1..=8 { hear(edit peer, u64(id), -2s) }
  hear(edit peer, 9, -1s, 58s)
  expect peer.shift() == 51400ms and interval(peer) == 90s
}

// A peer whose task has run into a neighbor's for so many periods. Its place is 9s earlier, and its
// other neighbor starts 6s earlier. If idle_before is given, that much idle time followed its task
// for ten periods before those.
fn tangled_for(periods: Int, idle_before: Duration? = none, settings: Settings = quick) -> Peer {
  var durations = List.filled(periods + 1, 30s)
  if idle_before is some(idle) { durations = List.filled(10, 9s - idle) + durations }

  var peer = Peer.new(1, settings, at(0s))
  hear(edit peer, 2, -51s)
  hear(edit peer, 3, -6s)
  for period, duration in durations {
    peer.record_turn(turn(period * 60s, duration))
    hear(edit peer, 2, period * 60s + 9s)
    hear(edit peer, 3, period * 60s + 54s)
  }

  peer
}

test "a quick peer stops passing its neighbors once they've been tangled for eight periods" {
  expect tangled_for(each(7, 8)).shift() == -9s
  expect interval(tangled_for(7)) == 53250ms
  expect interval(tangled_for(8)) == 58500ms + 1us
}

test "it passes its neighbors for fifteen periods after the group was last spread out" {
  expect interval(tangled_for(each(0, 14), 5s)) == 53250ms
  expect interval(tangled_for(15, 5s)) == 58500ms + 1us
}

test "a group isn't spread out if a gap is under a quarter of the spacing, or three tie windows" {
  expect interval(tangled_for(0, 5s - 1us)) == 58500ms + 1us
  expect interval(tangled_for(0, 5400ms + 1us, Settings { ..quick, tie_window: 1800ms })) == 53250ms
  expect interval(tangled_for(0, 5400ms, Settings { ..quick, tie_window: 1800ms })) > 59s
}

type Length = Int where 0 <= it <= 3
type Others = List<(Phase, Length)> where 2 <= it.size <= 10
type Change = nothing | arrival | silence | forgotten

test "it hurries again after an arrival or a departure, as a plain model does" (
  others: Others,
  change: Change,
) {
  // Neighbor 1 may arrive after our last turn, and neighbor 99 may be removed at it or after it.
  var peer = Peer.new(0, quick, at(0s))
  for period in 0..=20 {
    peer.record_turn(turn(period * 60s, 30s))
    for i, (phase, length) in others {
      if change == :arrival and i == 0 and period < 20 { continue }
      hear(edit peer, u64(i + 1), period * 60s + phase * 1s, length * 1s)
    }

    if change == :forgotten or (change == :silence and period <= 15) {
      hear(edit peer, 99, period * 60s + 1s)
    }
  }

  peer.forget(99)
  slots = others.map(other => (Int(other.0), Int(other.1)))
  planned = model_quick_interval(slots, 30, is_hurrying: change != :nothing)
  expect (interval(peer).float_seconds() - planned).abs() < 0.000_003
}

test "tasks that are alike are never tangled, however long they've overlapped" {
  var peer = Peer.new(1, quick, at(0s))
  for period in 0..20 {
    peer.record_turn(turn(period * 60s, 2s))
    for i, lead in [-2s, -1s, 1s] { hear(edit peer, u64(2 + i), period * 60s + lead, 2s) }
  }

  expect peer.shift() == 7s and interval(peer) == 65250ms
}

test "a tangled peer that's close to its neighbor still moves, unless it's about to tie" {
  (distance, move) = each((3s, -1us), (1s + 5us, -1us), (1s + 4us, 0s))
  var peer = Peer.new(1, Settings { ..quick, tie_window: 1s }, at(0s))
  for period in 0..20 {
    peer.record_turn(turn(period * 60s, 30s))
    for i, lead in [-distance, 9s] { hear(edit peer, u64(2 + i), period * 60s + lead) }
  }

  expect interval(peer) == 60s + move
}

// The sizes of a task and of the idle time after it. Each is a power of 3, less 1, so that they
// differ widely and many are 0.
type Power = Int where 0 <= it <= 9
type Layout = List<(Power, Power)> where 2 <= it.size <= 12
type Reach = Int where 0 <= it <= 59

test "quick peers that agree, and don't overlap, plan turns in order that don't overlap" (
  layout: Layout,
  earlier: Reach,
  later: Reach,
) {
  total = 1 + layout.sum(((task, idle)) => 3.pow(task) + 3.pow(idle) - 2)
  var turns = List<(Duration, Duration)>(), start = 0s
  for (task, idle) in layout {
    duration = 60s * (3.pow(task) - 1) / total
    turns.push((start, duration))
    start += duration + 60s * (3.pow(idle) - 1) / total
  }

  settings = Settings { ..quick, shortest: 60s - earlier * 1s, longest: 60s + later * 1s + 1us }
  peers = heard_each_other(turns, settings)
  if peers.any(peer => peer.tied_ids().size > 1) { return }

  var starts = peers.map(peer => peer.next_start())
  starts.push(starts[0] + 60s)
  for i, (_, duration) in turns { expect starts[i] + duration <= starts[i + 1] }
}
