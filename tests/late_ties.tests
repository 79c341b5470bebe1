// Ties that aren't heard of until the peers have gone again, or should have.

import turns { Peer, Settings, Turn }
import ./helpers { at, minute, started, turn }
import ./inputs { Lateness }
import ./network { Conditions, Network }

// A peer that took turns at 0s and 65s, and was told at 70s of another's turn at 0s.
fn told_late(id: u64, other: u64) -> Peer {
  var peer = started(id, duration: 1s)
  peer.record_turn(turn(65s, 1s))
  peer.observe(other, turn(0s, 1s), at(70s))
  peer
}

test "peers that went again before they heard of their tie plan different moves" {
  starts = [told_late(1, 2).next_start(), told_late(2, 1).next_start()]
  expect starts[0] != starts[1]
  expect starts.all(start => at(110s) <= start <= at(140s))
}

test "peers whose plans would have passed when they hear of their tie don't both go at once" {
  var network = Network.new(Conditions { delay: 58s })
  for id in 1..=2 {
    network.join(u64(id), 0s, 0s, Settings { ..minute, longest: 60s })
  }

  network.run(61s)
  expect network.idle_times().all(idle => idle > 0s)
}

test "a second report from the same tie doesn't call for a second move" {
  var peer = told_late(1, 2)
  expect peer.tied_ids() == [1, 2] and peer.status() == :settling
  peer.record_turn(Turn { start: peer.next_start(), duration: 1s })
  peer.observe(2, turn(each(0s, 65s), 1s), at(135s))
  expect peer.tied_ids() == [1]
}

test "a tie that's heard while our next turn is running counts for the one after" {
  var peer = started(1, duration: 20s)
  peer.observe(2, turn(0s, 20s), at(70s))
  peer.record_turn(turn(65s, 20s))
  expect peer.tied_ids() == [1, 2]
}

test "a tie that's heard after our range has opened counts for one more move" {
  (heard_at, count) = each((45s, 1), (45s + 1us, 2), (60s, 2))
  var peer = started(1, Settings { ..minute, longest: 60s })
  peer.observe(2, turn(0s), at(heard_at))
  peer.record_turn(Turn { start: max(peer.next_start(), at(heard_at)) + 1ms, duration: 0s })
  expect peer.tied_ids().size == count
}

test "a longer task that's reported as it ends needs no more than the one move" {
  var peer = started(1, duration: 1s)
  peer.observe(2, turn(0s, 58s), at(58s))
  peer.record_turn(turn(58s, 1s))
  expect peer.tied_ids() == [1]
}

type Length = Int where 0 <= it <= 90
type Interval = Int where 30 <= it <= 90

test "two peers that are told of a tie within a period and a half plan different moves" (
  ids: (u64, u64),
  duration: Length,
  intervals: List<Interval>,
  told_at: (Lateness, Lateness),
  has_window: Bool,
) {
  if ids.0 == ids.1 { return }
  tie_window = if has_window { 1s } else { 0s }
  settings = Settings { period: 60s, shortest: 30s, longest: 90s, tie_window }
  var moves = List<Duration>()
  for (id, other, now) in [(ids.0, ids.1, told_at.0), (ids.1, ids.0, told_at.1)] {
    var peer = started(id, settings, duration * 1s), last = 0
    for seconds in intervals {
      if last + seconds > now { break }
      last += seconds
      peer.record_turn(turn(last * 1s, duration * 1s))
    }

    peer.observe(other, turn(0s, duration * 1s), at(now * 1s))
    moves.push(peer.next_start() - at(last * 1s))
  }

  expect moves[0] != moves[1]
}

type Earlier = Int where 1 <= it <= 30
type Later = Int where 0 <= it <= 30

test "peers that start together come apart, however late they hear of it within the limit" (
  delay: Lateness,
  earlier: Earlier,
  later: Later,
  records_at_end: Bool,
) {
  settings = Settings { period: 60s, shortest: 60s - earlier * 1s, longest: 60s + later * 1s }
  var network = Network.new(Conditions { delay: delay * 1s, records_at_end })
  for id in 1..=3 { network.join(u64(id), 0s, 20s, settings) }

  // That's time to hear, to take a turn that was already due, and to take and record one more.
  network.run(delay * 1s + settings.longest + 21s)
  expect network.idle_times().all(idle => idle > -20s)
}
