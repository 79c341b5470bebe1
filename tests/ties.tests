// How a tie is noticed and broken.

import turns { Peer, Settings }
import ./helpers { at, hear, interval, minute, started, turn }
import ./network { Conditions, Network }

// A peer that took a turn at 0s, and heard the given peers do so too.
fn tied(id: u64, heard: [u64], settings: Settings = minute, duration: Duration = 0s) -> Peer {
  var peer = started(id, settings, duration)
  for other in heard { hear(edit peer, other, 0s) }
  peer
}

test "tied peers divide the permitted range in order of their ids" {
  ids: List<u64> = [u64.max_value(), 0, 70, 5, 6]
  for rank, id in ids.sorted() {
    peer = tied(id, ids)
    expect peer.tied_ids() == ids.sorted()
    expect (interval(peer) - (48s + rank * 6s)).abs() <= 6s / 16 + 5us
  }
}

test "tied peers divide one whole period, however wide the range" {
  wide = Settings { ..minute, shortest: 1us, longest: 1000h }
  ids = List.filled_by(30, i => u64(i))
  for rank, id in ids {
    expect (interval(tied(id, ids, wide)) - (31s + rank * 2s)).abs() <= 2s / 16 + 30us
  }
}

test "tied peers go no more than halfway to their other neighbors" {
  for (id, middle) in [(1, 59500ms), (2, 62500ms)] {
    var peer = tied(u64(id), [1, 2])
    hear(edit peer, 8, -4s)
    hear(edit peer, 9, 8s)
    expect (interval(peer) - middle).abs() <= 3s / 16 + 2us
  }
}

test "tied peers divide the part of the range that's after their tasks, or all of it if none is" {
  (duration, low) = each((55s, 55s), (67s, 67s), (75s, 45s))
  share = (75s - low) / 2
  for rank in 0..2 {
    planned = interval(tied(u64(rank), [0, 1], minute, duration))
    expect (planned - (low + share * rank + share / 2)).abs() <= share / 16 + 2us
  }
}

test "a tie counts if it's heard before our own turn is recorded" {
  var peer = Peer.new(1, minute, at(0s))
  hear(edit peer, 2, 0s)
  peer.record_turn(turn(0s))
  expect interval(peer) == interval(tied(1, [2]))
}

test "a tie counts even if the other peer goes again before our long task has been recorded" {
  var peer = Peer.new(2, minute, at(0s))
  for start in each([0s, 52s, 52s], [52s, 0s, -60s], [-60s, 52s, 0s]) {
    peer.observe(1, turn(start), at(55s))
  }

  peer.record_turn(turn(0s, 55s))
  expect peer.tied_ids() == [1, 2] and interval(peer) == interval(tied(2, [1], duration: 55s))
}

test "a tied peer's next turn doesn't change our move" {
  var peer = tied(2, [1])
  planned = peer.next_start()
  hear(edit peer, 1, interval(tied(1, [2])))
  expect peer.next_start() == planned
}

test "turns are tied up to the edge of the window, on both sides" {
  var peer = started(1, Settings { ..minute, tie_window: 10ms })
  for i, start in [-10ms - 1us, -10ms, 10ms, 10ms + 1us] { hear(edit peer, u64(2 + i), start) }
  expect peer.tied_ids() == [1, 3, 4]
}

test "a range with one microsecond for each peer is enough" {
  narrow = Settings { ..minute, shortest: 60s - 1us, longest: 60s + 2us }
  ids: List<u64> = [1, 2, 3, 4]
  offsets = ids.map(id => interval(tied(id, ids, narrow)) - 60s)
  expect offsets.sorted() == [-1us, 0us, 1us, 2us]
}

test "peers that missed different parts of a tie still move differently" {
  ids: List<u64> = [1, 2, 3, 4, 5]
  var moves = Map<Duration, u64>()
  for id in ids {
    for subset in 0..32 {
      heard = ids.filter(other => other != id and ((subset >> Int(other - 1)) & 1) == 1)
      if heard.is_empty() { continue }
      expect moves.get_or_insert(interval(tied(id, heard)), id) == id
    }
  }
}

type Choices = List<Bool> where 2 <= it.size <= 8

test "tied peers move differently, whichever of them are quick" (are_quick: Choices) {
  var intervals = List<Duration>()
  for id, is_quick in are_quick {
    var peer = started(u64(id), Settings { ..minute, is_quick })
    for other in 0..are_quick.size { hear(edit peer, u64(other), 0s) }
    intervals.push(interval(peer))
  }

  expect Set.of(intervals).size == intervals.size
}

test "peers that all start at the same instant spread evenly" {
  count = each(2, 3, 4, 10)
  var network = Network.new()
  for id in 0..count { network.join(u64(id), 0s) }
  network.run(90m)
  expect network.is_spread(60s / count)
}

test "a tie is broken even if a task is still running for much of the permitted range" {
  (durations, longest) = each(([1s, 58s], 61s), ([58s, 58s], 60s), ([70s, 70s], 75s))

  // The news has to come within a period, or they'd go again before they knew of each other.
  var network = Network.new(Conditions { reports_at_end: durations[1] < 60s, records_at_end: true })
  for id, duration in durations {
    network.join(u64(id), 0s, duration, Settings { ..minute, longest })
  }

  // This is long enough for each to finish its second turn, and to hear of the other's.
  network.run(longest + durations[1] + 1s)
  expect network.members.all(member => member.peer.tied_ids().size == 1)
}

test "more peers than the range has microseconds come apart over several turns" {
  var network = Network.new()
  for id in 0..5 {
    network.join(u64(id), 0s, 0s, Settings { ..minute, shortest: 60s, longest: 60s + 1us })
  }

  network.run(30m)
  expect network.idle_times().all(idle => idle > 0s)
}

test "a window breaks a tie that each peer hears late" {
  count = each(2, 6)
  settings = Settings { ..minute, tie_window: 30ms, is_quick: each(false, true) }
  stagger = each(0s, 1ms, 25ms)
  var network = Network.new(Conditions { latency: 20ms })
  for id in 0..count { network.join(u64(id), id * stagger, 0s, settings) }
  network.run(1h)
  expect network.is_spread(60s / count, 20ms)
}

// In a full period, the middle of an instant task's gap is the start of the next turn.
test "a squeezed task isn't pushed into a tie, which would scatter the group again" {
  (tie_window, latency) = each((0s, 0s), (30ms, 20ms))
  long = each(30s, 40s)
  is_quick = each(false, true)
  var network = Network.new(Conditions { latency })
  for id, duration in [long, 0s, long, 0s] {
    network.join(u64(id), id * 15s, duration, Settings { ..minute, tie_window, is_quick })
  }

  network.run(1h)
  for _ in 0..60 {
    network.run(1m)
    for member in network.members {
      expect (interval(member.peer) - 60s).abs() <= 50ms
      expect member.peer.status() == if long == 30s { :settled } else { :overfull }
    }
  }
}
