// When a neighbor is kept, and when it's removed.

import turns { Peer, Settings, Turn }
import ./helpers { at, hear, interval, minute, started, turn }
import ./inputs { Delay, Seconds }
import ./network { Network }

test "a neighbor whose turn was missed keeps its phase" {
  var peer = started(1)
  hear(edit peer, 2, 22s)
  peer.record_turn(turn(60s))
  peer.record_turn(turn(120s))
  expect peer.neighbor_ids() == [2] and interval(peer) == 54s
}

test "one miss doesn't remove a neighbor whose long turn is announced as it ends" {
  var peer = started(1, Settings { ..minute, longest: 100s })
  peer.observe(2, turn(10s, 2s), at(12s))

  // We miss its turn from 85s to 185s, and the one from 185s to 285s is still running.
  peer.record_turn(turn(280s))
  expect peer.neighbor_ids() == [2]
}

test "one miss doesn't remove a neighbor whose task takes longer than our own range allows" {
  duration = each(150s, 500s)
  var peer = started(1)
  hear(edit peer, 2, 10s, duration)

  // It runs without a break. We miss its second turn, and its third starts now.
  peer.record_turn(turn(10s + duration * 2))
  expect peer.neighbor_ids() == [2] and peer.status() == :overfull
}

test "a silent neighbor is removed at our first turn after the limit" {
  (settings, limit) = each(
    (minute, 270s),
    (Settings { ..minute, misses_allowed: 3 }, 450s),
    (Settings { ..minute, longest: 100s }, 300s),
  )

  var peer = started(1, settings)
  hear(edit peer, 2, 10s)
  peer.record_turn(turn(10s + limit))
  expect peer.neighbor_ids() == [2]
  peer.record_turn(turn(10s + limit + 1us))
  expect peer.neighbor_ids().is_empty() and interval(peer) == 60s
}

test "a peer that only listens keeps a silent neighbor until its own first turn" {
  var peer = Peer.new(1, minute, at(3622s))
  hear(edit peer, 2, 0s, 2s)
  hear(edit peer, 3, 3600s, 2s)
  expect peer.neighbor_ids() == [2, 3]
  peer.record_turn(turn(3622s, 2s))
  expect peer.neighbor_ids() == [3] and peer.next_start() == at(3688s)
}

test "a very long task raises the limit, but only while it's the neighbor's latest" {
  var peer = started(1)
  for id in 2..=3 { hear(edit peer, u64(id), 10s, 500s) }
  hear(edit peer, 3, 510s)
  peer.record_turn(turn(1510s))
  expect peer.neighbor_ids() == [2]

  peer.observe(3, turn(10s, 500s), at(1510s))
  peer.record_turn(turn(1510s + 1us))
  expect peer.neighbor_ids().is_empty()
}

test "silence counts from the end of a turn, but not from an end that's still to come" {
  var peer = started(1)
  peer.observe(2, turn(10s, 300s), at(320s))
  peer.observe(3, turn(10s, 1000h), at(320s))
  expect peer.last_present(2) == at(310s) and peer.last_present(3) == at(320s)
}

test "a neighbor that's forgotten loses its room at once, and can come back" {
  var peer = started(1)
  hear(edit peer, 2, 22s)
  peer.forget(2)
  peer.forget(3)
  expect peer.neighbor_ids().is_empty() and interval(peer) == 60s
  hear(edit peer, 2, 26s)
  expect peer.neighbor_ids() == [2] and interval(peer) == 57s
}

test "the others close the gap that a peer leaves" {
  var network = Network.new()
  for id in 0..5 { network.join(u64(id), id * 12s) }
  network.run(10m)
  network.leave(2)
  network.run(1h)
  expect network.is_spread(15s)
  expect network.members.all(member => member.peer.neighbor_ids().size == 3)
}

type Id = Int where 1 <= it <= 3
type Step = wait(Delay) | take_turn(Seconds) | hear(Id, Delay, Seconds) | forget(Id)

test "neighbors and overfullness agree with a plain list of reports" (steps: List<Step>) {
  var peer = Peer.new(0, minute, at(0s)), now = 0s, own = 0s
  var reports = List<(u64, Turn, Duration)>()  // The last part is when the peer was last there.
  for step in steps {
    match step {
      :wait(seconds) => now += seconds * 1s
      :take_turn(seconds) => {
        now += 1s
        own = seconds * 1s
        peer.record_turn(turn(now, own))
        recent = reports.filter(report => now - report.2 <= 270s).map(report => report.0)
        reports.retain(report => recent.has(report.0))
      }
      :hear(id, ago, seconds) => {
        start = now - ago * 1s
        heard = turn(start, seconds * 1s)
        peer.observe(u64(id), heard, at(now))
        there = min(start + heard.duration, now)
        same_turn =
          reports.last_where(report => report.0 == u64(id) and report.1.start == at(start))
        is_repeat = same_turn is some(report) and report.1 == heard
        if now - there <= 270s and not is_repeat { reports.push((u64(id), heard, there)) }
      }
      :forget(id) => {
        peer.forget(u64(id))
        reports.retain(report => report.0 != u64(id))
      }
    }

    var durations = Map<u64, Duration>(), needed = own
    for (id, heard, _) in reports.sorted_by(report => report.1.start) {
      durations[id] = heard.duration
    }

    for _, duration in durations { needed += duration }
    expect peer.neighbor_ids().sorted() == durations.keys().sorted()
    for id in durations.keys() {
      times = reports.filter(report => report.0 == id).map(report => at(report.2))
      expect peer.last_present(id) == times.max()
    }

    expect (peer.status() == :overfull) == (needed > 60s)
  }
}
