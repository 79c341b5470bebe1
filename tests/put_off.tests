// Putting off one turn.

import turns { Peer, Settings }
import ./helpers { at, hear, heard_each_other, interval, minute, quick, started, turn }
import ./inputs { Delay, Joiners, Lag, Mix, Seconds }
import ./network { Conditions, Network }

test "putting off a turn again replaces the time, and a time that has passed cancels it" {
  var peer = started(1, minute, 2s)
  for (until, start) in [(70s, 70s), (65s, 65s), (0s, 60s)] {
    peer.put_off(at(until))
    expect peer.next_start() == at(start)
  }
}

test "a first turn can be put off" {
  var peer = Peer.new(1, minute, at(10s))
  peer.put_off(at(5s))
  expect peer.next_start() == at(10s)
  peer.put_off(at(25s))
  expect peer.next_start() == at(25s)
  peer.record_turn(turn(25s, 2s))
  expect peer.next_start() == at(85s)
}

test "a turn that's taken early ends it, but one that's refused doesn't" {
  var peer = Peer.new(1, minute, at(0s))
  peer.put_off(at(65s))
  expect peer.record_turn(turn(0s, -2s)) fails :negative_duration
  expect peer.next_start() == at(65s)
  peer.record_turn(turn(0s, 2s))
  expect peer.next_start() == at(60s)
}

test "a retry time that's learned during a task has to be given after that turn is recorded" {
  var too_soon = Peer.new(1, minute, at(0s))
  too_soon.put_off(at(70s))
  too_soon.record_turn(turn(0s, 2s))
  expect too_soon.next_start() == at(60s)

  var afterward = started(1, minute, 2s)
  afterward.put_off(at(70s))
  expect afterward.next_start() == at(70s)
}

test "reports and forgetting still change the plan, but don't bring it before that time" {
  var peer = started(1, minute, 2s)
  hear(edit peer, 2, 22s, 2s)
  peer.put_off(at(50s))
  expect peer.next_start() == at(54s)
  peer.put_off(at(57s))
  expect peer.next_start() == at(57s)
  hear(edit peer, 3, 50s, 2s)
  expect peer.next_start() == at(64500ms)
  peer.forget(3)
  expect peer.next_start() == at(57s)
}

test "a quick peer that's put off keeps its shift" {
  var peer = started(1, quick, 2s)
  hear(edit peer, 2, 1s, 2s)
  hear(edit peer, 3, 2s, 2s)
  expect peer.next_start() == at(45750ms) and peer.shift() == -19s
  peer.put_off(at(52s))
  expect peer.next_start() == at(52s) and peer.shift() == -19s
}

test "a peer that's put off stays settled until it takes that turn" {
  var peer = started(1, minute, 2s)
  hear(edit peer, 2, 30s, 2s)
  peer.record_turn(turn(60s, 2s))
  hear(edit peer, 2, 90s, 2s)
  expect peer.status() == :settled
  peer.put_off(at(130s))
  expect peer.next_start() == at(130s) and peer.status() == :settled
  peer.record_turn(turn(130s, 2s))
  expect peer.status() == :settling and peer.next_start() == at(182500ms)
}

test "a turn can be put off past a neighbor's, and while waiting for late news" {
  var peer = started(1)
  peer.record_turn(turn(65s))
  peer.observe(2, turn(5s), at(65s))
  hear(edit peer, 3, 70s)
  expect interval(peer) == 60s
  peer.put_off(at(137s))
  expect peer.next_start() == at(137s)
}

test "a turn is put off no further than the range, or a period and a half, allows" {
  (longest, limit) = each((60s, 60s), (75s, 75s), (1000h, 90s))
  var peer = started(1, Settings { ..minute, longest })
  peer.put_off(each(at(limit), at(limit + 1us), at(1h), MonotonicTime.distant_future()))
  expect peer.next_start() == at(limit)

  // What was left over doesn't carry on to the turn after.
  peer.record_turn(turn(limit))
  expect interval(peer) == 60s
}

test "a first turn has no range to stay in" {
  var peer = Peer.new(1, minute, at(0s))
  peer.put_off(at(1000h))
  expect peer.next_start() == at(1000h)
}

test "one miss doesn't remove a neighbor with a wide range that keeps being put off" {
  var slow = started(2, Settings { ..minute, longest: 1000h })
  var peer = Peer.new(1, minute, at(0s))
  hear(edit peer, 2, 0s)
  for _ in 0..2 {
    slow.put_off(slow.next_start() + 1m)
    slow.record_turn(turn(slow.next_start() - at(0s)))
  }

  // We missed the first of those, and news of the second is a period and a half late.
  last = slow.last_turn else panic("it has taken a turn")
  peer.record_turn(turn(last.start - at(0s) + 90s))
  expect peer.neighbor_ids() == [2]
}

test "tied peers that are put off until the same time go microseconds apart, within their range" {
  (until, first) = each((74s, 74s), (75s - 2us, 75s - 2us), (75s, 75s - 2us), (1h, 75s - 2us))
  var peers = heard_each_other([(0s, 2s), (0s, 2s), (0s, 2s)], each(minute, quick))
  for edit peer in peers { peer.put_off(at(until)) }
  expect peers.map(interval).sorted() == [first, first + 1us, first + 2us]
}

test "a tied peer that's put off until another's plan doesn't make that move" {
  var peers = heard_each_other([(0s, 2s), (0s, 2s)])
  other_start = peers[1].next_start()
  peers[0].put_off(other_start)
  expect peers[0].next_start() == other_start + 1us
}

test "a tie that's heard after a turn was put off is still broken" {
  var peers = [started(1), started(2)]
  for edit peer in peers {
    peer.put_off(at(70s))
    expect peer.next_start() == at(70s)
    hear(edit peer, 3 - peer.id, 0s)
  }

  expect peers.map(interval) == [70s, 70s + 1us]
}

test "tied peers whose turns started apart plan different intervals, but may go at one instant" {
  turns = [turn(0s, 2s), turn(1us, 2s)]
  for i, planned in [70s, 70s - 1us] {
    var peer = Peer.new(u64(i + 1), Settings { ..minute, tie_window: 20ms }, turns[i].start)
    peer.record_turn(turns[i])
    peer.observe(3 - peer.id, turns[1 - i], at(1s))
    expect peer.tied_ids() == [1, 2]
    peer.put_off(at(70s))
    expect interval(peer) == planned and peer.next_start() == at(70s)
  }
}

type Micros = Int where 0 <= it <= 12
type Delays = List<Micros> where 2 <= it.size <= 8

test "tied peers in a narrow range are never put off to earlier, and differ if there's room" (
  delays: Delays,
  room: Micros,
) {
  settings = Settings { ..minute, shortest: 60s - 1us, longest: 60s + room * 1us }
  var peers = heard_each_other(delays.map(_ => (0s, 0s)), settings)
  for i, delay in delays {
    usual = interval(peers[i])
    peers[i].put_off(at(60s + delay * 1us))
    expect usual <= interval(peers[i]) <= settings.longest
  }

  if delays.size <= room + 2 { expect Set.of(peers.map(interval)).size == peers.size }
}

// The peers whose bits are set are all put off for the same time. The next comes after three times
// the wait.
data Outage { wait: Seconds, peers: u8, length: Delay }
type Outages = List<Outage> where 1 <= it.size <= 8

test "peers that are put off keep their ranges and their neighbors, and then spread again" (
  joiners: Joiners,
  outages: Outages,
  lag: Lag,
  choices: u8,
) {
  set_time_limit(120s)
  mix = each(Mix.all)
  var network = Network.new(Conditions { delay: lag.time })
  for id, joiner in joiners {
    network.join(u64(id), joiner.start * 1s, 2s, mix.settings(joiner.settings(), id, choices))
  }

  // Each peer has been heard by then, and one report of the first's is lost.
  network.run(3m)
  network.members[0].loses_next_report = true
  for outage in outages {
    for i in 0..joiners.size {
      if ((outage.peers >> i) & 1) == 1 { network.put_off(i, network.now + outage.length * 1s) }
    }

    for _ in 0..outage.wait {
      network.run(3s)
      expect network.members.all(member => member.peer.neighbor_ids().size == joiners.size - 1)
    }
  }

  network.run(10h)
  expect network.is_settled()
  expect network.is_spread(60s / joiners.size - 2s)
}
