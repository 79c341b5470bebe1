// How peers move when their news is late.

import turns { Peer, Settings, Turn }
import ./helpers { at, interval, minute, started, turn }
import ./inputs { Joiner, Lag, Mix }
import ./network { Conditions, Network }

// Peers that start a second apart, with tasks of 2s.
fn log_readers(count: Int) -> Network {
  var network = Network.new()
  for id in 0..count { network.join(u64(id), id * 1s, 2s) }
  for edit member in network.members { member.reads_log = true }
  network
}

test "peers that only hear of each other from a log spread and stay settled" {
  var network = log_readers(each(3, 5))
  network.expect_settled(100m, 240m)
}

test "peers that start together, and hear of each turn a period after it ends, spread" {
  var network = Network.new(Conditions { reports_at_end: true, delay: 60s })
  for id in 0..6 { network.join(u64(id), 0s, 2s) }
  network.expect_settled(100m, 240m)
}

test "peers that read a log keep a neighbor that they miss once, and drop it when it leaves" {
  var network = log_readers(3)
  network.run(120m)
  network.members[2].loses_next_report = true
  for _ in 0..180 {
    network.run(10s)
    expect network.members[..2].all(member => member.peer.neighbor_ids().has(2))
  }

  network.leave(2)
  network.run(10m)
  expect network.members.all(member => not member.peer.neighbor_ids().has(2))
  network.expect_settled(220m, 240m)
}

test "peers that report their turns as they end settle in eight periods" {
  var network = Network.new(Conditions { reports_at_end: true })
  for id in 0..5 { network.join(u64(id), id * 1s, 2s) }

  // The first turn after 480s evens the gaps, and the others hear of it as it ends.
  network.run(481s)
  expect network.members.any(member => member.peer.status() == :settled)
  network.expect_settled(483s, 241m)
}

test "a late neighbor is only approached by an eighth of the way" {
  (duration, delay, planned) = each(
    (0s, 15s, 73750ms),
    (0s, 15s + 1us, 66875ms),
    (40s, 40s, 73750ms),
    (40s, 40s + 1us, 66875ms),
  )

  var peer = started(1)
  peer.observe(2, turn(-5s, duration), at(delay - 5s))
  expect interval(peer) == planned - 1us
}

// Takes turns when they're due, and returns the intervals between them.
fn take_turns(edit peer: Peer, count: Int) -> List<Duration> {
  List.filled_by(count, _ => {
    planned = interval(peer)
    peer.record_turn(Turn { start: peer.next_start(), duration: 0s })
    planned
  })
}

test "a peer that has overtaken a late neighbor waits, but not for good if it hears no more" {
  var peer = started(1, Settings { ..minute, longest: 1000h })
  peer.record_turn(turn(70s))
  peer.observe(2, turn(5s), at(70s))
  intervals = take_turns(edit peer, 4)
  expect intervals[..3].all(planned => planned == 60s) and intervals[3] > 60s
}

test "a late neighbor's old phase isn't a tie, but isn't settled either" {
  var peer = started(1)
  peer.record_turn(turn(65s))
  peer.observe(2, turn(5s, 59s), at(65s))
  expect peer.tied_ids() == [1] and peer.status() == :settling and interval(peer) == 60s
}

test "a peer only waits at a late neighbor's phase if its own moves took it there" {
  (has_moved, planned) = each((false, 112_500_001us), (true, 120s))
  var peer = Peer.new(1, minute, at(5s))
  if has_moved { peer.record_turn(turn(5s, 2s)) }
  peer.record_turn(turn(60s, 2s))
  peer.observe(2, turn(0s, 2s), at(62s))
  expect peer.tied_ids() == [1] and peer.next_start() == at(planned)
}

type LateJoiners = List<(Joiner, Lag, Bool)> where 2 <= it.size <= 6

type Kind = own_lags | same_lag | some_read_log | all_read_log

test "any few peers that fit spread evenly, if each turn is reported within a period and a half" (
  joiners: LateJoiners,
  kind: Kind,
  has_short_tasks: Bool,
  records_at_end: Bool,
  choices: u8,
) {
  set_time_limit(120s)
  mix = each(Mix.all)

  // A log that's read as a task ends could be later than the limit.
  has_log = kind is :some_read_log | :all_read_log
  var network = Network.new(Conditions { records_at_end: records_at_end and not has_log })
  var spare = 60s
  for id, (joiner, lag, reads_log) in joiners {
    duration = min(if has_short_tasks { 2s } else { joiner.length * 1s }, spare)
    network.join(u64(id), joiner.start * 1s, duration, mix.settings(joiner.settings(), id, choices))
    spare -= duration

    edit member = network.members[id]
    match kind {
      :own_lags => member.delay = lag.time
      :same_lag => member.delay = joiners[0].1.time
      :some_read_log => member.reads_log = reads_log
      :all_read_log => member.reads_log = true
    }
  }

  network.run(10h)
  expect network.is_settled()
  expect network.is_spread(spare / joiners.size)
}
