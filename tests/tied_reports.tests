// Reports that arrive while tied peers are waiting for their next turns.

import turns { Peer, Settings }
import ./helpers { at, hear, heard_each_other, minute, started, turn }
import ./inputs { Lateness, Seconds }
import ./network { Conditions, Network }

// Peers 1 to count tie at 0s, and the next peer starts a turn at 1s.
fn tie_and_one_more(
  count: Int,
  duration: Duration,
  other_duration: Duration,
  conditions: Conditions = Conditions {},
) -> Network {
  var network = Network.new(conditions)
  for id in 1..=count { network.join(u64(id), 0s, duration) }
  network.join(u64(count + 1), 1s, other_duration)
  network
}

// Runs to the end of the tied peers' range, and returns when each took its second turn.
fn second_turns(edit network: Network) -> List<Duration> {
  network.run(75s + 1us)
  network.members[..network.members.size - 1].map(member => {
    last = member.peer.last_turn else panic("every member has taken a turn")
    last.start - member.skew - at(0s)
  })
}

test "a late report of a fourth peer doesn't make two tied peers go at once" {
  var network = tie_and_one_more(3, 2s, 2s)
  network.members[3].delay = 58s
  starts = second_turns(edit network)
  expect starts[0] == 49_944_738us
  expect starts[1] != starts[2] and starts[1..].all(start => 59s <= start <= 75s)
}

test "twenty tied peers go at twenty different instants, despite a late report" {
  var network = tie_and_one_more(20, 1s, 1s)
  network.members[20].delay = 58s
  starts = second_turns(edit network)
  expect Set.of(starts).size == 20 and starts.all(start => 45s <= start <= 75s)
}

test "a long task that's reported as it ends doesn't make tied peers go at once" {
  var network = tie_and_one_more(4, 1s, 54s, Conditions { reports_at_end: true })
  starts = second_turns(edit network)
  expect Set.of(starts).size == 4 and starts.all(start => 45s <= start <= 75s)
}

type Longest = Int where 60 <= it <= 90
type OtherId = u64 where 10 <= it <= 12

// The report comes so long after the one before. Peers whose bits are set miss it.
data News { wait: Seconds, missed_by: u8, id: OtherId, lateness: Lateness, length: Seconds }
type Lengths = List<Seconds> where 2 <= it.size <= 8
type Tie = exact | staggered | put_off(Lateness)

// Peers that took tasks of these lengths at 0s, or a millisecond apart, and know that they're tied.
fn Tie.peers(self, lengths: Lengths, longest: Duration) -> List<Peer> {
  (stagger, tie_window) = if self == :staggered { (1ms, 20ms) } else { (0s, 0s) }
  turns = List.filled_by(lengths.size, i => turn(i * stagger, lengths[i] * 1s))
  List.filled_by(turns.size, i => {
    var peer = Peer.new(u64(i), Settings { ..minute, longest, tie_window }, at(0s))
    peer.record_turn(turns[i])
    for id, other in turns { peer.observe(u64(id), other, at(turns.size * stagger)) }
    if self is :put_off(until) { peer.put_off(at(until * 1s)) }
    peer
  })
}

// When a peer really goes, if it takes its turn when that's due or at once if it has passed. The
// reports come on whole seconds, so any that it hears leaves plenty of its range.
fn next_turn(edit peer: Peer, reports: [News]) -> MonotonicTime {
  var now = 0s
  for news in reports {
    arrives = now + news.wait * 1s
    if peer.next_start() <= at(arrives) { break }
    now = arrives
    if ((news.missed_by >> Int(peer.id)) & 1) == 1 { continue }
    peer.observe(news.id, turn(now - news.lateness * 1s, news.length * 1s), at(now))
  }

  max(peer.next_start(), at(now))
}

test "peers that agree that they're tied go at different instants, whatever they hear meanwhile" (
  lengths: Lengths,
  tie: Tie,
  longest: Longest,
  reports: List<News>,
  last: News,
) {
  // A last report is tried at every second that's left, of a turn just after the tie.
  before = reports.first_items(each(0, 1, 4))
  elapsed = before.sum(news => news.wait)
  for wait in 0..60 {
    if not (45 <= elapsed + wait <= 90) { continue }
    closing = News { ..last, wait, lateness: elapsed + wait - 1 }
    var peers = tie.peers(lengths, longest * 1s), taken = Set<(List<u64>, Int)>()
    for edit peer in peers {
      start = next_turn(edit peer, before + [closing])
      move = (peer.tied_ids(), (start - at(0s)).micros())
      expect not taken.has(move)
      taken.add(move)
    }
  }
}

// Of three peers that tied at 0s, the one that goes last.
fn last_of_three() -> Peer { heard_each_other([(0s, 2s), (0s, 2s), (0s, 2s)])[2] }

test "a report that moves a tied peer's plan, but not into the past, doesn't hold it back" {
  var peer = last_of_three()
  peer.observe(4, turn(1s, 2s), at(each(1s, 50s, 57_748_295us)))
  expect peer.next_start() == at(57_748_295us)
}

test "a plan that would be in the past is just after the report, and stays there" {
  var peer = last_of_three()
  peer.observe(4, turn(1s, 2s), at(59s))
  planned = peer.next_start()
  expect at(59s + 6us) <= planned < at(59s + 9us)

  // Neither the other tied peers' next turns nor a repeat changes what it goes by.
  hear(edit peer, 2, 59s + 4us, 2s)
  peer.observe(4, turn(1s, 2s), at(each(59s + 5us, 60s)))
  expect peer.next_start() == planned
}

test "forgetting the peer whose report held back a tied peer restores its plan" {
  var peer = copy heard_each_other([(0s, 2s), (0s, 2s), (0s, 2s)])[1]
  expect peer.next_start() == at(59_965_201us)
  peer.observe(4, turn(1s, 2s), at(59s))
  expect peer.next_start() == at(59_000_005us)
  peer.forget(4)
  expect peer.next_start() == at(59_965_201us)
}

test "one microsecond each after a report is enough, and with less they stay in their range" {
  (now, expected) = each((75s - 2us, [-2us, -1us, 0us]), (75s - 1us, [-1us, -1us, 0us]))
  var peers = heard_each_other([(0s, 2s), (0s, 2s), (0s, 2s)])
  for edit peer in peers { peer.observe(4, turn(1s, 2s), at(now)) }
  expect peers.map(peer => max(peer.next_start(), at(now)) - at(75s)).sorted() == expected
}

test "peers whose tied turns were microseconds apart go in order after a report" {
  stagger = each(0..8) * 1us
  turns = List.filled_by(4, i => (i * stagger, 2s))
  var peers = heard_each_other(turns, Settings { ..minute, tie_window: 20ms })
  for edit peer in peers { peer.observe(9, turn(1s, 2s), at(59s)) }
  starts = peers.map(peer => peer.next_start())
  expect at(59s) <= starts[0] < starts[1] < starts[2] < starts[3]
}

test "a report can still move the plan of a peer that isn't tied into the past" {
  var peer = started(1, minute, 2s)
  peer.observe(4, turn(1s, 2s), at(59s))
  expect peer.next_start() == at(52_625_001us)
}
