// Reports that arrive while tied peers are waiting for their next turns.

import ./helpers { at }
import ./network { Conditions, Network }

// Peers 1 to count tie at 0s, and the next peer starts a turn at 1s.
fn tie_and_one_more(
  count: Int,
  duration: Duration,
  other_duration: Duration,
  conditions: Conditions = Conditions {},
) -> Network {
  var network = Network.new(conditions)
  for id in 1..=count { network.join(u64(id), 0s, duration) }
  network.join(u64(count + 1), 1s, other_duration)
  network
}

// Runs to the end of the tied peers' range, and returns when each took its second turn.
fn second_turns(edit network: Network) -> List<Duration> {
  network.run(75s + 1us)
  network.members[..network.members.size - 1].map(member => {
    last = member.peer.last_turn else panic("every member has taken a turn")
    last.start - member.skew - at(0s)
  })
}

test "a late report of a fourth peer doesn't make two tied peers go at once" {
  var network = tie_and_one_more(3, 2s, 2s)
  network.members[3].delay = 58s
  starts = second_turns(edit network)
  expect starts[0] == 49_944_738us
  expect starts[1] != starts[2] and starts[1..].all(start => 59s <= start <= 75s)
}

test "twenty tied peers go at twenty different instants, despite a late report" {
  var network = tie_and_one_more(20, 1s, 1s)
  network.members[20].delay = 58s
  starts = second_turns(edit network)
  expect Set.of(starts).size == 20 and starts.all(start => 45s <= start <= 75s)
}

test "a long task that's reported as it ends doesn't make tied peers go at once" {
  var network = tie_and_one_more(4, 1s, 54s, Conditions { reports_at_end: true })
  starts = second_turns(edit network)
  expect Set.of(starts).size == 4 and starts.all(start => 45s <= start <= 75s)
}
