// Ties that aren't heard of until the peers have gone again, or should have.

import turns { Peer, Settings }
import ./helpers { at, minute, started, turn }
import ./network { Conditions, Network }

// A peer that took turns at 0s and 65s, and was told at 70s of another's turn at 0s.
fn told_late(id: u64, other: u64) -> Peer {
  var peer = started(id, duration: 1s)
  peer.record_turn(turn(65s, 1s))
  peer.observe(other, turn(0s, 1s), at(70s))
  peer
}

test "peers that went again before they heard of their tie plan different moves" {
  starts = [told_late(1, 2).next_start(), told_late(2, 1).next_start()]
  expect starts[0] != starts[1]
  expect starts.all(start => at(110s) <= start <= at(140s))
}

test "peers whose plans would have passed when they hear of their tie don't both go at once" {
  var network = Network.new(Conditions { delay: 58s })
  for id in 1..=2 {
    network.join(u64(id), 0s, 0s, Settings { ..minute, longest: 60s })
  }

  network.run(61s)
  expect network.idle_times().all(idle => idle > 0s)
}
