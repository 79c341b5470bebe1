// Reports that are given more than once.

import turns { Turn }
import ./helpers { at, hear, minute, quick, started, turn }
import ./inputs { Tens }

test "a repeat has to give the very same start, or it's a new turn whose news is late" {
  var peer = started(1, quick, 2s)
  hear(edit peer, 2, 1s, 2s)
  hear(edit peer, 3, 2s, 2s)
  expect peer.shift() == -19s and peer.next_start() == at(45750ms)
  peer.observe(3, turn(2s, 2s), at(30s))
  expect peer.shift() == -19s and peer.next_start() == at(45750ms)
  peer.observe(3, turn(2s + 1us, 2s), at(30s))
  expect peer.shift() is none and peer.next_start() == at(52_750_001us)
}

type Id = u64 where 1 <= it <= 2

// A turn started so many tens of seconds ago, and takes so many.
type Step = take_turn | hear(Id, Tens, Tens) | forget(Id)

test "a peer that gets every report again and again answers like one that gets each once" (
  steps: List<(Tens, Step)>,
) {
  var plain = started(0), repeated = started(0), now = 0s
  var heard = Map<(u64, Duration), Turn>()  // The last report of each current neighbor's turns.
  for (wait, step) in steps {
    now += wait * 10s
    match step {
      :take_turn => {
        now += 10s
        plain.record_turn(turn(now))
        repeated.record_turn(turn(now))
      }
      :hear(id, ago, length) => {
        report = turn(now - ago * 10s, length * 10s)
        if heard.get((id, now - ago * 10s)) == report { continue }
        heard[(id, now - ago * 10s)] = report
        plain.observe(id, report, at(now))
        repeated.observe(id, report, at(now))
      }
      :forget(id) => {
        plain.forget(id)
        repeated.forget(id)
      }
    }

    heard.retain((key, _) => plain.neighbor_ids().has(key.0))
    for key, report in heard { repeated.observe(key.0, report, at(now)) }

    expect repeated.neighbor_ids() == plain.neighbor_ids() and repeated.status() == plain.status()
    expect repeated.next_start() == plain.next_start()
    for id in plain.neighbor_ids() { expect repeated.last_present(id) == plain.last_present(id) }
  }
}
