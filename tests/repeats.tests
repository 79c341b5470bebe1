// Reports that are given more than once.

import turns { Turn }
import ./helpers { at, hear, interval, minute, quick, started, turn }
import ./inputs { Seconds, Tens }

test "a report that's old or repeated changes nothing, unless it corrects a duration" {
  var peer = started(1)
  hear(edit peer, 2, -22s)
  expect interval(peer) == 66s
  peer.observe(2, turn(each(-22s, -70s)), at(1s))
  expect interval(peer) == 66s
  peer.observe(2, turn(-22s, 8s), at(1s))
  expect interval(peer) == 69s

  peer.observe(2, turn(-70s), at(1s))
  peer.record_turn(turn(60s))
  expect interval(peer) == 69s
}

test "a repeat has to give the very same start, or it's a new turn whose news is late" {
  var peer = started(1, quick, 2s)
  hear(edit peer, 2, 1s, 2s)
  hear(edit peer, 3, 2s, 2s)
  expect peer.shift() == -19s and peer.next_start() == at(45750ms)
  peer.observe(3, turn(2s, 2s), at(30s))
  expect peer.shift() == -19s and peer.next_start() == at(45750ms)
  peer.observe(3, turn(2s + 1us, 2s), at(30s))
  expect peer.shift() is none and peer.next_start() == at(52_750_001us)
}

test "of two reports of one turn with different durations, the last to arrive wins" {
  var peer = started(1, minute, 20s)
  hear(edit peer, 2, 5s, 2s)
  peer.observe(2, turn(5s, 45s), at(50s))
  expect peer.last_present(2) == at(50s) and peer.status() == :overfull
  peer.observe(2, turn(5s, 2s), at(51s))
  expect peer.last_present(2) == at(50s) and peer.status() == :settling
}

test "repeating a departed peer's last turn neither keeps it nor brings it back" {
  var peer = started(1)
  for round in 1..10 {
    peer.record_turn(turn(round * 60s))
    peer.observe(2, turn(10s), at(round * 60s))
    expect peer.neighbor_ids().has(2) == (round <= 4)
  }
}

test "a report that's repeated as its turn ends doesn't keep that neighbor for longer" {
  var peer = started(1, minute, 10s)
  hear(edit peer, 2, 20s, 10s)
  if each(false, true) { peer.observe(2, turn(20s, 10s), at(30s)) }
  expect peer.last_present(2) == at(20s)

  for round in 1..=5 {
    hear(edit peer, 3, round * 60s - 20s, 10s)
    peer.record_turn(turn(round * 60s, 10s))
  }

  expect peer.neighbor_ids() == [3] and peer.next_start() == at(367500ms)
  expect peer.status() == :settling
}

test "a repeat that comes after its neighbor was removed can bring it back" {
  var peer = started(1)
  hear(edit peer, 2, 20s, 10s)
  peer.record_turn(turn(300s))
  expect peer.neighbor_ids().is_empty()
  peer.observe(2, turn(20s, 10s), at(300s))
  expect peer.last_present(2) == at(30s)
}

type Id = u64 where 1 <= it <= 2

// A turn started so many tens of seconds ago, and takes so many.
type Step = take_turn | hear(Id, Tens, Tens) | forget(Id)

test "a peer that gets every report again and again answers like one that gets each once" (
  steps: List<(Tens, Step)>,
) {
  var plain = started(0), repeated = started(0), now = 0s
  var heard = Map<(u64, Duration), Turn>()  // The last report of each current neighbor's turns.
  for (wait, step) in steps {
    now += wait * 10s
    match step {
      :take_turn => {
        now += 10s
        plain.record_turn(turn(now))
        repeated.record_turn(turn(now))
      }
      :hear(id, ago, length) => {
        report = turn(now - ago * 10s, length * 10s)
        if heard.get((id, now - ago * 10s)) == report { continue }
        heard[(id, now - ago * 10s)] = report
        plain.observe(id, report, at(now))
        repeated.observe(id, report, at(now))
      }
      :forget(id) => {
        plain.forget(id)
        repeated.forget(id)
      }
    }

    heard.retain((key, _) => plain.neighbor_ids().has(key.0))
    for key, report in heard { repeated.observe(key.0, report, at(now)) }

    expect repeated.neighbor_ids() == plain.neighbor_ids() and repeated.status() == plain.status()
    expect repeated.next_start() == plain.next_start()
    for id in plain.neighbor_ids() { expect repeated.last_present(id) == plain.last_present(id) }
  }
}

type PromptStep = take_turn | hear(Id, Seconds) | tie(Id) | repeat(Size)

test "repeating turns that were reported as they started changes no plan" (
  steps: List<PromptStep>,
) {
  var plain = started(0), repeated = started(0), now = at(0s)
  var heard = List<(u64, Turn)>()
  for step in steps {
    if step is :repeat(choice) and not heard.is_empty() {
      (id, earlier) = heard[choice % heard.size]
      repeated.observe(id, earlier, now)
    }

    if step is :take_turn | :tie(_) {
      now = max(now, plain.next_start())
      plain.record_turn(Turn { start: now, duration: 0s })
      repeated.record_turn(Turn { start: now, duration: 0s })
    }

    if step is :hear(_, wait) { now += wait * 1s }
    if step is :hear(id, _) | :tie(id) {
      heard.push((id, Turn { start: now, duration: 0s }))
      plain.observe(id, Turn { start: now, duration: 0s }, now)
      repeated.observe(id, Turn { start: now, duration: 0s }, now)
    }

    expect repeated.next_start() == plain.next_start()
  }
}
