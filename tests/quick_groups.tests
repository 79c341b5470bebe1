// How soon groups of quick peers spread. Period N begins at N minutes.

import turns { Settings }
import ./helpers { at, minute, quick }
import ./inputs { Seconds }
import ./network { Conditions, Network }

fn after_power_cut() -> Network {
  var network = Network.new()
  for id in 0..40 { network.join(u64(id), id * 50ms, 750ms, quick) }
  network
}

test "forty quick peers that boot together stop overlapping by period 8, and settle by 15" {
  var network = after_power_cut()
  network.expect_settled(15m, 61m)
  expect at(0s) < network.last_overlap < at(8m)
}

test "a hundred quick peers that all tie spread as soon" {
  var network = Network.new(Conditions { reports_at_end: true })
  for id in 0..100 { network.join(u64(id), 0s, 300ms, quick) }
  network.expect_settled(15m, 21m)
  expect network.last_overlap < at(8m)
}

test "a quick group spreads as soon after half of it leaves, and after ten peers arrive" {
  var network = after_power_cut()
  network.run_to(20m)
  for id in 0..20 { network.leave(u64(id)) }
  network.expect_settled(42m, 45m)
  expect network.last_overlap < at(8m)

  for id in 40..50 { network.join(u64(id), 0s, 750ms, quick) }
  network.expect_settled(60m, 71m)
  expect network.last_overlap < at(53m)
}

test "a quick peer that's put off past its neighbor takes a new place, with no overlap" {
  var network = Network.new()
  for id in 0..10 { network.join(u64(id), id * 6s, 1s, quick) }
  network.run_to(258s + 1us)
  network.put_off(3, at(328s))
  network.run_to(329s)
  starts =
    network.members.map(member => member.peer.last_turn.map(last => last.start - member.skew))
  expect starts[3] == at(328s) and starts[4] == at(324s)

  network.expect_settled(15m, 61m)
  expect network.last_overlap < at(0s)
}

// Peers that booted 50ms apart, twenty minutes ago. The first half have long tasks.
fn long_and_short(count: Int, long: Duration) -> Network {
  var network = Network.new()
  for id in 0..count {
    network.join(u64(id), id * 50ms, if id < count / 2 { long } else { 10ms }, quick)
  }

  network.run_to(20m)
  network
}

test "a quick group spreads as soon after it's all put off" {
  set_time_limit(120s)
  (count, long) = each((100, 580ms), (40, 1450ms))
  var network = long_and_short(count, long)
  for i in 0..count { network.put_off(i, at(1230s)) }
  network.expect_settled(2130s, 3010s)
  expect network.last_overlap < at(1710s)
}

test "a quick group spreads as soon after half of it reboots with the same ids" {
  set_time_limit(120s)
  var network = long_and_short(100, 580ms)
  for id in 0..50 { network.leave(u64(id)) }
  for id in 0..50 {
    network.run_to(1275s + id * 50ms)
    network.join(u64(id), 0s, 580ms, quick)
  }

  network.expect_settled(2180s, 3000s)
  expect network.last_overlap < at(1760s)
}

test "a group settles if only every other peer is quick" {
  var network = Network.new()
  for id in 0..10 {
    network.join(u64(id), id * 200ms, 3s, if id % 2 == 0 { quick } else { minute })
  }

  network.expect_settled(60m, 121m)
  expect network.last_overlap < at(60m)
}

test "quick peers that only hear of each other from a log settle" {
  var network = Network.new()
  for id in 0..5 { network.join(u64(id), id * 1s, 2s, quick) }
  for edit member in network.members { member.reads_log = true }
  network.expect_settled(100m, 241m)
  expect network.last_overlap < at(100m)
}

test "a quick peer with a long task doesn't circle forever past peers that move slowly" {
  // They're slow because they aren't quick, or because they hear of the long task late.
  (settings, delay) = each((minute, 0s), (quick, 90s))
  var network = Network.new()
  network.join(0, 0s, 29s, quick)
  network.members[0].delay = delay
  for id in 1..8 { network.join(u64(id), id * 7500ms, 50ms, settings) }
  network.expect_settled(100m, 130m)
  expect network.last_overlap < at(100m)
}

test "quick peers with instant tasks in a full period don't keep tying" {
  var network = Network.new()
  for id, duration in [12s, 0s, 0s, 12s, 12s, 12s, 12s] {
    network.join(u64(id), id * 4s, duration, quick)
  }

  network.expect_settled(100m, 200m, may_overlap: true)
}

// Tied peers have no place, and go at most halfway to the next tie. See the limits in NOTES.md.
test "ties that are too close together to break come apart from the outside, which takes longer" {
  (distance, apart_from, settled_from) = each((2us, 8m, 15m), (1us, 19m, 23m))
  var network = Network.new()
  for id in 0..40 { network.join(u64(id), id / 2 * distance, 750ms, quick) }
  network.expect_settled(settled_from, 25m)
  expect network.last_overlap < at(apart_from)
}

// Peers whose first turns are evenly staggered. Their tasks are in proportion to 4 ^ power - 1.
type Power = Int where 0 <= it <= 5
type Count = Int where 1 <= it <= 8

table Stagger | time: Duration {
  tied        | 0s
  tight       | 1ms
  loose       | 700ms
}

data Bunch { start: Seconds, count: Count, stagger: Stagger, power: Power }
type Bunches = List<Bunch> where 1 <= it.size <= 5

fn Bunch.weight(self) -> Int { 4.pow(@power) - 1 }

// Each peer's first turn and duration. The tasks fill half the period.
fn layout(bunches: Bunches) -> List<(Duration, Duration)> {
  total = 1 + bunches.sum(bunch => bunch.count * bunch.weight())
  bunches.flat_map(bunch => List.filled_by(bunch.count, i => {
    ((bunch.start * 1s + i * bunch.stagger.time) % 60s, 30s * bunch.weight() / total)
  }))
}

test "any quick bunches that fill half the period spread as soon" (
  bunches: Bunches,
  reports_at_end: Bool,
  records_at_end: Bool,
) {
  var network = Network.new(Conditions { reports_at_end, records_at_end })
  for id, (start, duration) in layout(bunches) { network.join(u64(id), start, duration, quick) }
  network.expect_settled(15m, 17m)
  expect network.last_overlap < at(8m)
}

// What happens to a run of peers, and until how long after it begins. The longest reboots come back
// after they've been removed.
type Wait = Int where 0 <= it <= 90
type Downtime = Int where 0 <= it <= 360
type Upset = nothing | put_off(Wait) | reboot(Downtime, Stagger)
type Upsets = List<Upset> where 1 <= it.size <= 4
type Minutes = Int where 0 <= it <= 20

fn run_until_settled(edit network: Network, deadline: MonotonicTime) {
  while not network.is_settled() {
    expect network.now < deadline
    network.run(5s)
  }
}

// Upsets equal runs of the members, and returns when the last turn that this delays is taken.
fn upset(edit network: Network, upsets: Upsets) -> Duration {
  began = network.now - at(0s)
  var last = began, returns = List<(Duration, u64, Duration)>()
  for i, member in copy network.members {
    match upsets[i * upsets.size / network.members.size] {
      :nothing => {}
      :put_off(wait) => {
        network.put_off(i, at(began + wait * 1s))
        last = max(last, began + min(wait * 1s, 75s))
      }
      :reboot(downtime, stagger) =>
        returns.push((began + downtime * 1s + i * stagger.time, member.peer.id, member.duration))
    }
  }

  for (_, id, _) in returns { network.leave(id) }
  for (time, id, duration) in returns.sorted() {
    network.run_to(time)
    network.join(id, 0s, duration, quick)
    last = max(last, time)
  }

  last
}

test "quick bunches that have settled spread as soon, whichever are put off or reboot" (
  bunches: Bunches,
  rounds: [(Minutes, Upsets); 2],
  reports_at_end: Bool,
  records_at_end: Bool,
) {
  set_time_limit(120s)
  var network = Network.new(Conditions { reports_at_end, records_at_end })
  for id, (start, duration) in layout(bunches) { network.join(u64(id), start, duration, quick) }

  // Each upset may come as soon as the group has settled.
  var last = 0s
  for (rest, upsets) in rounds {
    run_until_settled(edit network, at(last + 15m))
    network.run(rest * 1m)
    expect network.last_overlap < at(last + 8m)
    last = upset(edit network, upsets)
    network.run_to(last + 75s)
  }

  network.expect_settled(last + 15m, last + 17m)
  expect network.last_overlap < at(last + 8m)
}
