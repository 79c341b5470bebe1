// Groups whose news is late.

import ./network { Conditions, Network }

// Peers that start a second apart, with tasks of 2s.
fn log_readers(count: Int) -> Network {
  var network = Network.new()
  for id in 0..count { network.join(u64(id), id * 1s, 2s) }
  for edit member in network.members { member.reads_log = true }
  network
}

fn expect_settled_for(edit network: Network, time: Duration) {
  for _ in 0..time.seconds() / 10 {
    expect network.members.all(member => member.peer.status() == :settled)
    expect network.idle_times().all(idle => idle >= 0s)
    network.run(10s)
  }
}

test "peers that only hear of each other from a log spread and stay settled" {
  var network = log_readers(each(3, 5))
  network.run(100m)
  expect_settled_for(edit network, 140m)
}

test "peers that start together, and hear of each turn a period after it ends, spread" {
  var network = Network.new(Conditions { reports_at_end: true, delay: 60s })
  for id in 0..6 { network.join(u64(id), 0s, 2s) }
  network.run(100m)
  expect_settled_for(edit network, 140m)
}

test "peers that read a log keep a neighbor that they miss once, and drop it when it leaves" {
  var network = log_readers(3)
  network.run(120m)
  network.members[2].loses_next_report = true
  for _ in 0..180 {
    network.run(10s)
    expect network.members[..2].all(member => member.peer.neighbor_ids().has(2))
  }

  network.leave(2)
  network.run(10m)
  expect network.members.all(member => not member.peer.neighbor_ids().has(2))
  network.run(60m)
  expect_settled_for(edit network, 20m)
}

test "peers that report their turns as they end settle in eight periods" {
  var network = Network.new(Conditions { reports_at_end: true })
  for id in 0..5 { network.join(u64(id), id * 1s, 2s) }

  // The first turn after 480s evens the gaps, and the others hear of it as it ends.
  network.run(481s)
  expect network.members.any(member => member.peer.status() == :settled)
  network.run(2s)
  expect_settled_for(edit network, 232m)
}
