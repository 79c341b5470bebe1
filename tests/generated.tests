import turns { Peer, Settings, Turn }
import ./helpers { at, hear, interval, minute, started, turn }
import ./model { model_interval }
import ./network { Conditions, Network }

type Seconds = Int where 0 <= it <= 59
type Phase = Int where 1 <= it <= 59

test "a move agrees with a plain model" (
  others: List<(Phase, Seconds)>,
  duration: Seconds,
  periods_ago: Bool,
) {
  var peer = started(0, duration: duration * 1s)
  for i, (phase, length) in others {
    hear(edit peer, u64(i + 1), phase * 1s - if periods_ago { 120s } else { 0s }, length * 1s)
  }

  planned = model_interval(others.map(other => (Int(other.0), Int(other.1))), duration)
  expect (interval(peer).float_seconds() - planned).abs() < 0.000_003
}

type Id = Int where 1 <= it <= 3
type Delay = Int where 0 <= it <= 300
type Step = wait(Delay) | take_turn(Seconds) | hear(Id, Delay, Seconds) | forget(Id)

test "neighbors and overfullness agree with a plain list of reports" (steps: List<Step>) {
  var peer = Peer.new(0, minute, at(0s)), now = 0s, own = 0s
  var reports = List<(u64, Turn, Duration)>()  // The last part is when the peer was last there.
  for step in steps {
    match step {
      :wait(seconds) => now += seconds * 1s
      :take_turn(seconds) => {
        now += 1s
        own = seconds * 1s
        peer.record_turn(turn(now, own))
        recent = reports.filter(report => now - report.2 <= 270s).map(report => report.0)
        reports.retain(report => recent.has(report.0))
      }
      :hear(id, ago, seconds) => {
        start = now - ago * 1s
        heard = turn(start, seconds * 1s)
        peer.observe(u64(id), heard, at(now))
        there = min(start + heard.duration, now)
        same_turn =
          reports.last_where(report => report.0 == u64(id) and report.1.start == at(start))
        is_repeat = same_turn is some(report) and report.1 == heard
        if now - there <= 270s and not is_repeat { reports.push((u64(id), heard, there)) }
      }
      :forget(id) => {
        peer.forget(u64(id))
        reports.retain(report => report.0 != u64(id))
      }
    }

    var durations = Map<u64, Duration>(), needed = own
    for (id, heard, _) in reports.sorted_by(report => report.1.start) {
      durations[id] = heard.duration
    }

    for _, duration in durations { needed += duration }
    expect peer.neighbor_ids().sorted() == durations.keys().sorted()
    for id in durations.keys() {
      times = reports.filter(report => report.0 == id).map(report => at(report.2))
      expect peer.last_present(id) == times.max()
    }

    expect (peer.status() == :overfull) == (needed > 60s)
  }
}

// Few enough starts that many of them tie, and tasks that leave at least a tenth of the period.
type Start = Int where 0 <= it <= 5
type Length = Int where 0 <= it <= 9
type Group = List<(Start, Length)> where 1 <= it.size <= 6

// Which of a group's peers are quick. The first of a mixed group always is.
type Mix = no_peers | all_peers | some_peers

fn Mix.settings(self, settings: Settings, index: Int, choices: u8) -> Settings {
  is_chosen = index == 0 or ((choices >> index) & 1) == 1
  Settings { ..settings, is_quick: self == :all_peers or (self == :some_peers and is_chosen) }
}

test "any group settles, and then no turns overlap" (
  group: Group,
  seed: u64,
  is_lossy: Bool,
  reports_at_end: Bool,
  records_at_end: Bool,
  choices: u8,
) {
  mix = each(Mix.all)
  loss_percent = if is_lossy { 10 } else { 0 }
  var network = Network.new(Conditions { loss_percent, reports_at_end, records_at_end }, seed)
  settings = Settings { ..minute, misses_allowed: 8 }
  var spare = 60s
  for i, (start, length) in group {
    network.join(seed +% u64(i), start * 3s, length * 1s, mix.settings(settings, i, choices))
    spare -= length * 1s
  }

  network.run(2h)
  expect network.members.all(member => member.peer.status() == :settled)
  expect network.is_spread(spare / group.size)
}

// How far a peer's range goes to one side of the period.
table Reach | time: Duration {
  narrow    | 1s
  medium    | 15s
  wide      | 30s
  widest    | 59s
}

// The lengths are cut to what's left of the period, so one task often takes nearly all of it.
data Joiner { start: Seconds, length: Seconds, earlier: Reach, later: Reach }
type Joiners = List<Joiner> where 2 <= it.size <= 4

fn Joiner.settings(self) -> Settings {
  Settings { period: 60s, shortest: 60s - @earlier.time, longest: 60s + @later.time }
}

test "any few peers that fit spread evenly, whatever their ranges and however full the period" (
  joiners: Joiners,
  reports_at_end: Bool,
  records_at_end: Bool,
  choices: u8,
) {
  mix = each(Mix.all)
  var network = Network.new(Conditions { reports_at_end, records_at_end })
  var spare = 60s
  for id, joiner in joiners {
    duration = min(joiner.length * 1s, spare)
    network.join(u64(id), joiner.start * 1s, duration, mix.settings(joiner.settings(), id, choices))
    spare -= duration
  }

  network.run(4h)
  expect network.members.all(member => member.peer.status() == :settled)
  expect network.is_spread(spare / joiners.size)
}

// How long after they start a peer's turns are reported.
table Lag | time: Duration {
  prompt  | 0s
  slight  | 16s
  half    | 30s
  period  | 60s
  more    | 73s
  limit   | 90s
}

type LateJoiners = List<(Joiner, Lag, Bool)> where 2 <= it.size <= 6

type Kind = own_lags | same_lag | some_read_log | all_read_log

test "any few peers that fit spread evenly, if each turn is reported within a period and a half" (
  joiners: LateJoiners,
  kind: Kind,
  has_short_tasks: Bool,
  records_at_end: Bool,
  choices: u8,
) {
  set_time_limit(120s)
  mix = each(Mix.all)

  // A log that's read as a task ends could be later than the limit.
  has_log = kind is :some_read_log | :all_read_log
  var network = Network.new(Conditions { records_at_end: records_at_end and not has_log })
  var spare = 60s
  for id, (joiner, lag, reads_log) in joiners {
    duration = min(if has_short_tasks { 2s } else { joiner.length * 1s }, spare)
    network.join(u64(id), joiner.start * 1s, duration, mix.settings(joiner.settings(), id, choices))
    spare -= duration

    edit member = network.members[id]
    match kind {
      :own_lags => member.delay = lag.time
      :same_lag => member.delay = joiners[0].1.time
      :some_read_log => member.reads_log = reads_log
      :all_read_log => member.reads_log = true
    }
  }

  network.run(10h)
  expect network.members.all(member => member.peer.status() == :settled)
  expect network.is_spread(spare / joiners.size)
}

// The peers whose bits are set are all put off for the same time. The next comes after three times
// the wait.
data Outage { wait: Seconds, peers: u8, length: Delay }
type Outages = List<Outage> where 1 <= it.size <= 8

test "peers that are put off keep their ranges and their neighbors, and then spread again" (
  joiners: Joiners,
  outages: Outages,
  lag: Lag,
  choices: u8,
) {
  set_time_limit(120s)
  mix = each(Mix.all)
  var network = Network.new(Conditions { delay: lag.time })
  for id, joiner in joiners {
    network.join(u64(id), joiner.start * 1s, 2s, mix.settings(joiner.settings(), id, choices))
  }

  // Each peer has been heard by then, and one report of the first's is lost.
  network.run(3m)
  network.members[0].loses_next_report = true
  for outage in outages {
    for i in 0..joiners.size {
      if ((outage.peers >> i) & 1) == 1 { network.put_off(i, network.now + outage.length * 1s) }
    }

    for _ in 0..outage.wait {
      network.run(3s)
      expect network.members.all(member => member.peer.neighbor_ids().size == joiners.size - 1)
    }
  }

  network.run(10h)
  expect network.members.all(member => member.peer.status() == :settled)
  expect network.is_spread(60s / joiners.size - 2s)
}
