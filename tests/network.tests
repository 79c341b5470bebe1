// Runs a group of peers in simulated time. It checks the permitted range at every turn.

import random
import turns { Peer, Settings, Turn }
import ./helpers { at, minute }

pub data Member {
  peer: Peer,
  duration: Duration,

  // How far this member's clock is ahead of the network's.
  skew: Duration,

  // A turn that has started but hasn't been recorded, in the member's own time.
  running: Turn? = none,

  // Reports of its turns take this much longer to arrive than the others' do.
  delay: Duration = 0s,

  // If this is set, it's only told of turns just after it records one that started later.
  reads_log: Bool = false,
  unread: List<Report> = [],

  // If this is set, nobody hears of its next turn.
  loses_next_report: Bool = false,
}

// A turn that's on its way to the other members, in the network's time.
pub data Report { id: u64, turn: Turn, arrives: MonotonicTime }

pub type Network {
  pub members: List<Member> = [],
  pub readonly now: MonotonicTime,

  // When the turns so far will all have ended, and the last time that two were running at once.
  busy_until: MonotonicTime = MonotonicTime.distant_past(),
  pub readonly last_overlap: MonotonicTime = MonotonicTime.distant_past(),

  reports: List<Report> = [],
  conditions: Conditions,
  rng: random.Rng,
}

pub data Conditions {
  loss_percent: Int = 0,

  // Listeners take every turn to have started this much later than it did.
  latency: Duration = 0s,

  // If this is set, listeners only learn of a turn when it ends.
  reports_at_end: Bool = false,

  // Reports take this much longer to arrive, but give the same times.
  delay: Duration = 0s,

  // If this is set, members only record a turn of their own when it ends.
  records_at_end: Bool = false,
}

pub fn Network.new(conditions: Conditions = Conditions {}, seed: u64 = 1) -> Network {
  Network { now: at(0s), conditions, rng: random.new(seed) }
}

// Adds a member whose first turn is after the given delay.
pub fn Network.join(
  edit self,
  id: u64,
  delay: Duration,
  duration: Duration = 0s,
  settings: Settings = minute,
) {
  skew = @rng.below(1_000_000_000_000) * 1us
  @members.push(Member { peer: Peer.new(id, settings, @now + delay + skew), duration, skew })
}

// Removes a member without telling the others.
pub fn Network.leave(edit self, id: u64) { @members.retain(member => member.peer.id != id) }

// Puts off a member's next turn until a time on the network's clock.
pub fn Network.put_off(edit self, index: Int, until: MonotonicTime) {
  edit member = @members[index]
  member.peer.put_off(until + member.skew)
}

pub fn Network.run(edit self, time: Duration) {
  end = @now + time
  loop {
    index = @members.find_min_by(member => member.due()) else break
    due = max(@members[index].due(), @now)
    arrives = @reports.first()?.arrives else MonotonicTime.distant_future()
    if min(due, arrives) >= end { break }

    // Turns go first, so that members that are due together all act before any hears the others.
    @now = min(due, arrives)
    if due > arrives {
      @deliver(@reports.remove(0))
    } else if @members[index].running.take() is some(turn) {
      @members[index].record(turn, @now)
    } else {
      @take_turn(index)
    }
  }

  @now = end
}

// Runs until so long after the network began.
pub fn Network.run_to(edit self, time: Duration) { @run(at(time) - @now) }

fn Member.due(self) -> MonotonicTime {
  time = if @running is some(turn) { turn.start + turn.duration } else { @peer.next_start() }
  time - @skew
}

fn Network.take_turn(edit self, index: Int) {
  edit member = @members[index]
  turn = Turn { start: @now + member.skew, duration: member.duration }
  if member.peer.last_turn is some(last) {
    expect member.peer.settings.shortest <= turn.start - last.start <= member.peer.settings.longest
  }

  end = @now + turn.duration
  if @now < @busy_until { @last_overlap = max(@last_overlap, min(@busy_until, end)) }
  @busy_until = max(@busy_until, end)

  if @conditions.records_at_end { member.running = turn } else { member.record(turn, @now) }
  if replace(edit member.loses_next_report, false) { return }

  start = @now + @conditions.latency
  sent = if @conditions.reports_at_end { start + turn.duration } else { start }
  arrives = sent + @conditions.delay + member.delay
  @reports.push(Report { id: member.peer.id, turn: Turn { ..turn, start }, arrives })
  @reports.sort_by(report => report.arrives)
}

fn Network.deliver(edit self, report: Report) {
  for edit member in @members {
    if @rng.below(100) < @conditions.loss_percent { continue }
    if member.reads_log { member.unread.push(report) } else { member.hear(report, @now) }
  }
}

fn Member.hear(edit self, report: Report, now: MonotonicTime) {
  @peer.observe(report.id, Turn { ..report.turn, start: report.turn.start + @skew }, now + @skew)
}

fn Member.record(edit self, turn: Turn, now: MonotonicTime) {
  @peer.record_turn(turn)
  for report in replace(edit @unread, []) {
    if report.turn.start + @skew < turn.start { @hear(report, now) } else { @unread.push(report) }
  }
}

// The idle time after each member's last turn, in the order that they come around the period. It's
// negative where turns overlap.
pub fn Network.idle_times(self, period: Duration = 60s) -> List<Duration> {
  var slots = @members.map(member => {
    last = member.peer.last_turn else panic("every member has taken a turn")
    ((last.start - member.skew - at(0s)) % period, last.duration)
  })

  slots.sort()
  slots.push((slots[0].0 + period, 0s))
  List.filled_by(@members.size, i => slots[i + 1].0 - slots[i].0 - slots[i].1)
}

pub fn Network.is_spread(self, idle: Duration, within_error: Duration = 1ms) -> Bool {
  @idle_times().all(each_idle => (each_idle - idle).abs() <= within_error)
}

pub fn Network.is_settled(self) -> Bool { @members.all(member => member.peer.status() == :settled) }

// Checks every 10s between two times that all are settled, and that no turns overlap. In a period
// that's exactly full, settled turns may overlap a little.
pub fn Network.expect_settled(edit self, from: Duration, to: Duration, may_overlap: Bool = false) {
  for i in 0..=(to - from) / 10s {
    @run_to(from + i * 10s)
    expect @is_settled()
    expect may_overlap or @idle_times().all(idle => idle >= 0s)
  }
}
