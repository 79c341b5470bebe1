// What a peer remembers of another.

part specs/neighbor

import ./spacing { Slot }
import ./tie
import ./turns { Settings, Turn, start_together }

pub data Neighbor {
  latest: Turn,

  // The turn before the latest. A turn of ours may not be recorded until its task has ended, and a
  // neighbor that tied with it can go again meanwhile. It can't go twice in less than a period.
  previous: Turn? = none,

  // The last time that it's known to have been there.
  last_present: MonotonicTime,

  // The reported turns that end after that time, so that a repeat of one isn't taken for news. A
  // repeat of any other shows nothing later. There's at most one, unless its turns overlap.
  unfinished: List<Turn> = [],

  // The turn that's nearest to our own last one, which is what our next is planned from. If the
  // plan followed `latest`, it would keep changing up to the moment that it was due. This is none
  // if the neighbor arrived too late to count in this round.
  nearest: Turn? = none,

  // When we learned of our latest tie with it, which is never before that turn of ours. The tie
  // counts until we start a turn after this time.
  tie_heard_at: MonotonicTime? = none,

  // Whether the first report of its latest turn was late. If so, it has probably moved since.
  is_late: Bool,
}
  where latest.duration >= 0s
    and (previous?.duration else 0s) >= 0s
    and (nearest?.duration else 0s) >= 0s

// All that our plan takes from a neighbor.
pub data Basis { nearest: Turn?, tie_heard_at: MonotonicTime?, is_late: Bool }

pub fn Neighbor.basis(self) -> Basis {
  Basis { nearest: @nearest, tie_heard_at: @tie_heard_at, is_late: @is_late }
}

// Makes a neighbor that's ready to `hear` this report, which is the first of it.
pub fn Neighbor.new(turn: Turn, now: MonotonicTime, period: Duration) -> Neighbor {
  require turn.duration >= 0s

  is_late = is_late_report(turn, now, period)
  Neighbor { latest: turn, last_present: present_until(turn, now), is_late }
}

// Takes in a report, which may be repeated or out of order.
pub fn Neighbor.hear(
  edit self,
  turn: Turn,
  now: MonotonicTime,
  own_last: Turn?,
  own_turns: [Turn],
  settings: Settings,
) {
  require turn.duration >= 0s

  // No step reads a field that another changes, so their order doesn't matter.
  @mark_present(turn, present_until(turn, now))
  @keep_last_two(turn, now, settings.period)
  if own_last is some(own) {
    @nearest = nearer(@nearest, turn, own.start, settings.period)
  }

  @look_for_tie(turn, now, own_turns, settings)
}

// Until when a report shows that its peer was there. That goes by the turn, or a log that still
// lists a departed peer's last turn would keep that peer here forever.
pub fn present_until(turn: Turn, now: MonotonicTime) -> MonotonicTime {
  min(turn.start + turn.duration, now)
}

// A report shows that it was there until `present`, unless we've had that report already.
fn Neighbor.mark_present(edit self, turn: Turn, present: MonotonicTime) {
  if @unfinished.has(turn) { return }

  @last_present = max(@last_present, present)
  @unfinished.retain(
    other => other.start != turn.start and other.start + other.duration > @last_present
  )
  if turn.start + turn.duration > @last_present { @unfinished.push(turn) }
}

// Updates its last two turns, and whether the news of the latest was late. A second report of a
// turn replaces the first, so that a duration can be corrected.
fn Neighbor.keep_last_two(edit self, turn: Turn, now: MonotonicTime, period: Duration) {
  require turn.duration >= 0s

  if turn.start > @latest.start {
    @previous = @latest
    @latest = turn
    @is_late = is_late_report(turn, now, period)
  } else if turn.start == @latest.start {
    @latest = turn
  } else if turn.start >= (@previous?.start else turn.start) {
    @previous = turn
  }
}

// A report that comes by the end of its turn, or within a quarter of a period, is prompt enough for
// groups to spread without taking any more care.
fn is_late_report(turn: Turn, now: MonotonicTime, period: Duration) -> Bool {
  now - turn.start > max(turn.duration, period / 4)
}

// Compares a report with our recent turns. It leaves out those from before we last learned of a
// tie, since one move is enough for them all, and a second could bring us round to meet again.
fn Neighbor.look_for_tie(
  edit self,
  turn: Turn,
  now: MonotonicTime,
  own_turns: [Turn],
  settings: Settings,
) {
  claim identical(self, Neighbor { ..old self, tie_heard_at: @tie_heard_at })
  claim @has_looked_for_tie(old @tie_heard_at, turn, now, own_turns, settings)

  shared =
    own_turns.filter(own => is_together(own, turn, settings) and not @has_tie_since(own.start))
  if shared.map(own => tie_time(own, turn, now, settings.period)).max() is some(time) {
    @tie_heard_at = time
  }
}

fn is_together(own: Turn, turn: Turn, settings: Settings) -> Bool {
  -settings.tie_window <= turn.start - own.start <= settings.tie_window
}

// When we count as having learned of a tie. If a task that fits outlasts ours and is reported by
// its end, that's as good as at once: its peer hasn't gone again, so it shared no later turn.
fn tie_time(own: Turn, turn: Turn, now: MonotonicTime, period: Duration) -> MonotonicTime {
  end = turn.start + turn.duration
  is_in_time = turn.duration + 1us < period and own.start + own.duration < end and now <= end
  if is_in_time { own.start } else { max(now, own.start) }
}

// Called when we've taken a turn of our own.
pub fn Neighbor.begin_round(edit self, own: Turn, free_at: MonotonicTime, settings: Settings) {
  claim identical(self, Neighbor { ..old self, nearest: @nearest, tie_heard_at: @tie_heard_at })
  claim is_nearest_of(@nearest, @previous, @latest, own.start, settings.period)
  claim @has_tie_since(own.start) == (old self).has_tie_after(own, free_at, settings)
  claim @tie_heard_at == old @tie_heard_at or @tie_heard_at == own.start

  period = settings.period
  earlier = if @previous is some(turn) { nearer(none, turn, own.start, period) } else { none }
  @nearest = nearer(earlier, @latest, own.start, period)

  is_shared = is_together(own, @latest, settings)
    or (@previous is some(turn) and is_together(own, turn, settings))
  if is_shared or (@tie_heard_at is some(time) and time > free_at) {
    @tie_heard_at = max(@tie_heard_at else own.start, own.start)
  }
}

// Returns which of two turns to plan by, in the round that begins at origin. If they're equally
// near, it's the later one, so that the order of their reports doesn't matter.
fn nearer(best: Turn?, turn: Turn, origin: MonotonicTime, period: Duration) -> Turn? {
  if turn.start - origin >= period { return best }
  other = best else return turn

  gain = (other.start - origin).abs() - (turn.start - origin).abs()
  if gain > 0s or (gain == 0s and turn.start >= other.start) { turn } else { other }
}

// Whether we learned of a tie with it at this time or later.
pub fn Neighbor.has_tie_since(self, time: MonotonicTime) -> Bool {
  @tie_heard_at is some(heard_at) and heard_at >= time
}

// Whether our next move has to break a tie with it. Being at a late neighbor's old phase isn't
// enough, since a peer that follows it round could be there at every turn.
pub fn Neighbor.is_tied(self, last: Turn, settings: Settings) -> Bool {
  require settings.period > 0s

  @has_tie_since(last.start) or (not @is_late and @is_at_our_phase(last, settings))
}

// Whether its phase is ours, even if that only goes by an earlier turn.
pub fn Neighbor.is_at_our_phase(self, last: Turn, settings: Settings) -> Bool {
  require settings.period > 0s

  turn = @nearest else return false
  tie.is_in_window(phase_of(turn, last.start, settings.period), settings)
}

// Whether its news is late, and we've been at or past its last known phase since that turn. It may
// have kept ahead of us, so we can't tell which side of us it's on. Our turns are oldest first.
pub fn Neighbor.is_overtaken(self, own_turns: [Turn], settings: Settings) -> Bool {
  claim if result { @is_late }

  if not @is_late { return false }
  index = own_turns.find_min_by(own => (own.start - @latest.start).abs()) else return false
  turns_since = own_turns.size - 1 - index
  lead_then = @latest.start - own_turns[index].start
  lead_now = @latest.start - own_turns[own_turns.size - 1].start + settings.period * turns_since
  min(lead_then, lead_now) <= settings.tie_window
    and max(lead_then, lead_now) >= -settings.tie_window
}

// Finds a turn's phase in the period that begins at origin. A turn from an earlier period stands in
// for one that we missed, or that's still to come.
pub fn slot_of(id: u64, turn: Turn, origin: MonotonicTime, period: Duration) -> Slot {
  require period > 0s and turn.duration >= 0s

  // The turn is only moved by whole periods.
  claim result.id == id and result.duration == turn.duration and result.phase < period
  claim ((turn.start - origin).micros() - result.phase.micros()) % period.micros() == 0
  claim if 0s <= turn.start - origin < period { result.phase == turn.start - origin }
  claim if -period <= turn.start - origin < 0s { result.phase == turn.start - origin + period }

  Slot { id, phase: phase_of(turn, origin, period), duration: turn.duration }
}

fn phase_of(turn: Turn, origin: MonotonicTime, period: Duration) -> Duration {
  require period > 0s

  (turn.start - origin).micros().floor_mod(period.micros()) * 1us
}
