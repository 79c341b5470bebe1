// The proofs of the rules that must always hold, under their numbers and names in NOTES.md. What
// involves several peers or several calls is proved here. The rest is claimed by the functions that
// each heading names. This file is only here for its proofs.

import ./neighbor { slot_of }
import ./place
import ./spacing { gap_around }
import ./turns { Peer, Turn, start_together }

// The arguments of a call to `observe`.
pub data Report { id: u64, turn: Turn, now: MonotonicTime }

// Any call that changes a peer.
pub type Event = own_turn(Turn) | report(Report) | forget(u64) | put_off(MonotonicTime)

// The caller carries on after a call that's refused.
fn apply(edit peer: Peer, event: Event) {
  match event {
    :own_turn(turn) => peer.record_turn(turn) catch _ {}
    :report(report) => peer.observe(report.id, report.turn, report.now) catch _ {}
    :forget(id) => peer.forget(id)
    :put_off(until) => peer.put_off(until)
  }
}

// ---- Rule 1: Range ----
// This is all claimed by `Peer.next_start`.

// ---- Rule 2: Misses ----
// `Peer.record_turn` claims which neighbors are removed, and `Settings.silence_limit` how soon.

// We hear one of a neighbor's turns, miss the next, and wait for the one after. The neighbor stays,
// whatever else happens, unless we forget it. A turn may not be announced until it ends, so we wait
// for as long as the neighbor could take to start another. From `heard` on, its tasks are reported
// to take at least task_time, which may be 0s.
pub fn miss_one_turn(
  edit peer: Peer,
  id: u64,
  heard: Turn,
  heard_at: MonotonicTime,
  missed: MonotonicTime,
  awaited: MonotonicTime,
  task_time: Duration,
  events: [Event],
) {
  require id != peer.id and 0s <= task_time <= heard.duration and heard.start <= heard_at
  proved require is_on_time(heard.start + heard.duration, heard_at, peer, 0s)
  proved require is_on_time(heard.start, missed, peer, task_time)
  proved require is_on_time(missed, awaited, peer, task_time)
  proved require if peer.latest_turn(id) is some(turn) and turn.start > heard.start {
    turn.duration >= task_time
  }

  proved require every event in events {
    match event {
      :own_turn(turn) => is_on_time(awaited, turn.start, peer, task_time)
      :report(report) => not (report.id == id
        and report.turn.start >= heard.start
        and 0s <= report.turn.duration < task_time)
      :forget(other) => other != id
      :put_off(_) => true
    }
  }

  claim succeeds and peer.neighbor_ids().has(id)

  peer.observe(id, heard, heard_at)
  for event in events {
    invariant peer.last_present(id) is some(time) and time >= heard.start
    invariant peer.latest_turn(id) is some(turn)
      and turn.start >= heard.start
      and turn.duration >= task_time

    spec before = peer.latest_turn(id)
    apply(edit peer, event)

    // The neighbor's latest turn only changes to one that's reported.
    prove peer.latest_turn(id) == before
      or (event is :report(report) and report.id == id and peer.latest_turn(id) == report.turn)
  }
}

// Whether a neighbor's interval is one that our range permits, that any peer might plan, or that
// its task forces on it.
spec fn is_on_time(
  start: MonotonicTime,
  next: MonotonicTime,
  peer: Peer,
  task_time: Duration,
) -> Bool {
  next - start <= max(peer.settings.longest, task_time)
    or 2 * (next - start).micros() <= 3 * peer.settings.period.micros()
}

// ---- Rule 3: Ties ----
// `Peer.observe` and `Peer.record_turn` claim which ties are noticed, `Peer.tied_ids` who's in one,
// and `Peer.next_start` how a tied peer moves.

// We hear of a tie while our task runs, among other reports, and only then record our turn. The tie
// is noticed, even if that neighbor has gone again, at `next`.
pub fn tie_before_recording(
  edit peer: Peer,
  own: Turn,
  tie: Report,
  next: MonotonicTime,
  reports: [Report],
) {
  require tie.id != peer.id and tie.turn.duration >= 0s
  require 0s <= tie.now - tie.turn.start <= peer.settings.silence_limit()
  proved require start_together(own, tie.turn, peer.settings)
  proved require (peer.latest_turn(tie.id) else tie.turn).start <= tie.turn.start
  proved require reports.has(tie)
  proved require every report in reports {
    if report.id == tie.id {
      report.turn.start <= tie.turn.start or report.turn.start == next
    }
  }

  claim if succeeds { peer.tied_ids().has(tie.id) }

  for i, report in reports {
    invariant (peer.previous_turn(tie.id) else tie.turn).start <= tie.turn.start
    invariant if peer.latest_turn(tie.id) is some(latest) {
      latest.start <= tie.turn.start or latest.start == next
    }

    invariant if reports[..i].has(tie) {
      peer.latest_turn(tie.id)?.start == tie.turn.start
        or peer.previous_turn(tie.id)?.start == tie.turn.start
    }

    peer.observe(report.id, report.turn, report.now) catch _ {}
  }

  peer.record_turn(own)
}

// We take a turn and any number of others, and only then hear that the first was tied with a peer
// that's new to us. We still count as tied, and plan for after the news if the range allows.
pub fn tie_heard_late(edit peer: Peer, own: Turn, later: [Turn], tie: Report) {
  require tie.id != peer.id and tie.turn.duration >= 0s
  proved require not peer.neighbor_ids().has(tie.id)
  proved require start_together(own, tie.turn, peer.settings)
  proved require 0 <= 2 * (tie.now - tie.turn.start).micros() <= 3 * peer.settings.period.micros()
  proved require later.all(turn => turn.start <= tie.now) and heard_no_tie_after(peer, tie.now)

  // A longer task than ours may not be announced until it ends. Its peer can't have gone again by
  // then, so neither of us needs to do more.
  claim if succeeds and not is_still_running(tie.turn, own, tie.now, peer.settings.period) {
    peer.tied_ids().has(tie.id)
      and peer.last_turn is some(last)
      and (peer.next_start() > tie.now
        or not peer.settings.can_separate_past(tie.now - last.start, peer.tied_ids().size))
  }

  peer.record_turn(own)
  for turn in later {
    invariant peer.remembers(own) and not peer.neighbor_ids().has(tie.id)
    invariant peer.last_turn is some(last) and last.start <= max(tie.now, own.start)
    invariant heard_no_tie_after(peer, max(tie.now, own.start))

    peer.record_turn(turn)
  }

  peer.observe(tie.id, tie.turn, tie.now)
  prove heard_no_tie_after(peer, max(tie.now, own.start))
}

// This holds of the present, unless the caller's clock has gone back.
spec fn heard_no_tie_after(peer: Peer, time: MonotonicTime) -> Bool {
  every id: u64 { (peer.tie_heard_at(id) else time) <= time }
}

// Whether a task that fits in the period outlasts ours, and is reported by the time that it ends.
spec fn is_still_running(turn: Turn, own: Turn, now: MonotonicTime, period: Duration) -> Bool {
  end = turn.start + turn.duration
  turn.duration + 1us < period and own.start + own.duration < end and now <= end
}

// Nothing else has to agree: not their ranges, their durations or their other neighbors.
pub proof fn tied_peers_move_differently(a: Peer, b: Peer) {
  require a.id != b.id and a.tied_ids() == b.tied_ids()
  require a.settings.can_separate(a.tied_ids().size) and b.settings.can_separate(b.tied_ids().size)

  claim if a.last_turn is some(a_last) and b.last_turn is some(b_last) {
    a.next_start() - a_last.start != b.next_start() - b_last.start
  }
}

// A peer may be held up until its own task ends, or hear of the tie only when the other's does. If
// its plan has passed by then, it goes at once. They still don't make the same move.
pub proof fn held_up_peers_move_differently(a: Peer, b: Peer, a_held: Duration, b_held: Duration) {
  require a.id != b.id and a.tied_ids() == b.tied_ids()

  claim if a.last_turn is some(a_last)
      and b.last_turn is some(b_last)
      and a.settings.can_separate_after(a_last.duration, a.tied_ids().size)
      and b.settings.can_separate_after(b_last.duration, b.tied_ids().size)
      and max(a_held, b_held) <= max(a_last.duration, b_last.duration) {
    max(a.next_start() - a_last.start, a_held) != max(b.next_start() - b_last.start, b_held)
  }
}

// The same rule from the start, for two peers that know of nobody else. Any valid range will do.
pub fn tie_two(edit a: Peer, edit b: Peer, a_turn: Turn, b_turn: Turn) {
  proved require a.id != b.id and a_turn.start == b_turn.start
  proved require a.neighbor_ids().is_empty() and b.neighbor_ids().is_empty()

  claim if succeeds { a.next_start() != b.next_start() }

  a.record_turn(a_turn)
  b.record_turn(b_turn)
  a.observe(b.id, b_turn, b_turn.start)
  b.observe(a.id, a_turn, a_turn.start)

  prove a.neighbor_ids().size == 1 and b.neighbor_ids().size == 1
  prove a.tied_ids().has(b.id) and b.tied_ids().has(a.id)
  prove a.tied_ids().size == 2 and b.tied_ids().size == 2

  // So they agree on the tie.
  proof tied_peers_move_differently(a, b)
}

// A peer isn't yet overdue when a report comes. If it's tied afterward, the report hasn't made it
// overdue, so it takes its turn just when it plans to, and no two peers plan the same.
pub fn report_leaves_tied_peer_on_time(edit peer: Peer, report: Report) {
  proved require peer.next_start() >= report.now

  claim if peer.last_turn is some(last)
      and peer.tied_ids().size > 1
      and peer.settings.can_separate_from(report.now - last.start, peer.tied_ids().size) {
    peer.next_start() >= report.now
  }

  spec before = peer
  peer.observe(report.id, report.turn, report.now)
  prove if peer.plans_like(before) and peer.tied_ids().size > 1 {
    peer.next_start() == before.next_start()
  } by {
    turns.tied_plans_agree(peer, before)
  }
}

// ---- Rule 4: Moving ----
// `Peer.next_start` claims this of every move, `Gap.middle` where the middle is, and `Peer.place`
// when there's a place.

// The rule for a move, in nothing but a caller's own terms. A peer hears one turn before its own
// and one after, and the three don't overlap or make a tie. It moves toward the side that has more
// idle time, and that side doesn't end up with less than the other, apart from a microsecond. A
// quick peer goes by its place instead, if it has one.
pub fn move_between_two(edit peer: Peer, earlier: Report, own: Turn, later: Report) {
  proved require peer.neighbor_ids().is_empty()
  proved require earlier.id != peer.id and later.id != peer.id and earlier.id != later.id
  proved require own.start - earlier.turn.start > peer.settings.tie_window
  proved require later.turn.start - own.start > peer.settings.tie_window
  proved require later.turn.start - earlier.turn.start < peer.settings.period
  proved require earlier.now - earlier.turn.start <= peer.settings.period
  proved require later.now - later.turn.start <= peer.settings.period
  proved require every turn: Turn {
    if peer.remembers(turn) { not start_together(turn, earlier.turn, peer.settings) }
  }

  spec idle_before = (own.start - earlier.turn.start).micros() - earlier.turn.duration.micros()
  spec idle_after = (later.turn.start - own.start).micros() - own.duration.micros()
  spec excess = idle_after - idle_before
  claim if succeeds
      and idle_before >= 0
      and idle_after >= 0
      and (not peer.settings.is_quick or peer.shift() is none) {
    min(excess - 1, 0)
      <= 2 * (peer.next_start() - own.start - peer.settings.period).micros()
      <= max(excess, 0)
  }

  peer.observe(earlier.id, earlier.turn, earlier.now)
  peer.record_turn(own)

  // Naming the turn behind each slot keeps the proof from a long search.
  spec period = peer.settings.period
  prove peer.slot(earlier.id) == slot_of(earlier.id, earlier.turn, own.start, period)
  peer.observe(later.id, later.turn, later.now)
  prove peer.slot(later.id) == slot_of(later.id, later.turn, own.start, period)

  // Those are its only two slots, neither is tied, and so they're the ends of its gap.
  prove peer.slot(later.id)?.phase == later.turn.start - own.start
  prove peer.slot(earlier.id)?.phase == earlier.turn.start - own.start + period
  prove peer.slot(earlier.id)?.duration == earlier.turn.duration
  prove every id: u64 { id == earlier.id or id == later.id or peer.slot(id) is none }
  prove not peer.heard_tie(earlier.id) and not peer.heard_tie(later.id)
  prove every id: u64 { not peer.heard_tie(id) }
  prove every id: u64 { not peer.shares_phase(id) }
  prove every id in peer.tied_ids() { id == peer.id }
  prove every slot in peer.slots() { slot == peer.slot(earlier.id) or slot == peer.slot(later.id) }
  spec gap = gap_around(peer.slots(), period)
  prove gap?.next_start == later.turn.start - own.start
  prove gap?.previous_start == earlier.turn.start - own.start
}

// Take any shifts that spread a peer's group evenly and add up to zero, to any precision. The one
// that it reports is less than a microsecond short of its own, and is never past it.
pub proof fn shift_is_to_place(peer: Peer, last: Turn, shifts: [Int], idle: Int, parts: Int) {
  require peer.last_turn == last and parts > 0
  require place.evens_out(shifts, idle, parts, peer.ring(last), peer.settings.period)

  claim if peer.shift() is some(shift) { place.is_rounded(shift.micros(), shifts[0], parts) }

  place.shift_meets_definition(shifts, idle, parts, peer.ring(last), peer.settings.period)
}

pub proof fn quick_peers_never_pass_their_places(peer: Peer, last: Turn, shift: Duration) {
  require peer.settings.is_quick and peer.last_turn == last and peer.shift() == shift
  require not peer.is_put_off()

  claim min(shift, 0s) <= peer.next_start() - last.start - peer.settings.period <= max(shift, 0s)
}

// ---- Rule 5: Departures ----
// `Peer.observe` claims when a neighbor was last present, and `Peer.record_turn` and `Peer.forget`
// which are removed.

// A neighbor leaves, though its old turns may still be reported. Whatever else happens, it's gone
// after any turn of ours that's beyond the silence limit. Its tasks took at most task_time.
pub fn outlast_departure(
  edit peer: Peer,
  id: u64,
  left_at: MonotonicTime,
  task_time: Duration,
  events: [Event],
  last: Turn,
) {
  proved require (peer.last_present(id) else left_at) <= left_at
  proved require (peer.latest_turn(id)?.duration else task_time) <= task_time
  proved require last.start - left_at > peer.settings.silence_limit(task_time)
  proved require every event in events {
    if event is :report(report) and report.id == id {
      report.turn.start + report.turn.duration <= left_at and report.turn.duration <= task_time
    }
  }

  claim if succeeds { not peer.neighbor_ids().has(id) }

  for event in events {
    invariant (peer.last_present(id) else left_at) <= left_at
    invariant (peer.latest_turn(id)?.duration else task_time) <= task_time

    apply(edit peer, event)
  }

  peer.record_turn(last)
}

// We hear a report, and anything else happens but a different duration for that turn. If the
// neighbor is still there, a repeat changes neither of the things that its removal goes by: when it
// was last present, and its latest turn.
pub fn repeat_a_report(
  edit peer: Peer,
  report: Report,
  events: [Event],
  again_at: MonotonicTime,
) -> ProofOnly<Bool> {
  require report.id != peer.id and report.turn.duration >= 0s
  require report.now - (report.turn.start + report.turn.duration) <= peer.settings.silence_limit()
  proved require every event in events {
    if event is :report(other) and other.id == report.id and other.turn.start == report.turn.start {
      other.turn == report.turn
    }
  }

  claim if succeeds { result }

  peer.observe(report.id, report.turn, report.now)
  for event in events {
    invariant peer.has_heard(report.id, report.turn)
    invariant peer.latest_turn(report.id) is some(latest)
      and (latest == report.turn or latest.start > report.turn.start)

    apply(edit peer, event)
    if peer.last_present(report.id) is none { return proof_only(true) }
  }

  spec before = peer
  peer.observe(report.id, report.turn, again_at)
  proof_only(
    peer.last_present(report.id) == before.last_present(report.id)
      and peer.latest_turn(report.id) == before.latest_turn(report.id)
  )
}

// ---- Rule 6: Status ----
// `Peer.status` claims exactly when it gives each answer.

// What a caller counts on when it's told that the spacing has settled, by the clock and not by
// phases: its task and a neighbor's don't run into each other by more than the
// tolerance.
pub proof fn settled_turns_stay_apart(peer: Peer, id: u64, own: Turn, other: Turn) {
  require peer.status() == :settled and peer.last_turn == own and peer.latest_turn(id) == other

  spec lead = (other.start - own.start).micros()
  spec tolerance = peer.settings.tolerance(peer.neighbor_ids().size + 1).micros()
  claim if lead > 0 { own.duration.micros() - lead <= tolerance }
  claim if lead < 0 { other.duration.micros() + lead <= tolerance }
  claim if lead == 0 { min(own.duration, other.duration).micros() <= tolerance }
}

// A tied peer is about to move away, however even the gaps look.
pub proof fn tied_peers_have_not_settled(peer: Peer) {
  claim if peer.tied_ids().size > 1 { peer.status() != :settled }
}

// ---- Rule 7: No collisions ----

// Two quick peers go by the same turns, of which none overlap and b's is the next after a's. Then
// a's planned turn ends by the time that b's starts, unless a's is put off. That's so of each pair
// around the period, so the whole group keeps its order, whatever each has been through.
pub proof fn hurrying_causes_no_collision(a: Peer, b: Peer, a_last: Turn, b_last: Turn) {
  require a.last_turn == a_last and a.settings.is_quick and a.shift() is not none
  require b.last_turn == b_last and b.settings.is_quick and b.shift() is not none
  require not a.is_put_off()
  require a.settings.period == b.settings.period
  require a.settings.shortest == b.settings.shortest and a.settings.longest == b.settings.longest
  require place.is_seen_from_second(a.ring(a_last), b.ring(b_last), a.settings.period)
  require place.is_apart(a.ring(a_last), a.settings.period)

  claim (a.next_start() - a_last.start).micros() + a_last.duration.micros()
    <= a.ring(a_last)[1].phase.micros() + (b.next_start() - b_last.start).micros()

  period = a.settings.period
  ring = a.ring(a_last)
  next = b.ring(b_last)
  place.places_agree(ring, next, period)

  // Both cover the same part of their shifts, and stop at the same edges of the range.
  takes_full_step(a, a_last)
  takes_full_step(b, b_last)
}

// Nothing but its range holds back a quick peer that sees no overlap.
proof fn takes_full_step(peer: Peer, last: Turn) {
  require peer.last_turn == last and peer.settings.is_quick and peer.shift() is not none
  require place.is_apart(peer.ring(last), peer.settings.period)

  spec shift = place.shift_micros(peer.ring(last), peer.settings.period)
  spec wanted = peer.settings.period.micros() + shift - shift / 4
  claim (peer.usual_start() - last.start).micros() == min(
    max(wanted, peer.settings.min_interval().micros()),
    peer.settings.max_interval().micros(),
  )

  place.place_is_after_own_task(peer.ring(last), peer.settings.period)
}

// ---- Rule 8: Putting off ----
// `Peer.next_start` claims when a turn that's put off starts.

// Being put off changes no answer but the next start, and never makes that earlier.
pub proof fn putting_off_only_delays(peer: Peer, plain: Peer) {
  require peer.is_like(plain) and not plain.is_put_off()

  claim peer.usual_start() == plain.next_start() and peer.next_start() >= plain.next_start()
  claim peer.status() == plain.status() and peer.shift() == plain.shift()
  claim peer.neighbor_ids() == plain.neighbor_ids() and peer.tied_ids() == plain.tied_ids()
}

// Two peers get the same calls, except that `plain` is never put off. They stay alike, so the rule
// above applies all along, and once they've recorded a turn there's no telling them apart.
pub fn putting_off_affects_one_turn(
  edit peer: Peer,
  edit plain: Peer,
  events: [Event],
  turn: Turn,
) {
  proved require identical(peer, plain)

  claim if succeeds { identical(peer, plain) }

  for event in events {
    invariant peer.is_like(plain)

    apply(edit peer, event)
    if event is not :put_off(_) { apply(edit plain, event) }
  }

  peer.record_turn(turn)
  plain.record_turn(turn)
}
