// Lets independent peers spread their repeating tasks evenly around a shared period.
//
// The package reads no clock and sends nothing. Its caller reports the turns that it takes and
// hears, and asks when to take the next. All times are on the caller's own monotonic clock, so the
// peers' clocks needn't agree.
//
// This file has the types and calls that a program uses. Their helpers are in peer/, and the terms
// that their claims use are in specs/.

pub module

part peer/planning, peer/round, peer/status
part specs/changes, specs/planning, specs/state, specs/status
part proofs/turns

must not panic

import ./evenness
import ./neighbor { Neighbor, is_nearest_of, present_until, slot_of }
import ./place { Place }
import ./settings as config
import ./spacing { Gap, Slot }
import ./tie { Tie }

pub type Settings = config.Settings
pub type BadSettings = config.BadSettings

// One run of a peer's task. A task that takes no time to speak of has a duration of 0s.
pub data Turn { start: MonotonicTime, duration: Duration }

pub type BadTurn = negative_duration | out_of_order | in_the_future | clock_exhausted

pub BadTurn is Shown {
  fn text(self) -> Text {
    match self {
      :negative_duration => "a turn can't have a negative duration"
      :out_of_order => "a peer's turn has to start after its last one did"
      :in_the_future => "a turn can't be observed before it starts"
      :clock_exhausted => "the turn after this one could be later than the clock can count"
    }
  }
}

pub type Status =
  | settling  // The gaps are uneven, we're tied, or it's too soon to tell.
  | settled   // There's the same idle time after every turn, to within the tolerance.
  | overfull  // The tasks add up to more than the period, so some have to overlap.

// One peer's view of the period. An optional time is none only if there's no such time.
pub type Peer {
  pub readonly id: u64,
  pub readonly settings: Settings,
  pub readonly last_turn: Turn? = none,
  first_start: MonotonicTime,
  neighbors: Map<u64, Neighbor> = Map(),

  // Our first turn, or the last at which we removed a neighbor. We need to listen for a whole
  // period after it to know who's there. If we were suspended, they may all have been removed by
  // mistake.
  listening_since: MonotonicTime,

  // Our turns from the `memory_time` up to the last, oldest first, to compare late reports with.
  recent_turns: List<Turn> = [],

  // Whether we're new, or a neighbor has been added or forgotten since our last turn.
  has_group_changed: Bool = true,

  // After a turn that starts before this time, we may pass our neighbors in a tangle.
  hurries_until: MonotonicTime? = none,

  // After a turn that starts before this time, we wait for news of a late neighbor.
  waits_until: MonotonicTime? = none,

  // The time that our next turn has been put off until. Only `next_start` looks at it.
  put_off_until: MonotonicTime? = none,

  // When a report last changed what our plan goes by. That can move the plan into the past.
  replanned_at: MonotonicTime? = none,
}
  claim @settings.problem() is none
  claim every method { @id == old @id and @settings == old @settings }
  claim if @last_turn is some(last) { last.duration >= 0s and has_time_after(last, @settings) }
  claim if @last_turn is some(last) { @recent_turns.has(last) }
  claim every own in @recent_turns {
    @last_turn is some(last) and own.start <= last.start and is_recent(own, last, @settings)
  }

  claim not @neighbors.has(@id)
  claim every _, other in @neighbors { other.latest.start <= other.last_present }
  claim every _, other in @neighbors {
    every turn in other.unfinished { turn.start <= other.last_present }
  }
  claim every _, other in @neighbors {
    if other.previous is some(turn) { turn.start < other.latest.start }
  }
  claim every _, other in @neighbors {
    if other.nearest is some(turn) {
      @last_turn is some(last) and turn.start - last.start < @settings.period
    }
  }

// Makes a peer whose first turn is due at first_start. No other peer may have the same id.
pub fn Peer.new(id: u64, settings: Settings, first_start: MonotonicTime) -> Peer fails BadSettings {
  claim succeeds == settings.is_valid()
  claim if succeeds { result.id == id and result.settings == settings }
  claim if succeeds {
    result.last_turn is none and result.next_start() == first_start
  }

  claim if succeeds {
    result.neighbor_ids().is_empty() and result.put_off_until is none
  }

  if settings.problem() is some(problem) { fail problem }
  Peer { id, settings, first_start, listening_since: first_start }
}

// Records a turn that this peer took. Give the time that it really started, even if that was late.
// This is when neighbors that have been silent for too long are removed.
pub fn Peer.record_turn(edit self, turn: Turn) fails BadTurn {
  claim fails
    == (turn.duration < 0s
      or (old @last_turn is some(last) and turn.start <= last.start)
      or not has_time_after(turn, @settings))
  claim if succeeds { @last_turn == turn } else { identical(self, old self) }
  claim if succeeds { @put_off_until is none and @has_remembered(turn, old self) }

  // Neighbors.
  claim if succeeds { @has_removed_only_silent(turn, old self) }
  claim @has_same_news(old self)
  claim if succeeds { @has_begun_round(turn, old self) }

  // Ties.
  claim if succeeds { @has_noticed_reported_ties(turn, old self) }
  claim if succeeds { @has_no_other_ties(turn, old self) }

  // Listening, hurrying and waiting.
  claim if succeeds { @has_updated_listening(turn, old self) }
  claim if succeeds { @has_updated_hurrying(turn, old self) }
  claim @waits_until == old @waits_until or (@waits_after(turn) and @has_late_news())

  if turn.duration < 0s { fail :negative_duration }
  if @last_turn is some(last) and turn.start <= last.start { fail :out_of_order }
  if not has_time_after(turn, @settings) { fail :clock_exhausted }

  // We can't tell when a neighbor is put off or reboots, so we stay ready while all is well.
  may_hurry_again = @settings.is_quick and @is_spread_out()

  known = @neighbors.size
  @neighbors.retain(
    (_, other) => turn.start - other.last_present <= @settings.silence_limit(other.latest.duration)
  )
  if @last_turn is none or @neighbors.size < known { @listening_since = turn.start }
  if @has_group_changed or @neighbors.size < known {
    @hurries_until = turn.start + @settings.hurrying_time()
  } else if may_hurry_again {
    @hurries_until = turn.start + @settings.recovery_time()
  }

  free_at = @free_at(turn)
  begin_round(edit @neighbors, turn, free_at, @settings)

  // This step makes the proof about late news quicker.
  prove every id, other in @neighbors { other.is_late == (old self).is_late(id) }

  @last_turn = turn
  @put_off_until = none
  @has_group_changed = false
  @recent_turns.retain(own => turn.start - own.start <= @settings.memory_time())
  @recent_turns.push(turn)
  if @neighbors.any((_, other) => other.is_overtaken(@recent_turns, @settings)) {
    @waits_until = turn.start + @settings.waiting_time()
  }
}

// Reports a turn of the peer with the given id, as soon as you learn of it. Reports may be late,
// repeated or out of order, but a turn's first should come within a period and a half of its start.
// An echo of this peer's own turn is ignored.
pub fn Peer.observe(edit self, id: u64, turn: Turn, now: MonotonicTime) fails BadTurn {
  claim fails == (turn.duration < 0s or turn.start > now)
  claim if fails { identical(self, old self) }

  // A report that's in time updates that neighbor, and no other.
  spec there_until = min(turn.start + turn.duration, now)
  claim if succeeds and id != @id and now - there_until <= @settings.silence_limit() {
    @has_updated_neighbor(id, turn, now, old self)
  } else {
    identical(self, old self)
  }

  claim @has_changed_nothing_else(id, old self)

  // Presence and repeats.
  claim @has_kept_presence(old self)
  claim @still_knows_repeats(id, turn, old self)

  // Ties.
  claim if succeeds and id != @id and @is_timely_tie(turn, now) { @heard_tie(id) }
  claim @has_kept_ties(old self)
  claim @replanned_at == now or @plans_like(old self)

  // Late news.
  claim @has_updated_lateness(id, turn, now, old self)
  claim @waits_until == old @waits_until
    or (@last_turn is some(last) and @waits_after(last) and @is_late(id))

  if turn.duration < 0s { fail :negative_duration }
  if turn.start > now { fail :in_the_future }
  if id == @id { return }

  // A long turn gets no extra time here, or it could bring back a peer whose later, shorter turns
  // are too old to count.
  if now - present_until(turn, now) > @settings.silence_limit() { return }

  known = @neighbors.size
  edit other = @neighbors.get_or_insert(id, Neighbor.new(turn, now, @settings.period))
  planned_by = other.basis()
  other.hear(turn, now, @last_turn, @recent_turns, @settings)
  if other.basis() != planned_by { @replanned_at = now }
  if other.is_overtaken(@recent_turns, @settings) and @last_turn is some(last) {
    @waits_until = last.start + @settings.waiting_time()
  }

  if @neighbors.size > known { @has_group_changed = true }
}

// Removes a neighbor at once, for when you know that it has left.
pub fn Peer.forget(edit self, id: u64) {
  claim not @neighbors.has(id)
  claim every other: u64 {
    other == id or @neighbors.get(other) == (old @neighbors).get(other)
  }

  claim identical(self, Peer {
    ..old self,
    neighbors: @neighbors,
    has_group_changed: old @has_group_changed or (old @neighbors).has(id),
  })

  if @neighbors.swap_remove(id) is not none { @has_group_changed = true }
}

// Puts off the next turn until the given time, unless it's due later anyway. Another call replaces
// this one, and recording a turn ends it. The turn is still planned within the permitted range and
// a period and a half of the last, so `next_start` may be before the time that was asked for. A
// tied peer's may be a few microseconds from it, so that no two make the same move.
pub fn Peer.put_off(edit self, until: MonotonicTime) {
  claim identical(self, Peer { ..old self, put_off_until: until })

  @put_off_until = until
}

// Returns when this peer's next turn should start. A report can change the answer, so ask
// again after each report or batch of them. If the time has already passed, take the turn at once.
pub fn Peer.next_start(self) -> MonotonicTime {
  claim if @last_turn is some(last) {
    @settings.shortest <= result - last.start <= @settings.longest
  }

  // No move is over half a period. The neighbors rely on that to tell a slow peer from one that has
  // left.
  claim if @last_turn is some(last) {
    @settings.period.micros() <= 2 * (result - last.start).micros() <= 3 * @settings.period.micros()
  }

  // Putting a turn off only ever makes it later, and otherwise changes nothing.
  claim result >= @usual_start()
  claim if @is_put_off() { @is_put_off_start(result) } else { result == @usual_start() }

  claim if @last_turn is some(last) and @tied_ids().size == 1 and not @is_put_off() {
    @is_untied_move(last, result - last.start - @settings.period)
  }

  claim if @last_turn is some(last) and not @is_put_off() {
    @is_full_step_if_free(last, result - last.start)
  }

  // A task that's shorter than the period, by over a microsecond for each peer in a tie, is never
  // due again before it has ended.
  claim if @last_turn is some(last)
      and last.duration.micros() + @tied_ids().size < @settings.period.micros() {
    result - last.start > last.duration
  }

  // A tied peer's interval says which of them it is, so no two can have the same.
  claim if @last_turn is some(last) and @tied_ids().size > 1 { @is_tied_move(result - last.start) }

  // It plans for after its task, and after it heard of the tie, if its range allows.
  claim if @last_turn is some(last)
      and @tied_ids().size > 1
      and @settings.can_separate_after(last.duration, @tied_ids().size) {
    result - last.start > last.duration
  }

  claim if @last_turn is some(last)
      and @tied_ids().size > 1
      and @settings.can_separate_past(@tie_heard_after(last), @tied_ids().size) {
    result - last.start > @tie_heard_after(last)
  }

  // Nor is it planned for before the last report that changed the plan.
  claim if @last_turn is some(last)
      and @tied_ids().size > 1
      and @replanned_at is some(time)
      and @settings.can_separate_from(time - last.start, @tied_ids().size) {
    result >= time
  }

  proof putting_off_tied_peer(self)
  @planned_start(@put_off_until)
}

// Says how the spacing stands, going by the latest turn that's known of each peer.
pub fn Peer.status(self) -> Status {
  claim (result == :overfull) == (@micros_needed() > @settings.period.micros())
  claim (result == :settled)
    == (result != :overfull and @has_listened() and not @may_be_tied() and @is_evenly_spaced())

  spare = @spare_time() else return :overfull
  if @is_settled(spare) { :settled } else { :settling }
}

// Returns how far this peer's last turn is from its place, which is negative if that's earlier. Its
// place is where the turn lands if the whole group is spread evenly, in the same order, by shifts
// that add up to zero. There's none before the first turn, while the peer is tied or waiting, while
// any neighbor's news is late, or if the tasks don't fit.
pub fn Peer.shift(self) -> Duration? { @place()?.shift }

// Returns the ids of the other peers that this one makes room for.
pub fn Peer.neighbor_ids(self) -> List<u64> {
  claim every id: u64 { result.has(id) == @neighbors.has(id) }

  @neighbors.keys()
}

// Returns the last time that a neighbor is known to have been there, or none if it isn't a
// neighbor.
pub fn Peer.last_present(self, id: u64) -> MonotonicTime? { @neighbors.get(id)?.last_present }

// Returns the ids of the peers that took our last turn together, in order and including our own. A
// peer that shared an earlier turn counts too, if we heard of that too late to move away in time.
pub fn Peer.tied_ids(self) -> List<u64> {
  claim result.has(@id) and result.is_sorted() and result.size <= @neighbors.size + 1
  claim result.all_distinct(id => id)
  claim every id: u64 {
    result.has(id) == (id == @id or @heard_tie(id) or (@shares_phase(id) and not @is_late(id)))
  }

  last = @last_turn else return [@id]
  var ids =
    @neighbors.filter_map((id, other) => if other.is_tied(last, @settings) { id } else { none })
  ids.push(@id)
  ids.sort()
  ids
}

// Times stop at the end of the clock's range, which would cut an interval short.
fn has_time_after(turn: Turn, settings: Settings) -> Bool {
  settings.max_interval() <= MonotonicTime.distant_future() - turn.start
}
