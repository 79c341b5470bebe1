// Terms that claims use for what `record_turn` and `observe` change. `before` is the peer as it was
// before the call. They judge those two calls, and have to stay separate from them.

part of turns

// ---- Recording a turn ----

// We remember this turn, and those before it that are recent enough.
spec fn Peer.has_remembered(self, turn: Turn, before: Peer) -> Bool {
  every own: Turn {
    @remembers(own) == (own == turn or (before.remembers(own) and is_recent(own, turn, @settings)))
  }
}

// A neighbor stays exactly if it's within the silence limit.
spec fn Peer.has_removed_only_silent(self, turn: Turn, before: Peer) -> Bool {
  every id: u64 {
    @neighbors.has(id)
      == (before.last_present(id) is some(time)
        and before.latest_turn(id) is some(latest)
        and turn.start - time <= @settings.silence_limit(latest.duration))
  }
}

// A turn of our own says nothing of when a neighbor was present, or whether its news is late.
spec fn Peer.has_same_news(self, before: Peer) -> Bool {
  every id: u64 {
    if @neighbors.has(id) {
      @last_present(id) == before.last_present(id)
        and @neighbors.get(id)?.unfinished == before.neighbors.get(id)?.unfinished
        and @is_late(id) == before.is_late(id)
    }
  }
}

// The new round is planned from the nearer of each neighbor's last two turns.
spec fn Peer.has_begun_round(self, turn: Turn, before: Peer) -> Bool {
  every id: u64 {
    if @neighbors.get(id) is some(other) {
      other.latest == before.latest_turn(id)
        and other.previous == before.previous_turn(id)
        and is_nearest_of(other.nearest, other.previous, other.latest, turn.start, @settings.period)
    }
  }
}

// A tie that has already been reported is noticed now.
spec fn Peer.has_noticed_reported_ties(self, turn: Turn, before: Peer) -> Bool {
  every id: u64 {
    if before.neighbors.get(id) is some(other) and other.has_turn_with(turn, @settings) {
      @heard_tie(id)
    }
  }
}

// No other tie counts, unless we heard of it too late to make a full move away.
spec fn Peer.has_no_other_ties(self, turn: Turn, before: Peer) -> Bool {
  every id: u64 {
    if @neighbors.has(id) and before.neighbors.get(id) is some(other) {
      @heard_tie(id) == other.has_tie_after(turn, before.free_at(turn), @settings)
        and (@tie_heard_at(id) == other.tie_heard_at or @tie_heard_at(id) == turn.start)
    }
  }
}

// Listening starts again at our first turn, and whenever a neighbor is removed.
spec fn Peer.has_updated_listening(self, turn: Turn, before: Peer) -> Bool {
  if before.last_turn is none or @neighbors.size != before.neighbors.size {
    @listening_since == turn.start
  } else {
    @listening_since == before.listening_since
  }
}

// Hurrying starts again after a change to the group, or a round in which it was spread out.
spec fn Peer.has_updated_hurrying(self, turn: Turn, before: Peer) -> Bool {
  if @has_group_changed { return false }

  if before.has_group_changed or @neighbors.size != before.neighbors.size {
    @hurries_until == turn.start + @settings.hurrying_time()
  } else if @settings.is_quick and before.is_spread_out() {
    @hurries_until == turn.start + @settings.recovery_time()
  } else {
    @hurries_until == before.hurries_until
  }
}

// Whether we last began to wait at this turn.
spec fn Peer.waits_after(self, own: Turn) -> Bool {
  @waits_until == own.start + @settings.waiting_time()
}

// ---- Observing a turn ----

// A report only shows that the neighbor was there until that turn ended, and a repeat shows nothing
// new. Its turn is taken in, and compared with ours.
spec fn Peer.has_updated_neighbor(
  self,
  id: u64,
  turn: Turn,
  now: MonotonicTime,
  before: Peer,
) -> Bool {
  other = @neighbors.get(id) else return false
  there_until = min(turn.start + turn.duration, now)
  was_present = before.last_present(id) else there_until
  present = if before.has_heard(id, turn) { was_present } else { max(was_present, there_until) }
  other.last_present == present
    and @has_heard(id, turn)
    and other.has_taken_in(turn, before.neighbors.get(id), @last_turn, @settings.period)
    and other.has_looked_for_tie(before.tie_heard_at(id), turn, now, @recent_turns, @settings)
}

// Beyond that neighbor, a report can only make us wait, replan or see that the group has changed.
spec fn Peer.has_changed_nothing_else(self, id: u64, before: Peer) -> Bool {
  has_same_others = every known: u64 {
    known == id or @neighbors.get(known) == before.neighbors.get(known)
  }

  has_same_others and identical(self, Peer {
    ..before,
    neighbors: @neighbors,
    waits_until: @waits_until,
    replanned_at: @replanned_at,
    has_group_changed: before.has_group_changed or @neighbors.size != before.neighbors.size,
  })
}

// No report removes a neighbor, or turns back the time that it was last present.
spec fn Peer.has_kept_presence(self, before: Peer) -> Bool {
  every id: u64 {
    if before.last_present(id) is some(earlier) {
      @last_present(id) is some(later) and later >= earlier
    }
  }
}

// An earlier report is still known for a repeat, unless this one corrects it.
spec fn Peer.still_knows_repeats(self, id: u64, turn: Turn, before: Peer) -> Bool {
  every earlier: Turn {
    if before.has_heard(id, earlier) and earlier.start != turn.start { @has_heard(id, earlier) }
  }
}

// Whether a turn was tied with our last, and is reported within the silence limit.
spec fn Peer.is_timely_tie(self, turn: Turn, now: MonotonicTime) -> Bool {
  @last_turn is some(last)
    and start_together(last, turn, @settings)
    and now - turn.start <= @settings.silence_limit()
}

// No later report hides a tie.
spec fn Peer.has_kept_ties(self, before: Peer) -> Bool {
  every id: u64 {
    if before.heard_tie(id) { @heard_tie(id) }
  }
}

// A neighbor's news is late if the first report of its latest turn was, whatever is repeated.
spec fn Peer.has_updated_lateness(
  self,
  id: u64,
  turn: Turn,
  now: MonotonicTime,
  before: Peer,
) -> Bool {
  if @latest_turn(id)?.start == before.latest_turn(id)?.start {
    @is_late(id) == before.is_late(id)
  } else {
    @is_late(id) == (now - turn.start > turn.duration and now - turn.start > @settings.period / 4)
  }
}
