// Terms that claims use for what a peer knows.

part of turns

// The latest turn that's known of a neighbor, and the one before it.
pub spec fn Peer.latest_turn(self, id: u64) -> Turn? { @neighbors.get(id)?.latest }

pub spec fn Peer.previous_turn(self, id: u64) -> Turn? { @neighbors.get(id)?.previous }

// Whether a report of this turn has nothing to add to when that neighbor was last present.
internal spec fn Peer.has_heard(self, id: u64, turn: Turn) -> Bool {
  @neighbors.get(id) is some(other)
    and (other.unfinished.has(turn) or turn.start + turn.duration <= other.last_present)
}

internal spec fn Peer.is_late(self, id: u64) -> Bool { @neighbors.get(id)?.is_late else false }

// Whether a report would still be compared with this turn of ours.
pub spec fn Peer.remembers(self, own: Turn) -> Bool { @recent_turns.has(own) }

// Whether a turn started at most two periods before our last. This judges `memory_time`.
spec fn is_recent(own: Turn, last: Turn, settings: Settings) -> Bool {
  last.start - own.start <= settings.period * 2
}

// A neighbor's slot in this round, or none if it doesn't count in it.
internal spec fn Peer.slot(self, id: u64) -> Slot? {
  slot_of(id, try @neighbors.get(id)?.nearest, (try @last_turn).start, @settings.period)
}

pub spec fn start_together(a: Turn, b: Turn, settings: Settings) -> Bool {
  (a.start - b.start).abs() <= settings.tie_window
}

internal spec fn Peer.tie_heard_at(self, id: u64) -> MonotonicTime? {
  @neighbors.get(id)?.tie_heard_at
}

// Whether we've heard of a tie with this neighbor, and have still to move away from it.
pub spec fn Peer.heard_tie(self, id: u64) -> Bool {
  @last_turn is some(last) and @neighbors.get(id) is some(other) and other.has_tie_since(last.start)
}

// Whether a neighbor's phase in this round is within the tie window of ours.
internal spec fn Peer.shares_phase(self, id: u64) -> Bool {
  @slot(id) is some(slot) and min(slot.phase, @settings.period - slot.phase) <= @settings.tie_window
}

// Whether two peers are in the same state, apart from having been put off.
pub spec fn Peer.is_like(self, other: Peer) -> Bool {
  identical(self, Peer { ..other, put_off_until: @put_off_until })
}

// Whether two peers have the same things to go by, if they're tied.
internal spec fn Peer.plans_like(self, other: Peer) -> Bool {
  @id == other.id
    and @settings == other.settings
    and @last_turn == other.last_turn
    and @replanned_at == other.replanned_at
    and @put_off_until == other.put_off_until
    and every id: u64 {
      @slot(id) == other.slot(id)
        and @tie_heard_at(id) == other.tie_heard_at(id)
        and @is_tied_with(id) == other.is_tied_with(id)
    }
}
