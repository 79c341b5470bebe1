// A round begins with each turn of our own. This is what a peer sees of its neighbors in the
// current one, which is all that its plan goes by.

part of turns

// This is a function of its own so that a proof can see that it does the same to two peers alike.
fn begin_round(
  edit neighbors: Map<u64, Neighbor>,
  own: Turn,
  free_at: MonotonicTime,
  settings: Settings,
) {
  for _, edit other in neighbors { other.begin_round(own, free_at, settings) }
}

// The earliest that a plan could have had us start the turn after our last, which is `next`.
fn Peer.free_at(self, next: Turn) -> MonotonicTime {
  last = @last_turn else return next.start
  last.start + max(@settings.min_interval(), last.duration)
}

// The neighbors' slots in the round that began with our last turn.
internal fn Peer.slots(self) -> List<Slot> {
  claim result.all(slot => slot.phase < @settings.period)
  claim result.all(slot => @slot(slot.id) == slot)
  claim every id: u64 {
    if @slot(id) is some(slot) { result.has(slot) }
  }

  claim result.all_distinct(slot => slot.id)

  last = @last_turn else return []
  @neighbors.filter_map((id, other) => slot_of(id, try other.nearest, last.start, @settings.period))
}

// The tie that our next move has to break, or none if we aren't tied. It's inline for speed in a
// small group.
inline fn Peer.tie_to_break(self, last: Turn) -> Tie? {
  tied = @tied_ids()
  if tied.size == 1 { return none }

  Tie {
    id: @id,
    rank: tied.find(@id) else never,
    count: tied.size,
    gap: spacing.gap_around(@untied_slots(), @settings.period),
    task_time: last.duration,
    heard_after: @tie_heard_after(last),
    replanned_after: (@replanned_at else last.start) - last.start,
  }
}

fn Peer.untied_slots(self) -> List<Slot> {
  claim every slot: Slot {
    result.has(slot) == (@slot(slot.id) == slot and not @is_tied_with(slot.id))
  }

  @slots().filter(slot => not @is_tied_with(slot.id))
}

fn Peer.is_tied_with(self, id: u64) -> Bool {
  @last_turn is some(last) and @neighbors.get(id) is some(other) and other.is_tied(last, @settings)
}

// How long after the start of our last turn we last learned of a tie.
internal fn Peer.tie_heard_after(self, last: Turn) -> Duration {
  claim every id: u64 {
    if @tie_heard_at(id) is some(time) { time - last.start <= result }
  }

  claim (result == 0s and every id: u64 { @tie_heard_at(id) is none })
    or any id in @neighbors.keys() {
      @tie_heard_at(id) is some(time) and time - last.start == result
    }

  (@neighbors.filter_map((_, other) => other.tie_heard_at).max() else last.start) - last.start
}

fn Peer.has_late_news(self) -> Bool { @neighbors.any((_, other) => other.is_late) }

// Our last turn, and then the turns that our plan goes by, in their order around the period.
internal fn Peer.ring(self, last: Turn) -> List<Slot> {
  require last.duration >= 0s

  claim result.first() == Slot { id: @id, phase: 0s, duration: last.duration }
  claim is_permutation(result[1..], @slots())
  claim result.all(slot => slot.phase < @settings.period)
  claim every i in 2..result.size {
    (result[i - 1].phase, result[i - 1].duration) <= (result[i].phase, result[i].duration)
  }

  var ring = @slots()
  ring.sort_by(slot => (slot.phase, slot.duration))
  ring.insert(0, Slot { id: @id, phase: 0s, duration: last.duration })
  ring
}

internal fn Peer.place(self) -> Place? {
  claim (result is not none)
    == (@last_turn is some(last)
      and @tied_ids().size == 1
      and not @is_waiting(last)
      and (every id: u64 { not @is_late(id) })
      and place.busy_micros(@ring(last)) <= @settings.period.micros())
  claim if result is some(found) and @last_turn is some(last) {
    found.is_of_first(@ring(last), @settings.period)
  }

  last = try @last_turn
  if @tied_ids().size > 1 or @is_waiting(last) or @has_late_news() { return none }
  place.of_first(@ring(last), @settings.period)
}

// Whether there's plenty of room after every turn that our plan goes by. That's far less than being
// settled, so we see it even if the group is upset as soon as it settles. But it's enough that the
// group won't tangle again by itself, as it may in a nearly full period or with a wide tie window.
fn Peer.is_spread_out(self) -> Bool {
  last = @last_turn else return false
  ring = @ring(last)
  least = max(@settings.period / ring.size / 4, @settings.clearance())
  place.has_idle_times(ring, least, @settings.period)
}
