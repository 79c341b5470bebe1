// How a peer judges the spacing. Unlike its plan, this goes by each neighbor's latest turn.

part of turns

// The part of the period that no task needs, or none if the tasks don't fit.
fn Peer.spare_time(self) -> Duration? {
  var durations = @neighbors.map((_, other) => other.latest.duration)
  if @last_turn is some(own) { durations.push(own.duration) }
  evenness.spare_time(durations, @settings.period)
}

fn Peer.is_settled(self, spare: Duration) -> Bool {
  proved require spare >= 0s and spare.micros() == @settings.period.micros() - @micros_needed()

  claim result == (@has_listened() and not @may_be_tied() and @is_evenly_spaced())

  period = @settings.period
  last = @last_turn else return false
  if last.start - @listening_since < period or @may_be_tied() { return false }

  var slots = @neighbors.map((id, other) => slot_of(id, other.latest, last.start, period))
  slots.push(Slot { id: @id, phase: 0s, duration: last.duration })
  idle = spare / slots.size
  tolerance = @settings.tolerance(slots.size)
  prove identical(slots, @latest_slots())
  prove slots.size == @neighbors.size + 1
  evenness.is_even(slots, period, idle, tolerance)
}

// Whether we're tied, or at the last known phase of a neighbor whose news is late.
fn Peer.may_be_tied(self) -> Bool {
  claim result == any id in @neighbors.keys() { @heard_tie(id) or @shares_phase(id) }

  last = @last_turn else return false
  @neighbors.any(
    (_, other) => other.has_tie_since(last.start) or other.is_at_our_phase(last, @settings)
  )
}
