// Terms that claims use for the status. They judge peer/status.stet, and have to stay separate from
// it.

part of turns

// The total of every peer's latest duration, including our own.
pub spec fn Peer.micros_needed(self) -> Int {
  @neighbors.values().sum(other => other.latest.duration.micros())
    + (@last_turn?.duration else 0s).micros()
}

// Whether we've listened for long enough to know who's there.
pub spec fn Peer.has_listened(self) -> Bool {
  @last_turn is some(last) and last.start - @listening_since >= @settings.period
}

// Whether every peer's latest turn, including our own, is followed by an equal share of the time
// that no task needs, to within the tolerance.
pub spec fn Peer.is_evenly_spaced(self) -> Bool {
  count = @neighbors.size + 1
  period = @settings.period.micros()
  share = (period - @micros_needed()) / count
  tolerance = period / count * @settings.tolerance_percent / 100
  evenness.has_even_gaps(@latest_slots(), @settings.period, share, tolerance)
}

spec fn Peer.latest_slots(self) -> [Slot] {
  last = @last_turn else return []
  @neighbors.entry_list()
      .map(entry => slot_of(entry.key, entry.value.latest, last.start, @settings.period))
    + [Slot { id: @id, phase: 0s, duration: last.duration }]
}
