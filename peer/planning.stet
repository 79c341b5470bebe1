// How a peer chooses when to take its next turn.

part of turns

// When the next turn starts if it's put off until the given time, or isn't put off.
fn Peer.planned_start(self, put_off_until: MonotonicTime?) -> MonotonicTime {
  last = @last_turn else return max(@first_start, put_off_until else @first_start)
  last.start + @interval_after(last, not_before: (put_off_until else last.start) - last.start)
}

// The time from our last turn to our next. If that isn't put off, not_before is 0s.
fn Peer.interval_after(self, last: Turn, not_before: Duration) -> Duration {
  require last.duration >= 0s
  proved require @last_turn == last

  claim if @tied_ids().size > 1 { @is_tied_move(result) }
  claim if not_before == 0s and @tied_ids().size == 1 {
    @is_untied_move(last, result - @settings.period)
  }

  claim if not_before == 0s { @is_full_step_if_free(last, result) }
  claim if last.duration.micros() + @tied_ids().size < @settings.period.micros() {
    result > last.duration
  }

  match @tie_to_break(last) {
    some(found) => found.interval(not_before, @settings)
    none => @untied_interval(last, not_before)
  }
}

// The interval that makes our step, as far as being put off, our own task and the range allow.
fn Peer.untied_interval(self, last: Turn, not_before: Duration) -> Duration {
  require last.duration >= 0s
  proved require @last_turn == last

  wanted = max(@settings.period + @step(last), not_before)

  // Wait for our own task to end, unless it's so long that we could then never move earlier.
  free = last.duration + 1us
  possible = if free < @settings.period { max(wanted, free) } else { wanted }

  // Even if our range goes further, the neighbors only allow for a period and a half.
  possible.clamp(@settings.min_interval(), @settings.max_interval())
}

// How far we want to move if we aren't tied, which is negative if that's earlier. It's inline for
// speed in a small group.
inline fn Peer.step(self, last: Turn) -> Duration {
  require last.duration >= 0s
  proved require @last_turn == last

  if @is_waiting(last) { return 0s }

  around = spacing.gap_around(@slots(), @settings.period) else return 0s
  if @settings.is_quick and @place() is some(target) { return @quick_step(last, target, around) }
  around.step_toward(around.middle(last.duration), @settings.clearance(), @has_late_news())
}

// A quick peer counts on its neighbors to get out of its way. If they're slower, it passes them,
// and a tangled group may then go on changing its order forever. So once a quick group would have
// come apart, a peer that still sees a tangle stays between its neighbors.
fn Peer.quick_step(self, last: Turn, target: Place, around: Gap) -> Duration {
  if @is_hurrying(last) or not target.is_tangled { return spacing.full_step(target.shift) }

  step = around.step_toward(target.shift, @settings.clearance(), has_late_news: false)
  if step != 0s { return step }

  // The clearance mustn't stop a peer that has a place, so it creeps on until it's about to tie.
  around.step_toward(
    target.shift.clamp(-1us, 1us),
    @settings.tie_window + 1us,
    has_late_news: false,
  )
}

// After a change to the group we hurry at once, though the time only counts from our next turn.
fn Peer.is_hurrying(self, last: Turn) -> Bool {
  @has_group_changed or (@hurries_until is some(end) and last.start < end)
}

// Two peers that each see the other's old phase behind them would run on together forever. So the
// one that has overtaken stays put for a while.
fn Peer.is_waiting(self, last: Turn) -> Bool { @waits_until is some(end) and last.start < end }
