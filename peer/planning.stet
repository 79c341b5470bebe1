// How a peer chooses when to take its next turn.

part of turns

// When the next turn would start if it weren't put off.
internal fn Peer.usual_start(self) -> MonotonicTime {
  last = @last_turn else return @first_start
  last.start + @interval_after(last)
}

fn Peer.interval_after(self, last: Turn) -> Duration {
  require last.duration >= 0s
  proved require @last_turn == last

  claim if @tied_ids().size == 1 { @is_untied_move(last, result - @settings.period) }
  claim if @tied_ids().size > 1 { @is_tied_move(result) }
  claim @is_full_step_if_free(last, result)
  claim if last.duration.micros() + @tied_ids().size < @settings.period.micros() {
    result > last.duration
  }

  tied = @tied_ids()
  if tied.size > 1 {
    gap = spacing.gap_around(@untied_slots(), @settings.period)
    rank = tied.find(@id) else never
    planned =
      tie.interval(@id, rank, tied.size, gap, last.duration, @tie_heard_after(last), @settings)
    return tie.after_report(planned, @replanned_at - last.start, rank, tied.size, @settings)
  }

  prove if @is_waiting(last) { @place() is none }
  if @is_waiting(last) { return @settings.period }

  around = spacing.gap_around(@slots(), @settings.period) else return @settings.period
  step = if @settings.is_quick and @place() is some(target) {
    @quick_step(last, target, around)
  } else {
    around.step_toward(around.middle(last.duration), @settings.clearance(), @has_late_news())
  }

  wanted = @settings.period + step

  // Wait for our own task to end, unless it's so long that we could then never move earlier.
  free = last.duration + 1us
  possible = if free < @settings.period { max(wanted, free) } else { wanted }
  possible.clamp(@settings.min_interval(), @settings.max_interval())
}

// A quick peer counts on its neighbors to get out of its way. If they're slower, it passes them,
// and a tangled group may then go on changing its order forever. So once a quick group would have
// come apart, a peer that still sees a tangle stays between its neighbors.
fn Peer.quick_step(self, last: Turn, target: Place, around: Gap) -> Duration {
  if @is_hurrying(last) or not target.is_tangled { return spacing.full_step(target.shift) }

  step = around.step_toward(target.shift, @settings.clearance(), has_late_news: false)
  if step != 0s { return step }

  // The clearance mustn't stop a peer that has a place, so it creeps on until it's about to tie.
  around.step_toward(
    target.shift.clamp(-1us, 1us),
    @settings.tie_window + 1us,
    has_late_news: false,
  )
}

fn Peer.is_hurrying(self, last: Turn) -> Bool {
  until = @hurries_until else return true
  last.start < until
}

// Two peers that each see the other's old place behind them would run on together forever. So the
// one that has overtaken stays put for three turns: long enough for the other to hear where it is,
// and for news of the other's answer to come back.
fn Peer.is_waiting(self, last: Turn) -> Bool {
  @overtook_at is some(time) and last.start - time < @settings.period * 2 + @settings.period / 2
}
