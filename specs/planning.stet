// Terms that claims use for a plan. They judge peer/planning.stet, and have to stay separate from
// it.

part of turns

// When the next turn would start if it weren't put off.
internal spec fn Peer.usual_start(self) -> MonotonicTime { @planned_start(none) }

// Whether the next turn has been put off until after it would have started.
pub spec fn Peer.is_put_off(self) -> Bool {
  @put_off_until is some(until) and until > @usual_start()
}

// Whether a start is at the time that it was put off until, or else as late as the range and a
// period and a half allow. A tied peer's may be off by less than a microsecond for each in the tie,
// and is only early if it's that close to the limit.
spec fn Peer.is_put_off_start(self, start: MonotonicTime) -> Bool {
  until = @put_off_until else return false
  last = @last_turn else return start == until

  limit = min(@settings.longest.micros(), 3 * @settings.period.micros() / 2)
  wanted = min((until - last.start).micros(), limit)
  slack = @tied_ids().size - 1
  min(wanted, limit - slack) <= (start - last.start).micros() <= wanted + slack
}

// Whether dividing an interval by the number of tied peers leaves our rank, if the range has room.
spec fn Peer.is_tied_move(self, interval: Duration) -> Bool {
  tied = @tied_ids()
  not @settings.can_separate(tied.size) or tied.get(interval.micros() % tied.size) == @id
}

// Whether a move is toward our place and not past it, if we're quick and have one. Otherwise it has
// to be toward the middle of our gap and not past it, or be 0s if we're alone or waiting. Nor may
// it then go a quarter of the way to any neighbor, which may be coming toward us.
spec fn Peer.is_untied_move(self, last: Turn, move: Duration) -> Bool {
  require last.duration >= 0s

  if @settings.is_quick and @place() is some(target) { return @is_quick_move(last, target, move) }
  if @is_waiting(last) { return move == 0s }
  gap = spacing.gap_around(@slots(), @settings.period) else return move == 0s
  is_step_toward(gap, gap.middle(last.duration), move, @has_late_news(), @settings)
    and (move == 0s or @slots().all(slot => slot.phase - @settings.period < move * 4 < slot.phase))
}

// A peer only stays still if it's at the middle, or its range or a close neighbor is in the way.
spec fn is_step_toward(
  gap: Gap,
  middle: Duration,
  move: Duration,
  has_late_news: Bool,
  settings: Settings,
) -> Bool {
  close = settings.tie_window * 3 + if has_late_news { 8us } else { 4us }
  if middle > 0s and settings.longest > settings.period and gap.next_start > close {
    0s < move <= middle
  } else if middle < 0s and settings.shortest < settings.period and gap.previous_start < -close {
    middle <= move < 0s
  } else {
    move == 0s
  }
}

// A quick peer only stays still if it's at its place, its range is in the way, or it has stopped
// hurrying and is about to tie.
spec fn Peer.is_quick_move(self, last: Turn, target: Place, move: Duration) -> Bool {
  close = @settings.tie_window + 4us
  is_careful = target.is_tangled and not @is_hurrying(last)
  is_blocked_later = is_careful and @slots().any(slot => slot.phase <= close)
  is_blocked_earlier = is_careful and @slots().any(slot => @settings.period - slot.phase <= close)
  if target.shift > 0s and @settings.longest > @settings.period and not is_blocked_later {
    0s < move <= target.shift
  } else if target.shift < 0s and @settings.shortest < @settings.period and not is_blocked_earlier {
    target.shift <= move < 0s
  } else {
    move == 0s
  }
}

// Whether a quick peer goes three quarters of the way to its place, as far as its range allows,
// unless a tangle or its own task may hold it back.
spec fn Peer.is_full_step_if_free(self, last: Turn, interval: Duration) -> Bool {
  target = @place() else return true
  if not @settings.is_quick or (target.is_tangled and not @is_hurrying(last)) { return true }

  shift = target.shift.micros()
  wanted = @settings.period.micros() + shift - shift / 4
  (shift < 0 and wanted <= last.duration.micros())
    or interval.micros()
      == min(max(wanted, @settings.min_interval().micros()), @settings.max_interval().micros())
}
