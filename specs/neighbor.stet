// Terms that claims use for what's known of a neighbor. They judge neighbor.stet, and have to stay
// separate from it.

part of neighbor

// Whether this is what we should know of a neighbor after a report, given what we knew before.
pub spec fn Neighbor.has_taken_in(
  self,
  turn: Turn,
  before: Neighbor?,
  own_turn: Turn?,
  period: Duration,
) -> Bool {
  has_last_two = match before {
    none => @latest == turn and @previous is none
    some(known) if turn.start > known.latest.start => @latest == turn and @previous == known.latest
    some(known) if turn.start == known.latest.start =>
      @latest == turn and @previous == known.previous
    some(known) => {
      kept = known.previous else turn
      @latest == known.latest and @previous == if kept.start > turn.start { kept } else { turn }
    }
  }

  if not has_last_two { return false }
  own = own_turn else return @nearest == before?.nearest
  is_nearest_of(@nearest, before?.nearest, turn, own.start, period)
}

// Whether `chosen` is the nearer to origin of two turns, leaving out any that's too late to count.
pub spec fn is_nearest_of(
  chosen: Turn?,
  a: Turn?,
  b: Turn,
  origin: MonotonicTime,
  period: Duration,
) -> Bool {
  b_counts = b.start - origin < period
  if a is some(first) and first.start - origin < period {
    to_a = (first.start - origin).abs()
    to_b = (b.start - origin).abs()
    a_wins = not b_counts or to_a < to_b or (to_a == to_b and first.start > b.start)
    chosen == if a_wins { first } else { b }
  } else if b_counts {
    chosen == b
  } else {
    chosen is none
  }
}

// Whether each new tie in a report counts for as long as it should, and none was lost or made up.
pub spec fn Neighbor.has_looked_for_tie(
  self,
  before: MonotonicTime?,
  turn: Turn,
  now: MonotonicTime,
  own_turns: [Turn],
  settings: Settings,
) -> Bool {
  is_true = @tie_heard_at == before or any own in own_turns {
    is_new_tie(own, turn, before, settings)
      and @tie_heard_at == tie_time(own, turn, now, settings.period)
  }

  is_true and every own in own_turns {
    if is_new_tie(own, turn, before, settings) {
      @has_tie_since(tie_time(own, turn, now, settings.period))
    }
  }
}

spec fn is_new_tie(own: Turn, turn: Turn, before: MonotonicTime?, settings: Settings) -> Bool {
  start_together(own, turn, settings) and not (before is some(time) and time >= own.start)
}

// Whether either of its last two turns started together with ours.
pub spec fn Neighbor.has_turn_with(self, own: Turn, settings: Settings) -> Bool {
  start_together(own, @latest, settings)
    or (@previous is some(turn) and start_together(own, turn, settings))
}

// Whether we have a tie to break after a turn of our own. One that we heard of after `free_at`, the
// earliest that we could have taken that turn, cut into the room for the move, so it still counts.
pub spec fn Neighbor.has_tie_after(
  self,
  own: Turn,
  free_at: MonotonicTime,
  settings: Settings,
) -> Bool {
  @has_turn_with(own, settings)
    or (@tie_heard_at is some(time) and (time >= own.start or time > free_at))
}
