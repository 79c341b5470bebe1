// A lemma about a tied peer's plan, which `Peer.next_start` uses.

part of tie

// Being put off changes nothing unless that's past the usual plan. The interval is then within a
// microsecond for each other tied peer of the one that was asked for, or of the end of the range.
pub proof fn putting_off_keeps_or_delays(tie: Tie, not_before: Duration, settings: Settings) {
  require settings.problem() is none

  spec usual = tie.interval(0s, settings)
  spec delayed = tie.interval(not_before, settings)
  spec limit = settings.max_interval().micros()
  spec wanted = min(not_before.micros(), limit)
  claim if not_before <= usual { delayed == usual } else { delayed >= usual }
  claim if not_before > usual {
    min(wanted, limit - tie.count + 1) <= delayed.micros() < wanted + tie.count
  }
}
