import turns { Peer, Settings, Turn }

pub const minute = Settings { period: 60s, shortest: 45s, longest: 75s }
pub const quick = Settings { ..minute, is_quick: true }

// Tests give their times as offsets from an instant in the middle of the clock's range.
pub fn at(offset: Duration) -> MonotonicTime {
  MonotonicTime.distant_past() + 100_000_000h + offset
}

pub fn turn(start: Duration, duration: Duration = 0s) -> Turn {
  Turn { start: at(start), duration }
}

// A peer that took a turn at 0s.
pub fn started(id: u64, settings: Settings = minute, duration: Duration = 0s) -> Peer {
  var peer = Peer.new(id, settings, at(0s))
  peer.record_turn(turn(0s, duration))
  peer
}

// Reports a turn at the moment that it starts.
pub fn hear(edit peer: Peer, id: u64, start: Duration, duration: Duration = 0s) {
  peer.observe(id, turn(start, duration), at(start))
}

// The time from a peer's last turn to the next that it plans.
pub fn interval(peer: Peer) -> Duration {
  last = peer.last_turn else panic("the peer has taken a turn")
  peer.next_start() - last.start
}

// Peers that each took one of these turns, given by its start and duration, and heard all the
// others. Their ids count from 1.
pub fn heard_each_other(turns: [(Duration, Duration)], settings: Settings = minute) -> List<Peer> {
  var peers = List.filled_by(turns.size, i => Peer.new(u64(i + 1), settings, at(turns[i].0)))
  for i, (start, duration) in turns {
    peers[i].record_turn(turn(start, duration))
    for edit peer in peers { hear(edit peer, u64(i + 1), start, duration) }
  }

  peers
}
