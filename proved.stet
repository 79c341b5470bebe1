// Rules that involve several peers or several calls. This file is only here for its proofs.

import ./turns { Peer }

// Nothing else has to agree: not their ranges, their durations or their other neighbors.
pub proof fn tied_peers_move_differently(a: Peer, b: Peer) {
  require a.id != b.id and a.tied_ids() == b.tied_ids()
  require a.settings.can_separate(a.tied_ids().size) and b.settings.can_separate(b.tied_ids().size)

  claim if a.last_turn is some(a_last) and b.last_turn is some(b_last) {
    a.next_start() - a_last.start != b.next_start() - b_last.start
  }
}
