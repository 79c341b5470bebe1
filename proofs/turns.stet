// Lemmas about a peer's plan, which `Peer.next_start` and proved.stet use.

part of turns

internal proof fn tied_plans_agree(a: Peer, b: Peer) {
  require a.plans_like(b) and a.tied_ids().size > 1

  claim a.next_start() == b.next_start()

  last = a.last_turn else return
  prove every id: u64 { a.tied_ids().has(id) == b.tied_ids().has(id) }
  prove a.tied_ids() == b.tied_ids() by {
    same_members_sorted(a.tied_ids(), b.tied_ids(), (x, y) => x < y)
  }

  prove a.tie_heard_after(last) == b.tie_heard_after(last)
  prove every slot in a.untied_slots() { b.untied_slots().has(slot) }
  prove every slot in b.untied_slots() { a.untied_slots().has(slot) }
  period = a.settings.period
  prove spacing.gap_around(a.untied_slots(), period) == spacing.gap_around(b.untied_slots(), period)
  prove a.tie_to_break(last) == b.tie_to_break(last)
}

proof fn putting_off_tied_peer(peer: Peer) {
  spec start = peer.planned_start(peer.put_off_until)
  claim if peer.tied_ids().size > 1 {
    start >= peer.usual_start()
      and if peer.is_put_off() { peer.is_put_off_start(start) } else { start == peer.usual_start() }
  }

  last = peer.last_turn else return
  until = peer.put_off_until else return
  found = peer.tie_to_break(last) else return
  tie.putting_off_keeps_or_delays(found, until - last.start, peer.settings)
}
