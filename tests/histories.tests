// Compares a peer with a model that keeps a plain list of reports. Times are whole seconds on a
// coarse grid, so that ties, even spacings and the edges of a round come up often.

import turns { Peer, Settings, Status }
import ./helpers { at, interval, minute, turn }
import ./inputs { Tens }
import ./model { model_interval, model_quick_interval, model_shift }

data Heard { id: u64, start: Int, length: Int }

type Model {
  own: Heard? = none,
  reports: List<Heard> = [],
  present: Map<u64, Int> = Map(),
  lengths: Map<(u64, Int), Int> = Map(),  // The last that was reported for each id and start.
  listening_since: Int = 0,
  own_turns: List<Heard> = [],
  tie_heard: Map<u64, Int> = Map(),
  late: Map<u64, Bool> = Map(),
  waits_until: Int = -1000,
  hurries_until: Int? = none,
  not_before: Int = -1000,
  window: Int,
}

fn Model.hear(edit self, heard: Heard, now: Int) {
  there = min(heard.start + heard.length, now)
  if now - there > 270 { return }

  if not @present.has(heard.id) { @hurries_until = none }
  if @lengths.get((heard.id, heard.start)) != heard.length {
    @present[heard.id] = max(@present.get(heard.id) else there, there)
  }

  @lengths[(heard.id, heard.start)] = heard.length
  if @reports.all(other => other.id != heard.id or other.start < heard.start) {
    @late[heard.id] = now > heard.start + max(heard.length, 15)
  }

  @reports.retain(other => other.id != heard.id or other.start != heard.start)
  @reports.push(heard)

  known = @tie_heard.get(heard.id) else -1000
  for own in copy @own_turns {
    if own.start <= known or (own.start - heard.start).abs() > @window { continue }
    end = heard.start + heard.length
    was_running = now <= end and own.start + own.length < end
    @count_tie(heard.id, if was_running { own.start } else { max(now, own.start) })
  }

  @wait_if_overtaken()
}

// Compares each late neighbor's latest turn with our nearest, and with where we've got to since.
fn Model.wait_if_overtaken(edit self) {
  last = @own else return
  for heard in @reports.filter(heard => @late[heard.id] and @turns_after(heard) == 0) {
    own = @own_turns.min_by(own => (own.start - heard.start).abs()) else panic("we have a turn")
    reached = last.start - 60 * @own_turns.count(other => other.start > own.start)
    if min(own.start, reached) - @window <= heard.start <= max(own.start, reached) + @window {
      @waits_until = last.start + 150
    }
  }
}

fn Model.count_tie(edit self, id: u64, time: Int) {
  @tie_heard[id] = max(@tie_heard.get(id) else time, time)
}

fn Model.forget(edit self, id: u64) {
  if @present.has(id) { @hurries_until = none }
  @present.retain((other, _) => other != id)
  @lengths.retain((key, _) => key.0 != id)
  @reports.retain(heard => heard.id != id)
  @tie_heard.retain((other, _) => other != id)
}

fn Model.take_turn(edit self, own: Heard) {
  was_spread_out = @is_spread_out()
  silent = @present.keys().filter(id => own.start - @present[id] > 270)
  for id in silent { @forget(id) }
  if @own is none or not silent.is_empty() { @listening_since = own.start }
  if @hurries_until is none {
    @hurries_until = own.start + 480
  } else if was_spread_out {
    @hurries_until = own.start + 900
  }

  @reports = @reports.filter(heard => @turns_after(heard) < 2)
  for heard in copy @reports {
    was_cut_short = @own is some(last) and (@tie_heard.get(heard.id) else -1000) > last.start + 45
    if was_cut_short or (heard.start - own.start).abs() <= @window {
      @count_tie(heard.id, own.start)
    }
  }

  @own = own
  @not_before = -1000
  @own_turns = (@own_turns + [own]).filter(other => other.start >= own.start - 120)
  @wait_if_overtaken()
}

// Whether each turn in the round is followed by a quarter of the spacing, and over three windows.
fn Model.is_spread_out(self) -> Bool {
  own = @own else return false
  turns = @slots(own) + [Heard { ..own, start: 0 }]
  turns.all(a => turns.all(b => {
    idle = (if a.id == b.id { 60 } else { (b.start - a.start).floor_mod(60) }) - a.length
    4 * idle * turns.size >= 60 and idle > 3 * @window
  }))
}

fn Model.turns_after(self, heard: Heard) -> Int {
  @reports.count(other => other.id == heard.id and other.start > heard.start)
}

// Each neighbor's turn that the plan goes by, with its start counted from ours within a period.
fn Model.slots(self, own: Heard) -> List<Heard> {
  @present.keys().sorted().filter_map(id => {
    in_round = @reports.filter(heard => heard.id == id and heard.start < own.start + 60)
    nearest = try in_round.min_by(heard => ((heard.start - own.start).abs(), -heard.start))
    Heard { ..nearest, start: (nearest.start - own.start).floor_mod(60) }
  })
}

fn Model.tied(self, own: Heard) -> List<u64> {
  @present.keys().sorted().filter(id => {
    (@tie_heard.get(id) else -1000) >= own.start or (@is_at_our_phase(id, own) and not @late[id])
  })
}

fn Model.is_at_our_phase(self, id: u64, own: Heard) -> Bool {
  @slots(own).any(slot => slot.id == id and min(slot.start, 60 - slot.start) <= @window)
}

// The seconds from our last turn to our next, given what they'd be if it weren't put off.
fn Model.put_off(self, own: Heard, usual: F64) -> F64 {
  max(usual, F64(min(@not_before - own.start, 75)))
}

fn Model.status(self, tolerance_percent: Int) -> Status {
  var latest = @reports.filter(heard => @turns_after(heard) == 0)
  if @own is some(own) { latest.push(own) }
  spare = 60 - latest.sum(heard => heard.length)
  if spare < 0 { return :overfull }

  own = @own else return :settling
  if own.start < @listening_since + 60 or not @tied(own).is_empty() { return :settling }
  if @present.keys().any(id => @is_at_our_phase(id, own)) { return :settling }

  var ring = latest.map(heard => (heard.start.floor_mod(60), heard.length)).sorted()
  ring.push((ring[0].0 + 60, 0))
  for i in 0..latest.size {
    idle = ring[i + 1].0 - ring[i].0 - ring[i].1
    if 100 * (idle * latest.size - spare).abs() > 60 * tolerance_percent { return :settling }
  }

  :settled
}

type Id = u64 where 1 <= it <= 3
type Length = Int where 0 <= it <= 2
type Percent = Int where 1 <= it <= 100

// A turn started so many tens of seconds ago, and takes so many. One is put off for so many.
type Call = record(Tens, Length) | observe(Id, Tens, Length) | forget(Id) | put_off(Tens)

test "ties, plans and the status agree with a plain model after any history" (
  steps: List<(Tens, Call)>,
  tolerance_percent: Percent,
  has_window: Bool,
  is_quick: Bool,
) {
  window = if has_window { 10 } else { 0 }
  settings = Settings { ..minute, tie_window: window * 1s, tolerance_percent, is_quick }
  var peer = Peer.new(0, settings, at(0s))
  var model = Model { window }, now = 0
  for (wait, call) in steps {
    now += 10 * wait
    match call {
      :record(ago, length) => {
        own = Heard { id: 0, start: now - 10 * ago, length: 10 * length }
        taken = turn(own.start * 1s, own.length * 1s)
        if model.own is some(last) and own.start <= last.start {
          expect peer.record_turn(taken) fails :out_of_order
        } else {
          peer.record_turn(taken)
          model.take_turn(own)
        }
      }
      :observe(id, ago, length) => {
        heard = Heard { id, start: now - 10 * ago, length: 10 * length }
        peer.observe(id, turn(heard.start * 1s, heard.length * 1s), at(now * 1s))
        model.hear(heard, now)
      }
      :forget(id) => {
        peer.forget(id)
        model.forget(id)
      }
      :put_off(ahead) => {
        model.not_before = now + 10 * ahead
        peer.put_off(at(model.not_before * 1s))
      }
    }

    expect peer.status() == model.status(tolerance_percent)

    own = model.own else {
      expect peer.next_start() == at(max(0, model.not_before) * 1s)
      continue
    }

    slots = model.slots(own)
    tied = model.tied(own)
    expect peer.tied_ids()[0] == 0 and peer.tied_ids()[1..] == tied

    others = slots.map(slot => (slot.start, slot.length))
    has_late_news = model.present.keys().any(id => model.late[id])
    may_have_place = tied.is_empty() and own.start >= model.waits_until and not has_late_news
    to_place = if may_have_place { model_shift(others, own.length) } else { none }
    if to_place is some(shift) {
      expect peer.shift() is some(found) and (found.float_seconds() - shift).abs() < 0.000_001
    } else {
      expect peer.shift() is none
    }

    // The model of a move has no window to stay clear of.
    is_hurrying = not (model.hurries_until is some(end) and own.start >= end)
    if is_quick and to_place is not none and (is_hurrying or not has_window) {
      planned = model.put_off(own, model_quick_interval(others, own.length, is_hurrying))
      expect (interval(peer).float_seconds() - planned).abs() < 0.000_003
    } else if tied.is_empty() and own.start < model.waits_until {
      expect interval(peer).float_seconds() == model.put_off(own, 60.0)
    } else if tied.is_empty() and not has_window {
      planned = model.put_off(own, model_interval(others, own.length, has_late_news))
      expect (interval(peer).float_seconds() - planned).abs() < 0.000_003
    }
  }
}

fn Call.make(self, edit peer: Peer, now: Duration) {
  match self {
    :record(ago, length) => peer.record_turn(turn(now - ago * 10s, length * 10s)) catch _ {}
    :observe(id, ago, length) => peer.observe(id, turn(now - ago * 10s, length * 10s), at(now))
    :forget(id) => peer.forget(id)
    :put_off(ahead) => peer.put_off(at(now + ahead * 10s))
  }
}

test "a peer answers like one that's never put off, apart from a later start for that one turn" (
  steps: List<(Tens, Call)>,
  has_window: Bool,
  is_quick: Bool,
) {
  settings = Settings { ..minute, tie_window: if has_window { 10s } else { 0s }, is_quick }
  var peer = Peer.new(0, settings, at(0s)), plain = Peer.new(0, settings, at(0s))
  var now = 0s, is_put_off = false
  for (wait, call) in steps {
    now += wait * 10s
    last = peer.last_turn
    call.make(edit peer, now)
    if call is :put_off(_) { is_put_off = true } else { call.make(edit plain, now) }
    if peer.last_turn != last { is_put_off = false }

    expect peer.next_start() >= plain.next_start()
    expect is_put_off or peer.next_start() == plain.next_start()
    expect peer.status() == plain.status() and peer.shift() == plain.shift()
    expect peer.neighbor_ids() == plain.neighbor_ids() and peer.tied_ids() == plain.tied_ids()
  }
}
