# turns
Peers that all sync or transmit once a minute tend to bunch together. This Stet package spreads their turns evenly around the period, with no coordinator. Each peer reports the turns that it hears, and the package moves its next turn toward the middle of the gap between its nearest neighbors. In the end the same idle time follows every turn, so longer tasks get more room.

The package reads no clock and sends nothing. Each peer uses its own monotonic clock, and the clocks needn't agree.

## Use it
Add it with `stet add PATH-TO-THIS-FOLDER local/turns`.

```stet
import local/turns { Peer, Settings, Turn }

fn main() {
  start = Clock.monotonic()
  settings = Settings { period: 60s, shortest: 50s, longest: 70s, tie_window: 20ms }
  var peer = Peer.new(7, settings, first_start: start)

  // We ran our task for 2s, and then heard peer 9 start one that takes as long.
  peer.record_turn(Turn { start, duration: 2s })
  peer.observe(9, Turn { start: start + 22s, duration: 2s }, now: start + 22s)

  Console.print("{peer.next_start() - start} {peer.status().name}")  // 54s settling
}
```

In your own loop, wait for `next_start()` or for news of another peer, whichever comes first. If it's time, run your task, announce it and call `record_turn`. If it's news, call `observe`. Then ask for `next_start()` again, since it may have changed.

| Call | What it does |
|-|-|
| `Peer.new(id, settings, first_start)` | Makes a peer. Its id is a u64 that no other peer has. |
| `next_start()` | Says when to take the next turn. If that has passed, take it now. |
| `record_turn(turn)` | Records a turn of your own, and removes neighbors that have been silent too long. |
| `observe(id, turn, now)` | Reports another peer's turn. Reports may be late, repeated or out of order. |
| `put_off(until)` | [Puts off the next turn](#putting-off-a-turn) until that time, as far as your range allows. |
| `status()` | Returns `:settling`, `:settled`, or `:overfull` if the tasks add up to more than the period. |
| `shift()` | Says how far your last turn is from your [place](#quick-spreading), which is negative if that's earlier, or none if you have no place. |
| `forget(id)` | Removes a neighbor that you know has left. |
| `neighbor_ids()`, `last_present(id)`, `tied_ids()` | Say who's there, when they last were, and who you have a tie to break with. |

| Setting | Default | Meaning |
|-|-|-|
| `period` | | Each peer takes a turn this often. It's the same for all of them. |
| `shortest`, `longest` | | These are this peer's permitted *range*, from one start to the next. A plan can be right at either edge, so leave room for your timer to be late. |
| `tie_window` | 0s | Starts this close together are a *tie*, which peers break by their ids. |
| `misses_allowed` | 1 | You can miss this many of a neighbor's turns in a row and still keep it. |
| `tolerance_percent` | 2 | A settled gap may be this far from even, as a percentage of the period divided by the number of peers. |
| `is_quick` | false | A [quick](#quick-spreading) peer goes by the whole group, and not just by its two nearest neighbors. |

[demo/main.stet](demo/main.stet) is a whole program to start from. It draws peers that tie, spread out, overfill the period and recover. Run it with `stet run demo/main.stet`.

## Putting off a turn
If a server says to retry later, call `put_off(until)`. The next start is then the later of that time and the usual plan. Another call replaces the time, and recording a turn ends it. So if you learn of a retry time during a task, **keep it, and call `put_off` after `record_turn`.**

**Wait for that time yourself as well,** since the next start is never beyond `longest`, or a period and a half after your last turn. A later turn is accepted, but one miss may then be enough for a neighbor to remove you.

```stet
import local/turns { Peer, Settings, Turn }

// Takes three turns of 2s. During the first, the server says not to come back before `retry_after`.
fn take_turns(retry_after: Duration) -> List<Duration> {
  origin = Clock.monotonic()
  var peer = Peer.new(7, Settings { period: 60s, shortest: 45s, longest: 75s }, origin)
  var retry_at = origin, starts = List<Duration>()
  for round in 0..3 {
    // A real loop waits until this time, or for news, and then reads the clock.
    start = max(peer.next_start(), retry_at)

    // The task runs here, and only notes what the server said.
    starts.push(start - origin)
    if round == 0 { retry_at = origin + retry_after }

    peer.record_turn(Turn { start, duration: 2s })
    peer.put_off(retry_at)  // A time that has passed does nothing.
  }

  starts
}

fn main() {
  Console.print("{take_turns(70s)}")   // [0s, 70s, 130s]
  Console.print("{take_turns(100s)}")  // [0s, 100s, 160s]
}
```

A turn that's put off may overlap a neighbor's, and the group then spreads again.

## Quick spreading
Settling usually takes longer with the square of the group's size. Set `is_quick: true` in a group of about ten or more, above all if they may start together, as after a power cut. A quick peer moves toward its *place*, which is where its turn lands if the whole group is spread evenly in the same order.

You can turn it on a few machines at a time, though it gains little until many are quick. It needs prompt reports, since one peer whose news is late leaves the others without a place. These are the periods that one bunch took to settle, with a period of 60s and a range of 45s to 75s:

| Peers | All quick | Every other quick | None quick | News a period late |
|-|-|-|-|-|
| 5 | 5 | 6 | 8 | 15 |
| 10 | 6 | 12 | 31 | 49 |
| 40 | 7 | 125 | 497 | 694 |
| 100 | 8 | 770 | 3,100 | 4,300 |

## Advice and limits
- **Report each turn within a period and a half of its start,** or the group may never spread. A report is prompt if it comes by the turn's end, or within a quarter of a period.
- **If you time turns by their messages,** set `tie_window` a little above the delay, and under a third of the time between evenly spaced starts.
- **`tolerance_percent` has to allow for tasks that vary, message delay and clock drift.** With 100 peers in 60s the default allows 12ms, so a delay of 15ms needs 3.
- **A quick group that loses many reports needs a higher `misses_allowed`.** That keeps a departed neighbor for more than the usual four and a half periods, as does a `longest` of over a period and a half.
- **A repeat has to give the very same start,** or it counts as another turn. If it gives a different duration, the last to arrive wins. One that comes after its neighbor was removed can bring it back.
- **Asking for `next_start` after every report costs the square of the group's size each period,** since each call looks at every neighbor. With thousands of peers, observe a batch of reports and then ask once.
- **Tied peers may go only microseconds apart,** and can tie again if they missed part of the tie or their turns didn't start at exactly the same instant.

[NOTES.md](NOTES.md) has the finer rules and the rarer limits.

## What's proved
The proofs are about what a peer has been told. Reporting turns truly, and taking your own on time, is up to you.

- **Range.** The next turn is always planned within the permitted range of the last, and never moves by more than half a period.
- **Misses.** One missed observation never removes a neighbor whose turns are at most a period and a half apart, if the others are reported within that long of their starts.
- **Noticing ties.** Once you've recorded a turn, a tie with it is noticed if it's reported within a period and a half, and before you record the next. A new neighbor's is noticed after further turns too, unless its task outlasts yours and is reported by its end.
- **Breaking ties.** Peers that agree on who was tied never plan the same interval. Each one's range needs a microsecond for every peer in the tie, not counting moves of over half a period. While that much is left, no report makes a tied peer overdue.
- **Moving.** Unless it's tied or put off, a peer moves toward the middle of its gap, or its place if it's quick and has one, and never past it. It only stays still if it's there, alone or waiting for late news, or its range or a very close neighbor is in the way. A shift is right to within a microsecond.
- **Departures.** A neighbor is removed at your first turn after the silence limit in NOTES.md. An exact repeat of a report doesn't delay that, unless the neighbor was removed or that turn's duration was corrected in between.
- **Status.** It's `:overfull` exactly when the latest known durations add up to more than the period. It's only `:settled` if you've listened for a period, you aren't tied, and the idle times are even to within the tolerance.
- **No collisions.** If quick peers have the same period and range, each have a place, aren't put off, and go by the same turns in the same order, none of which overlap, then their planned turns don't overlap either.
- **Putting off.** It never makes the next start earlier, changes no other answer, and leaves no trace once a turn is recorded. The start is as [described above](#putting-off-a-turn), give or take a microsecond for every other peer in a tie.
- **Refusals.** `Peer.new` accepts exactly the settings that NOTES.md allows. A turn or a report that's refused changes nothing, and no call on a peer panics.

## What's only tested
- Groups spread evenly and settle. The simulations have arrivals, departures, ties, turns that are put off, lost and late reports, mixed ranges, full periods, and any mix of quick peers. Their clocks disagree, but run at the same rate.
- Quick groups spread as soon as NOTES.md says, and a quick peer with no place plans like any other.
- A peer follows NOTES.md on how far it moves toward the middle, where it goes after a tie, when it waits for late news, and when it stops passing its neighbors.
- A late tie with a known neighbor is broken, and an exact repeat of a current neighbor's report changes no plan.
- Tied peers usually go at different instants even if they missed part of the tie, or started a little apart.
- Each refusal gives the right reason, and the examples here print what they say.
