# turns
A Stet package that lets independent peers spread their repeating tasks evenly around a shared period, with no coordinator. Each peer reports the turns that it hears, and the package moves its next turn toward the middle of the gap between its nearest neighbors. They end up with the same idle time after every turn, so longer tasks get more room.

It reads no clock and sends nothing. Each peer uses its own monotonic clock, and the clocks needn't agree.

## Use it
Add it with `stet add PATH-TO-THIS-FOLDER local/turns`.

```stet
import local/turns { Peer, Settings, Turn }

fn main() {
  start = Clock.monotonic()
  settings = Settings { period: 60s, shortest: 50s, longest: 70s, tie_window: 20ms }
  var peer = Peer.new(7, settings, first_start: start)

  // We ran our task for 2s, and then heard peer 9 start one that takes as long.
  peer.record_turn(Turn { start, duration: 2s })
  peer.observe(9, Turn { start: start + 22s, duration: 2s }, now: start + 22s)

  Console.print("{peer.next_start() - start} {peer.status().name}")  // 54s settling
}
```

In your own loop, wait for `next_start()` or for news of another peer, whichever comes first. If it's time, run your task, announce it and call `record_turn`. If it's news, call `observe`. Then ask for `next_start()` again, since it may have changed.

| Call | What it does |
|-|-|
| `Peer.new(id, settings, first_start)` | Makes a peer. Its id is a u64 that no other peer has. |
| `next_start()` | Says when to take the next turn. If that has passed, take it now. |
| `record_turn(turn)` | Records a turn of your own, and removes neighbors that have been silent too long. |
| `observe(id, turn, now)` | Reports another peer's turn. Reports may be late, repeated or out of order. The first of each turn should come within a period and a half of its start. |
| `status()` | Returns `:settling`, `:settled`, or `:overfull` if the tasks add up to more than the period. |
| `forget(id)` | Removes a neighbor that you know has left. |
| `neighbor_ids()`, `last_present(id)`, `tied_ids()` | Say who's there, when they last were, and who you have a tie to break with. |

| Setting | Default | Meaning |
|-|-|-|
| `period` | | How often each peer takes a turn. It's the same for all of them. |
| `shortest`, `longest` | | This peer's permitted time from one start to the next. A plan can be right at either edge, so leave room for your timer to be late. A `longest` over a period and a half also keeps departed neighbors for longer. |
| `tie_window` | 0s | Starts this close together are a tie. If you time turns by when messages arrive, set it a little above their delay, or tied peers won't notice. Keep it under a third of the time between starts in an even spacing. |
| `misses_allowed` | 1 | How many of a neighbor's turns in a row you can miss and still keep it. |
| `tolerance_percent` | 2 | How far a gap may be from even and count as settled, as a percentage of the period divided by the number of peers. |

Late news works, as long as each turn is first reported within a period and a half of its start. Peers can read each other's turns from a shared log when they take their own, and some may be prompt while others are late. Beyond that limit, a group may never spread.

Settling takes longer with the square of the group's size, and about one and a half to two times as long with late news, since a peer then moves less or waits. It does neither if turns are reported by the time they end, or within a quarter of a period of their starts. These are the periods that it took from one bunch, with a range of 45s to 75s:

| Peers | Prompt | From a log, or a period late | A period and a half late |
|-|-|-|-|
| 5 | 8 | 15 | 17 |
| 10 | 31 | 49 | 58 |
| 20 | 124 | 180 | 223 |
| 40 | 497 | 694 | 876 |

With a `tie_window`, late peers can, rarely, keep landing within it of each other. Of 550,000 runs of 2 to 6 peers with late news, 22 never settled: 19 with a window of 1s, 3 with 30ms, and none with 0s.

`next_start` and `status` look at every neighbor, which took under 0.1s with a million.

[demo/main.stet](demo/main.stet) is a whole program to start from. It draws peers that tie, spread out, overfill the period and recover. Build it with `stet build demo/main.stet -o tmp/demo`, and run `tmp/demo`. [NOTES.md](NOTES.md) has the finer rules.

## What's proved
The proofs are about what a peer has been told. Reporting turns truly, and taking your own on time, is up to you.

- **Range.** The next turn is always planned within the permitted range of the last, whatever was observed. It never moves by more than half a period. It's after the end of your last task, if that was shorter than the period by over a microsecond (or one for each peer in a tie).
- **Misses.** One missed observation never removes a neighbor. That holds if its turns are no further apart than your `longest` or a period and a half, which is the most that any peer plans, and you hear of the other turns within that long of their starts. If its tasks are all reported to take longer still, its turns may be that far apart, and announced as they end.
- **Departures.** A neighbor is removed at your first turn after the silence limit, and repeating turns that ended before it left can't put that off. The limit is exactly the one in NOTES.md, usually four and a half periods, up to the 36,000 years that a Duration holds. `forget` removes the neighbor that it's given, and changes nothing else.
- **Noticing a tie.** A tie, exact or within `tie_window`, is noticed if it's reported before your next turn is recorded, and within the silence limit. The report may come before you record your own turn, as long as no more than one later turn of that neighbor's does too. A neighbor only counts as tied if it was reported to share one of your turns, or its place in the period is within the window of yours.
- **A late tie.** A new neighbor's tie is noticed if it's reported within a period and a half, however many turns you've taken since, unless its task outlasts yours and is reported by its end. You then plan for after the report, if your range allows. The only turns of your own that are kept are from the last two periods.
- **Breaking a tie.** Peers that agree on who was tied never plan the same interval, even with different ranges, durations and neighbors. Each needs a microsecond of range, within half a period of the period, for every peer in the tie. If each has that much after its own task has ended, then two of them also move differently when either task holds them up.
- **Moving.** For a peer that isn't tied, `next_start` moves toward the middle of the gap between its nearest neighbors and never past it, and goes less than a quarter of the way to any neighbor's start. It only stays still if it's alone, at the middle or waiting, or its range or a very close neighbor is in the way. Only a late report can make it wait, and a repeat of a known turn never counts as one. The middle leaves equal idle time on each side, or shares the gap in proportion if the tasks don't fit. The proof includes which of a neighbor's turns the plan goes by, and its place in the period.
- **Overfull.** The status is `:overfull` exactly when the latest known durations add up to more than the period.
- **Settled.** Otherwise it's `:settled` exactly when you've listened for a period, you're neither tied nor at a neighbor's last known place, and every peer's latest known turn is followed by an equal share of the idle time, within the tolerance. Your last task and a neighbor's latest then overlap by no more than the tolerance. A tie that you haven't heard of yet can't count.
- **Refusals.** `Peer.new` accepts exactly the settings that NOTES.md allows. A turn or a report that's refused changes nothing, and no call on a peer panics.

## What's only tested
- That groups do spread evenly and settle, in simulations with arrivals, departures, ties, lost reports, turns that are announced and recorded as they end, late news, mixed ranges, full periods, and clocks that disagree.
- How far a move goes: three quarters of the way to the middle if nothing is in the way, and no closer to a neighbor than three tie windows.
- When a peer with late news waits, that it stops waiting, and that it goes at most an eighth of the way to a neighbor.
- That a late tie with a known neighbor is broken, and that repeating a prompt report changes no plan.
- Where tied peers go: in order of their ids if their ranges and tasks are alike and they hear together, and no more than halfway to their other neighbors if their tasks end, and they hear, within a period.
- That peers which missed different parts of a tie still move differently. That's very likely, but not certain.
- Which reason a refusal gives, and just where the clock's range ends.
