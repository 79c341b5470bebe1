# turns
A Stet package that lets independent peers spread their repeating tasks evenly around a shared period, with no coordinator. Each peer reports the turns that it hears, and the package moves its next turn toward the middle of the gap between its nearest neighbors, or with [quick spreading](#quick-spreading), toward its place in the whole group. They end up with the same idle time after every turn, so longer tasks get more room.

It reads no clock and sends nothing. Each peer uses its own monotonic clock, and the clocks needn't agree.

## Use it
Add it with `stet add PATH-TO-THIS-FOLDER local/turns`.

```stet
import local/turns { Peer, Settings, Turn }

fn main() {
  start = Clock.monotonic()
  settings = Settings { period: 60s, shortest: 50s, longest: 70s, tie_window: 20ms }
  var peer = Peer.new(7, settings, first_start: start)

  // We ran our task for 2s, and then heard peer 9 start one that takes as long.
  peer.record_turn(Turn { start, duration: 2s })
  peer.observe(9, Turn { start: start + 22s, duration: 2s }, now: start + 22s)

  Console.print("{peer.next_start() - start} {peer.status().name}")  // 54s settling
}
```

In your own loop, wait for `next_start()` or for news of another peer, whichever comes first. If it's time, run your task, announce it and call `record_turn`, and only then `put_off` if the task gave you a [retry time](#putting-off-a-turn). If it's news, call `observe`. Then ask for `next_start()` again, since it may have changed.

A report can move the next start into the past, unless the peer is tied and its range still has room. `forget`, `put_off` and `record_turn` aren't given the present time, so they can do that even then, and tied peers may then go at the same instant.

| Call | What it does |
|-|-|
| `Peer.new(id, settings, first_start)` | Makes a peer. Its id is a u64 that no other peer has. |
| `next_start()` | Says when to take the next turn. If that has passed, take it now. |
| `record_turn(turn)` | Records a turn of your own, and removes neighbors that have been silent too long. |
| `observe(id, turn, now)` | Reports another peer's turn. Reports may be late, repeated or out of order. The first of each turn should come within a period and a half of its start. |
| `put_off(until)` | [Puts off the next turn](#putting-off-a-turn) until that time, as far as your range allows. |
| `status()` | Returns `:settling`, `:settled`, or `:overfull` if the tasks add up to more than the period. |
| `shift()` | Says how far your last turn is from your place in the whole group, which is negative if that's earlier, or none if you have no place. It works whether or not you're quick. |
| `forget(id)` | Removes a neighbor that you know has left. |
| `neighbor_ids()`, `last_present(id)`, `tied_ids()` | Say who's there, when they last were, and who you have a tie to break with. |

| Setting | Default | Meaning |
|-|-|-|
| `period` | | How often each peer takes a turn. It's the same for all of them. |
| `shortest`, `longest` | | This peer's permitted time from one start to the next. A plan can be right at either edge, so leave room for your timer to be late. A `longest` over a period and a half also keeps departed neighbors for longer. |
| `tie_window` | 0s | Starts this close together are a tie. If you time turns by when messages arrive, set it a little above their delay, or tied peers won't notice. Keep it under a third of the time between starts in an even spacing. |
| `misses_allowed` | 1 | How many of a neighbor's turns in a row you can miss and still keep it. |
| `tolerance_percent` | 2 | How far a gap may be from even and count as settled, as a percentage of the period divided by the number of peers. |
| `is_quick` | false | Whether this peer goes by the whole group, and not just by its two nearest neighbors. |

Repeating a report doesn't keep a neighbor for longer, but two things can't be told from new reports. A repeat that comes after its neighbor was removed can bring it back. And if reports of one turn give different durations, the last to arrive wins, even if it's the older one.

Late news works, as long as each turn is first reported within a period and a half of its start. Peers can read each other's turns from a shared log when they take their own, and some may be prompt while others are late. Beyond that limit, a group may never spread.

Unless peers are quick, settling takes longer with the square of the group's size, and about one and a half to two times as long with late news, since a peer then moves less or waits. It does neither if turns are reported by the time they end, or within a quarter of a period of their starts. These are the periods that it took from one bunch, with a range of 45s to 75s:

| Peers | Prompt, all quick | Prompt, every other quick | Prompt | From a log, or a period late | A period and a half late |
|-|-|-|-|-|-|
| 5 | 5 | 6 | 8 | 15 | 17 |
| 10 | 6 | 12 | 31 | 49 | 58 |
| 20 | 6 | 32 | 124 | 180 | 223 |
| 40 | 7 | 125 | 497 | 694 | 876 |
| 100 | 8 | 770 | 3,100 | 4,300 | 5,400 |

With a `tie_window`, late peers can, rarely, keep landing within it of each other. Of 550,000 runs of 2 to 6 peers with late news, 22 never settled: 19 with a window of 1s, 3 with 30ms, and none with 0s.

`next_start` and `status` look at every neighbor, which took under 0.1s with a million. `shift`, and a quick peer's `next_start` and `record_turn`, also sort them, and took up to about 0.2s. Putting off the turn added under 0.05s.

[demo/main.stet](demo/main.stet) is a whole program to start from. It draws peers that tie, spread out, overfill the period and recover. Build it with `stet build demo/main.stet -o tmp/demo`, and run `tmp/demo`. [NOTES.md](NOTES.md) has the finer rules.

## Putting off a turn
If a server says to retry later, or your radio is busy, call `put_off(until)` once. The next start is then the later of that time and what the peer would have planned anyway, whatever it hears or forgets meanwhile. It works before the first turn too.

Another call replaces the time, so one that has passed cancels it. Recording a turn ends it, even if that turn was early, and the next is planned as usual. The status, the shift and the neighbors don't change. A turn that's put off may pass or overlap a neighbor's, and the group then spreads again.

So if you learn of a retry time during a task, **keep it, and call `put_off` after `record_turn`.** Wait for it yourself as well, in case it's beyond your range:

```stet
import local/turns { Peer, Settings, Turn }

// Takes three turns of 2s. During the first, the server says not to come back before `retry_after`.
fn take_turns(retry_after: Duration) -> List<Duration> {
  origin = Clock.monotonic()
  var peer = Peer.new(7, Settings { period: 60s, shortest: 45s, longest: 75s }, origin)
  var retry_at = origin, starts = List<Duration>()
  for round in 0..3 {
    // A real loop waits until this time, or for news, and then reads the clock.
    start = max(peer.next_start(), retry_at)

    // The task runs here, and only notes what the server said.
    starts.push(start - origin)
    if round == 0 { retry_at = origin + retry_after }

    peer.record_turn(Turn { start, duration: 2s })
    peer.put_off(retry_at)  // A time that has passed does nothing.
  }

  starts
}

fn main() {
  Console.print("{take_turns(70s)}")   // [0s, 70s, 130s]
  Console.print("{take_turns(100s)}")  // [0s, 100s, 160s]
}
```

Putting off has two limits:
- **The next start can be before your time.** After the first turn, it's never beyond `longest`, or a period and a half after your last turn, since the neighbors could otherwise take you to have left. With a range of 45s to 75s and a turn at 0s, putting off until 100s gives 75s. If you really mustn't go, wait as the loop above does. A late turn is accepted, but one miss may then be enough for a neighbor to remove you.
- **Tied peers still move differently,** even if they're given the same time. Each may go up to a microsecond later for every other peer in the tie, or that much earlier at the end of its range. Those that missed part of the tie may well go together, and so may those that all wait for a time beyond their range.

## Quick spreading
A peer's *place* is where its turn lands if the group's turns keep their order, and are shifted so that each is followed by the same idle time and the shifts add up to zero. A peer with `is_quick: true` moves toward its place. There's no place before the first turn, while the peer is tied or waiting, while any neighbor's news is late, or if the tasks don't fit. A quick peer then plans like any other.

**Choose it** for a group of about ten or more whose turns are reported promptly, above all if they may start together, as after a power cut. Take up to 100 quick peers with a period of 60s, a range of 45s to 75s, the other defaults and tasks that fill at most half the period, whose turns are reported as they start or end. No turns overlap from period 8 on, and all are settled from period 15. The same counts hold from the last arrival, or from when everyone has removed the last peer to leave. Once the group has settled, any of its peers may be put off, or reboot with their old ids. The counts then hold from the last turn that was put off, or from the first turn of the last peer to come back, unless it's disturbed again before it has settled. The one exception that we know of is a row of ties only microseconds apart (see NOTES.md).

Other groups still settle, so you can turn it on a few machines at a time. **It gains little:**
- In a group of five or fewer, which settles about as soon without it.
- With late news. The last two columns above are about the same if all are quick, and one peer whose reports are late leaves all the others without a place.
- Until many peers are quick. With one in ten, 40 peers still take over 400 periods.
- If the period is overfull, or the range is so narrow that it's what limits each move.

It gains less if peers start within a `tie_window` of each other, since tied peers move as usual. And if tasks of very different lengths still overlap eight periods after the last arrival or departure, and fifteen after the group was last spread out, a quick peer stops passing its neighbors until they don't. Otherwise some groups would never settle.

## What's proved
The proofs are about what a peer has been told. Reporting turns truly, and taking your own on time, is up to you. **Moving**, **Moving quickly** and **No collisions** don't cover a turn that's later because it was put off.

- **Range.** The next turn is always planned within the permitted range of the last, whatever was observed and however long it's put off. It never moves by more than half a period. It's after the end of your last task, if that was shorter than the period by over a microsecond (or one for each peer in a tie).
- **Misses.** One missed observation never removes a neighbor. That holds if its turns are no further apart than your `longest` or a period and a half, which is the most that any peer plans, and you hear of the other turns within that long of their starts. If all its tasks are reported to take longer than that, the length of a task is the limit instead.
- **Departures.** A neighbor is removed at your first turn after the silence limit in NOTES.md, which is usually four and a half periods. The limit never counts from later than the end of the neighbor's last turn. `forget` removes the neighbor that it's given, and restarts a quick peer's eight periods. It changes nothing else.
- **Repeats.** Repeating a current neighbor's report, with the same start and duration, changes neither when it was last present nor its latest turn, so it doesn't delay its removal. That holds whatever came between, other than that neighbor's removal or a different duration for that turn.
- **Noticing a tie.** A tie, exact or within `tie_window`, is noticed if it's reported before your next turn is recorded, and within the silence limit. The report may come before you record your own turn, as long as no more than one later turn of that neighbor's does too. A neighbor only counts as tied if it was reported to share one of your turns, or its place in the period is within the window of yours.
- **A late tie.** A new neighbor's tie is noticed if it's reported within a period and a half, however many turns you've taken since, unless its task outlasts yours and is reported by its end. You then plan for after the report, if your range allows. The only turns of your own that are kept are from the last two periods.
- **Breaking a tie.** Peers that agree on who was tied never plan the same interval, even with different ranges, durations and neighbors, and whichever are put off. The intervals may differ by just a microsecond. Each peer's range needs a microsecond for every peer in the tie, not counting moves of over half a period. If that much is left after its own task ends, two peers also move differently when they have to wait for either one's task.
- **Reports during a tie.** No report makes a tied peer overdue, if its range from then on has a microsecond for every peer in the tie. So peers that agree on a tie, and whose last turns started at the same instant, aren't sent together by anything that they hear.
- **Moving.** For a peer that isn't tied, and isn't a quick one with a place, `next_start` moves toward the middle of the gap between its nearest neighbors and never past it, and goes less than a quarter of the way to any neighbor's start. It only stays still if it's alone, at the middle or waiting, or its range or a very close neighbor is in the way. Only a late report can make it wait, and a repeat of a known turn never counts as one. The middle leaves equal idle time on each side, or shares the gap in proportion if the tasks don't fit. The proof includes which of a neighbor's turns the plan goes by, and its place in the period.
- **The shift.** It's none exactly when there's no place, as listed above. Otherwise it's less than a microsecond short of the exact shift, and never past it.
- **Moving quickly.** A quick peer with a place never moves away from it or past it. It only stays still if it's there, its range is in the way, or it has stopped passing its neighbors and is within 4 microseconds of a tie. It never stops passing them unless some turns overlap.
- **No collisions.** Take two quick peers with the same period and range, that each have a place and go by the same turns in the same order. If none of those overlap, and one peer's is the next after the other's, then the first one's planned turn ends by the time that the second's starts. That holds for each such pair around the period. Peers can still collide while they go by different turns, as they may after an arrival or a departure.
- **Putting off.** It never makes the next start earlier. The start is the later of the given time and the usual plan, but never beyond `longest` or a period and a half after your last turn. A tied peer's may be off by a microsecond for every other peer in the tie. Another call replaces the time, a recorded turn ends it, and no other call changes it. The status, the shift, the neighbors and the ties are those of a peer that got the same calls and was never put off. Once both have recorded a turn, they're exactly alike.
- **Overfull.** The status is `:overfull` exactly when the latest known durations add up to more than the period.
- **Settled.** Otherwise it's `:settled` exactly when you've listened for a period, you're neither tied nor at a neighbor's last known place, and every peer's latest known turn is followed by an equal share of the idle time, within the tolerance. Your last task and a neighbor's latest then overlap by no more than the tolerance. A tie that you haven't heard of yet can't count.
- **Refusals.** `Peer.new` accepts exactly the settings that NOTES.md allows. A turn or a report that's refused changes nothing, and no call on a peer panics.

## What's only tested
- That groups do spread evenly and settle, in simulations with arrivals, departures, ties, turns that are put off, lost reports, turns that are announced and recorded as they end, late news, mixed ranges, full periods, and clocks that disagree but run at the same rate, and with all, some or none of the peers quick.
- How soon quick groups spread, from boot and after peers arrive, leave, are put off or reboot, and when a quick peer stops passing its neighbors.
- That a quick peer with no place plans exactly the same start as one that isn't quick.
- How far a move goes: three quarters of the way to the middle if nothing is in the way, and no closer to a neighbor than three tie windows.
- When a peer with late news waits, that it stops waiting, and that it goes at most an eighth of the way to a neighbor.
- That a late tie with a known neighbor is broken, and that repeating a current neighbor's report changes no plan.
- That tied peers whose last turns started a little apart go at different instants. It's their intervals that are proved to differ (see NOTES.md).
- Where tied peers go, unless they're put off: in order of their ids if their ranges and tasks are alike, they hear together and no report would have made one overdue, and no more than halfway to their other neighbors if their tasks end, and they hear, within a period.
- That peers which missed different parts of a tie still move differently. That's very likely, unless they're put off until the same time.
- That the examples here print what they say.
- Which reason a refusal gives, and just where the clock's range ends.
