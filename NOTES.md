# Notes

## Rules that must always hold
Each has a section with the same number and name in [proved.stet](proved.stet).

1. **Range.** My next turn is never planned outside my permitted range of the last, whatever I hear, and however long it's put off.
2. **Misses.** One missed observation never removes a neighbor, even if the other reports are up to a period and a half late.
3. **Ties.** Peers that took a turn at the same instant never make the same move once they know it, and no report sends them at the same instant if their range has room. If they learn it up to a period and a half late, they don't go on making the same move.
4. **Moving.** If I'm quick and have a place, my turn never moves away from it or past it. Otherwise, unless I'm tied or waiting for late news, my turn moves toward the middle of the gap between my nearest neighbors, and never past it. Neither applies to a turn that's later because it was put off.
5. **Departures.** A neighbor that has left doesn't keep its room forever, and a repeated report never delays its removal.
6. **Status.** I'm told that the period is overfull exactly when the tasks can't fit in it, and that the spacing has settled only when it's even and I'm not tied.
7. **No collisions.** Hurrying never causes a collision among peers that agree. If all are quick, have the same range, have a place, and go by the same turns, none of which overlap around the period, then their planned turns keep that order and don't overlap either, apart from 2 microseconds of rounding. That leaves out a turn that's later because it was put off.
8. **Putting off.** Putting off a turn never makes it earlier, and affects that turn only. Once a turn is recorded, I answer just like a peer that took the same turns and was never put off.

## Other rules
A turn's *phase* is where it is in the period.

### Turns and reports
- A task is expected to take as long as it did last time.
- A turn of our own that was early or late is accepted, and the next is planned from it.
- A report with our own id is ignored as an echo.
- A plan goes by each neighbor's turn that's nearest to our own last one, or the later of two that are equally near. A turn that starts a period or more after ours counts from our next.
- Of a neighbor's turns that were reported before our own was recorded, only the latest two count. That's enough if ours is recorded less than a period after it started.
- A neighbor whose turn was missed is taken to be at the same phase, for ties too. If its news is late, being at that phase isn't a tie, but the status isn't `:settled`.
- The silence limit is `misses_allowed + 2` times the greatest of `longest`, a period and a half, and the neighbor's latest duration. It counts from the end of the last turn that was heard, or from its first report with that duration if that's earlier. A report is ignored if it's already past the limit for an instant task.
- Only a turn of our own removes silent neighbors, so a peer that just listens keeps them all.
- These are refused: a negative duration, a report of a turn that hasn't started, a turn of our own that doesn't start after the last, and one too near the end of the clock's range.
- Settings are refused unless `0s < shortest <= period <= longest`, `shortest < longest`, `period > 1us`, `tie_window` is at least 0s and less than half the period, `misses_allowed >= 1`, and `tolerance_percent` is from 1 to 100.

### Moving
- A move covers three quarters of the way to the middle, unless the range or a neighbor is in the way. It goes less than a quarter of the way to any neighbor's start, however wide the range, or an eighth while any neighbor's news is late.
- A peer that isn't tied moves no closer to a neighbor's start than three tie windows and a microsecond.
- A move stops a microsecond after the end of our own task. A task that fills the period, to within a microsecond, may be due again before it has ended.
- If a task and the one before it don't fit in the gap, they share it in proportion to their durations.
- A neighbor's news is late if the first report of its latest turn came after that turn ended, and over a quarter of a period after it started.
- A peer waits, by planning exactly a period, if its own moves have taken it to or past a late neighbor's latest turn, unless it's tied. The moves count from the nearest to that turn of its own from the two periods up to its last, and coming within the tie window is enough. So a peer whose first turn is exactly a period after that neighbor's doesn't wait. Waiting lasts until two and a half periods after the last turn at which that was so.
- A turn that's later because it was put off isn't held back by a neighbor, or by waiting for late news. A first turn can be put off without limit.

### Quick peers
- A peer's place is found from its last turn and each neighbor's turn that its plan goes by. They keep their order around the period, with the shorter first of two at the same point. They're shifted so that each is followed by the same idle time, and the shifts add up to zero. `shift` works whether or not the peer is quick.
- There's no place before the first turn, while tied or waiting, while any neighbor's news is late, or if those turns' tasks don't fit in the period.
- A quick peer's move covers three quarters of the way to its place. That replaces the rules above about the middle of the gap and approaching a neighbor.
- A group is tangled if some of those turns overlap, and two tasks differ by at least the idle time that each should get. A quick peer takes no notice of that for eight periods, from its first turn and again from its first after it adds, removes or forgets a neighbor. At any other turn that ends a round in which the group was spread out, it starts fifteen periods instead. After that, while the group is tangled, it goes less than a quarter of the way to any neighbor's start. Within three tie windows of that neighbor it moves a microsecond a turn, and it stops 4 microseconds short of a tie. Otherwise some groups would never settle.
- A group is spread out if each turn that the plan goes by, and our own, is followed by idle time of at least a quarter of the period divided by the number of peers, and of more than three tie windows. So a group that's over three quarters full never is, and may be slow to recover from an outage or a reboot.
- Up to 100 quick peers stop overlapping by period 8, and are all settled from period 15. That's with a period of 60s, a range of 45s to 75s, the other defaults, tasks that fill at most half the period, and turns that are reported as they start or end. The same counts hold from the last arrival, or from when everyone has removed the last peer to leave. If peers of a settled group are put off, or reboot with their old ids, they hold from the last turn that was put off or the first turn of the last peer to come back, unless the group is disturbed again before it has settled.

### Ties
- A report is compared with our turns from the two periods up to our last. A tie with any of them counts in `tied_ids` until we start a turn after hearing of it. That move answers for every earlier tie with the same neighbor, even those that are still to be reported.
- A tie that we hear of when our next turn could already have started counts for one more move.
- If a tied task that fits in the period outlasts ours, and is reported by its end, the tie only counts for the move right after that turn.
- Tied peers divide the time around them in order of their ids, lowest first, going up to halfway to their other neighbors. Each divides its own range, so if their ranges differ, the order may too.
- A tied peer leaves out the part of its range in which its own task is still running, or it hadn't yet heard of the tie, unless too little would be left. If that fills the period, it takes no account of its other neighbors.
- If a report changes what a tied peer's plan goes by, and the plan would then be in the past, the peer goes just after that report instead. Tied peers do that in order of their ids, each with as many microseconds as there are peers in the tie, or else take the last microseconds of their range.
- A tied peer whose turn is put off past its usual plan goes at the first microsecond, from the given time on, that none of the others can choose. If its range ends before that, it takes the last such microsecond.

### The status
- The status goes by each neighbor's latest turn, even while the plan goes by an earlier one. Of turns that start together, the shorter counts as going first.
- The status isn't `:settled` until a period after the first turn, or after a silent neighbor is removed. Then a peer that's alone is settled.
- A period that's exactly full isn't overfull, so settled turns may overlap by up to the tolerance.

### Limits
- A tie has to be heard to be broken, so rule 3 is promised for peers whose `tied_ids` agree. Peers that miss each other may, rarely, make the same move: with a range of 45s to 75s, ids 233 and 56382 do if each hears only a third, higher id. Radios that are deaf while they send have to learn of a tie some other way.
- Tied peers whose last turns started apart, as they can with a tie window or a late tie, are promised different intervals, and not different instants. Those that one report would have sent at once go in order, unless it came in the last microseconds of their range. Otherwise two can meet, which is only likely if they're put off until one time or have just microseconds to divide.
- `forget`, `put_off` and `record_turn` aren't given the present time, so they can move even a tied peer's plan into the past. Tied peers may then go at the same instant.
- Tied peers that a report would have sent at once go only microseconds apart, so their tasks still overlap on that turn. With a `tie_window` they tie again, and without one they spread from there, which took peers that aren't quick two or three periods longer than a new tie did.
- Peers that are put off until the same time go together, or only microseconds apart if they agree that they're tied (rule 3). Those that missed part of the tie may well go together, and so may those that all wait for a time beyond their range. They spread from the turn after that.
- Tied peers that aren't quick and are all put off spread much more slowly without a tie window. Forty with tasks of 750ms overlapped for 150 periods, and for 28 with a window of 1ms.
- A tie that a peer hasn't heard of can't affect its status. Peers that all start together and hear nothing for over a period each look alone, and are `:settled` from their second turn until the first report comes.
- A row of ties only microseconds apart may take quick peers longer than periods 8 and 15. A tied peer goes at most halfway to its other neighbors, so if the ties are fewer microseconds apart than each has peers, the inner ones tie again, and the row only comes apart from its ends. Twenty pairs a microsecond apart overlap until period 18, and fifty until period 48.
- The range wins over spreading, and even over breaking a tie. Peers stay tied for a while if there are more of them than the range has microseconds, and for good if their tasks are equal and outlast any interval that they can plan. Nobody goes the long way round, so a peer that can only move later stays just before one that can only move earlier.
- Peers that can only move earlier may not settle if turns are timed by their messages.
- Keeping a slow neighbor (rule 2) matters more than soon dropping one that has left (rule 5), and there's no setting for the group's slowest interval. With a `longest` that means "no limit", only `forget` removes a neighbor, and one that leaves after a task of an hour keeps the period overfull for three. Yet one miss can still remove a neighbor with a wider range than ours, if it's suddenly much slower than it planned.
- Everyone is taken to hear everyone, apart from missed observations. Peers that each hear a different part of a network still move apart, but may never report that they've settled.
- A report whose first copy was lost counts as late if it's the newest that we have from that neighbor, since a peer can't tell the two apart. So does a turn that's repeated after its neighbor was forgotten or removed.
- Late news can leave a group in a different order than prompt news would, so one that's at risk from one-sided ranges or a wide tie window may be stuck where it otherwise wouldn't.
- A tie window may, rarely, stop a group from settling, if its news is late or the window is seconds wide. Tied peers always plan different moves, but if their ranges differ or one hears later, they can land within the window again each time.
- A group may never settle if an even spacing would put two starts within three tie windows of each other.
- Quick peers can still collide while they go by different turns, as they may after an arrival or a departure.
- Being quick gains little if the period is overfull, or the range is so narrow that it limits each move. It gains less if peers start within a tie window of each other.
