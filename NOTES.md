# Notes

## Rules that must always hold
Each has a section with the same number and name in [proved.stet](proved.stet).

1. **Range.** My next turn is never planned outside my permitted range of the last, whatever I hear, and however long it's put off.
2. **Misses.** One missed observation never removes a neighbor, even if the other reports are up to a period and a half late.
3. **Ties.** Peers that took a turn at the same instant never make the same move once they know it, and no report sends them at the same instant if their range has room. If they learn it up to a period and a half late, they don't go on making the same move.
4. **Moving.** If I'm quick and have a place, my turn never moves away from it or past it. Otherwise, unless I'm tied or waiting for late news, my turn moves toward the middle of the gap between my nearest neighbors, and never past it. Neither applies to a turn that's later because it was put off.
5. **Departures.** A neighbor that has left doesn't keep its room forever, and a repeated report never delays its removal.
6. **Status.** I'm told that the period is overfull exactly when the tasks can't fit in it, and that the spacing has settled only when it's even and I'm not tied.
7. **No collisions.** Hurrying never causes a collision among peers that agree. If all are quick, have the same range, have a place, and go by the same turns, none of which overlap around the period, then their planned turns keep that order and don't overlap either, apart from 2 microseconds of rounding. That leaves out a turn that's later because it was put off.
8. **Putting off.** Putting off a turn never makes it earlier, and affects that turn only. Once a turn is recorded, I answer just like a peer that took the same turns and was never put off.

## Other rules
- A peer's place is found from its last turn and each neighbor's turn that its plan goes by. They keep their order around the period, with the shorter first of two at the same point. They're shifted so that each is followed by the same idle time, and the shifts add up to zero.
- There's no place before the first turn, while tied or waiting, while any neighbor's news is late, or if those turns' tasks don't fit in the period. A quick peer with no place plans as if it weren't quick.
- A quick peer's move covers three quarters of the way to its place. That replaces the rules below about the middle of the gap and approaching a neighbor. The range, the limit of half a period and waiting for its own task still apply.
- A group is tangled if some of those turns overlap, and two tasks differ by at least the idle time that each should get. A quick peer takes no notice of that for eight periods, from its first turn and again from its first after it adds or removes a neighbor. At any other turn that ends a round in which the group was spread out, it starts fifteen periods instead. After that, while the group is tangled, it goes less than a quarter of the way to any neighbor's start. Within three tie windows of that neighbor it moves a microsecond a turn, and it stops 4 microseconds short of a tie.
- A group is spread out if each turn that the plan goes by, and our own, is followed by idle time of at least a quarter of the period divided by the number of peers, and of more than three tie windows. So a group that's over three quarters full never is, and may be slow to recover from an outage or a reboot.
- A move covers three quarters of the way to the middle, unless the range or a neighbor is in the way. It goes less than a quarter of the way to any neighbor's start, however wide the range, or an eighth while any neighbor's news is late.
- A neighbor's news is late if the first report of its latest turn came after that turn ended, and over a quarter of a period after it started.
- A peer waits, by planning exactly a period, if its own moves have taken it to or past a late neighbor's latest turn, unless it's tied. The moves count from the nearest to that turn of the turns that it remembers, and coming within the tie window is enough. So a peer whose first turn is exactly a period after that neighbor's doesn't wait. Waiting lasts until two and a half periods after the last turn at which that was so.
- A move stops a microsecond after the end of our own task. A task that fills the period, to within a microsecond, may be due again before it has ended.
- A peer that isn't tied moves no closer to a neighbor's start than three tie windows and a microsecond.
- If a task and the one before it don't fit in the gap, they share it in proportion to their durations.
- A turn that's put off is planned for the later of the given time and the usual plan. If that makes it later, it replaces the rules about the middle of the gap, a quick peer's place, approaching a neighbor and waiting for late news. It goes no further than `longest` or a period and a half after the last turn, whichever is less. A first turn has no such limit.
- A tied peer whose turn is put off past its usual plan goes at the first microsecond, from the given time on, that none of the others can choose. If its range ends before that, it takes the last such microsecond. Either is less than a microsecond away for each peer in the tie.
- A task is expected to take as long as it did last time. A second report of a turn corrects its duration.
- A plan goes by each neighbor's turn that's nearest to our own last one, or the later of two that are equally near. A turn that starts a period or more after ours counts from our next.
- Of a neighbor's turns that were reported before our own was recorded, only the latest two count. That's enough if ours is recorded less than a period after it started.
- A neighbor whose turn was missed is taken to be at the same phase, or point in the period, for ties too. If its news is late, being at that phase isn't a tie, but the status isn't `:settled`.
- Tied peers divide the time around them in order of their ids, lowest first, going up to halfway to their other neighbors. Each divides its own range, so if their ranges differ, the order may too.
- A tied peer leaves out the part of its range in which its own task is still running, or it hadn't yet heard of the tie, unless too little would be left. If that fills the period, it takes no account of its other neighbors.
- If a report changes what a tied peer's plan goes by, and the plan would then be in the past, the peer goes just after that report instead. Tied peers do that in order of their ids, each with as many microseconds as there are peers in the tie, or else take the last microseconds of their range.
- A report is compared with our turns from the two periods up to our last. A tie with any of them counts in `tied_ids` until we start a turn after hearing of it. That move answers for every earlier tie with the same neighbor, even those that are still to be reported.
- A tie that we hear of when our next turn could already have started counts for one more move.
- If a tied task that fits in the period outlasts ours, and is reported by its end, the tie only counts for the move right after that turn.
- The silence limit is `misses_allowed + 2` times the greatest of `longest`, a period and a half, and the neighbor's latest duration. That's usually four and a half periods. It counts from the end of the last turn that was heard, or from its first report with that duration if that's earlier. A report is ignored if it's already past the limit for an instant task.
- The status goes by each neighbor's latest turn, even while the plan goes by an earlier one. Of turns that start together, the shorter counts as going first.
- The status isn't `:settled` until a period after the first turn, or after a silent neighbor is removed. Then a peer that's alone is settled.
- A period that's exactly full isn't overfull, so settled turns may overlap by up to the tolerance.
- A group may never settle if an even spacing would put two starts within three tie windows of each other.
- Only a turn of our own removes silent neighbors, so a peer that just listens keeps them all.
- A turn of our own that was early or late is accepted, and the next is planned from it.
- A report with our own id is ignored as an echo.
- These are refused, and change nothing: a negative duration, a report of a turn that hasn't started, a turn of our own that doesn't start after the last, and one too near the end of the clock's range.
- Settings are refused unless `0s < shortest <= period <= longest`, `shortest < longest`, `period > 1us`, `tie_window` is at least 0s and less than half the period, `misses_allowed >= 1`, and `tolerance_percent` is from 1 to 100.

### Limits
- A tie has to be heard to be broken, so rule 3 is promised for peers whose `tied_ids` agree. Peers that miss each other may, rarely, make the same move: with a range of 45s to 75s, ids 233 and 56382 do if each hears only a third, higher id. Radios that are deaf while they send have to learn of a tie some other way.
- Tied peers whose last turns started apart, as they can with a tie window or a late tie, are promised different intervals, and not different instants. Those that one report would have sent at once go in order, unless it came in the last microseconds of their range. Otherwise two can meet, which is only likely if they're put off until one time or have just microseconds to divide.
- The range wins over spreading, and even over breaking a tie. Peers stay tied for a while if there are more of them than the range has microseconds, and for good if their tasks are equal and outlast any interval that they can plan. Nobody goes the long way round, so a peer that can only move later stays just before one that can only move earlier.
- Keeping a slow neighbor (rule 2) matters more than soon dropping one that has left (rule 5), and there's no setting for the group's slowest interval. With a `longest` that means "no limit", only `forget` removes a neighbor, and one that leaves after a task of an hour keeps the period overfull for three. Yet one miss can still remove a neighbor with a wider range than ours, if it's suddenly much slower than it planned.
- Everyone is taken to hear everyone, apart from missed observations. Peers that each hear a different part of a network still move apart, but may never report that they've settled.
- Spreading is only promised if each turn is first reported within a period and a half of its start. Late news can leave a group in a different order than prompt news would, so one that's at risk from one-sided ranges or a wide tie window may be stuck where it otherwise wouldn't.
- A tie that a peer hasn't heard of can't affect its status. Peers that all start together and hear nothing for over a period each look alone, and are `:settled` from their second turn until the first report comes.
- A tie window may, rarely, stop a late group from settling. Tied peers always plan different moves, but if their ranges differ or one hears later, they can land within the window again each time.
- A report whose first copy was lost counts as late if it's the newest that we have from that neighbor, since a peer can't tell the two apart. So does a turn that's repeated after its neighbor was forgotten or removed. Any other repeat leaves the plans as they'd be without it.
- With a tie window of seconds, tied peers whose ranges differ can keep landing within it even if their news is prompt, whether or not they're quick.
- Tied peers that a report would have sent at once go only microseconds apart, so their tasks still overlap on that turn. With a `tie_window` they tie again, and without one they spread from there, which took peers that aren't quick two or three periods longer than a new tie did.
- A turn is put off no further than the range, or a period and a half after the last, since one miss could otherwise remove its peer (rules 1 and 2). A program that mustn't go until later keeps that time itself.
- Peers that are put off until the same time go together, or only microseconds apart if they agree that they're tied (rule 3). Those that missed part of the tie may well go together. They spread from the turn after that.
- Tied peers that aren't quick and are all put off spread much more slowly without a tie window. Forty with tasks of 750ms overlapped for 150 periods, and for 28 with a window of 1ms.
- Peers that can only move earlier may not settle if turns are timed by their messages.
- A row of ties only microseconds apart may take quick peers longer than periods 8 and 15. A tied peer goes at most halfway to its other neighbors, so if the ties are fewer microseconds apart than each has peers, the inner ones tie again, and the row only comes apart from its ends. Twenty pairs a microsecond apart overlap until period 18, and fifty until period 48.
- A quick peer may stop passing its neighbors in a group that stays tangled, as given above. Otherwise some groups would never settle: one quick peer with a task of 29s would circle forever past seven others that aren't quick.
