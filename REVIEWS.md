# Reviews

## 2027-01-08, after "Put off one turn"
Unless it says otherwise, the period is 60s, the range is 45s to 75s, and the other settings are the defaults.

I tried the package from a separate caller, with a simulator of its own. These all held:
- README.md's example, the demo, and a million neighbors, tied or not, with a turn put off.
- Periods 8 and 15, in 18,000 groups of 2 to 100 quick peers, with ties, very unequal tasks, arrivals and departures.
- Settling, in 90,000 groups of 2 to 12 peers, with mixed ranges, full periods, tie windows, late timers, late news and turns that were put off.

I also compared a peer that got repeated reports with one that didn't, over 400,000 histories. That found one small bug.

### Bug: a repeated report changes the plan after a neighbor has left
**Input.** All tasks take 10s, and each turn is reported as it starts. Peer 1 records turns at 0s, 60s and so on to 300s, each when it's due. It hears peer 3 at 40s, 100s and so on to 280s. It hears peer 2 just once, at 20s. That same report, `Turn { start: 20s, duration: 10s }`, is given again at 30s.

**Right answer.** The same plan with the repeat as without it. NOTES.md says "Any other repeat leaves the plans as they'd be without it", and README.md said that "repeating a prompt report changes no plan".

**What it did,** after the turn at 300s:

| Peer 2's report | `neighbor_ids()` | `next_start()` | `status()` |
|-|-|-|-|
| Not repeated | 3 | 367.5s | `:settling` |
| Repeated at 30s | 2, 3 | 360s | `:settled` |
| Repeated at 300s, just after that turn removed peer 2 | 3, 2 | 360s | `:settling` |

The harm is small: here a departed peer keeps its room for one more turn.

### For the owner to decide
README.md or NOTES.md names each of the first five gaps. The likeliest to hurt comes first.

1. **A peer can be told to go before the time that it was put off until.** After a turn at 0s, `put_off(100s)` gives 75s. It gives 90s with a `longest` of 120s, though 100s is in that range, and 60s with a `longest` of 60s. The call gives no sign of it, so README.md's loop would go before the server's retry time. Any wait of over 90s meets this, and the program then has to keep the time itself, which the ticket wanted to end. This is the first open question in NOTES.md.
2. **One outage can cost a quick group over an hour of overlaps.** Take 100 quick peers that boot 50ms apart, the first 50 with tasks of 580ms and the rest with 10ms. They stop overlapping in period 0, and settle by period 7. At 20m, put them all off until 20m30s. They overlap for 73 more periods, and settle after 77. Forty such peers, with long tasks of 1.45s, overlap for 28. With equal tasks it's 1. Should being put off restart the eight periods in which a quick peer passes its neighbors?
3. **Keeping tied peers microseconds apart slows their spreading.** Forty peers that aren't quick, with tasks of 750ms, tie at 0s and are all put off until 75s. They overlap for 150 periods. With a `tie_window` of 1ms they tie again and overlap for 28, about as if they hadn't been put off. This bears on the second open question.
4. **After one missed report, tied peers that are put off often make the same move.** Peers 1, 2 and 3 tie at 0s. Peer 1 hears only 2, and peer 2 hears both. Put off until 70s, peers 1 and 2 both plan exactly 70s. That was so for 200 of 600 times a microsecond apart, though NOTES.md says "rarely".
5. **Quick peers can collide after a departure.** Six start 10s apart, three with tasks of 18s and then three with 200ms, and settle. The first two leave at 25m, and two of the remaining turns overlap in period 29. Something like it happened in 239 of 4,001 settled groups that lost some peers. The proof of no collisions only covers peers that go by the same turns.
6. **A large group may not report that it has settled on real clocks.** A hundred peers with tasks of 100ms and a `tie_window` of 20ms started evenly spaced. None was `:settled` after 300 periods if turns were timed by messages that took 15ms. Nor was any if they weren't quick and their clocks ran up to 50 parts in a million fast or slow. No turns overlapped, and forty peers settled in both cases. README.md doesn't say that `tolerance_percent` has to allow for these.
7. **A stale repeat undoes a corrected duration.** A peer with a task of 20s hears a turn of 2s, which is then corrected to 45s, and it's `:overfull`. If the first report arrives again, it's `:settling`. The last report to arrive wins, though README.md allows reports out of order.

## 2027-01-08, a second look
The code and the usual settings are as above. I used a new caller and simulator, which take each turn when it's due, or at once if that has passed, as README.md says to. These held:
- Periods 8 and 15 from boot, against 60 searches for the worst starts and tasks for 6 to 100 quick peers. The worst overlapped in period 5 and settled in period 9.
- Settling, and the range of the turns really taken, in 8,000 groups: with tie windows of up to a third of the spacing, periods of 1ms to a year, nearly full periods, or 10 to 20 peers with late news.
- No lasting overlaps in groups of up to 100 that lost a fifth of their reports, or of up to 40 with timers that only fire on whole seconds.

I also tried reboots, lopsided ranges and tasks whose lengths vary. There are three bugs. No group stayed stuck because of one.

### Bug 1: peers that know they're tied go at the same instant again
**Input.** All tasks take 2s. Peers 1, 2 and 3 record turns at 0s, and hear each other's at once. At 59s, each gets the first report of peer 4's turn at 1s. That's well within a period and a half.

**Right answer.** Peers 2 and 3 take their next turns at different times. SPEC.md says that tied peers "never make the same move", and so does rule 3 in NOTES.md. Their `tied_ids()` agree, nothing was missed or put off, and 16s of their range is left.

**What it did.** The report moves both plans into the past. README.md says "If that has passed, take it now", so both go at exactly 59s. Hearing peer 2 go first doesn't change peer 3's plan.

| Peer | `next_start()` before the report | After it, at 59s | Turn taken |
|-|-|-|-|
| 2 | 59.965201s | 52.940086s | 59s |
| 3 | 70.53494s | 57.748295s | 59s |

- With tasks of 1s, peers 1 to 20 tied and peer 21 as the late one, nine peers (10 to 18) go at exactly 59s.
- It also happens with no late news. Peers 1 to 4 tie at 0s with tasks of 1s, peer 5 starts one of 54s at 1s, and every turn is reported as it ends. The tasks fit. Peers 2 and 3 both go at exactly 55s.

In each case they came apart at the turn after that.

### Bug 2: a quick group misses periods 8 and 15 after a short power cut
**Input.** A hundred quick peers, 0 to 99, boot with peer N's first turn at N times 50ms. Peers 0 to 49 have tasks of 580ms, and the rest 10ms. Each turn is reported as it starts, and they settle. Peers 0 to 49 lose power at 20m. Each comes back by `Peer.new` with its old id, takes its first turn at 21m plus N times 50ms, and listens from then on.

**Right answer.** No overlaps from 8 periods after the last of them arrives, and all `:settled` from 15. README.md recommends quick spreading "after a power cut", and says that "the same counts hold from the last arrival". Nothing is put off, and the peers don't start in a row of ties. Its limit on tangled groups only begins "eight periods after the last arrival or departure".

**What it did,** in periods from when they came back:

| They come back | Last overlap | Last seen unsettled |
|-|-|-|
| At 21m, with their old ids | 12.1 | 16.1 |
| At 21m, with new ids | 1.1 | 9.8 |
| At 27m, with their old ids | 1.2 | 7.1 |

Of 2,000 random groups of 6 to 40 in which some peers rebooted, 107 missed one of the counts. The worst overlapped for nearly 15 periods. If a reboot isn't meant to count as an arrival, README.md should say so. Gap 2 above is alike, but needs turns that are put off.

### Bug 3: a new peer at a late neighbor's place doesn't wait
**Input.** Tasks take 2s. Peer 1 records its first turn at 60s. At 62s, it gets the first report of peer 2's turn at 0s.

**Right answer.** 120s. It isn't tied, and NOTES.md says that a peer which "has reached or passed a late neighbor's last known place since that turn waits, by planning exactly a period".

**What it did.** `next_start()` is 112.500001s. If peer 1 has also recorded a turn at 5s, it's 120s. I saw no harm from this, so the sentence may be what's wrong.

### More for the owner to decide
1. **A retry time that's learned during the task is lost.** A server says to retry later while the sync is running, and README.md's loop calls `record_turn` after the task. `put_off(70s)` and then recording that turn at 0s gives 60s, with no sign. The ticket asks for this, but README.md could say to call `put_off` after `record_turn`.
2. **Tasks whose lengths vary a little keep a group from `:settled`.** Forty peers started evenly spaced, with tasks of 750ms give or take 5%. None was `:settled` at any turn in periods 100 to 199, quick or not, though no turns overlapped. Ten such peers with tasks of 3s were at under 5% of their turns.
3. **Reading a log again can cost a quick peer its place.** It records a turn at 0s, and hears peer 2's at 1s and peer 3's at 2s, all of 2s. It plans 45.75s. If peer 3's turn is given again at 30s with a start that's 1us later, as converting between clocks could make it, the shift is none and it plans 52.750001s. After `forget(3)`, an exact repeat does the same and brings peer 3 back, which NOTES.md names.
4. **Peers that can only move earlier may not settle if turns are timed by their messages.** Of 2,000 groups of 2 to 10 with narrow or lopsided ranges and a `tie_window` of 20ms, 40 weren't all `:settled` after 2,400 periods. All 40 had a `longest` of 60s and a delay of 5ms or 15ms. Their turns had stopped overlapping.
5. **README.md's loop costs the square of the group's size,** since it asks for `next_start()` after every report. One period took one peer 0.4s with 10,000 neighbors and 4s with 30,000, and twice that if it was quick. README.md's times for a million neighbors are for a single call.
