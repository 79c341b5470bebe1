# Reviews

## 2027-01-08, after "Put off one turn"
Unless it says otherwise, the period is 60s, the range is 45s to 75s, and the other settings are the defaults.

I tried the package from a separate caller, with a simulator of its own. These all held:
- README.md's example, the demo, and a million neighbors, tied or not, with a turn put off.
- Periods 8 and 15, in 18,000 groups of 2 to 100 quick peers, with ties, very unequal tasks, arrivals and departures.
- Settling, in 90,000 groups of 2 to 12 peers, with mixed ranges, full periods, tie windows, late timers, late news and turns that were put off.

I also compared a peer that got repeated reports with one that didn't, over 400,000 histories. That found one small bug.

### Bug: a repeated report changes the plan after a neighbor has left
**Input.** All tasks take 10s, and each turn is reported as it starts. Peer 1 records turns at 0s, 60s and so on to 300s, each when it's due. It hears peer 3 at 40s, 100s and so on to 280s. It hears peer 2 just once, at 20s. That same report, `Turn { start: 20s, duration: 10s }`, is given again at 30s.

**Right answer.** The same plan with the repeat as without it. NOTES.md says "Any other repeat leaves the plans as they'd be without it", and README.md said that "repeating a prompt report changes no plan".

**What it did,** after the turn at 300s:

| Peer 2's report | `neighbor_ids()` | `next_start()` | `status()` |
|-|-|-|-|
| Not repeated | 3 | 367.5s | `:settling` |
| Repeated at 30s | 2, 3 | 360s | `:settled` |
| Repeated at 300s, just after that turn removed peer 2 | 3, 2 | 360s | `:settling` |

The harm is small: here a departed peer keeps its room for one more turn.

### For the owner to decide
README.md or NOTES.md names each of the first five gaps. The likeliest to hurt comes first.

1. **A peer can be told to go before the time that it was put off until.** After a turn at 0s, `put_off(100s)` gives 75s. It gives 90s with a `longest` of 120s, though 100s is in that range, and 60s with a `longest` of 60s. The call gives no sign of it, so README.md's loop would go before the server's retry time. Any wait of over 90s meets this, and the program then has to keep the time itself, which the ticket wanted to end. This is the first open question in NOTES.md.
2. **One outage can cost a quick group over an hour of overlaps.** Take 100 quick peers that boot 50ms apart, the first 50 with tasks of 580ms and the rest with 10ms. They stop overlapping in period 0, and settle by period 7. At 20m, put them all off until 20m30s. They overlap for 73 more periods, and settle after 77. Forty such peers, with long tasks of 1.45s, overlap for 28. With equal tasks it's 1. Should being put off restart the eight periods in which a quick peer passes its neighbors?
3. **Keeping tied peers microseconds apart slows their spreading.** Forty peers that aren't quick, with tasks of 750ms, tie at 0s and are all put off until 75s. They overlap for 150 periods. With a `tie_window` of 1ms they tie again and overlap for 28, about as if they hadn't been put off. This bears on the second open question.
4. **After one missed report, tied peers that are put off often make the same move.** Peers 1, 2 and 3 tie at 0s. Peer 1 hears only 2, and peer 2 hears both. Put off until 70s, peers 1 and 2 both plan exactly 70s. That was so for 200 of 600 times a microsecond apart, though NOTES.md says "rarely".
5. **Quick peers can collide after a departure.** Six start 10s apart, three with tasks of 18s and then three with 200ms, and settle. The first two leave at 25m, and two of the remaining turns overlap in period 29. Something like it happened in 239 of 4,001 settled groups that lost some peers. The proof of no collisions only covers peers that go by the same turns.
6. **A large group may not report that it has settled on real clocks.** A hundred peers with tasks of 100ms and a `tie_window` of 20ms started evenly spaced. None was `:settled` after 300 periods if turns were timed by messages that took 15ms. Nor was any if they weren't quick and their clocks ran up to 50 parts in a million fast or slow. No turns overlapped, and forty peers settled in both cases. README.md doesn't say that `tolerance_percent` has to allow for these.
7. **A stale repeat undoes a corrected duration.** A peer with a task of 20s hears a turn of 2s, which is then corrected to 45s, and it's `:overfull`. If the first report arrives again, it's `:settling`. The last report to arrive wins, though README.md allows reports out of order.
