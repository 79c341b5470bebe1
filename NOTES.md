# Notes

## Open questions
- **What if tied peers don't hear the same thing?** SPEC.md says that they never make the same move. A peer can only break a tie that it knows of, so we promise this for peers that heard the same set of tied turns. Radios that are deaf while they send have to learn of a tie some other way.
- **What if keeping the range conflicts with spreading out?** The range wins, even over breaking a tie. That only matters when more peers tie than the range has microseconds.
- **Does everyone hear everyone?** We assume so, apart from missed observations. Peers that each hear a different part of a network still move apart, but may never report that they've settled.

## Rules that must always hold
1. The time from my last turn to my next is never outside my permitted range, whatever I hear.
2. One missed observation never removes a neighbor.
3. Peers that took a turn at the same instant never make the same move.
4. Unless I'm tied, my turn moves toward the middle of the gap between my nearest neighbors, and never past it.
5. A neighbor that has left doesn't keep its room forever.
6. I'm told that the period is overfull exactly when the tasks can't fit in it, and that the spacing has settled only when it's even.
