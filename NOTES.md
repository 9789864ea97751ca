# Notes

## Rules that must always hold
1. If either copy of a packet arrives before its release time, the packet comes out. That's so however the schedule moves and the ring changes. The one exception is a stray, which is a copy that comes over `max_early` sooner than the hold allows for. A merger that follows goes by its longest hold.
2. No packet comes out twice, out of order or ahead of its time.
3. Sequence wraparound never makes a fresh packet look like a duplicate. The one exception is a copy that's late by a cycle, less the hold and `max_early`, which no merger can tell from an early one.
4. The ring is barely larger than the difference in delay requires, even if a few measured copies were odd. A merger that follows also makes room for how far its schedule is later than its aim, and never holds more than its longest hold.
5. Two routes with no shared link are found whenever they exist. Otherwise they share only what every route has to use.
6. When a path stops protecting the feed, the studio is warned, even though the picture is still perfect. A healthy path raises no warning, and a mended one is trusted again.
7. A copy with another feed's id never comes out, never counts as protection and never changes a measurement.
8. Whenever a timing is given, each heard path's spread is within the limit on jitter, and none is refused as unsteady when they all are.
9. Apart from nudges and the jump after a second of losses, over any run of turns the schedule moves by at most the slew times their intervals, plus 1 ns. Only nudges move it in a merger that doesn't follow.
10. Memory doesn't grow with the match's length.
11. Every number that a 16-bit feed sends or reports is from 0 to 65,535, and each packet's is the next after the one before.
12. The room that an aim leaves for one path never makes strays of the other's usual copies.

## Other rules
- The feed is sent at a constant rate, so a packet's release time follows from its sequence number and the schedule alone.
- The packets that the meter measures don't come out. The feed starts with the first one that it hasn't seen, or if an odd copy was numbered further ahead, with the first that can't have come yet.
- The meter allows one odd copy at each end for every ten copies on the busier path, up to 16. A path that has brought no more than twice that many counts as unheard.
- The timing has no room for odd copies. One that's as slow on air may be late, and the other path has to cover for it.
- If packets aren't a whole number of nanoseconds apart, rounding alone can add 1 ns to a spread, and that counts against `max_jitter`.
- The meter leaves out a copy whose delay is over `max_difference` (a second, by default) from the average so far, and starts again if those are the majority.
- A copy that arrives after its release time, but before the poll for it, still comes out, and counts as in time for its path.
- `slack` and `difference` leave out a copy whose packet was due over `hold` plus `max_early` before the last one released. It's still counted as late. A merger that follows goes by its longest hold, and its reviews leave out the same copies.
- Neither a nudge nor a move of the schedule can bring back a packet whose turn has passed.
- A review compares averages in whole nanoseconds, so two that are less than one apart can tie. Blue then counts as the slower.
- A review goes by each path's misses as they stand after the turn that it follows.
- A review counts every copy, so one that a path brings twice counts twice. It has no `max_difference`.
- The 2 ns for rounding count as margin in the room for a path that's left out, but not toward `SettingsOverLimit`.
- A moving schedule keeps its fraction of a nanosecond if it turns around, and drops it at a turn that leaves it on the aim.
- A review only jumps if one path that it used brought a measured copy, odd or not, for every ten turns. That's rounded up, so 25 turns need 3, and the two paths' copies aren't added together.
- The starting schedule that an aim can go back to is the timing's, without any nudges.
- A number stands for the packet that's due within half a cycle of its copy's arrival, so a copy that's any later counts as a stray, and not as late. A meter goes by its first copy's delay, or with 16 bits by the average so far.
- If two copies of a packet differ, the first one wins. They aren't compared.
- A sender that restarts its numbering needs a new meter and merger. The old merger reports that both paths have failed.
- Packets are between 1 ns and 2 s apart, and a link's delay is under 2^32 ns (4.3 s).
- Links carry packets both ways, with the same delay. Red is never the slower route in a plan.
- Routes can share links and nodes, and nothing else. Two fibers in one duct count as separate links, so a known duct is drawn as one link.
- A fallback plan isn't flagged. If the search for the best routes goes wrong, or a network has over 2^28 links, the plan still shares only the links that it has to, but may have more delay and more shared nodes than it needs.
