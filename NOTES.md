# Notes

## Rules that must always hold
1. If either copy of a packet arrives before its release time, the packet comes out. That's so however the schedule moves and the ring changes, though no move brings back a packet whose turn has passed. The one exception is a stray, which is a copy that comes over `max_early` sooner than the hold allows for. A merger that follows goes by its longest hold.
2. No packet comes out twice, out of order or ahead of its time.
3. Sequence wraparound never makes a fresh packet look like a duplicate. The one exception is a copy that's late by a cycle, less the hold and `max_early`, which no merger can tell from an early one.
4. The ring is barely larger than the difference in delay requires, even if a few measured copies were odd. A merger that follows also makes room for how far its schedule is later than its aim, and never holds more than its longest hold.
5. Two routes with no shared link are found whenever they exist. Otherwise they share only what every route has to use.
6. When a path stops protecting the feed, the studio is warned, even though the picture is still perfect. A healthy path raises no warning, and a mended one is trusted again.
7. A copy with another feed's id never comes out, never counts as protection and never changes a measurement.
8. Whenever a timing is given, each heard path's spread is within the limit on jitter, and none is refused as unsteady when they all are.
9. Apart from nudges and the jump after a second of losses, over any run of turns the schedule moves by at most the slew times their intervals, plus 1 ns. Only nudges move it in a merger that doesn't follow.
10. Memory doesn't grow with the match's length.
11. Every number that a 16-bit feed sends or reports is from 0 to 65,535, and each packet's is the next after the one before.
12. The room that an aim leaves for one path never makes strays of the other's usual copies.

## Other rules
### Measuring
- The packets that the meter measures don't come out. The feed starts with the first one that it hasn't seen, or if an odd copy was numbered further ahead, with the first that can't have come yet.
- A path is allowed one odd copy at each end for every ten copies on the busier path. Such a copy is odd if it's further from the rest than they are from each other. A path that has brought no more than twice the allowance is unheard.
- The timing has no room for odd copies. One that's as slow on air may be late, and the other path has to cover for it.
- A timing for one heard path needs the expected difference. The other path is taken to be like it, apart from that.
- The meter leaves out a copy whose delay is over `max_difference` from the average so far, and starts again if those are the majority.
- A meter's refusals come in this order: unheard, unsteady, a cycle out and out of range. Red is named before blue, and only two heard paths can be a cycle out.
- If packets aren't a whole number of nanoseconds apart, a margin gets 2 ns more for rounding, except toward `SettingsOverLimit`. Rounding can also add 1 ns to a spread, and that counts against `max_jitter`.

### Merging
- The feed is sent at a constant rate, with packets between 1 ns and 2 s apart. So a packet's release time follows from its sequence number and the schedule alone.
- A number stands for the packet that's due within half a cycle of its copy's arrival, so a copy that's any later counts as a stray, and not as late. A meter goes by its first copy's delay, or with 16 bits by the average so far.
- A copy that arrives after its release time, but before the poll for it, still comes out, and counts as in time for its path.
- A path never has more misses against it than make it fail, so a long outage takes no longer to cancel than a short one.
- `slack`, `difference` and reviews leave out a copy whose packet was due over the longest hold plus `max_early` before the last one released. It's still counted as late.
- Another feed's copy is counted as `foreign` for its path, whatever its number and time.
- A sender that restarts its numbering needs a new meter and merger. The old merger reports that both paths have failed.

### Following
- Its refusals come in this order: `HoldOverLimit`, `HoldTooLong` and `SettingsOverLimit`.
- A review measures the copies since the last one as a meter would, but with no `max_difference`. Late ones count, and one that a path brings twice counts twice. In an outage, one stuck copy can set the aim.
- A path's record is the number of timely copies that would cancel its misses, counting the turn that the review follows. The slower path is the one with the greater average in whole nanoseconds, or blue on a tie.
- A review that uses both paths takes the new expected difference from them. One that uses a single path leaves the other room to come back at that difference. That room is at most `max_hold`, less twice the margin and the used path's spread, and never under zero.
- A review sets the hold to the margin, plus the quickest copy's wait by the schedule or the aim, whichever is later, up to `max_hold`. The ring is resized at once, and what doesn't fit waits in the overflow.
- A review is good if over half of its turns had a packet. One that uses neither path keeps the hold, and if it's good, the aim. Otherwise the aim goes back to where the latest good review left it, or to the timing's schedule, without any nudges.
- The schedule jumps just when the aim is later, every turn since the last review was a loss, and one used path brought a measured copy, odd or not, for every ten of those turns. That's rounded up, so 25 turns need 3.
- After each turn, the schedule moves toward the aim by the slew times the interval between packets. It keeps its fraction of a nanosecond if it turns around, and drops it on reaching the aim. A nudge doesn't change the aim.

### Planning
- Links carry packets both ways, with the same delay, which is under 2^32 ns (4.3 s). Red is never the slower route in a plan.
- Routes can share links and nodes, and nothing else. Two fibers in one duct count as separate links, so a known duct is drawn as one link.
- When `Plan.disjoint` finds that links have to be shared, its failure names them.
- A fallback plan isn't flagged. If the search for the best routes goes wrong, or a network has over 2^28 links, the plan still shares only the links that it has to, but may have more delay and more shared nodes than it needs.
