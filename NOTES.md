# Notes

## Open questions
- **Should a good aim ever be given up?** It isn't. If copies that are 1.1 s late carry the feed for over half a second after a jump, that review is good. When the paths are mended, their copies are all strays, and the studio has to measure again. With a low `max_hold` and `max_early`, a path that's a few milliseconds slower for a while can do the same.
- **Should a path's misses count against it in a review while it's left out?** They do. A perfect path that's too slow on a tie soon has the most misses that count, since the schedule moves away from it. If the quicker path only then starts to lose every second packet, it's still the one that's kept.
- **Should a fast 16-bit feed follow paths as far behind as a 32-bit one?** It doesn't by default, since `max_early` also limits how late a copy a review hears. At 29,000 packets a second that's 241 ms, and not 1.1 s.

## Rules that must always hold
1. If either copy of a packet arrives before its release time, the packet comes out. That's so however the schedule moves and the ring changes. The one exception is a stray, which is a copy that comes over `max_early` sooner than the hold allows for. A merger that follows goes by its longest hold. The default is a second, or for a 16-bit feed the time of 4,096 packets, rounded down, if that's less.
2. No packet comes out twice, out of order or ahead of its time.
3. Sequence wraparound never makes a fresh packet look like a duplicate. The one exception is a copy that's late by a cycle, less the hold and `max_early`, which no merger can tell from an early one.
4. The ring is barely larger than the difference in delay requires, even if a few measured copies were odd. A merger that follows also makes room for how far its schedule is later than its aim, and never holds more than its longest hold.
5. Two routes with no shared link are found whenever they exist. Otherwise they share only what every route has to use.
6. When a path stops protecting the feed, the studio is warned, even though the picture is still perfect. A healthy path raises no warning, and a mended one is trusted again.
7. A copy with another feed's id never comes out, never counts as protection and never changes a measurement.
8. Whenever a timing is given, each heard path's spread is within the limit on jitter, and none is refused as unsteady when they all are.
9. Apart from nudges and the jump after a second of losses, over any run of turns the schedule moves by at most the slew times their intervals, plus 1 ns. Only nudges move it in a merger that doesn't follow.
10. Memory doesn't grow with the match's length.
11. Every number that a 16-bit feed sends or reports is from 0 to 65,535, and each packet's is the next after the one before.
12. The room that an aim leaves for one path never makes strays of the other's usual copies.

## Other rules
- The feed is sent at a constant rate, so a packet's release time follows from its sequence number and the schedule alone.
- A copy that comes earlier than the ring has room for waits in the overflow, up to `max_early`.
- The packets that the meter measures don't come out. The feed starts with the first one that it hasn't seen, or if an odd copy was numbered further ahead, with the first that can't have come yet.
- The meter allows one odd copy at each end for every ten copies on the busier path, up to 16. A path that has brought no more than twice that many counts as unheard.
- The timing has no room for odd copies. One that's as slow on air may be late, and the other path has to cover for it.
- A spread is compared with the limit just as it was measured. If packets aren't a whole number of nanoseconds apart, rounding alone can add 1 ns to it.
- The meter leaves out a copy whose delay is over `max_difference` (a second, by default) from the average so far, and starts again if those are the majority.
- A 16-bit meter takes a number for the packet that puts its delay nearest that average.
- A copy that arrives after its release time, but before the poll for it, still comes out, and counts as in time for its path.
- `slack` and `difference` leave out a copy whose packet was due over `hold` plus `max_early` before the last one released. It's still counted as late. A merger that follows goes by its longest hold, and its reviews leave out the same copies.
- Neither a nudge nor a move of the schedule can bring back a packet whose turn has passed.
- A review compares averages in whole nanoseconds, so two that are less than one apart can tie. Blue then counts as the slower.
- A review goes by each path's misses as they stand after the turn that it follows.
- A review counts every copy, so one that a path brings twice counts twice. It has no `max_difference`.
- The limit on the room for a path that's left out counts the 2 ns for rounding as part of the margin.
- A moving schedule keeps its fraction of a nanosecond if it turns around, and drops it at a turn that leaves it on the aim.
- A review only jumps if one path that it used brought a measured copy, odd or not, for every ten turns. That's rounded up, so 25 turns need 3, and the two paths' copies aren't added together.
- The starting schedule that an aim can go back to is the timing's, without any nudges.
- Following is refused if twice the margin, plus the expected difference without its sign, is over the longest hold. The 2 ns for rounding don't count toward that, and the other refusals come first.
- A sequence number stands for the packet that's due nearest to when its copy arrives. So a copy that's over half a cycle late counts as a stray, and not as late.
- Only the low 16 bits of a 16-bit feed's numbers count. A schedule's `first_sequence` still reads as it was written.
- The hold and `max_early` together have to span under half of a feed's numbers, or a timely copy could be taken for an old one.
- If two copies of a packet differ, the first one wins. They aren't compared.
- A sender that restarts its numbering needs a new meter and merger. The old merger reports that both paths have failed.
- Packets are between 1 ns and 2 s apart, and a link's delay is under 2^32 ns (4.3 s).
- Links carry packets both ways, with the same delay. Red is never the slower route in a plan.
- Routes can share links and nodes, and nothing else. Two fibers in one duct count as separate links, so a known duct is drawn as one link.
- A fallback plan isn't flagged. If the search for the best routes goes wrong, or a network has over 2^28 links, the plan still shares only the links that it has to, but may have more delay and more shared nodes than it needs.
