# Notes

## Open questions
- **Is the feed sent at a constant packet rate?** SPEC.md says "steady", and this package takes that to mean so. A packet's release time follows from its sequence number alone.
- **What if a copy comes earlier than the ring has room for?** A tight ring can't hold it, yet it came before its release time. It waits in an overflow table, which is empty while the paths behave as measured.
- **How early is too early?** A copy over `max_early` (a second, by default) ahead of the timing is refused as a stray, or another feed could fill the memory. This is the one exception to rule 1.
- **Should the schedule follow a path that gets slower?** It doesn't, since the output would then not be steady. The studio is warned, and can nudge the schedule or measure again. The ring keeps its size.
- **What counts as sharing?** Links and nodes. Two fibers in one duct count as separate links, so draw a known duct as one link.

## Rules that must always hold
1. If either copy of a packet arrives before its release time, the packet comes out.
2. No packet comes out twice, out of order or ahead of its time.
3. Sequence wraparound never makes a fresh packet look like a duplicate.
4. The ring is barely larger than the difference in delay requires.
5. Two routes with no shared link are found whenever they exist. Otherwise they share only what every route has to use.
6. When a path stops protecting the feed, the studio is warned, even though the picture is still perfect.

## Other rules
- The packets that the meter measures don't come out. The feed starts with the first one that it hasn't seen.
- The meter leaves out a copy whose delay is over `max_difference` (a second, by default) from the first copy's, and starts again if those are the majority.
- A copy that arrives after its release time, but before the poll for it, still comes out.
- If two copies of a packet differ, the first one wins. They aren't compared.
- A sender that restarts its numbering needs a new meter and merger. The old merger reports that both paths have failed.
- Packets are between 1 ns and 2 s apart, and a link's delay is under 2^32 ns (4.3 s).
- Links carry packets both ways, with the same delay. Red is never the slower route in a plan.
