# Notes

## Open questions
- **Is the feed sent at a constant packet rate?** SPEC.md says "steady", and this package takes that to mean so. A packet's release time follows from its sequence number alone.
- **What if a copy comes earlier than the ring has room for?** A tight ring can't hold it, yet it came before its release time. It waits in an overflow table, which is empty while the paths behave as measured.
- **What counts as sharing?** Links and nodes. Two fibers in one duct count as separate links, so draw a known duct as one link.

## Rules that must always hold
1. If either copy of a packet arrives before its release time, the packet comes out.
2. No packet comes out twice, out of order or ahead of its time.
3. Sequence wraparound never makes a fresh packet look like a duplicate.
4. The ring is barely larger than the difference in delay requires.
5. Two routes with no shared link are found whenever they exist. Otherwise they share only what every route has to use.
6. When a path stops protecting the feed, the studio is warned, even though the picture is still perfect.
