# Reviews
Each is of the commit that it names. "Limits" in README.md has the findings that still stand.

## 2027-01-08, of 11b1cd8
Everything was tried through a caller of the package. These showed nothing wrong:
- 600 random matches at 2,000 to 26,000 packets a second, each through three wraps, with cuts, loss, jitter, reroutes of up to 150 ms, drift, nudges, long gaps between polls and a clock counted from 1970. Both widths gave the same answers, and every packet with a timely copy came out once and in order.
- README.md's program, as it is and with following and 16 bits, the ticket's case 6, and a feed of one packet a second.
- Plans for chains, rings, fans, ladders, grids, parallel links and random networks, with up to a million links and every delay tied. None took over 5 s.

Unless a case below says otherwise, it has the usual feed: 1,000 packets a second from time 0, with red taking 5 ms and blue 12 ms. The first second is measured, every margin is 1 ms, and the expected difference is the true one.

### Bugs, worst first
1. **A merger that follows can move away from its only working path, and stay off air.**
   - Input: either width, following with a `max_hold` of 9 ms and a `max_early` of 5 ms. Blue is cut from packet 3000. From packet 5000 to 24,999, every 50th red copy takes 12 ms, which is in time and within `max_jitter`.
   - Right answer: no loss, as from a merger that doesn't follow and has the same `max_early`. Red brings every packet in time, and never sooner than when it was measured.
   - What it did: it called red's usual copies strays from packet 18,009, and warned "neither". From packet 25,000 it lost every packet until the run ended at ten minutes, though red was perfect. The rules on the aim and on strays each allow this, but no owner would want the result.
   - A fast 16-bit feed can't avoid it by a large `max_early`. Take a million packets a second, blue at 30 ms, a `max_hold` of 30 ms and the most `max_early` that's accepted, 2.767 ms. Blue is cut at 2 s, and from 4 s to 20 s every 1,000th red copy takes 13 ms. It lost 3,431,794 packets, and then jumped 57 ms and skipped 65,536 more without reporting them. Without following, none is lost.
2. **One odd first copy puts a 16-bit feed's paths a cycle apart.**
   - Input: a million packets a second, with blue at 25 ms. The meter joins the running feed at 100 ms. Its first copy is blue's packet 45,000, which took 55 ms. All the rest are usual, with blue's first on a tie.
   - Right answer: a difference of 20 ms and a hold of 22 ms, as with 32 bits or without that copy. README.md says that a few odd copies don't count, and NOTES.md that this takes several.
   - What it did: it gave a difference of minus 45.536 ms and a hold of 47.536 ms, which the merger refused with `HoldTooLong`.
3. **A path that gets quicker just before the feed goes on air is reported as failed.**
   - Input: either width, not following. Red takes 15 ms and blue 22 ms, and from packet 986 red takes 3 ms.
   - Right answer: no warning, by rule 6 in NOTES.md, since both paths bring every packet in time.
   - What it did: it started at packet 985, counted 11 misses against red, and said "only blue" after packet 993 and "both" after 8996.
4. **Some programs that don't ask for 16 bits no longer compile.**
   - Input: a caller with `Schedule { rate, start, first_sequence } = schedule`.
   - Right answer: it runs, as it does at a5839a7. The ticket says that such a program needs no change.
   - What it did: the compiler refused it with `fields-left`. Neither README.md nor NOTES.md mentions this.

### Known gaps, for the owner to decide
README.md or NOTES.md names each of these, or gives the rule behind it. The first two put wrong packets on air while the merger says that all is well.
1. **A 16-bit path that's nearly a cycle late takes over from a perfect one.** SPEC.md says that wraparound never makes a fresh packet look like a duplicate. At 29,000 packets a second, with the default limits, one copy that's stuck for 1.2 s goes on air a second time. If blue takes 1.3 s from packet 100,000 on, the picture goes back 2.26 s, 65,536 packets come out twice, and "only red" is followed by "both". A merger that follows then calls red too slow, and warns "only blue". Rules 2 and 6 in NOTES.md name no exception for this. With 32 bits, nothing is wrong on air and the warning stays "only red".
2. **16-bit paths that are over half a cycle apart are accepted as protecting each other.** At a million packets a second, with blue at 45 ms and a `max_early` of 1 ms, the meter finds minus 25.536 ms, and gives that timing even when it's passed an expected difference of 40 ms. When blue lost packet 2,000,000, packet 2,065,536 went on air in its place, with no loss or warning.
3. **Stuck copies in an outage can keep a merger that follows off air after both paths are mended.** It does warn "neither". In each of these changes to the ticket's case 6, every later copy was a stray, at either width:
   - Blue brings packets 4500 to 4599 after 1,112 ms, and not just packet 4500.
   - The outage lasts 40 minutes.
   - The feed has ten packets a second. One stuck copy then causes a jump, which the ticket says it mustn't, though it meets the ticket's count.
4. **A merger doesn't follow paths that fall over `max_hold` plus `max_early` behind.** With both paths 1.2 s slower from packet 3000, it warned "neither" and lost every later packet.

## 2027-01-08, a second review, of 644662e
The code is unchanged, so all of the above still stands. This review used a caller of the package too, and the same usual feed. These showed nothing wrong:
- 3,000 random 32-bit runs at fractional rates, with faults, drift, nudges, and misnumbered and foreign copies. The answers were the same as at cb703bb, which has the ticket's two decisions but not 16 bits. Without following, they were also the same as at a5839a7.
- The 32-bit merger's speed, which is within noise of a5839a7's, and an overflow of up to 999,000 buffer numbers, which took at most 113 ns a packet.
- 20,000 networks of up to 41 nodes, with loops, parallel links and delays from 0 to 2^32 - 1 ns, against a separate solver. Every plan had the fewest shared links and nodes, and then the least delay.
- Unique and optional payloads, the least and greatest `Tolerance`, a margin of 0 at rates that need rounding, the demo, and `stet release`.

Each match below lasts until packet 599,999, unless it says otherwise.

### Bugs, worst first
1. **A merger that follows gives up a perfect path for one that it has already reported as failed.**
   - Input: either width, following with the default limits. Red takes 15 ms and blue 110 ms. From packet 5000, red takes 10 ms and loses every odd-numbered packet. Blue never changes.
   - Right answer: no loss, as from a merger that doesn't follow. Blue brings every packet just as it was measured, and trouble on one path is what the package is for.
   - What it did: it called blue too slow, and went on moving away from it after warning "only blue" at packet 5015. It warned "neither" after 7992, and lost every second packet to the end, 296,008 in all.
   - It also undoes a recovery. In the usual feed, red is cut from packet 3000 and blue takes 200 ms from 5000, so the merger jumps, and loses nothing after 6994. But if red brings every 25th packet from 20,000, it leaves blue, and loses 555,920 packets in place of 1,995.
   - README.md's rule on `:too_slow` gives this result, but no owner would want it, so a fix may need the owner's decision.
2. **A simulation with many faults takes minutes where seconds would do.**
   - Input: a 90-minute match at 10,000 packets a second, over two links. Each link has a `:delay` fault for each second, as when a recorded delay is replayed, so only one of its faults applies at a time.
   - Right answer: about the 3 s that the match takes with no faults.
   - What it did: it took 266 s. The time grows with the square of the match's length, from 4 s for 10 minutes and 14 s for 20.

### Known gaps, for the owner to decide
README.md or NOTES.md gives the rule behind each of these. In the first two, a merger that doesn't follow loses nothing.
1. **Following throws away jitter that the studio accepted.** Blue's packet n takes 12 + n % 12 ms, and the studio asks for a timing with a `max_jitter` of 11 ms, as README.md advises. With the default `Following`, the merger moved away from blue, and warned "only red" after packet 4079. When red was cut from 60,000, it never moved back, and lost 450,000 packets. Raising `Following.max_jitter` too avoids this, but README.md doesn't say to.
2. **Following forgets jitter that the meter allowed for.** Here the meter has the first ten seconds.
   - Blue's first 100 packets in every 10,000 take 17 ms, and red is cut from 65,000. It lost 5,300 packets, and gave 117 changes of protection.
   - At 10,000 packets a second, the sender puts out every 2,000th packet 9 ms late. In ten minutes it lost 2,865 of them, while protection stayed at "both".
3. **One lost packet can make the meter drop the healthy path.** Blue takes 1,205.5 ms until packet 10,000, and 12 ms from then on. The meter runs from 2 s to 3 s, with an expected difference of 7 ms. If red is perfect, nothing is lost. If red loses just packet 2990, the meter starts again, and gives a timing from blue's last few copies. Red's copies are then all strays, and so are blue's once it's mended. Every packet was lost from 10,000 until the run ended at 29,999.
4. **One packet a second counts as a picture, and prevents the jump.** Red is cut from packet 3000, and blue takes 80 ms from 5000, so a merger that follows loses 1,995 packets. If red still brings every 1,000th, it loses 134,859, over 135 s.
5. **The margin for following has to cover over a second's drift,** which README.md doesn't say. With a sender 100 ppm slow and margins of 50 µs, 63% of blue's copies were late, and the warning stayed at "only red", though the slew is five times the drift.

Two smaller things lose no packet, and neither file mentions them:
- A perfect blue path starts with 7 in `counts(:blue).late`, or 203 at 29,000 packets a second. They're its copies of the last packets that the meter had by red.
- A simulated path with no faults reorders copies that are sent at the same time. Packets 0 to 7 came as 0, 1, 3, 7, 6, 5, 4, 2.
