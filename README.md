# seamless
Keeps a live feed going through a cut fiber. This package finds two routes with no link in common, sends every packet along both, and merges the copies into one steady feed. It warns you when a path stops protecting the other, which the picture alone would never show.

It does no input or output, and reads no clock. You pass it the time, in nanoseconds, and carry the packets over its simulated network or your own.

## Start here
Add it with `stet add DIR league/seamless`, where DIR is this folder. This program cuts the faster route in the middle of a feed:

```stet
import league/seamless {
  Fault, FeedId, Merger, Meter, Network, Plan, Rate, Schedule, Sender, Simulation, millisecond,
  second,
}

fn main() {
  var network = Network()
  direct = network.connect("Stadium", "Studio", 2 * millisecond)
  network.connect("Stadium", "Lyon", 4 * millisecond)
  network.connect("Lyon", "Studio", 8 * millisecond)
  plan = Plan.disjoint(network, "Stadium", "Studio")

  var fibers = Simulation<Text>.new(network, plan)
  fibers.add_fault(Fault { link: direct, effect: :cut, from: 2 * second })

  ours = FeedId(7)    // Choose a different id for each feed.
  rate = Rate(1_000)  // Packets a second.
  var sender = Sender(ours, Schedule { rate, start: 0 })
  for frame in 0..4_000 {
    now = sender.next_send()
    sender.send((leg, feed, sequence) => fibers.transmit(leg, feed, sequence, "frame {frame}", now))
  }

  // Measure both paths for a second before going on air.
  var meter = Meter(ours, rate)
  while fibers.deliver(second) is some(got) {
    meter.record(got.leg, got.feed, got.sequence, got.time)
  }

  timing = meter.timing(margin: millisecond, expected_difference: plan.difference())

  var merger = Merger<Text>.new(ours, timing), shown = 0
  while merger.next_release() < 4 * second {
    now = merger.next_release()
    while fibers.deliver(now) is some(got) {
      merger.receive(got.leg, got.feed, got.sequence, got.payload, got.time)
    }

    while merger.poll(now) is some(event) {
      match event {
        :packet(_, _payload) => shown += 1
        :lost(sequence) => Console.print("lost packet {sequence}")
        :protection(:only(leg)) => Console.print("only {leg} is left")
        :protection(:neither) => Console.print("both paths have failed")
        :protection(:both) => Console.print("protected again")
      }
    }
  }

  Console.print("{shown} packets, through a ring of {merger.ring_size()}")
}
```
```text
only blue is left
2988 packets, through a ring of 13
```
demo/main.stet is a longer match, with four kinds of trouble. Build it with `stet build demo/main.stet -o tmp/demo`, and run `tmp/demo`.

## Following the paths
That merger keeps the schedule that it started with. If the sender's clock drifts, or a path is rerouted, the slower path soon stops being any protection. To have the merger follow its paths, import `Following`, and make it like this:

```stet
  settings = Following { margin: millisecond, expected_difference: plan.difference() }
  var merger = Merger<Text>.following(ours, timing, settings), shown = 0
```

The rest stays the same. Receiving a copy never moves the schedule, so you can still sleep until `next_release()`.

| Setting | Default | What it is |
|-|-|-|
| `margin` | | The time to spare after the slowest copy, and before the quickest. |
| `expected_difference` | | How much slower blue is than red, until a review has used both. |
| `slew_ppm` | 500 | How fast the schedule may move, from 1 to 100,000 parts per million. Check a number from outside with `Slew.of`. |
| `max_jitter` | 10 ms | The most that a path's spread may be. |
| `max_hold` | 100 ms | The longest hold. One under the timing's is refused with `HoldOverLimit`. It takes the hold's place in the rules on strays, `slack` and `HoldTooLong`. After those refusals, one under twice the margin, plus the expected difference without its sign, is refused with `SettingsOverLimit`. |

After each second's worth of turns, a review measures the copies that have come since the last one, late ones too, as a meter would:
1. It leaves out a path that's `:unheard` or `:unsteady`. If two remain, but need more than `max_hold`, it leaves out the one that needs more timely copies to cancel its misses, or on a tie the slower. That one is `:too_slow`, or `:too_quick` if it's the quicker.
2. If both are `:used`, they give the new expected difference. If one is, the other is taken to be like it, apart from that difference, so it has room to come back. That room is at most `max_hold`, less twice the margin and the used path's spread, and never under zero. If neither is, the hold stays as it is, the aim goes back to where the latest good review left it, and the review ends.
3. It aims to release each packet the margin after the greatest delay.
4. It sets the hold to the margin, plus the quickest copy's wait by the schedule or the aim, whichever is later, up to `max_hold`. The ring is resized at once, and what doesn't fit waits in the overflow.

A review is good if over half of the turns since the previous one had a packet. So a good one that uses neither path keeps the aim. If none has been good, the aim goes back to the starting schedule.

After each turn, the schedule moves toward the aim by the slew times the interval between packets, so by default 5 ms takes 10 seconds. It only jumps if the aim is later, every turn since the last review was a loss, and a path that the review used brought a copy for every ten of those turns.

| Read | For |
|-|-|
| `merger.hold` | The present hold. |
| `merger.shift_to_go()` | How far the schedule still has to move, which is negative if it's earlier. A nudge doesn't change the aim, so nudge by this to get there at once. |
| `merger.finding(leg)` | What the last review made of a path, or none before the first. |

## 16-bit sequence numbers
Numbers have 32 bits by default. For an encoder that numbers its packets as RTP does, tell the meter, and the sender if you use one:

```stet
  var sender = Sender(ours, Schedule { rate, start: 0, width: :bits16 })
  var meter = Meter(ours, rate, width: :bits16)
```

The rest stays the same, since the meter's timing carries the choice to the merger. In a timing that you write by hand, give the `Schedule` that `width`. Pass numbers just as they come. Only their low 16 bits count, and packets and losses are reported from 0 to 65,535.

A number stands for the packet that's due nearest to when its copy comes, so a fast feed has less time to spare:

| Packets a second | A cycle of numbers | The default `max_early` | The most that the hold and `max_early` can add up to |
|-|-|-|-|
| 1,000 | 65.5 s | 1 s | 32.7 s |
| 30,000 | 2.18 s | 136.5 ms | 1.09 s |
| 1,000,000 | 65.5 ms | 4.096 ms | 32.7 ms |

- **Any more is refused with `HoldTooLong`.** By default, `max_early` is the time of 4,096 packets, if that's under a second. That leaves 28,671 for the hold, so above about 286,000 packets a second, a merger that follows needs a lower `max_hold`.
- **Use 32 bits if a copy could be most of a cycle late.** One that's late by a cycle, less the hold (or `max_hold`) and `max_early`, can't be told from the next packet with its number, and goes on air in its place. By default that's 64.5 s at 1,000 packets a second, 2.05 s at 30,000 and 61 ms at a million, each less that hold. A higher `max_early` brings it closer.
- **Always give a fast 16-bit feed its expected difference,** in `Meter.timing`. Paths that are over half a cycle apart are measured a cycle out, and wrong packets would then fill one path's losses. If both paths were heard, and the measured difference is over the time of 32,768 packets from yours, the timing is refused with `:cycle_out(measured)`. That comes after unheard and unsteady, and before out of range. Measure again, and if the paths really are that far apart, use 32 bits.

## The parts
| Call | What it does |
|-|-|
| `Plan.disjoint` | Finds a red and a blue route with no shared link, or fails and names the links that every route needs. Among such pairs it takes the fewest shared nodes, and then the least total delay. |
| `Plan.least_shared` | The same, but shares the links that it has to, and lists them. |
| `Sender` | Paces packets at a constant `Rate`, and gives each its feed's id and a sequence number of 32 or 16 bits. |
| `Simulation` | Carries copies link by link, through cuts, loss, jitter and changes of delay. |
| `Meter` | Measures the `difference()` in delay, and turns it into a `Timing`. Give it a margin that covers jitter and the time between your polls. Unless both ends share a clock, measure for seconds and not minutes, since drift counts as jitter. |
| `Merger.receive` | Takes a copy, and says whether it was accepted, a duplicate, late, a stray or foreign. |
| `Merger.poll` | Returns the next packet, loss or change of protection that's due. |
| `Merger.difference`, `slack`, `counts` | Keep measuring the paths while the feed is on air. A path has no `slack` once it has been silent for the hold (or `max_hold`) plus `max_early`, or is that far behind. |
| `Merger.nudge` | Moves the schedule. Unless the merger follows, or both ends share a clock, as by PTP or GPS, use it to keep `slack` level. Nudge a little at a time, since `slack` is from one copy, and go by the other path when one has none. |

**Each feed has a 32-bit `FeedId`,** which you choose, and which has to travel with every copy. A meter and a merger each serve one id. The meter ignores a copy with any other, and the merger only counts it, as `foreign` for its path. Two senders with one id can't be told apart, so one's packets can go on air in place of the other's.

**The ring** has a slot for each packet that's sent in the measured difference and jitter, plus twice your margin, and one more. A copy that comes earlier than that waits in an overflow table. One that's over `max_early` earlier still is a stray. By default that's a second, or less for a fast 16-bit feed.

**A few odd copies don't count** in the measurement, such as a misnumbered packet or one that was stuck in a queue. On each path, up to 16 may be oddly quick and 16 oddly slow, or fewer until the busier path has brought 160 copies. A copy is odd if it's further from the rest than they are from each other.

**An unsteady measurement is refused.** A path's spread is its greatest delay less its least, apart from odd copies. If that's over `max_jitter`, which is 10 ms by default, `Meter.timing` fails with `:unsteady(leg, spread)`, and names red if both are over. How far apart the paths are doesn't matter. An unheard path is reported before this, and a timing that's out of range after it. When you're refused, either:
- Measure again with a new `Meter`, since the old one remembers the stall. If the clocks drift, measure for less time.
- Or accept the cost, and ask the same meter for `timing(margin, max_jitter: spread)`. The ring and the feed's delay then grow to allow for that spread.

**A path has failed** when it has 8 misses against it, where a miss is a copy that was lost or late. Each 1,000 copies in time cancel one, and the path is trusted again when none is left. `Tolerance` sets both numbers.

**Speed.** A payload can be any type. These are typical times for a packet, with both its copies, on a machine whose runs vary by up to 40%:

| Payload | Not following | Following a drifting sender |
|-|-|-|
| A buffer's number, at 10 Gb/s | 22 ns | 31 ns |
| The same, with 16-bit sequence numbers | 21 ns | 31 ns |
| An array of 1,316 bytes, at 100 Mb/s | 86 ns | 91 ns |
| The same, at 10 Gb/s | 93 ns | 124 ns |

A review that resizes the ring moves every slot, within one poll. For 14,000 slots that took 0.05 ms with buffer numbers and 2 ms with arrays, so give a fast feed buffer numbers. Planning takes a second for a million links. bench/main.stet measures these, with a match of 5.4 billion packets that goes through every sequence number.

## Limits
**Following**
- **It has its own `max_jitter`.** If you raise the meter's, raise that too, or the jittery path's protection is lost.
- **It forgets jitter after a second,** even if the meter allowed for it. Give `Following` a margin that covers rarer bursts, including the sender's.
- **Its margin has to cover over a second's drift,** or the slower path's copies are late. Allow 200 µs more for 100 ppm.
- **It doesn't follow paths that fall over `max_hold` plus `max_early` behind.** By default that's 1.1 s, but 241 ms for a 16-bit feed of 29,000 packets a second. Raise either limit, or measure again.
- **It never gives up an aim that has carried the feed,** so it doesn't follow paths that get so much quicker at once that their copies are strays. That can happen when a stall ends after its stuck copies have carried the feed for over half a second. Raise `max_hold` or `max_early`, or measure again.
- **One packet a second prevents the jump,** so a feed that's nearly all lost only recovers at the slew. Nudge by `shift_to_go()` while both paths have failed.
- **A path that's too slow keeps missing,** so it isn't chosen if the other turns lossy later. Give a `max_hold` that fits both.

**Measuring**
- **One odd first copy can put a fast 16-bit feed's paths a cycle apart.** Give the expected difference, and measure again when you're refused.
- **If one path is over `max_difference` late, one lost packet can make the meter drop the healthy one.** The feed then goes off air when the late path is mended. Raise `max_difference` to keep both, or record just the healthy path and give the expected difference.

**Going on air**
- **A path that gets quicker just before the start can be reported as failed,** since the meter took its first copies. It's trusted again once it has canceled those misses.
- **The slower path starts with some `late` in its `counts`,** for packets that the meter had by the other. Go by how much the count grows.

**Other**
- **A start or a nudge near the ends of the clock can panic.** Keep a schedule's start well within 2^62 ns of zero, after all nudges.
- **A pattern that takes a `Schedule` apart has to name `width`,** or end with `..`.
- **A simulation looks at all of a link's faults for each copy,** so thousands of them take minutes. Use a new `Simulation` for each part of a long match.
- **A simulation can reorder copies that are sent at the same time.** Send them at least 1 ns apart.

## What's proved
Unless it says that there's no panic, each of these is about calls that return.

The rules on merging, following and warnings hold for any series of `receive`, `poll` and `nudge` calls, with either width, and with outages and gaps between polls of any length. They're proved with Int payloads, and share two limits:
- **They assume that each copy comes within half a cycle of its own release time.** At a million packets a second, that's 35 minutes with 32 bits, but 33 ms with 16. A copy that's further off can pass for another packet, go on air in its place, and count as protection.
- **They don't promise that a healthy path's copies are never strays.** A stray is judged by the schedule as it stands. So a merger that follows can move so much later that it refuses a good path, and stays off air. "Limits" says when.

**Merging** (proved.stet, src/merger.stet), whether or not the merger follows.
- If a copy with the merger's id arrives before a poll has reached its release time, and isn't a stray, its packet comes out. The payload is that of the first such copy.
- A copy with any other id is foreign, whatever its number and time. It never comes out, and changes nothing but its path's count of them.
- Each packet has exactly one turn, in order, and never ahead of its time.
- A packet's first copy is never called a duplicate, however often sequence numbers have wrapped.
- A 16-bit sender and merger only give numbers from 0 to 65,535, and each packet's is the next after the one before.
- A 16-bit copy that comes after its turn is refused, even if it's over half a cycle late. That lasts until it's late by a cycle, less the hold (or `max_hold`) and `max_early`. With the default `max_early`, that's at least 61,440 packets less that hold, at any rate.
- A nudge moves every release by exactly its shift, and changes nothing else. Nothing else moves the schedule or resizes the ring of a merger that doesn't follow.
- The ring is less than two slots larger than the merger's `hold` needs, which starts as the timing's. While no poll is overdue, the ring has room for any copy that comes within `hold` of its time.
- A `max_early` that you give stands. The default is a second, or with 16 bits the time of 4,096 packets if that's less.
- `Merger.new` only refuses a `hold` and `max_early` that together span over 2^31 - 1 packets, or 32,767 with 16 bits, or more than the clock. `Merger.following` refuses the same of `max_hold` and `max_early`, and otherwise only a `max_hold` under the timing's hold, or under twice the margin plus the expected difference without its sign.

**Following** (proved.stet, src/merger.stet, src/follower.stet, src/review.stet, src/slew.stet). What a review makes of the delays that it's given is proved. That it's given the right ones, and that the merger takes up its answer, is only tested.
- Apart from nudges and the jump, over any run of turns the schedule moves by less than the slew times their intervals, plus 1 ns. Each turn takes it toward the aim at the full slew, and it stops exactly there. Receiving a copy never moves it.
- The schedule jumps just when a review ends a second's worth of losses, the aim is later, and a used path has a measured copy for every ten turns. No more copies are measured than the path has brought since the last review, though repeats count.
- The aim, the hold and the ring's size only change at the end of each second's worth of turns.
- The hold is never over `max_hold`. That limits the ring, but a packet can wait longer in the overflow.
- A review calls a path unheard or unsteady just when the meter's rules do. It uses both of two steady paths just when they fit in `max_hold`, and otherwise uses one. That's never the one that needs more timely copies to cancel its misses.
- A review's aim and hold are as in "Following the paths", so odd copies and a path that's left out don't stretch them. But no copy is odd until a path has brought ten since the last review, so in an outage one stuck copy can set the aim.
- A review that uses neither path leaves the aim where the latest good one did, or at the starting schedule. Counting the turns that had a packet is only tested.
- The aim leaves the margin to spare after a used path's copies, apart from odd ones. They fit in the hold too, unless `max_hold` cuts it short.
- The room that a review leaves for one path never makes strays of the other's usual copies. If it leaves any, those come within `max_hold` of the aim.

**Warnings** (proved.stet, src/protection.stet), whether or not the merger follows.
- A path that brings nothing of the merger's feed in time for `misses` turns in a row stops counting as protection, and the next poll reports any such change.
- So does one that has that many misses, however they're spread, before it has delivered enough to cancel one. With fewer, a path that had a clean record is still trusted.
- A trusted path that brings every packet in time raises no warning, whatever the other one does. A stray, or a copy that only the meter was given, doesn't count as brought.
- A failed path that does so is trusted again just when it has canceled its misses.
- Each miss, late copy, stray and foreign copy is counted once, for its own path, and nothing else changes `counts`.

**Measuring** (src/meter.stet, src/delays.stet, proved.stet). These are about the copies that the meter has kept, and the delays that their sequence numbers imply, which can be a whole cycle out on a fast 16-bit feed. "A few" is the allowance for odd copies above. The margin is yours, plus 2 ns for rounding if packets aren't a whole number of nanoseconds apart.
- Unless it's refused for an unheard path, a timing is refused as unsteady just when a heard path's spread is over `max_jitter`. The refusal has that path, or red if both are over, and its exact spread.
- A timing is refused as a cycle out just when it has 16 bits, both paths are heard and steady, and `Meter.difference` is over the time of 32,768 packets from an expected difference that you gave.
- `hold` is at most the difference between any red delay and any blue one that aren't odd, plus twice `max_jitter` and twice the margin. If a path wasn't heard, it's at most the expected difference, plus `max_jitter` and twice the margin.
- If all but a few of each path's copies vary by at most some jitter, `hold` is at most the difference in delay, plus twice the margin, plus three times that jitter. That's so however far off the few are, and it carries over to the ring's size.
- All but a few of each path's copies would have come within `hold` of their release, with the margin to spare on both sides. A path that wasn't heard is taken to be like the other, apart from the expected difference.
- The first release is no later than `hold` and one packet after the last copy that was measured. The feed starts just after the newest packet, unless that one came sooner than the timing allows for. Then it starts with the first that isn't expected yet.
- A timing has its meter's width, and a first number that fits it.
- A copy with another feed's id leaves the meter exactly as it was.
- A copy with the meter's id whose delay is within `max_difference` of all the others is kept, however often sequence numbers have wrapped. It's taken for the right packet if that delay is within half a cycle of the first copy's, or with 16 bits, of the average so far. Strays change no measurement until they outnumber the copies that were kept.

**Planning** (src/plan.stet, src/survey.stet).
- Both routes are real, and share only links that no route can avoid. Between two different nodes, a disjoint pair is found whenever there is one, and `least_shared` finds a plan whenever there's any route.
- It doesn't panic, unless a guard fails inside Stet's `graph` library or a route would take 292 years.
- The search for the *best* pair uses that library, and isn't proved to be right or to finish. Every call checks that its routes are real and share no link that they could avoid, but not that they're the best. If they fail, you get the routes of a second search, which ignores delay and shared nodes, and is proved to finish and to meet that check.

## What's only tested
- That the search for the best pair finishes, trips no guard in the library and passes its check. The tests have networks of up to 150 nodes, and a grid of 179,400 links.
- That a plan has the fewest shared nodes and the least delay, against a search of all pairs in 3,000 small networks. Also its `shared_nodes`, and its routes' delays.
- That `hold` counts ordinary jitter exactly once, that far-off odd copies change it by nothing at all, and that an ordinary timing isn't refused as out of range.
- That a 16-bit timing fits the paths' true difference, if the expected one is within half a cycle of it.
- That 2 ns is enough for rounding.
- That an odd copy which comes first doesn't spoil the measurement of paths that are 7 ms apart.
- That a review is given the right copies' delays, and that the merger takes up its aim, hold and findings. Also which of two paths is the slower, the new expected difference, `shift_to_go` and `finding`. These are compared with a slow model.
- That a perfect path keeps the picture when the other is rerouted and turns lossy at once, with a margin of 1 ms. Also that the feed comes back after an outage with stuck copies, unless those carried it.
- The defaults of `max_difference`, `max_jitter`, `Following` and `Tolerance`, and that `Merger.following` uses the `Tolerance` that you give it.
- That steady loss over a long run raises a warning only above the tolerance. What each miss and delivery counts for is proved.
- `Meter.difference`, the merger's `difference`, `slack` and `next_release`, the rest of the sender, and the simulation.
- That nothing outside the planner panics. Some indexes and sums are checked at run time. Following is only tried with a margin and an expected difference of up to a few seconds.

That memory doesn't grow as a merger follows was only measured by hand, over 90 minutes of a feed whose ring and overflow kept changing.
