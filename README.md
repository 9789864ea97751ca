# seamless
This package keeps a live feed going through a cut fiber. It finds two routes with no link in common, sends every packet along both, and merges the copies into one steady feed. It warns you when one path stops protecting the other, which the picture alone would never show.

It does no input or output, and reads no clock. You pass it the time in nanoseconds, and carry the packets over its simulated network or your own.

## How it works
The two paths are called red and blue. Before the feed goes on air, a `Meter` measures how long each takes. It ignores a few **odd** copies, such as one that was misnumbered or stuck in a queue. A path's **spread** is its greatest delay less its least, apart from those.

The meter gives a `Merger` its timing, which has a release time for every packet. A packet has its **turn** when you poll at or after that time, and it then comes out or is reported lost. The quicker path's copies have to wait for the slower path's, and the wait that's allowed for is the **hold**. It covers the difference in delay, the jitter, and a **margin** that you choose on each side.

Waiting packets are kept in a **ring** that's just large enough for the hold. A copy that comes sooner than that waits in an overflow table. One that's over `max_early` sooner, which is usually a second, is refused as a **stray**.

A path has a **miss** when a turn comes without its copy. It has failed once it has 8 misses against it, and a poll then warns you. Each 1,000 copies in time cancel one miss, and the path is trusted again when none is left. A `Tolerance` sets both numbers.

## An example
In your own project, run `stet add DIR league/seamless`, where DIR is this folder. Save this program as src/main.stet, and run it with `stet run src/main.stet`. It cuts the quicker route in the middle of a feed.

```stet
import league/seamless {
  Fault, FeedId, Merger, Meter, Network, Plan, Rate, Schedule, Sender, Simulation, millisecond,
  second,
}

fn main() {
  var network = Network()
  direct = network.connect("Stadium", "Studio", 2 * millisecond)
  network.connect("Stadium", "Lyon", 4 * millisecond)
  network.connect("Lyon", "Studio", 8 * millisecond)
  plan = Plan.disjoint(network, "Stadium", "Studio")

  var fibers = Simulation<Text>.new(network, plan)
  fibers.add_fault(Fault { link: direct, effect: :cut, from: 2 * second })

  ours = FeedId(7)    // Choose a different id for each feed.
  rate = Rate(1_000)  // Packets a second.
  var sender = Sender(ours, Schedule { rate, start: 0 })
  for frame in 0..4_000 {
    now = sender.next_send()
    sender.send((leg, feed, sequence) => fibers.transmit(leg, feed, sequence, "frame {frame}", now))
  }

  // Measure both paths for a second before going on air.
  var meter = Meter(ours, rate)
  while fibers.deliver(second) is some(got) {
    meter.record(got.leg, got.feed, got.sequence, got.time)
  }

  timing = meter.timing(margin: millisecond, expected_difference: plan.difference())

  var merger = Merger<Text>.new(ours, timing), shown = 0
  while merger.next_release() < 4 * second {
    now = merger.next_release()
    while fibers.deliver(now) is some(got) {
      merger.receive(got.leg, got.feed, got.sequence, got.payload, got.time)
    }

    while merger.poll(now) is some(event) {
      match event {
        :packet(_, _payload) => shown += 1
        :lost(sequence) => Console.print("lost packet {sequence}")
        :protection(:only(leg)) => Console.print("only {leg} is left")
        :protection(:neither) => Console.print("both paths have failed")
        :protection(:both) => Console.print("protected again")
      }
    }
  }

  Console.print("{shown} packets, through a ring of {merger.ring_size()}")
}
```
```text
only blue is left
2988 packets, through a ring of 13
```
`Plan.disjoint` fails if every route needs some link, and `Plan.least_shared` then shares just the links that it has to. Give the meter a margin that covers jitter and the time between your polls. On air, the merger's `counts`, `slack` and `difference` tell you each path's troubles, how early its latest copy was, and how much slower blue is.

demo/main.stet is a longer match, with four kinds of trouble. Build it with `stet build demo/main.stet -o tmp/demo`, and run `tmp/demo`.

## When to follow the paths
That merger keeps the schedule that it started with, which suits fixed routes whose ends share a clock, as by PTP or GPS. Choose following if the sender's clock can drift or a path can be rerouted, since the slower path would soon stop being any protection. Import `Following`, and make the merger like this:

```stet
  settings = Following { margin: millisecond, expected_difference: plan.difference() }
  var merger = Merger<Text>.following(ours, timing, settings), shown = 0
```

After each second's worth of turns, a **review** measures the paths again. It sets a new hold, and an **aim**, which is the schedule that would release each packet the margin after its slowest copy. The schedule moves toward the aim a little at each turn, so by default 5 ms takes 10 seconds. It only **jumps** there after a whole second of losses. Receiving a copy never moves it, so you can still sleep until `next_release()`.

| Setting | Default | What it is |
|-|-|-|
| `margin` | | The time to spare after the slowest copy, and before the quickest. |
| `expected_difference` | | How much slower blue is than red, until a review has used both. |
| `slew_ppm` | 500 | How fast the schedule may move, from 1 to 100,000 parts per million. Check a number from outside with `Slew.of`. |
| `max_jitter` | 10 ms | The most that a path's spread may be. |
| `max_hold` | 100 ms | The longest hold. It takes the hold's place in every limit that names `max_early`. |

A review leaves out a path that's `:unheard`, or `:unsteady` because its spread is over `max_jitter`. If two steady paths need more than `max_hold`, it leaves out the one with the worse record of misses, or on a tie the slower, as `:too_slow` or `:too_quick`. `merger.finding(leg)` tells you which, and `merger.shift_to_go()` says how far the schedule still has to move.

## When to use 16 bits
Sequence numbers have 32 bits by default. Choose 16 only if your encoder numbers its packets that way, as RTP does. Tell the meter, and the sender if you use one:

```stet
  var sender = Sender(ours, Schedule { rate, start: 0, width: :bits16 })
  var meter = Meter(ours, rate, width: :bits16)
```

The timing's `Schedule` carries that `width` to the merger. Pass numbers just as they come, since only their low 16 bits count. The numbers repeat after a **cycle** of 65,536 packets, so read the limits below if your feed is fast. The default `max_early` is the time of 4,096 packets, rounded down, if that's under a second.

| Packets a second | A cycle | The default `max_early` | The most that the hold and `max_early` can add up to |
|-|-|-|-|
| 1,000 | 65.5 s | 1 s | 32.7 s |
| 30,000 | 2.18 s | 136.5 ms | 1.09 s |
| 1,000,000 | 65.5 ms | 4.096 ms | 32.7 ms |

## What's proved
These are SPEC.md's promises, and the top of proved.stet names the law behind each.
1. **If either copy arrives before its release time, the packet comes out exactly once and in order.** The exceptions are a stray, and a packet whose turn had passed before the schedule moved. It isn't promised that a healthy path's copies are never strays, and "Limits" says when they can be.
2. **Two routes with no shared link are found whenever they exist** between two different nodes. Otherwise `least_shared` only shares links that no route can avoid. The search for the best pair isn't proved. Every call checks that its routes are real and share no link that they could avoid, and a proved search takes over if they fail.
3. **Wraparound never makes a fresh packet look like a duplicate,** so long as every copy comes within half a cycle of its release time. At a million packets a second, that's 35 minutes with 32 bits, but 33 ms with 16.
4. **The ring is less than two slots larger than the hold needs.** If both paths were heard, and all but a few of each one's measured delays vary by at most some jitter, the meter's hold is at most their difference, plus three times that jitter, plus twice the margin and 4 ns for rounding. A merger that follows never has a hold over `max_hold`.
5. **You're warned when protection is lost.** A path fails if it has the tolerance's number of misses before it has delivered enough to cancel one, and the next poll says so. A trusted path that brings every packet in time raises no warning, and a failed one is trusted again just when it has canceled its misses. This also assumes that copies come within half a cycle, and a stray doesn't count as brought.

These are proved too:
- **Merging.** No packet comes out ahead of its time, and the payload is that of its first accepted copy. Only nudges move the schedule of a merger that doesn't follow. Another feed's copy never comes out, counts as protection or changes a meter.
- **Measuring.** All but a few of the copies that a meter kept fit its timing, with the margin on both sides. Unless it's refused for an unheard path, a timing is refused as unsteady just when a spread is over `max_jitter`.
- **Following.** Apart from nudges and jumps, the schedule moves by less than the slew allows, plus 1 ns. A review never gives up a steady path for one with a worse record. Its aim leaves the margin after a used path's copies, apart from odd ones, and the room that it leaves for the other path never makes strays of those.
- **16 bits.** The sender and the merger count from 0 to 65,535 without a gap. A copy that comes after its turn is refused until it's late by a cycle, less the hold (or `max_hold`) and `max_early`.

The proofs are about calls that return. Those on a merger cover any series of `receive`, `poll` and `nudge` calls, with Int payloads. Only the planner is proved not to panic, unless a guard fails inside Stet's `graph` library or a route would take 292 years.

## What's only tested
- **The best plan.** A plan has the fewest shared nodes and then the least delay, which is checked against all pairs of routes in 3,000 small networks. That the search finishes is tested on up to 179,400 links.
- **Following as a whole.** A slow model checks that a review is given the right delays and count of losses, and that the merger takes up its answer. It also checks which path is the slower, the new expected difference, `shift_to_go` and `finding`. Recovery from reroutes and outages is tested by playing them.
- **The meter's finer points.** Tests show that the hold counts jitter just once, that far-off odd copies don't change it, and that 2 ns on each side is enough for rounding. They also show that a 16-bit timing fits the true difference, if the expected one is within half a cycle of it.
- **The rest.** That includes the simulation, the sender's pace, `difference`, `slack`, `next_release`, warnings under long steady loss, the `Tolerance` that you give `Merger.following`, and every default but `max_early`'s.
- **Panics outside the planner.** Some indexes and sums are checked at run time. Following is only tried with a margin and an expected difference of up to a few seconds.

That memory doesn't grow as a merger follows was only measured by hand, over 90 minutes of a feed.

## Limits
### Measuring
- **A spread over `max_jitter` is refused** with `:unsteady(leg, spread)`, and the default is 10 ms. Measure again with a new `Meter`, since the old one remembers the stall. Or ask for `timing(margin, max_jitter: spread)`, and accept a larger ring and more delay.
- **Drift counts as jitter.** Unless both ends share a clock, measure for seconds and not minutes.
- **Only 16 quick and 16 slow copies on each path can be odd,** and any more count in its spread. Measure at least 160 copies on the busier path to get that full allowance.
- **If one path is over `max_difference` late, one lost packet can make the meter drop the healthy one.** The feed then goes off air when the late path is mended. Raise the meter's `max_difference` from its default of a second, or record just the healthy path and give `timing` the expected difference.

### On air
- **Two senders with one `FeedId` can't be told apart,** so one's packets can go on air in place of the other's. Give each feed its own id, and carry it with every copy.
- **A merger that doesn't follow can't keep up with drift.** Use `nudge` to keep `slack` level, a little at a time, since `slack` is from one copy. A path has none once it's silent or behind for the hold plus `max_early`, so go by the other then.
- **A path that gets quicker just before the start can be reported as failed,** since the meter took its first copies. It's trusted again once it has canceled those misses.
- **The slower path starts with some `late` in its `counts`,** for packets that the meter had by the other. Go by how much the count grows.

### Following
- **A `max_hold` that's too low is refused.** Make it at least the timing's hold, or you get `HoldOverLimit`. Make it at least twice the margin plus the expected difference without its sign, or you get `SettingsOverLimit`.
- **It has its own `max_jitter`.** If you raise the meter's, raise that too, or the jittery path's protection is lost.
- **It forgets jitter after a second,** even if the meter allowed for it. Give `Following` a margin that covers rarer bursts, including the sender's.
- **Its margin has to cover over a second's drift,** or the slower path's copies are late. Allow 200 µs more for 100 ppm.
- **It doesn't follow paths that fall over `max_hold` plus `max_early` behind.** By default that's 1.1 s, but 241 ms for a 16-bit feed of 29,000 packets a second. Raise either limit, or measure again.
- **It doesn't follow paths that get so much quicker at once that their copies are strays.** So if stuck copies carry the feed for over half a second after a jump, it keeps their aim, and stays off air when the paths are mended. With a low `max_hold` and `max_early`, a change of a few milliseconds is enough. Raise either limit, or measure again.
- **A path that's too slow keeps missing,** so it isn't chosen if the other turns lossy later. Give a `max_hold` that fits both.
- **One packet a second prevents the jump,** so a feed that's nearly all lost only recovers at the slew. Nudge by `shift_to_go()` while both paths have failed.
- **A review that resizes the ring moves every slot within one poll.** For 14,000 slots that took 0.05 ms with buffer numbers as payloads, and 2 ms with arrays, so give a fast feed buffer numbers.

### Fast 16-bit feeds
- **The hold and `max_early` have to span under half a cycle,** with either width, or you get `HoldTooLong`. By default that leaves 28,671 packets for the hold, so above about 286,000 a second, give a merger that follows a lower `max_hold`.
- **A copy that's most of a cycle late goes on air in place of the next packet with its number,** and counts as protection. By default that takes 64.5 s at 1,000 packets a second, 2.05 s at 30,000 and 61 ms at a million, each less the hold. A higher `max_early` brings it closer. Use 32 bits if a copy could be that late.
- **Paths that are over half a cycle apart are measured a cycle out,** and wrong packets would then fill one path's losses. One odd first copy can do the same. Always give `Meter.timing` the expected difference, so that it refuses a measurement that's over half a cycle from it, with `:cycle_out(measured)`. Measure again, and if the paths really are that far apart, use 32 bits.

### Other
- **A start or a nudge near the ends of the clock can panic.** Keep a schedule's start well within 2^62 ns of zero, after all nudges.
- **A pattern that takes a `Schedule` apart has to name `width`,** or end with `..`.
- **A simulation looks at all of a link's faults for each copy,** so thousands of them take minutes. Use a new `Simulation` for each part of a long match.
- **A simulation can reorder copies that are sent at the same time.** Send them at least 1 ns apart.

## Speed
A payload can be any type. These are typical times for a packet, with both its copies, on a machine whose runs vary by up to 40%:

| Payload | Not following | Following a drifting sender |
|-|-|-|
| A buffer's number, at 10 Gb/s | 22 ns | 31 ns |
| The same, with 16-bit sequence numbers | 21 ns | 31 ns |
| An array of 1,316 bytes, at 100 Mb/s | 86 ns | 91 ns |
| The same, at 10 Gb/s | 93 ns | 124 ns |

Planning takes a second for a million links. bench/main.stet measures all of these.
