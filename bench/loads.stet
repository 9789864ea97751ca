// Large loads, each of which checks its results and prints how long it took.
import random
import seamless { FeedId, Merger, Network, Plan, Rate, Schedule, Timing, millisecond, second }

const ours = FeedId(7)
const difference = 20 * millisecond

// Merges `seconds` of a feed. Red is cut for the second half, and blue trails it throughout.
pub fn time_feed<Payload: Owned>(
  title: Str,
  per_second: Int,
  seconds: Int,
  make: fn(Int) -> Payload,
  mark_of: fn(Payload) -> u8,
) {
  (count, interval) = (per_second * seconds, second / per_second)
  lag = difference / interval
  schedule = Schedule { rate: Rate(per_second), start: difference, first_sequence: 0xffff_0000 }
  var merger = Merger<Payload>.new(ours, Timing { schedule, hold: difference }), released = 0

  start = Clock.monotonic()
  for tick in 0..count + lag {
    now = tick * interval
    if tick < count / 2 {
      merger.receive(:red, ours, schedule.sequence_of(tick), make(tick), now)
    }

    if tick >= lag {
      merger.receive(:blue, ours, schedule.sequence_of(tick - lag), make(tick - lag), now)
    }

    while merger.poll(now) is some(event) {
      :packet(_, payload) = event else continue
      if mark_of(payload) != u8.wrap(released) { panic("a packet is missing or out of order") }
      released += 1
    }
  }

  elapsed = Clock.monotonic() - start
  if released != count { panic("a packet is missing") }
  each_ns = F64(elapsed.micros()) * 1000.0 / F64(count)
  Console.print(
    "{title}: {count.with_commas()} packets in {elapsed}, {each_ns.to_fixed(1)} ns each"
  )
  Console.print("  {merger.ring_size()} slots for a difference of {lag} packets")
}

// A plan with more than `least_delay` in all means that the search failed, and the survey stood in.
pub fn time_grid(side: Int, least_delay: Int) {
  var network = Network(), rng = random.new(1)
  for x in 0..side {
    for y in 0..side {
      if x > 0 {
        network.connect("{x - 1},{y}", "{x},{y}", u32(rng.below(millisecond)))
      }

      if y > 0 {
        network.connect("{x},{y - 1}", "{x},{y}", u32(rng.below(millisecond)))
      }
    }
  }

  start = Clock.monotonic()
  plan = Plan.disjoint(network, "0,0", "{side - 1},{side - 1}")
  elapsed = Clock.monotonic() - start
  Console.print("Plan: {network.links.size.with_commas()} links in {elapsed}")
  Console.print("  routes of {plan.red.links.size} and {plan.blue.links.size} links")
  if plan.red.delay + plan.blue.delay != least_delay { panic("the routes aren't the quickest") }
}

// Every other hop has a single link, which both routes have to share.
pub fn time_chain(hops: Int) {
  var network = Network()
  for hop in 0..hops {
    for _ in 0..=hop % 2 { network.connect("{hop}", "{hop + 1}", u32.max_value()) }
  }

  start = Clock.monotonic()
  plan = Plan.least_shared(network, "0", "{hops}")
  Console.print("Plan: a chain of {hops.with_commas()} hops in {Clock.monotonic() - start}")
  if plan.shared_links.size != hops.ceil_div(2) { panic("the wrong links are shared") }
}
