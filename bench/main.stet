// Times the merger on a whole match, and the planner on a very large network.
import random
import seamless { Merger, Network, Plan, Rate, Schedule, Timing, millisecond, second }

const difference = 20 * millisecond

// Merges `seconds` of a feed. Red is cut for the second half, and blue trails it throughout.
fn time_feed<Payload: Owned>(
  title: Str,
  per_second: Int,
  seconds: Int,
  make: fn(Int) -> Payload,
  mark_of: fn(Payload) -> u8,
) {
  (count, interval) = (per_second * seconds, second / per_second)
  lag = difference / interval
  schedule = Schedule { rate: Rate(per_second), start: difference, first_sequence: 0xffff_0000 }
  var merger = Merger<Payload>.new(Timing { schedule, hold: difference }), released = 0

  start = Clock.monotonic()
  for tick in 0..count + lag {
    now = tick * interval
    if tick < count / 2 {
      merger.receive(:red, schedule.sequence_of(tick), make(tick), now)
    }

    if tick >= lag {
      merger.receive(:blue, schedule.sequence_of(tick - lag), make(tick - lag), now)
    }

    while merger.poll(now) is some(event) {
      :packet(_, payload) = event else continue
      if mark_of(payload) != u8.wrap(released) { panic("a packet is missing or out of order") }
      released += 1
    }
  }

  elapsed = Clock.monotonic() - start
  if released != count { panic("a packet is missing") }
  each_ns = F64(elapsed.micros()) * 1000.0 / F64(count)
  Console.print(
    "{title}: {count.with_commas()} packets in {elapsed}, {each_ns.to_fixed(1)} ns each"
  )
  Console.print("  {merger.ring_size()} slots for a difference of {lag} packets")
}

fn time_grid(side: Int) {
  var network = Network(), rng = random.new(1)
  for x in 0..side {
    for y in 0..side {
      if x > 0 {
        network.connect("{x - 1},{y}", "{x},{y}", u32(rng.below(millisecond)))
      }

      if y > 0 {
        network.connect("{x},{y - 1}", "{x},{y}", u32(rng.below(millisecond)))
      }
    }
  }

  start = Clock.monotonic()
  plan = Plan.disjoint(network, "0,0", "{side - 1},{side - 1}")
  elapsed = Clock.monotonic() - start
  Console.print("Plan: {network.links.size.with_commas()} links in {elapsed}")
  Console.print("  routes of {plan.red.links.size} and {plan.blue.links.size} links")
}

fn main() {
  time_feed<[u8; 1316]>(
    "100 Mb/s for 90 minutes, as bytes",
    10_000,
    90 * 60,
    n => [u8.wrap(n); 1316],
    bytes => bytes[1315],
  )
  time_feed<[u8; 1316]>(
    "10 Gb/s for 30 seconds, as bytes",
    1_000_000,
    30,
    n => [u8.wrap(n); 1316],
    bytes => bytes[1315],
  )

  // This one uses every sequence number, and some of them twice.
  time_feed<u32>(
    "10 Gb/s for 90 minutes, as buffer numbers",
    1_000_000,
    90 * 60,
    n => u32.wrap(n),
    n => u8.wrap(n),
  )
  time_grid(700)
}
