// Large loads, each of which checks its results and prints how long it took.
import random
import seamless {
  FeedId, Following, Leg, Merger, Meter, Network, Plan, Rate, Schedule, SequenceWidth, Timing,
  microsecond, millisecond, second,
}

const ours = FeedId(7)
const difference = 20 * millisecond

// How a merger keeps to its paths.
pub type Mode = fixed | following

// Merges `seconds` of a feed. Red is cut for the second half, and blue trails it throughout. For a
// merger that follows, the sender is 20 ppm slow, so the schedule has to keep moving.
pub fn time_feed<Payload: Owned>(
  title: Str,
  mode: Mode,
  per_second: Int,
  seconds: Int,
  make: fn(Int) -> Payload,
  mark_of: fn(Payload) -> u8,
  width: SequenceWidth = :bits32,
) {
  (count, interval) = (per_second * seconds, second / per_second)
  lag = difference / interval
  margin = if mode is :following { millisecond } else { 0 }
  rate = Rate(per_second)
  schedule = Schedule { rate, start: difference + margin, first_sequence: 0xffff_0000, width }
  timing = Timing { schedule, hold: difference + 2 * margin }

  // At a million packets a second, half a cycle of 16-bit numbers is under 33 ms.
  max_early = if width is :bits16 { 5 * millisecond } else { second }
  var settings = Following { margin, expected_difference: difference }, released = 0
  if width is :bits16 { settings.max_hold = 25 * millisecond }
  var merger = match mode {
    :fixed => Merger<Payload>.new(ours, timing, max_early)
    :following => Merger<Payload>.following(ours, timing, settings, max_early)
  }

  start = Clock.monotonic()
  for tick in 0..count + lag + margin / interval {
    var now = tick * interval
    if mode is :following { now += now / 50_000 }
    if tick < count / 2 {
      merger.receive(:red, ours, schedule.sequence_of(tick), make(tick), now)
    }

    if lag <= tick < count + lag {
      merger.receive(:blue, ours, schedule.sequence_of(tick - lag), make(tick - lag), now)
    }

    while merger.poll(now) is some(event) {
      :packet(_, payload) = event else continue
      if mark_of(payload) != u8.wrap(released) { panic("a packet is missing or out of order") }
      released += 1
    }
  }

  elapsed = Clock.monotonic() - start
  if released != count { panic("a packet is missing") }
  each_ns = F64(elapsed.micros()) * 1000.0 / F64(count)
  Console.print(
    "{title}, {mode}: {count.with_commas()} packets in {elapsed}, {each_ns.to_fixed(1)} ns each"
  )
  Console.print("  {merger.ring_size()} slots for a difference of {lag} packets")
}

// A million packets a second, where red takes 5 ms, and blue 12 ms until it's rerouted to take 17.
// Checks every release, and times the polls that hold a review, since they may resize the ring.
pub fn time_reroute<Payload: Owned>(title: Str, make: fn(Int) -> Payload) {
  var meter = Meter(ours, Rate(1_000_000)), next_copy = [0, 0]
  for leg in Leg.all {
    while arrival(leg, next_copy[Int(leg)]) < second {
      packet = next_copy[Int(leg)]
      meter.record(leg, ours, u32(packet), arrival(leg, packet))
      next_copy[Int(leg)] += 1
    }
  }

  settings = Following { margin: millisecond, expected_difference: 7 * millisecond }
  var merger = Merger<Payload>.following(ours, meter.timing(millisecond), settings)
  var slowest_review = 0s
  first = Int(merger.schedule.first_sequence)
  for packet in first..16_000_000 {
    now = merger.next_release()
    for leg in Leg.all {
      while arrival(leg, next_copy[Int(leg)]) <= now {
        sent = next_copy[Int(leg)]
        merger.receive(leg, ours, u32(sent), make(sent), arrival(leg, sent))
        next_copy[Int(leg)] += 1
      }
    }

    start = if (packet + 1 - first) % 1_000_000 == 0 { Clock.monotonic() } else { none }
    if merger.poll(now) is not some(:packet(_, _)) { panic("a packet is missing") }
    if start is some(time) {
      slowest_review = max(slowest_review, Clock.monotonic() - time)
    }

    while merger.poll(now) is not none {}

    // The review after packet 3,994,999 sets the aim, and each turn then moves half a nanosecond.
    later = ((packet - 3_994_999) / 2).clamp(0, 5 * millisecond)
    if now != packet * microsecond + 13 * millisecond + later { panic("a release is off its time") }
  }

  Console.print("{title}: the slowest review took {slowest_review}")
}

fn arrival(leg: Leg, packet: Int) -> Int {
  delay_ms = if leg is :red { 5 } else if packet < 3_000_000 { 12 } else { 17 }
  packet * microsecond + delay_ms * millisecond
}

// A plan with more than `least_delay` in all means that the search failed, and the survey stood in.
pub fn time_grid(side: Int, least_delay: Int) {
  var network = Network(), rng = random.new(1)
  for x in 0..side {
    for y in 0..side {
      if x > 0 {
        network.connect("{x - 1},{y}", "{x},{y}", u32(rng.below(millisecond)))
      }

      if y > 0 {
        network.connect("{x},{y - 1}", "{x},{y}", u32(rng.below(millisecond)))
      }
    }
  }

  start = Clock.monotonic()
  plan = Plan.disjoint(network, "0,0", "{side - 1},{side - 1}")
  elapsed = Clock.monotonic() - start
  Console.print("Plan: {network.links.size.with_commas()} links in {elapsed}")
  Console.print("  routes of {plan.red.links.size} and {plan.blue.links.size} links")
  if plan.red.delay + plan.blue.delay != least_delay { panic("the routes aren't the quickest") }
}

// Every other hop has a single link, which both routes have to share.
pub fn time_chain(hops: Int) {
  var network = Network()
  for hop in 0..hops {
    for _ in 0..=hop % 2 { network.connect("{hop}", "{hop + 1}", u32.max_value()) }
  }

  start = Clock.monotonic()
  plan = Plan.least_shared(network, "0", "{hops}")
  Console.print("Plan: a chain of {hops.with_commas()} hops in {Clock.monotonic() - start}")
  if plan.shared_links.size != hops.ceil_div(2) { panic("the wrong links are shared") }
}
