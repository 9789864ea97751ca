// A few odd copies among those that are measured mustn't change how the feed goes on air.
import seamless {
  Leg, Merger, Meter, Rate, Schedule, SequenceWidth, Timing, microsecond, millisecond, second,
}
import ./usual_feed { Arrival, Change, Feed, cut, ours, usual_delay }

const interval = 100 * microsecond

// The paths are measured between these times.
const joined = 1 * second
const on_air = 2 * second

// Sequence numbers wrap while the paths are being measured.
fn feed_with(odd: [Arrival], changes: [Change] = []) -> Feed {
  var feed = Feed(changes, Rate(10_000), first_sequence: u32.wrap(-13_000))
  for arrival in odd { feed.add(arrival) }
  feed
}

// A copy that's this much slower than its path, or quicker if that's negative.
fn odd_copy(leg: Leg, extra: Int, time: Int) -> Arrival {
  Arrival { leg, packet: (time - usual_delay(leg) - extra) / interval, time }
}

// Packet 19,950 is the first that red hasn't brought. It's released 13 ms after it's sent.
fn right_timing() -> Timing {
  schedule = Schedule {
    rate: Rate(10_000),
    start: 19_950 * interval + 13 * millisecond,
    first_sequence: 6_950,
  }

  Timing { schedule, hold: 9 * millisecond }
}

test "one misnumbered packet or slow copy changes neither the ring nor the start" {
  extra = each(-900 * millisecond, -2 * millisecond, 400 * millisecond)
  time = each(joined, on_air - second / 2, on_air - interval)
  meter = feed_with([odd_copy(each(Leg.all), extra, time)]).measure(joined, on_air)
  expect meter.timing(margin: millisecond) == right_timing()
  expect meter.difference() == 7 * millisecond
}

test "after a misnumbered packet, only the copies of measured packets are late" {
  var feed = feed_with([odd_copy(:red, -900 * millisecond, on_air - second / 2)])
  var merger = Merger<Int>.new(ours, feed.measure(joined, on_air).timing(margin: millisecond))
  while feed.deliver(on_air + second - 1) is some(got) {
    merger.receive(got.leg, ours, feed.number_of(got.packet), got.packet, got.time)
    while merger.poll(got.time) is some(event) { expect event is :packet(_, _) }
  }

  expect merger.ring_size() == 91 and merger.overflow_size() == 0
  expect merger.counts(:red).late == 0 and merger.counts(:blue).late == 70
}

test "sixteen slow copies are odd, and a seventeenth makes them part of the path" {
  (count, hold) = each((16, 9 * millisecond), (17, 409 * millisecond))
  odd = List.filled_by(
    count,
    at => odd_copy(:blue, 400 * millisecond, on_air - (at + 1) * interval),
  )

  meter = feed_with(odd).measure(joined, on_air)
  expect meter.timing(margin: millisecond, max_jitter: second).hold == hold
}

test "a misnumbered packet doesn't pass for a path that's down" {
  misnumbered = odd_copy(:blue, -900 * millisecond, on_air - second / 2)
  meter = feed_with([misnumbered], [cut(:blue, from: 0)]).measure(joined, on_air)
  expect meter.difference() is none
  expect meter.timing(millisecond) fails :unheard(:blue)
  expect meter.timing(millisecond, expected_difference: 7 * millisecond) == right_timing()
}

test "a misnumbered packet that comes first doesn't make either path a stray" {
  extra = each(-2_000, -1_000, -995, -993, 995, 1_000, 1_003, 1_007, 2_000) * millisecond
  meter = feed_with([odd_copy(each(Leg.all), extra, joined)]).measure(joined, on_air)
  expect meter.timing(margin: millisecond) == right_timing()
}

// Measures 30 ms of a feed so fast that half a cycle of 16-bit numbers is within `max_difference`.
// The copy at `odd_at` is numbered this many packets `behind`.
fn fast_timing(per_second: Int, width: SequenceWidth, odd_at: Int, behind: Int) -> Timing {
  apart = second / per_second
  var meter = Meter(ours, Rate(per_second), width: width)

  // Red's copy comes last, so the packet after the newest is the first that can't have come yet.
  for at in 0..=300 {
    (leg, time) = (Leg.all[at % 2], 20 * millisecond + at * interval)
    packet = (time - usual_delay(leg)) / apart - if at == odd_at { behind } else { 0 }
    meter.record(leg, ours, u32.wrap(packet), time)
  }

  meter.timing(margin: millisecond)
}

test "an odd 16-bit copy doesn't put the paths a cycle apart, even if it's half a cycle off" {
  (per_second, odd_at) = (each(40_000, 100_000, 1_000_000), each(0, 1, 2, 150))
  usual = fast_timing(per_second, :bits32, odd_at, behind: 0)
  for behind in 8_192..57_344 by 128 {
    expect fast_timing(per_second, :bits16, odd_at, behind)
      == Timing { ..usual, schedule: Schedule { ..usual.schedule, width: :bits16 } }
  }
}
