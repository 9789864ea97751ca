// A feed whose numbers have 16 bits is measured and merged like any other.
import random
import seamless { Leg, Merger, Meter, Rate, SequenceWidth, Tolerance, millisecond, second }
import ./studio { Studio, usual_settings }
import ./usual_feed { Change, Feed, cut, ours, theirs }

test "the numbers can wrap while they're measured, and their higher bits don't count" {
  higher_bits = each(0, 0xabcd_0000)
  var meter = Meter(ours, Rate(1_000), width: :bits16)
  var feed = Feed(width: :bits16, first_sequence: 65_000)
  while feed.deliver(second - 1) is some(got) {
    number = Int(feed.number_of(got.packet)) + got.packet % 2 * higher_bits
    meter.record(got.leg, ours, u32(number), got.time)
  }

  var merger = Merger<Int>.new(ours, meter.timing(millisecond))
  expect meter.difference() == 7 * millisecond
  expect merger.hold == 9 * millisecond and merger.ring_size() == 10
  expect merger.schedule.first_sequence == 459 and merger.next_release() == 1_008 * millisecond
  merger.receive(:red, ours, 459, 995, now: second)
  expect merger.poll(1_008 * millisecond) == :packet(459, 995)
}

// The studio checks each turn's number and payload.
test "the feed stays on air through three wraps" {
  (misses, warned_after) = each((8, 65_537), (3, 65_532))
  changes = [cut(:red, from: 65_530), cut(:blue, from: 131_072, until: 131_073)]

  settings = each(some(usual_settings), none)
  var studio = Studio(changes, settings: settings, width: :bits16, tolerance: Tolerance { misses })
  expect studio.play(199_999).all(turn => turn.delay == 13 * millisecond)
  expect studio.lost == [131_072] and studio.warnings == [(warned_after, :only(:blue))]
}

test "copies on each side of the wrap get the usual verdicts" {
  var studio = Studio([], settings: each(some(usual_settings), none), width: :bits16)
  _ = studio.play(65_532)
  now = 65_545 * millisecond
  expect studio.merger.receive(:blue, ours, 65_530, -1, now) == :late
  expect studio.merger.receive(:blue, ours, 2, -1, now) == :duplicate
  expect studio.merger.receive(:blue, ours, 131_074, -1, now) == :duplicate
  expect studio.merger.receive(:blue, ours, 2_000, -1, now) == :stray
  expect studio.merger.receive(:blue, theirs, 2, -1, now) == :foreign
  _ = studio.play(68_000)
  expect studio.lost == [] and studio.warnings == []
}

test "a review measures a spread exactly across the wrap" {
  extra_ns = each(0, 1)
  uneven = Change { leg: :blue, from: 65_000, step: 2, delay_ms: 22, extra_ns }
  var studio = Studio([uneven], width: :bits16)
  _ = studio.play(65_994)
  expect studio.merger.finding(:red) == :used
  expect studio.merger.finding(:blue) == if extra_ns == 0 { :used } else { :unsteady }
}

const stalled_blue = Change { leg: :blue, from: 100_000, delay_ms: 1_300 }

test "a stalled path puts no old packets on air" {
  settings = each(some(usual_settings), none)
  var studio = Studio([stalled_blue], settings: settings, width: :bits16, per_second: 29_000)
  _ = studio.play(299_999)
  expect studio.lost == [] and studio.warnings == [(100_007, :only(:red))]
}

test "one stalled copy is a stray" {
  stuck = Change { ..stalled_blue, until: 100_001, delay_ms: 1_200 }
  settings = each(some(usual_settings), none)
  var studio = Studio([stuck], settings: settings, width: :bits16, per_second: 29_000)
  _ = studio.play(299_999)
  expect studio.lost == [] and studio.warnings == [] and studio.merger.counts(:blue).strays == 1
}

test "the default limits can follow 100,000 packets a second" {
  var studio = Studio([], width: :bits16, per_second: 100_000)
  expect studio.merger.max_wait == 140_960_000
  expect studio.play(209_999).all(turn => turn.delay == 13 * millisecond)
  expect studio.lost == [] and studio.warnings == []
}

// Runs a fast feed whose paths both take this much longer from packet 75,000.
fn after_slowing(extra_ms: Int, width: SequenceWidth) -> Studio {
  changes = [
    Change { leg: :red, from: 75_000, delay_ms: 5 + extra_ms },
    Change { leg: :blue, from: 75_000, delay_ms: 12 + extra_ms },
  ]

  var studio = Studio(changes, width: width, per_second: 25_000)
  _ = studio.play(249_999)
  studio
}

test "a fast feed follows paths that are within max_hold and max_early behind" {
  (extra_ms, width) = each<(Int, SequenceWidth)>((300, :bits32), (200, :bits32), (200, :bits16))
  studio = after_slowing(extra_ms, width)
  expect studio.lost == List.filled_by(49_875, at => 75_000 + at)
  expect studio.warnings == [(75_007, :neither), (132_874, :both)]
}

test "by default, a fast 16-bit feed doesn't follow paths that are 300 ms behind" {
  studio = after_slowing(300, :bits16)
  expect studio.lost == List.filled_by(175_000, at => 75_000 + at)
  expect studio.warnings == [(75_007, :neither)]
}

// Red and blue take this many nanoseconds throughout.
fn paths_taking(delays: [Int; 2]) -> List<Change> {
  Leg.all.map(leg => Change { leg, from: 0, delay_ms: 0, extra_ns: delays[Int(leg)] })
}

test "paths that are over half a cycle apart get no timing" {
  (rate, paths) = (Rate(1_000_000), paths_taking([5 * millisecond, 45 * millisecond]))
  expect Feed(paths, rate).measure().timing(millisecond, 40 * millisecond).hold == 42_000_000
  meter = Feed(paths, rate, :bits16).measure()
  expect meter.timing(millisecond, 40 * millisecond) fails :cycle_out(-25_536_000)
}

test "the expected difference may be just half a cycle off" {
  meter = Feed([], Rate(1_000_000), :bits16).measure()
  for furthest in [39_768_000, -25_768_000] {
    expect meter.timing(millisecond, furthest).hold == 9 * millisecond
    expect meter.timing(millisecond, furthest + furthest.sign()) fails :cycle_out(7_000_000)
  }
}

test "a roughly right expected difference never gets a wrong timing" (seed: u32) {
  var rng = random.new(seed)
  interval = 200 + rng.below(5_000)
  (rate, cycle) = (Rate(1, per: interval), 65_536 * interval)
  delays = [rng.below(2 * cycle), rng.below(2 * cycle)]
  difference = delays[1] - delays[0]
  expected = difference + rng.below(cycle / 2) * each(-1, 1)
  meter = Feed(paths_taking(delays), rate, :bits16, step: 997).measure()
  timing = meter.timing(0, expected) catch _ {
    expect difference.abs() > 32_767 * interval
    return
  }

  expect timing.hold == difference.abs()
}
