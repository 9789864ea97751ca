// A second stadium started with ours, and so numbers its packets alike.
import seamless { Counts, Leg, Rate, Schedule, Timing, millisecond }
import ./studio { Studio }
import ./usual_feed { Arrival, Change, Feed, cut, theirs }

fn their_copy(leg: Leg, packet: Int, delay_ms: Int) -> Arrival {
  Arrival { leg, id: theirs, packet, time: (packet + delay_ms) * millisecond }
}

test "another feed that leaks onto a path stays off the air" {
  var studio = Studio([], settings: none)
  for packet in 2_000..3_000 { studio.feed.add(their_copy(:red, packet, delay_ms: 3)) }
  expect studio.play(4_999)[0].packet == 995
  expect studio.lost == [] and studio.warnings == []
  expect studio.merger.counts(:red) == Counts { foreign: 1_000 }
  expect studio.merger.counts(:blue).foreign == 0
}

test "a path that's switched to another feed is reported, just as if it were cut" {
  switched = Change { leg: :blue, from: 2_000, delay_ms: 12, id: theirs }
  var studio = Studio([each(cut(:blue, from: 2_000), switched)], settings: none)
  expect studio.play(4_999)[0].packet == 995
  expect studio.lost == [] and studio.warnings == [(2_007, :only(:red))]
}

test "another feed isn't measured, even if it comes first and is the majority" {
  var feed = Feed()
  for leg in [Leg.red, Leg.red, Leg.blue, Leg.blue] {
    for packet in 0..1_000 { feed.add(their_copy(leg, packet, delay_ms: 1)) }
  }

  meter = feed.measure()
  schedule = Schedule { rate: Rate(1_000), start: 1_008 * millisecond, first_sequence: 995 }
  expect meter.timing(millisecond) == Timing { schedule, hold: 9 * millisecond }
  expect meter.difference() == 7 * millisecond
}

test "a path that only brings another feed is unheard" {
  meter = Feed([Change { leg: :blue, from: 0, delay_ms: 12, id: theirs }]).measure()
  expect meter.timing(millisecond) fails :unheard(:blue)
  expect meter.timing(millisecond, expected_difference: 7 * millisecond).hold == 9 * millisecond
}
