// A second stadium started with ours, and so numbers its packets alike.
import seamless {
  Counts, FeedId, Leg, Merger, Protection, Rate, Schedule, Timing, millisecond, second,
}
import ./usual_feed { Arrival, arrival, measure, our_copies, ours, theirs }

// Each payload says whose packet it is, and which.
type Payload = (FeedId, Int)

data Broadcast {
  merger: Merger<Payload>,
  shown: List<Payload> = [],
  warnings: List<(Int, Protection)> = [],  // Each has the packet whose turn came just before it.
}

// Measures for a second, and then stays on air until packet 4,999 has had its turn.
fn broadcast(copies: [Arrival]) -> Broadcast {
  var seen = Broadcast { merger: Merger<Payload>.new(ours, measure(copies).timing(millisecond)) }
  var to_come = copies.filter(got => got.time >= second).sorted_by(got => -got.time), turn = 0
  while turn < 4_999 {
    now = seen.merger.next_release()
    while to_come.last() is some(got) and got.time <= now {
      seen.merger.receive(got.leg, got.feed, u32(got.packet), (got.feed, got.packet), got.time)
      _ = to_come.pop()
    }

    while seen.merger.poll(now) is some(event) {
      if event is :packet(_, payload) { seen.shown.push(payload) }
      match event {
        :packet(sequence, _) | :lost(sequence) => turn = sequence
        :protection(news) => seen.warnings.push((turn, news))
      }
    }
  }

  seen
}

fn Broadcast.is_our_whole_match(self) -> Bool {
  @shown == List<Payload>.filled_by(5_000 - 995, at => (ours, 995 + at))
}

test "another feed that leaks onto a path stays off the air" {
  leak = List.filled_by(1_000, at => arrival(:red, theirs, 2_000 + at, 3))
  seen = broadcast(our_copies(5_000) + leak)
  expect seen.is_our_whole_match() and seen.warnings == []
  expect seen.merger.counts(:red) == Counts { foreign: 1_000 }
  expect seen.merger.counts(:blue).foreign == 0
}

test "a path that's switched to another feed is reported, just as if it were cut" {
  var cut = List<Arrival>(), switched = List<Arrival>()
  for got in our_copies(5_000) {
    if got.leg is :blue and got.packet >= 2_000 {
      switched.push(Arrival { ..got, feed: theirs })
    } else {
      cut.push(got)
    }
  }

  seen = broadcast(if each(false, true) { cut + switched } else { cut })
  expect seen.is_our_whole_match()
  expect seen.warnings == [(2_007, :only(:red))]
}

test "another feed isn't measured, even if it comes first and is the majority" {
  others = Leg.all.flat_map(leg => List.filled_by(1_000, packet => arrival(leg, theirs, packet, 1)))
  meter = measure(our_copies(1_000) + others + others)
  schedule = Schedule { rate: Rate(1_000), start: 1_008 * millisecond, first_sequence: 995 }
  expect meter.timing(millisecond) == Timing { schedule, hold: 9 * millisecond }
  expect meter.difference() == 7 * millisecond
}

test "a path that only brings another feed is unheard" {
  meter = measure(our_copies(1_000).map(got => {
    Arrival { ..got, feed: if got.leg is :blue { theirs } else { ours } }
  }))

  expect meter.timing(millisecond) fails :unheard(:blue)
  expect meter.timing(millisecond, expected_difference: 7 * millisecond).hold == 9 * millisecond
}
