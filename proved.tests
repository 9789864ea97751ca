// Some of the laws only speak of runs that meet a condition. These tests show that real runs do.
import ./src/merger { Timing }
import ./src/protection { Tolerance }
import ./src/schedule { Rate }

const ours = FeedId(7)

// Packets are due at 100, 110, 120 and so on. Two misses fail a path, and six deliveries mend it.
fn new_merger() -> Merger<Int> {
  schedule = Schedule { rate: Rate(1, per: 10), start: 100, first_sequence: 0xffff_fffd }
  Merger<Int>.new(ours, Timing { schedule, hold: 30 }, 50, Tolerance {
    misses: 2,
    deliveries_per_miss: 3,
  })
}

// The calls for these packets, when each comes in time by each of `legs`.
fn feed(legs: [Leg], from: Int, until: Int, id: FeedId = ours) -> List<Call> {
  var calls = List<Call>()
  for index in from..until {
    time = 100 + 10 * index
    for leg in legs {
      calls.push(:receive(Arrival { leg, feed: id, index, payload: index, time }))
    }

    calls.extend([:poll(time), :nudge(1), :poll(time), :nudge(-1)])
  }

  calls
}

test "a path fails, is mended, and is then left alone when the other one fails" {
  var merger = new_merger()
  expect news_while_path_delivers(edit merger, :blue, feed([:red, :blue], 0, 5)) == []
  expect stays_useless(edit merger, :blue, feed([:red], 5, 9))
  expect merger.protection() == :only(:red)
  expect news_while_path_delivers(edit merger, :blue, feed([:red, :blue], 9, 14)) == []
  expect news_while_path_delivers(edit merger, :blue, feed([:red, :blue], 14, 15)) == [:both]
  expect news_while_path_delivers(edit merger, :blue, feed([:blue], 15, 20)) == [:only(:blue)]
  expect news_while_path_delivers(edit merger, :blue, feed([:red], 20, 21)) is none
}

test "a run across the wrap gives every packet its turn, and the next copy is fresh" {
  var merger = new_merger()
  expect run(edit merger, feed([:blue, :red], 2, 4))
    == [:lost(0xffff_fffd), :lost(0xffff_fffe), :packet(0xffff_ffff, 2)]

  got = Arrival { leg: :red, feed: ours, index: 6, payload: 6, time: 150 }
  expect verdict_on_fresh_packet(edit merger, feed([:red], 4, 6), got) == :accepted
}

test "another feed's copies are no protection, and don't come out" {
  var merger = new_merger()
  expect stays_useless(edit merger, :blue, feed([:blue], 0, 4, id: FeedId(8)))
  expect merger.protection() == :neither
  expect not shows_foreign_payload(edit merger, feed([:red], 4, 8, id: FeedId(8)), payload: 5)
}
