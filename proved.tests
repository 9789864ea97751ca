// Some of the laws only speak of runs that meet a condition. These tests show that real runs do.
import ./src/follower { Following }
import ./src/protection { Tolerance }
import ./src/schedule { Rate, Timing, millisecond }

const ours = FeedId(7)

// Packets are due at 100, 110, 120 and so on. Two misses fail a path, and six deliveries mend it.
fn new_merger() -> Merger<Int> {
  schedule = Schedule { rate: Rate(1, per: 10), start: 100, first_sequence: 0xffff_fffd }
  Merger<Int>.new(ours, Timing { schedule, hold: 30 }, 50, Tolerance {
    misses: 2,
    deliveries_per_miss: 3,
  })
}

// The calls for these packets, when each comes in time by each of `legs`.
fn feed(legs: [Leg], from: Int, until: Int, id: FeedId = ours) -> List<Call> {
  var calls = List<Call>()
  for index in from..until {
    time = 100 + 10 * index
    for leg in legs {
      calls.push(:receive(Arrival { leg, feed: id, index, payload: index, time }))
    }

    calls.extend([:poll(time), :nudge(1), :poll(time), :nudge(-1)])
  }

  calls
}

test "a path fails, is mended, and is then left alone when the other one fails" {
  var merger = new_merger()
  expect news_while_path_delivers(edit merger, :blue, feed([:red, :blue], 0, 5)) == []
  expect stays_useless(edit merger, :blue, feed([:red], 5, 9))
  expect merger.protection() == :only(:red)
  expect news_while_path_delivers(edit merger, :blue, feed([:red, :blue], 9, 14)) == []
  expect news_while_path_delivers(edit merger, :blue, feed([:red, :blue], 14, 15)) == [:both]
  expect news_while_path_delivers(edit merger, :blue, feed([:blue], 15, 20)) == [:only(:blue)]
  expect news_while_path_delivers(edit merger, :blue, feed([:red], 20, 21)) is none
}

test "a run across the wrap gives every packet its turn, and the next copy is fresh" {
  var merger = new_merger()
  expect run(edit merger, feed([:blue, :red], 2, 4))
    == [:lost(0xffff_fffd), :lost(0xffff_fffe), :packet(0xffff_ffff, 2)]

  got = Arrival { leg: :red, feed: ours, index: 6, payload: 6, time: 150 }
  expect verdict_on_fresh_packet(edit merger, feed([:red], 4, 6), got) == :accepted
}

test "another feed's copies are no protection, and don't come out" {
  var merger = new_merger()
  expect stays_useless(edit merger, :blue, feed([:blue], 0, 4, id: FeedId(8)))
  expect merger.protection() == :neither
  expect not shows_foreign_payload(edit merger, feed([:red], 4, 8, id: FeedId(8)), payload: 5)
}

test "a 16-bit run counts through the wrap, and refuses a copy that's most of a cycle late" {
  schedule = Schedule { rate: Rate(1, per: 10), start: 100, first_sequence: 65_534, width: :bits16 }
  var merger = Merger<Int>.new(ours, Timing { schedule, hold: 30 }, 50)
  expect numbers_sent(ours, schedule, :blue, 3) == [65_534, 65_535, 0]
  expect numbers_reported(edit merger, feed([:red], 0, 3)) == [65_534, 65_535, 0]

  stuck = Arrival { leg: :blue, feed: ours, index: 0, payload: 0, time: 600_000 }
  expect verdict_on_stuck_copy(edit merger, stuck) == :stray
}

test "by default, a copy is refused right up to 61,440 packets late, less the hold" {
  schedule = Schedule { rate: Rate(25_000), start: 0, width: :bits16 }
  timing = Timing { schedule, hold: 30 }
  settings = each(none, some(Following { margin: 0, expected_difference: 0, max_hold: 30 }))
  stuck = Arrival { leg: :blue, feed: ours, index: 0, payload: 0, time: 61_440 * 40_000 - 31 }
  expect verdict_on_stuck_copy_by_default(timing, settings, [:poll(0)], stuck) == :stray
}

// Packets are due every half second from 1 s. A review comes after every second turn, and aims to
// release each copy as it comes. A turn moves the schedule by up to 50 ms.
fn new_follower() -> Merger<Int> {
  timing = Timing { schedule: Schedule { rate: Rate(2), start: second }, hold: 0 }
  settings = Following { margin: 0, expected_difference: 0, slew_ppm: 100_000 }
  Merger<Int>.following(ours, timing, settings)
}

fn red_copy(index: Int, time_ms: Int) -> Arrival {
  Arrival { leg: :red, feed: ours, index, payload: index, time: time_ms * millisecond }
}

// A copy that's 200 ms early, and the two turns that end with its review.
const early_start: List<Call> = [
  :receive(red_copy(0, 800)),
  :poll(second),
  :poll(1_500 * millisecond),
]

test "a copy is kept until a poll reaches its release time, which has moved" {
  var merger = new_follower()
  expect timely_copy_is_kept(
    edit merger,
    early_start + [:poll(1_950 * millisecond - 1)],
    red_copy(2, 1_950),
  )
  expect run(edit merger, [:poll(1_950 * millisecond)]) == [:packet(2, 2)]

  merger = new_follower()
  expect not timely_copy_is_kept(
    edit merger,
    early_start + [:poll(1_950 * millisecond)],
    red_copy(2, 1_950),
  )
}

test "the distance that's slewed leaves out nudges and the jump, and nothing else" {
  var merger = new_follower()
  expect distance_slewed(edit merger, early_start + [:nudge(-second)], 0, [0, 0])
    == 50 * millisecond

  // Two more losses and a late copy end in a jump back to the aim. Only the first move counts.
  calls: List<Call> = [:poll(9 * second), :receive(red_copy(2, 1_800)), :poll(9 * second)]
  expect distance_slewed(edit merger, calls, 1, [0, 0]) == 50 * millisecond
  expect merger.schedule.start == 800 * millisecond
}
