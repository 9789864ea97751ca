// Any time on the clock and any sequence number may come from outside, so none may cause a panic.
import seamless {
  FeedId, Following, Leg, Merger, Meter, Nanos, Rate, Schedule, SequenceWidth, Slew, Timing, second,
}

const ours = FeedId(7)
const end_of_clock = 1 << 62

// The quickest rate, the slowest, and one that needs rounding.
fn each_rate() -> Rate { each(Rate(second), Rate(1, per: 2 * second), Rate(3_000)) }

type Call = receive(Leg, u32, Nanos) | poll(Nanos) | nudge(i32)

test "a merger takes any copy at any time" (start: Nanos, calls: List<Call>) {
  schedule = Schedule { rate: each_rate(), start, width: each(SequenceWidth.all) }
  max_early = Int(min(second, schedule.rate.offset(schedule.width.half_cycle() - 1) - 30))
  var merger = Merger<()>.new(ours, Timing { schedule, hold: 30 }, max_early)
  for call in calls {
    match call {
      :receive(leg, sequence, now) => if merger.receive(leg, ours, sequence, (), now) is :accepted {
        expect (try merger.slack(leg)) <= merger.max_wait
      }
      :poll(now) => _ = merger.poll(now)
      :nudge(shift) => merger.nudge(shift)
    }

    expect (merger.difference() is none) == Leg.all.any(leg => merger.slack(leg) is none)
  }
}

// At these rates, there's a review after every turn or every third one.
test "a merger that follows takes any copy at any time" (
  start: Nanos,
  margin: u32,
  expected_difference: i32,
  slew_ppm: Slew,
  calls: List<Call>,
) {
  schedule = Schedule {
    rate: each(Rate(1, per: 2 * second), Rate(3)),
    start,
    width: each(SequenceWidth.all),
  }

  settings = Following {
    margin,
    expected_difference,
    slew_ppm,
    max_jitter: each(0, end_of_clock),
    max_hold: max(second / 10, 2 * Int(margin) + Int(expected_difference).abs()),
  }

  var merger = Merger<()>.following(ours, Timing { schedule, hold: 30 }, settings)
  for call in calls {
    match call {
      :receive(leg, sequence, now) => merger.receive(leg, ours, sequence, (), now)
      :poll(now) => _ = merger.poll(now)
      :nudge(shift) => merger.nudge(shift)
    }

    _ = merger.shift_to_go()
    expect merger.hold <= settings.max_hold
  }
}

test "a meter takes any copy at any time" (
  copies: List<(Leg, u32, Nanos)>,
  margin: Nanos,
  expected_difference: Int,
) {
  var meter = Meter(ours, each_rate(), each(0, second, end_of_clock), each(SequenceWidth.all))
  for (leg, sequence, now) in copies { meter.record(leg, ours, sequence, now) }
  _ = meter.difference()
  timing = meter.timing(margin, expected_difference, each(0, end_of_clock)) catch e {
    expect (e is :unheard(_)) == copies.is_empty()
    return
  }

  expect timing.hold >= 2 * margin
}

test "the widest spread that sequence numbers allow is reported" {
  var meter = Meter(ours, Rate(1, per: 2 * second), max_difference: end_of_clock)

  // These hold the average still, so that neither extreme is a stray.
  for _ in 0..7 {
    for leg in Leg.all { meter.record(leg, ours, 0, 0) }
  }

  meter.record(:red, ours, 0x8000_0000, 0)
  meter.record(:red, ours, 0x8000_0001, 0)
  expect meter.timing(0, max_jitter: end_of_clock) fails :unsteady(:red, 8_589_934_590_000_000_000)
}
