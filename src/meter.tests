const ours = FeedId(7)

fn new_meter() -> Meter { Meter(ours, Rate(1, per: 10), max_difference: 500) }

// Three packets that cross the wrap. They leave at 1,000, 1,010 and 1,020.
fn Meter.hear(edit self, leg: Leg, delays: [Int; 3]) {
  for index, delay in delays {
    @record(leg, ours, u32.wrap(index - 1), 1_000 + 10 * index + delay)
  }
}

fn timing_of(start: Nanos, hold: Nanos) -> Timing {
  Timing { schedule: Schedule { rate: Rate(1, per: 10), start, first_sequence: 2 }, hold }
}

test "the timing spans the fastest copy and the slowest" {
  (fast, slow, difference) = each((Leg.red, Leg.blue, 50), (Leg.blue, Leg.red, -50))
  var meter = new_meter()
  meter.hear(fast, [21, 20, 22])
  meter.hear(slow, [70, 73, 70])
  expect meter.difference() == difference
  expect meter.timing(margin: 5) == timing_of(start: 1_030 + 73 + 5, hold: 53 + 10)
}

test "a path that wasn't heard needs an expected difference" {
  var meter = new_meter()
  expect meter.timing(0, expected_difference: 50) fails :unheard(:red)
  meter.hear(:red, [20, 20, 20])
  expect meter.difference() is none
  expect meter.timing(0) fails :unheard(:blue)
  expect meter.timing(0, expected_difference: 50) == timing_of(start: 1_100, hold: 50)
}

test "a faster path that wasn't heard gets room, and adds no delay" {
  var meter = new_meter()
  meter.hear(:blue, [70, 70, 70])
  expect meter.timing(0) fails :unheard(:red)
  expect meter.timing(0, expected_difference: 50) == timing_of(start: 1_100, hold: 50)
}

test "a path that wasn't heard is expected to jitter like the one that was" {
  (heard, difference, most) =
    each((Leg.red, 50, 77), (Leg.red, -50, 27), (Leg.blue, 50, 27), (Leg.blue, -50, 77))

  var meter = new_meter()
  meter.hear(heard, [23, 20, 27])
  expect meter.timing(0, difference) == timing_of(start: 1_030 + most, hold: 57)
}

test "a measurement stands until strays outnumber its copies" {
  var meter = new_meter()
  meter.hear(:red, [20, 20, 20])
  meter.hear(:blue, [70, 70, 70])
  for stray in 0..6 {
    meter.record(:red, ours, u32(5_000 + stray), 1_100 + 10 * stray)
  }

  expect meter.timing(0) == timing_of(start: 1_100, hold: 50)

  // They turn out to be the feed, as when the sender has restarted.
  meter.record(:red, ours, 5_006, 1_160)
  expect meter.timing(0) fails :unheard(:blue)
  meter.record(:blue, ours, 5_006, 1_190)
  schedule = Schedule { rate: Rate(1, per: 10), start: 1_200, first_sequence: 5_007 }
  expect meter.timing(0) == Timing { schedule, hold: 30 }
}

test "measuring carries on after a silence of half a cycle of sequence numbers, or more" {
  index = each((1 << 31) + 2, 1 << 32, 5 << 32)
  var meter = new_meter()
  meter.hear(:red, [20, 20, 20])
  meter.record(:blue, ours, u32.wrap(index - 1), 1_070 + 10 * index)
  expect meter.difference() == 50
  expect meter.timing(0).schedule.start == 1_080 + 10 * index
}

test "by default, the paths may differ by up to a second" {
  (difference, expected) = each((second, some(second)), (second + 1, none))
  var meter = Meter(ours, Rate(1_000))
  meter.record(:red, ours, 7, 0)
  meter.record(:blue, ours, 7, difference)
  expect meter.difference() == expected
}

test "a stray changes nothing, even if it comes first" {
  var meter = new_meter()
  if each(false, true) { meter.record(:red, ours, 77_777, 990) }
  meter.hear(:red, [20, 20, 20])
  meter.record(:blue, ours, each(1_000, 0x8000_0000, 0xffff_0000), 1_050)
  meter.hear(:blue, [70, 70, 70])
  expect meter.timing(0) == timing_of(start: 1_100, hold: 50)
}

test "ten copies on a path are enough to tell that one is odd" {
  (count, hold) = each((9, 300), (10, 0))
  var meter = new_meter()
  for index in 0..count {
    meter.record(:red, ours, u32(index), 10 * index + if index == 4 { 300 } else { 0 })
  }

  expect meter.timing(0, expected_difference: 0).hold == hold
}

test "a margin that's too long for the clock is refused" {
  var meter = new_meter()
  meter.hear(:blue, [20, 20, 20])
  expect meter.timing(1 << 62, expected_difference: 0) fails :out_of_range
  expect meter.timing(0, each(Int.min_value(), Int.max_value())) fails :out_of_range
}

test "an unheard path is reported first, then an unsteady one, and then the clock's range" {
  var meter = Meter(ours, Rate(1, per: 10))
  meter.hear(:blue, [0, 0, 10 * millisecond + 1])
  expect meter.timing(1 << 62) fails :unheard(:red)

  // Red is then taken to be like blue, but it isn't blamed for that.
  expect meter.timing(1 << 62, expected_difference: 0) fails :unsteady(:blue, 10_000_001)
  expect meter.timing(1 << 62, expected_difference: 0, max_jitter: second) fails :out_of_range
}

test "a 16-bit timing that's a cycle out is reported after unsteady, and before the clock's range" {
  far = each(1_000_000, Int.min_value(), Int.max_value())
  var meter = Meter(ours, Rate(1, per: 10), width: :bits16)
  expect meter.timing(1 << 62, far) fails :unheard(:red)
  meter.hear(:red, [20, 20, 20])
  expect meter.timing(0, 1_000_000).hold == 1_000_000
  meter.hear(:blue, [70, 73, 70])
  expect meter.timing(1 << 62, far, max_jitter: 2) fails :unsteady(:blue, 3)
  expect meter.timing(1 << 62, far) fails :cycle_out(51)
  expect meter.timing(1 << 62) fails :out_of_range
}

test "a meter's refusal names the path, the spread or the difference" {
  expect "{MeterError.unheard(:blue)}" == "too little of the feed has arrived by the blue path"
  expect "{MeterError.unsteady(:red, 11 * millisecond)}"
    == "the red path's delay varied by 11000000 ns, over max_jitter"
  expect "{MeterError.cycle_out(-25_536_000)}"
    == "a difference of -25536000 ns is over half a cycle from the expected one"
}

test "a 32-bit timing of two paths doesn't depend on the expected difference" (expected: Int) {
  var meter = new_meter()
  meter.hear(:red, [20, 20, 20])
  meter.hear(:blue, [70, 70, 70])
  expect meter.timing(0, expected) == timing_of(start: 1_100, hold: 50)
}

test "the timing fits any delays exactly" (red: [u8; 3], blue: [u8; 3]) {
  var meter = new_meter()
  meter.hear(:red, [red[0], red[1], red[2]])
  meter.hear(:blue, [blue[0], blue[1], blue[2]])
  (least, most) = (Int(try concat([red, blue]).min()), Int(try concat([red, blue]).max()))
  expect meter.timing(0) == timing_of(start: 1_030 + most, hold: most - least)
}

type Answer = given(Timing) | refused(MeterError)

fn Meter.answer(self, max_jitter: Nanos = second) -> Answer {
  timing = @timing(margin: 0, max_jitter: max_jitter) catch e { return :refused(e) }
  :given(timing)
}

test "another feed's copies leave a meter as it was" (
  other: FeedId,
  copies: List<(Bool, Leg, u8, u8)>,
) {
  theirs = if other == ours { FeedId(8) } else { other }
  var plain = new_meter(), mixed = new_meter()
  for (is_ours, leg, sequence, now) in copies {
    if is_ours { plain.record(leg, ours, sequence, now) }
    mixed.record(leg, if is_ours { ours } else { theirs }, sequence, now)
    expect mixed.difference() == plain.difference() and mixed.answer() == plain.answer()
  }
}

// The greatest delay less the least, apart from odd ones.
fn spread_of(delays: [Int], allowed: Int) -> Int {
  sorted = delays.sorted()
  (low, high) = (sorted[allowed], sorted[sorted.size - 1 - allowed])
  usual = sorted.filter(delay => 2 * low - high <= delay <= 2 * high - low)
  usual[usual.size - 1] - usual[0]
}

type Ordinary = Int where 100 <= it < 120

test "a limit refuses just the spreads that are over it, and changes no timing" (
  ordinary: [[Ordinary; 40]; 2],
  others: [List<u8>; 2],
  difference: u16,
) {
  all = Leg.all.map(leg => {
    ordinary[Int(leg)].map(delay => Int(delay)) + others[Int(leg)].map(delay => Int(delay))
  })

  var meter = Meter(ours, Rate(1, per: 10))
  for leg in Leg.all {
    for index, delay in all[Int(leg)] {
      meter.record(leg, ours, u32(index), 10 * index + delay + Int(leg) * difference)
    }
  }

  allowed = min(max(all[0].size, all[1].size) / 10, 16)
  (red, blue) = (spread_of(all[0], allowed), spread_of(all[1], allowed))
  for limit in [red - 1, red, blue - 1, blue].filter_map(limit => Nanos.of(limit)) {
    if red > limit {
      expect meter.answer(limit) == :refused(:unsteady(:red, red))
    } else if blue > limit {
      expect meter.answer(limit) == :refused(:unsteady(:blue, blue))
    } else {
      expect meter.answer(limit) == :given(meter.timing(0))
    }
  }
}
