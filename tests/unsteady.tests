// A path whose delay varied too much while it was measured mustn't quietly make the ring large.
import seamless { Leg, Meter, Rate, millisecond }
import ./usual_feed { Arrival, measure, our_copies, ours }

// Measures the usual feed, when each copy takes this many milliseconds longer.
fn measure_slowed(extra_ms: fn(Leg, Int) -> Int) -> Meter {
  measure(our_copies(1_000).map(got => {
    Arrival { ..got, time: got.time + extra_ms(got.leg, got.packet) * millisecond }
  }))
}

test "a measurement with a stall in it is refused" {
  // Blue's packets 500 to 549 all come at 562 ms.
  meter = measure_slowed((leg, packet) => {
    if leg is :blue and 500 <= packet < 550 { 550 - packet } else { 0 }
  })

  spread = 50 * millisecond
  expect meter.timing(millisecond) fails :unsteady(:blue, 50_000_000)
  expect meter.timing(millisecond, max_jitter: spread - 1) fails :unsteady(:blue, 50_000_000)
  expect meter.timing(millisecond, max_jitter: spread).hold == 59 * millisecond
}

test "so is one of ten minutes, from a sender that's 100 ppm slow" {
  var meter = Meter(ours, Rate(1_000))
  for packet in 0..=600_000 {
    sent = packet * 1_000_100
    meter.record(:red, ours, u32(packet), sent + 5 * millisecond)
    meter.record(:blue, ours, u32(packet), sent + 12 * millisecond)
  }

  expect meter.timing(millisecond) fails :unsteady(:red, 60_000_000)
}

test "sixteen slow copies are odd, and a seventeenth makes the path unsteady" {
  sixteen =
    measure_slowed((leg, packet) => if leg is :blue and 100 <= packet <= 115 { 400 } else { 0 })
  expect sixteen.timing(millisecond).hold == 9 * millisecond

  seventeen =
    measure_slowed((leg, packet) => if leg is :blue and 100 <= packet <= 116 { 400 } else { 0 })
  expect seventeen.timing(millisecond) fails :unsteady(:blue, 400_000_000)
}

test "jitter of 10 ms is allowed for" {
  meter = measure_slowed((leg, packet) => if leg is :blue { packet % 2 * 10 } else { 0 })
  expect meter.timing(millisecond).hold == 19 * millisecond
}

test "red is named if both paths are unsteady" {
  meter = measure_slowed((leg, packet) => packet % 2 * if leg is :red { 11 } else { 20 })
  expect meter.timing(millisecond) fails :unsteady(:red, 11_000_000)
}
