// A path whose delay varied too much while it was measured mustn't quietly make the ring large.
import seamless { Leg, Meter, Rate, millisecond }
import ./usual_feed { Arrival, measure, our_copies, ours }

// Measures the usual feed, when each copy takes this many milliseconds longer.
fn measure_slowed(extra_ms: fn(Leg, Int) -> Int) -> Meter {
  measure(our_copies(1_000).map(got => {
    Arrival { ..got, time: got.time + extra_ms(got.leg, got.packet) * millisecond }
  }))
}

test "a measurement with a stall in it is refused" {
  // Blue's packets 500 to 549 all come at 562 ms.
  meter = measure_slowed((leg, packet) => {
    if leg is :blue and 500 <= packet < 550 { 550 - packet } else { 0 }
  })

  expect meter.timing(millisecond) fails _
}

test "so is one of ten minutes, from a sender that's 100 ppm slow" {
  var meter = Meter(ours, Rate(1_000))
  for packet in 0..=600_000 {
    sent = packet * 1_000_100
    meter.record(:red, ours, u32(packet), sent + 5 * millisecond)
    meter.record(:blue, ours, u32(packet), sent + 12 * millisecond)
  }

  expect meter.timing(millisecond) fails _
}
