// A path whose delay varied too much while it was measured mustn't quietly make the ring large.
import seamless { millisecond, second }
import ./usual_feed { Change, Feed, outage }

test "a measurement with a stall in it is refused" {
  // Blue's packets 500 to 549 all come at 562 ms.
  stall = List.filled_by(50, at => {
    Change { leg: :blue, from: 500 + at, until: 501 + at, delay_ms: 62 - at }
  })

  meter = Feed(stall).measure()
  spread = 50 * millisecond
  expect meter.timing(millisecond) fails :unsteady(:blue, 50_000_000)
  expect meter.timing(millisecond, max_jitter: spread - 1) fails :unsteady(:blue, 50_000_000)
  expect meter.timing(millisecond, max_jitter: spread).hold == 59 * millisecond
}

test "a ten-minute measurement of a sender that's 100 ppm slow is refused" {
  meter = Feed(outage(from: 600_001), sent_every: 1_000_100).measure(until: 601 * second)
  expect meter.timing(millisecond) fails :unsteady(:red, 60_000_000)
}

test "sixteen slow copies are odd, and a seventeenth makes the path unsteady" {
  sixteen = Change { leg: :blue, from: 100, until: 116, delay_ms: 412 }
  expect Feed([sixteen]).measure().timing(millisecond).hold == 9 * millisecond

  meter = Feed([Change { ..sixteen, until: 117 }]).measure()
  expect meter.timing(millisecond) fails :unsteady(:blue, 400_000_000)
}

test "jitter of 10 ms is allowed for" {
  meter = Feed([Change { leg: :blue, from: 1, step: 2, delay_ms: 22 }]).measure()
  expect meter.timing(millisecond).hold == 19 * millisecond
}

test "red is named if both paths are unsteady" {
  uneven_red = Change { leg: :red, from: 1, step: 2, delay_ms: 16 }
  meter = Feed([uneven_red, Change { ..uneven_red, leg: :blue, delay_ms: 32 }]).measure()
  expect meter.timing(millisecond) fails :unsteady(:red, 11_000_000)
}
