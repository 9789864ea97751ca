// Helpers for a feed of 1,000 packets a second, which are numbered from 0 and sent from time 0.
import seamless { FeedId, Leg, Meter, Rate, millisecond, second }

pub const ours = FeedId(7)
pub const theirs = FeedId(8)

pub data Arrival { leg: Leg, feed: FeedId, packet: Int, time: Int }

pub fn arrival(leg: Leg, feed: FeedId, packet: Int, delay_ms: Int) -> Arrival {
  Arrival { leg, feed, packet, time: (packet + delay_ms) * millisecond }
}

// Both copies of our first `count` packets. Red takes 5 ms, and blue 12.
pub fn our_copies(count: Int) -> List<Arrival> {
  List.filled_by(count, packet => arrival(:red, ours, packet, 5))
    + List.filled_by(count, packet => arrival(:blue, ours, packet, 12))
}

// Measures the copies that come in the first second.
pub fn measure(copies: [Arrival]) -> Meter {
  var meter = Meter(ours, Rate(1_000))
  for got in copies.sorted_by(got => got.time) {
    if got.time < second { meter.record(got.leg, got.feed, u32(got.packet), got.time) }
  }

  meter
}
