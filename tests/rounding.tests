// At most rates, packets aren't a whole number of nanoseconds apart, so their times are rounded.
import seamless {
  FeedId, Leg, Merger, Meter, Network, Plan, Rate, Schedule, Sender, Simulation, millisecond,
  second,
}

const ours = FeedId(7)

test "at 3,000 packets a second, a network with no jitter needs no margin" {
  var network = Network()
  network.connect("s", "t", 2 * millisecond)
  network.connect("s", "t", 12 * millisecond)
  var fibers = Simulation<()>.new(network, Plan.disjoint(network, "s", "t"))
  rate = Rate(3_000)
  var sender = Sender(ours, Schedule { rate, start: 0 })
  for _ in 0..6_000 {
    now = sender.next_send()
    sender.send((leg, feed, sequence) => fibers.transmit(leg, feed, sequence, (), now))
  }

  var meter = Meter(ours, rate)
  while fibers.deliver(second) is some(got) {
    meter.record(got.leg, got.feed, got.sequence, got.time)
  }

  var merger = Merger<()>.new(ours, meter.timing(margin: 0))
  while merger.next_release() < 2 * second {
    now = merger.next_release()
    while fibers.deliver(now) is some(got) {
      merger.receive(got.leg, got.feed, got.sequence, (), got.time)
    }

    while merger.poll(now) is some(event) { expect event is :packet(_, _) }
  }

  expect merger.counts(:blue).missed == 0
}

type Few = Int where 1 <= it <= 40

test "at any rate, later copies over steady paths have the whole margin on both sides" (
  packets: Few,
  spare_time: u16,
  joined_at: u8,
  measured: Few,
  delays: [u8; 2],
  margin: u8,
) {
  sent = Schedule { rate: Rate(packets, per: packets + spare_time), start: 0 }
  var meter = Meter(ours, sent.rate)
  next = Int(joined_at) + measured
  for packet in Int(joined_at)..next {
    for leg in Leg.all {
      meter.record(leg, ours, u32(packet), Int(sent.time_of(packet)) + delays[Int(leg)])
    }
  }

  timing = meter.timing(margin)
  for packet in next..next + 80 {
    release = timing.schedule.time_of(packet - timing.schedule.first_sequence)
    for delay in delays {
      expect margin <= release - (sent.time_of(packet) + delay) <= timing.hold - margin
    }
  }

  // Rounding may cost a few nanoseconds, and no more.
  expect timing.hold <= (Int(delays[0]) - delays[1]).abs() + 2 * Int(margin) + 5
}
