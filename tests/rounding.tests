// At most rates, packets aren't a whole number of nanoseconds apart, so their times are rounded.
import seamless {
  Merger, Meter, Network, Plan, Rate, Schedule, Sender, Simulation, millisecond, second,
}

test "at 3,000 packets a second, a network with no jitter needs no margin" {
  var network = Network()
  network.connect("s", "t", 2 * millisecond)
  network.connect("s", "t", 12 * millisecond)
  var fibers = Simulation<()>.new(network, Plan.disjoint(network, "s", "t"))
  rate = Rate(3_000)
  var sender = Sender(Schedule { rate, start: 0 })
  for _ in 0..6_000 {
    now = sender.next_send()
    sender.send((leg, sequence) => fibers.transmit(leg, sequence, (), now))
  }

  var meter = Meter(rate)
  while fibers.deliver(second) is some(got) { meter.record(got.leg, got.sequence, got.time) }
  var merger = Merger<()>.new(meter.timing(margin: 0))
  while merger.next_release() < 2 * second {
    now = merger.next_release()
    while fibers.deliver(now) is some(got) { merger.receive(got.leg, got.sequence, (), got.time) }
    while merger.poll(now) is some(event) { expect event is :packet(_, _) }
  }

  expect merger.counts(:blue).missed == 0
}
