import ./schedule { millisecond }

const ours = FeedId(7)

// Both routes start on link 0, which takes 10 ns. Red then takes 20 on link 1, and blue 50 on 2.
fn simulation_with(faults: [Fault]) -> Simulation<()> {
  var network = Network()
  network.connect("s", "a", 10)
  network.connect("a", "t", 20)
  network.connect("a", "t", 50)
  var simulation = Simulation<()>.new(network, Plan.least_shared(network, "s", "t"))
  for fault in faults { simulation.add_fault(fault) }
  simulation
}

// When the copies arrive, if one is sent each nanosecond from time 0.
fn arrivals(faults: [Fault], leg: Leg, count: Int) -> List<Int> {
  var simulation = simulation_with(faults), times = List<Int>()
  for now in 0..count { simulation.transmit(leg, ours, u32(now), (), now) }
  while simulation.deliver(end_of_time) is some(delivery) { times.push(delivery.time) }
  times
}

test "a copy takes its route's delay, and keeps its feed's id" (other: FeedId) {
  var simulation = simulation_with([])
  simulation.transmit(:blue, other, 7, (), now: 0)
  simulation.transmit(:red, ours, 7, (), now: 0)
  expect simulation.deliver(29) is none
  expect simulation.deliver(30)
    == Delivery { leg: :red, feed: ours, sequence: 7, payload: (), time: 30 }
  expect simulation.deliver(99)
    == Delivery { leg: :blue, feed: other, sequence: 7, payload: (), time: 60 }
}

test "a cut drops only what enters that link while it lasts" {
  cut = Fault { link: 1, effect: :cut, from: 11, until: 13 }
  expect arrivals([cut], :red, 4) == [30, 33]
  expect arrivals([cut], :blue, 4) == [60, 61, 62, 63]
  expect arrivals([Fault { link: 0, effect: :cut }], each(Leg.all), 4) == []
}

test "a link can change its delay, jitter or lose copies" {
  expect arrivals([Fault { link: 1, effect: :delay(5), from: 11 }], :red, 2) == [16, 30]

  jittered = arrivals([Fault { link: 1, effect: :jitter(900) }], :red, 100)
  expect jittered.size == 100 and jittered.is_sorted()
  expect 30 <= jittered[0] < 200 and 800 < jittered[99] < 1_030

  expect 700 < arrivals([Fault { link: 1, effect: :loss(0.25) }], :red, 1_000).size < 800
}

// Both routes are one link of 5 ms, whose two changes of delay overlap from 10 ms until 20 ms.
fn rerouted_link() -> Simulation<()> {
  var network = Network()
  link = network.connect("s", "t", 5 * millisecond)
  var simulation = Simulation<()>.new(network, Plan.least_shared(network, "s", "t"))
  for (delay_ms, from_ms, until_ms) in [(9, 10, 30), (2, 0, 20)] {
    (from, until) = (from_ms * millisecond, until_ms * millisecond)
    simulation.add_fault(Fault { link, effect: :delay(u32(delay_ms * millisecond)), from, until })
  }

  simulation
}

test "where two changes of delay overlap, the one that was added last wins" {
  (sent_ms, arrival_ms) = each((0, 2), (10, 12), (20, 29), (30, 35))
  var simulation = rerouted_link()
  simulation.transmit(:red, ours, 0, (), now: sent_ms * millisecond)
  expect simulation.deliver(end_of_time)?.time == arrival_ms * millisecond
}

test "a copy can arrive at the very end of the clock, and no later" {
  var simulation = rerouted_link()
  simulation.transmit(:red, ours, 0, (), now: (1 << 62) - 5 * millisecond)
  expect simulation.deliver(end_of_time)?.time == 1 << 62
  simulation.transmit(:red, ours, 1, (), now: (1 << 62) - 5 * millisecond + 1)
  expect simulation.deliver(end_of_time) is none
}
