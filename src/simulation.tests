const ours = FeedId(7)

// Both routes start on link 0, which takes 10 ns. Red then takes 20 on link 1, and blue 50 on 2.
fn simulation_with(faults: [Fault]) -> Simulation<()> {
  var network = Network()
  network.connect("s", "a", 10)
  network.connect("a", "t", 20)
  network.connect("a", "t", 50)
  var simulation = Simulation<()>.new(network, Plan.least_shared(network, "s", "t"))
  for fault in faults { simulation.add_fault(fault) }
  simulation
}

// When the copies arrive, if one is sent each nanosecond from time 0.
fn arrivals(faults: [Fault], leg: Leg, count: Int) -> List<Int> {
  var simulation = simulation_with(faults), times = List<Int>()
  for now in 0..count { simulation.transmit(leg, ours, u32(now), (), now) }
  while simulation.deliver(end_of_time) is some(delivery) { times.push(delivery.time) }
  times
}

test "a copy takes its route's delay, and keeps its feed's id" (other: FeedId) {
  var simulation = simulation_with([])
  simulation.transmit(:blue, other, 7, (), now: 0)
  simulation.transmit(:red, ours, 7, (), now: 0)
  expect simulation.deliver(29) is none
  expect simulation.deliver(30)
    == Delivery { leg: :red, feed: ours, sequence: 7, payload: (), time: 30 }
  expect simulation.deliver(99)
    == Delivery { leg: :blue, feed: other, sequence: 7, payload: (), time: 60 }
}

test "a cut drops only what enters that link while it lasts" {
  cut = Fault { link: 1, effect: :cut, from: 11, until: 13 }
  expect arrivals([cut], :red, 4) == [30, 33]
  expect arrivals([cut], :blue, 4) == [60, 61, 62, 63]
  expect arrivals([Fault { link: 0, effect: :cut }], each(Leg.all), 4) == []
}

test "a link can change its delay, jitter or lose copies" {
  expect arrivals([Fault { link: 1, effect: :delay(5), from: 11 }], :red, 2) == [16, 30]

  jittered = arrivals([Fault { link: 1, effect: :jitter(900) }], :red, 100)
  expect jittered.size == 100 and jittered.is_sorted()
  expect 30 <= jittered[0] < 200 and 800 < jittered[99] < 1_030

  expect 700 < arrivals([Fault { link: 1, effect: :loss(0.25) }], :red, 1_000).size < 800
}
