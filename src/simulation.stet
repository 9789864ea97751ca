// Carries copies along a plan's routes, link by link, through the faults that a caller sets up.
import random
import ./feed { FeedId, Leg }
import ./network { LinkId, Network }
import ./plan { Plan }
import ./schedule { Nanos, end_of_time }

type Chance = F64 where 0.0 <= it <= 1.0

pub type Effect =
  | cut
  | loss(Chance)  // Drops each copy with this probability.
  | delay(u32)    // Takes the place of the link's delay, as when a carrier moves it to other fiber.
  | jitter(u32)   // Adds up to this many nanoseconds to each copy, which may reorder them.

// It affects the copies that enter the link at `from` or later, and before `until`.
pub data Fault { link: LinkId, effect: Effect, from: Nanos = 0, until: Nanos = end_of_time }

pub data Delivery<Payload: Owned> {
  leg: Leg,
  feed: FeedId,
  sequence: u32,
  payload: Payload,
  time: Nanos,
}

type Fiber { delay: u32, faults: List<Fault> = [] }

pub type Simulation<Payload: Owned> {
  fibers: List<Fiber>,
  routes: [List<LinkId>; 2],
  in_flight: Heap<Delivery<Payload>>,
  rng: random.Rng,
}

// The same seed and the same calls always give the same run.
pub fn Simulation.new(network: Network, plan: Plan, seed: Int = 0) -> Simulation<Payload> {
  if (plan.red.links + plan.blue.links).any(id => id >= network.links.size) {
    panic("the plan is for another network")
  }

  Simulation {
    fibers: network.links.map(link => Fiber { delay: link.delay }),
    routes: [plan.red.links, plan.blue.links],
    in_flight: Heap(),
    rng: random.new(seed),
  }
}

// A copy's whole trip is settled when it's sent, so add a fault before the copies that meet it.
pub fn Simulation.add_fault(edit self, fault: Fault) {
  require fault.link < @fibers.size

  @fibers[fault.link].faults.push(fault)
}

pub fn Simulation.transmit(
  edit self,
  leg: Leg,
  feed: FeedId,
  sequence: u32,
  take payload: Payload,
  now: Nanos,
) {
  var time = now
  for id in @routes[Int(leg)] { time = @fibers[id].cross(time, edit @rng) else return }
  @in_flight.push(Delivery { leg, feed, sequence, payload, time }, is_sooner)
}

// Returns the earliest copy that has arrived by `now`. Call it until it returns none.
pub fn Simulation.deliver(edit self, now: Nanos) -> Delivery<Payload>? {
  if (try @in_flight.peek()).time > now { return none }
  @in_flight.pop(is_sooner)
}

// When a copy that enters at `time` reaches the far end, if it does.
fn Fiber.cross(self, time: Nanos, edit rng: random.Rng) -> Nanos? {
  var delay = @delay, jitter = 0
  for fault in @faults {
    if not fault.from <= time < fault.until { continue }
    match fault.effect {
      :cut => return none
      :loss(chance) => if rng.chance(chance) { return none }
      :delay(changed) => delay = changed
      :jitter(most) => jitter += rng.below(Int(most) + 1)
    }
  }

  // A copy that's due after the end of the clock never arrives.
  Nanos.of(time + delay + jitter)
}

fn is_sooner<Payload: Owned>(a: Delivery<Payload>, b: Delivery<Payload>) -> Bool { a.time < b.time }
