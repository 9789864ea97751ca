// Sends a match from Marseille to Paris, over a network that's having a very bad day.
import seamless {
  Effect, Fault, FeedId, Leg, Merger, Meter, Nanos, Network, Plan, Rate, Schedule, Sender,
  Simulation, microsecond, millisecond, second,
}

const ours = FeedId(7)
const kickoff = 1 * second
const final_whistle = 90 * second

// Delays are in microseconds. The quickest route, by Lyon and Dijon, would leave no second one.
const fibers: List<(Text, Text, Int)> = [
  ("Stadium", "Lyon", 1_600),
  ("Lyon", "Dijon", 1_000),
  ("Dijon", "Studio", 1_500),
  ("Lyon", "Orleans", 2_300),
  ("Orleans", "Studio", 700),
  ("Stadium", "Milan", 4_900),
  ("Milan", "Dijon", 5_200),
]

// The stadium's end. Each payload is the time when it was sent.
type Stadium { sender: Sender, simulation: Simulation<Nanos> }

// Sends the next packet, and returns the time.
fn Stadium.send(edit self) -> Nanos {
  now = @sender.next_send()
  @sender.send((leg, feed, sequence) => @simulation.transmit(leg, feed, sequence, now, now))
  now
}

fn add_faults(edit simulation: Simulation<Nanos>, plan: Plan) {
  for link in plan.red.links + plan.blue.links {
    simulation.add_fault(Fault { link, effect: :jitter(30 * microsecond) })
  }

  script: List<(Int, Int, Effect, Str)> = [
    (10, plan.red.links[1], :cut, "a digger cuts red"),
    (30, plan.blue.links[1], :delay(9 * millisecond), "blue is quietly moved to a longer fiber"),
    (50, plan.red.links[1], :delay(300 * microsecond), "red is moved to a shorter one"),
    (70, plan.blue.links[0], :loss(0.02), "a dirty connector drops 2% of blue"),
  ]

  for (start, link, effect, story) in script {
    simulation.add_fault(Fault { link, effect, from: start * second, until: (start + 10) * second })
    Console.print("From {start} s to {start + 10} s, {story}.")
  }
}

fn line_up(edit stadium: Stadium, rate: Rate) -> Merger<Nanos> {
  var meter = Meter(ours, rate)
  while stadium.sender.next_send() < kickoff {
    now = stadium.send()
    while stadium.simulation.deliver(now) is some(got) {
      meter.record(got.leg, got.feed, got.sequence, got.time)
    }
  }

  merger = Merger<Nanos>.new(ours, meter.timing(margin: 100 * microsecond))
  difference = meter.difference() else panic("a timing needs both paths")
  Console.print(
    "\nBlue is {in_ms(difference)} slower, which is {rate.packets_in(difference)} packets."
  )
  Console.print("The ring has {merger.ring_size()} slots.\n")
  merger
}

fn broadcast(edit stadium: Stadium, edit merger: Merger<Nanos>) {
  var released = 0, lost = 0, delays = Set<Int>()
  while merger.next_release() < final_whistle {
    now = merger.next_release()
    while stadium.sender.next_send() <= now { _ = stadium.send() }
    while stadium.simulation.deliver(now) is some(got) {
      merger.receive(got.leg, got.feed, got.sequence, got.payload, got.time)
    }

    while merger.poll(now) is some(event) {
      match event {
        :packet(_, sent) => {
          released += 1
          delays.add(now - sent)
        }
        :lost(_) => lost += 1
        :protection(:both) => announce(now, "protected again")
        :protection(:only(leg)) => announce(now, "WARNING: the feed depends on {leg} alone")
        :protection(:neither) => announce(now, "WARNING: both paths have failed")
      }
    }
  }

  Console.print("")
  for leg in Leg.all {
    Console.print("The {leg} path missed {merger.counts(leg).missed.with_commas()} packets.")
  }

  Console.print("The studio got {released.with_commas()} and lost {lost}.")
  Console.print("Each came out {delays.map(in_ms).join(" or ")} after it was sent.")
}

fn announce(now: Nanos, news: Str) {
  Console.print("{(F64(now) / F64(second)).to_fixed(3)} s  {news}")
}

fn in_ms(span: Int) -> Text { "{(F64(span) / F64(millisecond)).to_fixed(3)} ms" }

fn main() {
  var network = Network()
  for (a, b, delay) in fibers { network.connect(a, b, u32(delay * microsecond)) }
  plan = Plan.disjoint(network, "Stadium", "Studio")
  Console.print("Red:  {network.describe(plan.red)} ({in_ms(plan.red.delay)})")
  Console.print("Blue: {network.describe(plan.blue)} ({in_ms(plan.blue.delay)})\n")

  // Sequence numbers wrap after 13 seconds, while red is cut.
  rate = Rate(5_000)
  var stadium = Stadium {
    sender: Sender(ours, Schedule { rate, start: 0, first_sequence: 0xffff_0000 }),
    simulation: Simulation(network, plan),
  }

  add_faults(edit stadium.simulation, plan)
  var merger = line_up(edit stadium, rate)
  broadcast(edit stadium, edit merger)
}
