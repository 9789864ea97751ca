// Runs the whole chain as a user would: plan, send, measure and merge.
import seamless {
  Effect, Fault, FeedId, Merger, Meter, Network, Plan, Protection, Rate, Schedule, Sender,
  Simulation, millisecond, microsecond,
}

const ours = FeedId(7)
const interval = 100 * microsecond
const packet_count = 2_000
const on_air = 30 * millisecond

// Sequence numbers wrap halfway through.
const first_sequence = u32.wrap(-packet_count / 2)

// Each payload is its packet's position in the feed.
data Match {
  first_arrivals: Map<Int, Int> = Map(),
  releases: List<(Int, Int)> = [],
  warnings: List<Protection> = [],
  most_overflow: Int = 0,
  ring_size: Int,
  first_packet: Int,
  first_release: Int,
}

// Red takes 5 ms over links 0 and 1, and blue takes 12 ms over links 2 and 3.
fn new_simulation(faults: [Fault]) -> Simulation<Int> {
  var network = Network()
  for (a, b, ms) in [("s", "a", 2), ("a", "t", 3), ("s", "b", 4), ("b", "t", 8)] {
    network.connect(a, b, u32(ms * millisecond))
  }

  var simulation = Simulation<Int>.new(network, Plan.disjoint(network, "s", "t"))
  for fault in faults { simulation.add_fault(fault) }
  simulation
}

fn play(faults: [Fault]) -> Match {
  rate = Rate(1, per: interval)
  var simulation = new_simulation(faults)
  var sender = Sender(ours, Schedule { rate, start: 0, first_sequence })
  for packet in 0..packet_count {
    now = sender.next_send()
    sender.send((leg, feed, sequence) => simulation.transmit(leg, feed, sequence, packet, now))
  }

  var meter = Meter(ours, rate)
  while simulation.deliver(on_air) is some(got) {
    meter.record(got.leg, got.feed, got.sequence, got.time)
  }

  var merger = Merger<Int>.new(ours, meter.timing(margin: interval))
  var seen = Match {
    ring_size: merger.ring_size(),
    first_packet: merger.schedule.first_sequence -% first_sequence,
    first_release: merger.schedule.start,
  }

  for _ in seen.first_packet..packet_count {
    now = merger.next_release()
    while simulation.deliver(now) is some(got) {
      _ = seen.first_arrivals.get_or_insert(got.payload, got.time)
      merger.receive(got.leg, got.feed, got.sequence, got.payload, got.time)
    }

    seen.most_overflow = max(seen.most_overflow, merger.overflow_size())
    while merger.poll(now) is some(event) {
      match event {
        :packet(_, packet) => seen.releases.push((packet, now))
        :protection(news) => seen.warnings.push(news)
        :lost(_) => {}
      }
    }
  }

  seen
}

fn Match.is_whole(self) -> Bool {
  @releases.map(release => release.0)
    == List.filled_by(packet_count - @first_packet, i => @first_packet + i)
}

test "a quiet match needs a ring of 73 slots for a difference of 70 packets" {
  seen = play([])
  expect seen.is_whole() and seen.warnings == []
  expect seen.ring_size == 73 and seen.most_overflow == 0
  expect seen.first_packet == 251 and seen.first_release == 252 * interval + 12 * millisecond
}

test "trouble on any one link costs no packet, and is reported" {
  link = each(0..4)
  effect = each(Effect.cut, Effect.loss(0.05), Effect.delay(20 * millisecond))
  seen = play([Fault { link, effect, from: 90 * millisecond }])
  expect seen.is_whole() and seen.most_overflow == 0
  expect seen.warnings == [:only(if link < 2 { :blue } else { :red })]
}

test "a path that gets faster while the other is cut costs no packet" {
  from = 90 * millisecond
  seen = play([Fault { link: 3, effect: :cut, from }, Fault { link: 1, effect: :delay(0), from }])
  expect seen.is_whole() and seen.most_overflow > 0
}

type LinkId = Int where 0 <= it < 4
type Trouble = cut | loss | delay(u8) | jitter(u8)

test "exactly the packets with a timely copy come out, each at its time" (
  troubles: List<(LinkId, Trouble, u8, u8)>,
) {
  seen = play(troubles.map(((link, trouble, start, length)) => {
    effect: Effect = match trouble {
      :cut => :cut
      :loss => :loss(0.3)
      :delay(size) => :delay(u32(size) * 70_000)
      :jitter(size) => :jitter(u32(size) * 70_000)
    }

    from = on_air + Int(start) * millisecond / 2
    Fault { link, effect, from, until: from + Int(length) * millisecond }
  }))

  var expected = List<(Int, Int)>()
  for packet in seen.first_packet..packet_count {
    due = seen.first_release + (packet - seen.first_packet) * interval
    if seen.first_arrivals.get(packet) is some(time) and time <= due {
      expected.push((packet, due))
    }
  }

  expect seen.releases == expected
}
