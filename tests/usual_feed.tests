// The usual feed, as it reaches the studio. It has 1,000 packets a second, which are counted from 0
// and sent from time 0. Red takes 5 ms and blue 12 ms. A test only says how its own feed differs.
import seamless { FeedId, Leg, Meter, Nanos, Rate, SequenceWidth, millisecond, second }

pub const ours = FeedId(7)
pub const theirs = FeedId(8)
const usual_rate = Rate(1_000)

// A copy that carries this packet's number. The count of packets never wraps.
pub data Arrival { leg: Leg, id: FeedId = ours, packet: Int, time: Int }

// By one path, every `step`th packet in this range takes this long, or with no delay never comes.
//
// If several changes in a list match a copy, the first one wins. So put an exception, such as a
// stuck copy, before the cut or the outage that it's an exception to.
pub data Change {
  leg: Leg,
  from: Int,
  until: Int = Int.max_value(),
  step: Int = 1,
  delay_ms: Int?,
  extra_ns: Int = 0,
  id: FeedId = ours,
  renumbered_by: Int = 0,
}

fn Change.matches(self, leg: Leg, packet: Int) -> Bool {
  leg == @leg and @from <= packet < @until and (packet - @from) % @step == 0
}

// One path loses these packets.
pub fn cut(leg: Leg, from: Int, until: Int = Int.max_value()) -> Change {
  Change { leg, from, until, delay_ms: none }
}

// Both paths lose these packets.
pub fn outage(from: Int, until: Int = Int.max_value()) -> List<Change> {
  Leg.all.map(leg => cut(leg, from, until))
}

pub fn usual_delay(leg: Leg) -> Int {
  if leg is :red { 5 * millisecond } else { 12 * millisecond }
}

pub type Feed {
  rate: Rate,
  pace: Rate,  // The rate at which the sender really sends.
  width: SequenceWidth,
  first_sequence: u32,
  step: Int,
  changes: List<Change>,
  next_packet: Int = 0,
  on_the_way: Heap<InFlight> = Heap(),
}

// Of copies that arrive together, the one with the lowest rank is delivered first.
data InFlight { arrival: Arrival, rank: Int }

// `sent_every` is for a sender that drifts. Only every `step`th packet is sent, which makes a very
// fast feed cheap to measure.
pub fn Feed.new(
  changes: [Change] = [],
  rate: Rate = usual_rate,
  width: SequenceWidth = :bits32,
  first_sequence: u32 = 0,
  sent_every: Nanos? = none,
  step: Int = 1,
) -> Feed {
  pace = if sent_every is some(interval) { Rate(1, per: interval) } else { rate }
  Feed { rate, pace, width, first_sequence, step, changes }
}

// Adds a copy to those that the paths bring. It comes before any of theirs that has the same time.
pub fn Feed.add(edit self, arrival: Arrival) {
  @on_the_way.push(InFlight { arrival, rank: -1 }, comes_sooner)
}

// Returns the next copy that has arrived by `now`. On a tie, red's comes before blue's.
pub fn Feed.deliver(edit self, now: Int) -> Arrival? {
  while @sent_at(@next_packet) <= min(now, @on_the_way.peek()?.arrival.time else now) {
    for leg in Leg.all {
      arrival = @copy_of(@next_packet, leg) else continue
      @on_the_way.push(InFlight { arrival, rank: Int(leg) }, comes_sooner)
    }

    @next_packet += @step
  }

  if (try @on_the_way.peek()).arrival.time > now { return none }
  @on_the_way.pop(comes_sooner)?.arrival
}

// Gives a new meter the copies that arrive in this stretch of time, and drops any earlier ones.
pub fn Feed.measure(edit self, from: Int = 0, until: Int = second) -> Meter {
  var meter = Meter(ours, @rate, width: @width)
  while @deliver(until - 1) is some(got) {
    if got.time >= from {
      meter.record(got.leg, got.id, @number_of(got.packet), got.time)
    }
  }

  meter
}

pub fn Feed.sent_at(self, packet: Int) -> Int { Int(@pace.offset(packet)) }

pub fn Feed.number_of(self, packet: Int) -> u32 {
  number = @first_sequence +% u32.wrap(packet)
  if @width is :bits16 { number % 65_536 } else { number }
}

fn Feed.copy_of(self, packet: Int, leg: Leg) -> Arrival? {
  change = @changes.first_where(change => change.matches(leg, packet))
    else return Arrival { leg, packet, time: @sent_at(packet) + usual_delay(leg) }

  time = @sent_at(packet) + (try change.delay_ms) * millisecond + change.extra_ns
  Arrival { leg, id: change.id, packet: packet + change.renumbered_by, time }
}

fn comes_sooner(a: InFlight, b: InFlight) -> Bool {
  (a.arrival.time, a.rank) < (b.arrival.time, b.rank)
}
