// Rebuilds one steady feed from the copies that arrive over two paths.
import ./ring { Ring }
import ./schedule { Nanos, Rate, Schedule, second, ticks_per_nanosecond }

// When packets are released, and how long before that the faster path's copies come. So `hold` is
// the difference in delay, plus an allowance for jitter.
pub data Timing { schedule: Schedule, hold: Nanos }

// What became of a copy.
pub type Verdict =
  | accepted   // It's the packet's first copy, and will come out.
  | duplicate  // Another copy is already waiting.
  | late       // The packet's turn has passed, whether or not another copy came in time.
  | stray      // It's too far ahead to belong to this feed.

pub type Event<Payload: Owned> = packet(u32, Payload) | lost(u32)

// The merger only moves payloads, so one can be bytes, or the index of a buffer in a pool.
pub type Merger<Payload: Owned> {
  pub readonly schedule: Schedule,
  pub readonly reach: Reach,
  ring: Ring<Payload>,
}

// How many packets, from the next one to be released, a copy is accepted for.
type Reach = Int where 0 < it <= 1 << 31

pub data HoldTooLong {}

HoldTooLong is Shown {
  fn text(self) -> Text {
    "hold and max_early together span over half of all sequence numbers"
  }
}

// A copy may come up to `max_early` sooner than the timing allows for. None can arrive before it's
// sent, so no real copy is refused if that's at least the faster path's delay.
pub fn Merger.new(timing: Timing, max_early: Nanos = second) -> Merger<Payload> fails HoldTooLong {
  claim if succeeds {
    result.schedule == timing.schedule
      and result.ring_size() == slots_for(timing.schedule.rate, timing.hold)
      and result.reach == result.ring_size() + timing.schedule.rate.packets_in(max_early)
      and result.next_index() == 0
      and result.overflow_size() == 0
  }

  claim if succeeds {
    every index: Int { result.waiting(index) is none }
  }

  rate = timing.schedule.rate
  slots = Reach.of(slots_for(rate, timing.hold)) else fail HoldTooLong {}
  reach = Reach.of(slots + rate.packets_in(max_early)) else fail HoldTooLong {}
  Merger { schedule: timing.schedule, reach, ring: Ring(slots) }
}

// The extra slot is for a copy that arrives at the very moment when another packet is due.
fn slots_for(rate: Rate, hold: Nanos) -> Int {
  // With two slots fewer, the ring couldn't hold what's sent while a packet waits.
  claim (result - 2) * rate.interval_ticks < hold * ticks_per_nanosecond

  rate.packets_in(hold) + 1
}

// Takes a copy from either path. Its payload is dropped unless it's accepted.
pub fn Merger.receive(edit self, sequence: u32, take payload: Payload) -> ignorable Verdict {
  spec before = old self
  spec packet = before.schedule.index_of(sequence, near: before.next_index())

  claim (result is :late) == (packet < before.next_index())
  claim (result is :stray) == (packet >= before.next_index() + before.reach)
  claim (result is :duplicate) == (result is not :stray and before.waiting(packet) is not none)
  claim if result is :accepted { identical(@waiting(packet), some(old payload)) }
  claim every other: Int {
    (result is :accepted and other == packet) or identical(@waiting(other), before.waiting(other))
  }

  claim @next_index() == before.next_index() and @has_setup_of(before)
  claim if packet < @next_index() + @ring_size() { @overflow_size() == before.overflow_size() }

  // The schedule keeps running through an outage, so no gap can make a packet seem to be an old
  // one.
  index = @schedule.index_of(sequence, near: @ring.next)
  if index < @ring.next { return :late }
  if index - @ring.next >= @reach { return :stray }
  if @ring.get(index) is not none { return :duplicate }
  @ring.put(index, payload)
  :accepted
}

// Returns the next thing that's due by `now`. Call it until it returns none.
pub fn Merger.poll(edit self, now: Nanos) -> Event<Payload>? {
  spec before = old self
  spec turn = before.next_index()

  claim (result is none) == (now < before.schedule.time_of(turn))
  claim @next_index() == if result is none { turn } else { turn + 1 }
  claim if result is some(:packet(number, payload)) {
    number == @schedule.sequence_of(turn) and identical(before.waiting(turn), some(payload))
  }

  claim if result is some(:lost(number)) {
    number == @schedule.sequence_of(turn) and before.waiting(turn) is none
  }

  claim every index: Int {
    index < @next_index() or identical(@waiting(index), before.waiting(index))
  }

  claim @has_setup_of(before) and @overflow_size() <= before.overflow_size()

  if now < @schedule.time_of(@ring.next) { return none }
  sequence = @schedule.sequence_of(@ring.next)
  match @ring.advance() {
    some(payload) => :packet(sequence, payload)
    none => :lost(sequence)
  }
}

// When the next packet is due, for a caller that sleeps between polls.
pub fn Merger.next_release(self) -> Nanos { Nanos(Int(@schedule.time_of(@ring.next))) }

// How many packets have had their turn.
pub fn Merger.next_index(self) -> Int { @ring.next }

// The payload that's waiting to come out as the packet with this index.
pub fn Merger.waiting(self, index: Int) -> read Payload? { @ring.get(index) }

pub fn Merger.ring_size(self) -> Size { @ring.capacity() }

// How many packets are waiting outside the ring, because they came early or a poll is overdue.
pub fn Merger.overflow_size(self) -> Size { @ring.overflow_size() }

pub spec fn Merger.has_setup_of(self, other: Merger<Payload>) -> Bool {
  @schedule == other.schedule and @reach == other.reach and @ring_size() == other.ring_size()
}
