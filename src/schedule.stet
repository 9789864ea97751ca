// When each packet of a constant-rate feed is due, and which sequence number it carries.
//
// A packet's index counts from the start of its schedule, and never wraps. Its sequence number is
// what travels with it, and wraps at 32 bits, or at 16 if the user asks. That isn't the default,
// since an uncompressed feed then wraps every 65 ms, and a copy on a congested path can't be told
// from a later packet.

// A time on the caller's clock, or a length of time, in nanoseconds. A Duration's microseconds are
// too coarse for a million packets a second. Counted from 1970, the range lasts until 2116.
pub type Nanos = Int where 0 <= it <= end_of_time

pub const end_of_time = 1 << 62
pub const microsecond = 1_000
pub const millisecond = 1_000_000
pub const second = 1_000_000_000

// The interval between packets is kept in ticks, so that finding a packet's time needs no division.
// Rounding it costs less than a nanosecond in 2^32 packets.
pub const ticks_per_nanosecond = 1 << 32

type Interval = Int where it >= ticks_per_nanosecond

pub type Rate { pub readonly interval_ticks: Interval }

pub data InvalidRate {}

InvalidRate is Shown {
  fn text(self) -> Text { "packets have to be between 1 ns and 2 s apart" }
}

// A rate needn't be a whole number a second, as in `Rate(60_000, per: 1001 * second)`.
pub fn Rate.new(packets: Int, per: Nanos = second) -> Rate fails InvalidRate {
  claim succeeds == (0 < packets <= per <= packets * 2 * second)
  claim if succeeds {
    0 <= result.interval_ticks * packets - per * ticks_per_nanosecond < packets
  }

  if not 0 < packets <= per or per > i128(packets) * 2 * second { fail InvalidRate {} }
  Rate { interval_ticks: Int((i128(per) * ticks_per_nanosecond + packets - 1) / packets) }
}

// The time from packet 0 to the packet with this index, rounded down.
pub fn Rate.offset(self, index: Int) -> i128 {
  claim 0 <= index * @interval_ticks - result * ticks_per_nanosecond < ticks_per_nanosecond

  (i128(index) * @interval_ticks) >> 32
}

// How many nanoseconds a measured timing has to allow for rounding. The sender, the meter and the
// merger each round from their own packet 0, and each step between them can lose one.
pub fn Rate.rounding(self) -> Nanos {
  claim result <= 2 and (result == 0) == (@interval_ticks % ticks_per_nanosecond == 0)

  if @interval_ticks % ticks_per_nanosecond == 0 { 0 } else { 2 }
}

// The time that's left to spare after the slowest copy, and before the quickest. It's the user's
// margin, together with the rounding.
internal fn Rate.spare(self, margin: Nanos) -> i128 { i128(margin) + @rounding() }

// How many packets are sent in this much time, rounded up.
pub fn Rate.packets_in(self, span: Nanos) -> Int {
  claim 0 <= result <= span
  claim (result - 1) * @interval_ticks < span * ticks_per_nanosecond <= result * @interval_ticks

  Int((i128(span) * ticks_per_nanosecond + @interval_ticks - 1) / @interval_ticks)
}

// How many bits a feed's sequence numbers have. Any higher bits of a number are ignored.
pub table SequenceWidth | cycle: Int {
  bits16                | 1 << 16
  bits32                | 1 << 32
}

pub fn SequenceWidth.half_cycle(self) -> Int { @cycle / 2 }

// Packet 0 carries `first_sequence`, and is due at `start`. That can be before the clock's zero,
// once a schedule has been nudged to keep up with a fast sender.
pub data Schedule {
  rate: Rate,
  start: Int,
  first_sequence: u32 = 0,
  width: SequenceWidth = :bits32,
}

// What a meter tells a merger: when packets are released, and how long before that the faster
// path's copies may come. So `hold` is the difference in delay, plus jitter and the margins.
pub data Timing { schedule: Schedule, hold: Nanos }

pub fn Schedule.time_of(self, index: Int) -> i128 { @start + @rate.offset(index) }

// The index of the first packet that's due after this time.
pub fn Schedule.first_after(self, time: i128) -> i128 {
  claim every index: Int { (index >= result) == (@time_of(index) > time) }

  ((time - @start + 1) * ticks_per_nanosecond - 1).floor_div(@rate.interval_ticks) + 1
}

pub fn Schedule.sequence_of(self, index: Int) -> u32 {
  claim result == (@first_sequence + index).floor_mod(@width.cycle)

  sequence = @first_sequence +% u32.wrap(index)
  match @width {
    :bits16 => u16.wrap(sequence)
    :bits32 => sequence
  }
}

// Of all the packets that carry this sequence number, returns the index of the one nearest `near`.
pub fn Schedule.index_of(self, sequence: u32, near: Int) -> Int {
  claim @carries(result, sequence) and @is_near(result, near)
  claim every index: Int {
    if @carries(index, sequence) and @is_near(index, near) { result == index }
  }

  ahead = sequence -% @first_sequence -% u32.wrap(near)
  match @width {
    :bits16 => near + i16.wrap(ahead)
    :bits32 => near + i32.wrap(ahead)
  }
}

// The same, for the one that's due nearest `now`. The clock keeps running through an outage, so no
// gap can make a packet seem to be an old one. A good guess saves a division, and a bad one does no
// harm.
pub fn Schedule.index_at(self, sequence: u32, now: Nanos, guess: Int) -> Int {
  claim @carries(result, sequence) and @is_in_cycle(result, now)
  claim every index: Int {
    if @carries(index, sequence) and @is_in_cycle(index, now) { result == index }
  }

  // Half a cycle takes at least this long, so a packet that's due closer to now is the nearest.
  reach = match @width {
    :bits16 => (1 << 15) * (@rate.interval_ticks / ticks_per_nanosecond)
    :bits32 => 1 << 31  // Packets are at least a nanosecond apart, and a constant is quicker.
  }

  guessed = @index_of(sequence, near: guess)
  if -reach < @time_of(guessed) - now < reach { return guessed }
  @index_of(sequence, near: Int(@first_after(now)))
}

// Whether a packet has this sequence number, apart from any bits that the feed doesn't use.
pub spec fn Schedule.carries(self, index: Int, sequence: u32) -> Bool {
  @sequence_of(index) == sequence % @width.cycle
}

// Whether a packet is due within half a cycle of sequence numbers of this time. Only then can
// anyone tell which packet a copy that comes at that time belongs to.
pub spec fn Schedule.is_in_cycle(self, index: Int, time: Nanos) -> Bool {
  @is_near(index, @first_after(time))
}

// Whether two packets are within half a cycle of sequence numbers.
spec fn Schedule.is_near(self, index: Int, near: Int) -> Bool {
  -@width.half_cycle() <= index - near < @width.half_cycle()
}

// Whether this much time is at least one packet short of half a cycle of sequence numbers.
pub spec fn Schedule.can_span(self, wait: Int) -> Bool {
  wait * ticks_per_nanosecond <= (@width.half_cycle() - 1) * @rate.interval_ticks
}
