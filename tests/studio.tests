// A studio that measures the usual feed for a second, and then puts it on air.
import seamless {
  FeedId, Finding, Following, Leg, Merger, Meter, Nanos, Protection, Rate, Schedule, SequenceWidth,
  Tolerance, millisecond, second,
}

pub const ours = FeedId(7)

pub const usual_settings = Following { margin: millisecond, expected_difference: 7 * millisecond }

// These packets take this many milliseconds by one path, or never come.
pub data Change {
  leg: Leg,
  from: Int,
  until: Int = Int.max_value(),
  step: Int = 1,
  delay_ms: Int?,
  extra_ns: Int = 0,
}

data Arrival { leg: Leg, packet: Int, time: Int }

// How long after its sending a packet had its turn, and what the studio read just after that.
pub data Turn { packet: Int, delay: Int, hold: Int, slots: Int, findings: [Finding?; 2] }

// Each payload is its packet's count, which never wraps.
pub type Studio {
  pub merger: Merger<Int>,
  pub readonly lost: List<Int> = [],
  pub readonly warnings: List<(Int, Protection)> = [],  // Each is with the packet before it.
  pub readonly most_overflow: Int = 0,
  paths: Paths,
  width: SequenceWidth,
  next_packet: Int,
}

// Red takes 5 ms and blue 12, apart from the changes.
type Paths { pace: Rate, changes: List<Change>, sent: Int = 0, on_the_way: Heap<Arrival> = Heap() }

fn Paths.deliver(edit self, now: Int) -> Arrival? {
  while @sent_at(@sent) <= now {
    for leg in Leg.all {
      delay = @delay(leg, @sent) else continue
      time = @sent_at(@sent) + delay
      @on_the_way.push(Arrival { leg, packet: @sent, time }, comes_sooner)
    }

    @sent += 1
  }

  if (try @on_the_way.peek()).time <= now { @on_the_way.pop(comes_sooner) } else { none }
}

fn Paths.sent_at(self, packet: Int) -> Int { Int(@pace.offset(packet)) }

fn Paths.delay(self, leg: Leg, packet: Int) -> Int? {
  for change in @changes {
    if change.leg == leg
        and change.from <= packet < change.until
        and (packet - change.from) % change.step == 0 {
      return (try change.delay_ms) * millisecond + change.extra_ns
    }
  }

  if leg is :red { 5 * millisecond } else { 12 * millisecond }
}

fn comes_sooner(a: Arrival, b: Arrival) -> Bool { a.time < b.time }

fn number_of(packet: Int, width: SequenceWidth) -> u32 {
  u32(if width is :bits16 { packet % 65_536 } else { packet })
}

// With no settings, its merger doesn't follow. `sent_every` is for a sender that drifts.
pub fn Studio.new(
  changes: [Change],
  sent_every: Nanos? = none,
  settings: Following? = usual_settings,
  width: SequenceWidth = :bits32,
  tolerance: Tolerance = Tolerance {},
  per_second: Int = 1_000,
  max_early: Nanos? = none,
) -> Studio {
  rate = Rate(per_second)
  pace = if sent_every is some(interval) { Rate(1, per: interval) } else { rate }
  var paths = Paths { pace, changes }
  var meter = Meter(ours, rate, width: width)
  while paths.deliver(second - 1) is some(got) {
    meter.record(got.leg, ours, number_of(got.packet, width), got.time)
  }

  timing = meter.timing(millisecond)
  sending = Schedule { rate, start: 0, width }
  Studio {
    merger: match settings {
      some(following) => Merger<Int>.following(ours, timing, following, max_early, tolerance)
      none => Merger<Int>.new(ours, timing, max_early, tolerance)
    },
    paths,
    width,
    next_packet: sending.index_of(timing.schedule.first_sequence, near: paths.sent),
  }
}

// Polls at each release time, until this packet has had its turn.
pub fn Studio.play(edit self, last_packet: Int) -> List<Turn> {
  var turns = List<Turn>()
  while @next_packet <= last_packet {
    (packet, now) = (@next_packet, @merger.next_release())
    while @paths.deliver(now) is some(got) {
      @merger.receive(got.leg, ours, number_of(got.packet, @width), got.packet, got.time)
      @most_overflow = max(@most_overflow, @merger.overflow_size())
    }

    (event, number) = (@merger.poll(now), number_of(packet, @width))
    expect event == :packet(number, packet) or event == :lost(number)
    if event is some(:lost(_)) { @lost.push(packet) }
    while @merger.poll(now) is some(other) {
      :protection(news) = other else panic("two packets were due at once")
      @warnings.push((packet, news))
    }

    @most_overflow = max(@most_overflow, @merger.overflow_size())
    @next_packet += 1
    turns.push(Turn {
      packet,
      delay: now - @paths.sent_at(packet),
      hold: @merger.hold,
      slots: @merger.ring_size(),
      findings: [@merger.finding(:red), @merger.finding(:blue)],
    })
  }

  turns
}
