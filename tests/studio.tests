// A studio that measures the usual feed for a second, and then follows it.
import seamless {
  FeedId, Finding, Following, Leg, Merger, Meter, Protection, Rate, millisecond, second,
}

const ours = FeedId(7)

pub const usual_settings = Following { margin: millisecond, expected_difference: 7 * millisecond }

// These packets take this many milliseconds by one path, or never come.
pub data Change { leg: Leg, from: Int, until: Int = Int.max_value(), delay_ms: Int? }

data Arrival { leg: Leg, packet: Int, time: Int }

// How long after its sending a packet had its turn, and what the studio read just after that.
pub data Turn { packet: Int, delay: Int, hold: Int, slots: Int, findings: [Finding?; 2] }

// Each payload is its packet's number.
pub type Studio {
  pub merger: Merger<Int>,
  pub readonly lost: List<Int> = [],
  pub readonly warnings: List<(Int, Protection)> = [],  // Each is with the packet before it.
  pub readonly most_overflow: Int = 0,
  paths: Paths,
  next_packet: Int,
}

// Red takes 5 ms and blue 12, apart from the changes.
type Paths {
  interval: Int,
  changes: List<Change>,
  sent: Int = 0,
  on_the_way: Heap<Arrival> = Heap(),
}

fn Paths.deliver(edit self, now: Int) -> Arrival? {
  while @sent * @interval <= now {
    for leg in Leg.all {
      delay_ms = @delay_ms(leg, @sent) else continue
      time = @sent * @interval + delay_ms * millisecond
      @on_the_way.push(Arrival { leg, packet: @sent, time }, comes_sooner)
    }

    @sent += 1
  }

  if (try @on_the_way.peek()).time <= now { @on_the_way.pop(comes_sooner) } else { none }
}

fn Paths.delay_ms(self, leg: Leg, packet: Int) -> Int? {
  for change in @changes {
    if change.leg == leg and change.from <= packet < change.until { return change.delay_ms }
  }

  if leg is :red { 5 } else { 12 }
}

fn comes_sooner(a: Arrival, b: Arrival) -> Bool { a.time < b.time }

pub fn Studio.new(
  changes: [Change],
  sent_every: Int = millisecond,
  settings: Following = usual_settings,
) -> Studio {
  var paths = Paths { interval: sent_every, changes }, meter = Meter(ours, Rate(1_000))
  while paths.deliver(second - 1) is some(got) {
    meter.record(got.leg, ours, u32(got.packet), got.time)
  }

  timing = meter.timing(millisecond)
  Studio {
    merger: Merger<Int>.following(ours, timing, settings),
    paths,
    next_packet: timing.schedule.first_sequence,
  }
}

// Polls at each release time, until this packet has had its turn.
pub fn Studio.play(edit self, last_packet: Int) -> List<Turn> {
  var turns = List<Turn>()
  while @next_packet <= last_packet {
    (packet, now) = (@next_packet, @merger.next_release())
    while @paths.deliver(now) is some(got) {
      @merger.receive(got.leg, ours, u32(got.packet), got.packet, got.time)
      @most_overflow = max(@most_overflow, @merger.overflow_size())
    }

    event = @merger.poll(now)
    expect event == :packet(u32(packet), packet) or event == :lost(u32(packet))
    if event is some(:lost(_)) { @lost.push(packet) }
    while @merger.poll(now) is some(other) {
      :protection(news) = other else panic("two packets were due at once")
      @warnings.push((packet, news))
    }

    @most_overflow = max(@most_overflow, @merger.overflow_size())
    @next_packet += 1
    turns.push(Turn {
      packet,
      delay: now - packet * @paths.interval,
      hold: @merger.hold,
      slots: @merger.ring_size(),
      findings: [@merger.finding(:red), @merger.finding(:blue)],
    })
  }

  turns
}
