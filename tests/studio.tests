// A studio that measures the usual feed for a second, and then puts it on air.
import seamless {
  FeedId, Finding, Following, Leg, Merger, Meter, Nanos, Protection, Rate, Schedule, SequenceWidth,
  Tolerance, millisecond, second,
}
import ./usual_feed { Change, Feed, ours }

pub const usual_settings = Following { margin: millisecond, expected_difference: 7 * millisecond }

// How long after its sending a packet had its turn, and what the studio read just after that.
pub data Turn { packet: Int, delay: Int, hold: Int, slots: Int, findings: [Finding?; 2] }

// Each of our payloads is its packet's count, and each of another feed's is -1.
pub type Studio {
  pub merger: Merger<Int>,
  pub feed: Feed,
  pub readonly lost: List<Int> = [],
  pub readonly warnings: List<(Int, Protection)> = [],  // Each is with the packet before it.
  pub readonly most_overflow: Int = 0,
  next_packet: Int,
}

// With no settings, its merger doesn't follow. `sent_every` is for a sender that drifts.
pub fn Studio.new(
  changes: [Change],
  sent_every: Nanos? = none,
  settings: Following? = usual_settings,
  width: SequenceWidth = :bits32,
  tolerance: Tolerance = Tolerance {},
  per_second: Int = 1_000,
  max_early: Nanos? = none,
) -> Studio {
  rate = Rate(per_second)
  var feed = Feed(changes, rate, width, sent_every: sent_every)
  timing = feed.measure().timing(millisecond)
  sending = Schedule { rate, start: 0, width }
  Studio {
    merger: match settings {
      some(following) => Merger<Int>.following(ours, timing, following, max_early, tolerance)
      none => Merger<Int>.new(ours, timing, max_early, tolerance)
    },
    feed,
    next_packet: sending.index_of(timing.schedule.first_sequence, near: per_second),
  }
}

// Polls at each release time, until this packet has had its turn. It checks that each turn has the
// right number, and either the right payload or none.
pub fn Studio.play(edit self, last_packet: Int) -> List<Turn> {
  var turns = List<Turn>()
  while @next_packet <= last_packet {
    (packet, now) = (@next_packet, @merger.next_release())
    while @feed.deliver(now) is some(got) {
      payload = if got.id == ours { got.packet } else { -1 }
      @merger.receive(got.leg, got.id, @feed.number_of(got.packet), payload, got.time)
      @most_overflow = max(@most_overflow, @merger.overflow_size())
    }

    (event, number) = (@merger.poll(now), @feed.number_of(packet))
    expect event == :packet(number, packet) or event == :lost(number)
    if event is some(:lost(_)) { @lost.push(packet) }
    while @merger.poll(now) is some(other) {
      :protection(news) = other else panic("two packets were due at once")
      @warnings.push((packet, news))
    }

    @most_overflow = max(@most_overflow, @merger.overflow_size())
    @next_packet += 1
    turns.push(Turn {
      packet,
      delay: now - @feed.sent_at(packet),
      hold: @merger.hold,
      slots: @merger.ring_size(),
      findings: [@merger.finding(:red), @merger.finding(:blue)],
    })
  }

  turns
}
