import ./schedule { Rate, SequenceWidth, microsecond, millisecond }

const ours = FeedId(7)

// Packets are due at 100, 110, 120 and so on. Five misses fail a path, and five deliveries mend it.
fn new_merger(
  hold: Nanos,
  first_sequence: u32 = 0,
  max_early: Nanos = 50,
  width: SequenceWidth = :bits32,
) -> Merger<Int> {
  schedule = Schedule { rate: Rate(1, per: 10), start: 100, first_sequence, width }
  Merger<Int>.new(ours, Timing { schedule, hold }, max_early, Tolerance {
    misses: 5,
    deliveries_per_miss: 1,
  })
}

fn drain(edit merger: Merger<Int>, now: Nanos) -> List<Event<Int>> {
  var events = List<Event<Int>>()
  while merger.poll(now) is some(event) { events.push(event) }
  events
}

test "packets come out once, in order and on time" {
  var merger = new_merger(hold: 30)
  expect merger.receive(:red, ours, 2, 22, now: 90) == :accepted
  expect merger.receive(:red, ours, 0, 20, now: 90) == :accepted
  expect merger.receive(:blue, ours, 0, 99, now: 90) == :duplicate
  expect drain(edit merger, 99) == []
  expect drain(edit merger, 100) == [:packet(0, 20)]
  expect merger.next_release() == 110
  expect merger.receive(:blue, ours, 0, 20, now: 115) == :late
  expect drain(edit merger, 129) == [:lost(1), :packet(2, 22)]
}

test "the feed carries on across the wrap" {
  var merger = new_merger(hold: 30, first_sequence: 0xffff_ffff)
  expect merger.receive(:red, ours, 0, 2, now: 90) == :accepted
  expect merger.receive(:red, ours, 0xffff_ffff, 1, now: 90) == :accepted
  expect drain(edit merger, 110) == [:packet(0xffff_ffff, 1), :packet(0, 2)]
  expect merger.receive(:blue, ours, 0xffff_ffff, 1, now: 115) == :late
  expect merger.receive(:red, ours, 1, 3, now: 115) == :accepted
}

test "the feed resumes after an outage that spans the wrap" {
  var merger = new_merger(hold: 30, first_sequence: 0xffff_ff00)
  merger.receive(:red, ours, 0xffff_ff00, 1, now: 90)
  expect drain(edit merger, 99 + 10 * 0x1_0000).count(event => event is :lost(_)) == 0xffff
  expect merger.receive(:red, ours, 0xff00, 2, now: 99 + 10 * 0x1_0000) == :accepted
  expect drain(edit merger, merger.next_release()) == [:packet(0xff00, 2)]
}

test "a timely copy comes out even if nobody polled during a long outage" {
  var merger = new_merger(hold: 30)
  expect merger.receive(:red, ours, 1_000, 7, now: 10_090) == :accepted
  expect drain(edit merger, 10_100).last() == :packet(1_000, 7)
}

test "a timely copy is fresh, even if nobody polled for a whole cycle of sequence numbers" {
  index = each(1 << 31, (1 << 32) - 1, 1 << 32, 5 << 32)
  var merger = new_merger(hold: 30)
  merger.receive(:red, ours, 0, 1, now: 90)
  expect merger.receive(:red, ours, u32.wrap(index), 2, now: 90 + 10 * index) == :accepted
  expect merger.waiting(0) == 1 and merger.waiting(index) == 2
}

test "a copy beyond the ring still comes out, unless it's a stray" {
  var merger = new_merger(hold: 0, max_early: 30)
  expect merger.receive(:red, ours, 2, 7, now: 90) == :accepted
  expect merger.receive(:blue, ours, 2, 7, now: 90) == :duplicate
  expect merger.receive(:red, ours, each(3, 0x7fff_ffff), 8, now: 90) == :stray
  expect merger.ring_size() == 1 and merger.overflow_size() == 1
  expect drain(edit merger, 130) == [:lost(0), :lost(1), :packet(2, 7), :lost(3)]
}

test "the ring holds a steady feed, with at most one slot to spare" {
  hold = each(0..=45)
  var merger = new_merger(hold), sent = 0, most_waiting = 0
  for now in 0..400 {
    if now == 100 - hold + 10 * sent {
      expect merger.receive(:red, ours, u32(sent), sent, now) == :accepted
      sent += 1
    }

    expect merger.overflow_size() == 0
    most_waiting = max(most_waiting, sent - merger.next_index())
    _ = drain(edit merger, now)
  }

  expect merger.ring_size() <= most_waiting + 1
}

test "a hold that sequence numbers can't span is refused" {
  expect new_merger(hold: each(10 << 31, 1 << 62)) fails HoldTooLong {}
  expect new_merger(hold: 0, max_early: each(10 << 31, 1 << 62)) fails HoldTooLong {}
}

test "the longest wait that sequence numbers can span is allowed, and a copy can use all of it" {
  last = (1 << 31) - 1
  expect new_merger(hold: 30, max_early: 10 * last - 29) fails HoldTooLong {}
  var merger = new_merger(hold: 30, max_early: 10 * last - 30)
  expect merger.receive(:red, ours, u32(last), 7, now: 100) == :accepted
  expect merger.waiting(last) == 7
}

test "the longest wait that 16-bit numbers can span is 32,767 packets" {
  expect new_merger(hold: 30, max_early: 327_670 - 29, width: :bits16) fails HoldTooLong {}
  var merger = new_merger(hold: 30, max_early: 327_670 - 30, width: :bits16)
  expect merger.receive(:red, ours, 32_767, 7, now: 100) == :accepted
  expect merger.waiting(32_767) == 7
}

test "packets with one 16-bit number each come out, though nobody polled between them" {
  var merger = new_merger(hold: 30, width: :bits16)
  for cycle in 0..3 {
    expect merger.receive(:red, ours, 0, cycle, now: 90 + 655_360 * cycle) == :accepted
  }

  expect drain(edit merger, 100 + 655_360 * 2).filter(event => event is :packet(_, _))
    == [:packet(0, 0), :packet(0, 1), :packet(0, 2)]
}

test "a stuck 16-bit copy is refused until it's a cycle late, less the longest wait" {
  (lateness, verdict) = each(
    (327_679, Verdict.late),
    (327_680, Verdict.stray),
    (655_360 - 81, Verdict.stray),
    (655_360 - 80, Verdict.accepted),
  )

  var merger = new_merger(hold: 30, width: :bits16)
  _ = drain(edit merger, 100 + lateness)
  expect merger.receive(:red, ours, 0, 7, now: 100 + lateness) == verdict
}

fn new_follower(max_hold: Nanos, max_early: Nanos = 50) -> Merger<Int> {
  timing = Timing { schedule: Schedule { rate: Rate(1, per: 10), start: 1_000 }, hold: 30 }
  settings = Following { margin: 0, expected_difference: 0, max_hold }
  Merger<Int>.following(ours, timing, settings, max_early)
}

test "for a merger that follows, it's the longest hold that sequence numbers have to span" {
  longest = 10 * ((1 << 31) - 1)
  expect new_follower(max_hold: longest - 50) succeeds
  expect new_follower(max_hold: each(longest - 49, 1 << 62)) fails HoldTooLong {}
  expect new_follower(max_hold: 1 << 62, max_early: 1 << 62) fails HoldTooLong {}
}

test "the refusal of a hold over the longest hold says so" {
  _ = new_follower(max_hold: 29) catch HoldOverLimit(refusal) {
    expect "{refusal}" == "the timing's hold is over max_hold"
    return
  }

  panic("the hold wasn't refused")
}

test "the longest hold also decides which copies are strays, and which count for slack" {
  var merger = new_follower(max_hold: 200)
  expect merger.receive(:red, ours, 0, 7, now: 749) == :stray
  expect merger.receive(:red, ours, 0, 7, now: 750) == :accepted
  _ = drain(edit merger, 1_250)
  expect merger.slack(:red) == 250
  _ = drain(edit merger, 1_260)
  expect merger.slack(:red) is none
}

test "a merger that doesn't follow has no reviews, and nowhere to go" {
  timing = Timing { schedule: Schedule { rate: Rate(2), start: second }, hold: 30 }
  var merger = Merger<Int>.new(ours, timing)
  merger.receive(:red, ours, 0, 7, now: 0)
  merger.nudge(5)
  _ = drain(edit merger, 10 * second)
  expect merger.finding(:red) is none and merger.shift_to_go() == 0
  expect merger.hold == 30 and merger.schedule.start == second + 5
}

test "by default, a copy may come a second sooner than the timing allows for" {
  schedule = Schedule { rate: Rate(1_000), start: 5 * second }
  var merger = Merger<Int>.new(ours, Timing { schedule, hold: 30 })
  expect merger.receive(:red, ours, 0, 7, now: 4 * second - 31) == :stray
  expect merger.receive(:red, ours, 0, 8, now: 4 * second - 30) == :accepted
  expect drain(edit merger, 5 * second) == [:packet(0, 8)]
}

test "a 16-bit feed's default max_early is at most 4,096 packets, and a given one stands" {
  (per_second, width, given, longest_wait) = each<(Int, SequenceWidth, Nanos?, Int)>(
    (25_000, :bits16, none, 172_840_000),
    (25_000, :bits32, none, 1_009 * millisecond),
    (25_000, :bits16, some(second), 1_009 * millisecond),
    (25_000, :bits16, some(0), 9 * millisecond),
    (1_000, :bits16, none, 1_009 * millisecond),
    (4_096, :bits16, none, 1_009 * millisecond),
    (4_097, :bits16, none, 1_008_755_918),
  )

  schedule = Schedule { rate: Rate(per_second), start: 5 * second, width }
  var merger = Merger<Int>.new(ours, Timing { schedule, hold: 9 * millisecond }, given)
  expect merger.receive(:red, ours, 0, 7, now: 5 * second - longest_wait - 1) == :stray
  expect merger.receive(:red, ours, 0, 8, now: 5 * second - longest_wait) == :accepted
}

test "a nudge moves every release by the whole shift, and loses nothing that's waiting" {
  shift = each(-25, 0, 1, 1_000)
  var merger = new_merger(hold: 10)
  for index in 0..3 { merger.receive(:red, ours, u32(index), index, now: 70) }
  merger.nudge(shift)
  expect merger.next_release() == 100 + shift and merger.slack(:red) == 50 + shift
  for index in 0..3 {
    due = 100 + 10 * index + shift
    expect drain(edit merger, due - 1) == []
    expect drain(edit merger, due) == [:packet(u32(index), index)]
  }
}

test "nudging keeps up with a sender whose clock drifts" {
  sent_every = each(9, 11)
  var merger = new_merger(hold: 30), released = List<Event<Int>>()
  for index in 0..500 {
    now = 80 + sent_every * index
    released.append(drain(edit merger, now))
    for leg in Leg.all { merger.receive(leg, ours, u32(index), index, now) }
    merger.nudge((20 - (try merger.slack(:blue))).sign())
    expect merger.overflow_size() == 0
  }

  expect released.size >= 497
  expect released == List<Event<Int>>.filled_by(released.size, index => :packet(u32(index), index))
}

test "a studio that nudges by the slower path's slack keeps its picture when that path is cut" {
  var merger = new_merger(hold: 30), released = List<Event<Int>>()
  for index in 0..2_000 {
    // The sender's clock is 1% slow. Blue is two packets behind red, until it's cut.
    now = 75 + 101 * index / 10
    released.append(drain(edit merger, now).filter(event => event is not :protection(_)))
    merger.receive(:red, ours, u32(index), index, now)
    if 2 <= index < 100 { merger.receive(:blue, ours, u32(index - 2), index - 2, now) }
    shortfall = if merger.slack(:blue) is some(slack) {
      5 - slack
    } else {
      25 - (try merger.slack(:red))
    }

    merger.nudge(shortfall.sign())
  }

  expect released.count(event => event is :lost(_)) == 0 and released.size >= 1_997
  expect merger.protection() == :only(:red) and merger.difference() is none
}

test "a packet that's numbered far behind isn't taken for a path's delay" {
  var merger = new_merger(hold: 30)
  merger.receive(:red, ours, 0, 7, now: 90)
  merger.receive(:blue, ours, 0x9000_0000, 8, now: 90)
  expect merger.slack(:blue) is none and merger.difference() is none
}

// Runs 30 packets, whose red copies all come in time. `blue_copy` says which packet's copy blue
// brings beside each of them.
fn run_with_blue(edit merger: Merger<Int>, blue_copy: fn(Int) -> Int?) -> List<(Int, Protection)> {
  var changes = List<(Int, Protection)>()
  for index in 0..30 {
    now = 100 + 10 * index
    merger.receive(:red, ours, u32(index), index, now)
    if blue_copy(index) is some(other) { merger.receive(:blue, ours, u32.wrap(other), other, now) }
    expect merger.poll(now) == :packet(u32(index), index)
    if merger.poll(now) is some(:protection(news)) { changes.push((index, news)) }
  }

  changes
}

test "a path that goes quiet is reported, and so is its return" {
  var merger = new_merger(hold: 30)
  changes = run_with_blue(edit merger, index => if 10 <= index < 20 { none } else { index })
  expect changes == [(14, :only(:red)), (24, :both)]
  expect merger.counts(:blue) == Counts { missed: 10 } and merger.counts(:red) == Counts {}
}

test "a path that delivers everything, but too late, is no protection" {
  var merger = new_merger(hold: 30)
  expect run_with_blue(edit merger, index => index - 2) == [(4, :only(:red))]
  expect merger.counts(:blue) == Counts { missed: 30, late: 30 }
  expect merger.slack(:blue) == -20 and merger.difference() == 20
}

test "a late copy counts against the path that brought it" {
  (timely, slow) = each((Leg.blue, Leg.red), (Leg.red, Leg.blue))
  schedule = Schedule { rate: Rate(1_000), start: 10 * millisecond }
  var merger = Merger<Int>.new(ours, Timing { schedule, hold: 9 * millisecond })
  merger.receive(timely, ours, 0, 7, now: 9 * millisecond)
  expect drain(edit merger, 10 * millisecond) == [:packet(0, 7)]
  expect merger.receive(slow, ours, 0, 7, now: 10_500 * microsecond) == :late
  expect merger.counts(slow) == Counts { missed: 1, late: 1 }
  expect merger.counts(timely) == Counts {}
}

test "a nudge gives the next packet more time, but doesn't bring back one that was lost" {
  schedule = Schedule { rate: Rate(1_000), start: 10 * millisecond, width: each(SequenceWidth.all) }
  var merger = Merger<Int>.new(ours, Timing { schedule, hold: 9 * millisecond })
  expect drain(edit merger, 10 * millisecond) == [:lost(0)]
  merger.nudge(5 * millisecond)
  expect merger.receive(:red, ours, 0, 7, now: 11 * millisecond) == :late

  // This copy is past its time, but it beats the poll.
  expect merger.receive(:red, ours, 1, 8, now: 16_500 * microsecond) == :accepted
  expect drain(edit merger, 16_500 * microsecond) == [:packet(1, 8)]
  expect merger.counts(:red) == Counts { missed: 1, late: 1 } and merger.slack(:red) == -500_000
}

test "a path that only brings strays is no protection" {
  var merger = new_merger(hold: 30)
  expect run_with_blue(edit merger, index => index + 1_000) == [(4, :only(:red))]
  expect merger.counts(:blue) == Counts { missed: 30, strays: 30 }
  expect merger.difference() is none
}

type Small = Int where 0 <= it < 40
type Ahead = Int where -12 <= it < 12
type Shift = Int where -40 < it < 40
type Step = arrive(Leg, Ahead) | wait(Small) | nudge(Shift)

// A copy is a measure of its path unless it's a stray, or its packet's turn was long ago.
test "slack and difference only come from recent copies" (hold: Small, steps: List<Step>) {
  var merger = new_merger(hold), now = 80, start = 100
  var copies = List<(Leg, Int, Int)>()
  for step in steps {
    match step {
      :arrive(leg, ahead) => {
        index = merger.next_index() + ahead
        if merger.receive(leg, ours, u32.wrap(index), 0, now) is not :stray
            and -10 * (ahead + 1) <= hold + 50 {
          copies.push((leg, index, now))
        }
      }
      :nudge(shift) => {
        merger.nudge(shift)
        start += shift
      }
      :wait(span) => {
        now += span
        _ = drain(edit merger, now)
      }
    }

    slacks = Leg.all.map(leg => {
      (_, index, time) = try copies.last_where(got => got.0 == leg)
      age = 10 * (merger.next_index() - 1 - index)
      if age <= hold + 50 { some(start + 10 * index - time) } else { none }
    })

    expect Leg.all.map(leg => merger.slack(leg)) == slacks
    expect merger.difference()
      == if slacks is [some(red), some(blue)] { some(red - blue) } else { none }
  }
}

// The model keeps every copy for good, by a number that never wraps.
test "a merger that doesn't follow agrees with a model" (
  hold: Small,
  before_wrap: Small,
  steps: List<Step>,
) {
  width = each(SequenceWidth.all)
  var merger = new_merger(hold, first_sequence: u32.wrap(-before_wrap), width: width)
  var first_copies = Map<Int, Int>(), now = 80, start = 100, turn = 0
  var timely = Set<(Leg, Int)>(), misses = Map<Leg, Int>(), failed = Set<Leg>()
  var counts = [Counts {}; 2]
  for payload, step in steps {
    match step {
      :arrive(leg, ahead) => {
        expected: Verdict = if start + 10 * (turn + ahead) - now > hold + 50 {
          :stray
        } else if ahead < 0 {
          :late
        } else if first_copies.has(turn + ahead) {
          :duplicate
        } else {
          first_copies[turn + ahead] = payload
          :accepted
        }

        if expected is :accepted | :duplicate { timely.add((leg, turn + ahead)) }
        if expected is :late { counts[Int(leg)].late += 1 }
        if expected is :stray { counts[Int(leg)].strays += 1 }
        expect merger.receive(leg, ours, u32.wrap(turn + ahead - before_wrap), payload, now)
          == expected
      }
      :nudge(shift) => {
        merger.nudge(shift)
        start += shift
      }
      :wait(span) => {
        now += span
        var expected = List<Event<Int>>()
        while start + 10 * turn <= now {
          sequence = u32((turn - before_wrap).floor_mod(width.cycle))
          expected.push(match first_copies.get(turn) {
            some(first) => :packet(sequence, first)
            none => :lost(sequence)
          })

          had_failed = copy failed
          for leg in Leg.all {
            if not timely.has((leg, turn)) { counts[Int(leg)].missed += 1 }
            change = if timely.has((leg, turn)) { -1 } else { 1 }
            misses[leg] = ((misses.get(leg) else 0) + change).clamp(0, 5)
            if misses[leg] == 5 { failed.add(leg) }
            if misses[leg] == 0 { _ = failed.swap_remove(leg) }
          }

          if failed != had_failed {
            expected.push(:protection(match Leg.all.filter(leg => not failed.has(leg)) {
              [] => :neither
              [leg] => :only(leg)
              else => :both
            }))
          }

          turn += 1
        }

        expect drain(edit merger, now) == expected
      }
    }

    for leg in Leg.all { expect merger.counts(leg) == counts[Int(leg)] }
  }
}

type Bit = Int where 0 <= it < 32

// A copy whose id differs from ours in one bit. It comes among ours, or with any number and time.
data Intruder { leg: Leg, bit: Bit, ahead: Ahead, anyhow: (u32, Nanos)? }

test "a merger that also gets another feed acts like one that doesn't" (
  hold: Small,
  steps: List<(Intruder, Step)>,
) {
  var plain = new_merger(hold), mixed = new_merger(hold), now = 80, foreign = [0, 0]
  for payload, (intruder, step) in steps {
    theirs = FeedId(u32(ours) ^ (1 << intruder.bit))
    (number, time) = intruder.anyhow else (u32.wrap(plain.next_index() + intruder.ahead), now)
    expect mixed.receive(intruder.leg, theirs, number, -1, time) == :foreign
    foreign[Int(intruder.leg)] += 1

    match step {
      :arrive(leg, ahead) => {
        sequence = u32.wrap(plain.next_index() + ahead)
        expect mixed.receive(leg, ours, sequence, payload, now)
          == plain.receive(leg, ours, sequence, payload, now)
      }
      :nudge(shift) => {
        mixed.nudge(shift)
        plain.nudge(shift)
      }
      :wait(span) => {
        now += span
        expect drain(edit mixed, now) == drain(edit plain, now)
      }
    }

    expect mixed.difference() == plain.difference()
    for leg in Leg.all {
      expect mixed.slack(leg) == plain.slack(leg) and mixed.health(leg) == plain.health(leg)
      expect mixed.counts(leg) == Counts { ..plain.counts(leg), foreign: foreign[Int(leg)] }
    }
  }
}
