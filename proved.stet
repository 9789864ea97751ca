// Laws about whole runs of a merger. This file is only here for its proofs.
//
// SPEC.md's promises come first, and these are the laws behind them:
// - A packet with a timely copy comes out once and in order: `timely_copy_is_kept` and `run`.
// - Wraparound never makes a fresh packet look like a duplicate: `verdict_on_fresh_packet`.
// - The ring is barely larger than it has to be: `ring_fits_the_difference`.
// - The studio is warned when protection is lost: `stays_useless` and `Merger.poll`'s claims.
// - Two routes are found whenever they exist: the claims on `Plan.disjoint`, in src/plan.stet.
//
// Then come the laws on other feeds, on 16-bit numbers and on following.
import ./src/feed { FeedId, Leg }
import ./src/follower { Following }
import ./src/merger { Event, Merger, Verdict }
import ./src/meter { Meter }
import ./src/protection { Health, Protection }
import ./src/schedule { Nanos, Schedule, Timing, second, ticks_per_nanosecond }
import ./src/sender { Sender }
import ./src/slew { parts_per_nanosecond }

// ---- The calls that make up a run ----

// A copy is named by its packet's true index, of which the merger only sees the sequence number.
pub type Call = receive(Arrival) | poll(Nanos) | nudge(Int)
pub data Arrival { leg: Leg, feed: FeedId, index: Int, payload: Int, time: Nanos }

fn make_call(edit merger: Merger<Int>, call: Call) -> Event<Int>? {
  match call {
    :receive(got) => {
      _ = deliver(edit merger, got)
      none
    }
    :poll(now) => merger.poll(now)
    :nudge(shift) => {
      merger.nudge(shift)
      none
    }
  }
}

fn deliver(edit merger: Merger<Int>, got: Arrival) -> Verdict {
  merger.receive(got.leg, got.feed, merger.schedule.sequence_of(got.index), got.payload, got.time)
}

// Another feed's copy is never placed, so the laws allow it any number and time.
fn is_out_of_cycle(merger: Merger<Int>, got: Arrival) -> Bool {
  claim result == (got.feed == merger.feed and not merger.schedule.is_in_cycle(got.index, got.time))

  half_cycle = merger.schedule.width.half_cycle()
  got.feed == merger.feed
    and not -half_cycle <= got.index - merger.schedule.first_after(got.time) < half_cycle
}

// How much later these calls make every release.
spec fn total_shift(calls: [Call]) -> Int {
  calls.sum(call => if call is :nudge(shift) { shift } else { 0 })
}

// ---- A packet with a timely copy comes out once and in order ----

// Makes the calls, and returns each packet's turn. Turns come once each, and in order.
pub fn run(edit merger: Merger<Int>, calls: [Call]) -> List<Event<Int>> {
  claim is_output(result, old merger, merger)
  claim merger.has_settings_of(old merger)
  claim if merger.settings() is none { merger.has_setup_of(old merger, total_shift(calls)) }

  var turns = List<Event<Int>>()
  for call in calls {
    if make_call(edit merger, call) is some(event) and event is not :protection(_) {
      turns.push(event)
    }
  }

  turns
}

spec fn is_output(turns: [Event<Int>], before: Merger<Int>, after: Merger<Int>) -> Bool {
  first = before.next_index()
  after.next_index() == first + turns.size
    and (every at, turn in turns {
      turn is :packet(sequence, _) | :lost(sequence)
        and sequence == before.schedule.sequence_of(first + at)
    })
    // What was waiting has come out in its turn, or is still waiting.
    and every index: Int {
      if before.waiting(index) is some(payload) {
        if index < after.next_index() {
          turns[index - first] is :packet(_, out) and out == payload
        } else {
          after.waiting(index) == payload
        }
      }
    }
}

// Whatever happened earlier, a copy that arrives before its release time leaves its packet waiting,
// and so `run` lets it out in its turn. So does one that's past its time, if it beats the poll.
// That's so for any merger, however its schedule moves and its ring changes.
//
// Returns false if the copy is a stray, or a poll has reached the packet's release time as it then
// stood. No later move can bring back a packet whose turn has passed.
pub fn timely_copy_is_kept(edit merger: Merger<Int>, earlier: [Call], got: Arrival) -> Bool {
  spec due = (old merger).schedule.time_of(got.index)
  spec is_fixed = (old merger).settings() is none

  proved require got.feed == merger.feed and merger.next_index() <= got.index
  claim if result
      and (got.time <= merger.schedule.time_of(got.index)
        or merger.schedule.is_in_cycle(got.index, got.time)) {
    merger.waiting(got.index) is not none
  }

  // If the merger doesn't follow, all those times are known beforehand, from the nudges alone.
  claim if is_fixed
      and due + total_shift(earlier) <= got.time + (old merger).max_wait
      and (every at, call in earlier {
        if call is :poll(now) { now < due + total_shift(earlier[..at]) }
      }) {
    result and merger.schedule.time_of(got.index) == due + total_shift(earlier)
  }

  for at, call in earlier {
    invariant merger.feed == got.feed and merger.next_index() <= got.index
    invariant if is_fixed { merger.has_setup_of(old merger, total_shift(earlier[..at])) }

    if call is :poll(now) and now >= merger.schedule.time_of(got.index) { return false }
    _ = make_call(edit merger, call)
  }

  if merger.schedule.time_of(got.index) - got.time > merger.max_wait { return false }
  proof timely_copy_is_in_cycle(merger.schedule, merger.max_wait, got)
  _ = deliver(edit merger, got)
  true
}

// A merger's longest wait is under half a cycle, so a timely copy can always be placed.
proof fn timely_copy_is_in_cycle(schedule: Schedule, max_wait: Nanos, got: Arrival) {
  require schedule.can_span(max_wait)
  claim if 0 <= schedule.time_of(got.index) - got.time <= max_wait {
    schedule.is_in_cycle(got.index, got.time)
  }
}

// ---- Wraparound never makes a fresh packet look like a duplicate ----

// However often sequence numbers have wrapped, a packet's first copy isn't called a duplicate.
// Returns none if some copy comes over half a cycle from its time, when no merger could place it.
pub fn verdict_on_fresh_packet(
  edit merger: Merger<Int>,
  earlier: [Call],
  got: Arrival,
) -> Verdict? {
  proved require merger.waiting(got.index) is none
  proved require every call in earlier {
    if call is :receive(other) { other.feed != merger.feed or other.index != got.index }
  }

  claim result is not some(:duplicate)

  for call in earlier {
    invariant merger.waiting(got.index) is none

    if call is :receive(other) and is_out_of_cycle(merger, other) { return none }
    _ = make_call(edit merger, call)
  }

  if is_out_of_cycle(merger, got) { none } else { deliver(edit merger, got) }
}

// ---- The ring is barely larger than it has to be ----

// If all but a few of a path's measured copies took from its delay to `jitter` more, the ring is
// under two slots larger than the difference, the margins and three times the jitter need.
pub fn ring_fits_the_difference(
  meter: Meter,
  margin: Nanos,
  expected: Int?,
  max_jitter: Nanos,
) -> Merger<Int> {
  claim if succeeds {
    spare = margin + result.schedule.rate.rounding()
    every red: Int {
      every blue: Int {
        every jitter: Int {
          if meter.lies_within(:red, red, red + jitter, expected else 0)
              and meter.lies_within(:blue, blue, blue + jitter, expected else 0) {
            (result.ring_size() - 2) * result.schedule.rate.interval_ticks
              < ((blue - red).abs() + 3 * jitter + 2 * spare) * ticks_per_nanosecond
          }
        }
      }
    }
  }

  Merger<Int>.new(meter.feed, meter.timing(margin, expected, max_jitter))
}

// If no poll is overdue, a copy that comes at most `hold` ahead of its time fits in the ring.
pub fn ring_is_large_enough(edit merger: Merger<Int>, hold: Nanos, got: Arrival) {
  proved require merger.is_sized_for(hold) and merger.schedule.is_in_cycle(got.index, got.time)
  proved require got.time <= merger.schedule.time_of(merger.next_index())
  proved require merger.schedule.time_of(got.index) <= got.time + hold
  claim got.index < merger.next_index() + merger.ring_size()
  claim merger.overflow_size() == (old merger).overflow_size()

  _ = deliver(edit merger, got)
}

// ---- The studio is warned when protection is lost ----

// A path that brings nothing in time for `misses` turns in a row no longer counts as protection.
// Returns false as soon as it does bring something.
pub fn stays_useless(edit merger: Merger<Int>, leg: Leg, calls: [Call]) -> Bool {
  spec tolerance = (old merger).health(leg).tolerance

  proved require every index: Int { not merger.has_come_by(leg, index) }
  claim if result and merger.next_index() >= (old merger).next_index() + tolerance.misses {
    not merger.protection().relies_on(leg)
  }

  // Another feed's copies count as nothing.
  claim result or any call in calls {
    call is :receive(got) and got.leg == leg and got.feed == (old merger).feed
  }

  for call in calls {
    spec missed = merger.next_index() - (old merger).next_index()

    invariant every index: Int { not merger.has_come_by(leg, index) }
    invariant merger.health(leg).debt
      >= min(missed, tolerance.misses) * tolerance.deliveries_per_miss

    match call {
      :receive(got) => if deliver(edit merger, got) is :accepted | :duplicate and got.leg == leg {
        return false
      }
      :poll(_) | :nudge(_) => _ = make_call(edit merger, call)
    }
  }

  true
}

// However its misses are spread, a path fails if it has `misses` of them before it has delivered
// enough to cancel one. With fewer, one that had a clean record doesn't.
pub fn scattered_misses_are_judged(edit health: Health, has_delivered: [Bool]) {
  spec tolerance = (old health).tolerance
  spec delivered = has_delivered.count(turn => turn)
  spec missed = has_delivered.size - delivered

  claim if missed >= tolerance.misses and delivered < tolerance.deliveries_per_miss {
    health.has_failed
  }

  claim if missed < tolerance.misses and (old health).debt == 0 { not health.has_failed }

  for at, turn in has_delivered {
    spec delivered_so_far = has_delivered[..at].count(earlier => earlier)
    spec missed_so_far = at - delivered_so_far

    invariant health.debt
      >= min(missed_so_far, tolerance.misses) * tolerance.deliveries_per_miss - delivered_so_far

    invariant if missed_so_far < tolerance.misses and (old health).debt == 0 {
      not health.has_failed and health.debt <= missed_so_far * tolerance.deliveries_per_miss
    }

    health.note(turn)
  }
}

// While a path brings every packet in time, it raises no warning, whatever the other one does. If
// it had failed, it's trusted again once it has cancelled its misses, and no sooner.
//
// Returns what the polls said about protection, or none if some packet's turn came without this
// path's copy, or a copy came over half a cycle from its time.
pub fn news_while_path_delivers(
  edit merger: Merger<Int>,
  leg: Leg,
  calls: [Call],
) -> List<Protection>? {
  spec before = (old merger).health(leg)
  spec first = (old merger).next_index()

  claim if result is some(news) and not before.has_failed {
    every protection in news { protection.relies_on(leg) }
  }

  claim if result is not none {
    merger.protection().relies_on(leg)
      == (not before.has_failed or merger.next_index() - first >= before.debt)
  }

  var news = List<Protection>(), brought = Set<Int>()
  for call in calls {
    invariant every index in brought {
      index < merger.next_index() or merger.has_come_by(leg, index)
    }

    invariant merger.next_index() >= first
    invariant merger.health(leg).debt == max(before.debt - (merger.next_index() - first), 0)
    invariant merger.health(leg).has_failed == (before.has_failed and merger.health(leg).debt > 0)
    invariant before.has_failed or every protection in news { protection.relies_on(leg) }

    if call is :receive(got) and got.leg == leg and got.feed == merger.feed {
      if is_out_of_cycle(merger, got) { return none }
      if merger.schedule.time_of(got.index) - got.time <= merger.max_wait { brought.add(got.index) }
    }

    turn = merger.next_index()
    match make_call(edit merger, call) {
      some(:protection(protection)) => news.push(protection)
      some(:packet(_, _) | :lost(_)) => if not brought.has(turn) { return none }
      none => {}
    }
  }

  news
}

// ---- Other feeds ----

// A payload that only other feeds have sent never comes out. Returns whether it did.
pub fn shows_foreign_payload(edit merger: Merger<Int>, calls: [Call], payload: Int) -> Bool {
  proved require every index: Int { merger.waiting(index) != payload }
  proved require every call in calls {
    if call is :receive(got) and got.payload == payload { got.feed != merger.feed }
  }

  claim not result

  for call in calls {
    invariant every index: Int { merger.waiting(index) != payload }

    if make_call(edit merger, call) is some(:packet(_, shown)) and shown == payload { return true }
  }

  false
}

// ---- 16-bit numbers ----

// Makes the calls, and returns the numbers that a 16-bit merger reports its packets and losses by.
pub fn numbers_reported(edit merger: Merger<Int>, calls: [Call]) -> List<u32> {
  proved require merger.schedule.width is :bits16
  claim count_in_16_bits(result)

  run(edit merger, calls).map(turn => match turn {
    :packet(number, _) | :lost(number) => number
    :protection(_) => panic("a run only returns turns")
  })
}

// Returns the numbers that a 16-bit sender gives its first packets on one path.
pub fn numbers_sent(feed: FeedId, schedule: Schedule, leg: Leg, packets: Size) -> List<u32> {
  proved require schedule.width is :bits16
  claim result.size == packets and count_in_16_bits(result)
  claim if packets > 0 { result[0] == schedule.first_sequence % 65_536 }

  var sender = Sender(feed, schedule), numbers = List<u32>()
  for sent in 0..packets {
    invariant sender.sent == sent and numbers.size == sent
    invariant every at, number in numbers { number == schedule.sequence_of(at) }

    sender.send((path, _, number) => if path == leg { numbers.push(number) })
  }

  numbers
}

// Whether each number is from 0 to 65,535, and is the next after the one before.
spec fn count_in_16_bits(numbers: [u32]) -> Bool {
  (every number in numbers { number <= 65_535 }) and every at in 1..numbers.size {
    numbers[at] == if numbers[at - 1] == 65_535 { 0 } else { numbers[at - 1] + 1 }
  }
}

// A stuck 16-bit copy is refused, and so can't pass for a later packet, unless it's so late that
// the next packet with its number could have come by then.
pub fn verdict_on_stuck_copy(edit merger: Merger<Int>, got: Arrival) -> Verdict {
  proved require merger.schedule.width is :bits16 and got.feed == merger.feed
  proved require got.index < merger.next_index() < 1 << 62
  proved require merger.schedule.time_of(got.index) <= got.time
  proved require got.time + merger.max_wait < merger.schedule.time_of(got.index + 65_536)
  claim result is :late | :stray

  deliver(edit merger, got)
}

// A studio that sets no limit on early copies is safe from those for 61,440 packets, less its hold,
// at any rate. Returns none if the packet hasn't had its turn, or its copy is later than that.
pub fn verdict_on_stuck_copy_by_default(
  timing: Timing,
  settings: Following?,
  earlier: [Call],
  got: Arrival,
) -> Verdict? {
  proved require timing.schedule.width is :bits16
  claim if succeeds { result is none | some(:late | :stray) }

  var merger = match settings {
    some(following) => Merger<Int>.following(got.feed, timing, following)
    none => Merger<Int>.new(got.feed, timing)
  }

  _ = run(edit merger, earlier)
  if not got.index < merger.next_index() < 1 << 62 { return none }
  limit = merger.schedule.time_of(got.index + 61_440) - (settings?.max_hold else timing.hold)
  if merger.schedule.time_of(got.index) <= got.time < limit {
    deliver(edit merger, got)
  } else {
    none
  }
}

// ---- Following ----

// Returns how far these calls move the schedule, there and back, apart from nudges and jumps. That
// is less than the slew times the turns' intervals, plus 1 ns. A move only counts as a jump if it's
// later, at a review that comes after a second's worth of losses, and a path that the review used
// has brought a copy for every ten turns since the last one.
pub fn distance_slewed(
  edit merger: Merger<Int>,
  calls: [Call],
  earlier_losses: Size,
  earlier_copies: [Int; 2],
) -> Int {
  spec first = (old merger).next_index()
  spec parts_per_turn =
    ((old merger).settings()?.slew_ppm else 0) * (old merger).schedule.rate.interval_ticks

  proved require merger.settings() is not none and merger.losses_in_a_row() == earlier_losses
  proved require every leg: Leg { merger.copies_measured(leg) == earlier_copies[Int(leg)] }
  claim (result - 1) * parts_per_nanosecond < (merger.next_index() - first) * parts_per_turn

  per_second = merger.schedule.rate.packets_in(second)
  var distance = 0, losses: Int = earlier_losses, copies = earlier_copies
  for call in calls {
    invariant merger.has_settings_of(old merger) and merger.losses_in_a_row() == losses
    invariant every leg: Leg { merger.copies_measured(leg) <= copies[Int(leg)] }
    invariant distance * parts_per_nanosecond + merger.carried()
      <= (old merger).carried() + (merger.next_index() - first) * parts_per_turn

    start = merger.schedule.start
    event = make_call(edit merger, call)
    moved = merger.schedule.start - start
    if event is some(:packet(_, _)) { losses = 0 }
    if event is some(:lost(_)) { losses += 1 }
    if call is :receive(got) and got.feed == merger.feed { copies[Int(got.leg)] += 1 }
    if event is some(:packet(_, _) | :lost(_)) and merger.next_index() % per_second == 0 {
      has_enough_copies =
        Leg.all.any(leg => merger.finding(leg) == :used and 10 * copies[Int(leg)] >= per_second)

      copies = [0, 0]
      if moved > 0 and losses >= per_second and has_enough_copies { continue }
    }

    if call is not :nudge(_) { distance += moved.abs() }
  }

  distance
}
