// Rebuilds one steady feed from the copies that arrive over two paths.
import ./feed { FeedId, Leg }
import ./follower { Follower, Following }
import ./protection { Health, Protection, Tolerance, protection_of }
import ./review { Finding }
import ./ring { Ring }
import ./schedule { Nanos, Rate, Schedule, Timing, end_of_time, second, ticks_per_nanosecond }

// What became of a copy.
pub type Verdict =
  | accepted   // It's the packet's first copy, and will come out.
  | duplicate  // Another copy is already waiting.
  | late       // The packet's turn has passed, whether or not another copy came in time.
  | stray      // It's too far ahead of the schedule to be kept.
  | foreign    // It carries another feed's id.

pub type Event<Payload: Owned> =
  | packet(u32, Payload)
  | lost(u32)               // Neither copy of the packet with this sequence number came in time.
  | protection(Protection)  // A path has failed or recovered.

// One path's troubles so far.
pub data Counts {
  missed: Int = 0,  // Packets whose turn came without this path's copy.
  late: Int = 0,
  strays: Int = 0,
  foreign: Int = 0,
}

type Waiting<Payload: Owned> { payload: Payload, has_come_by: [Bool; 2] }
type LatestCopy { index: Int, time: Nanos }

type LegState {
  health: Health,
  counts: Counts = Counts {},
  latest: LatestCopy? = none,
  announced_failed: Bool = false,  // Whether it had failed when `poll` last told of a change.
}

// The merger only moves payloads, so one can be bytes, or the index of a buffer in a pool.
pub type Merger<Payload: Owned> {
  pub readonly feed: FeedId,
  pub readonly schedule: Schedule,
  pub readonly hold: Nanos,
  pub readonly max_wait: Nanos,  // A copy that comes further ahead of its time is a stray.
  ring: Ring<Waiting<Payload>>,
  legs: [LegState; 2],
  follower: Follower? = none,
}
  claim @schedule.can_span(@max_wait)
  claim @is_sized_for(@hold)
  claim if @follower is some(follower) {
    @hold <= follower.settings.max_hold and follower.is_in_step(@schedule.rate, @ring.next)
  }

pub data HoldTooLong {}

HoldTooLong is Shown {
  fn text(self) -> Text {
    "hold and max_early together span over half of all sequence numbers"
  }
}

pub data HoldOverLimit {}

HoldOverLimit is Shown {
  fn text(self) -> Text { "the timing's hold is over max_hold" }
}

pub data SettingsOverLimit {}

SettingsOverLimit is Shown {
  fn text(self) -> Text {
    "twice the margin, plus the expected difference, is over max_hold"
  }
}

// A copy may come up to `max_early` sooner than the timing allows for. None can arrive before it's
// sent, so no real copy is refused if that's at least the faster path's delay. The default is a
// second, or with 16-bit numbers the time of 4,096 packets, if that's less.
pub fn Merger.new(
  feed: FeedId,
  timing: Timing,
  max_early: Nanos? = none,
  tolerance: Tolerance = Tolerance {},
) -> Merger<Payload> fails HoldTooLong {
  spec longest_wait = timing.hold + early_limit(max_early, timing.schedule)

  // It only refuses a wait that the clock or half of the sequence numbers can't span.
  claim succeeds == (longest_wait <= end_of_time and timing.schedule.can_span(longest_wait))

  claim if succeeds {
    result.feed == feed
      and result.schedule == timing.schedule
      and result.hold == timing.hold
      and result.is_sized_for(timing.hold)
      and result.follower is none
      and result.max_wait == longest_wait
      and result.next_index() == 0
      and result.overflow_size() == 0
  }

  claim if succeeds {
    every index: Int { result.waiting(index) is none }
  }

  claim if succeeds {
    not result.has_news() and every leg: Leg {
      result.health(leg) is Health { debt: 0, has_failed: false, .. }
        and result.health(leg).tolerance == tolerance
        and result.counts(leg) is Counts { missed: 0, late: 0, strays: 0, foreign: 0 }
    }
  }

  max_wait = max_wait_for(timing.hold, max_early, timing.schedule)
  Merger<Payload>.start(feed, timing, max_wait, tolerance, follower: none)
}

// A merger that reviews its paths every second, and fits its schedule and its ring to them. A copy
// may come up to `max_early` sooner than the longest hold allows for. The default is as above.
pub fn Merger.following(
  feed: FeedId,
  timing: Timing,
  settings: Following,
  max_early: Nanos? = none,
  tolerance: Tolerance = Tolerance {},
) -> Merger<Payload> fails HoldOverLimit | HoldTooLong | SettingsOverLimit {
  spec longest_wait = settings.max_hold + early_limit(max_early, timing.schedule)
  spec can_wait = longest_wait <= end_of_time and timing.schedule.can_span(longest_wait)

  claim fails HoldOverLimit {} == (timing.hold > settings.max_hold)
  claim fails HoldTooLong {} == (timing.hold <= settings.max_hold and not can_wait)
  claim succeeds
    == (timing.hold <= settings.max_hold
      and can_wait
      and 2 * settings.margin + settings.expected_difference <= settings.max_hold
      and 2 * settings.margin - settings.expected_difference <= settings.max_hold)

  claim if succeeds {
    result.feed == feed
      and result.schedule == timing.schedule
      and result.hold == timing.hold
      and result.max_wait == longest_wait
      and result.settings() == settings
      and result.follower is some(follower)
      and follower.aim == timing.schedule.start
  }

  if timing.hold > settings.max_hold { fail HoldOverLimit {} }
  max_wait = max_wait_for(settings.max_hold, max_early, timing.schedule)
  needed = 2 * i128(settings.margin) + i128(settings.expected_difference).abs()
  if needed > settings.max_hold { fail SettingsOverLimit {} }
  Merger<Payload>.start(feed, timing, max_wait, tolerance, Follower(settings, timing.schedule))
}

// A merger with nothing waiting, whose limits have been checked.
fn Merger.start(
  feed: FeedId,
  timing: Timing,
  max_wait: Nanos,
  tolerance: Tolerance,
  take follower: Follower?,
) -> Merger<Payload> {
  proved require timing.schedule.can_span(max_wait)
  proved require if follower is some(given) {
    timing.hold <= given.settings.max_hold and given.is_in_step(timing.schedule.rate, 0)
  }

  Timing { schedule, hold } = timing
  ring = Ring<Waiting<Payload>>.new(slots_for(hold, schedule.rate))
  legs = [LegState { health: Health(tolerance) }; 2]
  Merger { feed, schedule, hold, max_wait, ring, legs, follower }
}

// How far ahead of its time a copy may come. That has to be under half a cycle of sequence numbers,
// or a timely copy could be taken for an old one.
fn max_wait_for(longest_hold: Nanos, max_early: Nanos?, schedule: Schedule) -> Nanos {
  early = early_limit(max_early, schedule)
  max_wait = Nanos.of(i128(longest_hold) + early) else fail HoldTooLong {}
  if schedule.rate.packets_in(max_wait) >= schedule.width.half_cycle() { fail HoldTooLong {} }
  max_wait
}

// A copy that's nearly a cycle late looks like an early one. So unless the studio gives a limit,
// only a sixteenth of a 16-bit cycle is open to those.
fn early_limit(given: Nanos?, schedule: Schedule) -> Nanos {
  claim if given is some(limit) {
    result == limit
  } else if schedule.width is :bits32 {
    result == second
  } else {
    result == min(4_096 * schedule.rate.interval_ticks / ticks_per_nanosecond, second)
  }

  given else match schedule.width {
    :bits16 => Int(min(schedule.rate.offset(4_096), second))
    :bits32 => second
  }
}

// The extra slot is for a copy that arrives at the very moment when another packet is due.
fn slots_for(hold: Nanos, rate: Rate) -> Int { rate.packets_in(hold) + 1 }

// Takes a copy that arrived at `now`. Its payload is dropped unless it's accepted.
pub fn Merger.receive(
  edit self,
  leg: Leg,
  feed: FeedId,
  sequence: u32,
  take payload: Payload,
  now: Nanos,
) -> ignorable Verdict {
  spec before = old self
  spec packet = before.schedule.index_at(sequence, now, guess: before.next_index())

  claim (result is :foreign) == (feed != before.feed)
  claim (result is :stray)
    == (result is not :foreign and before.schedule.time_of(packet) > now + before.max_wait)
  claim (result is :late) == (result is not :foreign | :stray and packet < before.next_index())
  claim (result is :duplicate)
    == (result is not :foreign | :stray and before.waiting(packet) is not none)
  claim if result is :accepted { identical(@waiting(packet), some(old payload)) }
  claim every other: Int {
    (result is :accepted and other == packet) or identical(@waiting(other), before.waiting(other))
  }

  claim @next_index() == before.next_index() and @has_setup_of(before, shift: 0)
  claim if before.follower is some(was) {
    @follower is some(follower) and follower.has_course_of(was)
  }

  // A review is only given copies that a path has really brought.
  claim every path: Leg {
    @copies_measured(path)
      <= before.copies_measured(path) + one_if(path == leg and result is not :foreign | :stray)
  }

  claim if packet < @next_index() + @ring_size() { @overflow_size() == before.overflow_size() }

  // A path gets the credit for its own timely copies, whether or not they came first.
  claim every path: Leg {
    every index: Int {
      @has_come_by(path, index)
        == (before.has_come_by(path, index)
          or (result is :accepted | :duplicate and path == leg and index == packet))
    }
  }

  // A copy that's refused counts against the path that brought it, and no other count changes.
  claim every path: Leg {
    (counts, earlier) = (@counts(path), before.counts(path))
    counts.missed == earlier.missed
      and counts.late == earlier.late + one_if(path == leg and result is :late)
      and counts.strays == earlier.strays + one_if(path == leg and result is :stray)
      and counts.foreign == earlier.foreign + one_if(path == leg and result is :foreign)
  }

  // Another feed's copy leaves no trace but that count.
  claim if feed != before.feed {
    identical(self, Merger { ..before, legs: @legs }) and every at, state in @legs {
      state == LegState { ..before.legs[at], counts: state.counts }
    }
  }

  claim @has_news() == before.has_news()
    and every path: Leg { @health(path) == before.health(path) }

  if feed != @feed {
    @legs[Int(leg)].counts.foreign += 1
    return :foreign
  }

  index = @schedule.index_at(sequence, now, guess: @ring.next)
  if @schedule.time_of(index) - now > @max_wait {
    @legs[Int(leg)].counts.strays += 1
    return :stray
  }

  if @is_recent(index) {
    @legs[Int(leg)].latest = LatestCopy { index, time: now }
    if edit @follower is some(follower) { follower.record(leg, @schedule.rate, index, now) }
  }

  if index < @ring.next {
    @legs[Int(leg)].counts.late += 1
    return :late
  }

  if edit @ring.get(index) is some(first) {
    first.has_come_by[Int(leg)] = true
    return :duplicate
  }

  @ring.put(index, Waiting { payload, has_come_by: [leg is :red, leg is :blue] })
  :accepted
}

// Returns the next thing that's due by `now`. Call it until it returns none.
pub fn Merger.poll(edit self, now: Nanos) -> Event<Payload>? {
  spec before = old self
  spec turn = before.next_index()
  spec is_turn = result is some(:packet(_, _) | :lost(_))
  spec is_review = is_turn
    and before.follower is not none
    and (turn + 1) % before.schedule.rate.packets_in(second) == 0

  claim (result is some(:protection(_))) == before.has_news()
  claim if result is some(:protection(news)) { news == @protection() and not @has_news() }
  claim is_turn == (not before.has_news() and now >= before.schedule.time_of(turn))
  claim @next_index() == if is_turn { turn + 1 } else { turn }
  claim if result is some(:packet(number, payload)) {
    number == @schedule.sequence_of(turn) and identical(before.waiting(turn), some(payload))
  }

  claim if result is some(:lost(number)) {
    number == @schedule.sequence_of(turn) and before.waiting(turn) is none
  }

  claim every index: Int {
    index < @next_index() or identical(@waiting(index), before.waiting(index))
  }

  // Only a turn of a merger that follows moves the schedule, and only a review changes the ring.
  claim @has_settings_of(before)
  claim if not is_turn or before.follower is none {
    @has_setup_of(before, shift: 0) and identical(@follower, before.follower)
  }

  claim if not is_review {
    @hold == before.hold
      and @ring_size() == before.ring_size()
      and @overflow_size() <= before.overflow_size()
      and @follower?.aim == before.follower?.aim
  }

  claim if is_turn and before.follower is some(was) {
    @follower is some(follower)
      and follower.has_moved(was, before.schedule.start, @schedule.start, result is some(:lost(_)))
  }

  claim every leg: Leg {
    @copies_measured(leg) == if is_review { 0 } else { before.copies_measured(leg) }
  }

  // A review never gives up a steady path for one with a worse record.
  claim if is_review {
    every kept: Leg {
      every other: Leg {
        if @finding(kept) == :used and @health(other).debt < @health(kept).debt {
          @finding(other) is some(:used | :unheard | :unsteady)
        }
      }
    }
  }

  // Each turn counts for a path if its copy is there, and against it otherwise.
  claim every leg: Leg {
    if is_turn {
      @health(leg).follows(before.health(leg), before.has_come_by(leg, turn))
    } else {
      @health(leg) == before.health(leg)
    }
  }

  claim every leg: Leg {
    (counts, earlier) = (@counts(leg), before.counts(leg))
    counts.missed == earlier.missed + one_if(is_turn and not before.has_come_by(leg, turn))
      and counts == Counts { ..earlier, missed: counts.missed }
  }

  claim every leg: Leg {
    every index: Int {
      @has_come_by(leg, index) == (index >= @next_index() and before.has_come_by(leg, index))
    }
  }

  // A change of protection stays news until it's told.
  claim if not before.has_news() { @has_news() == (@protection() != before.protection()) }

  if @legs.any(state => state.has_news()) {
    for edit state in @legs { state.announced_failed = state.health.has_failed }
    return :protection(@protection())
  }

  if now < @schedule.time_of(@ring.next) { return none }
  sequence = @schedule.sequence_of(@ring.next)

  // For speed, this goes before the rest of the turn. Holding the payload across it would cost a
  // copy, and noting the deliveries first would slow down every poll that has no review.
  if edit @follower is some(follower) {
    was_lost = @ring.get(@ring.next) is none
    new_hold = follower.take_turn(edit @schedule, was_lost, leg => coming_debt(@legs, @ring, leg))
    if new_hold is some(hold) {
      @hold = hold
      @ring.resize(slots_for(hold, @schedule.rate))
    }
  }

  Waiting { payload, has_come_by } = @ring.advance() else {
    note_deliveries(edit @legs, [false, false])
    return :lost(sequence)
  }

  note_deliveries(edit @legs, has_come_by)
  :packet(sequence, payload)
}

// A path's debt once the next turn has been noted.
fn coming_debt<Payload: Owned>(legs: [LegState; 2], ring: Ring<Waiting<Payload>>, leg: Leg) -> Int {
  var health = copy legs[Int(leg)].health
  health.note(ring.get(ring.next) is some(waiting) and waiting.has_come_by[Int(leg)])
  health.debt
}

fn LegState.has_news(self) -> Bool { @announced_failed != @health.has_failed }

fn note_deliveries(edit legs: [LegState; 2], has_come_by: [Bool; 2]) {
  for leg in Leg.all {
    edit state = legs[Int(leg)]
    state.health.note(has_come_by[Int(leg)])
    if not has_come_by[Int(leg)] { state.counts.missed += 1 }
  }
}

pub fn Merger.protection(self) -> Protection {
  claim every leg: Leg { result.relies_on(leg) == not @health(leg).has_failed }

  protection_of(@health(:red).has_failed, @health(:blue).has_failed)
}

pub fn Merger.health(self, leg: Leg) -> Health { @legs[Int(leg)].health }

pub fn Merger.counts(self, leg: Leg) -> Counts { @legs[Int(leg)].counts }

// How many nanoseconds before its release time a path's latest copy came, or minus how many after.
// It's none once the feed is over `max_wait` past that copy, so go by the other path then.
pub fn Merger.slack(self, leg: Leg) -> Int? {
  latest = try @legs[Int(leg)].latest
  if not @is_recent(latest.index) { return none }
  Int(@schedule.time_of(latest.index) - latest.time)
}

// Whether a copy of this packet still says anything about its path. One that's further behind is
// misnumbered, from before a cut, or too slow to wait for without making strays of the other's.
fn Merger.is_recent(self, index: Int) -> Bool {
  index >= @ring.next or @schedule.time_of(@ring.next - 1) - @schedule.time_of(index) <= @max_wait
}

// How many nanoseconds slower blue is than red, going by the latest copy from each.
pub fn Merger.difference(self) -> Int? { (try @slack(:red)) - (try @slack(:blue)) }

// When the next packet is due, for a caller that sleeps between polls.
pub fn Merger.next_release(self) -> Int { Int(@schedule.time_of(@ring.next)) }

// How many nanoseconds later the schedule still has to move, or minus how many earlier. It's 0 for
// a merger that doesn't follow.
pub fn Merger.shift_to_go(self) -> Int {
  if @follower is some(follower) { Int(follower.aim - @schedule.start) } else { 0 }
}

// What the last review made of a path, if there has been one.
pub fn Merger.finding(self, leg: Leg) -> Finding? { (try @follower).finding(leg) }

// Moves every release later by this many nanoseconds, or earlier if it's negative. A merger that
// follows keeps its aim. For any other, if the sender's clock isn't locked to this one, nudge a
// little at a time, so that `slack` stays level.
pub fn Merger.nudge(edit self, shift: Int) {
  claim @has_setup_of(old self, shift)
  claim identical(self, Merger { ..old self, schedule: @schedule })

  @schedule.start += shift
}

// How many packets have had their turn.
pub fn Merger.next_index(self) -> Int { @ring.next }

// The payload that's waiting to come out as the packet with this index.
pub fn Merger.waiting(self, index: Int) -> read Payload? { (try @ring.get(index)).payload }

pub fn Merger.ring_size(self) -> Size { @ring.capacity() }

// How many packets are waiting outside the ring, because they came early or a poll is overdue.
pub fn Merger.overflow_size(self) -> Size { @ring.overflow_size() }

// The ring has room for the packets that are sent in this time, and one to two slots more.
pub spec fn Merger.is_sized_for(self, hold: Nanos) -> Bool {
  interval = @schedule.rate.interval_ticks
  (@ring_size() - 2) * interval < hold * ticks_per_nanosecond <= (@ring_size() - 1) * interval
}

pub spec fn Merger.has_come_by(self, leg: Leg, index: Int) -> Bool {
  @ring.get(index) is some(waiting) and waiting.has_come_by[Int(leg)]
}

// Whether the protection has changed since `poll` last told of it.
pub spec fn Merger.has_news(self) -> Bool {
  (red, blue) = (@legs[Int(Leg.red)], @legs[Int(Leg.blue)])
  protection_of(red.announced_failed, blue.announced_failed) != @protection()
}

// Whether the two are set up alike, except that this one releases each packet `shift` later.
pub spec fn Merger.has_setup_of(self, other: Merger<Payload>, shift: Int) -> Bool {
  @has_settings_of(other)
    and @schedule.start == other.schedule.start + shift
    and @hold == other.hold
    and @ring_size() == other.ring_size()
}

// The same, apart from what following changes.
pub spec fn Merger.has_settings_of(self, other: Merger<Payload>) -> Bool {
  @schedule.rate == other.schedule.rate
    and @schedule.first_sequence == other.schedule.first_sequence
    and @schedule.width == other.schedule.width
    and @feed == other.feed
    and @max_wait == other.max_wait
    and @settings() == other.settings()
}

// How it follows its paths, if it does.
pub spec fn Merger.settings(self) -> Following? { @follower?.settings }

// The fraction of a nanosecond that the schedule's next move will start with.
pub spec fn Merger.carried(self) -> Int { @follower?.pace.carried else 0 }

pub spec fn Merger.losses_in_a_row(self) -> Int { @follower?.losses_in_a_row else 0 }

pub spec fn Merger.copies_measured(self, leg: Leg) -> Int { @follower?.copies_measured(leg) else 0 }

spec fn one_if(condition: Bool) -> Int {
  if condition { 1 } else { 0 }
}
