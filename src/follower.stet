// Keeps a merger's schedule and hold fitted to its paths while the feed is on air.
//
// A copy's delay is kept as the start of the schedule that would release it just as it came. That
// doesn't depend on the present schedule, so no move or nudge changes a measurement.
import ./delays { Range }
import ./feed { Leg }
import ./measurement { Measurement }
import ./review { Finding, Review }
import ./schedule { Nanos, Rate, Schedule, millisecond, second }
import ./slew { Pace, Slew }

// How a merger should follow its paths.
pub data Following {
  margin: Nanos,
  expected_difference: Int,  // How much slower blue is than red, until a review uses both.
  slew_ppm: Slew = 500,
  max_jitter: Nanos = 10 * millisecond,
  max_hold: Nanos = 100 * millisecond,
}

pub type Follower {
  pub readonly settings: Following,
  pub readonly aim: i128,  // The start that the schedule is moving toward.
  good_aim: i128,          // Where the latest review that followed mostly packets left the aim.
  findings: [Finding; 2]? = none,
  expected_difference: Int,
  pub readonly pace: Pace,
  turns_per_review: Int,
  pub readonly losses_in_a_row: Int = 0,

  // These are since the last review.
  turns: Int = 0,
  losses: Int = 0,
  measured: Measurement = Measurement(),
}

pub fn Follower.new(settings: Following, schedule: Schedule) -> Follower {
  claim result.good_aim == schedule.start

  Follower {
    settings,
    aim: schedule.start,
    good_aim: schedule.start,
    expected_difference: settings.expected_difference,
    pace: Pace(settings.slew_ppm, schedule.rate),
    turns_per_review: schedule.rate.packets_in(second),
  }
}

// Keeps a copy's delay for the next review.
pub fn Follower.record(edit self, leg: Leg, rate: Rate, index: Int, now: Nanos) {
  @measured.add(leg, Int(now - rate.offset(index)))
}

// Counts a packet's turn, has a review if one is due, and then moves the schedule. Returns the new
// hold, if a review has set one.
//
// `debt_of` gives a path's debt once this turn is counted. Only a review needs that, so for speed
// it's a closure, and this function is inline.
pub inline fn Follower.take_turn(
  edit self,
  edit schedule: Schedule,
  was_lost: Bool,
  debt_of: fn(Leg) -> Int,
) -> Nanos? {
  @count_turn(was_lost)

  // A turn with no review leaves early, which is quicker than sharing the move below.
  if @turns != @turns_per_review {
    @move(edit schedule)
    return none
  }

  hold = @review(edit schedule, [debt_of(:red), debt_of(:blue)])
  @move(edit schedule)
  hold
}

// What the last review made of a path, if there has been one.
pub fn Follower.finding(self, leg: Leg) -> Finding? { (try @findings)[Int(leg)] }

fn Follower.count_turn(edit self, was_lost: Bool) {
  @turns += 1
  if was_lost {
    @losses += 1
    @losses_in_a_row += 1
  } else {
    @losses_in_a_row = 0
  }
}

fn Follower.move(edit self, edit schedule: Schedule) {
  schedule.start += @pace.step(@aim - schedule.start)
}

// Returns the new hold, unless it uses neither path.
fn Follower.review(edit self, edit schedule: Schedule, debts: [Int; 2]) -> Nanos? {
  spec before = old self
  spec start = (old schedule).start
  spec spare = before.settings.margin + (old schedule).rate.rounding()
  spec longest = before.settings.max_hold
  spec was_good = 2 * (before.turns - before.losses) > before.turns
  spec found = Review(
    before.measured,
    debts,
    before.expected_difference,
    before.settings.max_jitter,
    longest - 2 * spare,
  )

  claim @findings == found.findings and @expected_difference == found.expected_difference
  claim if found.range is some(range) {
    @aim == range.most + spare and result == min(spare + max(@aim, start) - range.least, longest)
  } else {
    @aim == (if was_good { before.aim } else { before.good_aim }) and result is none
  }

  claim @good_aim == if was_good { @aim } else { before.good_aim }

  // Copies like a used path's come within the hold, with the margin on either side, all the way to
  // the aim. Only the longest hold can cut that short.
  claim every leg: Leg {
    every delay: Int {
      if found.findings[Int(leg)] is :used and before.measured.has_usual(leg, delay) {
        delay + spare <= @aim
          and result is some(hold)
          and min(max(@aim, start) - delay + spare, longest) <= hold <= longest
      }
    }
  }

  // Room for a path that's left out never makes strays of a used one's copies. At the aim, they're
  // within the longest hold, unless it leaves no room at all.
  claim every leg: Leg {
    every delay: Int {
      if found.findings[Int(leg)] is :used and before.measured.has_usual(leg, delay) {
        @aim - delay + spare <= longest or before.measured.has_usual(leg, @aim - spare)
      }
    }
  }

  claim every leg: Leg { @measured.delays(leg) == [] }

  needed = @judge_paths(debts, spare: schedule.rate.spare(@settings.margin))
  @take_aim(needed)
  if @is_review_good() { @good_aim = @aim }
  if @should_jump(schedule) { schedule.start = Int(@aim) }
  @start_counting_again()
  needed.map(range => @hold_for(range, schedule))
}

// Returns the delays that the schedule has to allow for, with the time to spare on each side, or
// none if it uses neither path.
fn Follower.judge_paths(edit self, debts: [Int; 2], spare: i128) -> Range? {
  max_span = @settings.max_hold - 2 * spare
  review = Review(@measured, debts, @expected_difference, @settings.max_jitter, max_span)
  @findings = review.findings
  @expected_difference = review.expected_difference
  review.range.map(range => Range { least: range.least - spare, most: range.most + spare })
}

fn Follower.take_aim(edit self, needed: Range?) {
  if needed is some(range) {
    @aim = range.most
  } else if not @is_review_good() {
    // Stuck copies may have set an aim at which the feed's own are strays, which no review hears.
    @aim = @good_aim
  }
}

// Whether over half of the turns since the last review had a packet.
fn Follower.is_review_good(self) -> Bool { 2 * @losses < @turns }

// With no picture to disturb, there's no reason to go slowly.
fn Follower.should_jump(self, schedule: Schedule) -> Bool {
  @losses_in_a_row >= @turns_per_review and @aim > schedule.start and @is_aim_backed()
}

// Whether a path that the review used brought a copy for every ten turns. Fewer may just have been
// stuck in a queue, and a jump to those could make strays of the feed's copies when it returns.
fn Follower.is_aim_backed(self) -> Bool {
  enough = @turns_per_review.ceil_div(10)
  Leg.all.any(leg => @finding(leg) == :used and @measured.count(leg) >= enough)
}

fn Follower.start_counting_again(edit self) {
  @turns = 0
  @losses = 0
  @measured = Measurement()
}

// The quickest copies need room all the way to the aim, so this goes by whichever is later.
fn Follower.hold_for(self, needed: Range, schedule: Schedule) -> Nanos {
  Int(min(max(@aim, schedule.start) - needed.least, @settings.max_hold))
}

// Whether this is set up for a feed at this rate, which has had this many turns.
pub spec fn Follower.is_in_step(self, rate: Rate, turns_so_far: Int) -> Bool {
  @pace.parts_per_turn() == @settings.slew_ppm * rate.interval_ticks
    and @turns_per_review == rate.packets_in(second)
    and @turns == turns_so_far % @turns_per_review
}

// Whether a turn that took the schedule's start from `from` to `to` moved it as it should. It jumps
// to a later aim if a review ends a whole second of losses, and used a path that brought a copy for
// every ten turns. Otherwise it goes at the pace.
pub spec fn Follower.has_moved(self, before: Follower, from: Int, to: Int, was_lost: Bool) -> Bool {
  has_enough_copies = any leg: Leg {
    @finding(leg) == :used and 10 * before.copies_measured(leg) >= @turns_per_review
  }

  @losses_in_a_row == (if was_lost { before.losses_in_a_row + 1 } else { 0 })
    and if @turns == 0
        and @losses_in_a_row >= @turns_per_review
        and @aim > from
        and has_enough_copies {
          to == @aim and @pace.carried == 0
        } else {
          @pace.follows(before.pace, @aim - from, to - from)
        }
}

// How many of a path's copies it has kept for the next review.
pub spec fn Follower.copies_measured(self, leg: Leg) -> Int { @measured.delays(leg).size }

// Whether the two only differ in the delays that they've kept.
pub spec fn Follower.has_course_of(self, other: Follower) -> Bool {
  identical(self, Follower { ..other, measured: @measured })
}
