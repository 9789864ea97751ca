// Keeps a merger's schedule and hold fitted to its paths while the feed is on air.
//
// A copy's delay is kept as the start of the schedule that would release it just as it came. That
// doesn't depend on the present schedule, so no move or nudge changes a measurement.
import ./delays { Delays }
import ./protection { Leg }
import ./review { Finding, Review }
import ./schedule { Nanos, Rate, Schedule, millisecond, second }
import ./slew { Pace, Slew }

// How a merger should follow its paths.
pub data Following {
  margin: Nanos,
  expected_difference: Int,  // How much slower blue is than red, until a review uses both.
  slew_ppm: Slew = 500,
  max_jitter: Nanos = 10 * millisecond,
  max_hold: Nanos = 100 * millisecond,
}

pub type Follower {
  pub readonly settings: Following,
  pub readonly aim: i128,  // The start that the schedule is moving toward.
  pub readonly findings: [Finding; 2]? = none,
  expected_difference: Int,
  pace: Pace,
  turns_per_review: Int,
  losses_in_a_row: Int = 0,

  // These are since the last review.
  turns: Int = 0,
  delays: [Delays; 2] = [Delays(), Delays()],
}

pub fn Follower.new(settings: Following, schedule: Schedule) -> Follower {
  Follower {
    settings,
    aim: schedule.start,
    expected_difference: settings.expected_difference,
    pace: Pace(settings.slew_ppm, schedule.rate),
    turns_per_review: schedule.rate.packets_in(second),
  }
}

// Keeps a copy's delay for the next review.
pub fn Follower.record(edit self, leg: Leg, rate: Rate, index: Int, now: Nanos) {
  @delays[Int(leg)].add(Int(now - rate.offset(index)))
}

// Holds a review if one is due, and then moves the schedule. Returns the hold, if a review set it.
pub fn Follower.note_turn(edit self, edit schedule: Schedule, was_lost: Bool) -> Nanos? {
  @turns += 1
  @losses_in_a_row = if was_lost { @losses_in_a_row + 1 } else { 0 }
  var hold: Nanos? = none
  if @turns == @turns_per_review {
    hold = @review(schedule)

    // With no picture to disturb, there's no reason to go slowly.
    if @losses_in_a_row >= @turns_per_review and @aim > schedule.start {
      schedule.start = Int(@aim)
    }
  }

  schedule.start += @pace.step(@aim - schedule.start)
  hold
}

fn Follower.review(edit self, schedule: Schedule) -> Nanos? {
  Following { margin, max_jitter, max_hold, .. } = @settings
  allowance = i128(margin) + schedule.rate.rounding()
  review = Review(@delays, @expected_difference, max_jitter, max_width: max_hold - 2 * allowance)
  @findings = review.findings
  @expected_difference = review.expected_difference
  @turns = 0
  @delays = [Delays(), Delays()]

  range = try review.range
  @aim = range.most + allowance
  Int(min(allowance + max(@aim, schedule.start) - range.least, max_hold))
}
