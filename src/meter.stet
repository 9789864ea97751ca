// Measures the two paths before the feed goes on air, to choose a merger's timing.
//
// It needs nothing from the sender's clock, since each delay is relative to the first copy's.
import ./delays { Range }
import ./feed { FeedId, Leg }
import ./measurement { Measurement, stand_in }
import ./schedule { Nanos, Rate, Schedule, SequenceWidth, Timing, millisecond, second }

pub type Meter {
  pub readonly feed: FeedId,
  rate: Rate,
  width: SequenceWidth,
  max_difference: Nanos,
  baseline: Schedule? = none,  // When packets would arrive, if all were as quick as the first.
  newest_index: Int = 0,
  latest_time: Nanos = 0,
  measured: Measurement = Measurement(),
  strays: Int = 0,
}
  claim if @baseline is some(baseline) { baseline.rate == @rate and baseline.width == @width }

pub type MeterError =
  | unheard(Leg)
  | unsteady(Leg, Int)  // With the path's spread, in nanoseconds.
  | cycle_out(Int)      // With the difference that 16-bit numbers implied, in nanoseconds.
  | out_of_range

MeterError is Shown {
  fn text(self) -> Text {
    match self {
      :unheard(leg) => "too little of the feed has arrived by the {leg} path"
      :unsteady(leg, spread) => "the {leg} path's delay varied by {spread} ns, over max_jitter"
      :cycle_out(found) => "a difference of {found} ns is over half a cycle from the expected one"
      :out_of_range => "the timing would go past the end of the clock"
    }
  }
}

pub fn Meter.new(
  feed: FeedId,
  rate: Rate,
  max_difference: Nanos = second,
  width: SequenceWidth = :bits32,
) -> Meter {
  claim result.feed == feed and result.rate == rate and result.max_difference == max_difference
  claim result.width == width
  claim result.baseline is none and result.measured.size() == 0 and result.strays == 0

  Meter { feed, rate, width, max_difference }
}

// Notes a copy that arrived at `now`, unless it's another feed's. One whose delay is over
// `max_difference` from the average so far is left out as a stray.
pub fn Meter.record(edit self, leg: Leg, feed: FeedId, sequence: u32, now: Nanos) {
  spec before = old self

  claim @feed == before.feed and @rate == before.rate and @max_difference == before.max_difference
  claim @width == before.width
  claim if feed != before.feed { identical(self, before) }
  claim if feed == before.feed and before.baseline is none { @has_only(leg, sequence, now) }

  // A copy is measured against its own packet's time, however long the paths have been silent.
  claim if feed == before.feed and before.baseline is some(old_baseline) {
    every packet: Int {
      taken = now - old_baseline.time_of(packet)
      if old_baseline.carries(packet, sequence)
          and before.centered(old_baseline).is_in_cycle(packet, now)
          and before.is_near_average(taken) {
        @measured.delays(leg) == before.measured.delays(leg) + [taken]
      }
    }
  }

  // A stray changes nothing but their count, until they outnumber the copies that were measured.
  claim if feed == before.feed and before.baseline is some(old_baseline) {
    packet = before.centered(old_baseline).index_at(sequence, now, guess: before.newest_index)
    taken = now - old_baseline.time_of(packet)
    if before.is_near_average(taken) {
      @baseline == old_baseline
        and @strays == before.strays
        and @newest_index == max(before.newest_index, packet)
        and @latest_time == max(before.latest_time, now)
        and every path: Leg {
          @measured.delays(path)
            == before.measured.delays(path) + if path == leg { [taken] } else { [] }
        }
    } else if before.strays < before.measured.size() {
      identical(self, Meter { ..before, strays: before.strays + 1 })
    } else {
      @has_only(leg, sequence, now)
    }
  }

  if feed != @feed { return }
  if @baseline is some(baseline) {
    index = @centered(baseline).index_at(sequence, now, guess: @newest_index)
    delay = Int(now - baseline.time_of(index))
    if @fits(delay) { return @add(leg, index, delay, now) }
    @strays += 1
    if @strays <= @measured.total_count() { return }
  }

  // This is the first copy, or else the first was outvoted, and must itself have been a stray.
  self = Meter(@feed, @rate, @max_difference, @width)
  @baseline = Schedule { rate: @rate, start: now, first_sequence: sequence, width: @width }
  @add(leg, 0, 0, now)
}

// The arrivals by which a number is matched to a packet. Half a cycle of 16-bit numbers can be
// within `max_difference`, and going by a first copy that's so far off would put the paths a cycle
// apart. So those go by the average.
fn Meter.centered(self, baseline: Schedule) -> Schedule {
  claim result == Schedule { ..baseline, start: result.start }
  claim result.start
    == baseline.start + if @width is :bits16 { @measured.sum() / @measured.size() } else { 0 }

  if @width is :bits32 { return baseline }
  average = Int(@measured.total_delay() / @measured.total_count())
  Schedule { ..baseline, start: baseline.start + average }
}

// This can't go by the first copy, which may be an odd one that's only near enough to one path.
fn Meter.fits(self, delay: Int) -> Bool {
  claim result == @is_near_average(delay)

  // No copy of a feed whose delays all lie within `max_difference` of each other is left out.
  claim if every leg: Leg {
    every other in @measured.delays(leg) { (delay - other).abs() <= @max_difference }
  } {
    result
  }

  proof sum_is_near(@measured.delays(:red), delay, @max_difference)
  proof sum_is_near(@measured.delays(:blue), delay, @max_difference)
  count = i128(@measured.total_count())
  (delay * count - @measured.total_delay()).abs() <= @max_difference * count
}

fn Meter.add(edit self, leg: Leg, index: Int, delay: Int, now: Nanos) {
  @newest_index = max(@newest_index, index)
  @latest_time = max(@latest_time, now)
  @measured.add(leg, delay)
}

// How many nanoseconds slower blue is than red, on average.
pub fn Meter.difference(self) -> Int? {
  (try @measured.usual(:blue)).mean - (try @measured.usual(:red)).mean
}

// A timing with `margin` to spare after the slowest copy so far, and before the fastest, apart from
// a few odd ones. The feed starts just past the newest packet that was measured, unless that came
// sooner than the timing allows for, as a misnumbered copy can. Then it starts with the first
// packet that isn't expected yet. Either way, give the merger every copy from now on.
//
// To go on air while one path is down, pass the difference that you expect when it returns.
// Always pass it for a fast 16-bit feed, since only that can show a measurement to be a cycle out.
//
// It's refused if a path's delays, apart from the odd ones, spread over more than `max_jitter`.
// Measure again with a new meter, or raise the limit and accept a longer hold.
pub fn Meter.timing(
  self,
  margin: Nanos,
  expected_difference: Int? = none,
  max_jitter: Nanos = 10 * millisecond,
) -> Timing fails MeterError {
  spec can_time = (@measured.has_heard(:red) and @measured.has_heard(:blue))
    or ((@measured.has_heard(:red) or @measured.has_heard(:blue))
      and expected_difference is not none)

  spec expected = expected_difference else 0
  spec spare = margin + @rate.rounding()

  claim fails :unheard(_) == not can_time
  claim fails :unsteady(_, _)
    == (can_time
      and not (@measured.is_steady(:red, max_jitter) and @measured.is_steady(:blue, max_jitter)))

  // The spread that's reported is the least limit that the path would have met.
  claim if fails :unsteady(leg, spread) {
    leg == (if @measured.is_steady(:red, max_jitter) { Leg.blue } else { Leg.red })
      and @measured.is_steady(leg, spread)
      and not @measured.is_steady(leg, spread - 1)
  }

  // A 16-bit measurement that passes those has to be within half a cycle of what was expected.
  claim fails :cycle_out(_)
    == (@width is :bits16
      and expected_difference is not none
      and (every leg: Leg {
        @measured.has_heard(leg) and @measured.is_steady(leg, max_jitter)
      })
      and ((@difference() else 0) - expected).abs() > @rate.offset(32_768))

  // Whatever happened while measuring, it adds no more to the hold than the caller allowed for.
  claim if succeeds {
    if @measured.has_heard(:red) and @measured.has_heard(:blue) {
      every red_delay: Int {
        every blue_delay: Int {
          if @measured.has_usual(:red, red_delay) and @measured.has_usual(:blue, blue_delay) {
            result.hold <= (blue_delay - red_delay).abs() + 2 * max_jitter + 2 * spare
          }
        }
      }
    } else {
      result.hold <= expected.abs() + max_jitter + 2 * spare
    }
  }

  // The hold is tied to the real difference, however far off a few copies were.
  claim if succeeds {
    every red_delay: Int {
      every blue_delay: Int {
        every jitter: Int {
          if @measured.lies_within(:red, red_delay, red_delay + jitter, expected)
              and @measured.lies_within(:blue, blue_delay, blue_delay + jitter, expected) {
            result.hold <= (blue_delay - red_delay).abs() + 3 * jitter + 2 * spare
          }
        }
      }
    }
  }

  // Copies like those that were measured come within the hold, with the margin on either side. The
  // feed starts after the newest one, or else with a packet that can't have come yet.
  claim if succeeds {
    @baseline is some(arrivals) and result.schedule.rate == @rate and any packet: Int {
      wait = result.schedule.start - arrivals.time_of(packet)
      result.schedule.first_sequence == arrivals.sequence_of(packet)
        and packet <= @newest_index + 1
        and (packet > @newest_index or result.schedule.start > @latest_time + result.hold - spare)
        and every leg: Leg {
          @measured.lies_within(leg, wait - result.hold + spare, wait - spare, expected)
        }
    }
  }

  claim if succeeds {
    result.schedule.width == @width and result.schedule.first_sequence < @width.cycle
  }

  // No copy can put off the start. It's within a hold and one packet of the last that was measured.
  claim if succeeds {
    result.schedule.time_of(-1) <= @latest_time + result.hold - spare
  }

  red = @range(:red, expected_difference) else fail :unheard(:red)
  blue = @range(:blue, expected_difference) else fail :unheard(:blue)

  // This can't go by those ranges, or an unheard path would be blamed for the other's jitter.
  for leg in Leg.all {
    if @measured.judge(leg, max_jitter) is :unsteady(spread) { fail :unsteady(leg, Int(spread)) }
  }

  if @width is :bits16 and expected_difference is some(given) and @difference() is some(found) {
    if (i128(found) - given).abs() > @rate.offset(@width.half_cycle()) { fail :cycle_out(found) }
  }

  @timing_for(red.join(blue), spare: @rate.spare(margin))
}

// The timing that has room for these delays, with time to spare on each side.
fn Meter.timing_for(self, range: Range, spare: i128) -> Timing {
  claim if succeeds {
    result.hold == range.most - range.least + 2 * spare
      and result.schedule.time_of(-1) <= @latest_time + result.hold - spare
  }

  Range { least, most } = range
  baseline = @baseline else panic("the first copy sets the baseline")

  // The newest copy may be misnumbered, and ahead of any that could have arrived yet.
  first = Int(min(@newest_index + 1, baseline.first_after(@latest_time - least)))
  start = to_nanos(baseline.time_of(first) + most + spare)

  // The packet before the first could have come by now, which is what limits the start.
  prove baseline.time_of(first) + @rate.offset(-1) <= @latest_time - least
  Timing {
    schedule: Schedule { ..baseline, start, first_sequence: baseline.sequence_of(first) },
    hold: to_nanos(most - least + 2 * spare),
  }
}

// A path's least and most delay. One that wasn't heard is taken to be like the other.
fn Meter.range(self, leg: Leg, expected_difference: Int?) -> Range? {
  spec expected = expected_difference else 0

  claim (result is not none)
    == (@measured.has_heard(leg)
      or (@measured.has_heard(leg.other()) and expected_difference is not none))

  claim if result is some(range) {
    every low: i128 {
      every high: i128 {
        if low <= range.least and range.most <= high {
          @measured.lies_within(leg, low, high, expected)
        }
      }
    }
  }

  claim if result is some(range) {
    every low: Int {
      every jitter: Int {
        if @measured.lies_within(leg, low, low + jitter, expected) {
          low - jitter <= range.least <= range.most <= low + 2 * jitter
        }
      }
    }
  }

  if @measured.usual(leg) is some(own) { return own.range() }
  known = try @measured.usual(leg.other())
  stand_in(known.range(), missing: leg, difference: try expected_difference)
}

fn to_nanos(time: i128) -> Nanos {
  Nanos.of(Int.of(time) else fail MeterError.out_of_range) else fail MeterError.out_of_range
}

// Lets a caller's own claims speak of the delays that were measured.
pub spec fn Meter.lies_within(self, leg: Leg, low: Int, high: Int, expected: Int) -> Bool {
  @measured.lies_within(leg, low, high, expected)
}

spec fn Meter.has_only(self, leg: Leg, sequence: u32, now: Nanos) -> Bool {
  @baseline == Schedule { rate: @rate, start: now, first_sequence: sequence, width: @width }
    and @measured.delays(leg) == [0]
    and (@measured.size(), @strays, @newest_index, @latest_time) == (1, 0, 0, now)
}

spec fn Meter.is_near_average(self, delay: Int) -> Bool {
  size = @measured.size()
  (delay - @max_difference) * size <= @measured.sum() <= (delay + @max_difference) * size
}

proof fn sum_is_near(delays: [Int], delay: Int, distance: Int) {
  claim if every other in delays { (delay - other).abs() <= distance } {
    (delay - distance) * delays.size <= delays.sum() <= (delay + distance) * delays.size
  }
}
