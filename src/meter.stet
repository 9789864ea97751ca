// Measures the two paths before the feed goes on air, to choose a merger's timing.
//
// It needs nothing from the sender's clock, since each delay is relative to the first copy's.
import ./delays { Delays, OddCount, Usual, most_odd }
import ./merger { Timing }
import ./protection { Leg }
import ./schedule { Nanos, Rate, Schedule, second }

pub type Meter {
  rate: Rate,
  max_difference: Nanos,
  baseline: Schedule? = none,  // When packets would arrive, if all were as quick as the first.
  newest_index: Int = 0,
  latest_time: Nanos = 0,
  delays: [Delays; 2] = [Delays(), Delays()],
  strays: Int = 0,
}

pub type MeterError = unheard(Leg) | out_of_range

MeterError is Shown {
  fn text(self) -> Text {
    match self {
      :unheard(leg) => "too little of the feed has arrived by the {leg} path"
      :out_of_range => "the timing would go past the end of the clock"
    }
  }
}

pub fn Meter.new(rate: Rate, max_difference: Nanos = second) -> Meter {
  Meter { rate, max_difference }
}

// Notes a copy that arrived at `now`. One whose delay is over `max_difference` from the average
// so far is left out as a stray, since it belongs to another feed.
pub fn Meter.record(edit self, leg: Leg, sequence: u32, now: Nanos) {
  if @baseline is some(baseline) {
    index = baseline.index_of(sequence, near: @newest_index)
    if Int.of(now - baseline.time_of(index)) is some(delay) and @fits(delay) {
      return @add(leg, index, delay, now)
    }

    @strays += 1
    if @strays <= @count(:red) + @count(:blue) { return }
  }

  // This is the first copy, or else the first was outvoted, and must itself have been a stray.
  self = Meter(@rate, @max_difference)
  @baseline = Schedule { rate: @rate, start: now, first_sequence: sequence }
  @add(leg, 0, 0, now)
}

// This can't go by the first copy, which may be an odd one that's only near enough to one path.
fn Meter.fits(self, delay: Int) -> Bool {
  count = i128(@count(:red)) + @count(:blue)
  total = @delays[Int(Leg.red)].total + @delays[Int(Leg.blue)].total
  (delay * count - total).abs() <= @max_difference * count
}

fn Meter.add(edit self, leg: Leg, index: Int, delay: Int, now: Nanos) {
  @newest_index = max(@newest_index, index)
  @latest_time = max(@latest_time, now)
  @delays[Int(leg)].add(delay)
}

fn Meter.count(self, leg: Leg) -> Int { @delays[Int(leg)].count }

// How many of a path's copies may be oddly quick, and how many oddly slow. It goes by the busier
// path, so that a foreign packet can't pass for the feed on one that's down.
fn Meter.allowed_odd(self) -> OddCount { min(max(@count(:red), @count(:blue)) / 10, most_odd) }

fn Meter.usual(self, leg: Leg) -> Usual? { @delays[Int(leg)].usual(@allowed_odd()) }

// How many nanoseconds slower blue is than red, on average.
pub fn Meter.difference(self) -> Int? { (try @usual(:blue)).mean - (try @usual(:red)).mean }

// A timing with `margin` to spare after the slowest copy so far, and before the fastest, apart from
// a few odd ones. It starts just past the newest packet that was measured, so give the merger every
// copy from now on.
//
// To go on air while one path is down, pass the difference that you expect when it returns.
pub fn Meter.timing(self, margin: Nanos, expected_difference: Int? = none) -> Timing
    fails MeterError {
  (least, most) = match (@usual(:red), @usual(:blue), expected_difference) {
    (some(red), some(blue), _) => (i128(min(red.least, blue.least)), i128(max(red.most, blue.most)))
    (some(red), none, some(difference)) => range_with_other(red, difference)
    (none, some(blue), some(difference)) => range_with_other(blue, -i128(difference))
    (some(_), none, none) => fail :unheard(:blue)
    (none, _, _) => fail :unheard(:red)
  }

  baseline = @baseline else panic("the first copy sets the baseline")

  // The newest copy may be a foreign one, numbered ahead of any that could have arrived yet.
  first = Int(min(@newest_index + 1, baseline.first_after(@latest_time - least)))
  start = to_nanos(baseline.time_of(first) + most + margin)
  Timing {
    schedule: Schedule { rate: @rate, start, first_sequence: baseline.sequence_of(first) },
    hold: to_nanos(most - least + 2 * i128(margin)),
  }
}

// The least and most delay over this path and another like it, which is slower by `extra`.
fn range_with_other(path: Usual, extra: i128) -> (i128, i128) {
  (path.least + min(extra, 0), path.most + max(extra, 0))
}

fn to_nanos(time: i128) -> Nanos {
  Nanos.of(Int.of(time) else fail MeterError.out_of_range) else fail MeterError.out_of_range
}
