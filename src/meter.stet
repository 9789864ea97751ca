// Measures the two paths before the feed goes on air, to choose a merger's timing.
//
// It needs nothing from the sender's clock, since each delay is relative to the first copy's.
import ./merger { Timing }
import ./protection { Leg }
import ./schedule { Nanos, Rate, Schedule, second }

// The delays of one path's copies.
type Delays { least: Int, most: Int, total: i128, count: Int } where count > 0

pub type Meter {
  rate: Rate,
  max_difference: Nanos,
  baseline: Schedule? = none,  // When packets would arrive, if all were as quick as the first.
  newest_index: Int = 0,
  delays: [Delays?; 2] = [none, none],
  support: Int = 0,  // How many more copies have fitted the baseline than haven't.
}

pub type MeterError = unheard(Leg) | out_of_range

MeterError is Shown {
  fn text(self) -> Text {
    match self {
      :unheard(leg) => "none of the feed has arrived by the {leg} path"
      :out_of_range => "the timing would go past the end of the clock"
    }
  }
}

pub fn Meter.new(rate: Rate, max_difference: Nanos = second) -> Meter {
  Meter { rate, max_difference }
}

// Notes a copy that arrived at `now`. One whose delay is over `max_difference` from the first
// copy's is left out as a stray, since it would make the ring huge.
pub fn Meter.record(edit self, leg: Leg, sequence: u32, now: Nanos) {
  if @baseline is some(baseline) {
    index = baseline.index_of(sequence, near: @newest_index)
    delay = now - baseline.time_of(index)
    if -@max_difference <= delay <= @max_difference { return @add(leg, index, Int(delay)) }
    @support -= 1
    if @support >= 0 { return }
  }

  // This is the first copy, or else the first was outvoted, and must itself have been a stray.
  self = Meter(@rate, @max_difference)
  @baseline = Schedule { rate: @rate, start: now, first_sequence: sequence }
  @add(leg, 0, 0)
}

fn Meter.add(edit self, leg: Leg, index: Int, delay: Int) {
  @support += 1
  @newest_index = max(@newest_index, index)
  @delays[Int(leg)] = match @delays[Int(leg)] {
    none => Delays { least: delay, most: delay, total: delay, count: 1 }
    some(so_far) => Delays {
      least: min(so_far.least, delay),
      most: max(so_far.most, delay),
      total: so_far.total + delay,
      count: so_far.count + 1,
    }
  }
}

// How many nanoseconds slower blue is than red, on average.
pub fn Meter.difference(self) -> Int? { Int((try @mean_delay(:blue)) - (try @mean_delay(:red))) }

fn Meter.mean_delay(self, leg: Leg) -> i128? {
  delays = try @delays[Int(leg)]
  delays.total / delays.count
}

// A timing with `margin` to spare after the slowest copy so far, and before the fastest. It starts
// just past the newest packet that was measured, so give the merger every copy from now on.
//
// To go on air while one path is down, pass the difference that you expect when it returns.
pub fn Meter.timing(self, margin: Nanos, expected_difference: Int? = none) -> Timing
    fails MeterError {
  (least, most) = match (@delays[Int(Leg.red)], @delays[Int(Leg.blue)], expected_difference) {
    (some(red), some(blue), _) => (i128(min(red.least, blue.least)), i128(max(red.most, blue.most)))
    (some(red), none, some(difference)) => red.range_with_other(difference)
    (none, some(blue), some(difference)) => blue.range_with_other(-i128(difference))
    (some(_), none, none) => fail :unheard(:blue)
    (none, _, _) => fail :unheard(:red)
  }

  baseline = @baseline else panic("the first copy sets the baseline")
  first = @newest_index + 1
  start = to_nanos(baseline.time_of(first) + most + margin)
  Timing {
    schedule: Schedule { rate: @rate, start, first_sequence: baseline.sequence_of(first) },
    hold: to_nanos(most - least + 2 * i128(margin)),
  }
}

// The least and most delay over this path and another like it, which is slower by `extra`.
fn Delays.range_with_other(self, extra: i128) -> (i128, i128) {
  (@least + min(extra, 0), @most + max(extra, 0))
}

fn to_nanos(time: i128) -> Nanos {
  Nanos.of(Int.of(time) else fail MeterError.out_of_range) else fail MeterError.out_of_range
}
