// The delays of both paths over a stretch of time, and what they say of each path. A meter takes
// one measurement before the feed goes on air, and a follower takes one for each review.
import ./delays { Delays, OddCount, Range, Usual, most_odd }
import ./feed { Leg }
import ./schedule { Nanos }

pub type Measurement { paths: [Delays; 2] }

// What one path's own delays say of it.
pub type Steadiness =
  | unheard
  | unsteady(i128)  // With its spread, which is its greatest usual delay less its least.
  | steady(Usual)

pub fn Measurement.new() -> Measurement { Measurement { paths: [Delays(), Delays()] } }

// Every copy comes through here, and it's quicker to choose the path in the caller.
pub inline fn Measurement.add(edit self, leg: Leg, delay: Int) { @paths[Int(leg)].add(delay) }

pub fn Measurement.count(self, leg: Leg) -> Int { @paths[Int(leg)].count }

pub fn Measurement.total_count(self) -> Int { @count(:red) + @count(:blue) }

pub fn Measurement.total_delay(self) -> i128 {
  @paths[Int(Leg.red)].total + @paths[Int(Leg.blue)].total
}

// A path's delays without the odd ones, or none if it's unheard.
pub fn Measurement.usual(self, leg: Leg) -> Usual? { @paths[Int(leg)].usual(@allowed_odd()) }

// How many of a path's copies may be oddly quick, and how many oddly slow. It goes by the busier
// path, so that a misnumbered packet can't pass for the feed on one that's down.
fn Measurement.allowed_odd(self) -> OddCount {
  min(max(@count(:red), @count(:blue)) / 10, most_odd)
}

pub fn Measurement.judge(self, leg: Leg, max_jitter: Nanos) -> Steadiness {
  claim (result is :unheard) == not @has_heard(leg)
  claim (result is :unsteady(_)) == not @is_steady(leg, max_jitter)
  claim if result is :unsteady(found) { @is_steady(leg, found) and not @is_steady(leg, found - 1) }

  usual = @usual(leg) else return :unheard
  spread = usual.range().span()
  if spread > max_jitter { :unsteady(spread) } else { :steady(usual) }
}

// Stands one path in for the other. The `missing` path is taken to be like the `known` one, with
// blue slower by `difference`.
//
// A meter passes the whole expected difference, since it has no limit on the hold. Only a review
// cuts that short, in `with_room_for`.
pub fn stand_in(known: Range, missing: Leg, difference: i128) -> Range {
  extra = if missing is :blue { difference } else { -difference }
  Range { least: known.least + extra, most: known.most + extra }
}

// Every delay that was added for this path.
pub spec fn Measurement.delays(self, leg: Leg) -> [Int] { @paths[Int(leg)].all }

pub spec fn Measurement.size(self) -> Int { @delays(:red).size + @delays(:blue).size }

pub spec fn Measurement.sum(self) -> Int { @delays(:red).sum() + @delays(:blue).sum() }

// One for every ten copies on the busier path, and sixteen at most.
spec fn Measurement.few(self) -> Int { min(max(@delays(:red).size, @delays(:blue).size) / 10, 16) }

pub spec fn Measurement.has_heard(self, leg: Leg) -> Bool { @delays(leg).size > 2 * @few() }

// Whether the path was heard, and one of its copies that aren't odd took this long.
pub spec fn Measurement.has_usual(self, leg: Leg, delay: Int) -> Bool {
  @has_heard(leg) and @paths[Int(leg)].has_usual(delay, @few())
}

// Whether no usual delay on the `slow` path is over `limit` more than one on the `quick` path.
pub spec fn Measurement.are_within(self, quick: Leg, slow: Leg, limit: Int) -> Bool {
  every least: Int {
    every most: Int {
      if @has_usual(quick, least) and @has_usual(slow, most) { most - least <= limit }
    }
  }
}

// Whether the path's spread is within this limit. That's so of any path that wasn't heard.
pub spec fn Measurement.is_steady(self, leg: Leg, limit: Int) -> Bool {
  @are_within(leg, leg, limit)
}

// Whether a path's delays are in this range, apart from a few on each side. One that wasn't heard
// is taken to be like the other, with blue slower by `expected`.
pub spec fn Measurement.lies_within(self, leg: Leg, low: Int, high: Int, expected: Int) -> Bool {
  if @has_heard(leg) { return @paths[Int(leg)].lie_within(low, high, @few()) }
  extra = if leg is :blue { expected } else { -expected }
  @paths[Int(leg.other())].lie_within(low - extra, high - extra, @few())
}
