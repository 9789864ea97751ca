// Sums up the delays of one path's copies in a fixed amount of memory, and tells the odd ones from
// the usual ones.

// No more copies than this are ever taken to be oddly quick, and no more to be oddly slow.
pub const most_odd = 16

pub type OddCount = Int where 0 <= it <= most_odd

pub type Delays {
  pub readonly count: Int = 0,
  pub readonly total: i128 = 0,
  quickest: List<Int> = [],  // Each of these lists begins with its most extreme delay.
  slowest: List<Int> = [],
  pub readonly all: ProofOnly<List<Int>> = proof_only([]),
}
  claim @count == @all.size and @total == @all.sum()
  claim are_extremes(@quickest, :quick, @all)
  claim are_extremes(@slowest, :slow, @all)

// The delays that are left when the odd ones are taken out.
pub data Usual { least: Int, most: Int, mean: Int }

// The delays that a timing has to allow for.
pub data Range { least: i128, most: i128 }

pub fn Usual.range(self) -> Range { Range { least: @least, most: @most } }

pub fn Range.span(self) -> i128 { @most - @least }

// The smallest range that covers both.
pub fn Range.join(self, other: Range) -> Range {
  Range { least: min(@least, other.least), most: max(@most, other.most) }
}

type End = quick | slow

fn End.is_beyond(self, delay: i128, other: i128) -> Bool {
  if self is :quick { delay < other } else { delay > other }
}

pub fn Delays.new() -> Delays {
  claim result.all == []

  Delays {}
}

pub fn Delays.add(edit self, delay: Int) {
  claim @all == old @all + [delay]

  @count += 1
  @total += delay
  keep_if_extreme(edit @quickest, :quick, delay, @all)
  keep_if_extreme(edit @slowest, :slow, delay, @all)
  @all = proof_only(@all + [delay])
}

fn keep_if_extreme(edit extremes: List<Int>, end: End, delay: Int, earlier: ProofOnly<List<Int>>) {
  proved require are_extremes(extremes, end, earlier)
  claim are_extremes(extremes, end, earlier + [delay])

  if extremes.size > most_odd {
    if not end.is_beyond(delay, extremes[most_odd]) { return }
    extremes.truncate(most_odd)
  }

  extremes.insert(
    extremes.find_where(other => end.is_beyond(delay, other)) else extremes.size,
    delay,
  )
}

// Sets aside the `allowed` quickest and slowest copies. One of those is odd if it's further from
// the rest than they are from each other, so ordinary jitter is measured in full. Returns none if
// no others are left to judge them by.
pub fn Delays.usual(self, allowed: OddCount) -> Usual? {
  claim (result is none) == (@all.size <= 2 * allowed)
  claim if result is some(usual) {
    @has_usual(usual.least, allowed) and @has_usual(usual.most, allowed)
  }

  claim if result is some(usual) {
    every delay: Int {
      if @has_usual(delay, allowed) { usual.least <= delay <= usual.most }
    }
  }

  claim if result is some(usual) {
    every from: i128 {
      every to: i128 {
        if from <= usual.least and usual.most <= to { @lie_within(from, to, allowed) }
      }
    }
  }

  // However far off a few copies are, they can't stretch the range by more than the others span.
  claim if result is some(usual) {
    every from: i128 {
      every to: i128 {
        if @lie_within(from, to, allowed) {
          from - (to - from) <= usual.least <= usual.most <= to + (to - from)
        }
      }
    }
  }

  if @count <= 2 * allowed { return none }
  (low, high) = (i128(@quickest[allowed]), i128(@slowest[allowed]))
  proof is_not_reversed(@all, low, high)
  quick = count_beyond(@quickest[..allowed], :quick, low - (high - low))
  slow = count_beyond(@slowest[..allowed], :slow, high + (high - low))
  prove @lie_within(low, high, allowed)
  prove every delay in @all { delay >= @quickest[quick] or delay < low - (high - low) } by {
    more_lie_beyond(@all, :quick, delay, @quickest[quick])
  }

  prove every delay in @all { delay <= @slowest[slow] or delay > high + (high - low) } by {
    more_lie_beyond(@all, :slow, delay, @slowest[slow])
  }

  var total = @total
  for delay in @quickest[..quick] + @slowest[..slow] { total -= delay }
  Usual {
    least: @quickest[quick],
    most: @slowest[slow],
    mean: Int(total / (@count - quick - slow)),
  }
}

fn count_beyond(extremes: [Int], end: End, limit: i128) -> Size {
  extremes.find_where(delay => not end.is_beyond(delay, limit)) else extremes.size
}

// Whether every delay is in this range, apart from at most `allowed` on each side.
pub spec fn Delays.lie_within(self, low: Int, high: Int, allowed: Int) -> Bool {
  number_beyond(@all, :quick, low) <= allowed and number_beyond(@all, :slow, high) <= allowed
}

// Whether some copy took this long and isn't odd. It's odd if all but a few lie in some range, and
// it's further from that range than the range is wide.
pub spec fn Delays.has_usual(self, delay: Int, allowed: Int) -> Bool {
  @all.has(delay) and every low: Int {
    every high: Int {
      if @lie_within(low, high, allowed) { low - (high - low) <= delay <= high + (high - low) }
    }
  }
}

spec fn number_beyond(all: [Int], end: End, limit: Int) -> Int {
  all.count(delay => lies_beyond(end, delay, limit))
}

spec fn lies_beyond(end: End, delay: Int, limit: Int) -> Bool {
  if end is :quick { delay < limit } else { delay > limit }
}

// Whether these are the first few delays, when all are sorted from this end.
spec fn are_extremes(extremes: [Int], end: End, all: [Int]) -> Bool {
  extremes.size == min(all.size, most_odd + 1)
    and (every delay in extremes { all.has(delay) })
    and (every rank, delay in extremes {
      every earlier in 0..rank { not lies_beyond(end, delay, extremes[earlier]) }
    })
    and every rank, delay in extremes {
      every limit: Int {
        lies_beyond(end, delay, limit) == (number_beyond(all, end, limit) > rank)
      }
    }
}

// If a range's ends were the wrong way round, every delay would be beyond one of them.
proof fn is_not_reversed(all: [Int], low: Int, high: Int) {
  claim low <= high or number_beyond(all, :quick, low) + number_beyond(all, :slow, high) >= all.size
}

// If one of the delays is beyond a limit, more of them are beyond the limit than are beyond it.
proof fn more_lie_beyond(all: [Int], end: End, delay: Int, limit: Int) {
  claim if lies_beyond(end, delay, limit) {
    number_beyond(all, end, limit)
      >= number_beyond(all, end, delay) + if all.has(delay) { 1 } else { 0 }
  }
}
