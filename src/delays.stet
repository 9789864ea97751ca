// Sums up the delays of one path's copies in a fixed amount of memory, and tells the odd ones from
// the usual ones.

// No more copies than this are ever taken to be oddly quick, and no more to be oddly slow.
pub const most_odd = 16

pub type OddCount = Int where 0 <= it <= most_odd

pub type Delays {
  pub readonly count: Int = 0,
  pub readonly total: i128 = 0,
  quickest: List<Int> = [],  // Each of these lists begins with its most extreme delay.
  slowest: List<Int> = [],
}

// The delays that are left when the odd ones are taken out.
pub data Usual { least: Int, most: Int, mean: Int }

type End = quick | slow

fn End.is_beyond(self, delay: i128, other: i128) -> Bool {
  if self is :quick { delay < other } else { delay > other }
}

pub fn Delays.new() -> Delays { Delays {} }

pub fn Delays.add(edit self, delay: Int) {
  @count += 1
  @total += delay
  keep_if_extreme(edit @quickest, :quick, delay)
  keep_if_extreme(edit @slowest, :slow, delay)
}

fn keep_if_extreme(edit extremes: List<Int>, end: End, delay: Int) {
  if extremes.size > most_odd {
    if not end.is_beyond(delay, extremes[most_odd]) { return }
    extremes.truncate(most_odd)
  }

  extremes.insert(
    extremes.find_where(other => end.is_beyond(delay, other)) else extremes.size,
    delay,
  )
}

// Sets aside the `allowed` quickest and slowest copies. One of those is odd if it's further from
// the rest than they are from each other, so ordinary jitter is measured in full. Returns none if
// no others are left to judge them by.
pub fn Delays.usual(self, allowed: OddCount) -> Usual? {
  if @count <= 2 * allowed { return none }
  (low, high) = (i128(@quickest[allowed]), i128(@slowest[allowed]))
  quick = count_beyond(@quickest[..allowed], :quick, low - (high - low))
  slow = count_beyond(@slowest[..allowed], :slow, high + (high - low))

  var total = @total
  for delay in @quickest[..quick] + @slowest[..slow] { total -= delay }
  Usual {
    least: @quickest[quick],
    most: @slowest[slow],
    mean: Int(total / (@count - quick - slow)),
  }
}

fn count_beyond(extremes: [Int], end: End, limit: i128) -> Size {
  extremes.find_where(delay => not end.is_beyond(delay, limit)) else extremes.size
}
