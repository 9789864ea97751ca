fn delays_of(all: [Int]) -> Delays {
  var delays = Delays()
  for delay in all { delays.add(delay) }
  delays
}

test "a delay is odd if it's further from the rest than they are from each other" {
  expect delays_of([31, 10, 20, -1]).usual(1) == Usual { least: 10, most: 20, mean: 15 }
  expect delays_of([30, 10, 20, 0]).usual(1) == Usual { least: 0, most: 30, mean: 15 }
  expect delays_of([10, 20]).usual(1) is none
}

test "finding the usual delays doesn't overflow at the ends of their range" {
  (least, most) = (Int.min_value(), Int.max_value())
  expect delays_of([most, least, most, least]).usual(1) == Usual { least, most, mean: 0 }
}

type Ordinary = Int where 0 <= it < 20

test "the usual delays are those that a sorted list gives" (
  ordinary: [Ordinary; 40],
  others: List<i8>,
  allowed: OddCount,
) {
  all = ordinary[..20].map(delay => Int(delay))
    + others.map(delay => Int(delay))
    + ordinary[20..].map(delay => Int(delay))

  sorted = all.sorted()
  (low, high) = (sorted[allowed], sorted[all.size - 1 - allowed])
  usual = sorted.filter(delay => 2 * low - high <= delay <= 2 * high - low)
  expect delays_of(all).usual(allowed)
    == Usual { least: usual[0], most: usual[usual.size - 1], mean: usual.sum() / usual.size }
}
