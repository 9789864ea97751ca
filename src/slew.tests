// The moves of as many turns as there are distances to go.
fn steps(slew: Slew, interval: Int, distances: [Int]) -> List<Int> {
  var pace = Pace(slew, Rate(1, per: interval))
  distances.map(to_go => pace.step(to_go))
}

test "a turn moves by the slew times the interval, and stops on the aim" {
  expect steps(500, 1_000_000, [1_200, 700, 200, 0, -501, -1]) == [500, 500, 200, 0, -500, -1]
  expect steps(100_000, 2_000_000_000, [Int.min_value()]) == [-200_000_000]
}

test "fractions add up, even if the schedule turns around" {
  expect steps(400, 1_000, [9, 9, 9, 8, 8]) == [0, 0, 1, 0, 1]
  expect steps(400, 1_000, [9, 9, -9]) == [0, 0, -1]
}

test "a schedule that's on its aim saves up no move" {
  expect steps(400, 1_000, [9, 9, 0, 0, 0, 9, 9, 9]) == [0, 0, 0, 0, 0, 0, 0, 1]
}

test "the least slew still moves the quickest feed" {
  var pace = Pace(1, Rate(1, per: 1))
  for _ in 1..1_000_000 { expect pace.step(5) == 0 }
  expect pace.step(5) == 1
}
