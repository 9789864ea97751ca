pub fn measurement_of(red: [Int], blue: [Int]) -> Measurement {
  var measured = Measurement()
  for delay in red { measured.add(:red, delay) }
  for delay in blue { measured.add(:blue, delay) }
  measured
}

test "a path is steady up to the limit on jitter, and each is judged by its own spread" {
  measured = measurement_of([20, 30], [50, 61])
  expect measured.judge(:red, max_jitter: 10) == :steady(Usual { least: 20, most: 30, mean: 25 })
  expect measured.judge(:blue, max_jitter: 10) == :unsteady(11)
}

test "the busier path decides how many copies the other needs to be heard" {
  red = List.filled(20, 5)
  expect measurement_of(red, List.filled(4, 12)).judge(:blue, max_jitter: 0) == :unheard
  expect measurement_of(red, List.filled(5, 12)).judge(:blue, max_jitter: 0) is :steady(_)
}
