import ./measurement { measurement_of }

// Blue is expected to be 7 slower. A path may spread over 10, and the two together over 50.
fn review_of(
  red: [Int],
  blue: [Int],
  expected_difference: Int = 7,
  debts: [Int; 2] = [0, 0],
) -> Review {
  Review(measurement_of(red, blue), debts, expected_difference, max_jitter: 10, max_span: 50)
}

fn outcome(findings: [Finding; 2], expected_difference: Int, least: Int, most: Int) -> Review {
  Review { findings, expected_difference, range: Range { least, most } }
}

test "two steady paths are used, and their averages give the difference" {
  expect review_of([0, 10], [40, 50]) == outcome([:used, :used], 40, 0, 50)
  expect review_of([30], [20, 20, 23]) == outcome([:used, :used], -9, 20, 30)
}

test "a path that's left out is taken to be like the other, apart from the expected difference" {
  expect review_of([20, 22], []) == outcome([:used, :unheard], 7, 20, 29)
  expect review_of([0, 11], [20, 22]) == outcome([:unsteady, :used], 7, 13, 22)
  expect review_of([20, 22], [], -7) == outcome([:used, :unheard], -7, 13, 22)
  expect review_of([], [20, 22], -7) == outcome([:unheard, :used], -7, 20, 29)
}

test "the room for a path that's left out is at most what the other's spread leaves" {
  difference = each(40, 41, Int.max_value())
  expect review_of([20, 30], [], difference) == outcome([:used, :unheard], difference, 20, 70)
  expect review_of([], [20, 30], difference) == outcome([:unheard, :used], difference, -20, 30)
}

test "the room for a path that's left out is never under zero" {
  measured = measurement_of([20, 30], [])
  review = Review(measured, [0, 0], each(7, -7), max_jitter: 10, max_span: each(10, 9, -4))
  expect review.range == Range { least: 20, most: 30 }
}

test "the slower of two paths that are too far apart is left out" {
  expect review_of([0, 10], [41, 51]) == outcome([:used, :too_slow], 7, 0, 17)
  expect review_of([51], [0]) == outcome([:too_slow, :used], 7, -7, 0)
}

test "blue counts as the slower of two paths with the same average" {
  measured = each(measurement_of([0, 10], [5]), measurement_of([5], [0, 10]))
  expect Review(measured, [0, 0], 0, max_jitter: 10, max_span: 9).findings == [:used, :too_slow]
  expect Review(measured, [1, 0], 0, max_jitter: 10, max_span: 9).findings == [:too_quick, :used]
}

test "of two paths that are too far apart, the quicker is left out if it has more debt" {
  expect review_of([0], [51], debts: [9, 8]) == outcome([:too_quick, :used], 7, 44, 51)
  expect review_of([51], [0], debts: [8, 9]) == outcome([:used, :too_quick], 7, 51, 58)
  expect review_of([0], [51], debts: each([8, 9], [9, 9])).findings == [:used, :too_slow]
}

test "debts don't count if both paths fit, or only one is steady" {
  expect review_of([0], [50], debts: [9, 0]).findings == [:used, :used]
  expect review_of([0], [51, 62], debts: [9, 0]).findings == [:used, :unsteady]
}

test "a review that uses neither path has no range" {
  expect review_of([], [0, 11])
    == Review { findings: [:unheard, :unsteady], expected_difference: 7, range: none }
}

test "a few odd copies change nothing, and don't make a path heard" {
  expect review_of(List.filled(18, 20) + [-900, 900], [30, 30, 30, 30])
    == outcome([:used, :unheard], 7, 20, 27)
}

test "a review doesn't overflow on delays at the ends of their range" {
  (least, most) = (Int.min_value(), Int.max_value())
  expect review_of([least, most], [most], least).findings == [:unsteady, :used]
  expect review_of([least], [most]).findings == [:used, :too_slow]
}
