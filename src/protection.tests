fn Health.note_many(edit self, count: Int, has_delivered: Bool) {
  for _ in 0..count { @note(has_delivered) }
}

test "the eighth miss in a row fails a path" {
  var health = Health(Tolerance {})
  health.note_many(7, has_delivered: false)
  expect not health.has_failed
  health.note(false)
  expect health.has_failed
}

test "the eighth miss fails a path even if a few copies came between" {
  var health = Health(Tolerance {})
  health.note_many(7, has_delivered: false)
  (deliveries, has_failed) = each((1, true), (999, true), (1_000, false))
  health.note_many(deliveries, has_delivered: true)
  health.note(false)
  expect health.has_failed == has_failed
}

test "a path is trusted again after 8,000 deliveries, however long it was down" {
  var health = Health(Tolerance {})
  health.note_many(each(8, 50_000), has_delivered: false)
  health.note_many(7_999, has_delivered: true)
  expect health.has_failed
  health.note(true)
  expect not health.has_failed
}

test "scattered loss fails a path only if it's above the tolerance, and doesn't flap" {
  (gap, expected_changes) = each((10, 1), (900, 1), (1_000, 0))
  var health = Health(Tolerance {}), changes = 0
  for packet in 0..100 * gap {
    had_failed = health.has_failed
    health.note(packet % (gap + 1) != 0)
    changes += Int(health.has_failed != had_failed)
  }

  expect changes == expected_changes
}
