// A merger that follows keeps both paths useful when clocks drift and paths are rerouted.
import seamless {
  Following, HoldOverLimit, HoldTooLong, SequenceWidth, SettingsOverLimit, microsecond, millisecond,
}
import ./studio { Studio, usual_settings }
import ./usual_feed { Change, cut, outage }

const longer_blue = Change { leg: :blue, from: 5_000, until: 30_000, delay_ms: 17 }

test "there are no findings until a second's worth of turns has passed" {
  var studio = Studio([])
  expect studio.merger.hold == 9 * millisecond and studio.merger.shift_to_go() == 0
  turns = studio.play(1_993)
  expect turns[0].packet == 995 and turns.all(turn => turn.findings is [none, none])
  expect studio.play(1_994)[0].findings is [some(:used), some(:used)]
}

test "sixteen slow copies are odd, and a seventeenth only makes the path unsteady" {
  count = each(16, 17)
  var studio = Studio([Change { leg: :blue, from: 3_100, until: 3_100 + count, delay_ms: 412 }])
  for turn in studio.play(8_999) {
    expect turn.delay == 13 * millisecond and turn.slots == 10
    if turn.packet < 1_994 { continue }
    expect turn.findings[0] == :used
    expect turn.findings[1]
      == if count == 17 and 3_994 <= turn.packet < 4_994 { :unsteady } else { :used }
  }
}

test "with a slow sender, blue still covers for red a minute later" {
  var studio = Studio([cut(:red, from: 60_000)], sent_every: 1_000_020)
  for turn in studio.play(119_999) {
    expect 12_900 * microsecond <= turn.delay <= 13_100 * microsecond
  }

  expect studio.lost == [] and studio.warnings == [(60_007, :only(:blue))]
}

test "with a fast sender, a path that was cut has room to come back" {
  var studio = Studio([cut(:blue, from: 10_000, until: 100_000)], sent_every: 999_980)
  for turn in studio.play(119_999) {
    expect 12_900 * microsecond <= turn.delay <= 13_100 * microsecond and turn.slots <= 11
  }

  expect studio.lost == [] and studio.most_overflow == 0
  expect studio.warnings == [(10_007, :only(:red)), (107_999, :both)]
}

test "the schedule follows a longer route, and comes back with it" {
  var studio = Studio([longer_blue])
  for turn in studio.play(44_999) {
    later = (turn.packet - 5_994).clamp(0, 10_000) - (turn.packet - 30_994).clamp(0, 10_000)
    expect turn.delay == 13 * millisecond + 500 * later
    match turn.packet {
      5_993 | 40_994 => expect turn.hold == 9 * millisecond and turn.slots == 10
      5_994 => expect turn.hold == 14 * millisecond and turn.slots == 15
      31_994 => expect turn.hold == 13_500 * microsecond
      else => {}
    }
  }

  expect studio.lost == [] and studio.most_overflow == 0
  expect studio.warnings == [(5_007, :only(:red)), (21_993, :both)]
}

test "a nudge by shift_to_go reaches the aim at once" {
  var studio = Studio([longer_blue])
  _ = studio.play(5_994)
  expect studio.merger.shift_to_go() == 4_999_500
  studio.merger.nudge(4_999_500)
  expect studio.merger.shift_to_go() == 0
  expect studio.play(19_999).all(turn => turn.delay == 18 * millisecond)
  expect studio.lost == [] and studio.warnings == [(5_007, :only(:red)), (13_994, :both)]
}

test "a nudge away from the aim is slowly undone" {
  var studio = Studio([])
  _ = studio.play(1_500)
  studio.merger.nudge(millisecond)
  expect studio.merger.shift_to_go() == -millisecond
  for turn in studio.play(4_999) {
    expect turn.delay == 13 * millisecond + 500 * max(3_501 - turn.packet, 0)
  }
}

test "if no review has been good, the schedule goes back to the timing's, without its nudges" {
  var studio = Studio(outage(from: 995), width: each(SequenceWidth.all))
  _ = studio.play(1_500)
  studio.merger.nudge(2 * millisecond)
  expect studio.play(1_501)[0].delay == 15 * millisecond
  expect studio.play(5_500).last()?.delay == 13_000_500
  expect studio.play(7_999).all(turn => turn.delay == 13 * millisecond)
}

const cut_red = cut(:red, from: 3_000)

test "after a second with no picture, the schedule jumps" {
  var studio = Studio([cut_red, Change { leg: :blue, from: 5_000, delay_ms: 17 }])
  for turn in studio.play(19_999) {
    expect turn.delay == match turn.packet {
      0..=5_994 => 13 * millisecond
      5_995..=6_994 => 13 * millisecond + 500 * (turn.packet - 5_994)
      else => 18 * millisecond
    }

    expect turn.hold == 9 * millisecond
    expect (turn.findings[0] == :unheard) == (turn.packet >= 3_994)
  }

  expect studio.lost == List.filled_by(1_995, at => 5_000 + at)
}

test "one packet in the second before a review is enough to stop the jump" {
  packet = each(5_995, 6_994)
  one = Change { leg: :red, from: packet, until: packet + 1, delay_ms: 5 }
  var studio = Studio([one, cut_red, Change { leg: :blue, from: 5_000, delay_ms: 17 }])
  _ = studio.play(6_994)
  expect studio.merger.shift_to_go() == 4_499_500
}

test "a review that used neither path doesn't jump" {
  shift = each(-2 * millisecond, 2 * millisecond)
  var studio = Studio(outage(from: 3_000))
  _ = studio.play(4_993)
  studio.merger.nudge(shift)
  turn = studio.play(4_994)[0]
  expect turn.findings is [some(:unheard), some(:unheard)] and turn.hold == 9 * millisecond
  expect studio.merger.shift_to_go() == 500 * shift.sign() - shift
}

test "the schedule never jumps to an earlier aim" {
  // The nudge lets some of blue's copies come before the review, though their turns are after it.
  var studio = Studio([cut_red, cut(:blue, from: 3_000, until: 4_995)])
  _ = studio.play(4_993)
  studio.merger.nudge(200 * millisecond)
  expect studio.play(4_994)[0].findings is [some(:unheard), some(:used)]
  expect studio.merger.shift_to_go() == 500 - 200 * millisecond
}

const far_blue = Change { leg: :blue, from: 5_000, delay_ms: 200 }

test "a path that needs more than the longest hold is too slow" {
  settings = each(usual_settings, Following { ..usual_settings, max_hold: 197 * millisecond - 1 })
  var studio = Studio([far_blue], settings: settings)
  for turn in studio.play(8_999) {
    expect turn.delay == 13 * millisecond and turn.slots == 10
    if turn.packet >= 5_994 { expect turn.findings is [some(:used), some(:too_slow)] }
  }
}

test "a path that needs just the longest hold is used" {
  settings = Following { ..usual_settings, max_hold: 197 * millisecond }
  var studio = Studio([far_blue], settings: settings)
  turn = try studio.play(5_994).last()
  expect turn.findings is [some(:used), some(:used)]
  expect turn.hold == 197 * millisecond and turn.slots == 198
}

test "a longest hold under the timing's is refused" {
  limit = 9 * millisecond
  expect Studio([], settings: Following { ..usual_settings, max_hold: limit }) succeeds
  expect Studio([], settings: Following {
    ..usual_settings,
    max_hold: limit - 1,
  }) fails HoldOverLimit {}
}

test "a margin and an expected difference that need more than the longest hold are refused" {
  sign = each(1, -1)
  most = Following {
    margin: millisecond,
    expected_difference: sign * 7 * millisecond,
    max_hold: 9 * millisecond,
  }

  over = each(
    Following { ..most, expected_difference: most.expected_difference + sign },
    Following { ..most, margin: millisecond + 1 },
    Following { ..most, margin: 1 << 62, expected_difference: Int.min_value() },
  )

  expect Studio([], settings: most) succeeds
  expect Studio([], settings: over) fails SettingsOverLimit {}
}

test "HoldOverLimit and HoldTooLong come before SettingsOverLimit" {
  over = Following { ..usual_settings, margin: 1 << 62 }
  expect Studio([], settings: Following { ..over, max_hold: millisecond }) fails HoldOverLimit {}
  expect Studio([], settings: Following { ..over, max_hold: 1 << 61 }) fails HoldTooLong {}
}
