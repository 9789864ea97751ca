// Copies that were stuck in an outage don't keep the feed off air once both paths are mended.
import random
import seamless { Following, Leg, SequenceWidth, microsecond, millisecond, second }
import ./studio { Studio, usual_settings }
import ./usual_feed { Arrival, Change, outage }

const one_stuck = Change { leg: :blue, from: 4_500, until: 4_501, delay_ms: 1_112 }

test "one stuck copy in an outage causes no jump, and the feed comes back" {
  var studio = Studio([one_stuck] + outage(3_000, 8_000), width: each(:bits16, :bits32))
  for turn in studio.play(19_999) {
    expect 13 * millisecond <= turn.delay <= 14 * millisecond
    if turn.packet == 5_994 { expect turn.findings is [some(:unheard), some(:used)] }
    if turn.packet >= 12_000 { expect turn.delay == 13 * millisecond }
  }

  expect studio.lost == List.filled_by(5_000, at => 3_000 + at)
  expect studio.warnings == [(3_007, :neither), (15_999, :both)]
}

test "the feed comes back after a jump to a hundred stuck copies" {
  changes = [Change { ..one_stuck, until: 4_600 }] + outage(3_000, 8_000)
  var studio = Studio(changes, width: each(SequenceWidth.all))
  expect studio.play(5_995).last()?.delay == 1_113 * millisecond
  expect studio.play(6_995).last()?.delay == 1_112_999_500
  _ = studio.play(59_999)
  expect studio.lost == List.filled_by(7_094, at => 3_000 + at)
  expect studio.warnings == [(3_007, :neither), (18_093, :only(:blue)), (32_093, :both)]
}

test "one stuck copy only draws the schedule for a second of a long outage" {
  (minutes, width) = each<(Int, SequenceWidth)>((10, :bits16), (10, :bits32), (40, :bits32))
  length = minutes * 60_000
  var studio = Studio([one_stuck] + outage(3_000, 3_000 + length), width: width)
  expect studio.play(6_994).last()?.delay == 13_500 * microsecond
  _ = studio.play(7_993)
  expect studio.play(length + 19_999).all(turn => turn.delay == 13 * millisecond)
  expect studio.lost == List.filled_by(length, at => 3_000 + at)
}

test "at ten packets a second, the feed comes back after a jump to one stuck copy" {
  changes = [Change { ..one_stuck, from: 45, until: 46 }] + outage(30, 80)
  var studio = Studio(changes, width: each(SequenceWidth.all), per_second: 10)
  expect studio.play(60).last()?.delay == 1_113 * millisecond
  _ = studio.play(599)

  // Turns 69 to 88 undo 1 ms of the jump, which is enough for blue's copy of packet 100.
  expect studio.lost == List.filled_by(70, at => 30 + at)
}

const late_burst = Change { leg: :blue, from: 6_000, until: 6_100, delay_ms: 17 }

test "a copy for every ten turns is enough for a jump, even if some are odd" {
  odd = Change { ..late_burst, until: 6_000 + each(0, 10), delay_ms: 400 }
  var studio = Studio([odd, late_burst] + outage(from: 3_000))
  expect studio.play(6_995).last()?.delay == 18 * millisecond
}

test "under a copy for every ten turns causes no jump, at that review or the next" {
  var studio = Studio([Change { ..late_burst, until: 6_099 }] + outage(from: 3_000))
  expect studio.play(6_995).last()?.delay == 13_000_500
  expect studio.play(7_995).last()?.delay == 13_499_500
}

test "a copy that a path brings twice counts twice toward a jump" {
  (until, delay) = each((6_050, 18 * millisecond), (6_049, 13_000_500))
  changes = [Change { ..late_burst, until }] + outage(from: 3_000)
  var studio = Studio(changes, width: each(SequenceWidth.all))
  for packet in 6_000..until {
    studio.feed.add(Arrival { leg: :blue, packet, time: (packet + 17) * millisecond })
  }

  expect studio.play(6_995).last()?.delay == delay
}

test "the two paths' copies don't add up to a jump" {
  blue = Change { ..late_burst, until: 6_099 }
  var studio = Studio([blue, Change { ..blue, leg: :red }] + outage(from: 3_000))
  turn = try studio.play(6_995).last()
  expect turn.findings is [some(:used), some(:used)] and turn.delay == 13_000_500
}

test "the copies of a path that's left out don't count toward a jump" {
  far_red = Change { ..late_burst, leg: :red, delay_ms: 400 }
  var studio = Studio([Change { ..late_burst, until: 6_099 }, far_red] + outage(from: 3_000))
  turn = try studio.play(6_995).last()
  expect turn.findings is [some(:too_slow), some(:used)] and turn.delay == 13_000_500
}

// Plays up to this packet, and returns how long after its sending the merger aims to release each.
fn aim_after(edit studio: Studio, packet: Int, per_second: Int = 1_000) -> Int {
  _ = studio.play(packet)
  studio.merger.next_release() + studio.merger.shift_to_go() - (packet + 1) * second / per_second
}

test "a review is only good if over half of its turns had a packet" {
  (shown, aim_ms) = each((500, 13), (501, 18))

  // The first review has no good one before it, and the second has.
  from = each(995, 1_995)
  slower = Change { leg: :blue, from, delay_ms: 17 }
  var studio = Studio(outage(from + shown, 9_000) + [slower])
  expect aim_after(edit studio, from + 999) == 18 * millisecond
  expect aim_after(edit studio, from + 1_999) == aim_ms * millisecond
}

test "a good review that uses neither path keeps the aim, and later ones go back to that" {
  (until, aim_ms) = each((2_495, 13), (2_496, 18))
  unsteady = [
    Change { leg: :red, from: 2_100, step: 2, delay_ms: 40 },
    Change { leg: :blue, from: 2_101, step: 2, delay_ms: 40 },
  ]

  slower = Change { leg: :blue, from: 1_600, until: 2_000, delay_ms: 17 }
  var studio = Studio(outage(995, 1_600) + outage(until, 9_000) + unsteady + [slower])
  expect aim_after(edit studio, 1_994) == 18 * millisecond
  expect aim_after(edit studio, each(2_994, 3_994)) == aim_ms * millisecond
}

test "an outage leaves the feed as it was, unless stuck copies carried it" (seed: u32) {
  var rng = random.new(seed)
  per_second = [2, 10, 50, 200][rng.below(4)]
  cut = per_second + rng.below(3 * per_second)
  stuck = List.filled_by(1 + rng.below(4), _ => {
    from = cut + rng.below(4 * per_second)
    until = from + 1 + rng.below(per_second.ceil_div(8))
    Change {
      leg: Leg.all[rng.below(2)],
      from,
      until,
      delay_ms: 1_113 - rng.below(1 << rng.below(11)),
    }
  })

  // This slew undoes any jump within a minute.
  var studio = Studio(
    stuck + outage(cut, 10 * per_second),
    settings: Following { ..usual_settings, slew_ppm: 50_000 },
    width: SequenceWidth.all[rng.below(2)],
    per_second: per_second,
  )

  first = Int(studio.merger.schedule.first_sequence)
  var good_aim = 13 * millisecond, was_carried = false
  for from in first..60 * per_second by per_second {
    earlier_losses = studio.lost.size
    aim = aim_after(edit studio, from + per_second - 1, per_second)
    if 2 * (studio.lost.size - earlier_losses) < per_second {
      (good_aim, was_carried) = (aim, cut <= from < 9 * per_second)
    }
  }

  lost = studio.lost.size
  expect studio.play(65 * per_second).all(turn => turn.delay == good_aim)
  if not was_carried {
    expect good_aim == 13 * millisecond and studio.lost.size == lost
  }
}

test "stuck copies that carry the feed for most of a second make their aim a good one" {
  stuck = [
    Change { leg: :red, from: 2, until: 3, delay_ms: 1_110 },
    Change { leg: :red, from: 6, until: 8, delay_ms: 1_110 },
    Change { leg: :blue, from: 8, until: 9, delay_ms: 1_113 },
  ]

  var studio = Studio(stuck + outage(2, 20), per_second: 2)
  expect aim_after(edit studio, 119, per_second: 2) == 1_118 * millisecond
  expect studio.lost.last() == 119
}
