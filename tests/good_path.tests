// Which path a merger that follows keeps, when it has no room for both.
import random
import seamless { Following, Leg, SequenceWidth, millisecond }
import ./studio { Studio, usual_settings }
import ./usual_feed { Change, cut }

const far_apart: List<Change> = [
  Change { leg: :red, from: 0, delay_ms: 15 },
  Change { leg: :blue, from: 0, delay_ms: 110 },
]

const far_settings = Following { ..usual_settings, expected_difference: 95 * millisecond }
const quicker_red = Change { leg: :red, from: 5_000, delay_ms: 10 }

test "a perfect path isn't given up for a quicker one that loses packets" {
  losses = Change { leg: :red, from: 5_001, step: 2, delay_ms: none }
  changes = [losses, quicker_red] + far_apart
  var studio = Studio(changes, settings: far_settings, width: each(SequenceWidth.all))
  expect studio.play(4_984).last()?.findings is some([some(:used), some(:too_slow)])
  expect studio.play(5_984).last()?.findings is some([some(:too_quick), some(:used)])
  _ = studio.play(59_999)
  expect studio.lost == [] and studio.warnings == [(5_015, :only(:blue))]
}

test "a path that's recovering isn't given up for one that brings a trickle" {
  changes = [
    Change { leg: :red, from: 10_000, step: 25, delay_ms: 5 },
    cut(:red, from: 3_000),
    Change { leg: :blue, from: 5_000, delay_ms: 200 },
  ]

  var studio = Studio(changes, width: each(SequenceWidth.all))
  expect studio.play(10_994).last()?.findings is some([some(:too_quick), some(:used)])
  expect studio.merger.protection() == :neither
  _ = studio.play(59_999)
  expect studio.lost == List.filled_by(1_995, at => 5_000 + at)
}

test "if the quicker path loses nothing, the other stays too slow" {
  changes = [quicker_red] + far_apart
  var studio = Studio(changes, settings: far_settings, width: each(SequenceWidth.all))
  _ = studio.play(4_983)
  expect studio.play(59_999).all(turn => turn.findings is [some(:used), some(:too_slow)])
  expect studio.lost == []
}

test "a path that's too slow stays left out if the other only turns lossy later" {
  losses = Change { leg: :red, from: 20_001, step: 2, delay_ms: none }
  changes = [losses, quicker_red] + far_apart
  var studio = Studio(changes, settings: far_settings, width: each(SequenceWidth.all))
  _ = studio.play(4_983)
  expect studio.play(29_999).all(turn => turn.findings is [some(:used), some(:too_slow)])
  expect studio.lost == List.filled_by(5_000, at => 20_001 + 2 * at)
  expect studio.warnings == [(6_992, :only(:red)), (20_015, :neither)]
}

test "a miss at the review's own turn counts" {
  miss = cut(:red, from: 4_984, until: 4_985)
  var studio = Studio([miss, quicker_red] + far_apart, settings: far_settings)
  expect studio.play(4_984).last()?.findings is some([some(:too_quick), some(:used)])
}

test "wherever a lossy path is rerouted to, a perfect one keeps the picture" (seed: u32) {
  var rng = random.new(seed)
  (lossy, from) = (Leg.all[rng.below(2)], 2_000 + rng.below(1_000))
  usual = Leg.all.map(_ => 200 + rng.below(98))
  changes = [
    Change { leg: lossy, from, step: 2 + rng.below(100), delay_ms: none },
    Change { leg: lossy, from, delay_ms: rng.below(500) },
    Change { leg: :red, from: 0, delay_ms: usual[0] },
    Change { leg: :blue, from: 0, delay_ms: usual[1] },
  ]

  expected_difference = (usual[1] - usual[0]) * millisecond
  var studio = Studio(changes, settings: Following { ..usual_settings, expected_difference })
  _ = studio.play(11_999)
  expect studio.lost == []
}

test "the room for a path that's cut doesn't make strays of the other's copies" {
  (max_hold_ms, delay_ms) = each((9, 13), (12, 16), (100, 20))
  changes = [
    cut(:blue, from: 3_000),
    Change { leg: :red, from: 5_000, until: 25_000, step: 50, delay_ms: 12 },
  ]

  settings = Following { ..usual_settings, max_hold: max_hold_ms * millisecond }
  width = each(SequenceWidth.all)
  var studio = Studio(changes, settings: settings, width: width, max_early: 5 * millisecond)
  for turn in studio.play(59_999) {
    expect 13 * millisecond <= turn.delay <= delay_ms * millisecond
    if turn.packet == 20_000 { expect turn.delay == delay_ms * millisecond }
  }

  expect studio.lost == [] and studio.warnings == [(3_007, :only(:red))]
}
