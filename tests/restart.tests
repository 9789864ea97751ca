// A sender that restarts its numbering needs a new meter and merger. The old merger warns of it.
import seamless { Counts, Leg, SequenceWidth }
import ./studio { Studio, usual_settings }
import ./usual_feed { Change, outage }

test "after the sender restarts its numbering, every copy is late and both paths fail" {
  red = Change { leg: :red, from: 5_000, delay_ms: 5, renumbered_by: -5_000 }
  changes = outage(from: 10_000) + [red, Change { ..red, leg: :blue, delay_ms: 12 }]
  settings = each(some(usual_settings), none)
  var studio = Studio(changes, settings: settings, width: each(SequenceWidth.all))

  // Blue starts with some late copies, of packets that the meter had by red.
  _ = studio.play(3_999)
  late_before = Leg.all.map(leg => studio.merger.counts(leg).late)
  _ = studio.play(9_999)
  expect studio.lost == List.filled_by(5_000, at => 5_000 + at)
  expect studio.warnings == [(5_007, :neither)]
  for leg in Leg.all {
    expect studio.merger.counts(leg).late - late_before[Int(leg)] == 5_000
  }
}
