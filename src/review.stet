// Decides which paths a schedule should go by, from the delays that were measured on air.
import ./delays { Range, Usual }
import ./feed { Leg }
import ./measurement { Measurement, Steadiness, stand_in }
import ./schedule { Nanos }

// What a review made of a path.
//
// If two steady paths together need more than the longest hold, the one with more debt is left out,
// or on a tie the slower. A debt is as in `Health`.
pub type Finding =
  | used
  | unheard
  | unsteady   // Its spread was over the limit on jitter.
  | too_slow   // It's the slower of two such paths, and has at least as much debt.
  | too_quick  // It's the quicker of two such paths, and has more debt.

pub data Review {
  findings: [Finding; 2],
  expected_difference: Int,  // How much slower blue is than red, from now on.
  range: Range?,             // It's none if neither path is used.
}

// Both paths are only used if their least and greatest delay are within `max_span`.
pub fn Review.new(
  measured: Measurement,
  debts: [Int; 2],
  expected_difference: Int,
  max_jitter: Nanos,
  max_span: i128,
) -> Review {
  claim every leg: Leg {
    (result.findings[Int(leg)] is :unheard) == not measured.has_heard(leg)
      and (result.findings[Int(leg)] is :unsteady) == not measured.is_steady(leg, max_jitter)
  }

  // Of two steady paths, one is always used, and both are just when they fit the span together.
  claim (result.range is not none) == (result.is_used(:red) or result.is_used(:blue))
  claim if every leg: Leg {
    measured.has_heard(leg) and measured.is_steady(leg, max_jitter)
  } {
    result.range is not none
      and (result.is_used(:red) and result.is_used(:blue)) == every quick: Leg {
        every slow: Leg { measured.are_within(quick, slow, max_span) }
      }
  } else {
    every finding in result.findings { finding is not :too_slow | :too_quick }
  }

  claim every leg: Leg {
    (debt, other_debt) = (debts[Int(leg)], debts[Int(leg.other())])
    (if result.findings[Int(leg)] is :too_slow { debt >= other_debt })
      and if result.findings[Int(leg)] is :too_quick { debt > other_debt }
  }

  // The range has room for each copy of a used path, unless it's odd.
  claim if result.range is some(range) {
    every leg: Leg {
      every delay: Int {
        if result.is_used(leg) and measured.has_usual(leg, delay) {
          range.least <= delay <= range.most
        }
      }
    }
  }

  // Neither odd copies nor a path that's left out can stretch it.
  claim if result.range is some(range) {
    if result.is_used(:red) and result.is_used(:blue) {
      (measured.has_usual(:red, range.least) or measured.has_usual(:blue, range.least))
        and (measured.has_usual(:red, range.most) or measured.has_usual(:blue, range.most))
    } else {
      (leg, extra) = if result.is_used(:red) {
        (Leg.red, expected_difference)
      } else {
        (Leg.blue, -expected_difference)
      }

      // The other path gets as much of the expected difference as fits the span.
      any least: Int {
        any most: Int {
          room = range.most - range.least - (most - least)
          measured.has_usual(leg, least)
            and measured.has_usual(leg, most)
            and (if extra < 0 { range.most == most } else { range.least == least })
            and room == min(extra.abs(), max(max_span - (most - least), 0))
        }
      }
    }
  }

  claim result.expected_difference == expected_difference
    or (result.is_used(:red) and result.is_used(:blue))

  (red, blue) = (measured.judge(:red, max_jitter), measured.judge(:blue, max_jitter))
  var findings = [finding_for(red), finding_for(blue)]
  if (red, blue) is (:steady(by_red), :steady(by_blue)) {
    both = by_red.range().join(by_blue.range())
    if both.span() <= max_span {
      return Review { findings, expected_difference: by_blue.mean - by_red.mean, range: both }
    }

    slower = if by_red.mean > by_blue.mean { Leg.red } else { Leg.blue }
    quicker = slower.other()
    if debts[Int(quicker)] > debts[Int(slower)] {
      findings[Int(quicker)] = :too_quick
    } else {
      findings[Int(slower)] = :too_slow
    }
  }

  range: Range? = match (findings, red, blue) {
    ([:used, _], :steady(used), _) => with_room_for(:blue, used, expected_difference, max_span)
    ([_, :used], _, :steady(used)) => with_room_for(:red, used, expected_difference, max_span)
    else => none
  }

  Review { findings, expected_difference, range }
}

// What's made of a path before it's compared with the other.
fn finding_for(path: Steadiness) -> Finding {
  match path {
    :unheard => :unheard
    :unsteady(_) => :unsteady
    :steady(_) => :used
  }
}

// The used path's delays, with room for the one that's left out to come back. Unlike a meter, this
// only gives it what's left of the span, since any more could make strays of the used one's copies.
fn with_room_for(left_out: Leg, used: Usual, expected_difference: Int, max_span: i128) -> Range {
  known = used.range()
  max_room = max(max_span - known.span(), 0)
  difference = min(max(i128(expected_difference), -max_room), max_room)
  known.join(stand_in(known, missing: left_out, difference))
}

spec fn Review.is_used(self, leg: Leg) -> Bool { @findings[Int(leg)] is :used }
