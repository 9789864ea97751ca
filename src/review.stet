// Decides which paths a schedule should go by, from the delays that were measured on air.
import ./delays { Delays, Range, Usual, allowed_odd }
import ./feed { Leg }
import ./schedule { Nanos }

// What a review made of a path.
pub type Finding =
  | used
  | unheard
  | unsteady   // Its spread was over the limit on jitter.
  | too_slow   // Waiting for it as well as the other would need more than the longest hold.
  | too_quick  // The same, but it's the quicker of the two, and has the worse record.

pub data Review {
  findings: [Finding; 2],
  expected_difference: Int,  // How much slower blue is than red, from now on.
  range: Range?,             // It's none if neither path is used.
}

// Both paths are only used if their least and greatest delay are within `max_span`. Otherwise the
// one with more debt is left out, or on a tie the slower. A debt is as in `Health`.
pub fn Review.new(
  paths: [Delays; 2],
  debts: [Int; 2],
  expected_difference: Int,
  max_jitter: Nanos,
  max_span: i128,
) -> Review {
  claim every leg: Leg {
    (result.findings[Int(leg)] is :unheard) == not is_heard(paths, leg)
      and (result.findings[Int(leg)] is :unsteady) == not are_within(paths, leg, leg, max_jitter)
  }

  // Of two steady paths, one is always used, and both are just when they fit the span together.
  claim (result.range is not none) == (result.is_used(:red) or result.is_used(:blue))
  claim if every leg: Leg {
    is_heard(paths, leg) and are_within(paths, leg, leg, max_jitter)
  } {
    result.range is not none
      and (result.is_used(:red) and result.is_used(:blue)) == every quick: Leg {
        every slow: Leg { are_within(paths, quick, slow, max_span) }
      }
  } else {
    every finding in result.findings { finding is not :too_slow | :too_quick }
  }

  claim every at, finding in result.findings {
    (if finding is :too_slow { debts[at] >= debts[1 - at] })
      and if finding is :too_quick { debts[at] > debts[1 - at] }
  }

  // The range has room for each copy of a used path, unless it's odd.
  claim if result.range is some(range) {
    every leg: Leg {
      every delay: Int {
        if result.is_used(leg) and has_usual(paths, leg, delay) {
          range.least <= delay <= range.most
        }
      }
    }
  }

  // Neither odd copies nor a path that's left out can stretch it.
  claim if result.range is some(range) {
    if result.is_used(:red) and result.is_used(:blue) {
      (has_usual(paths, :red, range.least) or has_usual(paths, :blue, range.least))
        and (has_usual(paths, :red, range.most) or has_usual(paths, :blue, range.most))
    } else {
      (leg, extra) = if result.is_used(:red) {
        (Leg.red, expected_difference)
      } else {
        (Leg.blue, -expected_difference)
      }

      // The other path gets as much of the expected difference as fits the span.
      any least: Int {
        any most: Int {
          room = range.most - range.least - (most - least)
          has_usual(paths, leg, least)
            and has_usual(paths, leg, most)
            and (if extra < 0 { range.most == most } else { range.least == least })
            and room == min(extra.abs(), max(max_span - (most - least), 0))
        }
      }
    }
  }

  claim result.expected_difference == expected_difference
    or (result.is_used(:red) and result.is_used(:blue))

  red = paths[Int(Leg.red)].usual(allowed_odd(paths))
  blue = paths[Int(Leg.blue)].usual(allowed_odd(paths))
  var findings = [judge_alone(red, max_jitter), judge_alone(blue, max_jitter)]
  if findings is [:used, :used] and (red, blue) is (some(by_red), some(by_blue)) {
    both = Range { least: min(by_red.least, by_blue.least), most: max(by_red.most, by_blue.most) }
    if both.most - both.least <= max_span {
      return Review { findings, expected_difference: by_blue.mean - by_red.mean, range: both }
    }

    slower = Int(if by_red.mean > by_blue.mean { Leg.red } else { Leg.blue })
    quicker = 1 - slower
    if debts[quicker] > debts[slower] {
      findings[quicker] = :too_quick
    } else {
      findings[slower] = :too_slow
    }
  }

  range = match findings {
    [:used, _] => red.map(own => with_room_for_other(own, expected_difference, max_span))
    [_, :used] => blue.map(own => with_room_for_other(own, -i128(expected_difference), max_span))
    else => none
  }

  Review { findings, expected_difference, range }
}

fn judge_alone(path: Usual?, max_jitter: Nanos) -> Finding {
  usual = path else return :unheard
  if i128(usual.most) - usual.least > max_jitter { :unsteady } else { :used }
}

// One path's delays, together with those of another that's like it but `extra` slower. The other
// only gets what's left of the span, since any more could make strays of this one's copies.
fn with_room_for_other(own: Usual, extra: i128, max_span: i128) -> Range {
  left = max(max_span - (i128(own.most) - own.least), 0)
  room = min(max(extra, -left), left)
  Range { least: own.least + min(room, 0), most: own.most + max(room, 0) }
}

spec fn Review.is_used(self, leg: Leg) -> Bool { @findings[Int(leg)] is :used }

// One for every ten copies on the busier path, and sixteen at most.
spec fn few(paths: [Delays; 2]) -> Int { min(max(paths[0].all.size, paths[1].all.size) / 10, 16) }

spec fn is_heard(paths: [Delays; 2], leg: Leg) -> Bool { paths[Int(leg)].all.size > 2 * few(paths) }

// Whether the path was heard, and one of its copies that aren't odd took this long.
pub spec fn has_usual(paths: [Delays; 2], leg: Leg, delay: Int) -> Bool {
  is_heard(paths, leg) and paths[Int(leg)].has_usual(delay, few(paths))
}

// Whether no such delay on the `slow` path is over `limit` more than one on the `quick` path.
spec fn are_within(paths: [Delays; 2], quick: Leg, slow: Leg, limit: Int) -> Bool {
  every least: Int {
    every most: Int {
      if has_usual(paths, quick, least) and has_usual(paths, slow, most) { most - least <= limit }
    }
  }
}
