// Decides which paths a schedule should go by, from the delays that were measured on air.
import ./delays { Delays, Range, Usual, allowed_odd }
import ./protection { Leg }
import ./schedule { Nanos }

// What a review made of a path.
pub type Finding =
  | used
  | unheard
  | unsteady  // Its spread was over the limit on jitter.
  | too_slow  // Waiting for it as well as the other would need more than the longest hold.

pub data Review {
  findings: [Finding; 2],
  expected_difference: Int,  // How much slower blue is than red, from now on.
  range: Range?,             // It's none if neither path is used.
}

// Both paths are only used if their least and greatest delay are within `max_width`.
pub fn Review.new(
  paths: [Delays; 2],
  expected_difference: Int,
  max_jitter: Nanos,
  max_width: i128,
) -> Review {
  red = paths[Int(Leg.red)].usual(allowed_odd(paths))
  blue = paths[Int(Leg.blue)].usual(allowed_odd(paths))
  var findings = [judge_alone(red, max_jitter), judge_alone(blue, max_jitter)]
  if findings is [:used, :used] and (red, blue) is (some(by_red), some(by_blue)) {
    both = Range { least: min(by_red.least, by_blue.least), most: max(by_red.most, by_blue.most) }
    if both.most - both.least <= max_width {
      return Review { findings, expected_difference: by_blue.mean - by_red.mean, range: both }
    }

    findings = if by_red.mean > by_blue.mean { [:too_slow, :used] } else { [:used, :too_slow] }
  }

  range = match findings {
    [:used, _] => red.map(own => with_room_for_other(own, expected_difference))
    [_, :used] => blue.map(own => with_room_for_other(own, -i128(expected_difference)))
    else => none
  }

  Review { findings, expected_difference, range }
}

fn judge_alone(path: Usual?, max_jitter: Nanos) -> Finding {
  usual = path else return :unheard
  if i128(usual.most) - usual.least > max_jitter { :unsteady } else { :used }
}

// One path's delays, together with those of another that's like it but `extra` slower.
fn with_room_for_other(own: Usual, extra: i128) -> Range {
  Range { least: own.least + min(extra, 0), most: own.most + max(extra, 0) }
}
