// Moves a schedule a little at each turn, so that the feed stays steady while it does.
import ./schedule { Rate, ticks_per_nanosecond }

// How fast a schedule may move, in parts per million of the time that passes.
pub type Slew = Int where 1 <= it <= 100_000

// A turn's move is a whole number of these parts, so no rounding builds up.
pub const parts_per_nanosecond = 1_000_000 * ticks_per_nanosecond

type Fraction = Int where 0 <= it < parts_per_nanosecond

// Each turn's move is split once, so that a turn needs no division.
pub type Pace {
  whole: Size,
  fraction: Fraction,
  pub readonly carried: Fraction = 0,  // What earlier turns had left over.
}

pub fn Pace.new(slew: Slew, rate: Rate) -> Pace {
  claim result.parts_per_turn() == slew * rate.interval_ticks and result.carried == 0

  parts = i128(slew) * rate.interval_ticks
  Pace { whole: Int(parts / parts_per_nanosecond), fraction: Int(parts % parts_per_nanosecond) }
}

// Returns how many nanoseconds to move at this turn, with this far still to go in either direction.
pub fn Pace.step(edit self, to_go: i128) -> Int {
  claim @follows(old self, to_go, result)

  parts = @carried + @fraction
  has_carry = parts >= parts_per_nanosecond
  length = @whole + Int(has_carry)
  if -length <= to_go <= length {
    @carried = 0
    return Int(to_go)
  }

  @carried = if has_carry { parts - parts_per_nanosecond } else { parts }
  if to_go > 0 { length } else { -length }
}

pub spec fn Pace.parts_per_turn(self) -> Int { @whole * parts_per_nanosecond + @fraction }

// Whether this is what one turn makes of `before`, and `moved` is that turn's move. It goes all the
// way if the turn's parts and the carried ones reach that far, and otherwise uses or carries them.
pub spec fn Pace.follows(self, before: Pace, to_go: Int, moved: Int) -> Bool {
  parts = before.carried + before.parts_per_turn()
  @parts_per_turn() == before.parts_per_turn()
    and if to_go.abs() * parts_per_nanosecond <= parts {
      moved == to_go and @carried == 0
    } else {
      (if to_go > 0 { moved } else { -moved }) * parts_per_nanosecond + @carried == parts
    }
}
