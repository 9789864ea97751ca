// Judges whether each path could carry the feed alone.
//
// A path that's dead, lossy or too slow doesn't show in the output while the other one works. All
// three look the same here: a packet's turn comes, and that path's copy isn't there.
import ./feed { Leg }

// Which paths can be relied on.
pub type Protection = both | only(Leg) | neither

pub spec fn Protection.relies_on(self, leg: Leg) -> Bool { self == :both or self == :only(leg) }

type Count = Int where 1 <= it < 1 << 31

// A path has failed once it has `misses` against it. Each `deliveries_per_miss` copies that it
// delivers in time cancel one, and it's trusted again when none is left.
pub data Tolerance { misses: Count = 8, deliveries_per_miss: Count = 1_000 }

fn Tolerance.max_debt(self) -> Int { @misses * @deliveries_per_miss }

// A miss counts in full until it's canceled, so any more debt than this is `misses` of them.
fn Tolerance.tolerated_debt(self) -> Int { (@misses - 1) * @deliveries_per_miss }

// One path's record. Its debt is the number of deliveries that would cancel its misses.
pub type Health {
  pub readonly tolerance: Tolerance,
  pub readonly debt: Int = 0,
  pub readonly has_failed: Bool = false,
}
  claim 0 <= @debt <= @tolerance.max_debt()
  claim if @has_failed { @debt > 0 } else { @debt <= @tolerance.tolerated_debt() }

pub fn Health.new(tolerance: Tolerance) -> Health { Health { tolerance } }

// Notes whether the path's copy was there when a packet's turn came.
pub fn Health.note(edit self, has_delivered: Bool) {
  claim @follows(old self, has_delivered)

  if not has_delivered {
    // The debt has a ceiling so that a long outage takes no longer to forgive than a short one.
    @debt = min(@debt + @tolerance.deliveries_per_miss, @tolerance.max_debt())
    if @debt > @tolerance.tolerated_debt() { @has_failed = true }
  } else if @debt > 0 {
    @debt -= 1
    if @debt == 0 { @has_failed = false }
  }
}

// Whether this is what one turn makes of the record `before`.
pub spec fn Health.follows(self, before: Health, has_delivered: Bool) -> Bool {
  Tolerance { misses, deliveries_per_miss } = before.tolerance
  limit = misses * deliveries_per_miss
  @tolerance == before.tolerance
    and @debt
      == (before.debt + if has_delivered { -1 } else { deliveries_per_miss }).clamp(0, limit)
    and @has_failed == (@debt > limit - deliveries_per_miss or (before.has_failed and @debt > 0))
}

pub table protection_of(has_red_failed: Bool, has_blue_failed: Bool) -> Protection {
  false | false => :both
  false | true  => :only(:red)
  true  | false => :only(:blue)
  true  | true  => :neither
}
