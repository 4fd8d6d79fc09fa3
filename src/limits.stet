// The flaw limits, which decide what is cut out of the yarn.
import ./yarn { Flaw, Length, Thickness }

pub const max_limits = 16

// A limit over 100% rejects a place that's at least this thick for at least this length. One under
// 100% does the same for thin places.
pub data Limit { thickness: Thickness, length: Length }

pub type Limits = List<Limit> where it.size <= max_limits

// The further a place is from the normal thickness, the shorter it has to be to get through.
pub const usual: Limits = [
  Limit { thickness: 300, length: 1 },
  Limit { thickness: 200, length: 4 },
  Limit { thickness: 140, length: 40 },
  Limit { thickness: 60, length: 10 },
]

pub fn is_bad(flaw: Flaw, limits: [Limit]) -> Bool {
  claim result == any limit in limits {
    flaw.length >= limit.length
      and (100 < limit.thickness <= flaw.thickness or flaw.thickness <= limit.thickness < 100)
  }

  limits.any(limit => limit.rejects(flaw))
}

fn Limit.rejects(self, flaw: Flaw) -> Bool {
  is_far_enough = if @thickness > 100 {
    flaw.thickness >= @thickness
  } else {
    flaw.thickness <= @thickness
  }

  is_far_enough and flaw.length >= @length
}

// Whatever the limits, a flaw never gets through by being longer, or further from normal.
pub proof fn a_worse_flaw_is_bad_too(flaw: Flaw, worse: Flaw, limits: [Limit]) {
  require worse.length >= flaw.length
  require 100 < flaw.thickness <= worse.thickness or worse.thickness <= flaw.thickness < 100

  claim if is_bad(flaw, limits) { is_bad(worse, limits) }
}
