// What a spindle was given during a shift, and how far it has got.
import ./balls { Ball, Job }
import ./yarn { Bobbin, Position }

// A bobbin that a spindle was given. One that was given up while still queued isn't recorded.
pub data Loaded {
  number: Int,
  bobbin: Frozen<Bobbin>,
  job: Job,
  given_up_at: Position? = none,  // It counts as having run out there.
  is_doffed_after: Bool = false,  // Whether a DOFF came after its yarn ran out.
}

// How much of its yarn was there to be taken.
pub spec fn Loaded.length(self) -> Int { @given_up_at else @bobbin.length }

// One spindle's shift so far.
pub type History { pub readonly bobbins: List<Loaded>, pub readonly taken: Size }
  claim is_possible(@bobbins, @taken)

pub fn History.new(take bobbins: List<Loaded>, taken: Size) -> History {
  proved require is_possible(bobbins, taken)

  History { bobbins, taken }
}

// No more was taken than was loaded, a DOFF only came once the yarn had run out, and a bobbin was
// only given up at a place that had been reached.
pub spec fn is_possible(bobbins: [Loaded], taken: Int) -> Bool {
  taken <= length(bobbins) and every index, loaded in bobbins {
    if loaded.is_doffed_after or loaded.given_up_at is not none {
      length(bobbins[..index + 1]) <= taken
        and (loaded.given_up_at is none or loaded.length() < loaded.bobbin.length)
    }
  }
}

pub spec fn after_doff(bobbins: [Loaded]) -> [Loaded] {
  last = bobbins.last() else return bobbins
  bobbins[..bobbins.size - 1] + [Loaded { ..last, is_doffed_after: true }]
}

pub spec fn length(bobbins: [Loaded]) -> Int { bobbins.sum(loaded => loaded.length()) }

// Whether each of these is one of those, though it may since have been given up.
pub spec fn are_among(bobbins: [Loaded], earlier: [Loaded]) -> Bool {
  every loaded in bobbins {
    any was in earlier {
      was.number == loaded.number and was.bobbin == loaded.bobbin and was.job == loaded.job
    }
  }
}

// Whether the last of these has the ball's lot and job.
pub spec fn has_yarn_for(bobbins: [Loaded], ball: Ball) -> Bool {
  bobbins.last() is some(last) and last.job == ball.job and last.bobbin.lot == ball.pieces[0].lot
}

pub proof fn reached_before_giving_up(shift: History, index: Int) {
  require 0 <= index < shift.bobbins.size

  spec loaded = shift.bobbins[index]
  claim length(shift.bobbins[..index + 1]) == length(shift.bobbins[..index]) + loaded.length()
  claim if loaded.given_up_at is some(at) {
    at < loaded.bobbin.length and length(shift.bobbins[..index]) + at <= shift.taken
  }
}
