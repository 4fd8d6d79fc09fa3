// What a spindle was given during a shift, and how far it has got.
import ./balls { Job }
import ./yarn { Bobbin }

// A bobbin that a spindle was given.
pub data Loaded {
  number: Int,
  bobbin: Frozen<Bobbin>,
  job: Job,
  is_doffed_after: Bool = false,  // Whether a DOFF came after its yarn ran out.
}

// One spindle's shift so far.
pub type History { pub readonly bobbins: List<Loaded>, pub readonly taken: Size }
  claim is_possible(@bobbins, @taken)

pub fn History.new(take bobbins: List<Loaded>, taken: Size) -> History {
  proved require is_possible(bobbins, taken)

  History { bobbins, taken }
}

// No more was taken than was loaded, and a DOFF only came once the yarn had run out.
pub spec fn is_possible(bobbins: [Loaded], taken: Int) -> Bool {
  taken <= length(bobbins) and every index, loaded in bobbins {
    if loaded.is_doffed_after { length(bobbins[..index + 1]) <= taken }
  }
}

pub spec fn after_doff(bobbins: [Loaded]) -> [Loaded] {
  last = bobbins.last() else return bobbins
  bobbins[..bobbins.size - 1] + [Loaded { ..last, is_doffed_after: true }]
}

pub spec fn length(bobbins: [Loaded]) -> Int { bobbins.sum(loaded => loaded.bobbin.length) }
