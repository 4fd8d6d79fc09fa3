// What a spindle was given during a shift, and how far it has got.
import ./balls { Recipe }
import ./yarn { Bobbin }

// A bobbin that a spindle was given.
pub data Loaded {
  number: Int,
  bobbin: Frozen<Bobbin>,
  is_doffed_after: Bool = false,  // Whether a DOFF came after its yarn ran out.
}

// One spindle's shift so far.
pub data History { recipe: Recipe, bobbins: List<Loaded>, taken: Size }

pub spec fn after_doff(bobbins: [Loaded]) -> [Loaded] {
  last = bobbins.last() else return bobbins
  bobbins[..bobbins.size - 1] + [Loaded { ..last, is_doffed_after: true }]
}

pub spec fn length(bobbins: [Loaded]) -> Int { bobbins.sum(loaded => loaded.bobbin.length) }
