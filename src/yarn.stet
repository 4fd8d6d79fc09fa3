// Bobbins, and the thick and thin places in their yarn. Every length is in centimeters.
import ./rejection { Rejection }

pub const max_length = 1_000_000  // 10 km
pub const max_bobbin_flaws = 1_000

pub type Length = Int where 1 <= it <= max_length
pub type Position = Int where 0 <= it <= max_length  // How far along a bobbin's yarn something is.

// A percentage of the yarn's normal thickness. At 100 a place would be neither thick nor thin.
pub type Thickness = Int where 1 <= it <= 1_000 and it != 100

// The name of a dye lot or of a shop.
pub type Name = Text where is_name(it)
pub type Lot = Name

fn is_name(text: Str) -> Bool {
  1 <= text.size <= 32 and text.bytes.all(c => c is 'a'..='z' | 'A'..='Z' | '0'..='9' | '-')
}

pub data Flaw { start: Position, thickness: Thickness, length: Length }

pub fn Flaw.end(self) -> Int { @start + @length }

// Whether they all lie on yarn of this length, in order and without overlapping.
spec fn are_arranged(flaws: [Flaw], length: Int) -> Bool {
  every flaw in flaws { flaw.end() <= length } and every later in 0..flaws.size {
    every earlier in 0..later { flaws[earlier].end() <= flaws[later].start }
  }
}

// The yarn for a bobbin, without its dye lot. A request for an order doesn't say what that is.
pub type Strand { pub readonly length: Length, pub readonly flaws: List<Flaw> }
  claim are_arranged(@flaws, @length)

// The flaws may come in any order, but they have to lie on the yarn and not overlap.
pub fn Strand.new(length: Length, flaws: [Flaw]) -> Strand fails Rejection {
  claim if succeeds {
    result.length == length and is_permutation(result.flaws, flaws)
  }

  if flaws.size > max_bobbin_flaws { fail Rejection.bad }
  sorted = flaws.sorted_by(flaw => flaw.start)
  if sorted.any(flaw => flaw.end() > length) { fail Rejection.misplaced }
  for i in 1..sorted.size {
    if sorted[i - 1].end() > sorted[i].start { fail Rejection.misplaced }
  }

  Strand { length, flaws: sorted }
}

pub type Bobbin {
  pub readonly lot: Lot,
  pub readonly length: Length,
  pub readonly flaws: List<Flaw>,
}
  claim are_arranged(@flaws, @length)

pub fn Bobbin.new(lot: Lot, strand: Strand) -> Bobbin {
  claim result.lot == lot and result.length == strand.length and result.flaws == strand.flaws

  Bobbin { lot, length: strand.length, flaws: strand.flaws }
}
