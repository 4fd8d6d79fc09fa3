// Makes up the yarn for a bobbin, with the kinds of flaw that spun yarn has.
import random
import ./rejection { Rejection }
import ./yarn { Flaw, Length, Strand }

// A kind's thickness runs from `mildest` to `worst`.
table Kind   | mildest: Int | worst: Int | shortest: Int | longest: Int {
  nep        | 150          | 500        | 1             | 2
  slub       | 120          | 320        | 2             | 10
  long_thick | 110          | 190        | 10            | 120
  thin       | 85           | 30         | 4             | 60
}

// The same seed always gives the same yarn.
pub fn strand(length: Length, flaw_count: Size, seed: Size) -> Strand fails Rejection {
  if flaw_count > yarn.max_bobbin_flaws or flaw_count > length { fail Rejection.bad }
  var rng = random.new(seed)

  // Adding each one's index keeps the starts apart.
  offsets = List.filled_by(flaw_count, _ => rng.below(length - flaw_count + 1)).sorted()
  starts = List.filled_by(flaw_count, index => offsets[index] + index)

  var made = List<Flaw>()
  for index, start in starts {
    kind = Kind.all[rng.below(Kind.all.size)]
    room = (starts.get(index + 1) else length) - start
    made.push(Flaw {
      start,
      thickness: leaning_to_first(edit rng, kind.mildest, kind.worst),
      length: min(leaning_to_first(edit rng, kind.shortest, kind.longest), room),
    })
  }

  Strand(length, made)
}

// Mild flaws are much more common than severe ones.
fn leaning_to_first(edit rng: random.Rng, first: Int, last: Int) -> Int {
  choices = (last - first).abs() + 1
  first + (last - first).sign() * min(rng.below(choices), rng.below(choices))
}
