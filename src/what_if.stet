// Winds a shift's yarn again on spare spindles, to see what other flaw limits would have made of
// it.
import ./balls { Recipe }
import ./limits { Limit }
import ./spindle { Spindle }
import ./tally { Tally }
import ./yarn { Bobbin }

// A bobbin that a spindle was given.
pub data Loaded {
  number: Int,
  bobbin: Frozen<Bobbin>,
  is_doffed_after: Bool = false,  // Whether a DOFF came after its yarn ran out.
}

// One spindle's shift so far.
pub data History { recipe: Recipe, bobbins: List<Loaded>, taken: Size }

pub fn total(histories: [History], tried: [Limit]) -> Tally {
  claim result.is_balanced()

  tally.total(histories.map(history => replay(history, tried)))
}

fn replay(history: History, tried: [Limit]) -> Tally {
  claim result.is_balanced() and result.taken <= history.taken

  var spindle = Spindle(history.recipe)
  for loaded in history.bobbins {
    _ = spindle.load(loaded.number, loaded.bobbin)
    while spindle.status() is :waiting and spindle.tally.taken < history.taken {
      spindle.splice()
      _ = spindle.wind(tried, history.taken - spindle.tally.taken)
    }

    if loaded.is_doffed_after {
      _ = spindle.doff() catch _ {
        panic("a spindle is only doffed once its yarn has all been taken")
      }
    }
  }

  spindle.tally
}
