// Winds a shift's yarn again on spare spindles, to see what other flaw limits would have made of
// it.
import ./history { History }
import ./limits { Limit }
import ./spindle { Spindle }
import ./tally { Tally }

pub fn total(histories: [History], tried: [Limit]) -> Tally {
  claim result.is_balanced()

  tally.total(histories.map(each => replay(each, tried)))
}

fn replay(history: History, tried: [Limit]) -> Tally {
  claim result.is_balanced() and result.taken <= history.taken

  var spindle = Spindle(history.recipe)
  for loaded in history.bobbins {
    _ = spindle.load(loaded.number, loaded.bobbin)
    while spindle.status() is :waiting and spindle.tally.taken < history.taken {
      spindle.splice()
      _ = spindle.wind(tried, history.taken - spindle.tally.taken)
    }

    if loaded.is_doffed_after {
      _ = spindle.doff() catch _ {
        panic("a spindle is only doffed once its yarn has all been taken")
      }
    }
  }

  spindle.tally
}
