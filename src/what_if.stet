// Winds a shift's yarn again on spare spindles, to see what other flaw limits would have made of
// it.
import ./history { History, Loaded }
import ./limits { Limit }
import ./plain
import ./spindle { tally_is_plain, Spindle }
import ./tally { Tally }

pub fn total(histories: [History], tried: [Limit]) -> Tally {
  claim result.is_balanced() and plain.is_report(result, histories, tried)

  tallies = histories.map(each => replay(each, tried))
  report = tally.total(tallies)
  proof plain.tallies_add_up(report, tallies, histories, tried)
  report
}

fn replay(history: History, tried: [Limit]) -> Tally {
  claim result.is_balanced() and plain.is_tally(result, history, tried)

  // It comes to an end, and the panic below is never reached.
  claim terminates
  claim before Spindle.doff(spare) { spare.status() is :empty }

  var spindle = Spindle()
  for index, loaded in history.bobbins {
    invariant spindle.given == history.bobbins[..index]
    invariant spindle.tally.taken == min(history.taken, spindle.loaded - spindle.returned)
    invariant spindle.agrees_with(tried)
    invariant spindle.status() is not :winding or spindle.tally.taken == history.taken

    _ = spindle.load(loaded.number, loaded.bobbin, loaded.job)
    end = if loaded.given_up_at is some(at) { spindle.tally.taken + at } else { history.taken }
    while spindle.status() is :waiting and spindle.tally.taken < end {
      decreases end - spindle.tally.taken
      invariant spindle.given
        == history.bobbins[..index]
          + [Loaded { ..loaded, given_up_at: none, is_doffed_after: false }]
      invariant spindle.tally.taken <= end
      invariant spindle.agrees_with(tried)
      invariant spindle.status() is not :winding or spindle.tally.taken == end

      spindle.splice()
      _ = spindle.wind(tried, end - spindle.tally.taken)
    }

    if loaded.given_up_at is not none { spindle.give_up_current() }
    if loaded.is_doffed_after {
      _ = spindle.doff() catch _ {
        panic("a spindle is only doffed once its yarn has all been taken")
      }
    }
  }

  proof tally_is_plain(spindle, history, tried)
  spindle.tally
}
