// Winds a shift's yarn again on new spindles, apart from the frame, to see what other flaw limits
// would have made of it.
import ./history { length, reached_before_giving_up, History, Loaded }
import ./limits { Limit }
import ./plain
import ./spindle { tally_is_plain, Spindle }
import ./state { State }
import ./tally { Tally }

pub fn total(histories: [History], tried: [Limit]) -> Tally {
  claim result.is_balanced() and plain.is_report(result, histories, tried)

  tallies = histories.map(each => replay(each, tried))
  report = tally.total(tallies)
  proof plain.tallies_add_up(report, tallies, histories, tried)
  report
}

fn replay(history: History, tried: [Limit]) -> Tally {
  claim result.is_balanced() and plain.is_tally(result, history, tried)

  // It comes to an end, and the panic below is never reached.
  claim terminates
  claim before Spindle.doff(doffed) { doffed.status() is :empty }

  var spindle = Spindle()
  for index, loaded in history.bobbins {
    invariant spindle.given == history.bobbins[..index]
    invariant spindle.tally.taken == min(history.taken, length(spindle.given))
    invariant spindle.agrees_with(tried)
    invariant spindle.status() is not :winding or spindle.tally.taken == history.taken

    spec start = spindle.tally.taken
    proof reached_before_giving_up(history, index)
    prove if loaded.given_up_at is not none {
      spindle.feeds.is_empty() and spindle.spent.size == index
    }

    _ = spindle.load(loaded.number, loaded.bobbin, loaded.job)
    end = if loaded.given_up_at is some(at) { spindle.tally.taken + at } else { history.taken }
    while spindle.status() is :waiting and spindle.tally.taken < end {
      decreases end - spindle.tally.taken
      invariant spindle.given
        == history.bobbins[..index]
          + [Loaded { ..loaded, given_up_at: none, is_doffed_after: false }]
      invariant spindle.tally.taken <= end
      invariant spindle.agrees_with(tried)
      invariant spindle.status() is not :winding or spindle.tally.taken == end

      spindle.splice()
      spec before = spindle.tally.taken
      _ = spindle.wind(tried, end - spindle.tally.taken)
      prove spindle.tally.taken > before  // So the loop comes to an end.
    }

    prove history.bobbins[..index + 1] == history.bobbins[..index] + [loaded]
    if loaded.given_up_at is some(at) {
      prove spindle.tally.taken == start + at and spindle.spent.size == index
      prove spindle.feeds.size == 1 and spindle.feeds[0].taken == at
      spindle.give_up_current()
    }

    prove spindle.given == history.bobbins[..index] + [Loaded { ..loaded, is_doffed_after: false }]
    if loaded.is_doffed_after {
      _ = spindle.doff() catch _ {
        panic("a spindle is only doffed once its yarn has all been taken")
      }
    }
  }

  proof tally_is_plain(spindle, history, tried)
  spindle.tally
}

// WHATIF gives the very report of any real shift that took the same yarn under the limits tried,
// whenever its bobbins were loaded and however long its spindles waited.
pub proof fn what_if_is_what_would_happen(asked: State, other: State, tried: [Limit]) {
  require other.histories() == asked.histories() and other.frame.agrees_with(tried)

  claim if total(asked.histories(), tried) returns answer and other.frame.total() returns report {
    answer == report
  }

  spec histories = other.histories()
  spec tallies = other.frame.spindles.map(each => each.tally)

  // Both are what the plain rules make of the same histories.
  prove every index, each in tallies { plain.is_tally(each, histories[index], tried) } by {
    tally_is_plain(other.frame.spindles[index], histories[index], tried)
  }

  if other.frame.total() returns report { plain.tallies_add_up(report, tallies, histories, tried) }
}
