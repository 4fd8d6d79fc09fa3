// Each change to a spindle leaves it with what the plain rules make of its yarn.
part of spindle

proof fn is_plain_under(spindle: Spindle, tried: [Limit]) {
  require every feed in spindle.spent + spindle.feeds { feed.agrees_with(tried) }

  claim outcome(spindle.core, spindle.tally)
    == plain.wound(tried, spindle.given, spindle.tally.taken)
}

pub proof fn tally_is_plain(spindle: Spindle, shift: History, in_force: [Limit]) {
  require shift.bobbins == spindle.given
  require shift.taken == spindle.tally.taken and spindle.agrees_with(in_force)

  claim plain.is_tally(spindle.tally, shift, in_force)
}

proof fn history_is_possible(spindle: Spindle) {
  spec given = spindle.given
  claim history.is_possible(given, spindle.tally.taken)
}

proof fn plain_after_load(was: Spindle, next: Feed, made: Outcome) {
  spec loaded = Loaded { number: next.number, bobbin: next.bobbin, job: next.job }
  spec before = outcome(was.core, was.tally)
  spec feeds = was.spent + was.feeds

  require made == if was.feeds.is_empty() { before.ready_for(was.given, loaded) } else { before }

  claim is_plain(made, feeds + [next], was.given + [loaded], was.tally.taken)

  prove every tried: List<Limit> {
    if every feed in feeds + [next] { feed.agrees_with(tried) } {
      made == plain.wound(tried, was.given + [loaded], was.tally.taken)
    }
  } by {
    is_plain_under(was, tried)  // It was plain before,

    // and the plain rules take a LOAD in the same way.
    plain.loading(tried, was.given, loaded, was.tally.taken)
  }
}

proof fn plain_after_doff(was: Spindle) {
  require was.feeds.is_empty()

  spec made = outcome(was.core, was.tally).doffed(was.core.job.recipe)
  spec given = history.after_doff(was.given)
  spec feeds = was.spent + was.feeds
  claim is_plain(made, feeds, given, was.tally.taken)

  prove every tried: List<Limit> {
    if every feed in feeds { feed.agrees_with(tried) } {
      made == plain.wound(tried, given, was.tally.taken)
    }
  } by {
    is_plain_under(was, tried)  // It was plain before,

    // and the plain rules take a DOFF in the same way.
    if was.given.size >= 1 { plain.doffing(tried, was.given) }
  }
}

proof fn plain_after_stretch(was: Spindle, drawn: Feed, is_bad: Bool, made: Outcome) {
  require was.feeds.size >= 1

  spec earlier = was.feeds[0]
  spec index = was.spent.size
  spec recipe = was.core.job.recipe
  spec length = drawn.taken - earlier.taken
  spec halfway = outcome(was.core, was.tally)
    .counted(drawn.rejected - earlier.rejected, drawn.passed() - earlier.passed())
    .after_stretch(recipe, length, is_bad)

  require drawn.bobbin == earlier.bobbin and (is_bad or length <= was.core.room())
  require every rules: Rules {
    if drawn.agrees_with(rules.limits) { drawn.follows(rules, earlier, is_bad) }
  }

  require made == if drawn.left() > 0 { halfway } else { halfway.after_bobbin(was.given, index) }

  spec feeds = (was.spent + was.feeds).with_item_at(index, drawn)
  claim is_plain(made, feeds, was.given, was.tally.taken + length)

  prove every tried: List<Limit> {
    if every feed in feeds { feed.agrees_with(tried) } {
      made == plain.wound(tried, was.given, was.tally.taken + length)
    }
  } by {
    // Limits that give all its verdicts now gave the earlier ones too.
    is_plain_under(was, tried)
    plain.taking_a_stretch(tried, was.given, index, earlier.taken, drawn.taken, is_bad)
  }
}

proof fn plain_after_giving_up_queued(was: Spindle, kept: [Feed], queued: [Loaded]) {
  require was.feeds.size >= 1

  spec index = was.spent.size
  spec made = outcome(was.core, was.tally)
  spec feeds = was.spent + ([was.feeds[0]] + kept)
  spec given = was.given[..index + 1] + queued
  claim is_plain(made, feeds, given, was.tally.taken)

  prove every tried: List<Limit> {
    if every feed in feeds { feed.agrees_with(tried) } {
      made == plain.wound(tried, given, was.tally.taken)
    }
  } by {
    // No flaw of a queued bobbin has been judged.
    prove every at in 1..was.feeds.size { was.feeds[at].judged == 0 }
    prove every at in 0..=index { (was.spent + was.feeds)[at] == feeds[at] }
    is_plain_under(was, tried)
    plain.changing_the_queue(tried, was.given, index, was.feeds[0].taken, queued)
  }
}

proof fn plain_after_giving_up_current(was: Spindle) {
  require was.feeds.size >= 1

  spec index = was.spent.size
  spec at = was.feeds[0].taken
  spec made = outcome(was.core, was.tally).after_bobbin(was.given, index)
  spec feeds = was.spent + was.feeds
  spec given = was.given.with_item_at(index, Loaded { ..was.given[index], given_up_at: at })
  claim is_plain(made, feeds, given, was.tally.taken)

  prove every tried: List<Limit> {
    if every feed in feeds { feed.agrees_with(tried) } {
      made == plain.wound(tried, given, was.tally.taken)
    }
  } by {
    is_plain_under(was, tried)  // It was plain before,

    // and the plain rules end the bobbin in the same way.
    plain.giving_up(tried, was.given, index, at)
  }
}
