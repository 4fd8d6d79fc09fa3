// Each change to a spindle leaves it with what the plain rules make of its yarn.
part of spindle

proof fn is_plain_under(spindle: Spindle, rules: Rules) {
  require rules.recipe == spindle.core.recipe
  require every feed in spindle.spent + spindle.feeds { feed.agrees_with(rules.limits) }

  claim outcome(spindle.core, spindle.tally)
    == plain.wound(rules, spindle.given, spindle.tally.taken)
}

pub proof fn tally_is_plain(spindle: Spindle, shift: History, in_force: [Limit]) {
  require shift.recipe == spindle.core.recipe and shift.bobbins == spindle.given
  require shift.taken == spindle.tally.taken and spindle.agrees_with(in_force)

  claim plain.is_tally(spindle.tally, shift, in_force)
}

pub proof fn history_is_possible(spindle: Spindle) {
  spec given = spindle.given
  claim history.is_possible(given, spindle.tally.taken)
}

proof fn plain_after_load(was: Spindle, next: Feed, made: Outcome) {
  spec loaded = Loaded { number: next.number, bobbin: next.bobbin }
  spec before = outcome(was.core, was.tally)
  spec feeds = was.spent + was.feeds

  require made
    == if was.feeds.is_empty() {
      before.ready_for(was.core.recipe, was.given, loaded)
    } else {
      before
    }

  claim is_plain(made, was.core.recipe, feeds + [next], was.given + [loaded], was.tally.taken)

  prove every rules: Rules {
    if rules.recipe == was.core.recipe
        and every feed in feeds + [next] { feed.agrees_with(rules.limits) } {
      made == plain.wound(rules, was.given + [loaded], was.tally.taken)
    }
  } by {
    is_plain_under(was, rules)  // It was plain before,

    // and the plain rules take a LOAD in the same way.
    plain.loading(rules, was.given, loaded, was.tally.taken)
  }
}

proof fn plain_after_doff(was: Spindle) {
  require was.feeds.is_empty()

  spec made = outcome(was.core, was.tally).doffed(was.core.recipe)
  spec given = history.after_doff(was.given)
  spec feeds = was.spent + was.feeds
  claim is_plain(made, was.core.recipe, feeds, given, was.tally.taken)

  prove every rules: Rules {
    if rules.recipe == was.core.recipe and every feed in feeds { feed.agrees_with(rules.limits) } {
      made == plain.wound(rules, given, was.tally.taken)
    }
  } by {
    is_plain_under(was, rules)

    // The plain rules take a DOFF in the same way.
    plain.doffing(rules, was.given)
  }
}

proof fn plain_after_stretch(was: Spindle, drawn: Feed, is_bad: Bool, made: Outcome) {
  require was.feeds.size >= 1

  spec earlier = was.feeds[0]
  spec index = was.spent.size
  spec recipe = was.core.recipe
  spec length = drawn.taken - earlier.taken
  spec halfway = outcome(was.core, was.tally)
    .counted(drawn.rejected - earlier.rejected, drawn.passed() - earlier.passed())
    .after_stretch(recipe, length, is_bad)

  require drawn.bobbin == earlier.bobbin and (is_bad or length <= was.core.room())
  require every rules: Rules {
    if drawn.agrees_with(rules.limits) { drawn.follows(rules, earlier, is_bad) }
  }

  require made
    == if drawn.left() > 0 { halfway } else { halfway.after_bobbin(recipe, was.given, index) }

  spec feeds = (was.spent + was.feeds).with_item_at(index, drawn)
  claim is_plain(made, recipe, feeds, was.given, was.tally.taken + length)

  prove every rules: Rules {
    if rules.recipe == recipe and every feed in feeds { feed.agrees_with(rules.limits) } {
      made == plain.wound(rules, was.given, was.tally.taken + length)
    }
  } by {
    // Limits that give all its verdicts now gave the earlier ones too.
    is_plain_under(was, rules)
    plain.taking_a_stretch(rules, was.given, index, earlier.taken, drawn.taken, is_bad)
  }
}
