// How the plain outcome changes with a whole stretch of yarn, a LOAD, a DOFF or a bobbin given up.
part of plain

// Whether this yarn is all good or all rejected, and no flaw begins partway along it.
pub spec fn is_stretch(rules: Rules, bobbin: Bobbin, start: Int, end: Int, is_bad: Bool) -> Bool {
  0 <= start < end <= bobbin.length
    and every flaw in bobbin.flaws { flaw.start <= start or flaw.start >= end }
    and every at in start..end { is_rejected(rules, bobbin, at) == is_bad }
}

pub spec fn Outcome.after_stretch(self, recipe: Recipe, length: Int, is_bad: Bool) -> Outcome {
  if is_bad { @cut(recipe, length) } else { @grown(recipe, length) }
}

// The bobbin at this index has run out, and the next one is brought up.
pub spec fn Outcome.after_bobbin(self, bobbins: [Loaded], index: Int) -> Outcome {
  require 0 <= index < bobbins.size

  recipe = bobbins[index].job.recipe
  next = bobbins.get(index + 1) else return @broken(recipe)
  @broken(recipe).ready_for(bobbins[..index + 1], next)
}

proof fn a_stretch_is_its_centimeters(
  ready: Outcome,
  rules: Rules,
  bobbin: Bobbin,
  start: Int,
  end: Int,
  is_bad: Bool,
) {
  decreases end

  spec before = ready.along(rules, bobbin, start)

  require is_stretch(rules, bobbin, start, end, is_bad) and before.unbroken >= 0
  require is_bad or before.length + end - start <= rules.recipe.ball_length

  claim ready.along(rules, bobbin, end)
    == before.counted(cut_at(rules, bobbin, start), passed_at(rules, bobbin, start))
      .after_stretch(rules.recipe, end - start, is_bad)

  if end > start + 1 {
    a_stretch_is_its_centimeters(ready, rules, bobbin, start, end - 1, is_bad)
  }
}

spec fn ready_at(in_force: [Limit], bobbins: [Loaded], index: Int) -> Outcome {
  require 0 <= index < bobbins.size

  earlier = bobbins[..index]
  wound(in_force, earlier, history.length(earlier)).ready_for(earlier, bobbins[index])
}

proof fn partway(in_force: [Limit], bobbins: [Loaded], index: Int, at: Int) {
  require 0 <= index < bobbins.size and 0 <= at < bobbins[index].length()

  claim wound(in_force, bobbins, history.length(bobbins[..index]) + at)
    == ready_at(in_force, bobbins, index)
      .along(rules_for(bobbins[index], in_force), bobbins[index].bobbin, at)
}

// Whether the bobbins from this index on are all still on their spindle.
pub spec fn are_in_place(bobbins: [Loaded], index: Int) -> Bool {
  0 <= index < bobbins.size and every later in index..bobbins.size {
    not bobbins[later].is_doffed_after and bobbins[later].given_up_at is none
  }
}

proof fn at_the_end(in_force: [Limit], bobbins: [Loaded], index: Int) {
  require 0 <= index < bobbins.size and not bobbins[index].is_doffed_after
  require index + 1 == bobbins.size or bobbins[index + 1].given_up_at is none

  spec length = bobbins[index].length()
  claim wound(in_force, bobbins, history.length(bobbins[..index]) + length)
    == ready_at(in_force, bobbins, index)
      .along(rules_for(bobbins[index], in_force), bobbins[index].bobbin, length)
      .after_bobbin(bobbins, index)

  if index + 1 < bobbins.size { partway(in_force, bobbins, index + 1, 0) }
}

pub proof fn taking_a_stretch(
  in_force: [Limit],
  bobbins: [Loaded],
  index: Int,
  start: Int,
  end: Int,
  is_bad: Bool,
) {
  require are_in_place(bobbins, index)

  spec bobbin = bobbins[index].bobbin
  spec rules = rules_for(bobbins[index], in_force)
  spec offset = history.length(bobbins[..index])
  spec before = wound(in_force, bobbins, offset + start)

  require is_stretch(rules, bobbin, start, end, is_bad) and before.unbroken >= 0
  require is_bad or before.length + end - start <= rules.recipe.ball_length

  spec after = before.counted(cut_at(rules, bobbin, start), passed_at(rules, bobbin, start))
    .after_stretch(rules.recipe, end - start, is_bad)
  claim wound(in_force, bobbins, offset + end)
    == if end < bobbin.length { after } else { after.after_bobbin(bobbins, index) }

  partway(in_force, bobbins, index, start)
  a_stretch_is_its_centimeters(
    ready_at(in_force, bobbins, index),
    rules,
    bobbin,
    start,
    end,
    is_bad,
  )
  if end == bobbin.length { at_the_end(in_force, bobbins, index) }
}

pub proof fn loading(in_force: [Limit], bobbins: [Loaded], next: Loaded, taken: Int) {
  require taken <= history.length(bobbins) and next.given_up_at is none

  spec before = wound(in_force, bobbins, taken)
  claim wound(in_force, bobbins + [next], taken)
    == if taken < history.length(bobbins) { before } else { before.ready_for(bobbins, next) }
}

pub proof fn doffing(in_force: [Limit], bobbins: [Loaded]) {
  require bobbins.size >= 1

  spec taken = history.length(bobbins)
  claim wound(in_force, history.after_doff(bobbins), taken)
    == wound(in_force, bobbins, taken).doffed(bobbins[bobbins.size - 1].job.recipe)
}

// The bobbins that are queued behind the current one make no difference.
pub proof fn changing_the_queue(
  in_force: [Limit],
  bobbins: [Loaded],
  index: Int,
  at: Int,
  queued: [Loaded],
) {
  require 0 <= index < bobbins.size and 0 <= at < bobbins[index].length()

  spec taken = history.length(bobbins[..index]) + at
  spec changed = bobbins[..index + 1] + queued
  claim wound(in_force, changed, taken) == wound(in_force, bobbins, taken)

  // In both lists, the outcome comes from the same bobbins up to the same place.
  partway(in_force, bobbins, index, at)
  partway(in_force, changed, index, at)
}

pub proof fn giving_up(in_force: [Limit], bobbins: [Loaded], index: Int, at: Position) {
  require are_in_place(bobbins, index) and at < bobbins[index].bobbin.length

  spec taken = history.length(bobbins[..index]) + at
  spec changed = bobbins.with_item_at(index, Loaded { ..bobbins[index], given_up_at: at })
  claim wound(in_force, changed, taken)
    == wound(in_force, bobbins, taken).after_bobbin(bobbins, index)

  partway(in_force, bobbins, index, at)
  at_the_end(in_force, changed, index)
}

pub proof fn tallies_add_up(
  report: Tally,
  tallies: [Tally],
  histories: [History],
  in_force: [Limit],
) {
  require report.is_total_of(tallies) and tallies.size == histories.size
  require every index, each in tallies { is_tally(each, histories[index], in_force) }

  claim is_report(report, histories, in_force)
}
