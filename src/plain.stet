// What a spindle makes of its yarn under one set of limits, worked out a centimeter at a time as
// README.md describes it. This is only for claims. Keep it apart from the code that it checks.
import ./balls { Recipe }
import ./history { History, Loaded }
import ./limits { Limit }
import ./tally { Tally }
import ./yarn { Bobbin, Position }

part proofs/plain

// What one bobbin is wound by.
pub data Rules { recipe: Recipe, limits: List<Limit> }

pub spec data Outcome {
  // These describe the unfinished ball.
  length: Int = 0,
  pieces: Int = 0,
  unbroken: Int = 0,  // The length of its last piece, until that's broken off.

  // These are as in a Tally.
  in_balls: Int = 0,
  cut_out: Int = 0,
  scrap: Int = 0,
  first: Int = 0,
  second: Int = 0,
  short: Int = 0,
  joins: Int = 0,
  flaws_cut: Int = 0,
  flaws_passed: Int = 0,
}

// Whether every figure is the one that these limits make of the yarn that these spindles took.
pub spec fn is_report(report: Tally, histories: [History], in_force: [Limit]) -> Bool {
  report.taken == histories.sum(each => each.taken)
    and report.in_balls == histories.sum(each => outcome_of(each, in_force).in_balls)
    and report.on_spindles == histories.sum(each => outcome_of(each, in_force).length)
    and report.cut_out == histories.sum(each => outcome_of(each, in_force).cut_out)
    and report.scrap == histories.sum(each => outcome_of(each, in_force).scrap)
    and report.first == histories.sum(each => outcome_of(each, in_force).first)
    and report.second == histories.sum(each => outcome_of(each, in_force).second)
    and report.short == histories.sum(each => outcome_of(each, in_force).short)
    and report.joins == histories.sum(each => outcome_of(each, in_force).joins)
    and report.flaws_cut == histories.sum(each => outcome_of(each, in_force).flaws_cut)
    and report.flaws_passed == histories.sum(each => outcome_of(each, in_force).flaws_passed)
}

// The same, for one spindle.
pub spec fn is_tally(figures: Tally, shift: History, in_force: [Limit]) -> Bool {
  made = outcome_of(shift, in_force)
  figures.taken == shift.taken
    and figures.in_balls == made.in_balls
    and figures.on_spindles == made.length
    and figures.cut_out == made.cut_out
    and figures.scrap == made.scrap
    and figures.first == made.first
    and figures.second == made.second
    and figures.short == made.short
    and figures.joins == made.joins
    and figures.flaws_cut == made.flaws_cut
    and figures.flaws_passed == made.flaws_passed
}

pub spec fn outcome_of(shift: History, in_force: [Limit]) -> Outcome {
  wound(in_force, shift.bobbins, shift.taken)
}

// The outcome once this much has been taken from these bobbins.
pub spec fn wound(in_force: [Limit], bobbins: [Loaded], taken: Int) -> Outcome {
  last = bobbins.last() else return Outcome {}
  earlier = bobbins[..bobbins.size - 1]
  start = history.length(earlier)
  if taken < start { return wound(in_force, earlier, taken) }

  rules = rules_for(last, in_force)
  ready = wound(in_force, earlier, start).ready_for(earlier, last)
  if taken - start < last.length() { return ready.along(rules, last.bobbin, taken - start) }

  run_out = ready.along(rules, last.bobbin, last.length()).broken(rules.recipe)
  if last.is_doffed_after { run_out.doffed(rules.recipe) } else { run_out }
}

pub spec fn rules_for(loaded: Loaded, in_force: [Limit]) -> Rules {
  Rules { recipe: loaded.job.recipe, limits: in_force }
}

// A change of dye lot or of job takes the ball off.
pub spec fn Outcome.ready_for(self, earlier: [Loaded], next: Loaded) -> Outcome {
  if earlier.last() is some(last) and (last.bobbin.lot != next.bobbin.lot or last.job != next.job) {
    @doffed(last.job.recipe)
  } else {
    self
  }
}

// Takes the first `length` centimeters of a bobbin.
pub spec fn Outcome.along(self, rules: Rules, bobbin: Bobbin, length: Int) -> Outcome {
  if length <= 0 { return self }
  at = length - 1
  before =
    @along(rules, bobbin, at).counted(cut_at(rules, bobbin, at), passed_at(rules, bobbin, at))
  if is_rejected(rules, bobbin, at) {
    before.cut(rules.recipe, 1)
  } else {
    before.grown(rules.recipe, 1)
  }
}

pub spec fn is_rejected(rules: Rules, bobbin: Bobbin, at: Int) -> Bool {
  any flaw in bobbin.flaws {
    flaw.start <= at < flaw.end() and limits.is_bad(flaw, rules.limits)
  }
}

// A flaw is counted at its first centimeter.
pub spec fn cut_at(rules: Rules, bobbin: Bobbin, at: Int) -> Int {
  if any flaw in bobbin.flaws { flaw.start == at and limits.is_bad(flaw, rules.limits) } {
    1
  } else {
    0
  }
}

pub spec fn passed_at(rules: Rules, bobbin: Bobbin, at: Int) -> Int {
  if any flaw in bobbin.flaws { flaw.start == at and not limits.is_bad(flaw, rules.limits) } {
    1
  } else {
    0
  }
}

pub spec fn Outcome.counted(self, cut: Int, passed: Int) -> Outcome {
  Outcome { ..self, flaws_cut: @flaws_cut + cut, flaws_passed: @flaws_passed + passed }
}

pub spec fn Outcome.cut(self, recipe: Recipe, length: Int) -> Outcome {
  Outcome { ..@broken(recipe), cut_out: @cut_out + length }
}

pub spec fn Outcome.grown(self, recipe: Recipe, length: Int) -> Outcome {
  longer = Outcome {
    ..self,
    length: @length + length,
    pieces: if @unbroken == 0 { @pieces + 1 } else { @pieces },
    unbroken: @unbroken + length,
  }

  if longer.length == recipe.ball_length { longer.doffed(recipe) } else { longer }
}

pub spec fn Outcome.broken(self, recipe: Recipe) -> Outcome {
  if not (0 < @unbroken < recipe.scrap_below) { return Outcome { ..self, unbroken: 0 } }
  Outcome {
    ..self,
    length: @length - @unbroken,
    pieces: @pieces - 1,
    unbroken: 0,
    scrap: @scrap + @unbroken,
  }
}

pub spec fn Outcome.doffed(self, recipe: Recipe) -> Outcome {
  if @pieces == 0 { return self }
  bare = Outcome {
    ..self,
    length: 0,
    pieces: 0,
    unbroken: 0,
    in_balls: @in_balls + @length,
    joins: @joins + @pieces - 1,
  }

  if @length < recipe.ball_length { return Outcome { ..bare, short: @short + 1 } }
  if @pieces - 1 > recipe.max_joins { return Outcome { ..bare, second: @second + 1 } }
  Outcome { ..bare, first: @first + 1 }
}
