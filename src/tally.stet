// Where the yarn went, for one spindle or for several.
import ./balls { Ball }

pub data Tally {
  // These are lengths.
  taken: Size = 0,
  in_balls: Size = 0,
  on_spindles: Size = 0,
  cut_out: Size = 0,  // The flaws themselves.
  scrap: Size = 0,    // Good yarn that was too short to be worth a join.

  // These are counts.
  first: Size = 0,
  second: Size = 0,
  short: Size = 0,
  joins: Size = 0,  // In finished balls.
  flaws_cut: Size = 0,
  flaws_passed: Size = 0,
}

pub fn Tally.wound(self) -> Int { @in_balls + @on_spindles }
pub fn Tally.waste(self) -> Int { @cut_out + @scrap }

pub spec fn Tally.is_balanced(self) -> Bool {
  @taken == @in_balls + @on_spindles + @cut_out + @scrap
}

// Whether these are the balls that it has counted.
pub spec fn Tally.counts(self, finished: [Ball]) -> Bool {
  @first == finished.count(ball => ball.grade is :first)
    and @second == finished.count(ball => ball.grade is :second)
    and @short == finished.count(ball => ball.grade is :short)
    and @joins == finished.sum(ball => ball.pieces.size - 1)
    and @in_balls == finished.sum(ball => ball.length)
}

pub fn Tally.count_ball(edit self, ball: Ball) {
  // Only a ball of full length, with no more joins than allowed, is counted as first quality.
  spec is_first =
    ball.length == ball.job.recipe.ball_length and ball.joins() <= ball.job.recipe.max_joins
  claim @first == old @first + if is_first { 1 } else { 0 }

  @in_balls += ball.length
  @joins += ball.joins()
  match ball.grade {
    :first => @first += 1
    :second => @second += 1
    :short => @short += 1
  }
}

pub spec fn Tally.is_total_of(self, tallies: [Tally]) -> Bool {
  @taken == tallies.sum(each => each.taken)
    and @in_balls == tallies.sum(each => each.in_balls)
    and @on_spindles == tallies.sum(each => each.on_spindles)
    and @cut_out == tallies.sum(each => each.cut_out)
    and @scrap == tallies.sum(each => each.scrap)
    and @first == tallies.sum(each => each.first)
    and @second == tallies.sum(each => each.second)
    and @short == tallies.sum(each => each.short)
    and @joins == tallies.sum(each => each.joins)
    and @flaws_cut == tallies.sum(each => each.flaws_cut)
    and @flaws_passed == tallies.sum(each => each.flaws_passed)
}

pub fn total(tallies: [Tally]) -> Tally {
  claim result.is_total_of(tallies)
  claim if every each in tallies { each.is_balanced() } { result.is_balanced() }

  Tally {
    taken: tallies.sum(each => each.taken),
    in_balls: tallies.sum(each => each.in_balls),
    on_spindles: tallies.sum(each => each.on_spindles),
    cut_out: tallies.sum(each => each.cut_out),
    scrap: tallies.sum(each => each.scrap),
    first: tallies.sum(each => each.first),
    second: tallies.sum(each => each.second),
    short: tallies.sum(each => each.short),
    joins: tallies.sum(each => each.joins),
    flaws_cut: tallies.sum(each => each.flaws_cut),
    flaws_passed: tallies.sum(each => each.flaws_passed),
  }
}
