// Where the yarn went, for one spindle or for several.
import ./balls { Ball }

pub data Tally {
  // These are lengths.
  taken: Int = 0,
  in_balls: Int = 0,
  on_spindles: Int = 0,
  cut_out: Int = 0,  // The flaws themselves.
  scrap: Int = 0,    // Good yarn that was too short to be worth a join.

  // These are counts.
  first: Int = 0,
  second: Int = 0,
  short: Int = 0,
  joins: Int = 0,  // In finished balls.
  flaws_cut: Int = 0,
  flaws_passed: Int = 0,
}

pub fn Tally.wound(self) -> Int { @in_balls + @on_spindles }
pub fn Tally.waste(self) -> Int { @cut_out + @scrap }

pub spec fn Tally.is_balanced(self) -> Bool {
  @taken == @in_balls + @on_spindles + @cut_out + @scrap
}

pub fn Tally.count_ball(edit self, ball: Ball) {
  // Only a ball of full length, with no more joins than allowed, is counted as first quality.
  spec is_first = ball.length == ball.recipe.ball_length and ball.joins() <= ball.recipe.max_joins
  claim @first == old @first + if is_first { 1 } else { 0 }

  @in_balls += ball.length
  @joins += ball.joins()
  match ball.grade {
    :first => @first += 1
    :second => @second += 1
    :short => @short += 1
  }
}
