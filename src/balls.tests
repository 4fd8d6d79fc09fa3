const recipe = Recipe { ball_length: 1_000, max_joins: 1, scrap_below: 100 }

fn red(length: Size, start: Size = 0) -> Piece { Piece { bobbin: 1, lot: "red", start, length } }

// Winds the pieces with a break between each two, and returns the ball that they make.
fn ball_of(lengths: [Size]) -> Ball {
  require lengths.all(length => length >= 1) and 1 <= lengths.sum() <= recipe.ball_length

  var core = Core(Job { recipe })
  for length in lengths {
    _ = core.break_yarn()
    if core.wind(red(length)) is some(ball) { return ball }
  }

  core.doff() else panic("nothing was wound")
}

test "a ball is graded by its length and its joins" {
  expect ball_of([1_000]).grade == :first
  expect ball_of([500, 500]).grade == :first
  expect ball_of([500, 499, 1]).grade == :second
  expect ball_of([999]).grade == :short
  expect ball_of([300, 300, 300]).grade == :short
}

test "yarn that hasn't broken makes no join" {
  var core = Core(Job { recipe })
  expect core.wind(red(400)) is none
  expect core.wind(red(600, start: 400))?.pieces.size == 1
  expect core.length == 0
}

test "a piece that's too short to be worth a join is unwound, and its join with it" {
  var core = Core(Job { recipe })
  _ = core.wind(red(100))
  expect core.break_yarn() == 0
  _ = core.wind(red(99))
  expect core.joins() == 1
  expect core.break_yarn() == 99
  expect core.break_yarn() == 0
  expect core.length == 100 and core.joins() == 0
}

test "an empty core makes no ball, and accepts any lot" {
  var core = Core(Job { recipe })
  expect core.doff() is none
  expect core.accepts("blue")
  _ = core.wind(red(1))
  expect core.accepts("red") and not core.accepts("Red")
}
