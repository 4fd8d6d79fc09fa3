import ./what_if
import ./yarn { Flaw, Strand }

const stock = Job { recipe: Recipe { ball_length: 1_000, max_joins: 1, scrap_below: 100 } }

// Makes a bobbin with a bad flaw of 10 cm at each of these places.
fn bobbin(lot: Lot, length: yarn.Length, flaws: [yarn.Position]) -> Frozen<Bobbin> {
  Frozen.of(Bobbin(lot, Strand(length, flaws.map(start => Flaw {
    start,
    thickness: 400,
    length: 10,
  }))))
}

// Winds all of the yarn, and describes the balls.
fn wind_all(edit spindle: Spindle) -> List<Text> {
  var finished = List<Ball>()
  while spindle.status() is :waiting {
    spindle.splice()
    finished.append(spindle.wind(limits.usual, 1_000_000))
  }

  finished.map(ball => "{ball.lot()} {ball.grade.name} {ball.pieces.map(piece => piece.length)}")
}

test "a spindle stops after a cut, and winds nothing until it's spliced" {
  var spindle = Spindle()
  expect spindle.status() == :empty
  _ = spindle.load(1, bobbin("red", 900, [300]), stock)
  expect spindle.status() == :waiting
  spindle.splice()
  for _ in 0..2 {
    _ = spindle.wind(limits.usual, 500)
    expect spindle.status() == :waiting
    expect spindle.tally == Tally { taken: 310, on_spindles: 300, cut_out: 10, flaws_cut: 1 }
  }
}

test "each cut and each change of bobbin is a join" {
  var spindle = Spindle()
  _ = spindle.load(1, bobbin("red", 1_320, [400, 1_110]), stock)
  _ = spindle.load(2, bobbin("red", 1_700, []), stock)
  expect wind_all(edit spindle)
    == ["red first [400, 600]", "red second [100, 200, 700]", "red first [1000]"]
}

test "flaws that are close together cost one join, and one near the start of a ball costs none" {
  var spindle = Spindle()
  _ = spindle.load(1, bobbin("red", 2_170, [400, 410, 470, 1_160]), stock)
  expect wind_all(edit spindle) == ["red first [400, 600]", "red first [1000]"]
  expect spindle.tally.scrap == 50 + 80 and spindle.tally.cut_out == 40
}

test "a new dye lot ends the ball, whether its bobbin was waiting or comes later" {
  var spindle = Spindle()
  _ = spindle.load(1, bobbin("red", 600, []), stock)
  expect spindle.load(2, bobbin("blue", 700, []), stock) is none
  expect wind_all(edit spindle) == ["red short [600]"]
  expect spindle.load(3, bobbin("red", 500, []), stock)?.length == 700
  expect spindle.tally.short == 2
}

test "an unfinished ball can be taken off once the yarn has run out" {
  var spindle = Spindle()
  expect spindle.doff() is none
  _ = spindle.load(1, bobbin("red", 610, [600]), stock)
  expect spindle.doff() fails :loaded
  expect wind_all(edit spindle).is_empty()
  expect spindle.doff()?.length == 600
}

test "each bobbin is wound by its own job's recipe, and a new job ends the ball" {
  longer = Job { order: 1, recipe: Recipe { ball_length: 2_000, max_joins: 0, scrap_below: 0 } }
  var spindle = Spindle()
  _ = spindle.load(1, bobbin("red", 600, []), stock)
  _ = spindle.load(2, bobbin("red", 2_310, [50]), longer)
  _ = spindle.load(3, bobbin("red", 400, []), Job { ..longer, order: 2 })
  _ = spindle.load(4, bobbin("red", 1_060, [50]), stock)
  expect wind_all(edit spindle) == [
    "red short [600]",
    "red second [50, 1950]",
    "red short [300]",
    "red short [400]",
    "red first [1000]",
  ]
}

const for_ann = Job { ..stock, order: 1 }

// Ann's order is for one ball, which another spindle has wound.
fn filled_book() -> Book {
  var book = Book(), other = Spindle()
  _ = book.place(orders.Order { shop: "ann", lot: "red", count: 1, recipe: stock.recipe })
  _ = other.load(9, bobbin("red", 1_000, []), for_ann)
  other.splice()
  for ball in other.wind([], 1_000) { _ = book.receive(2, ball) }

  book
}

fn give_up_numbers(edit spindle: Spindle) -> List<Int> {
  spindle.give_up_bobbins(filled_book()).map(feed => feed.number)
}

test "a filled order's bobbins are given up once there's no ball or cut of it to finish" {
  var spindle = Spindle()
  _ = spindle.load(1, bobbin("red", 3_000, [50]), for_ann)
  _ = spindle.load(2, bobbin("red", 700, []), stock)
  _ = spindle.load(3, bobbin("red", 500, []), for_ann)
  spindle.splice()
  for length in [50, 9] {
    _ = spindle.wind(limits.usual, length)
    expect give_up_numbers(edit spindle).is_empty()
  }

  _ = spindle.wind(limits.usual, 1)
  expect give_up_numbers(edit spindle) == [1, 3]
  expect spindle.returned == 2_940 + 500 and spindle.left() == 700
  expect spindle.history().bobbins.map(each => (each.number, each.given_up_at else -1))
    == [(1, 60), (2, -1)]
}

test "giving up a queued bobbin doesn't stop the one that's being wound" {
  var spindle = Spindle()
  _ = spindle.load(1, bobbin("red", 700, []), stock)
  _ = spindle.load(2, bobbin("red", 500, []), for_ann)
  spindle.splice()
  _ = spindle.wind(limits.usual, 500)
  expect give_up_numbers(edit spindle) == [2]
  expect spindle.status() == :winding and spindle.core.length == 500
}

test "other limits are tried on a bobbin just as far as where it was given up" {
  var spindle = Spindle()
  _ = spindle.load(1, bobbin("red", 3_000, [995]), for_ann)
  _ = spindle.load(2, bobbin("red", 700, []), stock)
  spindle.splice()
  _ = spindle.wind([], 1_000)
  expect give_up_numbers(edit spindle) == [1]
  expect what_if.total([spindle.history()], []) == spindle.tally
  expect what_if.total([spindle.history()], [Limit { thickness: 400, length: 10 }])
    == Tally { taken: 1_000, in_balls: 995, cut_out: 5, short: 1, flaws_cut: 1 }
}
