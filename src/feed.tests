import ./yarn { Strand }

fn feed_of(length: yarn.Length, flaws: [Flaw]) -> Feed {
  recipe = balls.Recipe { ball_length: 1_000, max_joins: 0, scrap_below: 0 }
  Feed(1, Frozen.of(Bobbin("red", Strand(length, flaws))), Job { recipe })
}

fn good(start: Size, length: Size) -> Stretch { Stretch { start, length, is_bad: false } }
fn bad(start: Size, length: Size) -> Stretch { Stretch { start, length, is_bad: true } }

test "bad flaws are cut out exactly, and the others stay in" {
  var feed = feed_of(100, [
    Flaw { start: 0, thickness: 400, length: 2 },
    Flaw { start: 30, thickness: 150, length: 5 },
    Flaw { start: 80, thickness: 50, length: 20 },
  ])
  var drawn = List<Stretch>()
  while feed.left() > 0 { drawn.push(feed.draw(limits.usual, 500, 500)) }

  expect drawn == [bad(0, 2), good(2, 28), good(30, 50), bad(80, 20)]
  expect feed.judged == 3 and feed.rejected == 2
}

test "a cut that has begun goes on to the flaw's end, even if the limits change" {
  var feed = feed_of(100, [Flaw { start: 0, thickness: 400, length: 30 }])
  expect feed.draw(limits.usual, 20, 1) == bad(0, 20)
  expect feed.draw([], 20, 1) == bad(20, 10)
  expect feed.draw([], 20, 1) == good(30, 1)
}
