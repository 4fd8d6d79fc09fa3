import ./yarn { Flaw, Strand }

const recipe = Recipe { ball_length: 2_000, max_joins: 1, scrap_below: 0 }

fn statuses(frame: Frame) -> List<spindle.Status> { frame.spindles.map(each => each.status()) }

test "spindles take turns with the carriage, and wind while it serves others" {
  var frame = Frame(3, recipe, limits.usual)
  flaw = Flaw { start: 700, thickness: 400, length: 5 }
  _ = frame.load(1, 1, Frozen.of(Bobbin("red", Strand(2_005, [flaw]))), Job { recipe })
  _ = frame.load(3, 2, Frozen.of(Bobbin("blue", Strand(10_000, []))), Job { recipe })

  _ = frame.run(4)
  expect statuses(frame) == [:winding, :empty, :waiting]
  _ = frame.run(2)
  expect frame.carriage.calls == [3, 1]
  _ = frame.run(4)
  expect statuses(frame) == [:waiting, :empty, :winding]
  expect frame.run(9).map(each => (each.address, each.ball.joins())) == [(3, 0), (3, 0), (1, 1)]
  expect frame.clock == 19 and frame.waited == 4 + 10 + 10
}

test "a spindle that's always breaking can't keep the carriage to itself" {
  var frame = Frame(8, recipe, limits.usual)
  flaws = List.filled_by(1_000, i => Flaw { start: 2 * i, thickness: 400, length: 1 })
  _ = frame.load(1, 1, Frozen.of(Bobbin("red", Strand(2_000, flaws))), Job { recipe })
  _ = frame.load(8, 2, Frozen.of(Bobbin("red", Strand(2_000, []))), Job { recipe })
  expect frame.run(19).map(each => each.address) == [8]
}
