import ./yarn { Flaw }

test "a shift has room for 10,000 bobbins" {
  var state = State(64)
  for i in 0..10_000 { _ = state.load(1 + i % 64, Frozen.of(Bobbin("red", 1, []))) }
  expect state.load(1, Frozen.of(Bobbin("red", 1, []))) fails :full
}

test "a shift has room for 500,000 flaws" {
  var state = State(1)
  flaws = List.filled_by(1_000, start => Flaw { start, thickness: 200, length: 1 })
  bobbin = Frozen.of(Bobbin("red", 1_000, flaws))
  for _ in 0..500 { _ = state.load(1, bobbin) }
  expect state.load(1, Frozen.of(Bobbin("red", 1, flaws[..1]))) fails :full
  expect state.load(1, Frozen.of(Bobbin("red", 1, []))) == 501
}
