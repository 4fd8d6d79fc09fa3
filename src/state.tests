import ./yarn { Flaw }

test "a shift has room for 10,000 bobbins" {
  var state = State(64)
  for i in 0..10_000 { _ = state.load(1 + i % 64, Frozen.of(Bobbin("red", 1, []))) }
  expect state.load(1, Frozen.of(Bobbin("red", 1, []))) fails :full
}

test "a shift has room for 500,000 flaws" {
  var state = State(1)
  flaws = List.filled_by(1_000, start => Flaw { start, thickness: 200, length: 1 })
  bobbin = Frozen.of(Bobbin("red", 1_000, flaws))
  for _ in 0..500 { _ = state.load(1, bobbin) }
  expect state.load(1, Frozen.of(Bobbin("red", 1, flaws[..1]))) fails :full
  expect state.load(1, Frozen.of(Bobbin("red", 1, []))) == 501
}

test "returned bobbins still count toward the limits on bobbins and flaws" {
  var state = State(64)
  order = state.place(Order { shop: "ann", lot: "red", count: 1, recipe: usual_recipe })
  flaws = List.filled_by(1_000, start => Flaw { start, thickness: 101, length: 1 })
  bobbin = Frozen.of(Bobbin("red", 20_000, flaws))
  for _ in 0..500 { _ = state.load(1, bobbin, order) }
  state.run(60)
  expect state.frame.book.progress[order - 1].returned == 499 * 20_000

  expect state.load(1, Frozen.of(Bobbin("red", 1, flaws[..1]))) fails :full
  for i in 500..10_000 { _ = state.load(1 + i % 64, Frozen.of(Bobbin("red", 1, []))) }
  expect state.load(1, Frozen.of(Bobbin("red", 1, []))) fails :full
}
