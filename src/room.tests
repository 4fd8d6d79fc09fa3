import ./client { all_lines, field, load_longest, pack, send, send_all, state_after }
import ./balls { Recipe }
import ./orders { Order }
import ./state { State }
import ./yarn { Bobbin, Flaw, Strand }

test "a shift has room for 10,000 bobbins" {
  var state = State(64)
  for i in 0..10_000 {
    _ = state.load(1 + i % 64, Frozen.of(Bobbin("red", Strand(1, []))))
  }

  expect state.load(1, Frozen.of(Bobbin("red", Strand(1, [])))) fails :full
}

test "a shift has room for 500,000 flaws" {
  var state = State(1)
  flaws = List.filled_by(1_000, start => Flaw { start, thickness: 200, length: 1 })
  bobbin = Frozen.of(Bobbin("red", Strand(1_000, flaws)))
  for _ in 0..500 { _ = state.load(1, bobbin) }
  expect state.load(1, Frozen.of(Bobbin("red", Strand(1, flaws[..1])))) fails :full
  expect state.load(1, Frozen.of(Bobbin("red", Strand(1, [])))) == 501
}

test "returned bobbins still count toward the limits on bobbins and flaws" {
  var state = State(64)
  recipe = Recipe { ball_length: 20_000, max_joins: 1, scrap_below: 1_000 }
  order = state.place(Order { shop: "ann", lot: "red", count: 1, recipe })
  flaws = List.filled_by(1_000, start => Flaw { start, thickness: 101, length: 1 })
  bobbin = Frozen.of(Bobbin("red", Strand(20_000, flaws)))
  for _ in 0..500 { _ = state.load(1, bobbin, order) }
  state.run(60)
  expect state.frame.book.progress[order - 1].returned == 499 * 20_000

  expect state.load(1, Frozen.of(Bobbin("red", Strand(1, flaws[..1])))) fails :full
  for i in 500..10_000 {
    _ = state.load(1 + i % 64, Frozen.of(Bobbin("red", Strand(1, []))))
  }

  expect state.load(1, Frozen.of(Bobbin("red", Strand(1, [])))) fails :full
}

test "a shift has room for 200,000 balls' worth of yarn" {
  var state = state_after(["SHIFT 1000 0 0"])
  load_longest(edit state, 1, "red", 200)
  expect send(edit state, "LOAD 2 red 1") == "ERR full"
}

test "each order's yarn, and stock's, is rounded up to whole balls for the shift's limit" {
  var state = state_after(["ORDER ann red 1 1000 0 0", "ORDER bob red 1 3000 0 0"])
  load_longest(edit state, 1, "#1", 199)
  send_all(edit state, ["LOAD 1 #1 997001", "LOAD 2 #2 1", "LOAD 3 red 1"])
  for (lot, room) in [("#1", 999), ("#2", 2_999), ("blue", 19_999)] {
    expect send(edit state, "LOAD 1 {lot} {room + 1}") == "ERR full"
    expect send(edit state, "LOAD 1 {lot} {room}").starts_with("OK")
  }
}

test "returned yarn makes room, and the limit is exact" {
  var state = state_after(["ORDER ann red 1 1000 0 0", "ORDER bob red 1 1000 0 0"])
  load_longest(edit state, 1, "#1", 200)
  expect send(edit state, "LOAD 1 #2 1000") == "ERR full"
  _ = send(edit state, "RUN 60")
  expect send(edit state, "LOAD 1 #2 1000000") == "OK bobbin=201"
  load_longest(edit state, 1, "#2", 198)
  expect send(edit state, "LOAD 1 #2 999001") == "ERR full"
  expect send(edit state, "LOAD 1 #2 999000") == "OK bobbin=400"
  expect send(edit state, "LOAD 1 red 1") == "ERR full"
}

test "a PACK that fills an order makes room at once" {
  var state =
    state_after(["SHIFT 1000 0 0", "LOAD 1 red 1000", "RUN 60", "ORDER ann red 1 1000 0 0"])
  load_longest(edit state, 2, "#1", 199)
  expect send(edit state, "MAKE 1 red 1000000 0 1") == "ERR full"
  expect pack(edit state, 1) == "OK added=1 packed=1"
  expect send(edit state, "MAKE 1 red 1000000 0 1") == "OK bobbin=201"
}

test "a shift has room for 1,000 orders, which are listed a hundred at a time" {
  var state = State(3)
  for n in 1..=1_000 {
    expect send(edit state, "ORDER ann red {n} 1000 0 0") == "OK order={n}"
  }

  expect send(edit state, "ORDER ann red 1 1000 0 0") == "ERR full"
  expect send(edit state, "ORDERS").lines().size == 101
  expect all_lines(edit state, "ORDERS").map(order => field(order, "count"))
    == List.filled_by(1_000, n => n + 1)
}

test "a full shift still takes orders, and a bobbin's order is looked at before its room" {
  var state =
    state_after(["SHIFT 1000 0 0", "ORDER ann red 1 1000 0 0", "LOAD 1 #1 1000", "RUN 60"])
  load_longest(edit state, 1, "red", 199)
  send_all(edit state, ["LOAD 1 red 999000"])
  expect send(edit state, "LOAD 4 red 1") == "ERR full"
  expect send(edit state, "LOAD 4 #1 1") == "ERR filled"
  expect send(edit state, "LOAD 4 #2 1") == "ERR missing"
  expect send(edit state, "ORDER bob red 1 1000 0 0") == "OK order=2"
  expect send(edit state, "LOAD 1 #2 1") == "ERR full"
}
