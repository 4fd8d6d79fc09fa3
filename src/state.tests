// When a SHIFT is refused, and what it forgets.
import ./client { order_line, send, state_after }

test "a new shift needs a bare frame, and keeps only the limits" {
  var state = state_after(["LIMITS 150x9", "LOAD 3 red 5000"])
  expect send(edit state, "SHIFT 1000 0 50") == "ERR loaded"
  _ = send(edit state, "RUN 60")
  expect send(edit state, "SHIFT 1000 0 50") == "ERR unfinished"
  _ = send(edit state, "DOFF 3")
  expect send(edit state, "SHIFT 1000 0 50") == "OK"
  expect send(edit state, "FRAME")
    == "OK clock=0 spindles=3 ball_length=1000 max_joins=0 scrap_below=50 carriage=idle at=1 calls=* waited=0"
  expect send(edit state, "BALLS") == "OK lines=0"
  expect send(edit state, "LIMITS") == "OK 150x9"
  expect send(edit state, "LOAD 1 red 5") == "OK bobbin=1"
}

test "orders are numbered from 1 in each shift, and a SHIFT that says forget drops open ones" {
  var state = State(3)
  expect send(edit state, "ORDERS") == "OK lines=0"
  expect send(edit state, "ORDER ann red 2 1200 0 0") == "OK order=1"
  expect send(edit state, "ORDER ann red 0 1200 0 0") == "ERR bad"
  expect send(edit state, "ORDER bob-2 blue 200000 1000000 1000 1000000") == "OK order=2"
  expect send(edit state, "ORDERS 1")
    == "OK lines=1\norder=2 shop=bob-2 lot=blue count=200000 status=open"
      + " packed=0 spare=0 second=0 short=0 taken=0 waste=0 returned=0"
  expect send(edit state, "FRAME").contains(" ball_length=20000 max_joins=1 scrap_below=1000 ")
  expect send(edit state, "SHIFT 20000 1 1000 forget") == "OK"
  expect send(edit state, "ORDERS") == "OK lines=0"
  expect send(edit state, "ORDER cy red 1 1000 0 0") == "OK order=1"
}

test "SHIFT is refused until an open order has been filled" {
  var state = state_after(["ORDER ann red 5 1000 0 0", "LOAD 1 #1 3000", "RUN 60"])
  expect send(edit state, "SHIFT 2000 0 0") == "ERR open"
  expect send(edit state, "FRAME").starts_with("OK clock=60 spindles=3 ball_length=20000 ")
  expect order_line(edit state, 1)
    .ends_with(" status=open packed=3 spare=0 second=0 short=0 taken=3000 waste=0 returned=0")
  expect send(edit state, "LOAD 1 #1 2000") == "OK bobbin=2"
  _ = send(edit state, "RUN 60")
  expect send(edit state, "SHIFT 2000 0 0") == "OK"
  expect send(edit state, "ORDERS") == "OK lines=0"
}

test "an order that has had no yarn holds up a SHIFT too, unless that says forget" {
  var state = state_after([
    "ORDER ann red 1 1000 0 0",
    "ORDER bob red 1 1000 0 0",
    "LOAD 1 #2 1000",
    "RUN 60",
  ])
  expect order_line(edit state, 2).contains(" status=filled ")
  expect send(edit state, "SHIFT 1000 0 0") == "ERR open"
  expect send(edit state, "SHIFT 1000 0 0 now") == "ERR args"
  for _ in 0..2 {
    expect send(edit state, "SHIFT 1000 0 0 forget") == "OK"
    expect send(edit state, "ORDERS") == "OK lines=0"
  }
}

test "yarn on the frame holds up a SHIFT before an open order does, even with forget" {
  var state = state_after(["ORDER ann red 5 1000 0 0", "LOAD 1 #1 1500"])
  shifts = ["SHIFT 1000 0 0", "SHIFT 1000 0 0 forget"]
  for line in shifts { expect send(edit state, line) == "ERR loaded" }
  _ = send(edit state, "RUN 60")
  for line in shifts { expect send(edit state, line) == "ERR unfinished" }
  _ = send(edit state, "DOFF 1")
  expect send(edit state, shifts[0]) == "ERR open"
  expect send(edit state, shifts[1]) == "OK"
}
