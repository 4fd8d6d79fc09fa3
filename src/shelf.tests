// Which balls a PACK takes from the shelf.
import ./client { field, order_line, pack, packed_balls, send, state_after }

test "a spare ball is packed for another order, and its yarn stays with the first" {
  var state = state_after([
    "ORDER ann red 1 4000 0 0",
    "LOAD 1 #1 9000",
    "LOAD 2 #1 9000",
    "RUN 17",
    "ORDER bob red 3 4000 0 0",
  ])
  expect field(order_line(edit state, 1), "spare") == 1
  expect field(order_line(edit state, 2), "packed") == 0
  expect pack(edit state, 2) == "OK added=1 packed=1"
  expect order_line(edit state, 1)
    .ends_with(" status=filled packed=1 spare=0 second=0 short=0 taken=8000 waste=0 returned=10000")
  expect order_line(edit state, 2)
    .ends_with(" status=open packed=1 spare=0 second=0 short=0 taken=0 waste=0 returned=0")
  expect send(edit state, "PACKED 2")
    == "OK lines=1\nball=2 spindle=2 lot=red length=4000 joins=0 grade=first"
  expect packed_balls(edit state, 1) == [1]
}

test "stock is packed lowest number first, until the order is filled" {
  var state = state_after([
    "SHIFT 1000 0 0",
    "LOAD 1 blue 1000",
    "LOAD 1 red 3500",
    "RUN 60",
    "DOFF 1",
    "ORDER ann red 2 1000 0 0",
  ])
  expect pack(edit state, 1) == "OK added=2 packed=2"
  expect packed_balls(edit state, 1) == [2, 3]
  expect send(edit state, "REPORT").contains(" first=4 second=0 short=1 ")
  expect send(edit state, "LOAD 1 #1 100") == "ERR filled"
  expect pack(edit state, 1) == "ERR filled"
  for order in [0, 2, 1 << 56] { expect pack(edit state, order) == "ERR missing" }
}

test "a ball of another length or lot isn't packed" {
  var state = state_after([
    "SHIFT 1000 0 0",
    "LOAD 1 red 2000",
    "RUN 60",
    "ORDER ann red 2 2000 0 0",
    "ORDER bob Red 2 1000 0 0",
  ])
  for order in [1, 2] { expect pack(edit state, order) == "OK added=0 packed=0" }
}

test "only the rest of an order that was topped up is wound" {
  var state = state_after([
    "SHIFT 1000 0 0",
    "LOAD 1 red 1000",
    "ORDER ann red 3 1000 0 0",
    "LOAD 1 #1 5000",
    "RUN 12",
  ])
  expect pack(edit state, 1) == "OK added=1 packed=2"
  _ = send(edit state, "RUN 60")
  expect packed_balls(edit state, 1) == [1, 2, 3]
  expect order_line(edit state, 1)
    .ends_with(" status=filled packed=3 spare=0 second=0 short=0 taken=2000 waste=0 returned=3000")
}

test "PACK can add a ball below those that were listed, and listing from the start finds it" {
  var state = state_after([
    "SHIFT 1000 0 0",
    "LOAD 1 red 1000",
    "ORDER ann red 2 1000 0 0",
    "LOAD 1 #1 1000",
    "RUN 60",
  ])
  expect packed_balls(edit state, 1) == [2]
  expect pack(edit state, 1) == "OK added=1 packed=2"
  expect send(edit state, "PACKED 1 2") == "OK lines=0"
  expect packed_balls(edit state, 1) == [1, 2] and field(order_line(edit state, 1), "packed") == 2
}

test "a ball with more joins than the order allows stays on the shelf, and none is packed twice" {
  var state = state_after([
    "SHIFT 1000 1 0",
    "LOAD 1 red 2005 500:400x5",
    "RUN 60",
    "ORDER ann red 2 1000 0 0",
    "ORDER bob red 2 1000 1 1000",
  ])
  expect pack(edit state, 1) == "OK added=1 packed=1"
  expect pack(edit state, 2) == "OK added=1 packed=1"
  for order in [1, 2] { expect pack(edit state, order) == "OK added=0 packed=1" }
  expect packed_balls(edit state, 1) == [2] and packed_balls(edit state, 2) == [1]
}

test "a second or a short ball isn't packed, even if its length and joins would suit the order" {
  var state = state_after([
    "SHIFT 2000 0 0",
    "LOAD 1 red 3005 500:400x5",
    "RUN 60",
    "DOFF 1",
    "ORDER ann red 1 2000 5 0",
    "ORDER bob red 1 1000 5 0",
  ])
  expect send(edit state, "REPORT").contains(" first=0 second=1 short=1 joins=1 in_balls=3000 ")
  for order in [1, 2] { expect pack(edit state, order) == "OK added=0 packed=0" }
}

test "PACK doesn't judge a ball's flaws again by newer limits" {
  var state = state_after([
    "SHIFT 1000 0 0",
    "LIMITS none",
    "LOAD 1 red 1000 500:900x50",
    "RUN 60",
    "LIMITS 300x1",
    "ORDER ann red 1 1000 0 0",
  ])
  expect pack(edit state, 1) == "OK added=1 packed=1"
}

test "stock stays on the shelf until a PACK, and is forgotten with its shift" {
  var state =
    state_after(["SHIFT 1000 0 0", "ORDER ann red 2 1000 0 0", "LOAD 1 red 1000", "RUN 60"])
  expect packed_balls(edit state, 1) == []
  expect send(edit state, "SHIFT 1000 0 0 forget") == "OK"
  expect send(edit state, "ORDER ann red 2 1000 0 0") == "OK order=1"
  expect pack(edit state, 1) == "OK added=0 packed=0"
}
