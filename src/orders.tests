// How an order's yarn is wound, and its balls are counted and listed.
import ./client { all_lines, field, order_line, send, state_after }

test "a bobbin for an order has the order's lot, and is wound by the order's settings" {
  var state = state_after(["ORDER ann red 9 1000 0 200", "LOAD 1 #1 1500 100:400x5 600:400x5"])
  expect send(edit state, "MAKE 2 #1 1000 0 1") == "OK bobbin=2"
  expect send(edit state, "RUN 60") == "OK clock=60 balls=2"
  expect send(edit state, "BALLS") == """
    OK lines=2
    ball=1 spindle=2 lot=red length=1000 joins=0 grade=first
    ball=2 spindle=1 lot=red length=1000 joins=1 grade=second
    """
  expect order_line(edit state, 1).ends_with(" taken=2500 waste=110 returned=0")
  expect send(edit state, "WHATIF 400x5") == send(edit state, "REPORT")
  for line in ["LOAD 1 #0 100", "LOAD 1 #2 100", "MAKE 1 #2 100 0 1", "LOAD 4 #1 100"] {
    expect send(edit state, line) == "ERR missing"
  }
}

test "one lot is wound for stock and two orders, and each has its own balls" {
  var state = state_after([
    "ORDER ann red 5 1000 1 0",
    "ORDER bob red 5 2000 1 0",
    "LOAD 1 red 1500",
    "LOAD 1 #1 1300",
    "LOAD 1 #2 2500",
    "RUN 60",
  ])
  expect send(edit state, "BALLS") == """
    OK lines=4
    ball=1 spindle=1 lot=red length=1500 joins=0 grade=short
    ball=2 spindle=1 lot=red length=1000 joins=0 grade=first
    ball=3 spindle=1 lot=red length=300 joins=0 grade=short
    ball=4 spindle=1 lot=red length=2000 joins=0 grade=first
    """
  expect order_line(edit state, 1)
    .ends_with(" status=open packed=1 spare=0 second=0 short=1 taken=1300 waste=0 returned=0")
  expect order_line(edit state, 2)
    .ends_with(" status=open packed=1 spare=0 second=0 short=0 taken=2500 waste=0 returned=0")
  expect send(edit state, "PACKED 2")
    == "OK lines=1\nball=4 spindle=1 lot=red length=2000 joins=0 grade=first"
  expect send(edit state, "DOFF 1") == "OK ball=5"
  expect order_line(edit state, 2).contains(" short=1 ")
  expect send(edit state, "SHIFT 20000 1 1000 forget") == "OK"
  expect send(edit state, "ORDERS") == "OK lines=0"
  expect send(edit state, "PACKED 1") == "ERR missing"
}

test "a flawless bobbin that's shorter than scrap_below can all go to waste" {
  var state = state_after(["ORDER ann red 1 20000 0 20000", "LOAD 1 #1 19000", "RUN 600"])
  expect order_line(edit state, 1).ends_with(" short=0 taken=19000 waste=19000 returned=0")
}

test "a first that comes after the order is filled is spare, and no more yarn can be loaded" {
  var state =
    state_after(["ORDER ann red 1 4000 0 0", "LOAD 2 #1 4000", "LOAD 1 #1 4000", "RUN 60"])
  expect order_line(edit state, 1).contains(" status=filled packed=1 spare=1 ")
  expect send(edit state, "PACKED 1")
    == "OK lines=1\nball=1 spindle=2 lot=red length=4000 joins=0 grade=first"
  expect send(edit state, "LOAD 1 #1 100") == "ERR filled"
  expect send(edit state, "MAKE 1 #1 100 0 1") == "ERR filled"
}

test "packed balls are listed a hundred at a time, after a ball's number" {
  var state = state_after([
    "SHIFT 1000 0 0",
    "ORDER ann red 150 1000 0 0",
    "LOAD 1 red 150000",
    "LOAD 2 #1 150000",
    "RUN 600",
  ])
  theirs = all_lines(edit state, "BALLS").filter(ball => field(ball, "spindle") == 2)
  expect send(edit state, "PACKED 1") == "OK lines=100\n{theirs[..100].join("\n")}"
  expect send(edit state, "PACKED 1 {field(theirs[99], "ball")}")
    == "OK lines=50\n{theirs[100..].join("\n")}"
  for after in [300, 1 << 56] { expect send(edit state, "PACKED 1 {after}") == "OK lines=0" }
}

test "a seed gives the same yarn for stock and for an order" {
  var state = state_after([
    "ORDER ann red 9 20000 1 1000",
    "MAKE 1 red 50000 40 7",
    "MAKE 2 #1 50000 40 7",
    "RUN 3600",
  ])
  for address in [1, 2] {
    expect send(edit state, "POLL {address}")
      == "OK status=empty lot=red bobbins=0 left=0 ball_length=8074 ball_joins=1"
        + " taken=50000 wound=48074 waste=1926"
  }
}
