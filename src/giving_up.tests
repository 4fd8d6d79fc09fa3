// How spindles stop for a filled order, and give up its bobbins.
import ./client { field, order_line, pack, send, state_after }

// ## An order that winding fills

test "winding stops at the order's count, and the rest of its yarn is returned" {
  var state = state_after(["ORDER ann red 2 1200 0 0", "LOAD 1 #1 5000", "LOAD 1 #1 3000", "RUN 9"])
  expect send(edit state, "ORDERS")
    == "OK lines=1\norder=1 shop=ann lot=red count=2 status=filled"
      + " packed=2 spare=0 second=0 short=0 taken=2400 waste=0 returned=5600"
  expect send(edit state, "POLL 1")
    == "OK status=empty lot=* bobbins=0 left=0 ball_length=0 ball_joins=0 taken=2400 wound=2400 waste=0"
  expect send(edit state, "PACKED 1 1")
    == "OK lines=1\nball=2 spindle=1 lot=red length=1200 joins=0 grade=first"
  expect send(edit state, "LOAD 1 #1 100") == "ERR filled"
  expect send(edit state, "MAKE 1 #2 100 0 1") == "ERR missing"
  expect send(edit state, "PACKED 2") == "ERR missing"
  expect send(edit state, "SHIFT 1000 0 0") == "OK"
}

test "a second isn't packed" {
  var state =
    state_after(["ORDER ann red 1 1000 0 200", "LOAD 1 #1 5000 100:400x5 600:400x5", "RUN 60"])
  expect send(edit state, "BALLS").lines()[1].ends_with(" joins=1 grade=second")
  expect send(edit state, "PACKED 1")
    == "OK lines=1\nball=2 spindle=1 lot=red length=1000 joins=0 grade=first"
  expect order_line(edit state, 1).ends_with(
    " status=filled packed=1 spare=0 second=1 short=0 taken=2110 waste=110 returned=2890"
  )
}

test "a ball that was begun is finished" {
  var state =
    state_after(["ORDER ann red 1 4000 0 0", "LOAD 1 #1 9000", "LOAD 2 #1 9000", "RUN 12"])
  expect order_line(edit state, 1)
    .ends_with(" status=filled packed=1 spare=0 second=0 short=0 taken=5500 waste=0 returned=5000")
  _ = send(edit state, "RUN 5")
  expect order_line(edit state, 1)
    .ends_with(" packed=1 spare=1 second=0 short=0 taken=8000 waste=0 returned=10000")
}

test "a spindle that runs out keeps its ball, even for a filled order" {
  var state =
    state_after(["ORDER ann red 1 4000 0 0", "LOAD 1 #1 4000", "LOAD 2 #1 2000", "RUN 60"])
  expect order_line(edit state, 1)
    .ends_with(" status=filled packed=1 spare=0 second=0 short=0 taken=6000 waste=0 returned=0")
  poll = send(edit state, "POLL 2")
  expect poll.starts_with("OK status=empty ") and field(poll, "ball_length") == 2_000
  expect send(edit state, "SHIFT 1000 0 0") == "ERR unfinished"
  expect send(edit state, "LOAD 2 red 1000") == "OK bobbin=3"
  expect field(order_line(edit state, 1), "short") == 1
  expect send(edit state, "BALLS 1")
    == "OK lines=1\nball=2 spindle=2 lot=red length=2000 joins=0 grade=short"
}

test "no new ball is begun, even in the same second" {
  var state =
    state_after(["ORDER ann red 1 3000 0 0", "LOAD 1 #1 9000", "LOAD 2 #1 9000", "RUN 10"])
  expect order_line(edit state, 1)
    .ends_with(" status=filled packed=1 spare=0 second=0 short=0 taken=3000 waste=0 returned=15000")
}

test "a cut that was begun is finished" {
  var state = state_after([
    "ORDER ann red 1 4000 0 1000",
    "LOAD 1 #1 9000",
    "LOAD 2 #1 9000 600:50x2000",
    "RUN 12",
  ])
  expect order_line(edit state, 1).contains(" status=filled ")
  poll = send(edit state, "POLL 2")
  expect poll.starts_with("OK status=winding ") and poll.ends_with(" taken=1500 wound=0 waste=1500")
  _ = send(edit state, "RUN 3")
  expect send(edit state, "POLL 2").starts_with("OK status=empty ")
  expect send(edit state, "FRAME").contains(" calls=* ")
  expect order_line(edit state, 1).ends_with(" taken=6600 waste=2600 returned=11400")
}

test "an emptied spindle leaves the carriage's line, and one with more yarn stays in it or calls" {
  var state = state_after([
    "ORDER ann red 1 1000 0 0",
    "LOAD 1 #1 4000",
    "LOAD 2 #1 4000",
    "LOAD 3 #1 4000",
    "LOAD 1 blue 2000",
    "LOAD 3 blue 2000",
    "RUN 5",
  ])
  expect send(edit state, "FRAME").ends_with(" carriage=splicing at=2 calls=2,3 waited=14")
  _ = send(edit state, "RUN 1")
  expect send(edit state, "FRAME").ends_with(" carriage=traveling at=2 calls=3,1 waited=16")
  expect send(edit state, "POLL 2").starts_with("OK status=empty ")
  expect order_line(edit state, 1).ends_with(" returned=11000")
  expect send(edit state, "RUN 4").starts_with("OK clock=10 ")
  expect send(edit state, "POLL 3").starts_with("OK status=waiting lot=blue ")
  _ = send(edit state, "RUN 1")
  expect send(edit state, "POLL 3").starts_with("OK status=winding ")
}

test "a spindle that gives up a bobbin lines up by address with that second's other callers" {
  var state = state_after([
    "ORDER ann red 1 3000 0 0",
    "LOAD 1 #1 9000",
    "LOAD 1 blue 2000",
    "LOAD 2 blue 9000 100:400x5",
    "RUN 10",
  ])
  expect send(edit state, "FRAME").contains(" calls=1,2 ")
}

test "a spindle that gives up a bobbin just as it's spliced has to call again" {
  var state = state_after([
    "ORDER ann red 1 2500 0 0",
    "LOAD 1 #1 9000",
    "LOAD 2 #1 9000",
    "LOAD 2 blue 2000",
    "LOAD 3 blue 2000",
    "RUN 9",
  ])
  expect send(edit state, "FRAME").contains(" at=2 calls=3,2 ")
}

test "WHATIF takes the yarn that an order took, and doesn't fill or stop it" {
  var state = state_after(["ORDER ann red 2 1000 1 300", "LOAD 1 #1 6000 400:150x10", "RUN 60"])
  report = send(edit state, "REPORT")
  expect field(report, "taken") == 2_000 and field(report, "first") == 2
  expect send(edit state, "WHATIF 300x1 200x4 140x40 60x10") == report
  expect send(edit state, "WHATIF 150x10")
    == "OK taken=2000 wound=1990 waste=10 first=1 second=0 short=0 joins=1 in_balls=1000"
      + " on_spindles=990 cut_out=10 scrap=0 flaws_cut=1 flaws_passed=0"
  line = order_line(edit state, 1)
  expect line.contains(" status=filled ") and line.ends_with(" returned=4000")
}

test "in WHATIF, a bobbin given up at its start takes a ball off, and a queued one doesn't" {
  // Spindle 2 comes to the end of its first bobbin before the order is filled, or after.
  for (length, shorts) in [(500, 1), (5_000, 0)] {
    var state = state_after([
      "SHIFT 20000 1 0",
      "ORDER ann red 1 4000 0 0",
      "LOAD 1 #1 4000",
      "LOAD 2 red {length}",
      "LOAD 2 #1 9000",
      "LOAD 2 red 500",
      "RUN 60",
    ])
    report = send(edit state, "REPORT")
    expect field(report, "short") == shorts and field(report, "taken") == 4_500 + length
    expect send(edit state, "WHATIF none") == report
  }
}

// ## An order that PACK fills

// Two balls are on the shelf, and would fill the order.
const shelf_for_ann: [Str] = [
  "SHIFT 1000 0 0",
  "LOAD 1 red 2000",
  "RUN 60",
  "ORDER ann red 2 1000 0 0",
]

test "an order that PACK fills gives up its bobbins at once, but a ball that was begun is finished" {
  var state = state_after(
    shelf_for_ann + [
      "LOAD 1 #1 4000",
      "LOAD 2 #1 4000",
      "LOAD 3 #1 4000",
      "LOAD 3 blue 2000",
      "RUN 5",
    ]
  )
  expect pack(edit state, 1) == "OK added=2 packed=2"
  poll = send(edit state, "POLL 1")
  expect poll.starts_with("OK status=winding ") and field(poll, "ball_length") == 500
  expect send(edit state, "POLL 2").starts_with("OK status=empty ")
  expect send(edit state, "POLL 3").starts_with("OK status=waiting lot=blue ")
  line = send(edit state, "FRAME")
  expect field(line, "clock") == 65 and line.ends_with(" carriage=traveling at=2 calls=3 waited=18")
  expect order_line(edit state, 1)
    .ends_with(" status=filled packed=2 spare=0 second=0 short=0 taken=500 waste=0 returned=8000")
  _ = send(edit state, "RUN 1")
  expect order_line(edit state, 1)
    .ends_with(" packed=2 spare=1 second=0 short=0 taken=1000 waste=0 returned=11000")
}

test "a cut that was begun before a PACK is finished" {
  var state = state_after(shelf_for_ann + ["LOAD 1 #1 4000 0:400x700", "RUN 5"])
  expect pack(edit state, 1) == "OK added=2 packed=2"
  expect order_line(edit state, 1).ends_with(" taken=500 waste=500 returned=0")
  _ = send(edit state, "RUN 1")
  expect order_line(edit state, 1).ends_with(" taken=700 waste=700 returned=3300")
}

test "a spindle that calls because of a PACK goes behind those that have just been loaded" {
  var state = state_after(
    shelf_for_ann + [
      "LOAD 1 #1 4000",
      "LOAD 1 blue 2000",
      "RUN 4",
      "LOAD 3 blue 2000",
      "LOAD 2 blue 2000",
    ]
  )
  expect send(edit state, "FRAME").contains(" calls=3,2 ")
  expect pack(edit state, 1) == "OK added=2 packed=2"
  expect send(edit state, "FRAME").contains(" calls=3,2,1 ")
}

test "spindles that call because of a PACK line up by address" {
  var state = state_after([
    "SHIFT 2500 0 0",
    "LOAD 2 red 5000",
    "RUN 60",
    "ORDER ann red 3 2500 0 0",
    "LOAD 2 #1 9000",
    "LOAD 1 #1 9000",
    "LOAD 2 blue 2000",
    "LOAD 1 blue 2000",
    "RUN 9",  // Spindle 2 finishes a ball just as spindle 1 is spliced.
  ])
  expect send(edit state, "FRAME").contains(" calls=* ")
  expect pack(edit state, 1) == "OK added=2 packed=3"
  expect send(edit state, "FRAME").contains(" calls=1,2 ")
}

test "a splice goes on through a PACK if its spindle has another bobbin" {
  var state = state_after(shelf_for_ann + ["LOAD 1 #1 4000", "LOAD 1 blue 2000", "RUN 3"])
  expect pack(edit state, 1) == "OK added=2 packed=2"
  _ = send(edit state, "RUN 1")
  expect send(edit state, "POLL 1").starts_with("OK status=winding lot=blue ")
}
