import ./client {
  all_lines, field, load_longest, order_line, pack, packed_balls, send, send_all, state_after,
}

test "polling follows a spindle through a cut" {
  var state = state_after(["LOAD 2 red 30000 1200:400x5"])
  expect send(edit state, "POLL 1")
    == "OK status=empty lot=* bobbins=0 left=0 ball_length=0 ball_joins=0 taken=0 wound=0 waste=0"
  expect send(edit state, "RUN 8") == "OK clock=8 balls=0"
  expect send(edit state, "POLL 2")
    == "OK status=waiting lot=red bobbins=1 left=28795 ball_length=1200 ball_joins=0 taken=1205 wound=1200 waste=5"
  expect send(edit state, "FRAME")
    == "OK clock=8 spindles=3 ball_length=20000 max_joins=1 scrap_below=1000 carriage=splicing at=2 calls=2 waited=5"
  expect send(edit state, "RUN 5") == "OK clock=13 balls=0"
  expect send(edit state, "POLL 2")
    == "OK status=winding lot=red bobbins=1 left=28295 ball_length=1700 ball_joins=1 taken=1705 wound=1700 waste=5"
  expect send(edit state, "RUN 100") == "OK clock=113 balls=1"
  expect send(edit state, "POLL 2")
    == "OK status=empty lot=red bobbins=0 left=0 ball_length=9995 ball_joins=0 taken=30000 wound=29995 waste=5"
}

test "an address past the end of the row is refused" {
  var state = State(3)
  expect send(edit state, "POLL 4") == "ERR missing"
  expect send(edit state, "LOAD 4 red 100") == "ERR missing"
  expect send(edit state, "LOAD 3 red 100") == "OK bobbin=1"
}

test "the report and the listings show where the yarn went" {
  var state = state_after([
    "LOAD 1 red 45000 500:400x2 9000:150x8 12000:50x30 30000:250x6 35000:250x6",
    "LOAD 1 blue 3000",
    "RUN 600",
  ])
  expect send(edit state, "DOFF 1") == "OK ball=4"
  expect send(edit state, "DOFF 1") == "OK ball=*"
  expect send(edit state, "REPORT")
    == "OK taken=48000 wound=47456 waste=544 first=1 second=1 short=2 joins=3 in_balls=47456"
      + " on_spindles=0 cut_out=44 scrap=500 flaws_cut=4 flaws_passed=1"
  expect send(edit state, "BALLS") == """
    OK lines=4
    ball=1 spindle=1 lot=red length=20000 joins=1 grade=first
    ball=2 spindle=1 lot=red length=20000 joins=2 grade=second
    ball=3 spindle=1 lot=red length=4456 joins=0 grade=short
    ball=4 spindle=1 lot=blue length=3000 joins=0 grade=short
    """
  expect send(edit state, "PIECES 1") == """
    OK lines=2
    piece=1 bobbin=1 start=502 length=11498
    piece=2 bobbin=1 start=12030 length=8502
    """
  expect send(edit state, "PIECES 1 1") == "OK lines=1\npiece=2 bobbin=1 start=12030 length=8502"
  for line in ["PIECES 0", "PIECES 5", "DOFF 4"] { expect send(edit state, line) == "ERR missing" }
}

test "balls are listed a hundred at a time" {
  var state =
    state_after(["LOAD 1 red 1000000", "LOAD 1 red 1000000", "LOAD 1 red 20000", "RUN 5000"])
  expect send(edit state, "BALLS").lines().size == 101
  expect send(edit state, "BALLS 100").starts_with("OK lines=1\nball=101 ")
  expect send(edit state, "BALLS 101") == "OK lines=0"
  expect send(edit state, "BALLS 999") == "OK lines=0"
}

test "listings of many pages add up to the report" {
  var state = state_after([
    "SHIFT 1000 1 0",
    "MAKE 1 red 150500 1000 1",
    "LOAD 2 blue 900{List.filled_by(250, n => " {2 * n + 1}:400x1").join("")}",
    "MAKE 3 red 80500 100 2",
    "RUN 86400",
    "DOFF 2",
  ])
  (report, listed) = (send(edit state, "REPORT"), all_lines(edit state, "BALLS"))
  expect listed.size > 200
    and listed.map(ball => field(ball, "ball")) == List.filled_by(listed.size, n => n + 1)
  expect listed.sum(ball => field(ball, "length")) == field(report, "in_balls")
  expect listed.sum(ball => field(ball, "joins")) == field(report, "joins")
  for grade in ["first", "second", "short"] {
    expect listed.count(ball => ball.ends_with(grade)) == field(report, grade) > 0
  }

  pieces = all_lines(edit state, "PIECES {listed.size}")
  expect pieces.map(piece => field(piece, "start")) == List.filled_by(251, n => 2 * n)
  expect pieces.sum(piece => field(piece, "length")) == 650
}

test "WHATIF shows what other limits would have made of the same yarn" {
  var state = state_after([
    "LOAD 1 red 40100 500:400x2 9000:150x8 12000:50x30 30000:250x6 35000:250x6",
    "RUN 600",
    "DOFF 1",
  ])
  report = send(edit state, "REPORT")
  expect report.starts_with("OK taken=40100 wound=39556 waste=544 first=1 second=0 short=1 ")
  expect send(edit state, "WHATIF 300x1 200x4 140x40 60x10") == report
  expect send(edit state, "WHATIF none")
    .starts_with("OK taken=40100 wound=40000 waste=100 first=2 second=0 short=0 ")
  expect send(edit state, "WHATIF 150x1 60x1")
    .starts_with("OK taken=40100 wound=39548 waste=552 first=0 second=1 short=1 ")
  expect send(edit state, "REPORT") == report
}

test "WHATIF stops where the spindle has got to, even inside a flaw" {
  var state =
    state_after(["LIMITS none", "LOAD 1 red 9000 1400:150x300", "LOAD 1 blue 9000", "RUN 7"])
  expect send(edit state, "WHATIF 150x300")
    .starts_with("OK taken=1500 wound=1400 waste=100 first=0 second=0 short=0 ")
}

test "a flaw is judged by the limits in force at its start, and WHATIF ignores the changes" {
  var state = state_after([
    "SHIFT 1000 1 0",
    "LIMITS none",
    "LOAD 1 red 3000 400:200x200 900:200x200 2000:200x200",
    "RUN 5",  // This stops inside the first flaw,
    "LIMITS 200x1",
    "RUN 1",  // and this inside the second.
    "LIMITS none",
    "RUN 60",
  ])
  expect send(edit state, "PIECES 1")
    == "OK lines=2\npiece=1 bobbin=1 start=0 length=900\npiece=2 bobbin=1 start=1100 length=100"
  expect send(edit state, "REPORT").ends_with(" cut_out=200 scrap=0 flaws_cut=1 flaws_passed=2")
  expect send(edit state, "WHATIF 200x1")
    .ends_with(" cut_out=600 scrap=0 flaws_cut=3 flaws_passed=0")
}

test "a DOFF that found nothing still takes off the ball that other limits would have left" {
  var state = state_after(["LOAD 1 red 1500 700:400x1", "RUN 60", "DOFF 1"])
  expect send(edit state, "REPORT")
    .starts_with("OK taken=1500 wound=0 waste=1500 first=0 second=0 short=0 ")
  expect send(edit state, "WHATIF none")
    .starts_with("OK taken=1500 wound=1500 waste=0 first=0 second=0 short=1 ")
}

// ## Orders

test "a bobbin for an order has the order's lot, and is wound by the order's settings" {
  var state = state_after(["ORDER ann red 9 1000 0 200", "LOAD 1 #1 1500 100:400x5 600:400x5"])
  expect send(edit state, "MAKE 2 #1 1000 0 1") == "OK bobbin=2"
  expect send(edit state, "RUN 60") == "OK clock=60 balls=2"
  expect send(edit state, "BALLS") == """
    OK lines=2
    ball=1 spindle=2 lot=red length=1000 joins=0 grade=first
    ball=2 spindle=1 lot=red length=1000 joins=1 grade=second
    """
  expect order_line(edit state, 1).ends_with(" taken=2500 waste=110 returned=0")
  expect send(edit state, "WHATIF 400x5") == send(edit state, "REPORT")
  for line in ["LOAD 1 #0 100", "LOAD 1 #2 100", "MAKE 1 #2 100 0 1", "LOAD 4 #1 100"] {
    expect send(edit state, line) == "ERR missing"
  }
}

test "one lot is wound for stock and two orders, and each has its own balls" {
  var state = state_after([
    "ORDER ann red 5 1000 1 0",
    "ORDER bob red 5 2000 1 0",
    "LOAD 1 red 1500",
    "LOAD 1 #1 1300",
    "LOAD 1 #2 2500",
    "RUN 60",
  ])
  expect send(edit state, "BALLS") == """
    OK lines=4
    ball=1 spindle=1 lot=red length=1500 joins=0 grade=short
    ball=2 spindle=1 lot=red length=1000 joins=0 grade=first
    ball=3 spindle=1 lot=red length=300 joins=0 grade=short
    ball=4 spindle=1 lot=red length=2000 joins=0 grade=first
    """
  expect order_line(edit state, 1)
    .ends_with(" status=open packed=1 spare=0 second=0 short=1 taken=1300 waste=0 returned=0")
  expect order_line(edit state, 2)
    .ends_with(" status=open packed=1 spare=0 second=0 short=0 taken=2500 waste=0 returned=0")
  expect send(edit state, "PACKED 2")
    == "OK lines=1\nball=4 spindle=1 lot=red length=2000 joins=0 grade=first"
  expect send(edit state, "DOFF 1") == "OK ball=5"
  expect order_line(edit state, 2).contains(" short=1 ")
  expect send(edit state, "SHIFT 20000 1 1000 forget") == "OK"
  expect send(edit state, "ORDERS") == "OK lines=0"
  expect send(edit state, "PACKED 1") == "ERR missing"
}

test "a flawless bobbin that's shorter than scrap_below can all go to waste" {
  var state = state_after(["ORDER ann red 1 20000 0 20000", "LOAD 1 #1 19000", "RUN 600"])
  expect order_line(edit state, 1).ends_with(" short=0 taken=19000 waste=19000 returned=0")
}

test "a first that comes after the order is filled is spare, and no more yarn can be loaded" {
  var state =
    state_after(["ORDER ann red 1 4000 0 0", "LOAD 2 #1 4000", "LOAD 1 #1 4000", "RUN 60"])
  expect order_line(edit state, 1).contains(" status=filled packed=1 spare=1 ")
  expect send(edit state, "PACKED 1")
    == "OK lines=1\nball=1 spindle=2 lot=red length=4000 joins=0 grade=first"
  expect send(edit state, "LOAD 1 #1 100") == "ERR filled"
  expect send(edit state, "MAKE 1 #1 100 0 1") == "ERR filled"
}

test "packed balls are listed a hundred at a time, after a ball's number" {
  var state = state_after([
    "SHIFT 1000 0 0",
    "ORDER ann red 150 1000 0 0",
    "LOAD 1 red 150000",
    "LOAD 2 #1 150000",
    "RUN 600",
  ])
  theirs = all_lines(edit state, "BALLS").filter(ball => field(ball, "spindle") == 2)
  expect send(edit state, "PACKED 1") == "OK lines=100\n{theirs[..100].join("\n")}"
  expect send(edit state, "PACKED 1 {field(theirs[99], "ball")}")
    == "OK lines=50\n{theirs[100..].join("\n")}"
  for after in [300, 1 << 56] { expect send(edit state, "PACKED 1 {after}") == "OK lines=0" }
}

// ## Filled orders

test "winding stops at the order's count, and the rest of its yarn is returned" {
  var state = state_after(["ORDER ann red 2 1200 0 0", "LOAD 1 #1 5000", "LOAD 1 #1 3000", "RUN 9"])
  expect send(edit state, "ORDERS")
    == "OK lines=1\norder=1 shop=ann lot=red count=2 status=filled"
      + " packed=2 spare=0 second=0 short=0 taken=2400 waste=0 returned=5600"
  expect send(edit state, "POLL 1")
    == "OK status=empty lot=* bobbins=0 left=0 ball_length=0 ball_joins=0 taken=2400 wound=2400 waste=0"
  expect send(edit state, "PACKED 1 1")
    == "OK lines=1\nball=2 spindle=1 lot=red length=1200 joins=0 grade=first"
  expect send(edit state, "LOAD 1 #1 100") == "ERR filled"
  expect send(edit state, "MAKE 1 #2 100 0 1") == "ERR missing"
  expect send(edit state, "PACKED 2") == "ERR missing"
  expect send(edit state, "SHIFT 1000 0 0") == "OK"
}

test "a second isn't packed" {
  var state =
    state_after(["ORDER ann red 1 1000 0 200", "LOAD 1 #1 5000 100:400x5 600:400x5", "RUN 60"])
  expect send(edit state, "BALLS").lines()[1].ends_with(" joins=1 grade=second")
  expect send(edit state, "PACKED 1")
    == "OK lines=1\nball=2 spindle=1 lot=red length=1000 joins=0 grade=first"
  expect order_line(edit state, 1).ends_with(
    " status=filled packed=1 spare=0 second=1 short=0 taken=2110 waste=110 returned=2890"
  )
}

test "a ball that was begun is finished" {
  var state =
    state_after(["ORDER ann red 1 4000 0 0", "LOAD 1 #1 9000", "LOAD 2 #1 9000", "RUN 12"])
  expect order_line(edit state, 1)
    .ends_with(" status=filled packed=1 spare=0 second=0 short=0 taken=5500 waste=0 returned=5000")
  _ = send(edit state, "RUN 5")
  expect order_line(edit state, 1)
    .ends_with(" packed=1 spare=1 second=0 short=0 taken=8000 waste=0 returned=10000")
}

test "no new ball is begun, even in the same second" {
  var state =
    state_after(["ORDER ann red 1 3000 0 0", "LOAD 1 #1 9000", "LOAD 2 #1 9000", "RUN 10"])
  expect order_line(edit state, 1)
    .ends_with(" status=filled packed=1 spare=0 second=0 short=0 taken=3000 waste=0 returned=15000")
}

test "a cut that was begun is finished" {
  var state = state_after([
    "ORDER ann red 1 4000 0 1000",
    "LOAD 1 #1 9000",
    "LOAD 2 #1 9000 600:50x2000",
    "RUN 12",
  ])
  expect order_line(edit state, 1).contains(" status=filled ")
  poll = send(edit state, "POLL 2")
  expect poll.starts_with("OK status=winding ") and poll.ends_with(" taken=1500 wound=0 waste=1500")
  _ = send(edit state, "RUN 3")
  expect send(edit state, "POLL 2").starts_with("OK status=empty ")
  expect send(edit state, "FRAME").contains(" calls=* ")
  expect order_line(edit state, 1).ends_with(" taken=6600 waste=2600 returned=11400")
}

test "an emptied spindle leaves the carriage's line, and one with more yarn stays in it or calls" {
  var state = state_after([
    "ORDER ann red 1 1000 0 0",
    "LOAD 1 #1 4000",
    "LOAD 2 #1 4000",
    "LOAD 3 #1 4000",
    "LOAD 1 blue 2000",
    "LOAD 3 blue 2000",
    "RUN 5",
  ])
  expect send(edit state, "FRAME").ends_with(" carriage=splicing at=2 calls=2,3 waited=14")
  _ = send(edit state, "RUN 1")
  expect send(edit state, "FRAME").ends_with(" carriage=traveling at=2 calls=3,1 waited=16")
  expect send(edit state, "POLL 2").starts_with("OK status=empty ")
  expect order_line(edit state, 1).ends_with(" returned=11000")
  expect send(edit state, "RUN 4").starts_with("OK clock=10 ")
  expect send(edit state, "POLL 3").starts_with("OK status=waiting lot=blue ")
  _ = send(edit state, "RUN 1")
  expect send(edit state, "POLL 3").starts_with("OK status=winding ")
}

test "a spindle that gives up a bobbin lines up by address with that second's other callers" {
  var state = state_after([
    "ORDER ann red 1 3000 0 0",
    "LOAD 1 #1 9000",
    "LOAD 1 blue 2000",
    "LOAD 2 blue 9000 100:400x5",
    "RUN 10",
  ])
  expect send(edit state, "FRAME").contains(" calls=1,2 ")
}

test "a spindle that gives up a bobbin just as it's spliced has to call again" {
  var state = state_after([
    "ORDER ann red 1 2500 0 0",
    "LOAD 1 #1 9000",
    "LOAD 2 #1 9000",
    "LOAD 2 blue 2000",
    "LOAD 3 blue 2000",
    "RUN 9",
  ])
  expect send(edit state, "FRAME").contains(" at=2 calls=3,2 ")
}

test "WHATIF takes the yarn that an order took, and doesn't fill or stop it" {
  var state = state_after(["ORDER ann red 2 1000 1 300", "LOAD 1 #1 6000 400:150x10", "RUN 60"])
  report = send(edit state, "REPORT")
  expect field(report, "taken") == 2_000 and field(report, "first") == 2
  expect send(edit state, "WHATIF 300x1 200x4 140x40 60x10") == report
  expect send(edit state, "WHATIF 150x10")
    == "OK taken=2000 wound=1990 waste=10 first=1 second=0 short=0 joins=1 in_balls=1000"
      + " on_spindles=990 cut_out=10 scrap=0 flaws_cut=1 flaws_passed=0"
  line = order_line(edit state, 1)
  expect line.contains(" status=filled ") and line.ends_with(" returned=4000")
}

test "in WHATIF, a bobbin given up at its start takes a ball off, and a queued one doesn't" {
  // Spindle 2 comes to the end of its first bobbin before the order is filled, or after.
  for (length, shorts) in [(500, 1), (5_000, 0)] {
    var state = state_after([
      "SHIFT 20000 1 0",
      "ORDER ann red 1 4000 0 0",
      "LOAD 1 #1 4000",
      "LOAD 2 red {length}",
      "LOAD 2 #1 9000",
      "LOAD 2 red 500",
      "RUN 60",
    ])
    report = send(edit state, "REPORT")
    expect field(report, "short") == shorts and field(report, "taken") == 4_500 + length
    expect send(edit state, "WHATIF none") == report
  }
}

// ## The shelf

test "a spare ball is packed for another order, and its yarn stays with the first" {
  var state = state_after([
    "ORDER ann red 1 4000 0 0",
    "LOAD 1 #1 9000",
    "LOAD 2 #1 9000",
    "RUN 17",
    "ORDER bob red 3 4000 0 0",
  ])
  expect field(order_line(edit state, 1), "spare") == 1
  expect field(order_line(edit state, 2), "packed") == 0
  expect pack(edit state, 2) == "OK added=1 packed=1"
  expect order_line(edit state, 1)
    .ends_with(" status=filled packed=1 spare=0 second=0 short=0 taken=8000 waste=0 returned=10000")
  expect order_line(edit state, 2)
    .ends_with(" status=open packed=1 spare=0 second=0 short=0 taken=0 waste=0 returned=0")
  expect send(edit state, "PACKED 2")
    == "OK lines=1\nball=2 spindle=2 lot=red length=4000 joins=0 grade=first"
  expect packed_balls(edit state, 1) == [1]
}

test "stock is packed lowest number first, until the order is filled" {
  var state = state_after([
    "SHIFT 1000 0 0",
    "LOAD 1 blue 1000",
    "LOAD 1 red 3500",
    "RUN 60",
    "DOFF 1",
    "ORDER ann red 2 1000 0 0",
  ])
  expect pack(edit state, 1) == "OK added=2 packed=2"
  expect packed_balls(edit state, 1) == [2, 3]
  expect send(edit state, "REPORT").contains(" first=4 second=0 short=1 ")
  expect send(edit state, "LOAD 1 #1 100") == "ERR filled"
  expect pack(edit state, 1) == "ERR filled"
  for order in [0, 2, 1 << 56] { expect pack(edit state, order) == "ERR missing" }
}

test "a ball of another length or lot isn't packed" {
  var state = state_after([
    "SHIFT 1000 0 0",
    "LOAD 1 red 2000",
    "RUN 60",
    "ORDER ann red 2 2000 0 0",
    "ORDER bob Red 2 1000 0 0",
  ])
  for order in [1, 2] { expect pack(edit state, order) == "OK added=0 packed=0" }
}

test "only the rest of an order that was topped up is wound" {
  var state = state_after([
    "SHIFT 1000 0 0",
    "LOAD 1 red 1000",
    "ORDER ann red 3 1000 0 0",
    "LOAD 1 #1 5000",
    "RUN 12",
  ])
  expect pack(edit state, 1) == "OK added=1 packed=2"
  _ = send(edit state, "RUN 60")
  expect packed_balls(edit state, 1) == [1, 2, 3]
  expect order_line(edit state, 1)
    .ends_with(" status=filled packed=3 spare=0 second=0 short=0 taken=2000 waste=0 returned=3000")
}

test "PACK can add a ball below those that were listed, and listing from the start finds it" {
  var state = state_after([
    "SHIFT 1000 0 0",
    "LOAD 1 red 1000",
    "ORDER ann red 2 1000 0 0",
    "LOAD 1 #1 1000",
    "RUN 60",
  ])
  expect packed_balls(edit state, 1) == [2]
  expect pack(edit state, 1) == "OK added=1 packed=2"
  expect send(edit state, "PACKED 1 2") == "OK lines=0"
  expect packed_balls(edit state, 1) == [1, 2] and field(order_line(edit state, 1), "packed") == 2
}

test "a ball with more joins than the order allows stays on the shelf, and none is packed twice" {
  var state = state_after([
    "SHIFT 1000 1 0",
    "LOAD 1 red 2005 500:400x5",
    "RUN 60",
    "ORDER ann red 2 1000 0 0",
    "ORDER bob red 2 1000 1 1000",
  ])
  expect pack(edit state, 1) == "OK added=1 packed=1"
  expect pack(edit state, 2) == "OK added=1 packed=1"
  for order in [1, 2] { expect pack(edit state, order) == "OK added=0 packed=1" }
  expect packed_balls(edit state, 1) == [2] and packed_balls(edit state, 2) == [1]
}

test "a second or a short ball isn't packed, even if its length and joins would suit the order" {
  var state = state_after([
    "SHIFT 2000 0 0",
    "LOAD 1 red 3005 500:400x5",
    "RUN 60",
    "DOFF 1",
    "ORDER ann red 1 2000 5 0",
    "ORDER bob red 1 1000 5 0",
  ])
  expect send(edit state, "REPORT").contains(" first=0 second=1 short=1 joins=1 in_balls=3000 ")
  for order in [1, 2] { expect pack(edit state, order) == "OK added=0 packed=0" }
}

test "PACK doesn't judge a ball's flaws again by newer limits" {
  var state = state_after([
    "SHIFT 1000 0 0",
    "LIMITS none",
    "LOAD 1 red 1000 500:900x50",
    "RUN 60",
    "LIMITS 300x1",
    "ORDER ann red 1 1000 0 0",
  ])
  expect pack(edit state, 1) == "OK added=1 packed=1"
}

test "stock stays on the shelf until a PACK, and is forgotten with its shift" {
  var state =
    state_after(["SHIFT 1000 0 0", "ORDER ann red 2 1000 0 0", "LOAD 1 red 1000", "RUN 60"])
  expect packed_balls(edit state, 1) == []
  expect send(edit state, "SHIFT 1000 0 0 forget") == "OK"
  expect send(edit state, "ORDER ann red 2 1000 0 0") == "OK order=1"
  expect pack(edit state, 1) == "OK added=0 packed=0"
}

// Two balls are on the shelf, and would fill the order.
const shelf_for_ann: [Str] = [
  "SHIFT 1000 0 0",
  "LOAD 1 red 2000",
  "RUN 60",
  "ORDER ann red 2 1000 0 0",
]

test "an order that PACK fills gives up its bobbins at once, but a ball that was begun is finished" {
  var state = state_after(
    shelf_for_ann + [
      "LOAD 1 #1 4000",
      "LOAD 2 #1 4000",
      "LOAD 3 #1 4000",
      "LOAD 3 blue 2000",
      "RUN 5",
    ]
  )
  expect pack(edit state, 1) == "OK added=2 packed=2"
  poll = send(edit state, "POLL 1")
  expect poll.starts_with("OK status=winding ") and field(poll, "ball_length") == 500
  expect send(edit state, "POLL 2").starts_with("OK status=empty ")
  expect send(edit state, "POLL 3").starts_with("OK status=waiting lot=blue ")
  line = send(edit state, "FRAME")
  expect field(line, "clock") == 65 and line.ends_with(" carriage=traveling at=2 calls=3 waited=18")
  expect order_line(edit state, 1)
    .ends_with(" status=filled packed=2 spare=0 second=0 short=0 taken=500 waste=0 returned=8000")
  _ = send(edit state, "RUN 1")
  expect order_line(edit state, 1)
    .ends_with(" packed=2 spare=1 second=0 short=0 taken=1000 waste=0 returned=11000")
}

test "a cut that was begun before a PACK is finished" {
  var state = state_after(shelf_for_ann + ["LOAD 1 #1 4000 0:400x700", "RUN 5"])
  expect pack(edit state, 1) == "OK added=2 packed=2"
  expect order_line(edit state, 1).ends_with(" taken=500 waste=500 returned=0")
  _ = send(edit state, "RUN 1")
  expect order_line(edit state, 1).ends_with(" taken=700 waste=700 returned=3300")
}

test "a spindle that calls because of a PACK goes behind those that have just been loaded" {
  var state = state_after(
    shelf_for_ann + [
      "LOAD 1 #1 4000",
      "LOAD 1 blue 2000",
      "RUN 4",
      "LOAD 3 blue 2000",
      "LOAD 2 blue 2000",
    ]
  )
  expect send(edit state, "FRAME").contains(" calls=3,2 ")
  expect pack(edit state, 1) == "OK added=2 packed=2"
  expect send(edit state, "FRAME").contains(" calls=3,2,1 ")
}

test "spindles that call because of a PACK line up by address" {
  var state = state_after([
    "SHIFT 2500 0 0",
    "LOAD 2 red 5000",
    "RUN 60",
    "ORDER ann red 3 2500 0 0",
    "LOAD 2 #1 9000",
    "LOAD 1 #1 9000",
    "LOAD 2 blue 2000",
    "LOAD 1 blue 2000",
    "RUN 9",  // Spindle 2 finishes a ball just as spindle 1 is spliced.
  ])
  expect send(edit state, "FRAME").contains(" calls=* ")
  expect pack(edit state, 1) == "OK added=2 packed=3"
  expect send(edit state, "FRAME").contains(" calls=1,2 ")
}

test "a splice goes on through a PACK if its spindle has another bobbin" {
  var state = state_after(shelf_for_ann + ["LOAD 1 #1 4000", "LOAD 1 blue 2000", "RUN 3"])
  expect pack(edit state, 1) == "OK added=2 packed=2"
  _ = send(edit state, "RUN 1")
  expect send(edit state, "POLL 1").starts_with("OK status=winding lot=blue ")
}
