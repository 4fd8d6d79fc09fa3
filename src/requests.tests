// The replies for stock. Orders, giving up, the shelf, SHIFT and room have tests of their own.
import ./client { all_lines, field, send, state_after }

// ## Polls, reports and listings

test "polling follows a spindle through a cut" {
  var state = state_after(["LOAD 2 red 30000 1200:400x5"])
  expect send(edit state, "POLL 1")
    == "OK status=empty lot=* bobbins=0 left=0 ball_length=0 ball_joins=0 taken=0 wound=0 waste=0"
  expect send(edit state, "RUN 8") == "OK clock=8 balls=0"
  expect send(edit state, "POLL 2")
    == "OK status=waiting lot=red bobbins=1 left=28795 ball_length=1200 ball_joins=0 taken=1205 wound=1200 waste=5"
  expect send(edit state, "FRAME")
    == "OK clock=8 spindles=3 ball_length=20000 max_joins=1 scrap_below=1000 carriage=splicing at=2 calls=2 waited=5"
  expect send(edit state, "RUN 5") == "OK clock=13 balls=0"
  expect send(edit state, "POLL 2")
    == "OK status=winding lot=red bobbins=1 left=28295 ball_length=1700 ball_joins=1 taken=1705 wound=1700 waste=5"
  expect send(edit state, "RUN 100") == "OK clock=113 balls=1"
  expect send(edit state, "POLL 2")
    == "OK status=empty lot=red bobbins=0 left=0 ball_length=9995 ball_joins=0 taken=30000 wound=29995 waste=5"
}

test "an address past the end of the row is refused" {
  var state = State(3)
  expect send(edit state, "POLL 4") == "ERR missing"
  expect send(edit state, "LOAD 4 red 100") == "ERR missing"
  expect send(edit state, "LOAD 3 red 100") == "OK bobbin=1"
}

test "the report and the listings show where the yarn went" {
  var state = state_after([
    "LOAD 1 red 45000 500:400x2 9000:150x8 12000:50x30 30000:250x6 35000:250x6",
    "LOAD 1 blue 3000",
    "RUN 600",
  ])
  expect send(edit state, "DOFF 1") == "OK ball=4"
  expect send(edit state, "DOFF 1") == "OK ball=*"
  expect send(edit state, "REPORT")
    == "OK taken=48000 wound=47456 waste=544 first=1 second=1 short=2 joins=3 in_balls=47456"
      + " on_spindles=0 cut_out=44 scrap=500 flaws_cut=4 flaws_passed=1"
  expect send(edit state, "BALLS") == """
    OK lines=4
    ball=1 spindle=1 lot=red length=20000 joins=1 grade=first
    ball=2 spindle=1 lot=red length=20000 joins=2 grade=second
    ball=3 spindle=1 lot=red length=4456 joins=0 grade=short
    ball=4 spindle=1 lot=blue length=3000 joins=0 grade=short
    """
  expect send(edit state, "PIECES 1") == """
    OK lines=2
    piece=1 bobbin=1 start=502 length=11498
    piece=2 bobbin=1 start=12030 length=8502
    """
  expect send(edit state, "PIECES 1 1") == "OK lines=1\npiece=2 bobbin=1 start=12030 length=8502"
  for line in ["PIECES 0", "PIECES 5", "DOFF 4"] { expect send(edit state, line) == "ERR missing" }
}

test "balls are listed a hundred at a time" {
  var state =
    state_after(["LOAD 1 red 1000000", "LOAD 1 red 1000000", "LOAD 1 red 20000", "RUN 5000"])
  expect send(edit state, "BALLS").lines().size == 101
  expect send(edit state, "BALLS 100").starts_with("OK lines=1\nball=101 ")
  expect send(edit state, "BALLS 101") == "OK lines=0"
  expect send(edit state, "BALLS 999") == "OK lines=0"
}

test "listings of many pages add up to the report" {
  var state = state_after([
    "SHIFT 1000 1 0",
    "MAKE 1 red 150500 1000 1",
    "LOAD 2 blue 900{List.filled_by(250, n => " {2 * n + 1}:400x1").join("")}",
    "MAKE 3 red 80500 100 2",
    "RUN 86400",
    "DOFF 2",
  ])
  (report, listed) = (send(edit state, "REPORT"), all_lines(edit state, "BALLS"))
  expect listed.size > 200
    and listed.map(ball => field(ball, "ball")) == List.filled_by(listed.size, n => n + 1)
  expect listed.sum(ball => field(ball, "length")) == field(report, "in_balls")
  expect listed.sum(ball => field(ball, "joins")) == field(report, "joins")
  for grade in ["first", "second", "short"] {
    expect listed.count(ball => ball.ends_with(grade)) == field(report, grade) > 0
  }

  pieces = all_lines(edit state, "PIECES {listed.size}")
  expect pieces.map(piece => field(piece, "start")) == List.filled_by(251, n => 2 * n)
  expect pieces.sum(piece => field(piece, "length")) == 650
}

test "touching flaws are judged separately" {
  var state = state_after([
    "SHIFT 1000 1 0",
    "LOAD 1 red 1000 500:250x3 503:250x3",
    "RUN 60",
    "LOAD 1 red 1006 500:250x6",
    "RUN 60",
  ])
  expect all_lines(edit state, "BALLS").map(ball => field(ball, "joins")) == [0, 1]
  expect send(edit state, "REPORT").ends_with(" cut_out=6 scrap=0 flaws_cut=1 flaws_passed=2")
}

test "a number may have leading zeros but no sign, and only ASCII's white space separates words" {
  var state = State(3)
  expect send(edit state, "ORDER ann red 01 01000 0 0") == "OK order=1"
  expect send(edit state, "LOAD\t01\t#01\t01000") == "OK bobbin=1"
  expect send(edit state, "LOAD 1 red +100") == "ERR bad"
  expect send(edit state, "LOAD 1 red\u{a0}100") == "ERR args"
  expect send(edit state, "LIMITS 0200x04") == "OK"
  expect send(edit state, "LIMITS") == "OK 200x4"
}

// ## WHATIF

test "WHATIF shows what other limits would have made of the same yarn" {
  var state = state_after([
    "LOAD 1 red 40100 500:400x2 9000:150x8 12000:50x30 30000:250x6 35000:250x6",
    "RUN 600",
    "DOFF 1",
  ])
  report = send(edit state, "REPORT")
  expect report.starts_with("OK taken=40100 wound=39556 waste=544 first=1 second=0 short=1 ")
  expect send(edit state, "WHATIF 300x1 200x4 140x40 60x10") == report
  expect send(edit state, "WHATIF none")
    .starts_with("OK taken=40100 wound=40000 waste=100 first=2 second=0 short=0 ")
  expect send(edit state, "WHATIF 150x1 60x1")
    .starts_with("OK taken=40100 wound=39548 waste=552 first=0 second=1 short=1 ")
  expect send(edit state, "REPORT") == report
}

test "WHATIF stops where the spindle has got to, even inside a flaw" {
  var state =
    state_after(["LIMITS none", "LOAD 1 red 9000 1400:150x300", "LOAD 1 blue 9000", "RUN 7"])
  expect send(edit state, "WHATIF 150x300")
    .starts_with("OK taken=1500 wound=1400 waste=100 first=0 second=0 short=0 ")
}

test "a flaw is judged by the limits in force at its start, and WHATIF ignores the changes" {
  var state = state_after([
    "SHIFT 1000 1 0",
    "LIMITS none",
    "LOAD 1 red 3000 400:200x200 900:200x200 2000:200x200",
    "RUN 5",  // This stops inside the first flaw,
    "LIMITS 200x1",
    "RUN 1",  // and this inside the second.
    "LIMITS none",
    "RUN 60",
  ])
  expect send(edit state, "PIECES 1")
    == "OK lines=2\npiece=1 bobbin=1 start=0 length=900\npiece=2 bobbin=1 start=1100 length=100"
  expect send(edit state, "REPORT").ends_with(" cut_out=200 scrap=0 flaws_cut=1 flaws_passed=2")
  expect send(edit state, "WHATIF 200x1")
    .ends_with(" cut_out=600 scrap=0 flaws_cut=3 flaws_passed=0")
}

test "a DOFF that found nothing still takes off the ball that other limits would have left" {
  var state = state_after(["LOAD 1 red 1500 700:400x1", "RUN 60", "DOFF 1"])
  expect send(edit state, "REPORT")
    .starts_with("OK taken=1500 wound=0 waste=1500 first=0 second=0 short=0 ")
  expect send(edit state, "WHATIF none")
    .starts_with("OK taken=1500 wound=1500 waste=0 first=0 second=0 short=1 ")
}
