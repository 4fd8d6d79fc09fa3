test "a LOAD describes a bobbin" {
  flaw = Flaw { start: 1500, thickness: 240, length: 3 }
  expect parse("LOAD 2 red-7 5000 1500:240x3")
    == :command(:load(2, :stock("red-7"), Strand(5000, [flaw])))
  expect parse(" LOAD  1 red 1 ") == :command(:load(1, :stock("red"), Strand(1, [])))
  expect parse("LOAD 2 #7 5000 1500:240x3") == :command(:load(2, :order(7), Strand(5000, [flaw])))
}

test "a MAKE is a LOAD of a made-up bobbin" {
  strand = made_up.strand(5000, 9, 7)
  expect parse("MAKE 2 red 5000 9 7") == :command(:load(2, :stock("red"), strand))
  expect parse("MAKE 2 #1 5000 9 7") == :command(:load(2, :order(1), strand))
}

test "only a SHIFT that ends with forget may forget open orders" {
  recipe = Recipe { ball_length: 1_000, max_joins: 2, scrap_below: 30 }
  expect parse("SHIFT 1000 2 30") == :command(:begin_shift(recipe, may_forget: false))
  expect parse("SHIFT 1000 2 30 forget") == :command(:begin_shift(recipe, may_forget: true))
}

expect parse(each("", "  \t", "\r", "\u{b}\u{c}", " \u{a0}\u{3000}")) == :blank

test "a line that can't be read is told why" {
  cases: List<(Text, Rejection)> = [
    ("load 1 red 100", Rejection.unknown),
    (" # a comment", :unknown),
    ("\u{0}", :unknown),
    ("LOAD 1 red", :args),
    ("LOAD -1 red 100", :bad),
    ("LOAD 99999999999999999999 red 100", :bad),
    ("LOAD 1 röd 100", :bad),
    ("LOAD 1 red 0", :bad),
    ("LOAD 1 red 1000001", :bad),
    ("LOAD 1 red 100 5", :bad),
    ("LOAD 1 red 100 5:200", :bad),
    ("LOAD 1 red 100 5:100x1", :bad),
    ("LOAD 1 red 100 5:200x0", :bad),
    ("SHIFT 999 1 0", :bad),
    ("SHIFT 1000 1", :args),
    ("SHIFT 1000 1 forget", :bad),
    ("SHIFT 999 1 0 forget", :bad),
    ("SHIFT 999 1 0 now", :args),
    ("SHIFT 1000 1 0 FORGET", :args),
    ("SHIFT 1000 1 0 forget forget", :args),
    ("WHATIF", :args),
    ("SHIFT 1000 1001 0", :bad),
    ("SHIFT 1000 1 1000001", :bad),
    ("LOAD 1 red 100 1000001:200x1", :bad),
    ("BALLS 9223372036854775807", :bad),
    ("MAKE 1 red 100 1 {(1 << 56) + 1}", :bad),
    ("ORDER ann red 1 1000 0", :args),
    ("ORDER ann_b red 1 1000 0 0", :bad),
    ("ORDER ann #1 1 1000 0 0", :bad),
    ("ORDER ann red 200001 1000 0 0", :bad),
    ("ORDER ann red 1 999 0 0", :bad),
    ("ORDERS 1 2", :args),
    ("LOAD 1 # 100", :bad),
    ("LOAD 1 #red 100", :bad),
    ("LOAD 1 #1 100 99:200x2", :misplaced),
    ("MAKE 1 #1 100 101 1", :bad),
    ("PACK", :args),
    ("PACK 1 2", :args),
    ("PACK #1", :bad),
    ("PACKED", :args),
    ("PACKED #1", :bad),
    ("RUN 0", :bad),
    ("RUN 86401", :bad),
    ("POLL", :args),
    ("POLL 0", :missing),
    ("LIMITS 100x5", :bad),
    ("LIMITS none 200x4", :bad),
    ("LIMITS{" 200x4".repeat(17)}", :bad),
    ("LOAD 1 red 100 99:200x2", :misplaced),

    // Each of these has two mistakes.
    ("LOAD 65 röd 100", :missing),
    ("LOAD 65 #x 100", :missing),
    ("LOAD 65 red 100 99:200x2", :missing),
    ("LOAD 1 röd 100 99:200x2", :bad),
    ("LOAD 1 #x 100 99:200x2", :bad),
    ("MAKE 65 röd 100 0 1", :bad),
    ("MAKE 65 #x 100 0 1", :missing),
    ("MAKE 65 #1 100 101 1", :bad),
    ("PIECES x 1 2", :args),
  ]
  for (line, rejection) in cases {
    _ = parse(line) catch reason {
      expect (line, reason) == (line, rejection)
      continue
    }

    panic("accepted: {line}")
  }
}

test "a command with the wrong number of arguments is told so before they're read" {
  for line in [
    "FRAME x", "REPORT x", "RUN x x", "DOFF", "MAKE x x x x", "BALLS x x", "PACKED x x x",
  ] {
    expect parse(line) fails :args
  }
}

expect parse([0xff]) fails :unknown
