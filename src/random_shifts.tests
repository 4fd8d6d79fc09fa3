// Sends random shifts to the program and to the model in model.tests, and compares every reply.
import random { Rng }
import ./client { send, state_after }
import ./model { Model, Place, Rules, Yarn }
import ./state { State }

// Most lengths are round, so that flaws, ends of bobbins and ends of balls often coincide.
fn some_length(edit rng: Rng) -> Int { [1, 49, 50, 50, 100, 100, 250, 500, 1_000][rng.below(9)] }

fn some_thickness(edit rng: Rng) -> Int { [50, 99, 101, 200, 300][rng.below(5)] }

fn some_limits(edit rng: Rng) -> List<(Int, Int)> {
  List.filled_by(rng.below(4), _ => (some_thickness(edit rng), some_length(edit rng)))
}

fn limits_text(pairs: [(Int, Int)]) -> Text {
  if pairs.is_empty() { return "none" }
  pairs.map(((thickness, length)) => "{thickness}x{length}").join(" ")
}

fn some_yarn(edit rng: Rng) -> Yarn {
  var length = 0, places = List<Place>()
  for _ in 0..=rng.below(12) {
    place = Place {
      start: length,
      thickness: some_thickness(edit rng),
      length: some_length(edit rng),
    }

    length += place.length
    if rng.chance(0.5) { places.push(place) }
  }

  Yarn { lot: if rng.chance(0.8) { "red" } else { "blue" }, length, places }
}

fn yarn_text(yarn: Yarn) -> Text {
  flaws = yarn.places.map(place => " {place.start}:{place.thickness}x{place.length}")
  "{yarn.lot} {yarn.length}{flaws.join("")}"
}

fn some_rules(edit rng: Rng) -> Rules {
  Rules {
    ball_length: [1_000, 1_000, 1_250][rng.below(3)],
    max_joins: rng.below(3),
    scrap_below: [0, 50, 100, 2_000][rng.below(4)],
  }
}

fn rules_text(rules: Rules) -> Text { "{rules.ball_length} {rules.max_joins} {rules.scrap_below}" }

// The request is compared too, so that a failure shows it.
fn expect_reply(edit state: State, line: Str, expected: Str) {
  expect "{line}: {send(edit state, line)}" == "{line}: {expected}"
}

fn expect_same_progress(edit state: State, plain: Model) {
  expect_reply(edit state, "FRAME", plain.frame())
  expect_reply(edit state, "REPORT", plain.report())
  expect_reply(edit state, "ORDERS", plain.list_orders(0))
  for address in 1..=3 {
    expect_reply(edit state, "POLL {address}", plain.poll(address))
  }
}

fn expect_same_records(edit state: State, plain: Model, edit rng: Rng) {
  for after in [0, rng.below(20)] {
    expect_reply(edit state, "BALLS {after}", plain.balls(after))
  }

  for number in 1..=state.ball_count() + 1 {
    for after in [0, 1] {
      expect_reply(edit state, "PIECES {number} {after}", plain.pieces(number, after))
    }
  }

  for order in 0..=state.frame.book.orders.size + 1 {
    for after in [0, state.ball_count() / 2] {
      expect_reply(edit state, "PACKED {order} {after}", plain.list_packed(order, after))
    }
  }

  tried = some_limits(edit rng)
  expect_reply(edit state, "WHATIF {limits_text(tried)}", plain.what_if(tried))
}

fn take_some_step(edit state: State, edit plain: Model, edit rng: Rng) {
  address = 1 + rng.below(3)
  match rng.below(16) {
    0..=3 => {
      yarn = some_yarn(edit rng)
      expect_reply(edit state, "LOAD {address} {yarn_text(yarn)}", plain.load(address, yarn))
    }
    4..=6 => expect_reply(edit state, "DOFF {address}", plain.doff(address))
    7 | 8 => {
      in_force = some_limits(edit rng)
      expect_reply(edit state, "LIMITS {limits_text(in_force)}", plain.set_limits(in_force))
    }
    9 => {
      (rules, says_forget) = (some_rules(edit rng), rng.chance(0.5))
      line = "SHIFT {rules_text(rules)}{if says_forget { " forget" } else { "" }}"
      expect_reply(edit state, line, plain.shift(rules, says_forget))
    }
    else => {
      // A short run often stops inside a flaw or a splice.
      seconds = 1 + rng.below(if rng.chance(0.3) { 2 } else { 20 })
      expect_reply(edit state, "RUN {seconds}", plain.run(seconds))
    }
  }
}

// Some bobbins are stretched, so that one spindle's ball or cut goes on while another is spliced.
fn some_order_yarn(edit rng: Rng) -> Yarn {
  (yarn, scale) = (some_yarn(edit rng), if rng.chance(0.3) { 5 } else { 1 })
  places = yarn.places.map(place => Place {
    ..place,
    start: scale * place.start,
    length: scale * place.length,
  })

  Yarn { ..yarn, length: scale * yarn.length, places }
}

// Places an order, or loads several bobbins for the latest ones. Counts are small, so that orders
// are often filled while other spindles still have their yarn.
fn take_some_order_step(edit state: State, edit plain: Model, edit rng: Rng) {
  if rng.chance(0.4) {
    (count, rules) = (1 + rng.below(3), some_rules(edit rng))
    lot = if rng.chance(0.8) { "red" } else { "blue" }
    expected = plain.order("ann", lot, count, rules)
    expect_reply(edit state, "ORDER ann {lot} {count} {rules_text(rules)}", expected)
  }

  for _ in 0..rng.below(5) {
    (address, yarn) = (1 + rng.below(3), some_order_yarn(edit rng))
    order = max(state.frame.book.orders.size - rng.below(2), 0)
    line = "LOAD {address} {yarn_text(Yarn { ..yarn, lot: "#{order}" })}"
    expect_reply(edit state, line, plain.load_for(address, order, yarn))
  }
}

// Tops up one of the latest orders, which often still has bobbins on the frame.
fn pack_some_order(edit state: State, edit plain: Model, edit rng: Rng) {
  order = max(state.frame.book.orders.size - rng.below(3), 0)
  expect_reply(edit state, "PACK {order}", plain.pack(order))
  expect_same_progress(edit state, plain)
}

// Winds all the yarn and takes off the last balls, so that another shift can begin.
fn clear_frame(edit state: State, edit plain: Model) {
  while state.frame.spindles.any(spindle => spindle.left() > 0) {
    expect_reply(edit state, "RUN 60", plain.run(60))
  }

  for address in 1..=3 {
    expect_reply(edit state, "DOFF {address}", plain.doff(address))
  }
}

fn compare_two_shifts(seed: u32, has_orders: Bool, has_packs: Bool = false) {
  var rng = random.new(seed)
  in_force = some_limits(edit rng)
  var state = state_after(["LIMITS {limits_text(in_force)}"])
  var plain = Model(3, Rules { ball_length: 20_000, max_joins: 1, scrap_below: 1_000 }, in_force)
  for _ in 0..2 {
    rules = some_rules(edit rng)
    expect_reply(edit state, "SHIFT {rules_text(rules)}", plain.shift(rules, says_forget: false))
    expect_same_progress(edit state, plain)
    expect plain.shift(rules, says_forget: true) == "OK"
    expect_reply(edit state, "SHIFT {rules_text(rules)} forget", "OK")
    for _ in 0..40 {
      if has_orders and rng.chance(0.3) { take_some_order_step(edit state, edit plain, edit rng) }
      take_some_step(edit state, edit plain, edit rng)
      expect_same_progress(edit state, plain)
      if has_packs and rng.chance(0.3) { pack_some_order(edit state, edit plain, edit rng) }
    }

    expect_same_records(edit state, plain, edit rng)
    clear_frame(edit state, edit plain)
    expect_same_progress(edit state, plain)
    expect_same_records(edit state, plain, edit rng)
  }
}

test "every reply in two random shifts is the one that a plain model gives" (seed: u32) {
  compare_two_shifts(seed, has_orders: false)
}

test "every reply in two random shifts with orders is the one that a plain model gives" (
  seed: u32,
) {
  compare_two_shifts(seed, has_orders: true)
}

test "every reply in two random shifts with PACK is the one that a plain model gives" (seed: u32) {
  compare_two_shifts(seed, has_orders: true, has_packs: true)
}

// Halves the bobbins' length each time, so that they fill what room there is to the centimeter. It
// works on copies, so the shift goes on as it was.
fn expect_same_room(take state: State, take plain: Model, order: Int) {
  for power in reverse 0..16 {
    yarn = Yarn { lot: if order == 0 { "red" } else { "#{order}" }, length: 1 << power, places: [] }
    expected = if order == 0 { plain.load(1, yarn) } else { plain.load_for(1, order, yarn) }
    expect_reply(edit state, "LOAD 1 {yarn_text(yarn)}", expected)
  }
}

test "a random shift that's nearly full has just the room that a plain model gives" (seed: u32) {
  var rng = random.new(seed), state = State(4)
  rules = Rules { ball_length: 1_000, max_joins: 1, scrap_below: 0 }
  var plain = Model(4, rules, [])
  expect send(edit state, "SHIFT {rules_text(rules)}") == "OK"
  expect send(edit state, "LIMITS none") == "OK"

  // The random steps leave spindle 4 alone. Its stock leaves room for up to 40 balls.
  for length in List.filled(199, 1_000_000) + [1_000_000 - rng.below(40_000)] {
    yarn = Yarn { lot: "red", length, places: [] }
    expect_reply(edit state, "LOAD 4 {yarn_text(yarn)}", plain.load(4, yarn))
  }

  for _ in 0..30 {
    if rng.chance(0.4) { take_some_order_step(edit state, edit plain, edit rng) }
    take_some_step(edit state, edit plain, edit rng)
    if rng.chance(0.2) { pack_some_order(edit state, edit plain, edit rng) }
    expect_same_room(state, plain, max(state.frame.book.orders.size - rng.below(3), 0))
  }
}
