// Sends random shifts to the program and to the model in model.tests, and compares every reply.
import random { Rng }
import ./client { send, state_after }
import ./model { Model, Place, Settings, Yarn }
import ./state { State }

// ## Random arguments

// Most lengths are round, so that flaws, ends of bobbins and ends of balls often coincide.
fn some_length(edit rng: Rng) -> Int { [1, 49, 50, 50, 100, 100, 250, 500, 1_000][rng.below(9)] }

fn some_thickness(edit rng: Rng) -> Int { [50, 99, 101, 200, 300][rng.below(5)] }

fn some_limits(edit rng: Rng) -> List<(Int, Int)> {
  List.filled_by(rng.below(4), _ => (some_thickness(edit rng), some_length(edit rng)))
}

fn limits_text(pairs: [(Int, Int)]) -> Text {
  if pairs.is_empty() { return "none" }
  pairs.map(((thickness, length)) => "{thickness}x{length}").join(" ")
}

fn some_yarn(edit rng: Rng) -> Yarn {
  var length = 0, places = List<Place>()
  for _ in 0..=rng.below(12) {
    place = Place {
      start: length,
      thickness: some_thickness(edit rng),
      length: some_length(edit rng),
    }

    length += place.length
    if rng.chance(0.5) { places.push(place) }
  }

  Yarn { lot: if rng.chance(0.8) { "red" } else { "blue" }, length, places }
}

// Some bobbins are stretched, so that one spindle's ball or cut goes on while another is spliced.
fn some_order_yarn(edit rng: Rng) -> Yarn {
  (yarn, scale) = (some_yarn(edit rng), if rng.chance(0.3) { 5 } else { 1 })
  places = yarn.places.map(place => Place {
    ..place,
    start: scale * place.start,
    length: scale * place.length,
  })

  Yarn { ..yarn, length: scale * yarn.length, places }
}

fn yarn_text(yarn: Yarn) -> Text {
  flaws = yarn.places.map(place => " {place.start}:{place.thickness}x{place.length}")
  "{yarn.lot} {yarn.length}{flaws.join("")}"
}

fn some_settings(edit rng: Rng) -> Settings {
  Settings {
    ball_length: [1_000, 1_000, 1_250][rng.below(3)],
    max_joins: rng.below(3),
    scrap_below: [0, 50, 100, 2_000][rng.below(4)],
  }
}

fn settings_text(settings: Settings) -> Text {
  "{settings.ball_length} {settings.max_joins} {settings.scrap_below}"
}

// ## Comparing replies

// The program and the model, which have had the same requests.
data Trial { state: State, model: Model, rng: Rng }

// The request is compared too, so that a failure shows it.
fn Trial.expect_reply(edit self, line: Str, expected: Str) {
  expect "{line}: {send(edit @state, line)}" == "{line}: {expected}"
}

fn Trial.expect_same_progress(edit self) {
  @expect_reply("FRAME", @model.frame())
  @expect_reply("REPORT", @model.report())
  @expect_reply("ORDERS", @model.list_orders(0))
  for address in 1..=3 { @expect_reply("POLL {address}", @model.poll(address)) }
}

fn Trial.expect_same_records(edit self) {
  for after in [0, @rng.below(20)] { @expect_reply("BALLS {after}", @model.balls(after)) }

  ball_count = @state.ball_count()
  for number in 1..=ball_count + 1 {
    for after in [0, 1] {
      @expect_reply("PIECES {number} {after}", @model.pieces(number, after))
    }
  }

  for order in 0..=@state.frame.book.orders.size + 1 {
    for after in [0, ball_count / 2] {
      @expect_reply("PACKED {order} {after}", @model.list_packed(order, after))
    }
  }

  tried = some_limits(edit @rng)
  @expect_reply("WHATIF {limits_text(tried)}", @model.what_if(tried))
}

// Halves the bobbins' length each time, so that they fill what room there is to the centimeter. It
// works on a copy, so the shift goes on as it was.
fn expect_same_room(take trial: Trial, order: Int) {
  for power in reverse 0..16 {
    yarn = Yarn { lot: "red", length: 1 << power, places: [] }
    if order == 0 { trial.load(1, yarn) } else { trial.load_for(1, order, yarn) }
  }
}

// ## Steps, which are taken by both

fn Trial.load(edit self, address: Int, yarn: Yarn) {
  @expect_reply("LOAD {address} {yarn_text(yarn)}", @model.load(address, yarn))
}

fn Trial.load_for(edit self, address: Int, order: Int, yarn: Yarn) {
  line = "LOAD {address} {yarn_text(Yarn { ..yarn, lot: "#{order}" })}"
  @expect_reply(line, @model.load_for(address, order, yarn))
}

fn Trial.run(edit self, seconds: Int) { @expect_reply("RUN {seconds}", @model.run(seconds)) }
fn Trial.doff(edit self, address: Int) { @expect_reply("DOFF {address}", @model.doff(address)) }

// The number of one of the latest orders. It may be 0, which no order has.
fn Trial.some_order(edit self, latest: Int) -> Int {
  max(@state.frame.book.orders.size - @rng.below(latest), 0)
}

// Sends a command that isn't about orders.
fn Trial.take_some_step(edit self) {
  address = 1 + @rng.below(3)
  match @rng.below(16) {
    0..=3 => @load(address, some_yarn(edit @rng))
    4..=6 => @doff(address)
    7 | 8 => {
      in_force = some_limits(edit @rng)
      @expect_reply("LIMITS {limits_text(in_force)}", @model.set_limits(in_force))
    }
    9 => {
      (settings, says_forget) = (some_settings(edit @rng), @rng.chance(0.5))
      line = "SHIFT {settings_text(settings)}{if says_forget { " forget" } else { "" }}"
      @expect_reply(line, @model.shift(settings, says_forget))
    }
    else => {
      // A short run often stops inside a flaw or a splice.
      longest = if @rng.chance(0.3) { 2 } else { 20 }
      @run(1 + @rng.below(longest))
    }
  }

  @expect_same_progress()
}

// Places an order, or loads several bobbins for the latest ones. Counts are small, so that orders
// are often filled while other spindles still have their yarn.
fn Trial.take_some_order_step(edit self) {
  if @rng.chance(0.4) {
    (count, settings) = (1 + @rng.below(3), some_settings(edit @rng))
    lot = if @rng.chance(0.8) { "red" } else { "blue" }
    expected = @model.order("ann", lot, count, settings)
    @expect_reply("ORDER ann {lot} {count} {settings_text(settings)}", expected)
  }

  for _ in 0..@rng.below(5) {
    (address, yarn) = (1 + @rng.below(3), some_order_yarn(edit @rng))
    order = @some_order(latest: 2)
    @load_for(address, order, yarn)
  }
}

// Tops up one of the latest orders, which often still has bobbins on the frame.
fn Trial.pack_some_order(edit self) {
  order = @some_order(latest: 3)
  @expect_reply("PACK {order}", @model.pack(order))
  @expect_same_progress()
}

// Tries a plain SHIFT, which an open order holds up, and then one that says forget.
fn Trial.begin_some_shift(edit self) {
  settings = some_settings(edit @rng)
  @expect_reply("SHIFT {settings_text(settings)}", @model.shift(settings, says_forget: false))
  @expect_same_progress()
  expect @model.shift(settings, says_forget: true) == "OK"
  @expect_reply("SHIFT {settings_text(settings)} forget", "OK")
}

// Winds all the yarn and takes off the last balls, so that another shift can begin.
fn Trial.clear_frame(edit self) {
  while @state.frame.spindles.any(spindle => spindle.left() > 0) { @run(60) }

  for address in 1..=3 { @doff(address) }
  @expect_same_progress()
}

// ## The tests

// Each shift has 40 rounds, and the caller says which steps a round takes.
fn compare_two_shifts(seed: u32, take_round: fn(edit Trial)) {
  var rng = random.new(seed)
  in_force = some_limits(edit rng)
  state = state_after(["LIMITS {limits_text(in_force)}"])
  usual = Settings { ball_length: 20_000, max_joins: 1, scrap_below: 1_000 }
  var trial = Trial { state, model: Model(3, usual, in_force), rng }
  for _ in 0..2 {
    trial.begin_some_shift()
    for _ in 0..40 { take_round(edit trial) }
    trial.expect_same_records()
    trial.clear_frame()
    trial.expect_same_records()
  }
}

test "every reply in two random shifts is the one that the model gives" (seed: u32) {
  compare_two_shifts(seed, trial => trial.take_some_step())
}

test "every reply in two random shifts with orders is the one that the model gives" (seed: u32) {
  compare_two_shifts(seed, trial => {
    if trial.rng.chance(0.3) { trial.take_some_order_step() }
    trial.take_some_step()
  })
}

test "every reply in two random shifts with PACK is the one that the model gives" (seed: u32) {
  compare_two_shifts(seed, trial => {
    if trial.rng.chance(0.3) { trial.take_some_order_step() }
    trial.take_some_step()
    if trial.rng.chance(0.3) { trial.pack_some_order() }
  })
}

test "a random shift that's nearly full has just the room that the model gives" (seed: u32) {
  settings = Settings { ball_length: 1_000, max_joins: 1, scrap_below: 0 }
  var trial = Trial { state: State(4), model: Model(4, settings, []), rng: random.new(seed) }
  trial.expect_reply("SHIFT {settings_text(settings)}", "OK")
  trial.expect_reply("LIMITS none", "OK")

  // The random steps leave spindle 4 alone. Its stock leaves room for up to 40 balls.
  for length in List.filled(199, 1_000_000) + [1_000_000 - trial.rng.below(40_000)] {
    trial.load(4, Yarn { lot: "red", length, places: [] })
  }

  for _ in 0..30 {
    if trial.rng.chance(0.4) { trial.take_some_order_step() }
    trial.take_some_step()
    if trial.rng.chance(0.2) { trial.pack_some_order() }
    order = trial.some_order(latest: 3)
    expect_same_room(trial, order)
  }
}
