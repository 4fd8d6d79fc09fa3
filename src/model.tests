// A slow, simple frame that follows README.md and NOTES.md, a second and a centimeter at a time. It
// calls none of the program's code and is told none of its answers, so that the two can't share a
// mistake. random_shifts.tests compares them.

pub data Place { start: Int, thickness: Int, length: Int }
pub data Yarn { lot: Text, length: Int, places: List<Place> }
pub data Settings { ball_length: Int, max_joins: Int, scrap_below: Int }

data Run { bobbin: Int, start: Int, length: Int }
data Made { address: Int, lot: Text, order: Int, runs: List<Run>, grade: Text }

fn Made.length(self) -> Int { @runs.sum(run => run.length) }

// Stock is order 0.
data Spool { number: Int, yarn: Yarn, order: Int, settings: Settings }

data Placed {
  shop: Text,
  lot: Text,
  count: Int,
  settings: Settings,
  packed: List<Int> = [],  // The balls' numbers.
  taken: Int = 0,
  waste: Int = 0,
  returned: Int = 0,
}

fn Placed.is_filled(self) -> Bool { @packed.size == @count }

type Event = load(Spool) | doff | run_out

// ## One spindle

type Winder {
  address: Int,
  settings: Settings,
  order: Int = 0,
  events: List<(Int, Event)> = [],  // Each with the yarn that had been taken by then.
  bobbins: List<Spool> = [],
  at: Int = 0,      // How far along the first bobbin it is.
  to_cut: Int = 0,  // What's left of the flaw that it's cutting out.
  is_spliced: Bool = false,
  lot: Text = "",
  runs: List<Run> = [],  // The unfinished ball.
  is_last_run_open: Bool = false,
  taken: Int = 0,
  cut_out: Int = 0,
  scrap: Int = 0,
  flaws_cut: Int = 0,
  flaws_passed: Int = 0,
}

fn is_rejected(place: Place, limits: [(Int, Int)]) -> Bool {
  for (thickness, length) in limits {
    if place.length < length { continue }
    if thickness > 100 and place.thickness >= thickness { return true }
    if thickness < 100 and place.thickness <= thickness { return true }
  }

  false
}

fn Winder.ball_length(self) -> Int { @runs.sum(run => run.length) }
fn Winder.is_waiting(self) -> Bool { not @bobbins.is_empty() and not @is_spliced }

fn Winder.break_yarn(edit self) {
  if @is_last_run_open and @runs[@runs.size - 1].length < @settings.scrap_below {
    @scrap += @runs.remove(@runs.size - 1).length
  }

  @is_last_run_open = false
}

fn Winder.take_off(edit self, edit made: List<Made>) {
  grade = if @ball_length() != @settings.ball_length {
    "short"
  } else if @runs.size - 1 <= @settings.max_joins {
    "first"
  } else {
    "second"
  }

  if not @runs.is_empty() {
    made.push(Made { address: @address, lot: @lot, order: @order, runs: @runs, grade })
  }

  @runs = []
  @is_last_run_open = false
}

fn Winder.look_at_next_bobbin(edit self, edit made: List<Made>) {
  next = copy (@bobbins.first() else return)
  if next.yarn.lot != @lot or next.order != @order { @take_off(edit made) }
  @lot = next.yarn.lot
  @order = next.order
  @settings = next.settings
}

fn Winder.run_out(edit self, edit made: List<Made>) {
  @break_yarn()
  @is_spliced = false
  @at = 0
  @to_cut = 0
  _ = @bobbins.remove(0)
  @look_at_next_bobbin(edit made)
}

fn Winder.must_give_up(self, order: Int, orders: [Placed]) -> Bool {
  has_begun = @order == order and (not @runs.is_empty() or @to_cut > 0)
  order != 0 and orders[order - 1].is_filled() and not has_begun
}

fn Winder.apply(edit self, event: Event, edit made: List<Made>) {
  @events.push((@taken, event))
  match event {
    :doff => @take_off(edit made)
    :run_out => @run_out(edit made)
    :load(spool) => {
      @bobbins.push(spool)
      @look_at_next_bobbin(edit made)
    }
  }
}

fn Winder.take_centimeter(edit self, limits: [(Int, Int)], edit made: List<Made>) {
  (number, length) = (@bobbins[0].number, @bobbins[0].yarn.length)
  if @bobbins[0].yarn.places.first_where(place => place.start == @at) is some(place) {
    if is_rejected(place, limits) {
      @flaws_cut += 1
      @to_cut = place.length
    } else {
      @flaws_passed += 1
    }
  }

  if @to_cut > 0 {
    @break_yarn()
    @cut_out += 1
    @to_cut -= 1
    if @to_cut == 0 { @is_spliced = false }
  } else {
    if not @is_last_run_open { @runs.push(Run { bobbin: number, start: @at, length: 0 }) }
    @is_last_run_open = true
    @runs[@runs.size - 1].length += 1
    if @ball_length() == @settings.ball_length { @take_off(edit made) }
  }

  @taken += 1
  @at += 1
  if @at == length { @run_out(edit made) }
}

fn Winder.give_up(edit self, edit orders: List<Placed>, edit made: List<Made>) {
  is_given_up = @bobbins.map(spool => @must_give_up(spool.order, orders))
  for index in reverse 0..is_given_up.size {
    if not is_given_up[index] { continue }
    spool = copy @bobbins[index]
    if index == 0 {
      orders[spool.order - 1].returned += spool.yarn.length - @at
      @apply(:run_out, edit made)
    } else {
      orders[spool.order - 1].returned += spool.yarn.length
      _ = @bobbins.remove(index)
      @events.retain(((_, event)) => event != :load(spool))
    }
  }
}

// The spindle that other limits would have left, with each event at the same place in the yarn.
fn Winder.again(self, limits: [(Int, Int)], edit made: List<Made>) -> Winder {
  var replayed = Winder { address: @address, settings: @settings }
  for (taken, event) in @events {
    while replayed.taken < taken { replayed.take_centimeter(limits, edit made) }
    replayed.apply(event, edit made)
  }

  while replayed.taken < @taken { replayed.take_centimeter(limits, edit made) }

  replayed
}

// ## The frame. Each public method returns the reply to the request that it's named for.

pub type Model {
  settings: Settings,
  limits: List<(Int, Int)>,
  winders: List<Winder>,
  made: List<Made> = [],
  orders: List<Placed> = [],
  bobbin_count: Int = 0,
  flaw_count: Int = 0,
  yarn_loaded: Map<Int, Int> = Map(),  // For each order, and for stock.
  clock: Int = 0,
  waited: Int = 0,
  line: List<Int> = [],  // The spindles that have called the carriage.
  carriage_at: Int = 1,
  seconds_splicing: Int = 0,
}

pub fn Model.new(spindles: Size, settings: Settings, limits: List<(Int, Int)>) -> Model {
  winders = List.filled_by(spindles, index => Winder { address: index + 1, settings })
  Model { settings, limits, winders }
}

fn Model.hear_calls(edit self) {
  for winder in @winders {
    if winder.is_waiting() { @line.push_unique(winder.address) }
  }
}

fn Model.pass_a_second(edit self) {
  @clock += 1
  @waited += @winders.count(winder => winder.is_waiting())
  for edit winder in @winders {
    for _ in 0..500 {
      if not winder.is_spliced or winder.must_give_up(winder.order, @orders) { break }
      (order, waste, ball_count) = (winder.order, winder.cut_out + winder.scrap, @made.size)
      winder.take_centimeter(@limits, edit @made)
      if order == 0 { continue }
      edit placed = @orders[order - 1]
      placed.taken += 1
      placed.waste += winder.cut_out + winder.scrap - waste
      for index in ball_count..@made.size {
        if @made[index].grade == "first" and not placed.is_filled() {
          placed.packed.push(index + 1)
        }
      }
    }
  }

  if @line.first() is some(next) {
    if @carriage_at < next {
      @carriage_at += 1
    } else if @carriage_at > next {
      @carriage_at -= 1
    } else {
      @seconds_splicing += 1
    }
  }

  if @seconds_splicing == 4 {
    @seconds_splicing = 0
    served = @line.remove(0)
    @winders[served - 1].is_spliced = true
  }

  @give_up()
}

fn Model.give_up(edit self) {
  for edit winder in @winders {
    winder.give_up(edit @orders, edit @made)
    if winder.bobbins.is_empty() and @line.find(winder.address) is some(place) {
      _ = @line.remove(place)
      if place == 0 { @seconds_splicing = 0 }
    }
  }

  @hear_calls()
}

pub fn Model.shift(edit self, settings: Settings, says_forget: Bool) -> Text {
  if @winders.any(winder => not winder.bobbins.is_empty()) { return "ERR loaded" }
  if @winders.any(winder => not winder.runs.is_empty()) { return "ERR unfinished" }
  if not says_forget and not @orders.all(placed => placed.is_filled()) { return "ERR open" }
  self = Model(@winders.size, settings, @limits)
  "OK"
}

pub fn Model.set_limits(edit self, limits: List<(Int, Int)>) -> Text {
  @limits = limits
  "OK"
}

pub fn Model.run(edit self, seconds: Int) -> Text {
  for _ in 0..seconds { @pass_a_second() }

  "OK clock={@clock} balls={@made.size}"
}

pub fn Model.order(edit self, shop: Str, lot: Str, count: Int, settings: Settings) -> Text {
  @orders.push(Placed { shop, lot, count, settings })
  "OK order={@orders.size}"
}

pub fn Model.load(edit self, address: Int, yarn: Yarn) -> Text {
  @mount(address, yarn, 0, @settings)
}

pub fn Model.load_for(edit self, address: Int, order: Int, yarn: Yarn) -> Text {
  placed = copy (@orders.get(order - 1) else return "ERR missing")
  if placed.is_filled() { return "ERR filled" }
  @mount(address, Yarn { ..yarn, lot: placed.lot }, order, placed.settings)
}

fn Model.has_room(self, yarn: Yarn, order: Int) -> Bool {
  var lengths = copy @yarn_loaded
  lengths.get_or_insert(order, 0) += yarn.length
  var balls = (lengths.get(0) else 0).ceil_div(@settings.ball_length)
  for index, placed in @orders {
    balls += ((lengths.get(index + 1) else 0) - placed.returned).ceil_div(
      placed.settings.ball_length
    )
  }

  @bobbin_count + 1 <= 10_000 and @flaw_count + yarn.places.size <= 500_000 and balls <= 200_000
}

fn Model.mount(edit self, address: Int, yarn: Yarn, order: Int, settings: Settings) -> Text {
  if not @has_room(yarn, order) { return "ERR full" }
  @bobbin_count += 1
  @flaw_count += yarn.places.size
  @yarn_loaded.get_or_insert(order, 0) += yarn.length
  @winders[address - 1].apply(
    :load(Spool { number: @bobbin_count, yarn, order, settings }),
    edit @made,
  )
  @hear_calls()
  "OK bobbin={@bobbin_count}"
}

pub fn Model.doff(edit self, address: Int) -> Text {
  edit winder = @winders[address - 1]
  if not winder.bobbins.is_empty() { return "ERR loaded" }
  has_ball = not winder.runs.is_empty()
  winder.apply(:doff, edit @made)
  if has_ball { "OK ball={@made.size}" } else { "OK ball=*" }
}

// Whether the ball with this number is spare, or is first-quality stock.
fn Model.is_on_shelf(self, number: Int) -> Bool {
  @made[number - 1].grade == "first" and not @orders.any(placed => placed.packed.has(number))
}

pub fn Model.pack(edit self, order: Int) -> Text {
  placed = copy (@orders.get(order - 1) else return "ERR missing")
  if placed.is_filled() { return "ERR filled" }
  var suitable = List<Int>()
  for index, ball in @made {
    if ball.lot != placed.lot or ball.length() != placed.settings.ball_length { continue }
    if ball.runs.size - 1 > placed.settings.max_joins { continue }
    if @is_on_shelf(index + 1) { suitable.push(index + 1) }
  }

  added = suitable.first_items(placed.count - placed.packed.size)
  @orders[order - 1].packed = (placed.packed + added).sorted()
  @give_up()
  "OK added={added.size} packed={@orders[order - 1].packed.size}"
}

pub fn Model.poll(self, address: Int) -> Text {
  winder = @winders[address - 1]
  status = if winder.is_waiting() {
    "waiting"
  } else if winder.is_spliced {
    "winding"
  } else {
    "empty"
  }

  lot: Str = if winder.bobbins.is_empty() and winder.runs.is_empty() { "*" } else { winder.lot }
  left = winder.bobbins.sum(spool => spool.yarn.length) - winder.at
  in_balls = @made.filter(ball => ball.address == address).sum(ball => ball.length())
  "OK status={status} lot={lot} bobbins={winder.bobbins.size} left={left}"
    + " ball_length={winder.ball_length()} ball_joins={max(winder.runs.size - 1, 0)}"
    + " taken={winder.taken} wound={in_balls + winder.ball_length()}"
    + " waste={winder.cut_out + winder.scrap}"
}

pub fn Model.frame(self) -> Text {
  doing = if @line.is_empty() {
    "idle"
  } else if @line[0] == @carriage_at {
    "splicing"
  } else {
    "traveling"
  }

  calls: Text = if @line.is_empty() { "*" } else { @line.map(address => "{address}").join(",") }
  "OK clock={@clock} spindles={@winders.size} ball_length={@settings.ball_length}"
    + " max_joins={@settings.max_joins} scrap_below={@settings.scrap_below}"
    + " carriage={doing} at={@carriage_at} calls={calls} waited={@waited}"
}

pub fn Model.report(self) -> Text { totals(@winders, @made) }

pub fn Model.what_if(self, limits: [(Int, Int)]) -> Text {
  var made = List<Made>(), replayed = List<Winder>()
  for winder in @winders { replayed.push(winder.again(limits, edit made)) }

  totals(replayed, made)
}

fn Model.ball_line(self, number: Int) -> Text {
  ball = @made[number - 1]
  "ball={number} spindle={ball.address} lot={ball.lot} length={ball.length()}"
    + " joins={ball.runs.size - 1} grade={ball.grade}"
}

pub fn Model.balls(self, after: Size) -> Text {
  listing(List.filled_by(@made.size, index => @ball_line(index + 1)), after)
}

pub fn Model.list_packed(self, order: Int, after: Size) -> Text {
  placed = @orders.get(order - 1) else return "ERR missing"
  listing(placed.packed.filter(number => number > after).map(number => @ball_line(number)), 0)
}

pub fn Model.list_orders(self, after: Size) -> Text {
  var lines = List<Text>()
  for index, placed in @orders {
    grades = @made.filter(ball => ball.order == index + 1).map(ball => ball.grade)
    spare = List
      .filled_by(@made.size, at => at + 1)
      .count(number => @made[number - 1].order == index + 1 and @is_on_shelf(number))
    lines.push(
      "order={index + 1} shop={placed.shop} lot={placed.lot} count={placed.count}"
        + " status={if placed.is_filled() { "filled" } else { "open" }} packed={placed.packed.size}"
        + " spare={spare}"
        + " second={grades.count(grade => grade == "second")}"
        + " short={grades.count(grade => grade == "short")}"
        + " taken={placed.taken} waste={placed.waste} returned={placed.returned}"
    )
  }

  listing(lines, after)
}

pub fn Model.pieces(self, number: Int, after: Size) -> Text {
  ball = @made.get(number - 1) else return "ERR missing"
  var lines = List<Text>()
  for index, run in ball.runs {
    lines.push("piece={index + 1} bobbin={run.bobbin} start={run.start} length={run.length}")
  }

  listing(lines, after)
}

fn listing(lines: [Text], after: Size) -> Text {
  shown = lines[min(after, lines.size)..].first_items(100)
  "OK lines={shown.size}" + shown.map(line => "\n{line}").join("")
}

fn totals(winders: [Winder], made: [Made]) -> Text {
  in_balls = made.sum(ball => ball.length())
  on_spindles = winders.sum(winder => winder.ball_length())
  (cut_out, scrap) = (winders.sum(winder => winder.cut_out), winders.sum(winder => winder.scrap))
  grades =
    ["first", "second", "short"].map(grade => "{grade}={made.count(ball => ball.grade == grade)}")
  "OK taken={winders.sum(winder => winder.taken)} wound={in_balls + on_spindles}"
    + " waste={cut_out + scrap} {grades.join(" ")} joins={made.sum(ball => ball.runs.size - 1)}"
    + " in_balls={in_balls} on_spindles={on_spindles} cut_out={cut_out} scrap={scrap}"
    + " flaws_cut={winders.sum(winder => winder.flaws_cut)}"
    + " flaws_passed={winders.sum(winder => winder.flaws_passed)}"
}
