// The state that all connections share. A change runs on a draft, so if it's rejected or panics,
// the state stays as it was.
import shared_state { SharedState, Visitor }
import ./balls { Recipe }
import ./carriage { Address }
import ./frame { Frame, Seconds, SpindleCount }
import ./history { History, Loaded }
import ./ledger { Ledger }
import ./limits { Limit, Limits }
import ./orders { Finished, Order }
import ./rejection { Rejection }
import ./room
import ./yarn { Bobbin }

part shelf

const usual_recipe = Recipe { ball_length: 20_000, max_joins: 1, scrap_below: 1_000 }

pub shared port Shared = SharedState<State>

pub type State {
  pub readonly frame: Frame,
  rack: Ledger<Finished> = Ledger(),  // The finished balls, in order.
  bobbin_count: Int = 0,
  flaw_count: Int = 0,
}
  // The balls that are listed are the ones that the frame made, each once and in order.
  claim @rack.items == @frame.finished()

  // A filled order's bobbins stay only on a spindle that has a ball or a cut of it to finish.
  claim @frame.has_nothing_to_give_up()

  claim every spindle in @frame.spindles {
    every loaded in spindle.given { loaded.number <= @bobbin_count }
  }

  // Open orders last as long as their shift does.
  claim every method except [begin_shift] { @frame.book.has_kept_open_orders(old @frame.book) }

  // A bobbin and its flaws count for the rest of the shift, even if it's returned.
  claim every method except [begin_shift, load] {
    @bobbin_count == old @bobbin_count and @flaw_count == old @flaw_count
  }

pub fn State.new(
  spindle_count: SpindleCount,
  recipe: Recipe = usual_recipe,
  take in_force: Limits = limits.usual,
) -> State {
  State { frame: Frame(spindle_count, recipe, in_force) }
}

fn State.visit_tables(edit self, edit visitor: Visitor) {
  @rack.visit(edit visitor)
  @frame.visit_tables(edit visitor)
}

pub fn new(spindle_count: SpindleCount) -> SharedState<State> {
  shared_state.new(State(spindle_count), State.visit_tables)
}

// Forgets the last shift, apart from its limits. That's refused while there's yarn on the frame,
// which would otherwise vanish, and while an order is open, unless it may forget that too.
pub fn State.begin_shift(edit self, recipe: Recipe, may_forget: Bool) fails Rejection {
  spec is_bare = every spindle in old @frame.spindles {
    spindle.left() == 0 and spindle.core.pieces.is_empty()
  }

  spec are_all_filled = every index, order in old @frame.book.orders {
    (old @frame.book.progress)[index].packed == order.count
  }

  claim succeeds == (is_bare and (may_forget or are_all_filled))
  claim if fails :open { is_bare }
  claim if fails { identical(self, old self) }

  claim @frame.limits == old @frame.limits
  claim if succeeds {
    @frame.recipe == recipe
      and @frame.spindles.size == old @frame.spindles.size
      and @frame.clock == 0
      and @bobbin_count == 0
      and @flaw_count == 0
      and @frame.finished().is_empty()
      and @frame.book.orders.is_empty()
      and every given in @frame.given() { given.is_empty() }
  }

  if @frame.spindles.any(spindle => spindle.status() is not :empty) { fail Rejection.loaded }
  if @frame.spindles.any(spindle => not spindle.core.pieces.is_empty()) {
    fail Rejection.unfinished
  }

  if not may_forget and @frame.book.has_open_order() { fail Rejection.open }

  self = State(@frame.spindles.size, recipe, @frame.limits)
}

spec fn State.settings(self) -> (Recipe, [Limit]) { (@frame.recipe, @frame.limits) }

// Returns the order's number.
pub fn State.place(edit self, order: Order) -> Int fails Rejection {
  claim @settings() == old @settings()
  claim @has_kept_shelf(old self)
  claim if succeeds {
    @frame.book.orders == old @frame.book.orders + [Frozen.of(order)]
      and result == @frame.book.orders.size
  }

  @frame.place(order)
}

// Loads a bobbin for an order, or else for stock, and returns the bobbin's number.
pub fn State.load(edit self, address: Address, bobbin: Frozen<Bobbin>, order: Int? = none) -> Int
    fails Rejection {
  proved require if order is some(number) {
    @frame.book.orders.get(number - 1) is some(placed) and placed.lot == bobbin.lot
  }

  claim @settings() == old @settings()
  claim @has_kept_shelf(old self)
  claim if succeeds {
    @frame.given()[address - 1]
      == old @frame.given()[address - 1]
        + [Loaded { number: result, bobbin, job: @frame.job(order) }]
  }

  // No other bobbin of the shift has its number.
  claim if succeeds { result == @bobbin_count == old @bobbin_count + 1 }
  claim if succeeds {
    every given in old @frame.given() {
      every loaded in given { loaded.number != result }
    }
  }

  // Unless its order is filled, it's refused as full exactly when it would pass one of the limits.
  spec fits = old @bobbin_count + 1 <= 10_000
    and old @flaw_count + bobbin.flaws.size <= 500_000
    and room.balls_in_hand(old @frame, bobbin.length, order) <= 200_000
  spec is_filled = order is some(number) and (old @frame.book).is_filled(number)
  claim (fails :full) == (not is_filled and not fits)
  claim succeeds == (not is_filled and fits and address <= @frame.spindles.size)
  claim if succeeds { @flaw_count == old @flaw_count + bobbin.flaws.size }

  job = @frame.job(order)
  if not room.fits(@frame, @bobbin_count, @flaw_count, bobbin.value, order) { fail Rejection.full }
  number = @bobbin_count + 1
  if @frame.load(address, number, bobbin, job) is some(ball) { @rack.push(ball) }

  @flaw_count += bobbin.flaws.size
  @bobbin_count = number
  number
}

// Returns the ball's number, if there was one to take off.
pub fn State.doff(edit self, address: Address) -> Int? fails Rejection {
  claim @settings() == old @settings()
  claim @has_kept_shelf(old self)

  // The spindle is left bare, and the number is that of the ball that was on it.
  claim if succeeds {
    pieces = (old @frame.spindles)[address - 1].core.pieces
    @frame.spindles[address - 1].core.pieces.is_empty() and match result {
      some(number) =>
        number == @frame.finished().size and @frame.finished()[number - 1].ball.pieces == pieces
      none => pieces.is_empty()
    }
  }

  ball = @frame.doff(address)
  @rack.push(try ball)
  @rack.size()
}

pub fn State.set_limits(edit self, in_force: Limits) {
  claim @settings() == (old @frame.recipe, in_force)
  claim @has_kept_shelf(old self)

  @frame.limits = in_force
}

pub fn State.run(edit self, seconds: Seconds) {
  claim @settings() == old @settings() and @frame.clock == old @frame.clock + seconds
  claim @has_kept_shelf(old self)

  finished = @frame.run(seconds)
  spec added = finished
  for index, each in take finished {
    invariant @rack.items == old @rack.items + added[..index]

    @rack.push(each)
  }
}

pub fn State.ball_count(self) -> Size {
  claim result == @frame.finished().size

  @rack.size()
}

// Balls are numbered from 1.
pub fn State.ball(self, number: Int) -> read Finished fails Rejection {
  claim succeeds == (1 <= number <= @frame.finished().size)
  claim if succeeds { result == @frame.finished()[number - 1] }

  // Its pieces are good yarn from the bobbins that its spindle was given.
  claim if succeeds {
    spindle = @frame.spindles[result.address - 1]
    balls.are_good_yarn(result.ball.pieces, result.ball.job, spindle.spent + spindle.feeds)
  }

  @rack.get(number - 1) else fail Rejection.missing
}

pub fn State.histories(self) -> List<History> {
  claim result.size == @frame.spindles.size
  claim every index, spindle in @frame.spindles {
    result[index].bobbins == spindle.given and result[index].taken == spindle.tally.taken
  }

  @frame.spindles.map(spindle => spindle.history())
}
