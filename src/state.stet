// The state that all connections share. A change runs on a draft, so if it's rejected or panics,
// the state stays as it was.
import shared_state { Queue, SharedState, Visitor }
import ./balls { Recipe }
import ./carriage { Address }
import ./frame { Finished, Frame, Seconds, SpindleCount }
import ./limits { Limits }
import ./rejection { Rejection }
import ./yarn { Bobbin }

const max_bobbins = 10_000

const usual_recipe = Recipe { ball_length: 20_000, max_joins: 1, scrap_below: 1_000 }

pub shared port Shared = SharedState<State>

pub type State {
  pub readonly frame: Frame,
  rack: Queue<Finished> = Queue(),  // The finished balls, in order.
  bobbin_count: Int = 0,
}

pub fn State.new(spindle_count: SpindleCount) -> State {
  State { frame: Frame(spindle_count, usual_recipe, limits.usual) }
}

fn State.visit_tables(edit self, edit visitor: Visitor) { @rack.visit(edit visitor) }

pub fn new(spindle_count: SpindleCount) -> SharedState<State> {
  shared_state.new(State(spindle_count), State.visit_tables)
}

// Returns the bobbin's number.
pub fn State.load(edit self, address: Address, bobbin: Bobbin) -> Int fails Rejection {
  if @bobbin_count >= max_bobbins { fail Rejection.full }
  if @frame.load(address, @bobbin_count + 1, Frozen.of(bobbin)) is some(ball) {
    @rack.push_back(Finished { address, ball })
  }

  @bobbin_count += 1
  @bobbin_count
}

// Returns the ball's number.
pub fn State.doff(edit self, address: Address) -> Int fails Rejection {
  @rack.push_back(Finished { address, ball: @frame.doff(address) })
  @rack.size()
}

pub fn State.set_limits(edit self, in_force: Limits) { @frame.limits = in_force }

pub fn State.run(edit self, seconds: Seconds) {
  for finished in take @frame.run(seconds) { @rack.push_back(finished) }
}

pub fn State.ball_count(self) -> Size { @rack.size() }

// Balls are numbered from 1.
pub fn State.ball(self, number: Int) -> read Finished fails Rejection {
  @rack.get(number - 1) else fail Rejection.missing
}
