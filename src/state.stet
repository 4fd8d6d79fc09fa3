// The state that all connections share. A change runs on a draft, so if it's rejected or panics,
// the state stays as it was.
import shared_state { Queue, SharedState, Visitor }
import ./limits { Limits }
import ./rejection { Rejection }
import ./yarn { Bobbin }

const max_bobbins = 10_000

pub shared port Shared = SharedState<State>

data Loaded { address: Int, bobbin: Bobbin }

pub type State { pub limits: Limits = limits.usual, bobbins: Queue<Loaded> = Queue() }

fn State.visit_tables(edit self, edit visitor: Visitor) { @bobbins.visit(edit visitor) }

pub fn new() -> SharedState<State> { shared_state.new(State {}, State.visit_tables) }

// Returns the bobbin's number.
pub fn State.load(edit self, address: Int, bobbin: Bobbin) -> Int fails Rejection {
  if @bobbins.size() >= max_bobbins { fail Rejection.full }
  @bobbins.push_back(Loaded { address, bobbin })
  @bobbins.size()
}
