// Carries out each request, and words its reply. README.md explains the replies' fields.
import ./carriage { Address }
import ./frame { Frame }
import ./limits { Limit }
import ./protocol { Command, Query }
import ./rejection { Rejection }
import ./state { State }
import ./tally { Tally }

pub fn carry_out(edit state: State, command: Command) -> Text fails Rejection {
  match command {
    :load(address, bobbin) => "OK bobbin={state.load(address, bobbin)}"
    :set_limits(in_force) => {
      state.set_limits(in_force)
      "OK"
    }
    :run(seconds) => {
      state.run(seconds)
      "OK clock={state.frame.clock} balls={state.ball_count()}"
    }
  }
}

pub fn answer(state: State, query: Query) -> Text fails Rejection {
  match query {
    :limits => "OK {describe_limits(state.frame.limits)}"
    :poll(address) => "OK {describe_spindle(state.frame, address)}"
    :frame => "OK {describe_frame(state.frame)}"
  }
}

fn describe_limits(in_force: [Limit]) -> Text {
  if in_force.is_empty() { return "none" }
  in_force.map(limit => "{limit.thickness}x{limit.length}").join(" ")
}

fn describe_spindle(frame: Frame, address: Address) -> Text {
  spindle = frame.spindle(address)
  "status={spindle.status().name} lot={spindle.lot() else "*"} bobbins={spindle.feeds.size}"
    + " left={spindle.left()} ball_length={spindle.core.length} ball_joins={spindle.core.joins()}"
    + " {describe_balance(spindle.tally)}"
}

fn describe_balance(tally: Tally) -> Text {
  "taken={tally.taken} wound={tally.wound()} waste={tally.waste()}"
}

fn describe_frame(frame: Frame) -> Text {
  Frame { recipe, carriage: splicer, .. } = frame
  calls: Text = if splicer.calls.is_empty() {
    "*"
  } else {
    splicer.calls.map(address => "{address}").join(",")
  }

  "clock={frame.clock} spindles={frame.spindles.size} ball_length={recipe.ball_length}"
    + " max_joins={recipe.max_joins} scrap_below={recipe.scrap_below}"
    + " carriage={splicer.status().name} at={splicer.position} calls={calls} waited={frame.waited}"
}
