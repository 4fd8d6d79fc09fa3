// winding-frame --port N [--spindles N] [--pace N]
//
// A simulated row of yarn winders, with a line-based protocol. README.md lists the commands.
import cli
import net
import shared_state
import tasks
import server/listener
import ./frame { SpindleCount }
import ./state { Shared }
import ./talk

type Pace = Int where 0 <= it <= 3_600

data Options is cli.Cli {
  port: net.Port,  // where to listen, on this machine
  spindles: SpindleCount = 12,  // how many spindles the row has
  pace: Pace = 1,  // the simulated seconds in each real one (with 0, only RUN moves the frame)
}

// Each second is due at a fixed time, so those that a busy server misses are made up.
fn keep_running(pace: Pace) {
  if pace == 0 { return }
  var due = Clock.monotonic() + 1s
  while tasks.sleep(max(due - Clock.monotonic(), 0s)) is :woke {
    due += 1s
    tasks.isolated(() => shared_state.change(Shared, (state, _) => state.run(pace))) catch why {
      Log.line("the frame couldn't run: {why}")
    }
  }
}

// The exit code is 2 for a bad option, and 1 for any other failure.
fn main() {
  options = cli.read<Options>("winding-frame")
  with Shared = state.new(options.spindles) {
    has_listened = listener.serve(
      "127.0.0.1",
      options.port,
      talk.options,
      port => Console.line("listening on 127.0.0.1:{port}"),
      connection => talk.handle_connection(edit connection),
      talk.send_goodbye,
      background: () => keep_running(options.pace),
    )
    if not has_listened { tasks.quit(1) }
  }
}
