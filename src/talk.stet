// Handles one connection: it reads each line, carries out the request, and sends the reply.
import cores
import net
import shared_state
import server/listener
import ./protocol { Request }
import ./rejection { Rejection }
import ./requests
import ./state { Shared }

const max_line_size = 32_768  // This has room for a LOAD with all of its flaws.

pub const options: listener.Options = listener.Options {
  idle_timeout: 5m,
  request_read_timeout: 30s,
  shutdown_timeout: 4s,
  memory_per_connection: 8 * max_line_size,
}

pub fn handle_connection(edit connection: listener.Connection) {
  loop {
    connection.mark_idle()  // A shutdown doesn't wait for a connection that is between requests.
    line = connection.read_line(max_line_size)
    reply = respond(protocol.parse(line)) catch reason {
      connection.send(error_line(reason))

      // The client may be speaking another protocol, so its later lines mustn't run as commands.
      if reason is :unknown { return }
      continue
    }

    connection.send("{reply}\n")
  }
}

fn respond(request: Request) -> Text fails Rejection {
  // Asking changes nothing.
  claim if request is not :command(_) { shared_state.change never called }

  match request {
    :query(query) => shared_state.read(Shared, state => requests.answer(state, query))
    :command(command) =>
      shared_state.change(Shared, (state, _) => requests.carry_out(edit state, command))
    :what_if(tried) => {
      // A long shift takes a while to wind again, and polls shouldn't have to wait for that.
      histories = shared_state.read(Shared, state => state.histories())
      cores.compute(() => requests.answer_what_if(histories, tried)) else fail Rejection.busy
    }
    :blank => "OK"
  }
}

fn error_line(reason: Rejection) -> Text { "ERR {reason.word} {reason.explanation}\n" }

pub fn send_goodbye(socket: net.Conn, reason: listener.EndReason) {
  match reason {
    :full => _ = Net.write(socket, error_line(:busy))
    :too_long => _ = Net.write(socket, error_line(:long))
    :draining | :idle | :stopped(_) | :closed | :aborted => {}
  }
}
