// Runs the built server at its largest sizes, with real sockets and many clients.
import exec
import net
import settings
import tasks
import server/listener

const spindles = 64

fn ask(edit connection: listener.Connection, request: Str) -> Text {
  connection.send("{request}\n")
  connection.read_line(1_000).utf8_lossy()
}

fn check(edit connection: listener.Connection, request: Str, expected: Str) {
  reply = ask(edit connection, request)
  if not reply.contains(expected) { panic("{request.first_bytes(40)} got {reply}") }
}

fn field(reply: Str, name: Str) -> Int {
  numbers = reply.words().filter_map(word => word.strip_prefix("{name}=")?.to_int())
  numbers.first() else panic("no {name} in {reply}")
}

// Winds all the yarn, and checks that winding it again under the same limits gives the same.
fn finish_shift(edit mill: listener.Connection, length: Int) {
  while field(ask(edit mill, "REPORT"), "taken") < length { check(edit mill, "RUN 86400", "OK") }
  for address in 1..=spindles { check(edit mill, "DOFF {address}", "OK") }

  limits = ask(edit mill, "LIMITS").trim_prefix("OK ")
  check(edit mill, "WHATIF {limits}", ask(edit mill, "REPORT"))
}

// The most bobbins, flaws and balls that a shift may have, with every flaw cut.
fn fullest_shift(edit mill: listener.Connection) {
  check(edit mill, "SHIFT 1000 1 0", "OK")
  check(edit mill, "LIMITS 101x1 99x1", "OK")
  for n in 0..10_000 {
    check(edit mill, "MAKE {1 + n % spindles} {"a".repeat(32)} 20000 50 {n}", "OK")
  }

  check(edit mill, "LOAD 1 red 1", "ERR full")
  finish_shift(edit mill, 200_000_000)
  check(edit mill, "REPORT", " flaws_cut=500000 ")
}

// One ball with all of a shift's flaws as joins.
fn most_joined_ball(edit mill: listener.Connection) {
  check(edit mill, "SHIFT 1000000 1000 0", "OK")
  flaws = List.filled_by(1_000, n => "{2 * n + 1}:1000x1").join(" ")
  for _ in 0..500 { check(edit mill, "LOAD 1 red 2000 {flaws}", "OK") }
  finish_shift(edit mill, 1_000_000)
  check(edit mill, "REPORT", " short=1 joins=499999 ")
  check(edit mill, "PIECES 1 500000", "OK lines=0")
}

// Reads a listing's lines.
fn list(edit mill: listener.Connection, request: Str) -> List<Text> {
  var lines = List<Text>()
  for _ in 0..field(ask(edit mill, request), "lines") {
    lines.push(mill.read_line(1_000).utf8_lossy())
  }

  lines
}

// The most orders, bobbins, flaws and balls, with every order filled and some of its yarn returned.
fn most_orders(edit mill: listener.Connection) {
  check(edit mill, "SHIFT 20000 1 1000", "OK")
  name = "a".repeat(32)
  for _ in 0..1_000 {
    check(edit mill, "ORDER {name} {name} 150 1000 1000 0", "OK")
  }

  check(edit mill, "ORDER ann red 1 1000 0 0", "ERR full")
  for n in 0..10_000 {
    check(edit mill, "MAKE {1 + n % spindles} #{1 + n / 10} 20000 50 {n}", "OK")
  }

  while not ask(edit mill, "FRAME").contains(" calls=* ") { check(edit mill, "RUN 86400", "OK") }

  var taken = 0
  for after in 0..1_000 by 100 {
    for order in list(edit mill, "ORDERS {after}") {
      if field(order, "packed") != 150
          or field(order, "taken") + field(order, "returned") != 200_000 {
        panic("an order came out wrong: {order}")
      }

      taken += field(order, "taken")
    }
  }

  for order in [1, 1_000] {
    if list(edit mill, "PACKED {order}").size != 100 { panic("order {order} lacks balls") }
  }

  check(edit mill, "REPORT", "OK taken={taken} ")
  finish_shift(edit mill, taken)
}

// The most yarn that a shift can load, with nearly all of it returned.
fn most_returned(edit mill: listener.Connection) {
  check(edit mill, "SHIFT 20000 1 1000", "OK")
  for order in 1..=1_000 {
    check(edit mill, "ORDER ann red 100 1000 1000 0", "OK")
    for n in 10 * (order - 1)..10 * order {
      check(edit mill, "MAKE {1 + n % spindles} #{order} 1000000 50 {n}", "OK")
    }

    check(edit mill, "RUN 600", "OK")
  }

  check(edit mill, "LOAD 1 red 1", "ERR full")
  var taken = 0, returned = 0
  for after in 0..1_000 by 100 {
    orders = list(edit mill, "ORDERS {after}")
    taken += orders.sum(order => field(order, "taken"))
    returned += orders.sum(order => field(order, "returned"))
  }

  if taken + returned != 10_000_000_000 { panic("took {taken} and returned {returned}") }
  finish_shift(edit mill, taken)
}

// One order for all of a shift's balls, read a page at a time.
fn largest_order(edit mill: listener.Connection) {
  check(edit mill, "SHIFT 20000 1 1000", "OK")
  check(edit mill, "ORDER ann red 200000 1000 0 0", "OK")
  for n in 0..200 { check(edit mill, "LOAD {1 + n % spindles} #1 1000000", "OK") }
  check(edit mill, "LOAD 1 red 1", "ERR full")
  finish_shift(edit mill, 200_000_000)
  check(edit mill, "LOAD 1 #1 1", "ERR filled")
  for after in 0..200_000 by 100 {
    numbers = list(edit mill, "PACKED 1 {after}").map(ball => field(ball, "ball"))
    if numbers != List.filled_by(100, n => after + n + 1) { panic("wrong balls after {after}") }
  }
}

// One PACK of nearly all a shift's balls, which fills an order that has the rest of its bobbins.
fn fullest_shelf(edit mill: listener.Connection) {
  check(edit mill, "SHIFT 1000 1000 0", "OK")
  check(edit mill, "LIMITS 101x1 99x1", "OK")
  for n in 0..5_000 {
    check(edit mill, "MAKE {1 + n % spindles} red 39000 100 {n}", "OK")
  }

  finish_shift(edit mill, 195_000_000)
  report = ask(edit mill, "REPORT")
  count = field(report, "first") - 1

  check(edit mill, "ORDER ann red {count} 1000 1000 0", "OK")
  for _ in 0..2 { check(edit mill, "ORDER bob red 2 1000 1000 0", "OK") }
  for n in 0..5_000 { check(edit mill, "LOAD {1 + n % spindles} #1 1000", "OK") }
  check(edit mill, "PACK 1", "OK added={count} packed={count}")
  check(edit mill, "PACK 2", "OK added=1 packed=1")
  check(edit mill, "PACK 3", "OK added=0 packed=0")
  check(edit mill, "REPORT", report)
  check(edit mill, "FRAME", " calls=* ")
  if field(list(edit mill, "ORDERS")[0], "returned") != 5_000_000 { panic("yarn wasn't returned") }
}

// Clients load, run and poll at once, and each sees the yarn add up.
fn busy_shift(edit mill: listener.Connection, port: net.Port) {
  check(edit mill, "SHIFT 20000 1 1000 forget", "OK")
  check(edit mill, "LIMITS 300x1 200x4 140x40 60x10", "OK")
  _ = tasks.map_index(spindles, index => {
    socket = net.connect("127.0.0.1", port)
    var client = listener.wrap_outgoing(socket.id(), 60s)
    for n in 0..10 {
      check(edit client, "MAKE {index + 1} lot-{n / 4} 1000000 100 {index * 10 + n}", "OK")
      check(edit client, "RUN 30", "OK")
      for request in ["POLL {index + 1}", "REPORT", "WHATIF 200x2"] {
        reply = ask(edit client, request)
        if field(reply, "taken") != field(reply, "wound") + field(reply, "waste") {
          panic("yarn went missing: {reply}")
        }
      }
    }
  })

  finish_shift(edit mill, spindles * 10 * 1_000_000)
}

// The server mustn't start, and has to say which option is wrong.
fn refuse_options(program: Str, options: [Text], wrong: Str) {
  ended = exec.run(exec.any_program(program, options), timeout: 10s)
  error = ended.error.utf8_lossy()
  if ended.status is not :exited(2) or not error.contains(wrong) {
    panic("{options} ended with {ended.code()}: {error}")
  }
}

fn main() {
  program = Env.get("PROGRAM") else panic("PROGRAM isn't set")
  port = settings.port("PORT") else panic("PORT isn't set")
  refuse_options(program, [], "--port")
  for (option, value) in [("--spindles", "0"), ("--spindles", "65"), ("--pace", "3601")] {
    refuse_options(program, ["--port", "{port}", option, value], option)
  }

  command =
    exec.any_program(program, ["--port", "{port}", "--spindles", "{spindles}", "--pace", "0"])
  :started(server) = exec.start(command, exec.Start { output: :pipe, error: :inherit })
    else panic("the server didn't start")
  if Exec.stream(server, :output)?.next() is none { panic("the server didn't start") }

  socket = net.connect("127.0.0.1", port)
  var mill = listener.wrap_outgoing(socket.id(), 60s)
  fullest_shift(edit mill)
  most_joined_ball(edit mill)
  most_orders(edit mill)
  most_returned(edit mill)
  largest_order(edit mill)
  fullest_shelf(edit mill)
  busy_shift(edit mill, port)

  if exec.stop(server, :term, 10s) is not :exited(0) { panic("the server didn't stop cleanly") }
}
