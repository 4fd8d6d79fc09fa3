// These tests run the real main on a simulated network and clock.
import sim
import tasks
import server/scenarios { checkpoint, send_sigterm, wait, write_bytes }

with scenarios

// Starts a frame that only RUN moves.
fn with_server(scenario: fn()) {
  scenarios.run(main, settings: ["--port", "8090", "--pace", "0"], scenario)
}

// Sends a request on the named connection, which stays open, and returns the reply.
fn send(connection: Str, request: Str) -> Text {
  write_bytes(connection, "{request}\n", 10s).bytes().utf8_lossy().trim_end()
}

const readme: [u8] = embed "../README.md"

test "README.md's session runs as it's shown" {
  // Each request is an indented line that begins with >, and its reply is on the lines below.
  exchanges = readme.utf8_lossy().split_text("\n    > ").map(text => Text(text))[1..]
  expect not exchanges.is_empty()
  scenarios.run(main, settings: ["--port", "8090", "--spindles", "4", "--pace", "0"], () => {
    for exchange in exchanges {
      shown = exchange.cut_text("\n\n").0.lines().map(line => line.trim())
      expect send("mill", shown[0]) == shown[1..].join("\n")
    }
  })
}

test "the frame runs by itself at its pace, and still shuts down" {
  scenarios.run(main, settings: ["--port", "8090", "--pace", "10"], () => {
    expect send("mill", "LOAD 1 red 900000") == "OK bobbin=1"
    wait(5200ms)
    expect send("mill", "FRAME").starts_with("OK clock=50 ")
    expect send("mill", "REPORT").starts_with("OK taken=23000 wound=23000 waste=0 first=1 ")

    since = checkpoint()
    send_sigterm()
    expect since.exit_codes() == [0]
  })
}

test "the frame makes up the time for which the server was busy" {
  scenarios.run(main, settings: ["--port", "8090", "--pace", "10"], () => {
    expect send("mill", "LOAD 1 red 900000") == "OK bobbin=1"
    wait(1200ms)
    sim.block_core(3s)
    wait(1s)
    expect send("mill", "FRAME").starts_with("OK clock=50 ")
    expect send("mill", "REPORT").starts_with("OK taken=23000 ")
  })
}

type Milliseconds = Int where 0 <= it <= 5_000

data Spell { free: Milliseconds, busy: Milliseconds }

test "however the server is held up, the clock is the pace times the real seconds" (
  pace: Pace,
  spells: [Spell; 4],
) {
  scenarios.run(main, settings: ["--port", "8090", "--pace", "{pace}"], () => {
    started = Clock.monotonic()
    for spell in spells {
      wait(1ms * spell.free)
      sim.block_core(1ms * spell.busy)

      // It's asked halfway through the next second, so that there's just one right answer.
      seconds = (Clock.monotonic() - started).seconds() + 1
      wait(started + 1s * seconds + 500ms - Clock.monotonic())
      expect send("mill", "FRAME").starts_with("OK clock={pace * seconds} ")
    }
  })
}

test "every client sees the limits that one sets" {
  with_server(() => {
    expect send("mill", "LIMITS") == "OK 300x1 200x4 140x40 60x10"
    expect send("mill", "LIMITS 250x2 50x5") == "OK"
    expect send("office", "LIMITS") == "OK 250x2 50x5"
    expect send("mill", "LIMITS none") == "OK"
    expect send("office", "LIMITS") == "OK none"
  })
}

test "a shift's records begin again with the next" {
  with_server(() => {
    for lot in ["red", "blue"] {
      expect send("mill", "SHIFT 1000 0 0") == "OK"
      expect send("mill", "LOAD 5 {lot} 1010 500:400x10") == "OK bobbin=1"
      expect send("mill", "RUN 60") == "OK clock=60 balls=1"
      expect send("office", "BALLS")
        == "OK lines=1\nball=1 spindle=5 lot={lot} length=1000 joins=1 grade=second"
      expect send("office", "WHATIF none").starts_with("OK taken=1010 wound=1010 waste=0 first=1 ")
    }
  })
}

test "a rejected request leaves the connection open" {
  with_server(() => {
    expect send("mill", "LOAD 1 red 0") == "ERR bad an argument is malformed or out of range"
    expect send("mill", "LOAD 1 red 100") == "OK bobbin=1"
  })
}

test "a line that isn't a command closes the connection, and the lines after it aren't run" {
  with_server(() => {
    reply = write_bytes("stranger", "HELLO\nLOAD 1 red 100\n", 1s)
    expect reply.bytes() == "ERR unknown there's no such command\n"
    expect reply.is_closed()
    expect send("mill", "LOAD 1 red 100") == "OK bobbin=1"
  })
}

test "a blank line gets OK, and the lines after it are run" {
  with_server(() => {
    reply = write_bytes("mill", "LOAD 1 red 1000\n\n  \t\n\r\nLOAD 1 red 1000\n", 1s)
    expect reply.bytes().utf8_lossy() == "OK bobbin=1\nOK\nOK\nOK\nOK bobbin=2\n"
    expect not reply.is_closed()
  })
}

test "a blank line doesn't let in a client that speaks another protocol" {
  with_server(() => {
    reply = write_bytes("stranger", "\nPOST / HTTP/1.1\n\nLOAD 1 red 1000\n", 1s)
    expect reply.bytes().utf8_lossy() == "OK\nERR unknown there's no such command\n"
    expect reply.is_closed()
    expect send("mill", "POLL 1").contains(" bobbins=0 ")
  })
}

type Space = Char where it.is_space() and it != '\n'
type LineKind = blank | load | refused | stranger

// The white space is all of a blank line, and comes before a stranger's word.
data FileLine { kind: LineKind, spaces: List<Space>, has_cr: Bool }

test "each line of a file gets its reply, up to the first that's neither blank nor a command" (
  lines: [FileLine; 8],
) {
  var file = "", replies = "", loaded = 0, is_closed = false
  for line in lines {
    spaces = line.spaces.map(space => "{space}").join("")
    (request, reply): (Text, Text) = match line.kind {
      :blank => (spaces, "OK")
      :load => ("LOAD 1 red 9", "OK bobbin={loaded + 1}")
      :refused => ("LOAD 1 #1 9", "ERR missing there's no such order")
      :stranger => ("{spaces}HELLO", "ERR unknown there's no such command")
    }

    file.add("{request}{if line.has_cr { "\r" } else { "" }}\n")
    if is_closed { continue }
    replies.add("{reply}\n")
    if line.kind is :load { loaded += 1 }
    is_closed = line.kind is :stranger
  }

  with_server(() => {
    reply = write_bytes("mill", file, 1s)
    expect reply.bytes().utf8_lossy() == replies
    expect reply.is_closed() == is_closed
    expect send("office", "POLL 1").contains(" bobbins={loaded} ")
  })
}

test "a line that's too long is refused" {
  with_server(() => {
    expect send("mill", "LOAD 1 red 100{" ".repeat(33_000)}") == "ERR long the line is too long"
  })
}

test "a line that's cut off or takes over 30 seconds isn't carried out" {
  with_server(() => {
    _ = write_bytes("gone", "LOAD 1 red 3", 1s)
    scenarios.close("gone")

    expect not write_bytes("slow", "LOAD 1 red 3", 29s).is_closed()
    expect write_bytes("slow", "0", 2s).is_closed()
    expect send("mill", "LOAD 1 red 300") == "OK bobbin=1"
  })
}

test "a connection is closed after five silent minutes" {
  with_server(() => {
    expect send("mill", "LIMITS none") == "OK"
    wait(280s)
    expect send("mill", "LIMITS") == "OK none"
    wait(301s)
    expect write_bytes("mill", "LIMITS\n", 1s).is_closed()
  })
}

test "bobbins that are loaded at once get different numbers" {
  with_server(() => {
    replies = simulate(only: [], () => tasks.map_index(3, i => send("client-{i}", "LOAD 1 red 9")))
    expect replies.sorted() == ["OK bobbin=1", "OK bobbin=2", "OK bobbin=3"]
  })
}

test "a bobbin that's loaded as a shift begins is never lost" {
  with_server(() => {
    _ = simulate(
      only: [],
      () => tasks.map(["SHIFT 1000 0 0", "LOAD 1 red 9"], line => send(line, line)),
    )
    expect send("mill", "POLL 1").contains(" bobbins=1 left=9 ")
  })
}

test "an order that's placed as a shift begins is never lost" {
  with_server(() => {
    _ = simulate(
      only: [],
      () => tasks.map(["ORDER ann red 1 1000 0 0", "SHIFT 1000 0 0"], line => send(line, line)),
    )
    expect send("mill", "ORDERS").starts_with("OK lines=1\norder=1 shop=ann ")
  })
}

test "clients that order, load and run at once get their own orders, and no yarn is lost" {
  with_server(() => {
    expect send("mill", "ORDER ann red 2 1000 0 0") == "OK order=1"
    replies = simulate(only: [], () => tasks.map_index(3, i => {
      placed = send("client-{i}", "ORDER bob blue 1 1000 0 0")
      loaded = send("client-{i}", "LOAD {i + 1} #1 5000")
      expect send("client-{i}", "RUN 60").starts_with("OK")
      (placed, loaded)
    }))

    expect replies.map(reply => reply.0).sorted() == ["OK order=2", "OK order=3", "OK order=4"]

    // A bobbin either comes before the order is filled, or is refused.
    accepted = replies.count(reply => reply.1.starts_with("OK bobbin="))
    expect replies.count(reply => reply.1 == "ERR filled the order has been filled") == 3 - accepted
    expect send("mill", "ORDERS")
      .lines()[1]
      .ends_with(
        " packed=2 spare=0 second=0 short=0 taken=2000 waste=0 returned={5_000 * accepted - 2_000}"
      )
  })
}

test "clients that PACK at once never get the same ball" {
  with_server(() => {
    for line in ["SHIFT 1000 0 0", "LOAD 1 red 5000", "RUN 60"] {
      expect send("mill", line).starts_with("OK")
    }

    for order in 1..=3 {
      expect send("mill", "ORDER ann red 2 1000 0 0") == "OK order={order}"
    }

    replies = simulate(only: [], () => tasks.map_index(3, i => send("client-{i}", "PACK {i + 1}")))
    expect replies.sorted() == ["OK added=1 packed=1", "OK added=2 packed=2", "OK added=2 packed=2"]

    var packed = List<Text>()
    for order in 1..=3 {
      for line in send("mill", "PACKED {order}").lines()[1..] { packed.push(line) }
    }

    expect "OK lines=5\n{packed.sorted().join("\n")}" == send("mill", "BALLS")
  })
}

test "ERR missing explains whether it's an order that's missing, or a spindle or a ball" {
  with_server(() => {
    expect send("mill", "PACKED 1") == "ERR missing there's no such order"
    expect send("mill", "POLL 13") == "ERR missing there's no such spindle or ball"
  })
}

test "a line with two mistakes is told of just one" {
  scenarios.run(main, settings: ["--port", "8090", "--pace", "0", "--spindles", "3"], () => {
    for (line, error) in [
      ("LOAD 65 red 0", "missing"),
      ("LOAD 65 red 100 5", "bad"),
      ("MAKE 65 red 0 0 1", "bad"),
      ("LOAD 4 red 100 99:200x2", "misplaced"),
      ("LOAD 1 #9 100 99:200x2", "misplaced"),
    ] {
      expect send("mill", line).starts_with("ERR {error} ")
    }

    expect send("mill", "LOAD 4 #9 100") == "ERR missing there's no such order"
    expect send("mill", "LOAD 65 #9 100") == "ERR missing there's no such spindle or ball"
    expect send("mill", "LOAD 1 red 100") == "OK bobbin=1"
  })
}

test "a shutdown doesn't wait for an idle client" {
  with_server(() => {
    expect send("mill", "LOAD 1 red 100") == "OK bobbin=1"
    since = checkpoint()
    send_sigterm()
    expect since.exit_codes() == [0]
    expect checkpoint().at - since.at < 1000
  })
}
