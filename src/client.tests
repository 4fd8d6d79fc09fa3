// Helpers for the tests that send requests to a State and read its replies, as a client would.
import ./protocol
import ./requests
import ./state { State }

// ## Sending

// Handles a request as talk.stet does, and leaves the explanation out of a rejection.
pub fn send(edit state: State, line: Str) -> Text {
  var draft = copy state
  reply = respond(edit draft, line) catch reason { return "ERR {reason.word}" }
  state = draft
  reply
}

fn respond(edit state: State, line: Str) -> Text {
  match protocol.parse(line) {
    :query(query) => requests.answer(state, query)
    :command(command) => requests.carry_out(edit state, command)
    :what_if(tried) => requests.answer_what_if(state.histories(), tried)
    :blank => "OK"
  }
}

// Sends requests that must all be accepted.
pub fn send_all(edit state: State, lines: [Str]) {
  for line in lines { expect send(edit state, line).starts_with("OK") }
}

// A fresh frame of three spindles, once it has accepted these requests.
pub fn state_after(lines: [Str]) -> State {
  var state = State(3)
  send_all(edit state, lines)
  state
}

// Loads this many of the longest bobbins, which must all be accepted.
pub fn load_longest(edit state: State, address: Int, lot: Str, count: Int) {
  for _ in 0..count {
    expect send(edit state, "LOAD {address} {lot} 1000000").starts_with("OK bobbin=")
  }
}

// Sends a PACK, which must leave the report, the balls, their pieces and the clock as they were.
pub fn pack(edit state: State, order: Int) -> Text {
  before = records(edit state)
  reply = send(edit state, "PACK {order}")
  expect records(edit state) == before
  reply
}

fn records(edit state: State) -> List<Text> {
  var lines = all_lines(edit state, "BALLS")
  for number in 1..=state.ball_count() { lines.append(all_lines(edit state, "PIECES {number}")) }

  lines + [send(edit state, "REPORT"), "{field(send(edit state, "FRAME"), "clock")}"]
}

// ## Reading

pub fn field(reply: Str, name: Str) -> Int {
  numbers = reply.words().filter_map(word => word.strip_prefix("{name}=")?.to_int())
  numbers.first() else panic("no {name} in {reply}")
}

// Reads every page of a listing, as a client would.
pub fn all_lines(edit state: State, request: Str) -> List<Text> {
  var lines = List<Text>()
  loop {
    found = send(edit state, "{request} {lines.size}").lines()[1..].map(line => Text(line))
    if found.is_empty() { return lines }
    lines.append(found)
  }
}

pub fn order_line(edit state: State, number: Int) -> Text {
  send(edit state, "ORDERS {number - 1}").lines()[1]
}

pub fn packed_balls(edit state: State, order: Int) -> List<Int> {
  send(edit state, "PACKED {order}").lines()[1..].map(ball => field(ball, "ball"))
}
