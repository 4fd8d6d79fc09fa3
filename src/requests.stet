// Carries out each request, and words its reply. README.md explains the replies' fields.
import ./balls { Piece }
import ./carriage { Address }
import ./frame { Frame }
import ./history { History }
import ./limits { Limit }
import ./orders { Book, Finished }
import ./packed
import ./protocol { Command, Query }
import ./rejection { Rejection }
import ./state { State }
import ./tally { Tally }
import ./what_if
import ./yarn { Bobbin, Lot }

const page_size = 100

pub fn carry_out(edit state: State, command: Command) -> Text fails Rejection {
  // An open order is never forgotten, except by a SHIFT that says so.
  claim command is :begin_shift(_, true)
    or state.frame.book.has_kept_open_orders(old state.frame.book)

  match command {
    :begin_shift(recipe, may_forget) => {
      state.begin_shift(recipe, may_forget)
      "OK"
    }
    :place(order) => "OK order={state.place(order)}"
    :load(address, purpose, strand) => {
      (lot, order): (Lot, Int?) = match purpose {
        :stock(named) => (named, none)
        :order(number) => (state.frame.book.order(number).lot, number)
      }

      "OK bobbin={state.load(address, Frozen.of(Bobbin(lot, strand)), order)}"
    }
    :set_limits(in_force) => {
      state.set_limits(in_force)
      "OK"
    }
    :run(seconds) => {
      state.run(seconds)
      "OK clock={state.frame.clock} balls={state.ball_count()}"
    }
    :doff(address) => if state.doff(address) is some(number) {
      "OK ball={number}"
    } else {
      "OK ball=*"
    }
    :pack(order) => {
      added = state.pack(order)
      "OK added={added} packed={state.frame.book.progress[order - 1].packed}"
    }
  }
}

pub fn answer(state: State, query: Query) -> Text fails Rejection {
  match query {
    :limits => "OK {describe_limits(state.frame.limits)}"
    :poll(address) => "OK {describe_spindle(state.frame, address)}"
    :frame => "OK {describe_frame(state.frame)}"
    :report => "OK {describe_tally(state.frame.total())}"
    :balls(after) =>
      page(state.ball_count(), after, number => describe_ball(number, state.ball(number)))
    :pieces(ball, after) => {
      pieces = state.ball(ball).ball.pieces
      page(pieces.size, after, number => describe_piece(number, pieces[number - 1]))
    }
    :orders(after) => {
      book = state.frame.book
      page(book.orders.size, after, number => describe_order(book, number))
    }
    :packed(order, after) => {
      numbers = packed.page(state, order, after, page_size)
      page(numbers.size, 0, line => describe_ball(numbers[line - 1], state.ball(numbers[line - 1])))
    }
  }
}

pub fn answer_what_if(histories: [History], tried: [Limit]) -> Text {
  "OK {describe_tally(what_if.total(histories, tried))}"
}

// Lists the items that follow number `after`, of those numbered from 1 to `count`.
fn page(count: Size, after: Size, describe: fn(Int) -> Text fails Rejection) -> Text {
  lines = (count - after).clamp(0, page_size)
  var reply = "OK lines={lines}"
  for line in 1..=lines { reply.add("\n{describe(after + line)}") }

  reply
}

fn describe_limits(in_force: [Limit]) -> Text {
  if in_force.is_empty() { return "none" }
  in_force.map(limit => "{limit.thickness}x{limit.length}").join(" ")
}

fn describe_spindle(frame: Frame, address: Address) -> Text {
  spindle = frame.spindle(address)
  "status={spindle.status().name} lot={spindle.lot() else "*"} bobbins={spindle.feeds.size}"
    + " left={spindle.left()} ball_length={spindle.core.length} ball_joins={spindle.core.joins()}"
    + " {describe_balance(spindle.tally)}"
}

fn describe_balance(tally: Tally) -> Text {
  "taken={tally.taken} wound={tally.wound()} waste={tally.waste()}"
}

fn describe_frame(frame: Frame) -> Text {
  Frame { recipe, carriage: splicer, .. } = frame
  calls: Text = if splicer.calls.is_empty() {
    "*"
  } else {
    splicer.calls.map(address => "{address}").join(",")
  }

  "clock={frame.clock} spindles={frame.spindles.size} ball_length={recipe.ball_length}"
    + " max_joins={recipe.max_joins} scrap_below={recipe.scrap_below}"
    + " carriage={splicer.status().name} at={splicer.position} calls={calls} waited={frame.waited}"
}

fn describe_tally(tally: Tally) -> Text {
  "{describe_balance(tally)} first={tally.first} second={tally.second} short={tally.short}"
    + " joins={tally.joins} in_balls={tally.in_balls} on_spindles={tally.on_spindles}"
    + " cut_out={tally.cut_out} scrap={tally.scrap}"
    + " flaws_cut={tally.flaws_cut} flaws_passed={tally.flaws_passed}"
}

fn describe_ball(number: Int, finished: Finished) -> Text {
  Finished { address, ball, .. } = finished
  "ball={number} spindle={address} lot={ball.lot()} length={ball.length} joins={ball.joins()}"
    + " grade={ball.grade.name}"
}

fn describe_piece(number: Int, piece: Piece) -> Text {
  "piece={number} bobbin={piece.bobbin} start={piece.start} length={piece.length}"
}

fn describe_order(book: Book, number: Int) -> Text {
  (order, progress) = (book.order(number), book.progress[number - 1])
  status = if book.is_filled(number) { "filled" } else { "open" }
  "order={number} shop={order.shop} lot={order.lot} count={order.count} status={status}"
    + " packed={progress.packed} spare={progress.spare} second={progress.second}"
    + " short={progress.short} taken={progress.taken} waste={progress.waste}"
    + " returned={progress.returned}"
}
