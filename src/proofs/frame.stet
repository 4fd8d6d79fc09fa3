// Lemmas for the frame's claims on its finished balls, and on the yarn that's left for each order.
part of frame

// ## Adding up the balls a spindle at a time gives the same as in the order they came

proof fn spindles_count_every_ball(frame: Frame) {
  spec spindles = frame.spindles
  spec made = frame.finished().map(each => each.ball)
  claim spindles.sum(each => each.tally.first) == made.count(ball => ball.grade is :first) by {
    adds_up(frame, ball => if ball.grade is :first { 1 } else { 0 })
  }

  claim spindles.sum(each => each.tally.second) == made.count(ball => ball.grade is :second) by {
    adds_up(frame, ball => if ball.grade is :second { 1 } else { 0 })
  }

  claim spindles.sum(each => each.tally.short) == made.count(ball => ball.grade is :short) by {
    adds_up(frame, ball => if ball.grade is :short { 1 } else { 0 })
  }

  claim spindles.sum(each => each.tally.joins) == made.sum(ball => ball.pieces.size - 1) by {
    adds_up(frame, ball => ball.pieces.size - 1)
  }

  claim spindles.sum(each => each.tally.in_balls) == made.sum(ball => ball.length) by {
    adds_up(frame, ball => ball.length)
  }
}

proof fn adds_up(frame: Frame, amount: fn(Ball) -> Int) {
  claim frame.spindles.sum(spindle => spindle.made.sum(amount))
    == frame.finished().sum(each => amount(each.ball))

  first_spindles_add_up(frame.spindles, frame.finished(), amount)
}

proof fn first_spindles_add_up(spindles: [Spindle], finished: [Finished], amount: fn(Ball) -> Int) {
  require every index, spindle in spindles { spindle.made == made_by(index + 1, finished) }

  claim spindles.sum(spindle => spindle.made.sum(amount))
    == finished.sum(each => if each.address <= spindles.size { amount(each.ball) } else { 0 })

  if spindles.size > 0 {
    first_spindles_add_up(spindles[..spindles.size - 1], finished, amount)
    prove made_by(spindles.size, finished).sum(amount)
      == finished.sum(each => if each.address == spindles.size { amount(each.ball) } else { 0 })
  }
}

// ## A spindle's balls change only when it adds some, and not when one is packed

proof fn adding_balls(finished: [Finished], address: Address, added: [Finished], other: Int) {
  require every each in added { each.address == address }

  claim made_by(other, finished + added)
    == made_by(other, finished) + if other == address { added.map(each => each.ball) } else { [] }
}

proof fn packing_a_ball(finished: [Finished], index: Int, packed: Finished, address: Int) {
  require 0 <= index < finished.size
  require packed.address == finished[index].address and packed.ball == finished[index].ball

  claim made_by(address, finished.with_item_at(index, packed)) == made_by(address, finished)
}

// ## Winding uses up only its own order's yarn, and a new order has none yet

proof fn drawing_uses_up_yarn(was: Spindle, now: Spindle) {
  require was.feeds.size >= 1 and now.has_drawn_on(was)

  spec taken = now.tally.taken - was.tally.taken
  claim every order: Int {
    now.left_for(order) == was.left_for(order) - if was.core.job.order == order { taken } else { 0 }
  }

  claim every feed in now.feeds {
    any earlier in was.feeds { earlier.job == feed.job }
  }
}

proof fn has_none_for_later_orders(spindle: Spindle, stock: Recipe, placed: [Frozen<Order>]) {
  require is_rightly_loaded(spindle.given, stock, placed)

  claim every feed in spindle.feeds { feed.job.order != placed.size + 1 }
  claim spindle.left_for(placed.size + 1) == 0
}
