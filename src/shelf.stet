// The shelf, from which PACK tops up an order. It has no list of its own, but is just the
// first-quality balls in the rack that no order has.
part of state

// Whether nothing has left the shelf since then, and no new stock or spare ball has been packed.
spec fn State.has_kept_shelf(self, earlier: State) -> Bool {
  earlier.frame.finished().is_prefix_of(@frame.finished())
    and every each in @frame.finished()[earlier.frame.finished().size..] { each.is_as_wound() }
}

// Tops up an order from the shelf, and returns how many balls that added.
pub fn State.pack(edit self, order: Size) -> Int fails Rejection {
  spec was = old @frame
  claim succeeds == (1 <= order <= was.book.orders.size and not was.book.is_filled(order))
  claim @frame.book.orders == was.book.orders

  // It winds nothing, takes no time and alters no ball.
  claim @frame.has_stood_still(was) and @frame.finished().size == was.finished().size
  claim every index, each in @frame.finished() {
    each.address == was.finished()[index].address and each.ball == was.finished()[index].ball
  }

  // A ball that's packed stays with its order.
  claim every index, each in was.finished() {
    if each.packed_for is not none { @frame.finished()[index].packed_for == each.packed_for }
  }

  // It packs the lowest-numbered balls on the shelf that meet the order, as many as are wanted.
  claim if succeeds {
    asked = was.book.orders[order - 1].value
    had = was.book.progress[order - 1].packed
    result == min(asked.count - had, was.finished().count(each => each.can_top_up(asked)))
      and @frame.book.progress[order - 1].packed == had + result
      and every index, each in @frame.finished() {
        each.packed_for
          == if is_picked(was.finished(), index, asked, asked.count - had) {
            order
          } else {
            was.finished()[index].packed_for
          }
      }
  }

  // Bobbins are given up only if it fills the order, and then at once.
  claim if succeeds and @frame.book.is_filled(order) {
    @frame.has_given_up(was) and @frame.has_kept_places(was.carriage.calls)
  } else {
    @frame.has_same_work(was)
  }

  placed = copy @frame.book.order(order)
  if @frame.book.is_filled(order) { fail Rejection.filled }

  spec wanted = placed.count - was.book.progress[order - 1].packed
  var added = 0
  for index in 0..@rack.size() {
    invariant @frame.book.progress[order - 1].packed == was.book.progress[order - 1].packed + added
    invariant added == was.finished()[..index].count(each => each.can_top_up(placed.value))
    invariant every at, each in @frame.finished() {
      each
        == if at < index and is_picked(was.finished(), at, placed.value, wanted) {
          Finished { ..was.finished()[at], packed_for: order }
        } else {
          was.finished()[at]
        }
    }

    if @frame.book.is_filled(order) { break }
    each = @ball(index + 1)
    if not each.is_on_shelf() or not placed.accepts(each.ball) { continue }
    packed = @frame.pack(order, index, each)
    @rack.replace(index, packed)
    added += 1
  }

  added
}

// Whether this ball is among the first `wanted` that could top up the order.
spec fn is_picked(finished: [Finished], index: Int, asked: Order, wanted: Int) -> Bool {
  finished.get(index) is some(picked)
    and picked.can_top_up(asked)
    and finished[..index].count(each => each.can_top_up(asked)) < wanted
}
