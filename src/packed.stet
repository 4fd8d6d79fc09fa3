// Finds an order's packed balls for PACKED, a page at a time.
import ./rejection { Rejection }
import ./state { State }

// The numbers of the first `most` balls after this one that were packed for an order.
pub fn page(state: State, order: Size, after: Size, most: Size) -> List<Int> fails Rejection {
  claim succeeds == (1 <= order <= state.frame.book.orders.size)
  claim if succeeds {
    result.size <= most and is_listing(state, result, order, after)
  }

  // None is left out, unless it would come after a full page.
  claim if succeeds {
    every index in after..state.frame.finished().size {
      if state.frame.finished()[index].is_packed_for(order) {
        result.has(index + 1)
          or (result.size == most and every number in result { number <= index })
      }
    }
  }

  _ = state.frame.book.order(order)
  var numbers = List<Int>()
  for index in after..state.ball_count() {
    invariant every number in numbers { number <= index }

    if numbers.size == most { break }
    if state.ball(index + 1).is_packed_for(order) { numbers.push(index + 1) }
  }

  numbers
}

// Whether these are later balls, in order and each once, that were packed for it and meet it.
spec fn is_listing(state: State, numbers: [Int], order: Int, after: Int) -> Bool {
  placed = state.frame.book.orders.get(order - 1) else return false
  every at in 1..numbers.size { numbers[at - 1] < numbers[at] } and every number in numbers {
    number > after
      and state.frame.finished().get(number - 1) is some(each)
      and each.packed_for == order
      and placed.is_met_by(each.ball)
  }
}
