// How much one shift may load. The limits keep its records to a size that fits in memory.
//
// Only the yarn in hand, meaning taken or still on a bobbin, counts toward the limit on balls. So
// yarn that's returned makes room.
import ./frame { Frame }
import ./yarn { Bobbin }

const max_shift_bobbins = 10_000
const max_shift_flaws = 500_000
const max_shift_balls = 200_000

// Whether a shift that has loaded this many bobbins and flaws has room for one more bobbin, which
// is for this order or else for stock.
pub fn fits(frame: Frame, bobbin_count: Int, flaw_count: Int, bobbin: Bobbin, order: Int?) -> Bool {
  bobbin_count < max_shift_bobbins
    and flaw_count + bobbin.flaws.size <= max_shift_flaws
    and balls_loaded_with(frame, bobbin.length, order) <= max_shift_balls
}

// The balls that the yarn in hand would come to with this much more. Each order's is rounded up to
// whole balls, and so is stock's.
fn balls_loaded_with(frame: Frame, length: Size, order: Int?) -> Int {
  claim result == balls_in_hand(frame, length, order)

  // Nothing counts stock's yarn, so it's found by taking each order's away from all the frame's.
  var stock = frame.spindles.sum(spindle => spindle.loaded - spindle.returned) + length
  var balls = 0
  book = frame.book
  for index, progress in book.progress {
    invariant stock
      == frame.spindles.sum(spindle => spindle.tally.taken + spindle.left())
        + length
        - range_list(0, index).sum(at => yarn_in_hand(frame, at + 1, length, order))
    invariant balls == range_list(0, index).sum(
      at => yarn_in_hand(frame, at + 1, length, order).ceil_div(book.orders[at].recipe.ball_length)
    )

    in_hand = progress.loaded - progress.returned + if order == index + 1 { length } else { 0 }
    balls += in_hand.ceil_div(book.orders[index].recipe.ball_length)
    stock -= in_hand
  }

  balls + stock.ceil_div(frame.recipe.ball_length)
}

// The same number, for claims. It goes by what was taken and what's on the bobbins, where the code
// goes by what was loaded and returned. Keep it apart from the code that it checks.
pub spec fn balls_in_hand(frame: Frame, length: Int, order: Int?) -> Int {
  placed = frame.book.orders
  indexes = range_list(0, placed.size)
  all = frame.spindles.sum(spindle => spindle.tally.taken + spindle.left()) + length
  stock = all - indexes.sum(index => yarn_in_hand(frame, index + 1, length, order))
  stock.ceil_div(frame.recipe.ball_length) + indexes.sum(
    index => yarn_in_hand(frame, index + 1, length, order)
      .ceil_div(placed[index].recipe.ball_length)
  )
}

spec fn yarn_in_hand(frame: Frame, number: Int, length: Int, order: Int?) -> Int {
  (frame.book.progress.get(number - 1)?.taken else 0)
    + frame.spindles.sum(spindle => spindle.left_for(number))
    + if order == number { length } else { 0 }
}
