// How the frame gives up a filled order's bobbins, which it does at the end of a second (in
// Frame.run) and after a PACK that fills an order (in Frame.pack). Each spindle gives up those that
// it must (spindle.stet, in this folder), the book counts their yarn as returned, and the
// carriage's line is put right.
part of frame

// Whether no spindle has a bobbin for a filled order, unless it has a ball or a cut to finish.
pub spec fn Frame.has_nothing_to_give_up(self) -> Bool {
  every spindle in @spindles { spindle.has_nothing_to_give_up(@book) }
}

// Whether each spindle has given up just the bobbins that it had to since then.
pub spec fn Frame.has_given_up(self, earlier: Frame) -> Bool {
  @spindles.size == earlier.spindles.size
    and every index, spindle in @spindles { spindle.has_given_up(earlier.spindles[index], @book) }
}

// Whether those of these callers that still wait are at the head of the line, in the same order.
pub spec fn Frame.has_kept_places(self, callers: [Address]) -> Bool {
  callers
    .filter(address => @spindles.get(address - 1)?.status() == :waiting)
    .is_prefix_of(@carriage.calls)
}

// Has each spindle give up the bobbins that it must, and puts the carriage's line right.
//
// Spindles that call at the same time line up by address, behind the line's first `earlier_calls`.
// At the end of a second, those that called during it are among them. A PACK takes no time, so all
// the calls in the line are earlier than those that it causes.
fn Frame.give_up_bobbins(edit self, earlier_calls: Size) {
  proved require earlier_calls <= @carriage.calls.size
  claim @has_nothing_to_give_up()
  claim @finished() == old @finished() and @book.orders == old @book.orders
  claim @recipe == old @recipe and @limits == old @limits and @clock == old @clock
  claim @spindles.size == old @spindles.size
  claim every job: Job { @book.has_filled(job) == (old @book).has_filled(job) }
  claim every index, spindle in @spindles {
    spindle.has_given_up((old @spindles)[index], old @book)
  }

  claim if (old self).agrees_with(@limits) { @agrees_with(@limits) }

  // The earlier callers that still wait keep their places.
  claim @has_kept_places((old @carriage.calls)[..earlier_calls])

  var waiting = List<Address>()
  for index in 0..@spindles.size {
    invariant @spindles.size == old @spindles.size
    invariant @book.received == old @book.received and @book.orders == old @book.orders
    invariant every job: Job { @book.has_filled(job) == (old @book).has_filled(job) }
    invariant every other, each in @spindles {
      was = (old @spindles)[other]
      if other < index { each.has_given_up(was, old @book) } else { identical(each, was) }
    }

    invariant every order in 1..=@book.orders.size {
      @book.left(order) == @spindles.sum(each => each.left_for(order))
    }

    invariant every address in waiting { address <= index }
    invariant every other in 0..index {
      waiting.count(call => call == other + 1)
        == if @spindles[other].status() is :waiting { 1 } else { 0 }
    }

    edit spindle = @spindles[index]
    spec (before, book) = (spindle, @book)
    given_up = spindle.give_up_bobbins(@book)
    @book.count_returned(given_up)
    prove every order in 1..=@book.orders.size {
      before.left_for(order) == spindle.left_for(order) + yarn_for(order, given_up)
    }

    proof filter_same(
      before.feeds,
      feed => not before.must_give_up(feed.job, book),
      feed => not before.must_give_up(feed.job, old @book),
    )
    prove spindle.has_given_up(before, old @book)
    if spindle.status() is :waiting { waiting.push(index + 1) }
  }

  spec earlier = @carriage.calls[..earlier_calls]
  prove every address in earlier {
    waiting.has(address) == (waiting.count(call => call == address) >= 1)
  }

  proof filter_same(
    earlier,
    address => waiting.has(address),
    address => @spindles.get(address - 1)?.status() == :waiting,
  )
  @carriage.line_up(waiting, earlier_calls)
  prove every index, spindle in @spindles {
    @carriage.calls.count(call => call == index + 1)
      == if spindle.status() is :waiting { 1 } else { 0 }
  } by {
    spec address = index + 1
    prove (old @spindles)[index].status() is :waiting
      or (old @carriage.calls).count(call => call == address) == 0
    prove (old @carriage.calls).count(call => call == address) <= 1
    prove waiting.count(call => call == address) == if spindle.status() is :waiting { 1 } else { 0 }
    prove @carriage.calls.count(call => call == address) == waiting.count(call => call == address)
  }
}
