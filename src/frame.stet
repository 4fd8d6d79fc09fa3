// The whole machine: a row of spindles, their carriage and the book of orders, moving a second at a
// time. giving_up/frame.stet has what it does with a filled order's bobbins.
import shared_state { Visitor }
import ./balls { Ball, Job, Recipe }
import ./carriage { Address, Carriage }
import ./feed { yarn_for, Feed }
import ./history { Loaded }
import ./limits { Limit, Limits }
import ./orders { Book, Finished, Order }
import ./rejection { Rejection }
import ./spindle { is_from, Spindle }
import ./tally { Tally }
import ./yarn { Bobbin, Lot }

part giving_up/frame, proofs/frame

pub const speed = 500  // In centimeters a second.

pub type SpindleCount = Int where 1 <= it <= carriage.max_spindles
pub type Seconds = Int where 1 <= it <= 86_400

// The balls among these that one spindle made.
pub spec fn made_by(address: Int, finished: [Finished]) -> [Ball] {
  finished.filter(each => each.address == address).map(each => each.ball)
}

pub type Frame {
  pub readonly recipe: Recipe,
  pub limits: Limits,
  pub readonly spindles: List<Spindle>,
  pub readonly carriage: Carriage = Carriage(),
  pub readonly book: Book = Book(),
  pub readonly clock: Int = 0,   // In seconds.
  pub readonly waited: Int = 0,  // The seconds that spindles have spent waiting for the carriage.
}
  claim 1 <= @spindles.size <= carriage.max_spindles

  // Stock is wound by the shift's recipe, and an order's yarn has that order's lot and recipe.
  claim every spindle in @spindles { is_rightly_loaded(spindle.given, @recipe, @book.orders) }

  // All that was loaded for an order is still on a bobbin, or was taken or returned.
  claim every order in 1..=@book.orders.size {
    @book.left(order) == @spindles.sum(spindle => spindle.left_for(order))
  }

  // A spindle is in the carriage's line exactly when it's waiting, and only once.
  claim every address in @carriage.calls { address <= @spindles.size }
  claim every index, spindle in @spindles {
    @carriage.calls.count(call => call == index + 1)
      == if spindle.status() is :waiting { 1 } else { 0 }
  }

  // The finished balls are just those that the spindles made and counted.
  claim every each in @book.received {
    each.address <= @spindles.size
      and is_right(each.ball.job, each.ball.lot(), @recipe, @book.orders)
  }
  claim every index, spindle in @spindles { spindle.made == made_by(index + 1, @book.received) }

spec fn is_right(job: Job, lot: Lot, stock: Recipe, placed: [Frozen<Order>]) -> Bool {
  orders.allow(placed, job, lot) and (job.order is not none or job.recipe == stock)
}

spec fn is_rightly_loaded(given: [Loaded], stock: Recipe, placed: [Frozen<Order>]) -> Bool {
  every loaded in given { is_right(loaded.job, loaded.bobbin.lot, stock, placed) }
}

pub fn Frame.new(spindle_count: SpindleCount, recipe: Recipe, take limits: Limits) -> Frame {
  claim every tried: Limits { result.agrees_with(tried) }

  Frame { recipe, limits, spindles: List.filled(spindle_count, Spindle()) }
}

pub fn Frame.visit_tables(edit self, edit visitor: Visitor) {
  claim @finished() == old @finished() and @given() == old @given()
  claim if (old self).has_nothing_to_give_up() { @has_nothing_to_give_up() }

  for edit spindle in @spindles { spindle.visit_tables(edit visitor) }
}

pub fn Frame.spindle(self, address: Address) -> read Spindle fails Rejection {
  @spindles.get(address - 1) else fail Rejection.missing
}

// Every ball, in order.
pub spec fn Frame.finished(self) -> [Finished] { @book.received }

// The bobbins that each spindle was given, apart from any that it gave up while they were queued.
pub spec fn Frame.given(self) -> [[Loaded]] { @spindles.map(spindle => spindle.given) }

// Whether these limits would have given every verdict of the shift so far. That's true of limits
// that have been in force all shift, as the claims on new, load, doff and run show.
pub spec fn Frame.agrees_with(self, tried: [Limit]) -> Bool {
  every spindle in @spindles { spindle.agrees_with(tried) }
}

pub fn Frame.total(self) -> Tally {
  claim result.is_total_of(@spindles.map(spindle => spindle.tally))
  claim result.taken == result.wound() + result.waste()
  claim result.counts(@finished().map(each => each.ball))

  proof spindles_count_every_ball(self)
  tally.total(@spindles.map(spindle => spindle.tally))
}

spec fn listed(finished: Finished?) -> [Finished] {
  if finished is some(each) { [each] } else { [] }
}

// Returns the order's number.
pub fn Frame.place(edit self, order: Order) -> Int fails Rejection {
  claim if succeeds { @book.orders == old @book.orders + [Frozen.of(order)] }
  claim if (old self).has_nothing_to_give_up() { @has_nothing_to_give_up() }

  prove every spindle in @spindles { spindle.left_for(@book.orders.size + 1) == 0 } by {
    has_none_for_later_orders(spindle, @recipe, @book.orders)
  }

  @book.place(order)
}

// What a bobbin for this order, or else for stock, is wound for.
pub fn Frame.job(self, order: Int?) -> Job fails Rejection {
  claim if succeeds { result.order == order and not @book.has_filled(result) }

  number = order else return Job { recipe: @recipe }
  recipe = @book.order(number).recipe
  if @book.is_filled(number) { fail Rejection.filled }
  Job { order, recipe }
}

// Returns the short ball that had to make way for the bobbin, if any.
pub fn Frame.load(
  edit self,
  address: Address,
  number: Int,
  bobbin: Frozen<Bobbin>,
  job: Job,
) -> Finished? fails Rejection {
  proved require is_right(job, bobbin.lot, @recipe, @book.orders) and not @book.has_filled(job)
  claim if (old self).has_nothing_to_give_up() { @has_nothing_to_give_up() }
  claim if succeeds and result is some(each) {
    each.ball.grade is :short and each.address == address
  }

  claim @finished() == old @finished() + if succeeds { listed(result) } else { [] }
  claim succeeds == (address <= @spindles.size)
  claim @given()
    == if succeeds {
      (old @given()).with_item_at(
        address - 1,
        old @given()[address - 1] + [Loaded { number, bobbin, job }],
      )
    } else {
      old @given()
    }

  claim every tried: Limits { @agrees_with(tried) == (old self).agrees_with(tried) }

  // An empty spindle has to wait for the carriage, at the back of its line.
  spec starts = succeeds and (old @spindles)[address - 1].status() is :empty
  claim @carriage.calls == old @carriage.calls + if starts { [address] } else { [] }

  was_empty = @spindle(address).status() is :empty
  if was_empty { @carriage.call(address) }
  ball = @spindles[address - 1].load(number, bobbin, job)
  @book.count_loaded(job, bobbin.length)
  @book.receive(address, try ball)
}

pub fn Frame.doff(edit self, address: Address) -> Finished? fails Rejection {
  claim if (old self).has_nothing_to_give_up() { @has_nothing_to_give_up() }
  claim if succeeds and result is some(each) {
    each.ball.grade is :short and each.address == address
  }

  claim @finished() == old @finished() + if succeeds { listed(result) } else { [] }
  claim @given()
    == if succeeds {
      (old @given()).with_item_at(address - 1, history.after_doff(old @given()[address - 1]))
    } else {
      old @given()
    }

  claim every tried: Limits { @agrees_with(tried) == (old self).agrees_with(tried) }

  edit spindle = @spindles.get(address - 1) else fail Rejection.missing
  ball = try spindle.doff()
  @book.receive(address, ball)
}

// Whether no time has passed since then, and no yarn has been taken, wound or judged.
pub spec fn Frame.has_stood_still(self, earlier: Frame) -> Bool {
  @clock == earlier.clock
    and @recipe == earlier.recipe
    and @limits == earlier.limits
    and @spindles.size == earlier.spindles.size
    and every index, spindle in @spindles { spindle.tally == earlier.spindles[index].tally }
    and every tried: List<Limit> {
      if earlier.agrees_with(tried) { @agrees_with(tried) }
    }
}

pub spec fn Frame.has_same_work(self, earlier: Frame) -> Bool {
  identical(@spindles, earlier.spindles) and identical(@carriage, earlier.carriage)
}

// Packs a ball from the shelf, which is at this index among them all, and returns its new record.
pub fn Frame.pack(edit self, order: Int, index: Size, shelved: Finished) -> Finished {
  proved require 1 <= order <= @book.orders.size and not @book.is_filled(order)
  proved require @finished().get(index) == shelved and shelved.is_on_shelf()
  proved require @book.orders[order - 1].is_met_by(shelved.ball)
  claim result == Finished { ..shelved, packed_for: order }
  claim @finished() == (old @finished()).with_item_at(index, result)
  claim @book.orders == old @book.orders
  claim @book.progress[order - 1].packed == old @book.progress[order - 1].packed + 1
  claim @has_stood_still(old self)
  claim if (old self).has_nothing_to_give_up() { @has_nothing_to_give_up() }
  claim if @book.is_filled(order) {
    @has_given_up(old self) and @has_kept_places(old @carriage.calls)
  } else {
    @has_same_work(old self)
  }

  packed = @book.pack(order, index, shelved)
  prove every address in 1..=@spindles.size {
    made_by(address, @finished()) == made_by(address, old @finished())
  } by {
    packing_a_ball(old @finished(), index, packed, address)
  }

  if @book.is_filled(order) {
    spec book = @book
    @give_up_bobbins(earlier_calls: @carriage.calls.size)
    prove every at, spindle in @spindles { spindle.has_given_up((old @spindles)[at], @book) } by {
      spec was = (old @spindles)[at]
      filter_same(
        was.feeds,
        feed => not was.must_give_up(feed.job, book),
        feed => not was.must_give_up(feed.job, @book),
      )
    }
  }

  packed
}

// Returns the balls in the order they were finished.
pub fn Frame.run(edit self, seconds: Seconds) -> List<Finished> {
  // These balls join the finished ones, so Frame's claims say how they're graded and counted.
  claim @finished() == old @finished() + result and @book.orders == old @book.orders

  // Stock and spare balls stay on the shelf.
  claim every each in result { each.is_as_wound() }

  // No bobbin is added, and none is given up unless an order is filled.
  claim @spindles.size == old @spindles.size
  claim every index, spindle in @spindles {
    history.are_among(spindle.given, (old @spindles)[index].given)
  }

  claim @book.has_filled_any() or @given() == old @given()

  // A filled order's bobbins are given up by the end of each second.
  claim if (old self).has_nothing_to_give_up() { @has_nothing_to_give_up() }
  claim before Frame.tick(frame, _) {
    frame.has_nothing_to_give_up() or not (old self).has_nothing_to_give_up()
  }

  // Spindles that called before a second keep their places when bobbins are given up at its end.
  claim before Frame.give_up_bobbins(_, earlier_calls) {
    last Frame.tick(_, _) returned passed and passed.earlier_calls == earlier_calls
  }

  // No second is skipped, even while the carriage has nothing to do.
  claim @clock == old @clock + seconds and Frame.tick.calls.size == seconds

  // Flaws are only ever judged by the limits that are in force.
  claim before Feed.draw(_, in_force, _, _) { in_force == old @limits }
  claim if (old self).agrees_with(@limits) { @agrees_with(@limits) }

  var finished = List<Finished>()
  for second in 0..seconds {
    invariant @finished() == old @finished() + finished and @clock == old @clock + second
    invariant every each in finished { each.is_as_wound() }
    invariant @recipe == old @recipe and @limits == old @limits
    invariant @spindles.size == old @spindles.size and @book.orders == old @book.orders
    invariant every index, spindle in @spindles {
      history.are_among(spindle.given, (old @spindles)[index].given)
    }

    invariant @book.has_filled_any() or @given() == old @given()
    invariant if (old self).has_nothing_to_give_up() { @has_nothing_to_give_up() }
    invariant if (old self).agrees_with(@limits) { @agrees_with(@limits) }

    passed = @tick(edit finished)
    if passed.may_give_up { @give_up_bobbins(passed.earlier_calls) }
  }

  finished
}

spec fn is_a_second_later(was: Spindle, now: Spindle, book: Book) -> Bool {
  taken = now.tally.taken - was.tally.taken
  if was.status() is not :winding { return taken == 0 }
  is_stopped = now.must_give_up(was.core.job, book)
  if taken == 0 { return is_stopped and now.status() is :winding }
  now.has_wound_to_break(was)
    and if now.status() is :winding and not is_stopped { taken == 500 } else { 1 <= taken <= 500 }
}

// What giving up bobbins needs to know of the second that has just passed.
data Second {
  // Whether a spindle filled an order, or came to the end of its work for a filled one. Only then
  // can there be bobbins to give up, and looking for them in every second would be slow.
  may_give_up: Bool,

  // How many of the calls in the carriage's line were made before this second.
  earlier_calls: Size,
}

// The carriage first acts on a call in the second after it's made, and a spindle begins to wind in
// the second after its splice.
fn Frame.tick(edit self, edit finished: List<Finished>) -> Second {
  claim (old finished).is_prefix_of(finished)
    and @finished() == old @finished() + finished[(old finished).size..]
  claim every each in finished[(old finished).size..] { each.is_as_wound() }
  claim @recipe == old @recipe and @limits == old @limits and @given() == old @given()
  claim if (old self).agrees_with(@limits) { @agrees_with(@limits) }

  // The carriage works for exactly this second, and new callers go to the back of its line.
  claim @clock == old @clock + 1 and Carriage.tick.calls.size == 1
  claim result.earlier_calls <= @carriage.calls.size
  claim @carriage.calls[..result.earlier_calls] == old @carriage.calls
    or @carriage.calls[..result.earlier_calls] == (old @carriage.calls)[1..]

  // Only a spindle that was winding takes yarn. It takes a second's worth, unless it comes to a
  // break or to where it must give up its bobbin, and stops there.
  claim every index, spindle in @spindles {
    is_a_second_later((old @spindles)[index], spindle, @book)
  }

  // Unless it says so, there's nothing new to give up.
  claim @book.orders == old @book.orders and @spindles.size == old @spindles.size
  claim if not result.may_give_up and (old self).has_nothing_to_give_up() {
    @has_nothing_to_give_up()
  }

  claim if result.may_give_up or (old @book).has_filled_any() { @book.has_filled_any() }

  @waited += @carriage.calls.size
  served = @carriage.tick()
  earlier_calls = @carriage.calls.size
  var may_give_up = false
  for index in 0..@spindles.size {
    invariant every other, each in @spindles {
      @carriage.calls.count(call => call == other + 1) + (if served == other + 1 { 1 } else { 0 })
        == if each.status() is :waiting { 1 } else { 0 }
    }

    invariant every other, each in @spindles {
      was = (old @spindles)[other]
      if other < index {
        is_a_second_later(was, each, @book)
          and (was.status() is :winding or each.status() == was.status())
      } else {
        identical(each, was)
      }
    }

    invariant @spindles.size == old @spindles.size and @book.orders == old @book.orders
    invariant (old finished).is_prefix_of(finished)
      and @book.received == old @book.received + finished[(old finished).size..]
    invariant every each in finished[(old finished).size..] { each.is_as_wound() }
    invariant every other, each in @spindles { each.given == (old @spindles)[other].given }
    invariant every other, each in @spindles { each.made == made_by(other + 1, @book.received) }
    invariant every each in @book.received {
      each.address <= @spindles.size
        and is_right(each.ball.job, each.ball.lot(), @recipe, @book.orders)
    }

    invariant every order in 1..=@book.orders.size {
      @book.left(order) == @spindles.sum(each => each.left_for(order))
    }

    invariant if not may_give_up and (old self).has_nothing_to_give_up() {
      every each in @spindles { each.has_nothing_to_give_up(@book) }
    }

    invariant if may_give_up or (old @book).has_filled_any() { @book.has_filled_any() }

    edit spindle = @spindles[index]
    if spindle.status() is not :winding { continue }
    address = index + 1
    spec earlier = @book.received
    prove spindle.feeds[0] == (spindle.spent + spindle.feeds)[spindle.spent.size]
    prove is_right(spindle.core.job, spindle.feeds[0].bobbin.lot, @recipe, @book.orders)
    job = spindle.core.job
    added = take_turn(edit spindle, address, @limits, edit @book)
    prove every other in 1..=@spindles.size {
      made_by(other, earlier + added)
        == made_by(other, earlier)
          + if other == address { added.map(each => each.ball) } else { [] }
    } by {
      adding_balls(earlier, address, added, other)
    }

    finished.append(added)
    if spindle.status() is :waiting { @carriage.call(address) }
    if spindle.is_ready_to_give_up(job, @book) { may_give_up = true }
  }

  if served is some(address) { @spindles[address - 1].splice() }
  @clock += 1
  Second { may_give_up, earlier_calls }
}

// Winds for a second, and returns the balls that came off.
fn take_turn(
  edit spindle: Spindle,
  address: Address,
  in_force: [Limit],
  edit book: Book,
) -> List<Finished> {
  proved require spindle.status() is :winding
  proved require orders.allow(book.orders, spindle.core.job, spindle.feeds[0].bobbin.lot)
  spec was = old spindle
  claim book.received == (old book).received + result
  claim spindle.made == was.made + result.map(each => each.ball)
  claim every each in result { each.address == address and is_from(each.ball, was.feeds[0]) }
  claim every each in result { each.is_as_wound() }
  claim book.orders == (old book).orders and spindle.given == was.given
  claim if was.agrees_with(in_force) { spindle.agrees_with(in_force) }
  claim is_a_second_later(was, spindle, book)
  claim every order in 1..=book.orders.size {
    book.left(order) - spindle.left_for(order) == (old book).left(order) - was.left_for(order)
  }

  // It takes none of a filled order's yarn unless it has something to finish.
  claim if was.must_give_up(was.core.job, old book) { spindle.tally.taken == was.tally.taken }

  // A filled order stays so. There's nothing new to give up, unless this job's bobbins have to be.
  claim every job: Job {
    if (old book).has_filled(job) { book.has_filled(job) }
  }

  claim if not spindle.must_give_up(was.core.job, book) {
    every job: Job { book.has_filled(job) == (old book).has_filled(job) }
      and (spindle.has_nothing_to_give_up(book) or not was.has_nothing_to_give_up(old book))
  }

  (job, before) = (spindle.core.job, spindle.tally)
  wound = spindle.wind(in_force, speed, book.wanted(job))
  spec firsts = wound.count(ball => ball.grade is :first)
  proof drawing_uses_up_yarn(was, spindle)
  book.count_taken(job, spindle.tally.taken - before.taken, spindle.tally.waste() - before.waste())
  finished = book.receive_all(address, wound)
  prove book.has_packed(old book, job, firsts)
  finished
}
