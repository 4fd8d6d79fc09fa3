// The whole machine: a row of spindles and their carriage, moving a second at a time.
import shared_state { Visitor }
import ./balls { Ball, Job, Recipe }
import ./carriage { Address, Carriage }
import ./feed { Feed }
import ./history { Loaded }
import ./limits { Limit, Limits }
import ./orders { Book, Finished, Order }
import ./rejection { Rejection }
import ./spindle { Spindle }
import ./tally { Tally }
import ./yarn { Bobbin, Lot }

part proofs/frame

pub const speed = 500  // In centimeters a second.

pub type SpindleCount = Int where 1 <= it <= carriage.max_spindles
pub type Seconds = Int where 1 <= it <= 86_400

// The balls among these that one spindle made.
pub spec fn made_by(address: Int, finished: [Finished]) -> [Ball] {
  finished.filter(each => each.address == address).map(each => each.ball)
}

pub type Frame {
  pub readonly recipe: Recipe,
  pub limits: Limits,
  pub readonly spindles: List<Spindle>,
  pub readonly carriage: Carriage = Carriage(),
  pub readonly book: Book = Book(),
  pub readonly clock: Int = 0,   // In seconds.
  pub readonly waited: Int = 0,  // The seconds that spindles have spent waiting for the carriage.
}
  claim 1 <= @spindles.size <= carriage.max_spindles

  // Stock is wound by the shift's recipe, and an order's yarn has that order's lot and recipe.
  claim every spindle in @spindles { is_rightly_loaded(spindle.given, @recipe, @book.orders) }

  // A spindle is in the carriage's line exactly when it's waiting, and only once.
  claim every address in @carriage.calls { address <= @spindles.size }
  claim every index, spindle in @spindles {
    @carriage.calls.count(call => call == index + 1)
      == if spindle.status() is :waiting { 1 } else { 0 }
  }

  // The finished balls are just those that the spindles made and counted.
  claim every each in @book.received {
    each.address <= @spindles.size
      and is_right(each.ball.job, each.ball.lot(), @recipe, @book.orders)
  }
  claim every index, spindle in @spindles { spindle.made == made_by(index + 1, @book.received) }

spec fn is_right(job: Job, lot: Lot, stock: Recipe, placed: [Frozen<Order>]) -> Bool {
  orders.allow(placed, job, lot) and (job.order is not none or job.recipe == stock)
}

spec fn is_rightly_loaded(given: [Loaded], stock: Recipe, placed: [Frozen<Order>]) -> Bool {
  every loaded in given { is_right(loaded.job, loaded.bobbin.lot, stock, placed) }
}

pub fn Frame.new(spindle_count: SpindleCount, recipe: Recipe, take limits: Limits) -> Frame {
  claim every tried: Limits { result.agrees_with(tried) }

  Frame { recipe, limits, spindles: List.filled(spindle_count, Spindle()) }
}

pub fn Frame.visit_tables(edit self, edit visitor: Visitor) {
  claim @finished() == old @finished() and @given() == old @given()

  for edit spindle in @spindles { spindle.visit_tables(edit visitor) }
}

pub fn Frame.spindle(self, address: Address) -> read Spindle fails Rejection {
  @spindles.get(address - 1) else fail Rejection.missing
}

// Every ball, in order.
pub spec fn Frame.finished(self) -> [Finished] { @book.received }

// The bobbins that each spindle was given.
pub spec fn Frame.given(self) -> [[Loaded]] { @spindles.map(spindle => spindle.given) }

// Whether these limits would have given every verdict of the shift so far. That's true of limits
// that have been in force all shift, as the claims on new, load, doff and run show.
pub spec fn Frame.agrees_with(self, tried: [Limit]) -> Bool {
  every spindle in @spindles { spindle.agrees_with(tried) }
}

pub fn Frame.total(self) -> Tally {
  claim result.is_total_of(@spindles.map(spindle => spindle.tally))
  claim result.taken == result.wound() + result.waste()
  claim result.counts(@finished().map(each => each.ball))

  proof spindles_count_every_ball(self)
  tally.total(@spindles.map(spindle => spindle.tally))
}

spec fn listed(finished: Finished?) -> [Finished] {
  if finished is some(each) { [each] } else { [] }
}

// Returns the order's number.
pub fn Frame.place(edit self, order: Order) -> Int fails Rejection { @book.place(order) }

// What a bobbin for this order, or else for stock, is wound for.
pub fn Frame.job(self, order: Int?) -> Job fails Rejection {
  number = order else return Job { recipe: @recipe }
  recipe = @book.order(number).recipe
  if @book.is_filled(number) { fail Rejection.filled }
  Job { order, recipe }
}

// Returns the short ball that had to make way for the bobbin, if any.
pub fn Frame.load(
  edit self,
  address: Address,
  number: Int,
  bobbin: Frozen<Bobbin>,
  job: Job,
) -> Finished? fails Rejection {
  proved require is_right(job, bobbin.lot, @recipe, @book.orders)
  claim if succeeds and result is some(each) {
    each.ball.grade is :short and each.address == address
  }

  claim @finished() == old @finished() + if succeeds { listed(result) } else { [] }
  claim succeeds == (address <= @spindles.size)
  claim @given()
    == if succeeds {
      (old @given()).with_item_at(
        address - 1,
        old @given()[address - 1] + [Loaded { number, bobbin, job }],
      )
    } else {
      old @given()
    }

  claim every tried: Limits { @agrees_with(tried) == (old self).agrees_with(tried) }

  // An empty spindle has to wait for the carriage, at the back of its line.
  spec starts = succeeds and (old @spindles)[address - 1].status() is :empty
  claim @carriage.calls == old @carriage.calls + if starts { [address] } else { [] }

  was_empty = @spindle(address).status() is :empty
  if was_empty { @carriage.call(address) }
  ball = @spindles[address - 1].load(number, bobbin, job)
  @book.count_loaded(job, bobbin.length)
  @book.receive(address, try ball)
}

pub fn Frame.doff(edit self, address: Address) -> Finished? fails Rejection {
  claim if succeeds and result is some(each) {
    each.ball.grade is :short and each.address == address
  }

  claim @finished() == old @finished() + if succeeds { listed(result) } else { [] }
  claim @given()
    == if succeeds {
      (old @given()).with_item_at(address - 1, history.after_doff(old @given()[address - 1]))
    } else {
      old @given()
    }

  claim every tried: Limits { @agrees_with(tried) == (old self).agrees_with(tried) }

  edit spindle = @spindles.get(address - 1) else fail Rejection.missing
  ball = try spindle.doff()
  @book.receive(address, ball)
}

// Returns the balls in the order they were finished.
pub fn Frame.run(edit self, seconds: Seconds) -> List<Finished> {
  // The balls that come off are graded by this frame's recipe or their order's, and are all that's
  // counted as balls.
  claim every each in result {
    is_right(each.ball.job, each.ball.lot(), @recipe, @book.orders)
  }

  claim @spindles.sum(spindle => spindle.tally.in_balls)
    == (old @spindles).sum(spindle => spindle.tally.in_balls) + result.sum(each => each.ball.length)
  claim @finished() == old @finished() + result and @given() == old @given()

  // No second is skipped, even while the carriage has nothing to do.
  claim @clock == old @clock + seconds and Frame.tick.calls.size == seconds

  // Flaws are only ever judged by the limits that are in force.
  claim before Feed.draw(_, in_force, _, _) { in_force == old @limits }
  claim if (old self).agrees_with(@limits) { @agrees_with(@limits) }

  var finished = List<Finished>()
  for second in 0..seconds {
    invariant @finished() == old @finished() + finished and @clock == old @clock + second

    if @tick(edit finished) { @give_up_bobbins() }
  }

  proof spindles_count_every_ball(old self)
  proof spindles_count_every_ball(self)
  finished
}

spec fn is_a_second_later(was: Spindle, now: Spindle) -> Bool {
  taken = now.tally.taken - was.tally.taken
  if was.status() is not :winding { return taken == 0 }
  now.has_wound_to_break(was)
    and if now.status() is :winding { taken == 500 } else { 1 <= taken <= 500 }
}

// A spindle that calls during a second is first heard in the next, and one that's spliced during a
// second begins to wind in the next. Returns whether a spindle filled an order or came to the end
// of its work for a filled one, since only then can there be bobbins to give up.
fn Frame.tick(edit self, edit finished: List<Finished>) -> Bool {
  claim (old finished).is_prefix_of(finished)
    and @finished() == old @finished() + finished[(old finished).size..]
  claim @recipe == old @recipe and @limits == old @limits and @given() == old @given()
  claim if (old self).agrees_with(@limits) { @agrees_with(@limits) }

  // The carriage works for exactly this second, and new callers go to the back of its line.
  claim @clock == old @clock + 1 and Carriage.tick.calls.size == 1
  claim (old @carriage.calls).is_prefix_of(@carriage.calls)
    or (old @carriage.calls)[1..].is_prefix_of(@carriage.calls)

  // Only a spindle that was winding takes yarn. It takes a second's worth, unless it comes to a
  // break and stops there.
  claim every index, spindle in @spindles { is_a_second_later((old @spindles)[index], spindle) }

  @waited += @carriage.calls.size
  served = @carriage.tick()
  var is_any_done = false
  for index in 0..@spindles.size {
    invariant every other, each in @spindles {
      @carriage.calls.count(call => call == other + 1) + (if served == other + 1 { 1 } else { 0 })
        == if each.status() is :waiting { 1 } else { 0 }
    }

    invariant every other, each in @spindles {
      was = (old @spindles)[other]
      if other < index {
        is_a_second_later(was, each) and (was.status() is :winding or each.status() == was.status())
      } else {
        each == was
      }
    }

    edit spindle = @spindles[index]
    if spindle.status() is not :winding { continue }
    address = index + 1
    (job, before) = (spindle.core.job, spindle.tally)
    wound = spindle.wind(@limits, speed, @book.wanted(job))
    @book.count_taken(
      job,
      spindle.tally.taken - before.taken,
      spindle.tally.waste() - before.waste(),
    )
    for ball in take wound { finished.push(@book.receive(address, ball)) }
    if spindle.status() is :waiting { @carriage.call(address) }
    if spindle.is_done_with(job, @book) { is_any_done = true }
  }

  if served is some(address) { @spindles[address - 1].splice() }
  @clock += 1
  is_any_done
}

fn Frame.give_up_bobbins(edit self) {
  var waiting = List<Address>()
  for index, edit spindle in @spindles {
    for feed in spindle.give_up(@book) { @book.count_returned(feed.job, feed.left()) }
    if spindle.status() is :waiting { waiting.push(index + 1) }
  }

  @carriage.line_up(waiting)
}
