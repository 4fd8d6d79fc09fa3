// The shops' orders, and how far each has got.
import ./balls { Ball, Grade, Job, Recipe }
import ./carriage { Address }
import ./feed { yarn_for, Feed }
import ./rejection { Rejection }
import ./yarn { Lot, Name }

const max_orders = 1_000

pub type Shop = Name
pub type BallCount = Int where 1 <= it <= 200_000

pub data Order { shop: Shop, lot: Lot, count: BallCount, recipe: Recipe }

// Whether it's what the shop asked for.
pub spec fn Order.is_met_by(self, ball: Ball) -> Bool {
  ball.grade is :first
    and ball.pieces.sum(piece => piece.length) == @recipe.ball_length
    and ball.pieces.size - 1 <= @recipe.max_joins
    and every piece in ball.pieces { piece.lot == @lot }
}

// Whether a first-quality ball will do, whatever it was wound for.
pub fn Order.accepts(self, ball: Ball) -> Bool {
  claim if ball.grade is :first { result == @is_met_by(ball) }

  ball.length == @recipe.ball_length and ball.joins() <= @recipe.max_joins and ball.lot() == @lot
}

// A ball, the spindle that made it, and the order that it was packed for, if any.
pub data Finished { address: Address, ball: Ball, packed_for: Int? }

pub fn Finished.is_packed_for(self, order: Int) -> Bool { @packed_for == order }

// The shelf has the spare balls and the first-quality stock.
pub fn Finished.is_on_shelf(self) -> Bool { @ball.grade is :first and @packed_for is none }

pub spec fn Finished.can_top_up(self, order: Order) -> Bool {
  @packed_for is none and order.is_met_by(@ball)
}

// Whether it's packed for no order but the one that it was wound for.
pub spec fn Finished.is_as_wound(self) -> Bool {
  @packed_for is none or @packed_for == @ball.job.order
}

// One order's balls and yarn, on all spindles.
pub data Progress {
  // These are counts.
  packed: Size = 0,
  // First-quality balls that came after it was filled, and are still on the shelf.
  spare: Size = 0,
  second: Size = 0,
  short: Size = 0,

  // These are lengths.
  loaded: Size = 0,
  taken: Size = 0,
  waste: Size = 0,
  returned: Size = 0,
}

// A shift's orders, which are numbered from 1.
pub type Book {
  pub readonly orders: List<Frozen<Order>> = [],
  pub readonly progress: List<Progress> = [],
  pub readonly received: ProofOnly<List<Finished>> = proof_only([]),  // Every ball, even stock's.
}
  claim @orders.size == @progress.size <= max_orders

  claim every each in @received {
    if each.ball.job.order is some(number) { 1 <= number <= @orders.size }
  }

  // An order is packed only with balls that meet it.
  claim every each in @received {
    if each.packed_for is some(number) {
      1 <= number <= @orders.size and @orders[number - 1].is_met_by(each.ball)
    }
  }

  // It never gets more than its count, and no ball is spare until it has them all.
  claim every index, progress in @progress {
    progress.packed <= @orders[index].count
      and (progress.spare == 0 or progress.packed == @orders[index].count)
  }

  claim every index, progress in @progress { progress.counts(index + 1, @received) }

spec fn Progress.counts(self, order: Int, balls: [Finished]) -> Bool {
  @packed == balls.count(each => each.is_packed_for(order))
    and @spare == balls.count(each => each.ball.job.order == order and each.is_on_shelf())
    and @second == graded(:second, order, balls)
    and @short == graded(:short, order, balls)
}

spec fn graded(grade: Grade, order: Int, balls: [Finished]) -> Int {
  balls.count(each => each.ball.job.order == order and each.ball.grade == grade)
}

pub fn Book.new() -> Book { Book {} }

// Returns the order's number.
pub fn Book.place(edit self, order: Order) -> Int fails Rejection {
  claim succeeds == (old @orders.size < 1_000)
  claim if succeeds {
    result == @orders.size and @orders == old @orders + [Frozen.of(order)]
  } else {
    identical(self, old self)
  }

  if @orders.size >= max_orders { fail Rejection.too_many_orders }
  @orders.push(Frozen.of(order))
  @progress.push(Progress {})
  @orders.size
}

pub fn Book.order(self, number: Int) -> read Frozen<Order> fails Rejection {
  @orders.get(number - 1) else fail Rejection.no_order
}

pub fn Book.is_filled(self, number: Int) -> Bool {
  @progress[number - 1].packed == @orders[number - 1].count
}

pub fn Book.has_open_order(self) -> Bool {
  any number in 1..=@orders.size { not @is_filled(number) }
}

// Whether this job is for an order that has all its balls.
pub spec fn Book.has_filled(self, job: Job) -> Bool {
  job.order is some(number)
    and 1 <= number <= @orders.size
    and @progress[number - 1].packed == @orders[number - 1].count
}

pub spec fn Book.has_filled_any(self) -> Bool {
  any job: Job { @has_filled(job) }
}

// Whether each order that was open then is still here, with its number and no fewer balls.
pub spec fn Book.has_kept_open_orders(self, earlier: Book) -> Bool {
  every index, order in earlier.orders {
    had = earlier.progress[index].packed
    if had < order.count {
      @orders.get(index) == order and @progress[index].packed >= had
    }
  }
}

// How many more first-quality balls this job needs. Stock has no end.
pub fn Book.wanted(self, job: Job) -> Size? {
  index = (try job.order) - 1
  Size(@orders[index].count - @progress[index].packed)
}

// Whether yarn of this lot may be wound for this job. An order's has the order's lot and recipe.
pub spec fn allow(orders: [Frozen<Order>], job: Job, lot: Lot) -> Bool {
  number = job.order else return true
  orders.get(number - 1) is some(order) and order.recipe == job.recipe and order.lot == lot
}

// The yarn that was loaded for an order, and has been neither taken nor returned.
pub spec fn Book.left(self, order: Int) -> Int {
  progress = @progress.get(order - 1) else return 0
  progress.loaded - progress.taken - progress.returned
}

// Whether no order has been placed since then, and no ball has been received or packed.
pub spec fn Book.has_same_balls(self, earlier: Book) -> Bool {
  @orders == earlier.orders
    and @received == earlier.received
    and every index, progress in @progress { progress.packed == earlier.progress[index].packed }
}

// Whether it has only counted some yarn since then, which changed what's left for this job.
pub spec fn Book.has_counted(self, earlier: Book, job: Job, change: Int) -> Bool {
  @has_same_balls(earlier) and every order in 1..=@orders.size {
    @left(order) == earlier.left(order) + if job.order == order { change } else { 0 }
  }
}

pub fn Book.count_loaded(edit self, job: Job, length: Size) {
  claim @has_counted(old self, job, length)

  if job.order is some(number) { @progress[number - 1].loaded += length }
}

pub fn Book.count_taken(edit self, job: Job, taken: Size, waste: Size) {
  claim @has_counted(old self, job, -taken)

  edit progress = @progress[(job.order else return) - 1]
  progress.taken += taken
  progress.waste += waste
}

// Counts the yarn that's left on bobbins that were given up.
pub fn Book.count_returned(edit self, given_up: [Feed]) {
  claim @has_same_balls(old self)
  claim every order in 1..=@orders.size {
    @left(order) == (old self).left(order) - yarn_for(order, given_up)
  }

  for feed in given_up {
    if feed.job.order is some(number) { @progress[number - 1].returned += feed.left() }
  }
}

// Counts a ball that has just come off, and packs it if its order still wants it.
pub fn Book.receive(edit self, address: Address, take ball: Ball) -> Finished {
  proved require allow(@orders, ball.job, ball.lot())
  claim result.address == address and result.ball == old ball
  claim @received == old @received + [result] and @orders == old @orders
  spec is_wanted = result.ball.grade is :first and not (old self).has_filled(result.ball.job)
  claim result.packed_for == if is_wanted { result.ball.job.order } else { none }
  claim every index, progress in @progress {
    progress.packed
      == (old @progress)[index].packed + if result.is_packed_for(index + 1) { 1 } else { 0 }
  }

  claim every order in 1..=@orders.size { @left(order) == (old self).left(order) }

  var packed_for: Int? = none
  if ball.job.order is some(number) {
    if ball.grade is :first and not @is_filled(number) { packed_for = number }
    edit progress = @progress[number - 1]
    match ball.grade {
      :first => if packed_for is none { progress.spare += 1 } else { progress.packed += 1 }
      :second => progress.second += 1
      :short => progress.short += 1
    }
  }

  finished = Finished { address, ball, packed_for }
  @received = proof_only(@received + [finished])
  finished
}

// Packs a ball from the shelf, which was received at this index, and returns its new record.
pub fn Book.pack(edit self, order: Int, index: Size, shelved: Finished) -> Finished {
  proved require 1 <= order <= @orders.size and not @is_filled(order)
  proved require @received.get(index) == shelved and shelved.is_on_shelf()
  proved require @orders[order - 1].is_met_by(shelved.ball)
  claim result == Finished { ..shelved, packed_for: order }
  claim @received == (old @received).with_item_at(index, result) and @orders == old @orders
  claim every at, progress in @progress {
    progress.packed == (old @progress)[at].packed + if at + 1 == order { 1 } else { 0 }
  }

  claim every number in 1..=@orders.size { @left(number) == (old self).left(number) }

  @progress[order - 1].packed += 1
  if shelved.ball.job.order is some(number) { @progress[number - 1].spare -= 1 }
  packed = Finished { ..shelved, packed_for: order }
  @received = proof_only(@received.with_item_at(index, packed))
  packed
}

// Receives the balls that a spindle has just wound.
pub fn Book.receive_all(edit self, address: Address, take wound: List<Ball>) -> List<Finished> {
  proved require every ball in wound { allow(@orders, ball.job, ball.pieces[0].lot) }
  claim @received == old @received + result and @orders == old @orders
  claim result.map(each => each.ball) == old wound
    and every each in result { each.address == address and each.is_as_wound() }
  claim every order in 1..=@orders.size { @left(order) == (old self).left(order) }
  claim every job: Job {
    if every ball in old wound { ball.job == job } {
      @has_packed(old self, job, (old wound).count(ball => ball.grade is :first))
    }
  }

  var finished = List<Finished>()
  for ball in take wound { finished.push(@receive(address, ball)) }

  finished
}

// Whether this job has been packed with as many of these firsts as it wanted, and no other has.
pub spec fn Book.has_packed(self, earlier: Book, job: Job, firsts: Int) -> Bool {
  @progress.size == earlier.progress.size and every index, progress in @progress {
    was = earlier.progress[index].packed
    progress.packed
      == if job.order == index + 1 { min(was + firsts, @orders[index].count) } else { was }
  }
}
