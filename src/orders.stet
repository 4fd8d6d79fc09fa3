// The shops' orders, and how far each has got.
import ./balls { Job, Recipe }
import ./rejection { Rejection }
import ./yarn { Lot }

const max_orders = 1_000

pub type Shop = Lot  // A shop's name is written like a lot.
pub type BallCount = Int where 1 <= it <= 200_000

pub data Order { shop: Shop, lot: Lot, count: BallCount, recipe: Recipe }

// One order's balls and yarn, on all spindles.
pub data Progress {
  // These are counts.
  packed: Size = 0,
  spare: Size = 0,  // First-quality balls that came after the order was filled.
  second: Size = 0,
  short: Size = 0,

  // These are lengths.
  loaded: Size = 0,
  taken: Size = 0,
  waste: Size = 0,
  returned: Size = 0,
}

// A shift's orders, which are numbered from 1.
pub type Book {
  pub readonly orders: List<Frozen<Order>> = [],
  pub readonly progress: List<Progress> = [],
}
  claim @orders.size == @progress.size <= max_orders

pub fn Book.new() -> Book { Book {} }

// Returns the order's number.
pub fn Book.place(edit self, order: Order) -> Int fails Rejection {
  claim succeeds == (old @orders.size < 1_000)
  claim if succeeds {
    result == @orders.size and @orders == old @orders + [Frozen.of(order)]
  } else {
    identical(self, old self)
  }

  if @orders.size >= max_orders { fail Rejection.too_many_orders }
  @orders.push(Frozen.of(order))
  @progress.push(Progress {})
  @orders.size
}

pub fn Book.order(self, number: Int) -> read Frozen<Order> fails Rejection {
  @orders.get(number - 1) else fail Rejection.no_order
}

pub fn Book.is_filled(self, number: Int) -> Bool {
  @progress[number - 1].packed == @orders[number - 1].count
}

// Whether yarn of this lot may be wound for this job. An order's has the order's lot and recipe.
pub spec fn allow(orders: [Frozen<Order>], job: Job, lot: Lot) -> Bool {
  number = job.order else return true
  orders.get(number - 1) is some(order) and order.recipe == job.recipe and order.lot == lot
}

pub fn Book.count_loaded(edit self, job: Job, length: Size) {
  if job.order is some(number) { @progress[number - 1].loaded += length }
}

pub fn Book.count_taken(edit self, job: Job, taken: Size, waste: Size) {
  edit progress = @progress[(job.order else return) - 1]
  progress.taken += taken
  progress.waste += waste
}
