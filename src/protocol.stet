// Parses a line into a request. README.md lists the commands.
import ./balls { BallLength, JoinCount, Recipe, ScrapLength }
import ./carriage { Address }
import ./frame { Seconds }
import ./limits { Limit, Limits }
import ./made_up
import ./orders { BallCount, Order }
import ./rejection { Rejection }
import ./yarn { Flaw, Length, Lot, Name, Position, Strand, Thickness }

pub type Request = query(Query) | command(Command) | what_if(Limits) | blank

pub type Query =
  | limits
  | poll(Address)
  | frame
  | report
  | balls(after: Size)
  | pieces(ball: Size, after: Size)
  | orders(after: Size)
  | packed(order: Size, after: Size)

pub type Command =
  | begin_shift(recipe: Recipe, may_forget: Bool)
  | place(Order)
  | load(address: Address, purpose: Purpose, strand: Strand)
  | set_limits(Limits)
  | run(Seconds)
  | doff(Address)
  | pack(order: Size)

// What a bobbin is loaded for. One for an order has that order's lot.
pub type Purpose = stock(Lot) | order(Size)

// A line with several mistakes is told of the first that's found. Clients can see that order, so
// keep it: each command counts its arguments, and then reads them in the order that's written here.
pub fn parse(line: [u8]) -> Request fails Rejection {
  text = line.utf8() else fail Rejection.unknown
  if text.chars.all(c => c.is_space()) { return :blank }
  words = text.words().list()
  args = words[1..]
  match words[0] {
    "SHIFT" => :command(parse_shift(args))
    "ORDER" => :command(:place(parse_order(args)))
    "LOAD" => :command(parse_load(args))
    "MAKE" => :command(parse_make(args))
    "LIMITS" => if args.is_empty() {
      :query(:limits)
    } else {
      :command(:set_limits(parse_limits(args)))
    }
    "RUN" => :command(:run(parse_seconds(only(args))))
    "DOFF" => :command(:doff(parse_address(only(args))))
    "PACK" => :command(:pack(parse_size(only(args))))
    "POLL" => :query(:poll(parse_address(only(args))))
    "FRAME" => if args.is_empty() { :query(:frame) } else { fail Rejection.args }
    "REPORT" => if args.is_empty() { :query(:report) } else { fail Rejection.args }
    "BALLS" => :query(:balls(parse_after(args)))
    "ORDERS" => :query(:orders(parse_after(args)))
    "PIECES" => {
      (ball, after) = parse_number_and_after(args)
      :query(:pieces(ball, after))
    }
    "PACKED" => {
      (order, after) = parse_number_and_after(args)
      :query(:packed(order, after))
    }
    "WHATIF" => :what_if(parse_limits(args))
    else => fail Rejection.unknown
  }
}

// The argument of a command that takes just one.
fn only(args: [Str]) -> Str {
  [arg] = args else fail Rejection.args
  arg
}

fn parse_shift(args: [Str]) -> Command {
  may_forget = args is [_, _, _, "forget"]
  if args.size != 3 and not may_forget { fail Rejection.args }
  :begin_shift(parse_recipe(args[0], args[1], args[2]), may_forget)
}

fn parse_order(args: [Str]) -> Order {
  [shop, lot, count, length, joins, scrap] = args else fail Rejection.args
  Order {
    shop: parse_name(shop),
    lot: parse_name(lot),
    count: BallCount.of(parse_number(count)) else fail Rejection.bad,
    recipe: parse_recipe(length, joins, scrap),
  }
}

fn parse_load(args: [Str]) -> Command {
  [address, lot, length, ..] = args else fail Rejection.args
  flaws = args[3..].map(word => parse_flaw(word))
  :load(parse_address(address), parse_purpose(lot), Strand(parse_length(length), flaws))
}

fn parse_make(args: [Str]) -> Command {
  [address, lot, length, count, seed] = args else fail Rejection.args

  // MAKE tells of a bad lot before a missing spindle, but of a bad order's number after it.
  if not lot.starts_with("#") { _ = parse_name(lot) }
  strand = made_up.strand(parse_length(length), parse_size(count), parse_size(seed))
  :load(parse_address(address), parse_purpose(lot), strand)
}

// Reads a listing's AFTER, which may be left out.
fn parse_after(args: [Str]) -> Size {
  if args.is_empty() { 0 } else { parse_size(only(args)) }
}

fn parse_number_and_after(args: [Str]) -> (Size, Size) {
  if not (1 <= args.size <= 2) { fail Rejection.args }
  (parse_size(args[0]), parse_after(args[1..]))
}

// Reads a dye lot, or #N for order N.
fn parse_purpose(word: Str) -> Purpose {
  if word.strip_prefix("#") is some(order) {
    :order(parse_size(order))
  } else {
    :stock(parse_name(word))
  }
}

fn parse_recipe(length: Str, joins: Str, scrap: Str) -> Recipe {
  Recipe {
    ball_length: BallLength.of(parse_number(length)) else fail Rejection.bad,
    max_joins: JoinCount.of(parse_number(joins)) else fail Rejection.bad,
    scrap_below: ScrapLength.of(parse_number(scrap)) else fail Rejection.bad,
  }
}

fn parse_limits(words: [Str]) -> Limits {
  if words.is_empty() { fail Rejection.args }
  if words is ["none"] { return [] }
  Limits.of(words.map(word => parse_limit(word))) else fail Rejection.bad
}

fn parse_limit(word: Str) -> Limit {
  (thickness, length) = parse_dimensions(word)
  Limit { thickness, length }
}

// Reads START:THICKNESSxLENGTH, such as 1500:240x3.
fn parse_flaw(word: Str) -> Flaw {
  (start, rest) = word.cut(':')
  (thickness, length) = parse_dimensions(rest else fail Rejection.bad)
  Flaw { start: parse_position(start), thickness, length }
}

// Reads THICKNESSxLENGTH, such as 240x3.
fn parse_dimensions(word: Str) -> (Thickness, Length) {
  (thickness, length) = word.cut('x')
  (parse_thickness(thickness), parse_length(length else fail Rejection.bad))
}

fn parse_number(word: Str) -> Int { word.parse_digits(10) else fail Rejection.bad }
fn parse_size(word: Str) -> Size { Size.of(parse_number(word)) else fail Rejection.bad }
fn parse_length(word: Str) -> Length { Length.of(parse_number(word)) else fail Rejection.bad }
fn parse_position(word: Str) -> Position { Position.of(parse_number(word)) else fail Rejection.bad }

fn parse_thickness(word: Str) -> Thickness {
  Thickness.of(parse_number(word)) else fail Rejection.bad
}

fn parse_name(word: Str) -> Name { Name.of(word) else fail Rejection.bad }
fn parse_seconds(word: Str) -> Seconds { Seconds.of(parse_number(word)) else fail Rejection.bad }

fn parse_address(word: Str) -> Address {
  Address.of(parse_number(word)) else fail Rejection.missing
}
