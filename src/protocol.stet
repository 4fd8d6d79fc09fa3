// Parses a line into a request. README.md lists the commands.
import ./balls { BallLength, JoinCount, Recipe, ScrapLength }
import ./carriage { Address }
import ./frame { Seconds }
import ./limits { Limit, Limits }
import ./made_up
import ./orders { BallCount, Order }
import ./rejection { Rejection }
import ./yarn { Flaw, Length, Lot, Position, Strand, Thickness }

pub type Request = query(Query) | command(Command) | what_if(Limits) | blank

pub type Query =
  | limits
  | poll(Address)
  | frame
  | report
  | balls(after: Size)
  | pieces(ball: Size, after: Size)
  | orders(after: Size)
  | packed(order: Size, after: Size)

pub type Command =
  | begin_shift(recipe: Recipe, may_forget: Bool)
  | place(Order)
  | load(address: Address, purpose: Purpose, strand: Strand)
  | set_limits(Limits)
  | run(Seconds)
  | doff(Address)
  | pack(order: Size)

// What a bobbin is loaded for. One for an order has that order's lot.
pub type Purpose = stock(Lot) | order(Size)

pub fn parse(line: [u8]) -> Request fails Rejection {
  text = line.utf8() else fail Rejection.unknown
  if text.chars.all(c => c.is_space()) { return :blank }
  words = text.words().list()
  match words[..] {
    ["SHIFT", length, joins, scrap] =>
      :command(:begin_shift(parse_recipe(length, joins, scrap), may_forget: false))
    ["SHIFT", length, joins, scrap, "forget"] =>
      :command(:begin_shift(parse_recipe(length, joins, scrap), may_forget: true))
    ["ORDER", shop, lot, count, length, joins, scrap] => :command(:place(Order {
      shop: parse_lot(shop),
      lot: parse_lot(lot),
      count: BallCount.of(parse_number(count)) else fail Rejection.bad,
      recipe: parse_recipe(length, joins, scrap),
    }))
    ["LOAD", address, lot, length, ..] => {
      flaws = words[4..].map(word => parse_flaw(word))
      :command(
        :load(parse_address(address), parse_purpose(lot), Strand(parse_length(length), flaws))
      )
    }
    ["MAKE", address, lot, length, count, seed] => {
      // MAKE tells of a bad lot before a missing spindle, but of a bad order's number after it.
      if not lot.starts_with("#") { _ = parse_lot(lot) }
      strand = made_up.strand(parse_length(length), parse_size(count), parse_size(seed))
      :command(:load(parse_address(address), parse_purpose(lot), strand))
    }
    ["LIMITS"] => :query(:limits)
    ["LIMITS", ..] => :command(:set_limits(parse_limits(words[1..])))
    ["RUN", seconds] => :command(:run(parse_seconds(seconds)))
    ["DOFF", address] => :command(:doff(parse_address(address)))
    ["PACK", order] => :command(:pack(parse_size(order)))
    ["POLL", address] => :query(:poll(parse_address(address)))
    ["FRAME"] => :query(:frame)
    ["REPORT"] => :query(:report)
    ["BALLS"] => :query(:balls(0))
    ["BALLS", after] => :query(:balls(parse_size(after)))
    ["PIECES", ball] => :query(:pieces(parse_size(ball), 0))
    ["PIECES", ball, after] => :query(:pieces(parse_size(ball), parse_size(after)))
    ["ORDERS"] => :query(:orders(0))
    ["ORDERS", after] => :query(:orders(parse_size(after)))
    ["PACKED", order] => :query(:packed(parse_size(order), 0))
    ["PACKED", order, after] => :query(:packed(parse_size(order), parse_size(after)))
    ["WHATIF", _, ..] => :what_if(parse_limits(words[1..]))
    [word, ..] if is_command(word) => fail Rejection.args
    else => fail Rejection.unknown
  }
}

fn is_command(word: Str) -> Bool {
  word is "SHIFT" | "LOAD" | "MAKE" | "RUN" | "DOFF" | "POLL" | "FRAME" | "REPORT" | "BALLS"
    | "PIECES" | "WHATIF" | "ORDER" | "ORDERS" | "PACK" | "PACKED"
}

// Reads a dye lot, or #N for order N.
fn parse_purpose(word: Str) -> Purpose {
  if word.strip_prefix("#") is some(order) {
    :order(parse_size(order))
  } else {
    :stock(parse_lot(word))
  }
}

fn parse_recipe(length: Str, joins: Str, scrap: Str) -> Recipe {
  Recipe {
    ball_length: BallLength.of(parse_number(length)) else fail Rejection.bad,
    max_joins: JoinCount.of(parse_number(joins)) else fail Rejection.bad,
    scrap_below: ScrapLength.of(parse_number(scrap)) else fail Rejection.bad,
  }
}

fn parse_limits(words: [Str]) -> Limits {
  if words is ["none"] { return [] }
  Limits.of(words.map(word => parse_limit(word))) else fail Rejection.bad
}

fn parse_limit(word: Str) -> Limit {
  (thickness, length) = parse_dimensions(word)
  Limit { thickness, length }
}

// Reads START:THICKNESSxLENGTH, such as 1500:240x3.
fn parse_flaw(word: Str) -> Flaw {
  (start, rest) = word.cut(':')
  (thickness, length) = parse_dimensions(rest else fail Rejection.bad)
  Flaw { start: parse_position(start), thickness, length }
}

// Reads THICKNESSxLENGTH, such as 240x3.
fn parse_dimensions(word: Str) -> (Thickness, Length) {
  (thickness, length) = word.cut('x')
  (parse_thickness(thickness), parse_length(length else fail Rejection.bad))
}

fn parse_number(word: Str) -> Int { word.parse_digits(10) else fail Rejection.bad }
fn parse_size(word: Str) -> Size { Size.of(parse_number(word)) else fail Rejection.bad }
fn parse_length(word: Str) -> Length { Length.of(parse_number(word)) else fail Rejection.bad }
fn parse_position(word: Str) -> Position { Position.of(parse_number(word)) else fail Rejection.bad }

fn parse_thickness(word: Str) -> Thickness {
  Thickness.of(parse_number(word)) else fail Rejection.bad
}

fn parse_lot(word: Str) -> Lot { Lot.of(word) else fail Rejection.bad }
fn parse_seconds(word: Str) -> Seconds { Seconds.of(parse_number(word)) else fail Rejection.bad }

fn parse_address(word: Str) -> Address {
  Address.of(parse_number(word)) else fail Rejection.missing
}
