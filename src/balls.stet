// Balls: how they're built from pieces of yarn, and how they're graded. Only this module can make
// one.
import ./feed { Feed }
import ./yarn { Lot }

pub type BallLength = Int where 1_000 <= it <= yarn.max_length
pub type JoinCount = Int where 0 <= it <= 1_000
pub type ScrapLength = Int where 0 <= it <= yarn.max_length

pub data Recipe {
  ball_length: BallLength,
  max_joins: JoinCount,      // The most that a first-quality ball may have.
  scrap_below: ScrapLength,  // A piece that breaks off shorter than this isn't worth a join.
}

// What yarn is wound for: the order with this number, or else stock. Two jobs never share a ball.
pub data Job { order: Int? = none, recipe: Recipe }

// An unbroken length of yarn, and where it came from.
pub data Piece { bobbin: Int, lot: Lot, start: Size, length: Size }

pub spec fn Piece.end(self) -> Int { @start + @length }

// Whether it's yarn that was drawn from this bobbin, with the bobbin's dye lot and no part of a
// rejected flaw.
pub spec fn Piece.is_good_yarn_of(self, feed: Feed) -> Bool {
  @bobbin == feed.number
    and @lot == feed.bobbin.lot
    and @end() <= feed.taken
    and every at in @start..@end() { not feed.is_rejected(at) }
}

// Whether each one is good yarn from a bobbin that was loaded for this job.
pub spec fn are_good_yarn(pieces: [Piece], job: Job, feeds: [Feed]) -> Bool {
  every piece in pieces {
    any feed in feeds { feed.job == job and piece.is_good_yarn_of(feed) }
  }
}

pub proof fn good_yarn_stays_good(pieces: [Piece], job: Job, before: [Feed], after: [Feed]) {
  require are_good_yarn(pieces, job, before) and before.size <= after.size
  require every i, feed in before { after[i].continues(feed) }

  claim are_good_yarn(pieces, job, after)
}

// Bobbins that haven't been drawn on can be taken away.
pub proof fn good_yarn_was_drawn(
  pieces: [Piece],
  job: Job,
  before: [Feed],
  after: [Feed],
  drawn: Int,
) {
  require are_good_yarn(pieces, job, before) and 0 <= drawn <= min(before.size, after.size)
  require every piece in pieces { piece.length >= 1 }
  require every i, feed in before {
    if i < drawn { after[i] == feed } else { feed.taken == 0 }
  }

  claim are_good_yarn(pieces, job, after)
}

pub type Grade = first | second | short

// There's a join between each piece and the next.
pub type Ball {
  pub readonly job: Job,
  pub readonly pieces: List<Piece>,
  pub readonly length: Size,
  pub readonly grade: Grade,
}
  claim @pieces.size >= 1 and @length == @pieces.sum(piece => piece.length)
  claim @length <= @job.recipe.ball_length
  claim every piece in @pieces { piece.length >= 1 }

  // Two dye lots are never joined.
  claim every piece in @pieces { piece.lot == @pieces[0].lot }

  // A ball is first quality exactly when it has its full length and no more joins than allowed.
  claim (@grade is :first)
    == (@length == @job.recipe.ball_length and @pieces.size <= @job.recipe.max_joins + 1)
  claim (@grade is :short) == (@length < @job.recipe.ball_length)

pub fn Ball.lot(self) -> Lot {
  claim every piece in @pieces { piece.lot == result }

  @pieces[0].lot
}

pub fn Ball.joins(self) -> Int { @pieces.size - 1 }

fn grade(recipe: Recipe, length: Size, joins: Int) -> Grade {
  if length < recipe.ball_length {
    :short
  } else if joins > recipe.max_joins {
    :second
  } else {
    :first
  }
}

// The core that a ball is being wound on. A full ball is taken off at once.
pub type Core {
  pub readonly job: Job,
  pub readonly pieces: List<Piece> = [],
  pub readonly length: Size = 0,
  pub readonly is_unbroken: Bool = false,  // Whether more yarn would continue the last piece.
}
  claim @length == @pieces.sum(piece => piece.length) and @length < @job.recipe.ball_length
  claim every piece in @pieces { piece.lot == @pieces[0].lot }
  claim every piece in @pieces { piece.length >= 1 }
  claim if @is_unbroken { @pieces.size >= 1 }

pub fn Core.new(job: Job) -> Core { Core { job } }

pub fn Core.room(self) -> Int { @job.recipe.ball_length - @length }
pub fn Core.joins(self) -> Int { max(@pieces.size - 1, 0) }

pub fn Core.accepts(self, lot: Lot) -> Bool { @pieces.is_empty() or @pieces[0].lot == lot }

// Whether the last piece runs unbroken up to this place on this bobbin.
pub spec fn Core.runs_up_to(self, bobbin: Int, at: Int) -> Bool {
  @is_unbroken and @pieces.last() is some(last) and last.bobbin == bobbin and last.end() == at
}

// Returns the ball, if this fills it.
pub fn Core.wind(edit self, piece: Piece) -> Ball? {
  proved require @accepts(piece.lot) and 1 <= piece.length <= @room()

  // A piece only grows by the very next yarn of its own bobbin. Any other yarn makes a join.
  proved require if @is_unbroken { @runs_up_to(piece.bobbin, piece.start) }
  spec before = old @pieces
  claim (result?.pieces else @pieces)
    == if old @is_unbroken {
      last = before[before.size - 1]
      before[..before.size - 1] + [Piece { ..last, length: last.length + piece.length }]
    } else {
      before + [piece]
    }

  claim if result is none { @runs_up_to(piece.bobbin, piece.end()) } else { @pieces.is_empty() }
  claim @length + (result?.length else 0) == old @length + piece.length
  claim (result is not none) == (piece.length == old @room())

  if @is_unbroken { @pieces[@pieces.size - 1].length += piece.length } else { @pieces.push(piece) }

  @is_unbroken = true
  @length += piece.length
  if @length < @job.recipe.ball_length { return none }
  @is_unbroken = false
  make_ball(@job, replace(edit @pieces, []), replace(edit @length, 0))
}

// Ends the last piece. If that's too short to be worth a join, it's unwound, and this returns its
// length.
pub fn Core.break_yarn(edit self) -> Size {
  claim @length + result == old @length
  claim result == 0 or result < @job.recipe.scrap_below
  claim not @is_unbroken and @pieces.is_prefix_of(old @pieces)

  if not @is_unbroken { return 0 }
  @is_unbroken = false
  last_length = @pieces[@pieces.size - 1].length
  if last_length >= @job.recipe.scrap_below { return 0 }
  _ = @pieces.pop()
  @length -= last_length
  last_length
}

// Takes off whatever has been wound, as a short ball.
pub fn Core.doff(edit self) -> Ball? {
  claim @pieces.is_empty() and (result?.length else 0) == old @length
  claim (result?.pieces else []) == old @pieces

  if @pieces.is_empty() { return none }
  @is_unbroken = false
  make_ball(@job, replace(edit @pieces, []), replace(edit @length, 0))
}

fn make_ball(job: Job, take pieces: List<Piece>, length: Size) -> Ball {
  proved require pieces.size >= 1 and length == pieces.sum(piece => piece.length)
  proved require length <= job.recipe.ball_length
  proved require every piece in pieces { piece.lot == pieces[0].lot and piece.length >= 1 }

  Ball { job, grade: grade(job.recipe, length, pieces.size - 1), pieces, length }
}
