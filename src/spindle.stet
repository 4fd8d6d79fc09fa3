// One spindle, which winds its bobbins into balls. It knows nothing of time. What it makes of the
// yarn that it takes depends only on its bobbins, their jobs, the limits and any DOFF. Orders
// decide just where it stops: `wind` is told how many balls are wanted, and giving_up/spindle.stet
// reads the book of orders to see which bobbins to give up.
import shared_state { Visitor }
import ./balls { Ball, Core, Job, Piece, Recipe }
import ./feed { yarn_for, Feed, Stretch }
import ./history { History, Loaded }
import ./ledger { Ledger }
import ./limits { Limit }
import ./orders { Book }
import ./plain { Outcome, Rules }
import ./rejection { Rejection }
import ./tally { Tally }
import ./yarn { Bobbin, Lot }

part giving_up/spindle, proofs/spindle

pub type Status = empty | waiting | winding

pub type Spindle {
  pub readonly core: Core,
  pub readonly feeds: List<Feed> = [],  // The bobbin that's in use, and then those that follow it.
  pub readonly loaded: Size = 0,        // The length of every bobbin, even those that it gave up.
  pub readonly returned: Size = 0,      // The yarn that was left on those that it gave up.
  pub readonly tally: Tally = Tally {},
  is_threaded: Bool = false,
  used: Ledger<Loaded> = Ledger(),  // The record of each bobbin in `spent`, which WHATIF needs.

  // These are only for proofs.
  // The bobbins that it was given, apart from any that it gave up while they were still queued.
  pub readonly given: ProofOnly<List<Loaded>> = proof_only([]),

  // The bobbins that came before `feeds`. Each one ran out, or was given up while it was in use.
  pub readonly spent: ProofOnly<List<Feed>> = proof_only([]),

  // The balls that have come off.
  pub readonly made: ProofOnly<List<Ball>> = proof_only([]),
}
  // All that was loaded is still on a bobbin, or was taken or returned, and all that was taken is
  // wound or waste.
  claim @loaded == @feeds.sum(feed => feed.left()) + @tally.taken + @returned
  claim @tally.is_balanced() and @tally.on_spindles == @core.length
  claim @tally.counts(@made)

  claim every feed in @feeds { feed.left() >= 1 }
  claim if @feeds.is_empty() {
    not @is_threaded
  } else {
    @core.accepts(@feeds[0].bobbin.lot) and @core.job == @feeds[0].job
  }

  // A piece stays open only while nothing has come between it and the yarn that's next to be drawn,
  // so each cut and each change of bobbin ends one.
  claim if @core.is_unbroken {
    @is_threaded
      and @core.runs_up_to(@feeds[0].number, @feeds[0].taken)
      and @core.pieces[@core.pieces.size - 1].is_good_yarn_of(@feeds[0])
  }

  claim every index in 1..@feeds.size { @feeds[index].taken == 0 }

  // It uses the bobbins in `given`, in order.
  claim @given.size == @spent.size + @feeds.size
  claim every index, feed in @spent + @feeds {
    feed.number == @given[index].number
      and feed.bobbin == @given[index].bobbin
      and feed.job == @given[index].job
  }

  claim @used.items == @given[..@spent.size]
  claim every index, feed in @spent {
    @given[index].given_up_at == if feed.left() == 0 { none } else { feed.taken }
  }

  claim every index in @spent.size..@given.size {
    not @given[index].is_doffed_after and @given[index].given_up_at is none
  }

  claim @tally.taken == history.length(@given[..@spent.size]) + (@feeds.first()?.taken else 0)
  claim @loaded == history.length(@given) + @returned
  claim if @given.is_empty() { @core.pieces.is_empty() }
  claim if @feeds.is_empty() and @given.last() is some(last) {
    @core.accepts(last.bobbin.lot) and @core.job == last.job
  }

  // If one set of limits accounts for all of its verdicts, it has made just what the plain rules
  // make.
  claim is_plain(outcome(@core, @tally), @spent + @feeds, @given, @tally.taken)

  // Each piece of each ball is good yarn from one of this spindle's bobbins, and has its dye lot
  // and its job.
  claim balls.are_good_yarn(@core.pieces, @core.job, @spent + @feeds)
  claim every ball in @made { balls.are_good_yarn(ball.pieces, ball.job, @spent + @feeds) }

spec fn outcome(core: Core, tally: Tally) -> Outcome {
  Outcome {
    length: core.length,
    pieces: core.pieces.size,
    unbroken: if core.is_unbroken { core.pieces[core.pieces.size - 1].length } else { 0 },
    in_balls: tally.in_balls,
    cut_out: tally.cut_out,
    scrap: tally.scrap,
    first: tally.first,
    second: tally.second,
    short: tally.short,
    joins: tally.joins,
    flaws_cut: tally.flaws_cut,
    flaws_passed: tally.flaws_passed,
  }
}

spec fn is_plain(made: Outcome, feeds: [Feed], given: [Loaded], taken: Int) -> Bool {
  opaque
  every tried: List<Limit> {
    if every feed in feeds { feed.agrees_with(tried) } { made == plain.wound(tried, given, taken) }
  }
}

// Whether these limits would have given each of its verdicts so far.
pub spec fn Spindle.agrees_with(self, tried: [Limit]) -> Bool {
  every feed in @spent + @feeds { feed.agrees_with(tried) }
}

// Each bobbin brings its own job, so no yarn is ever wound by this one.
const no_job = Job { recipe: Recipe { ball_length: 1_000, max_joins: 0, scrap_below: 0 } }

pub fn Spindle.new() -> Spindle { Spindle { core: Core(no_job) } }

pub fn Spindle.visit_tables(edit self, edit visitor: Visitor) { @used.visit(edit visitor) }

pub fn Spindle.status(self) -> Status {
  if @feeds.is_empty() { :empty } else if @is_threaded { :winding } else { :waiting }
}

// The dye lot of the bobbin that's in use, or else of the unfinished ball.
pub fn Spindle.lot(self) -> Lot? { @feeds.first()?.bobbin.lot else @core.pieces.first()?.lot }

// The yarn that's still on bobbins.
pub fn Spindle.left(self) -> Int { @loaded - @tally.taken - @returned }

// Whether it has an unfinished ball, or is part-way through a cut.
pub fn Spindle.is_partway(self) -> Bool {
  not @core.pieces.is_empty() or (@feeds.first() is some(feed) and feed.is_cutting())
}

pub fn Spindle.history(self) -> History {
  claim result.bobbins == @given and result.taken == @tally.taken

  proof history_is_possible(self)
  History(@used.list() + @feeds.map(feed => as_loaded(feed)), @tally.taken)
}

fn as_loaded(feed: Feed) -> Loaded {
  Loaded { number: feed.number, bobbin: feed.bobbin, job: feed.job }
}

// Adds a bobbin after the others. Returns the short ball that had to make way for it, if any.
pub fn Spindle.load(edit self, number: Int, bobbin: Frozen<Bobbin>, job: Job) -> Ball? {
  claim @loaded == old @loaded + bobbin.length and @tally.taken == old @tally.taken
  claim @made == old @made + listed(result)
  claim @given == old @given + [Loaded { number, bobbin, job }]
  claim @spent + @feeds == old @spent + old @feeds + [Feed(number, bobbin, job)]
  claim @feeds == old @feeds + [Feed(number, bobbin, job)] and @returned == old @returned
  claim if result is some(ball) { history.has_yarn_for(old @given, ball) }
  claim if not (old @feeds).is_empty() { @core == old @core }

  @given = proof_only(@given + [Loaded { number, bobbin, job }])
  @feeds.push(Feed(number, bobbin, job))
  @loaded += bobbin.length
  ball = make_way(edit @core, edit @tally, @feeds[0])
  @made = proof_only(@made + listed(ball))
  proof plain_after_load(old self, @feeds[@feeds.size - 1], outcome(@core, @tally))
  prove @spent + @feeds == old @spent + old @feeds + [@feeds[@feeds.size - 1]]
  ball
}

// The carriage has brought the loose end to the core.
pub fn Spindle.splice(edit self) {
  require @status() is :waiting

  @is_threaded = true
}

// Takes up to `most` centimeters from the bobbin, stopping early if the yarn breaks. Once it has
// made the first-quality balls that are `wanted`, it only finishes a ball or a cut that it has
// begun. Returns the balls that were finished.
pub fn Spindle.wind(edit self, in_force: [Limit], most: Size, wanted: Size? = none) -> List<Ball> {
  claim @loaded == old @loaded and @tally.taken <= old @tally.taken + most
  claim @tally.first == old @tally.first + result.count(ball => ball.grade is :first)
  claim @has_drawn_on(old self)
  claim @status() is not :winding
    or @tally.taken == old @tally.taken + most
    or @has_made(wanted, old @tally.first)
  claim every ball in result { is_from(ball, (old @feeds)[0]) }
  claim @made == old @made + result and @given == old @given

  claim before Feed.draw(_, used, _, _) { used == in_force }
  claim if (old self).agrees_with(in_force) { @agrees_with(in_force) }

  // Broken yarn stays where it is until the carriage comes.
  claim if old @status() is not :winding { identical(self, old self) and result.is_empty() }

  // No ball is begun once there are enough, and none is left on the core by the last that's wanted.
  claim if (old self).has_made(wanted, old @tally.first) {
    identical(self, old self) and result.is_empty()
  }

  claim if wanted is some(count)
      and @tally.first - old @tally.first >= count
      and not result.is_empty() {
    not @is_partway()
  }

  // It stops at the first break that it comes to.
  claim if old @status() is :winding
      and most >= 1
      and not (old self).has_made(wanted, old @tally.first) {
    @has_wound_to_break(old self)
  }

  var finished = List<Ball>()
  (target, firsts_before) = (@tally.taken + most, @tally.first)
  while @is_threaded and @tally.taken < target and not @has_made(wanted, firsts_before) {
    invariant identical(self, old self) or (old @is_threaded and @has_wound_to_break(old self))

    finished.append(@take_stretch(in_force, target - @tally.taken))
  }

  finished
}

pub spec fn is_from(ball: Ball, feed: Feed) -> Bool {
  ball.job == feed.job and ball.pieces[0].lot == feed.bobbin.lot
}

// The yarn that it still has on bobbins for this order.
pub spec fn Spindle.left_for(self, order: Int) -> Int { yarn_for(order, @feeds) }

// Whether its bobbins have only lost what it has taken since then, all from the first of them.
pub spec fn Spindle.has_drawn_on(self, earlier: Spindle) -> Bool {
  taken = @tally.taken - earlier.tally.taken
  first = earlier.feeds.first() else return @feeds.is_empty() and taken == 0
  if taken == first.left() { return @feeds == earlier.feeds[1..] and not @is_threaded }

  @feeds.size == earlier.feeds.size
    and @feeds[1..] == earlier.feeds[1..]
    and @feeds[0].job == first.job
    and @feeds[0].bobbin == first.bobbin
    and @feeds[0].taken == first.taken + taken
}

// Whether it has made the firsts that were wanted, and has nothing left to finish.
fn Spindle.has_made(self, wanted: Size?, firsts_before: Size) -> Bool {
  wanted is some(count) and @tally.first - firsts_before >= count and not @is_partway()
}

// Whether it has gone on with the same bobbin without passing a break, and is still winding unless
// it has come to one.
pub spec fn Spindle.has_wound_to_break(self, earlier: Spindle) -> Bool {
  start = earlier.feeds.first()?.taken else return false
  feed = (@spent + @feeds).get(earlier.spent.size) else return false
  start < feed.taken
    and feed.taken - start == @tally.taken - earlier.tally.taken
    and every at in start + 1..feed.taken { not feed.breaks_at(at) }
    and if feed.breaks_at(feed.taken) {
      not @is_threaded
    } else {
      @is_threaded and @spent.size == earlier.spent.size
    }
}

// Takes the unfinished ball off a spindle that has run out of yarn, if it has one.
pub fn Spindle.doff(edit self) -> Ball? fails Rejection {
  claim if succeeds { @made == old @made + listed(result) }
  claim if succeeds { @given == history.after_doff(old @given) }
  claim if succeeds and result is some(ball) { history.has_yarn_for(old @given, ball) }
  claim if fails { identical(self, old self) }
  claim @loaded == old @loaded and @tally.taken == old @tally.taken

  if not @feeds.is_empty() { fail Rejection.loaded }

  // This is recorded even with no ball, since other limits might have left one.
  if @used.get(@used.size() - 1) is some(last) {
    @used.replace(@used.size() - 1, Loaded { ..last, is_doffed_after: true })
  }

  @given = proof_only(history.after_doff(@given))
  ball = doff_core(edit @core, edit @tally)
  @made = proof_only(@made + listed(ball))
  proof plain_after_doff(old self)
  ball
}

spec fn listed(ball: Ball?) -> [Ball] {
  if ball is some(each) { [each] } else { [] }
}

fn Spindle.take_stretch(edit self, in_force: [Limit], most: Size) -> List<Ball> {
  proved require @is_threaded and most >= 1
  claim old @tally.taken < @tally.taken <= old @tally.taken + most and @loaded == old @loaded
  claim @made == old @made + result
  claim if (old self).agrees_with(in_force) { @agrees_with(in_force) }
  claim every ball in result { is_from(ball, (old @feeds)[0]) }
  claim @tally.first == old @tally.first + result.count(ball => ball.grade is :first)
  claim result.is_empty() or not @is_partway()
  claim @has_drawn_on(old self)
  claim @has_wound_to_break(old self)
  claim every at in 0..=(old @feeds)[0].taken {
    (@spent + @feeds)[old @spent.size].breaks_at(at) == (old @feeds)[0].breaks_at(at)
  }

  spec before = @spent + @feeds
  edit feed = @feeds[0]
  var finished = List<Ball>()
  (stretch, filled) = draw_onto(edit @core, edit @tally, edit feed, in_force, most)
  if filled is some(ball) { finished.push(ball) }
  if stretch.is_bad { @is_threaded = feed.is_cutting() }

  spec after = @spent + @feeds
  proof balls.good_yarn_stays_good((old @core).pieces, @core.job, before, after)
  prove every ball in @made { balls.are_good_yarn(ball.pieces, ball.job, after) }

  prove balls.are_good_yarn(@core.pieces, @core.job, after)
  prove every ball in finished { balls.are_good_yarn(ball.pieces, ball.job, after) }

  spec drawn = feed
  prove after == before.with_item_at(@spent.size, drawn)
  prove if (old self).agrees_with(in_force) {
    every each in after { each.agrees_with(in_force) }
  }

  prove @feeds[1..] == (old @feeds)[1..]
  prove @core.accepts(drawn.bobbin.lot) and @core.job == drawn.job
  spec halfway = outcome(@core, @tally)
  if feed.left() == 0 {
    break_yarn(edit @core, edit @tally)
    prove balls.are_good_yarn(@core.pieces, @core.job, after)
    @is_threaded = false
    @spent = proof_only(@spent + [@feeds[0]])
    @used.push(as_loaded(@feeds.remove(0)))
    prove @feeds == (old @feeds)[1..]
    prove @feeds.is_empty() or not @feeds[0].is_cutting()
    if @feeds.first() is some(next) and make_way(edit @core, edit @tally, next) is some(ball) {
      finished.push(ball)
    }

    prove outcome(@core, @tally) == halfway.after_bobbin(@given, old @spent.size)
  }

  prove @tally.counts(@made + finished)
  prove @spent + @feeds == after
  proof plain_after_stretch(old self, drawn, stretch.is_bad, outcome(@core, @tally))
  @made = proof_only(@made + finished)
  finished
}

// Draws one stretch, and winds it or cuts it out. Also returns the ball, if that fills it.
fn draw_onto(
  edit core: Core,
  edit tally: Tally,
  edit feed: Feed,
  in_force: [Limit],
  most: Size,
) -> (Stretch, Ball?) {
  proved require most >= 1 and feed.left() >= 1 and core.accepts(feed.bobbin.lot)
  proved require if core.is_unbroken {
    core.runs_up_to(feed.number, feed.taken)
      and core.pieces[core.pieces.size - 1].is_good_yarn_of(feed)
  }

  proved require tally.is_balanced() and tally.on_spindles == core.length
  claim tally.is_balanced() and tally.on_spindles == core.length
  claim feed.continues(old feed) and core.job == old core.job
  claim match result.1 {
    some(ball) => ball.job == core.job
      and ball.pieces[0].lot == feed.bobbin.lot
      and core.pieces.is_empty()
      and not feed.is_cutting()
      and tally.first == old tally.first + if ball.grade is :first { 1 } else { 0 }
    none => tally.first == old tally.first
  }

  claim feed.taken == old feed.taken + result.0.length
    and tally.taken == old tally.taken + result.0.length
  claim if (old feed).agrees_with(in_force) { feed.agrees_with(in_force) }
  claim every at in (old feed.taken)..feed.taken { feed.is_rejected(at) == result.0.is_bad }
  claim result.0.is_bad or result.0.length <= old core.room()
  claim every rules: Rules {
    if feed.agrees_with(rules.limits) { feed.follows(rules, old feed, result.0.is_bad) }
  }

  claim outcome(core, tally)
    == outcome(old core, old tally)
      .counted(feed.rejected - old feed.rejected, feed.passed() - old feed.passed())
      .after_stretch(core.job.recipe, result.0.length, result.0.is_bad)
  claim every piece in result.1?.pieces else core.pieces {
    (old core).pieces.has(piece) or piece.is_good_yarn_of(feed)
  }

  (passed, rejected) = (feed.passed(), feed.rejected)
  stretch = feed.draw(in_force, most, core.room())
  tally.taken += stretch.length
  tally.flaws_passed += feed.passed() - passed
  tally.flaws_cut += feed.rejected - rejected

  if stretch.is_bad {
    break_yarn(edit core, edit tally)
    tally.cut_out += stretch.length
    return (stretch, none)
  }

  piece = Piece {
    bobbin: feed.number,
    lot: feed.bobbin.lot,
    start: stretch.start,
    length: stretch.length,
  }

  filled = core.wind(piece)
  if filled is some(ball) { tally.count_ball(ball) }
  tally.on_spindles = core.length
  (stretch, filled)
}

fn break_yarn(edit core: Core, edit tally: Tally) {
  claim outcome(core, tally) == outcome(old core, old tally).broken(core.job.recipe)

  tally.scrap += core.break_yarn()
  tally.on_spindles = core.length
}

// A ball of another dye lot or for another job has to come off, however short it is.
fn make_way(edit core: Core, edit tally: Tally, next: Feed) -> Ball? {
  claim tally.first == old tally.first
  claim if result is some(ball) {
    ball.grade is :short
      and ball.job == old core.job
      and ball.pieces == old core.pieces
      and core.pieces.is_empty()
  }

  if core.accepts(next.bobbin.lot) and core.job == next.job { return none }
  ball = doff_core(edit core, edit tally)
  core = Core(next.job)
  ball
}

fn doff_core(edit core: Core, edit tally: Tally) -> Ball? {
  claim outcome(core, tally) == outcome(old core, old tally).doffed(core.job.recipe)

  ball = try core.doff()
  tally.count_ball(ball)
  tally.on_spindles = 0
  ball
}
