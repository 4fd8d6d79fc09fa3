// Which bobbins a spindle gives up for a filled order, and how. Its history forgets a queued one,
// and records the current one as having run out where it was given up.
part of spindle

// Whether this job's order is filled, and the spindle has no ball or cut of it to finish.
pub spec fn Spindle.must_give_up(self, job: Job, book: Book) -> Bool {
  is_cutting = @feeds.size >= 1 and @feeds[0].taken < @feeds[0].cut_end
  book.has_filled(job) and (@core.job.order != job.order or (@core.length == 0 and not is_cutting))
}

// Whether it has no bobbin that it should have given up.
pub spec fn Spindle.has_nothing_to_give_up(self, book: Book) -> Bool {
  every feed in @feeds { not @must_give_up(feed.job, book) }
}

// Whether it has given up just the bobbins that it had to since then, and is otherwise as it was.
pub spec fn Spindle.has_given_up(self, earlier: Spindle, book: Book) -> Bool {
  @feeds == earlier.feeds.filter(feed => not earlier.must_give_up(feed.job, book))
    and @has_nothing_to_give_up(book)
    and (@status() is not :winding or earlier.status() is :winding)
    and @tally == earlier.tally
    and @made == earlier.made
    and history.are_among(@given, earlier.given)
    and every tried: List<Limit> {
      if earlier.agrees_with(tried) { @agrees_with(tried) }
    }
}

// This is the code's own test. `must_give_up` is only for claims, and checks it.
pub fn Spindle.is_ready_to_give_up(self, job: Job, book: Book) -> Bool {
  claim result == @must_give_up(job, book)

  job.order is some(order)
    and book.is_filled(order)
    and not (@core.job.order == order and @is_partway())
}

// Gives up the bobbins that it must, and returns them.
pub fn Spindle.give_up_bobbins(edit self, book: Book) -> List<Feed> {
  claim result == (old @feeds).filter(feed => (old self).must_give_up(feed.job, book))
  claim @feeds == (old @feeds).filter(feed => not (old self).must_give_up(feed.job, book))
  claim @has_nothing_to_give_up(book)
  claim if result.is_empty() { identical(self, old self) }
  claim history.are_among(@given, old @given)
  claim every tried: List<Limit> {
    if (old self).agrees_with(tried) { @agrees_with(tried) }
  }

  // It has to be spliced again just if it gave up its current bobbin.
  claim if (old @feeds).first() is some(feed) and (old self).must_give_up(feed.job, book) {
    @status() is not :winding
  } else {
    @status() == old @status()
  }

  claim @returned == old @returned + result.sum(feed => feed.left())
  claim @loaded == old @loaded and @tally == old @tally and @made == old @made

  given_up = @feeds.filter(feed => @is_ready_to_give_up(feed.job, book))
  if given_up.is_empty() { return [] }
  gives_up_current = @is_ready_to_give_up(@feeds[0].job, book)
  kept = @feeds[1..].filter(feed => not @is_ready_to_give_up(feed.job, book))

  spec was = old self
  spec (current, queued) = (was.feeds[0], was.feeds[1..])
  spec given_up_queued = queued.filter(feed => was.must_give_up(feed.job, book))
  prove was.feeds == [current] + queued
  prove kept == queued.filter(feed => not was.must_give_up(feed.job, book))
  prove given_up == was.feeds.filter(feed => was.must_give_up(feed.job, book))
  prove given_up == if gives_up_current { [current] + given_up_queued } else { given_up_queued }
  prove queued.sum(feed => feed.left())
    == kept.sum(feed => feed.left()) + given_up_queued.sum(feed => feed.left())
  prove if gives_up_current { @core.pieces.is_empty() }

  @give_up_queued(kept)
  if gives_up_current { @give_up_current() }
  given_up
}

// Gives up the bobbins that follow the current one, apart from these.
fn Spindle.give_up_queued(edit self, take kept: List<Feed>) {
  proved require @feeds.size >= 1 and every feed in kept { @feeds[1..].has(feed) }
  claim @feeds == [(old @feeds)[0]] + old kept
  claim @returned
    == old @returned
      + (old @feeds)[1..].sum(feed => feed.left())
      - (old kept).sum(feed => feed.left())
  claim @core == old @core and @tally == old @tally and @is_threaded == old @is_threaded
  claim @loaded == old @loaded and @spent == old @spent and @made == old @made
  claim history.are_among(@given, old @given)

  @returned += @feeds[1..].sum(feed => feed.left()) - kept.sum(feed => feed.left())
  @given = proof_only(@given[..@spent.size + 1] + kept.map(feed => as_loaded(feed)))
  @feeds.truncate(1)
  proof plain_after_giving_up_queued(old self, kept, kept.map(feed => as_loaded(feed)))
  @feeds.append(kept)

  spec (before, after) = (old @spent + old @feeds, @spent + @feeds)
  prove every at in 0..=@spent.size { after[at] == before[at] }
  prove every ball in @made { balls.are_good_yarn(ball.pieces, ball.job, after) } by {
    balls.good_yarn_was_drawn(ball.pieces, ball.job, before, after, @spent.size + 1)
  }

  proof balls.good_yarn_was_drawn(@core.pieces, @core.job, before, after, @spent.size + 1)
}

// The current bobbin comes off as if it had run out here, and the rest of its yarn is returned.
pub fn Spindle.give_up_current(edit self) {
  proved require @feeds.size >= 1
  spec current = (old @feeds)[0]
  claim @given == (old @given).with_item_at(old @spent.size, Loaded {
    ..as_loaded(current),
    given_up_at: current.taken,
  })

  claim @feeds == (old @feeds)[1..] and @spent + @feeds == old @spent + old @feeds
  claim @returned == old @returned + current.left() and @loaded == old @loaded
  claim @tally.taken == old @tally.taken and not @is_threaded
  claim history.are_among(@given, old @given)
  claim if (old @core).pieces.is_empty() { @tally == old @tally and @made == old @made }

  feed = @feeds.remove(0)
  loaded = Loaded { ..as_loaded(feed), given_up_at: feed.taken }
  @given = proof_only(@given.with_item_at(@spent.size, loaded))
  @spent = proof_only(@spent + [feed])
  @used.push(loaded)
  @returned += feed.left()
  @is_threaded = false
  break_yarn(edit @core, edit @tally)
  if @feeds.first() is some(next) {
    ball = make_way(edit @core, edit @tally, next)
    @made = proof_only(@made + listed(ball))
  }

  prove @spent + @feeds == old @spent + old @feeds
  prove outcome(@core, @tally)
    == outcome(old @core, old @tally).after_bobbin(old @given, old @spent.size)
  proof plain_after_giving_up_current(old self)
}
