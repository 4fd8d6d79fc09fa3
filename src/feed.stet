// Draws the yarn off one bobbin, and judges each flaw as its start goes past.
import ./balls { Job }
import ./limits { Limit }
import ./plain { Rules }
import ./yarn { Bobbin, Flaw }

// Some yarn that was drawn, which is either all good or all to be cut out.
pub data Stretch { start: Size, length: Size, is_bad: Bool }

pub type Feed {
  pub readonly number: Int,
  pub readonly bobbin: Frozen<Bobbin>,
  pub readonly job: Job,
  pub readonly taken: Size = 0,
  pub readonly judged: Size = 0,  // How many of the bobbin's flaws have been judged.
  pub readonly rejected: Size = 0,  // How many of those were bad.
  pub readonly cut_end: Size = 0,  // Where the latest bad flaw ends.
  pub readonly verdicts: ProofOnly<List<Bool>> = proof_only([]),  // Whether each one was bad.
}
  claim @taken <= @bobbin.length and @cut_end <= @bobbin.length
  claim @rejected <= @judged <= @bobbin.flaws.size
  claim every i, flaw in @bobbin.flaws {
    if i < @judged { flaw.start < @taken } else { flaw.start >= @taken and flaw.start >= @cut_end }
  }

  claim @verdicts.size == @judged
  claim every i, is_bad in @verdicts {
    if is_bad { @bobbin.flaws[i].end() <= @cut_end }
  }
  claim if @taken < @cut_end {
    @judged >= 1 and @verdicts[@judged - 1] and @bobbin.flaws[@judged - 1].end() == @cut_end
  }

pub fn Feed.new(number: Int, bobbin: Frozen<Bobbin>, job: Job) -> Feed {
  Feed { number, bobbin, job }
}

pub fn Feed.left(self) -> Int { @bobbin.length - @taken }
pub fn Feed.passed(self) -> Int { @judged - @rejected }
pub fn Feed.is_cutting(self) -> Bool { @taken < @cut_end }

// Whether the centimeter that starts here is part of a flaw that was rejected.
pub spec fn Feed.is_rejected(self, at: Int) -> Bool {
  any i, is_bad in @verdicts {
    is_bad and @bobbin.flaws[i].start <= at < @bobbin.flaws[i].end()
  }
}

// Whether the yarn ends here, with the bobbin or with a flaw that was cut out.
pub spec fn Feed.breaks_at(self, at: Int) -> Bool {
  at == @bobbin.length or any i, is_bad in @verdicts { is_bad and @bobbin.flaws[i].end() == at }
}

// Whether these limits would have given each of its verdicts so far.
pub spec fn Feed.agrees_with(self, tried: [Limit]) -> Bool {
  every i, is_bad in @verdicts { is_bad == limits.is_bad(@bobbin.flaws[i], tried) }
}

// Whether this is the same feed, with perhaps more drawn off it.
pub spec fn Feed.continues(self, earlier: Feed) -> Bool {
  @number == earlier.number
    and @bobbin == earlier.bobbin
    and @job == earlier.job
    and @taken >= earlier.taken
    and every at in 0..earlier.taken { @is_rejected(at) == earlier.is_rejected(at) }
}

// Whether it has drawn one stretch since then, and counted its flaw, as these rules would.
pub spec fn Feed.follows(self, rules: Rules, earlier: Feed, is_bad: Bool) -> Bool {
  earlier.agrees_with(rules.limits)
    and plain.is_stretch(rules, @bobbin.value, earlier.taken, @taken, is_bad)
    and @rejected - earlier.rejected == plain.cut_at(rules, @bobbin.value, earlier.taken)
    and @passed() - earlier.passed() == plain.passed_at(rules, @bobbin.value, earlier.taken)
}

// Draws up to `most` centimeters, of which up to `most_good` may be good yarn.
pub fn Feed.draw(edit self, in_force: [Limit], most: Size, most_good: Size) -> Stretch {
  proved require @left() >= 1 and most >= 1 and most_good >= 1
  claim result.start == old @taken and @taken == old @taken + result.length
  claim 1 <= result.length <= most and (result.is_bad or result.length <= most_good)
  claim @number == old @number and @bobbin == old @bobbin and @job == old @job

  // No flaw gets by without being judged, and a bad one is cut from its start to its end.
  claim every flaw in @bobbin.flaws {
    if result.start <= flaw.start < @taken and limits.is_bad(flaw, in_force) {
      flaw.start == result.start and result.is_bad and @cut_end == flaw.end()
    }
  }

  claim if old @is_cutting() { result.is_bad and @cut_end == old @cut_end }

  // Nothing else is cut.
  claim if result.is_bad { @taken <= @cut_end } else { not @is_cutting() }
  claim if result.is_bad and not old @is_cutting() {
    any flaw in @bobbin.flaws { flaw.start == result.start and limits.is_bad(flaw, in_force) }
  }

  // A flaw's verdict comes from the limits in force at its start, and is never changed.
  claim (old @verdicts).is_prefix_of(@verdicts)
  claim every i in (old @judged)..@judged {
    @verdicts[i] == limits.is_bad(@bobbin.flaws[i], in_force)
  }

  claim @continues(old self)
  claim every at in result.start..@taken { @is_rejected(at) == result.is_bad }

  // A stretch never passes a break.
  claim every at in 0..@taken {
    @breaks_at(at) == (at <= result.start and (old self).breaks_at(at))
  }

  claim @breaks_at(@taken) == (@left() == 0 or (result.is_bad and not @is_cutting()))

  claim if (old self).agrees_with(in_force) { @agrees_with(in_force) }
  claim every rules: Rules {
    if @agrees_with(rules.limits) { @follows(rules, old self, result.is_bad) }
  }

  start = @taken
  if @bobbin.flaws.get(@judged) is some(flaw) and flaw.start == start {
    @judged += 1
    @verdicts = proof_only(@verdicts + [limits.is_bad(flaw, in_force)])
    if limits.is_bad(flaw, in_force) {
      @rejected += 1
      @cut_end = flaw.end()
    }
  }

  is_bad = start < @cut_end
  next_flaw = @bobbin.flaws.get(@judged)?.start else @bobbin.length
  available = if is_bad { @cut_end - start } else { min(next_flaw - start, most_good) }
  length = min(available, most)
  @taken += length
  Stretch { start, length, is_bad }
}

// The yarn that's left on those of these bobbins that are for this order.
pub spec fn yarn_for(order: Int, feeds: [Feed]) -> Int {
  feeds.sum(feed => if feed.job.order == order { feed.left() } else { 0 })
}
