// A slow, plain spindle that follows README.md a centimeter at a time. It calls none of the
// program's code, so that the two can't share a mistake.

pub data Place { start: Int, thickness: Int, length: Int }
pub data Rules { ball_length: Int, max_joins: Int, scrap_below: Int, limits: List<(Int, Int)> }

pub type Event = load(lot: Text, length: Int, places: List<Place>) | doff

pub data Made {
  balls: List<Text> = [],  // As BALLS describes them, from the lot on.
  wound: Int = 0,
  waste: Int = 0,
  flaws_cut: Int = 0,
  flaws_passed: Int = 0,
}

type Model {
  rules: Rules,
  made: Made = Made {},
  lot: Text = "",
  kept: List<Int> = [],  // The lengths of the ball's earlier pieces.
  unbroken: Int = 0,     // The length wound since then.
}

fn is_rejected(place: Place, limits: [(Int, Int)]) -> Bool {
  for (thickness, length) in limits {
    if place.length < length { continue }
    if thickness > 100 and place.thickness >= thickness { return true }
    if thickness < 100 and place.thickness <= thickness { return true }
  }

  false
}

fn Model.break_yarn(edit self) {
  if @unbroken < @rules.scrap_below {
    @made.wound -= @unbroken
    @made.waste += @unbroken
  } else if @unbroken > 0 {
    @kept.push(@unbroken)
  }

  @unbroken = 0
}

fn Model.doff(edit self) {
  if @unbroken > 0 { @kept.push(@unbroken) }
  (length, joins) = (@kept.sum(), @kept.size - 1)
  grade = if length != @rules.ball_length {
    "short"
  } else if joins <= @rules.max_joins {
    "first"
  } else {
    "second"
  }

  if length > 0 {
    @made.balls.push("lot={@lot} length={length} joins={joins} grade={grade}")
  }

  @kept = []
  @unbroken = 0
}

fn Model.take_centimeter(edit self, at: Int, places: [Place]) {
  var is_bad = false
  if places.first_where(place => place.start <= at < place.start + place.length) is some(place) {
    is_bad = is_rejected(place, @rules.limits)
    if at == place.start and is_bad { @made.flaws_cut += 1 }
    if at == place.start and not is_bad { @made.flaws_passed += 1 }
  }

  if is_bad {
    @break_yarn()
    @made.waste += 1
  } else {
    @unbroken += 1
    @made.wound += 1
    if @kept.sum() + @unbroken == @rules.ball_length { @doff() }
  }
}

// What a spindle has made, once it has taken this much yarn.
pub fn wind(rules: Rules, events: [Event], taken: Int) -> Made {
  var model = Model { rules }, to_take = taken
  for event in events {
    match event {
      :doff => model.doff()
      :load(lot, length, places) => {
        if lot != model.lot { model.doff() }
        model.lot = lot
        for at in 0..length {
          if to_take == 0 { return model.made }
          to_take -= 1
          model.take_centimeter(at, places)
        }

        model.break_yarn()
      }
    }
  }

  expect to_take == 0
  model.made
}
