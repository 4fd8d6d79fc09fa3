// The splicing carriage, which travels along the row and serves spindles in the order they called.

pub const max_spindles = 64
pub const splice_seconds = 4  // It also takes a second to travel from one spindle to the next.

pub type Address = Int where 1 <= it <= max_spindles

pub type Status = idle | traveling | splicing

pub type Carriage {
  pub readonly position: Address = 1,
  pub readonly calls: List<Address> = [],
  pub readonly seconds_spent: Size = 0,  // On the splice that it's making.
}
  claim @seconds_spent < splice_seconds
  claim if @seconds_spent > 0 { @calls.first() == @position }

pub fn Carriage.new() -> Carriage { Carriage {} }

pub fn Carriage.status(self) -> Status {
  next = @calls.first() else return :idle
  if next == @position { :splicing } else { :traveling }
}

pub fn Carriage.call(edit self, address: Address) {
  claim @calls == old @calls + [address]

  @calls.push(address)
}

// How long the first caller still has to wait.
spec fn Carriage.seconds_to_go(self) -> Int {
  (@calls[0] - @position).abs() + splice_seconds - @seconds_spent
}

// Works for one second. Returns the spindle whose splice that finishes.
pub fn Carriage.tick(edit self) -> Address? {
  claim (@position - old @position).abs() <= 1

  // Only the first caller is served, with the carriage beside it, and no other call is dropped.
  claim match result {
    some(served) => served == old @position and old @calls == [served] + @calls
    none => @calls == old @calls
  }

  // Every second brings that splice a second closer.
  claim if not (old @calls).is_empty() {
    if result is none {
      @seconds_to_go() == old @seconds_to_go() - 1
    } else {
      old @seconds_to_go() == 1
    }
  }

  next = try @calls.first()
  if next != @position {
    @position += (next - @position).sign()
    return none
  }

  @seconds_spent += 1
  if @seconds_spent < splice_seconds { return none }
  @seconds_spent = 0
  @calls.remove(0)
}

// Leaves just these spindles in line. Those that made the first `earlier_calls` calls keep their
// places, and the others follow in the order given.
pub fn Carriage.line_up(edit self, waiting: [Address], earlier_calls: Size) {
  proved require earlier_calls <= @calls.size
  spec staying = (old @calls)[..earlier_calls].filter(address => waiting.has(address))
  claim @calls == staying + waiting.filter(address => not staying.has(address))
  claim every address in 1..=max_spindles {
    if (old @calls).count(call => call == address) <= 1
        and waiting.count(call => call == address) <= 1 {
      @calls.count(call => call == address) == waiting.count(call => call == address)
    }
  }

  claim @position == old @position

  // A splice is dropped only if its spindle leaves.
  claim @seconds_spent
    == if staying.first() == (old @calls).first() { old @seconds_spent } else { 0 }

  kept = @calls[..earlier_calls].filter(address => waiting.has(address))
  prove every address in 1..=max_spindles {
    if @calls.count(call => call == address) <= 1 and waiting.count(call => call == address) <= 1 {
      (kept + waiting.filter(call => not kept.has(call))).count(call => call == address)
        == waiting.count(call => call == address)
    }
  } by {
    prove @calls == @calls[..earlier_calls] + @calls[earlier_calls..]
    each_waits_once(@calls[..earlier_calls], waiting, address)
  }

  if kept.first() != @calls.first() { @seconds_spent = 0 }
  @calls = kept + waiting.filter(address => not kept.has(address))
}

proof fn each_waits_once(earlier: [Address], waiting: [Address], address: Address) {
  spec kept = earlier.filter(call => waiting.has(call))
  spec late = waiting.filter(call => not kept.has(call))

  require earlier.count(call => call == address) <= 1
    and waiting.count(call => call == address) <= 1

  claim (kept + late).count(call => call == address) == waiting.count(call => call == address)

  prove kept.has(address) == (kept.count(call => call == address) >= 1)
}
