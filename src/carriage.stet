// The splicing carriage, which travels along the row and serves spindles in the order they called.

pub const max_spindles = 64
pub const splice_seconds = 4  // It also takes a second to travel from one spindle to the next.

pub type Address = Int where 1 <= it <= max_spindles

pub type Status = idle | traveling | splicing

pub type Carriage {
  pub readonly position: Address = 1,
  pub readonly calls: List<Address> = [],
  pub readonly seconds_spent: Size = 0,  // On the splice that it's making.
}
  claim @seconds_spent < splice_seconds
  claim if @seconds_spent > 0 { @calls.first() == @position }

pub fn Carriage.new() -> Carriage { Carriage {} }

pub fn Carriage.status(self) -> Status {
  next = @calls.first() else return :idle
  if next == @position { :splicing } else { :traveling }
}

pub fn Carriage.call(edit self, address: Address) {
  claim @calls == old @calls + [address]

  @calls.push(address)
}

// How long the first caller still has to wait.
spec fn Carriage.seconds_to_go(self) -> Int {
  (@calls[0] - @position).abs() + splice_seconds - @seconds_spent
}

// Works for one second. Returns the spindle whose splice that finishes.
pub fn Carriage.tick(edit self) -> Address? {
  claim (@position - old @position).abs() <= 1

  // Only the first caller is served, with the carriage beside it, and no other call is dropped.
  claim match result {
    some(served) => served == old @position and old @calls == [served] + @calls
    none => @calls == old @calls
  }

  // Every second brings that splice a second closer.
  claim if not (old @calls).is_empty() {
    if result is none {
      @seconds_to_go() == old @seconds_to_go() - 1
    } else {
      old @seconds_to_go() == 1
    }
  }

  next = try @calls.first()
  if next != @position {
    @position += (next - @position).sign()
    return none
  }

  @seconds_spent += 1
  if @seconds_spent < splice_seconds { return none }
  @seconds_spent = 0
  @calls.remove(0)
}
