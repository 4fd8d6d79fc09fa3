test "callers are served in order, after the time that it takes to reach them" {
  var carriage = Carriage(), served = List<(Int, Int)>()
  for address in [5, 1, 2] { carriage.call(address) }
  expect carriage.status() == :traveling
  for second in 1..=60 {
    if carriage.tick() is some(address) { served.push((second, address)) }
  }

  expect served == [(8, 5), (16, 1), (21, 2)]
  expect carriage.status() == :idle and carriage.position == 2
}

test "a splice is dropped if its spindle leaves the line, and goes on if it stays" {
  for (waiting, calls, seconds_spent) in [([2, 3, 4], [3, 2, 4], 0), ([1, 2, 4], [1, 2, 4], 2)] {
    var carriage = Carriage()
    for address in [1, 3] { carriage.call(address) }
    for _ in 0..2 { _ = carriage.tick() }
    carriage.call(4)
    carriage.line_up(waiting.map(address => Address(address)), earlier_calls: 2)
    expect carriage.calls == calls and carriage.seconds_spent == seconds_spent
  }
}
