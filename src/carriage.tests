test "callers are served in order, after the time that it takes to reach them" {
  var carriage = Carriage(), served = List<(Int, Int)>()
  for address in [5, 1, 2] { carriage.call(address) }
  expect carriage.status() == :traveling
  for second in 1..=60 {
    if carriage.tick() is some(address) { served.push((second, address)) }
  }

  expect served == [(8, 5), (16, 1), (21, 2)]
  expect carriage.status() == :idle and carriage.position == 2
}
