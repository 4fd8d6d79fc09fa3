fn thick(start: Position, length: Length) -> Flaw { Flaw { start, thickness: 200, length } }

test "flaws are put in order, and may touch each other and both ends" {
  bobbin = Bobbin("red", Strand(100, [thick(90, 10), thick(0, 5), thick(5, 1)]))
  expect bobbin.flaws.map(flaw => flaw.start) == [0, 5, 90]
}

test "flaws can't overlap or run off the yarn" {
  expect Strand(100, [thick(90, 11)]) fails :misplaced
  expect Strand(100, [thick(5, 1), thick(0, 6)]) fails :misplaced
  expect Strand(100, [thick(5, 1), thick(5, 1)]) fails :misplaced
}

test "a bobbin has a thousand flaws at most" {
  expect Strand(5_000, List.filled_by(1_000, i => thick(i, 1))).flaws.size == 1_000
  expect Strand(5_000, List.filled_by(1_001, i => thick(i, 1))) fails :bad
}
