type FlawCount = Int where 0 <= it <= yarn.max_bobbin_flaws

test "a bobbin has just the flaws asked for, if they fit" (
  length: Length,
  count: FlawCount,
  seed: Size,
) {
  if count > length {
    expect strand(length, count, seed) fails :bad
  } else {
    expect strand(length, count, seed).flaws.size == count
  }
}

test "every centimeter can be a flaw, up to the most that a bobbin may have" {
  expect strand(1_000, 1_000, 1).flaws.all(flaw => flaw.length == 1)
  expect strand(9_000, 1_001, 1) fails :bad
}

test "the seed decides the flaws, which are both thick and thin" {
  flaws = strand(500_000, 40, 1).flaws
  expect flaws == strand(500_000, 40, 1).flaws
  expect flaws != strand(500_000, 40, 2).flaws
  expect flaws.any(flaw => flaw.thickness > 100) and flaws.any(flaw => flaw.thickness < 100)
}
