fn is_usually_bad(thickness: Thickness, length: Length) -> Bool {
  is_bad(Flaw { start: 0, thickness, length }, usual)
}

test is_usually_bad {
  300, 1         => true
  299, 3         => false
  200, 4         => true
  199, 39        => false
  140, 40        => true
  139, 1_000_000 => false
  61, 1_000_000  => false
  60, 10         => true
  1, 9           => false
}

test "with no limits, nothing is bad" (flaw: Flaw) { expect not is_bad(flaw, []) }
