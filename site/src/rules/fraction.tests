expect Fraction(2, 6) == Fraction(1, 3)
expect Fraction(0, 7) == zero()
expect total([Fraction(1, 3), Fraction(1, 3), Fraction(1, 3)]) == one()
expect Fraction(1, 4).minus(Fraction(3, 4)) == Fraction(-1, 2)
expect Fraction(1, 3).times(Fraction(3, 4)) == Fraction(1, 4)
expect Fraction(1, 4).to_length() == 0.25 and Fraction(5, 4).to_length() == 1.0

test "a tenth and two tenths don't exceed three tenths, as they do in floating point" {
  expect not Fraction(1, 10).plus(Fraction(2, 10)).exceeds(Fraction(3, 10))
}

test "a product far too small for a machine's numbers still counts" {
  var tiny = one()
  for _ in 0..150 { tiny = tiny.times(Fraction(1, 997)) }
  expect Fraction(1, 4).plus(tiny).exceeds(Fraction(1, 4))
}

test "equal numbers are ==, however they were made" (top: i16, bottom: u8, factor: u8) {
  (below, scale) = (Int(bottom) + 1, Int(factor) + 1)
  expect Fraction(top * scale, below * scale) == Fraction(top, below)
}
