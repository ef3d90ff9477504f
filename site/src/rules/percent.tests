import ./stake

fn beside_quarter(top: Int, bottom: Int) -> Text { beside(Fraction(top, bottom), Fraction(1, 4)) }

expect exact(Fraction(1, 8)) == "12.5%"
expect exact(Fraction(1, 3)) == "33 1/3%"
expect exact(Fraction(1, 300)) == "1/3%"
expect exact(Fraction(1, 2000)) == "0.05%"
expect [Fraction(1, 3), Fraction(1, 4)].map(or_ratio) == ["1/3", "25%"]
expect as_ratio(Fraction(28, 100)) == "7/25"

expect beside_quarter(0, 1) == "0%"
expect beside_quarter(1, 1) == "100%"
expect beside_quarter(1, 4) == "25%"
expect beside_quarter(2, 3) == "≈66.67%"

test "a share that's near a line is never shown as on it" {
  expect beside_quarter(250_001, 1_000_000) == "25.0001%"
  expect beside_quarter(750_001, 3_000_000) == "≈25.00003%"
  expect beside_quarter(749_999, 3_000_000) == "≈24.99997%"
  expect beside_quarter(1, 300_000) == "≈0.0003%"
  expect beside_quarter(299_999, 300_000) == "≈99.9997%"
}

test "a line that no decimal can write is still kept to" {
  expect beside(Fraction(1, 3), Fraction(1, 3)) == "33 1/3%"
  expect beside(Fraction(33_334, 100_000), Fraction(1, 3)) == "33.334%"
}

test "what's written exactly reads back the same" (top: u8, bottom: u8) {
  part = Fraction(top, bottom % 100 + 1)
  expect stake.parse_part(exact(part)) == part
}

test "a ratio reads back the same" (top: u64, bottom: u64) {
  part = Fraction(Int(top / 4), Int(bottom / 4) + 1)
  written = as_ratio(part)
  expect stake.parse_part(if written.has('/') { written } else { "{written}/1" }) == part
}
