import big { Integer, Nat }

test "only the rule decides about someone who is exactly on the line" {
  rule = each(Rule.more_than, Rule.at_least)
  threshold = Threshold { line: Fraction(1, 4), rule }
  expect threshold.is_met_by(Fraction(1, 4)) == (rule == :at_least)
  expect threshold.is_met_by(Fraction(250_000_001, 1_000_000_000))
  expect not threshold.is_met_by(Fraction(249_999_999, 1_000_000_000))
}

expect Threshold { line: Fraction(1, 3), rule: :at_least }.text() == "at least 33 1/3%"
expect parse_line("0") == fraction.zero()
expect parse_line("100") == fraction.one()
expect parse_line("101") is none
expect parse_line("") is none

expect parse_line("-1") is none

test "a share that's near the line is shown on its true side" (
  top: u8,
  rest: u8,
  gap: i8,
  scale: u8,
) {
  line = Fraction(Int(top) + 1, Int(top) + Int(rest) + 1)
  share = line.times(fraction.one().plus(Fraction(gap, 300 * 10.pow(scale % 12))))
  written = Threshold { line, rule: :more_than }.show(share)
  shown = read_back(written)
  expect shown.exceeds(line) == share.exceeds(line) and line.exceeds(shown) == line.exceeds(share)
  expect written.starts_with("≈") == (shown != share)

  half_a_place = Fraction(1, 20_000)
  expect not shown.minus(share).exceeds(half_a_place)
    and not share.minus(shown).exceeds(half_a_place)
}

expect Threshold { line: Fraction(206, 211), rule: :at_least }.show(Fraction(206, 211))
  == "97 133/211%"

// The stake reader won't do here, since it refuses a mixed number that looks like a share count.
fn read_back(written: Str) -> Fraction {
  figures = written.replace("≈", "").replace("%", "")
  fraction.total(figures.words().list().map(word => number_in(word))).times(Fraction(1, 100))
}

fn number_in(word: Str) -> Fraction {
  if word.cut('/') is (top, some(bottom)) { return Fraction.ratio(integer(top), integer(bottom)) }
  places = word.cut('.').1?.size else 0
  Fraction.ratio(integer(word.replace(".", "")), Integer.from_int(10).pow(places))
}

fn integer(digits: Str) -> Integer {
  (Nat.parse_decimal(digits) else panic("not digits")).to_integer()
}
