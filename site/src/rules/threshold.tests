test "only the rule decides about someone who is exactly on the line" {
  rule = each(Rule.more_than, Rule.at_least)
  threshold = Threshold { line: Fraction(1, 4), rule }
  expect threshold.is_met_by(Fraction(1, 4)) == (rule == :at_least)
  expect threshold.is_met_by(Fraction(250_000_001, 1_000_000_000))
  expect not threshold.is_met_by(Fraction(249_999_999, 1_000_000_000))
}

expect Threshold { line: Fraction(1, 3), rule: :at_least }.text() == "at least 33 1/3%"
expect parse_line("0") == fraction.zero()
expect parse_line("100") == fraction.one()
expect parse_line("101") is none
expect parse_line("") is none
