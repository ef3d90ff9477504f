test "there are many ways to write a quarter" {
  text = each("25", "25%", " 25 % ", "25.0", "25,00", "1/4", "1 / 4", "250 of 1,000", "2 Out Of 8")
  expect parse(text) == Fraction(1, 4)
}

test "a third is exact, and isn't 33.33%" {
  expect parse(each("1/3", "33 1/3", "33 1/3%", "1,000/3,000")) == Fraction(1, 3)
  expect parse("33.33") == Fraction(3333, 10_000)
}

expect parse("100") == fraction.one()
expect parse(".5") == Fraction(1, 200)
expect parse("1/2%") == Fraction(1, 200)
expect parse("25.000000000000000000000001").exceeds(Fraction(1, 4))

expect ["25 ", "33 1/3", "1/3", "5%", ""].map(with_unit) == ["25%", "33 1/3%", "1/3", "5%", ""]

expect problem(" ") == :blank
expect problem("1,500") == :unreadable and parse("1,500%") == Fraction(3, 200)
expect problem("0") == :nothing
expect problem("100.0001") == :too_large
expect problem("4/3") == :too_large
expect problem("50") is none

test "text that could be misread is refused" {
  text = each(
    "half",
    "-5",
    "+5",
    "1/0",
    "1e2",
    ".",
    "%",
    "1.2.3",
    "1/2/3",
    "1,5/3",
    "1 2",
    "1 000/3000",
    "1 5/4",
  )
  expect problem(text) == :unreadable
}

test "no text makes the reader panic" (text: Text) { _ = problem(text) }

test "each way of writing a stake is read as its number" (held: u16, others: u16, digits: u32) {
  (top, bottom) = (Int(held) + 1, Int(held) + 1 + Int(others) * 100)
  expect parse("{top}/{bottom}") == Fraction(top, bottom)
  expect parse("{top.with_commas()} of {bottom.with_commas()}") == Fraction(top, bottom)

  millionths = Int(digits) % 1_000_000 + 1
  written = "{millionths / 10_000}{each(".", ",")}{(millionths % 10_000).zero_pad(4)}"
  expect parse(written) == Fraction(millionths, 1_000_000)
  expect parse(with_unit(written)) == Fraction(millionths, 1_000_000)
}
