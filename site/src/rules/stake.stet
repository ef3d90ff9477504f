// Reads a stake in the ways that share registers write one.
import big { Integer, Nat }
import unicode
import ./fraction { Fraction }

pub table Problem | advice: Str {
  blank           | "Enter the stake."
  unreadable      | "Write it like 25%, 1/3 or 250 of 1,000."
  nothing         | "A stake has to be more than 0%."
  too_large       | "A stake can't be more than 100%."
}

// Reads a part of a company, which is more than none of it and at most all of it.
pub fn parse(text: Str) -> Fraction {
  claim if succeeds {
    0 < result.top() <= result.bottom() and identical(parse_part(text), some(result))
  }

  claim succeeds
    == (not text.is_blank() and parse_part(text) is some(it) and 0 < it.top() <= it.bottom())

  if text.is_blank() { fail Problem.blank }
  part = parse_part(text) else fail Problem.unreadable
  if not part.is_positive() { fail Problem.nothing }
  if part.exceeds(fraction.one()) { fail Problem.too_large }
  part
}

// The claims about shares all read a stake through this.
pub fn try_parse(text: Str) -> Fraction? {
  claim if not text.is_blank() and parse_part(text) is some(it) and 0 < it.top() <= it.bottom() {
    identical(result, some(it))
  } else {
    result is none
  }

  parse(text) catch _ { return none }
}

pub fn problem(text: Str) -> Problem? {
  _ = parse(text) catch found { return found }
  none
}

// Adds the percent sign to a number that's typed without one, so that its meaning shows.
pub fn with_unit(text: Str) -> Text {
  typed = unicode.trim(text)
  if bare_percentage(typed) is none { typed } else { "{typed}%" }
}

// A number by itself, such as "12.5" or "33 1/3", is a percentage. A ratio, such as "1/3" or
// "250 of 1,000", is a part of the whole, unless it has a percent sign too.
pub fn parse_part(text: Str) -> Fraction? {
  typed = unicode.trim(text).lower_ascii()
  if typed.strip_suffix("%") is some(before_sign) {
    number = before_sign.trim()
    return hundredths(try (decimal(number) else mixed_number(number) else ratio(number)))
  }

  if bare_percentage(typed) is some(number) { return hundredths(number) }
  ratio(typed.replace(" out of ", "/").replace(" of ", "/"))
}

// Without its percent sign, "1,500" is likelier to be a count of shares than 1.5%, so it's refused.
fn bare_percentage(text: Str) -> Fraction? {
  if text.cut(',').1?.size == 3 { return none }
  decimal(text) else mixed_number(text)
}

fn hundredths(number: Fraction) -> Fraction { number.times(Fraction(1, 100)) }

// No percentage reaches a thousand, so a comma here can only be a decimal separator.
fn decimal(text: Str) -> Fraction? {
  pointed = text.replace(",", ".")
  (whole, after_point) = pointed.cut('.')
  places = after_point else ""
  over(try digits("{whole}{places}"), Integer.from_int(10).pow(places.size))
}

// The fraction has to be a small proper one, or "1 000/3000" would pass for 1%.
fn mixed_number(text: Str) -> Fraction? {
  (whole, some(rest)) = text.cut(' ') else return none
  part = try ratio(rest)
  if rest.cut('/').0.trim().size >= 3 or not fraction.one().exceeds(part) { return none }
  (try over(try digits(whole), Integer.from_int(1))).plus(part)
}

fn ratio(text: Str) -> Fraction? {
  (top, some(bottom)) = text.cut('/') else return none
  over(try share_count(top.trim()), try share_count(bottom.trim()))
}

// A count has no decimals, so a comma here can only separate thousands.
fn share_count(text: Str) -> Integer? {
  for index, group in text.split(',').list() {
    if group.is_empty() or (index > 0 and group.size != 3) { return none }
  }

  digits(text.replace(",", ""))
}

fn digits(text: Str) -> Integer? { (try Nat.parse_decimal(text)).to_integer() }

fn over(top: Integer, bottom: Integer) -> Fraction? {
  if bottom.sign() > 0 { Fraction.ratio(top, bottom) } else { none }
}
