// Writes fractions as percentages that can't mislead.
import big { Integer }
import ./fraction { Fraction }

// Writes a part with no rounding at all, as in "12.5%" or "33 1/3%".
pub fn exact(part: Fraction) -> Text {
  // A decimal that ends at all does so within as many places as its denominator has bits.
  for places in 0..=part.denominator.magnitude.bit_length() {
    near = round(part, places)
    if near.value() == part { return "{near.text()}%" }
  }

  percent = part.times(Fraction(100, 1))
  split = percent.numerator.div_rem_floor(percent.denominator) else panic("a denominator isn't 0")
  whole = if split.quotient.is_zero() { "" } else { "{split.quotient} " }
  "{whole}{split.remainder}/{percent.denominator}%"
}

// Writes a share to two places, with "≈" if that rounds it. It takes more places where two would
// put it on, or on the wrong side of, the `line`, 0% or 100%.
pub fn beside(share: Fraction, line: Fraction) -> Text { beside_each(share, [line]) }

pub fn beside_each(share: Fraction, lines: [Fraction]) -> Text {
  if lines.has(share) { return exact(share) }
  near = round_beside(share, lines + [fraction.zero(), fraction.one()])
  if near.value() == share { exact(share) } else { "≈{near.text()}%" }
}

// Writes a part of the whole in its lowest terms, as in "7/25".
pub fn as_ratio(part: Fraction) -> Text {
  if part.denominator == Integer.from_int(1) { return "{part.numerator}" }
  "{part.numerator}/{part.denominator}"
}

// Writes a stake exactly, as a percentage if a decimal can, and otherwise as a ratio such as "1/3".
pub fn or_ratio(part: Fraction) -> Text {
  written = exact(part)
  if written.has('/') { as_ratio(part) } else { written }
}

// A percentage with a fixed number of decimal places. 12.50% has the digits 1250.
data Rounded { digits: Integer, places: Size }

fn round_beside(share: Fraction, lines: [Fraction]) -> Rounded {
  claim every line in lines {
    result.value().exceeds(line) == share.exceeds(line)
      and line.exceeds(result.value()) == line.exceeds(share)
  }

  var places: Size = 2
  loop {
    near = round(share, places)
    shown = near.value()
    if lines.all(line => side_of(line, shown) == side_of(line, share)) { return near }
    places += 1
  }
}

type Side = under | level | over

fn side_of(line: Fraction, part: Fraction) -> Side {
  if part.exceeds(line) { :over } else if line.exceeds(part) { :under } else { :level }
}

fn round(part: Fraction, places: Size) -> Rounded {
  scaled = part.numerator.mul(digits_of_whole(places))
  digits = scaled.div_rounded(part.denominator, :half_up) else panic("a denominator isn't 0")
  Rounded { digits, places }
}

fn digits_of_whole(places: Size) -> Integer { Integer.from_int(10).pow(places + 2) }

fn Rounded.value(self) -> Fraction { Fraction.ratio(@digits, digits_of_whole(@places)) }

fn Rounded.text(self) -> Text {
  padded = @digits.decimal().pad_start(@places + 1, fill: '0')
  point = padded.size - @places
  if @places == 0 { padded } else { "{padded[..point]}.{padded[point..]}" }
}
