// Exact fractions of any size. Every stake and share is one of these, so no sum is ever rounded.
import big { Integer }

part proofs/fraction

pub type Fraction { pub readonly numerator: Integer, pub readonly denominator: Integer }
  claim @denominator.value() > 0

pub spec fn Fraction.top(self) -> Int { @numerator.value() }
pub spec fn Fraction.bottom(self) -> Int { @denominator.value() }

// Whether this is the same number as top / bottom.
pub spec fn Fraction.is_exactly(self, top: Int, bottom: Int) -> Bool {
  @top() * bottom == top * @bottom()
}

// Returns the fraction in its lowest terms, so that `==` compares two by value.
pub fn Fraction.ratio(top: Integer, bottom: Integer) -> Fraction {
  proved require bottom.value() > 0
  claim result.is_exactly(top.value(), bottom.value())

  // The library doesn't prove its gcd, so it's only used where it divides both numbers.
  common = top.magnitude.gcd(bottom.magnitude).to_integer()
  if divide_exactly(top, common) is some(numerator)
      and divide_exactly(bottom, common) is some(denominator) {
    return Fraction { numerator, denominator }
  }

  Fraction { numerator: top, denominator: bottom }
}

// Returns none unless the divisor is positive and leaves no remainder.
pub fn divide_exactly(number: Integer, divisor: Integer) -> Integer? {
  claim if result is some(quotient) {
    divisor.value() > 0 and quotient.value() * divisor.value() == number.value()
  }

  division = try number.div_rem_floor(divisor)
  if divisor.sign() > 0 and division.remainder.is_zero() { division.quotient } else { none }
}

pub fn Fraction.new(top: Int, bottom: Int) -> Fraction {
  require bottom > 0
  claim result.is_exactly(top, bottom)

  Fraction.ratio(Integer.from_int(top), Integer.from_int(bottom))
}

pub fn zero() -> Fraction { Fraction(0, 1) }
pub fn one() -> Fraction { Fraction(1, 1) }

pub fn Fraction.plus(self, other: Fraction) -> Fraction {
  claim result.is_exactly(
    @top() * other.bottom() + other.top() * @bottom(),
    @bottom() * other.bottom(),
  )

  top = @numerator.mul(other.denominator).add(other.numerator.mul(@denominator))
  Fraction.ratio(top, @denominator.mul(other.denominator))
}

pub fn Fraction.minus(self, other: Fraction) -> Fraction {
  claim result.is_exactly(
    @top() * other.bottom() - other.top() * @bottom(),
    @bottom() * other.bottom(),
  )

  top = @numerator.mul(other.denominator).sub(other.numerator.mul(@denominator))
  Fraction.ratio(top, @denominator.mul(other.denominator))
}

pub fn Fraction.times(self, other: Fraction) -> Fraction {
  claim result.is_exactly(@top() * other.top(), @bottom() * other.bottom())

  Fraction.ratio(@numerator.mul(other.numerator), @denominator.mul(other.denominator))
}

pub fn Fraction.exceeds(self, other: Fraction) -> Bool {
  claim result == (@top() * other.bottom() > other.top() * @bottom())

  @numerator.mul(other.denominator).compare(other.numerator.mul(@denominator)) > 0
}

pub fn Fraction.is_positive(self) -> Bool {
  claim result == (@top() > 0)

  @numerator.sign() > 0
}

pub fn Fraction.at_least_zero(self) -> Fraction {
  claim if @top() > 0 { identical(result, self) } else { result.top() == 0 }

  if @is_positive() { self } else { zero() }
}

pub spec data Sum { top: Int, bottom: Int }

pub spec fn Fraction.as_sum(self) -> Sum { Sum { top: @top(), bottom: @bottom() } }

pub spec fn Sum.plus(self, other: Sum) -> Sum {
  Sum { top: @top * other.bottom + other.top * @bottom, bottom: @bottom * other.bottom }
}

pub spec fn Sum.is_exactly(self, top: Int, bottom: Int) -> Bool { @top * bottom == top * @bottom }

// Adds fractions as one does by hand, with nothing canceled.
pub spec fn sum_of(fractions: [Fraction]) -> Sum {
  claim result.bottom > 0
  claim result.top >= 0 or fractions.any(part => part.top() < 0)

  last = fractions.last() else return Sum { top: 0, bottom: 1 }
  rest = sum_of(fractions[..fractions.size - 1])
  Sum {
    top: rest.top * last.bottom() + last.top() * rest.bottom,
    bottom: rest.bottom * last.bottom(),
  }
}

pub spec fn Fraction.is_sum_of(self, fractions: [Fraction]) -> Bool {
  @is_exactly(sum_of(fractions).top, sum_of(fractions).bottom)
}

pub fn total(fractions: [Fraction]) -> Fraction {
  claim result.is_sum_of(fractions)

  var sum = zero()
  for at, fraction in fractions {
    invariant sum.is_sum_of(fractions[..at])

    sum = sum.plus(fraction)
  }

  sum
}

// How much of a bar this fills, from 0 to 1. It's rounded, so it's only for drawing.
pub fn Fraction.to_length(self) -> F64 {
  (@numerator.divide_to_float(@denominator) else 1.0).clamp(0.0, 1.0)
}
