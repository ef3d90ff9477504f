// Lemmas that turn a sum of fractions into a sum of whole units.
part of fraction

// This fraction of so many units, rounded down.
pub spec fn Fraction.part_of(self, units: Int) -> Int { @top() * units / @bottom() }

pub proof fn multiple_divides(times: Int, divisor: Int) {
  require divisor > 0
  claim (times * divisor) % divisor == 0 and (times * divisor) / divisor == times
}

// Parts that come to at most 100% never take more units than there are.
pub proof fn parts_fit(parts: [Fraction], units: Int) {
  require units >= 0 and every part in parts { part.top() >= 0 }
  require sum_of(parts).top <= sum_of(parts).bottom
  claim parts.sum(part => part.part_of(units)) <= units

  parts_are_within_sum(parts, units)
}

proof fn parts_are_within_sum(parts: [Fraction], units: Int) {
  require units >= 0 and every part in parts { part.top() >= 0 }
  claim parts.sum(part => part.part_of(units)) * sum_of(parts).bottom <= sum_of(parts).top * units

  if parts.last() is some(last) {
    rest = parts[..parts.size - 1]
    parts_are_within_sum(rest, units)
    one_more_part(sum_of(rest), rest.sum(part => part.part_of(units)), last, units)
  }
}

proof fn one_more_part(sum: Sum, taken: Int, next: Fraction, units: Int) {
  require sum.bottom > 0 and units >= 0 and next.top() >= 0
  require taken * sum.bottom <= sum.top * units
  claim (taken + next.part_of(units)) * (sum.bottom * next.bottom())
    <= (sum.top * next.bottom() + next.top() * sum.bottom) * units
}

// Parts that are each some units of one whole add up as their units do.
pub proof fn units_add_up(parts: [Fraction], units: [Int], whole: Int) {
  require parts.size == units.size and every at, part in parts { part.is_exactly(units[at], whole) }
  claim sum_of(parts).top * whole == units.sum() * sum_of(parts).bottom

  if parts.size > 0 {
    units_add_up(parts[..parts.size - 1], units[..units.size - 1], whole)
  }
}

pub proof fn sums_join(first: [Fraction], second: [Fraction]) {
  claim sum_of(first + second) == sum_of(first).plus(sum_of(second))

  if second.size > 0 {
    sums_join(first, second[..second.size - 1])
    prove identical(
      (first + second)[..first.size + second.size - 1],
      first + second[..second.size - 1],
    )
  }
}

pub proof fn sums_of_units_add(first: Sum, second: Sum, units: Int, more: Int, whole: Int) {
  require first.is_exactly(units, whole) and second.is_exactly(more, whole)
  claim first.plus(second).is_exactly(units + more, whole)
}
