// What stays true as a group grows, from which it follows that it ends as the smallest closed one.
part of control

// The group has the person, and only companies that they do control.
spec fn is_earned(holdings: [Holding], person: Id, group: Set<Id>) -> Bool {
  group.has(person) and every id: Id {
    if group.has(id) {
      is_in_group(holdings, person, id) and (id == person or has_majority(holdings, group, id))
    }
  }
}

proof fn taking_is_earned(
  holdings: [Holding],
  person: Id,
  before: Set<Id>,
  after: Set<Id>,
  company: Id,
) {
  require is_earned(holdings, person, before) and has_majority(holdings, before, company)
  require every id: Id { after.has(id) == (before.has(id) or id == company) }
  claim is_earned(holdings, person, after)

  prove every id: Id {
    if has_majority(holdings, before, id) { has_majority(holdings, after, id) }
  } by {
    majority_stays(holdings, before, after, id)
  }

  prove every closed: Set<Id> {
    if closed.has(person) and is_closed(holdings, closed) { closed.has(company) }
  } by {
    majority_stays(holdings, before, closed, company)
  }
}

// This holding is no reason to add its company to the group.
spec fn is_settled(holdings: [Holding], group: Set<Id>, holding: Holding) -> Bool {
  not group.has(holding.owner)
    or group.has(holding.company)
    or not has_majority(holdings, group, holding.company)
}

proof fn settled_is_closed(holdings: [Holding], group: Set<Id>) {
  require every holding in holdings { is_settled(holdings, group, holding) }
  claim is_closed(holdings, group)

  prove every company: Id {
    if has_majority(holdings, group, company) { group.has(company) }
  }
}

proof fn majority_stays(holdings: [Holding], smaller: Set<Id>, larger: Set<Id>, company: Id) {
  require every id: Id {
    if smaller.has(id) { larger.has(id) }
  }

  require has_majority(holdings, smaller, company)
  claim has_majority(holdings, larger, company)

  more_stakes_come_to_more(holdings, smaller, larger, company)
}

spec fn is_at_most(first: Sum, second: Sum) -> Bool {
  first.top * second.bottom <= second.top * first.bottom
}

proof fn more_stakes_come_to_more(
  holdings: [Holding],
  smaller: Set<Id>,
  larger: Set<Id>,
  company: Id,
) {
  require every id: Id {
    if smaller.has(id) { larger.has(id) }
  }

  claim is_at_most(sum_held(holdings, smaller, company), sum_held(holdings, larger, company))

  if holdings.last() is some(last) {
    rest = holdings[..holdings.size - 1]
    more_stakes_come_to_more(rest, smaller, larger, company)
    last_stake_adds(holdings, smaller, company)
    last_stake_adds(holdings, larger, company)
    if stake.try_parse(last.stake) is some(part) {
      adding_keeps_order(sum_held(rest, smaller, company), sum_held(rest, larger, company), part)
    }
  }
}

spec fn with_part(sum: Sum, part: Fraction) -> Sum {
  Sum { top: sum.top * part.bottom() + part.top() * sum.bottom, bottom: sum.bottom * part.bottom() }
}

proof fn last_stake_adds(holdings: [Holding], group: Set<Id>, company: Id) {
  require holdings.size > 0

  spec (rest, last) = (holdings[..holdings.size - 1], holdings[holdings.size - 1])
  spec counts = last.company == company and group.has(last.owner)
  claim if counts and stake.try_parse(last.stake) is some(part) {
    sum_held(holdings, group, company) == with_part(sum_held(rest, group, company), part)
  } else {
    sum_held(holdings, group, company) == sum_held(rest, group, company)
  }

  (before, after) = (stakes_held(rest, group, company), stakes_held(holdings, group, company))
  if counts and stake.try_parse(last.stake) is some(part) {
    prove identical(after, before + [part])
    sum_with_last(before, part)
  } else {
    prove identical(after, before)
  }
}

proof fn sum_with_last(parts: [Fraction], part: Fraction) {
  claim fraction.sum_of(parts + [part]) == with_part(fraction.sum_of(parts), part)
}

proof fn adding_keeps_order(smaller: Sum, larger: Sum, part: Fraction) {
  require smaller.bottom > 0
    and larger.bottom > 0
    and part.top() > 0
    and is_at_most(smaller, larger)
  claim is_at_most(smaller, with_part(larger, part))
  claim is_at_most(with_part(smaller, part), with_part(larger, part))
}
