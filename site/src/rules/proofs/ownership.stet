// The lemmas behind the claims on companies' totals, and on the unexplained share.
part of ownership

proof fn overlisted_is_over_full(each: Company, listed: Structure) {
  require each.has_total_of(listed)
  claim (each.listed.top() > each.listed.bottom()) == is_over_full(listed, each.id)

  sum = fraction.sum_of(stakes_in(listed, each.id))
  same_side_of_one(each.listed, sum.top, sum.bottom)
}

proof fn same_side_of_one(part: Fraction, top: Int, bottom: Int) {
  require bottom > 0 and part.is_exactly(top, bottom)
  claim (part.top() > part.bottom()) == (top > bottom)
}

proof fn only_companies_fill_up(listed: Structure, id: Id) {
  claim listed.is_company(id) or not is_over_full(listed, id)
}

spec fn followed(holdings: [Holding], walked: Walk) -> [Link] {
  holdings.filter_map(read_link).filter(link => not walked.closes_circle(link.holding))
}

proof fn following_keeps_within(traced: Trace, listed: Structure, walked: Walk) {
  require is_permutation(traced.flows.map(flow => flow.link), followed(listed.holdings, walked))
  claim keeps_within(traced, listed)

  prove every link in followed(listed.holdings, walked) { listed.holdings.has(link.holding) }
  prove every id: Id {
    if not is_over_full(listed, id) { trace.count(traced.kept, id) >= 0 }
  } by {
    passes_on_at_most_all(traced, listed, walked, id)
  }
}

// What's followed from a company is at most what its holdings ask for, which is at most all it has.
proof fn passes_on_at_most_all(traced: Trace, listed: Structure, walked: Walk, id: Id) {
  require is_permutation(traced.flows.map(flow => flow.link), followed(listed.holdings, walked))
  require not is_over_full(listed, id)
  claim trace.count(traced.kept, id) >= 0

  units = trace.count(traced.received, id)
  trace.the_rest_is_kept(traced, id)
  prove trace.taken_from(traced.flows.map(flow => flow.link), id, units)
    == trace.taken_from(followed(listed.holdings, walked), id, units)

  links = listed.holdings.filter_map(read_link)
  links_have_the_stakes(listed.holdings, id)
  links_take_their_stakes(links, id, units)
  fewer_links_take_less(links, link => not walked.closes_circle(link.holding), id, units)
  fraction.parts_fit(stakes_in(listed, id), units)
}

spec fn stakes_along(links: [Link], id: Id) -> [Fraction] {
  links.filter(link => link.holding.company == id).map(link => link.stake)
}

proof fn links_have_the_stakes(holdings: [Holding], id: Id) {
  claim identical(
    stakes_along(holdings.filter_map(read_link), id),
    holdings
      .filter(holding => holding.company == id)
      .filter_map(holding => stake.try_parse(holding.stake)),
  )

  if holdings.size > 0 { links_have_the_stakes(holdings[..holdings.size - 1], id) }
}

proof fn links_take_their_stakes(links: [Link], id: Id, units: Int) {
  claim trace.taken_from(links, id, units)
    == stakes_along(links, id).sum(part => part.part_of(units))
}

proof fn fewer_links_take_less(links: [Link], is_followed: fn(Link) -> Bool, id: Id, units: Int) {
  require units >= 0 and every link in links { link.stake.top() > 0 }
  claim trace.taken_from(links.filter(is_followed), id, units) <= trace.taken_from(links, id, units)

  // No link gives units back.
  prove every link in links { link.stake.part_of(units) >= 0 }
}

// Each unit ends with one person or one company.
proof fn units_make_the_whole(owned: Ownership) {
  spec kept = owned.trace.kept
  claim owned.people.sum(person => trace.count(kept, person.id))
      + owned.companies.sum(each => trace.count(kept, each.id))
    == owned.trace.whole.value()

  ids = owned.people.map(person => person.id) + owned.companies.map(each => each.id)
  prove every id, _ in owned.structure.parties { trace.has_once(ids, id) } by {
    ids_are_counted(owned.people, owned.companies, id)
    prove owned.structure.is_person(id) != owned.structure.is_company(id)
  }

  prove owned.structure.parties.has(structure.business)
  trace.all_is_kept(owned.trace, ids)
}

proof fn ids_are_counted(people: [Person], companies: [Company], wanted: Id) {
  claim (people.map(it => it.id) + companies.map(it => it.id)).count(id => id == wanted)
    == people.count(it => it.id == wanted) + companies.count(it => it.id == wanted)
}

proof fn people_keep_all(owned: Ownership) {
  claim every person in owned.people {
    trace.count(owned.trace.kept, person.id) == trace.count(owned.trace.received, person.id)
  }

  prove every person in owned.people { owned.structure.is_person(person.id) }
  prove every flow in owned.trace.flows { owned.structure.is_company(flow.link.holding.company) }
}

proof fn rest_is_divided(left_over: Fraction, own: Fraction, gap: Fraction, traced: Trace, id: Id) {
  spec (units, whole) = (max(trace.count(traced.kept, id), 0), traced.whole.value())

  require left_over.is_exactly(units, whole)
  require gap.top() * left_over.bottom() <= left_over.top() * gap.bottom()
  require own.is_exactly(
    left_over.top() * gap.bottom() - gap.top() * left_over.bottom(),
    left_over.bottom() * gap.bottom(),
  )

  claim own.top() >= 0 and own.as_sum().plus(gap.as_sum()).is_exactly(units, whole)
  claim if identical(gap, left_over) { own.top() == 0 }

  prove own.as_sum().plus(gap.as_sum()).is_exactly(left_over.top(), left_over.bottom())
}

proof fn nothing_adds_nothing(nothing: Fraction, part: Fraction, units: Int, whole: Int) {
  require nothing.top() == 0 and nothing.as_sum().plus(part.as_sum()).is_exactly(units, whole)
  claim part.as_sum().is_exactly(units, whole)
}

spec fn own_shares(companies: [Company]) -> [Fraction] {
  companies.filter(each => each.is_traded()).map(each => each.own_share)
}

// The companies' own shares and what's unexplained at them come to all that they keep.
proof fn companies_split(companies: [Company], traced: Trace) {
  require every each in companies { each.has_rest_of(traced) }
  require every each in companies { trace.count(traced.kept, each.id) >= 0 }

  spec own = fraction.sum_of(own_shares(companies))
  spec rest = fraction.sum_of(companies.map(each => each.unexplained))
  spec units = companies.sum(each => trace.count(traced.kept, each.id))
  claim rest.top >= 0 and own.plus(rest).is_exactly(units, traced.whole.value())

  if companies.last() is some(last) {
    others = companies[..companies.size - 1]
    companies_split(others, traced)
    own_before = fraction.sum_of(own_shares(others))
    rest_before = fraction.sum_of(others.map(each => each.unexplained))
    if last.is_traded() {
      prove identical(own_shares(companies), own_shares(others) + [last.own_share])
    } else {
      prove identical(own_shares(companies), own_shares(others))
    }

    one_more_company(
      own_before,
      rest_before,
      others.sum(each => trace.count(traced.kept, each.id)),
      last,
      traced,
    )
  }
}

proof fn one_more_company(own: Sum, rest: Sum, units: Int, next: Company, traced: Trace) {
  spec (more, whole) = (trace.count(traced.kept, next.id), traced.whole.value())

  require own.plus(rest).is_exactly(units, whole) and rest.top >= 0 and rest.bottom > 0
  require next.has_rest_of(traced) and more >= 0

  spec own_after = if next.is_traded() { own.plus(next.own_share.as_sum()) } else { own }
  spec rest_after = rest.plus(next.unexplained.as_sum())
  claim rest_after.top >= 0 and own_after.plus(rest_after).is_exactly(units + more, whole)

  added = if next.is_traded() {
    next.own_share.as_sum().plus(next.unexplained.as_sum())
  } else {
    next.unexplained.as_sum()
  }

  if not next.is_traded() {
    nothing_adds_nothing(next.own_share, next.unexplained, more, whole)
  }

  fraction.sums_of_units_add(own.plus(rest), added, units, more, whole)
  prove own_after.plus(rest_after) == own.plus(rest).plus(added)
}

proof fn shares_make_the_whole(owned: Ownership, rest: Fraction) {
  require every id: Id { not is_over_full(owned.structure, id) }
  require rest.is_sum_of(owned.companies.map(each => each.unexplained))
  claim owned.is_all_but(rest)

  (kept, whole) = (owned.trace.kept, owned.trace.whole.value())
  (shares, own) = (owned.people.map(person => person.share), own_shares(owned.companies))
  at_people = owned.people.map(person => trace.count(kept, person.id))
  people_keep_all(owned)
  fraction.units_add_up(shares, at_people, whole)
  companies_split(owned.companies, owned.trace)
  units_make_the_whole(owned)
  fraction.sums_join(shares, own)
  three_parts_make_one(
    fraction.sum_of(shares),
    fraction.sum_of(own),
    fraction.sum_of(owned.companies.map(each => each.unexplained)),
    rest,
    at_people.sum(),
    whole,
  )
}

proof fn three_parts_make_one(
  people: Sum,
  own: Sum,
  gaps: Sum,
  rest: Fraction,
  units: Int,
  whole: Int,
) {
  require whole > 0 and gaps.bottom > 0 and gaps.top >= 0 and rest.is_exactly(gaps.top, gaps.bottom)
  require people.is_exactly(units, whole) and own.plus(gaps).is_exactly(whole - units, whole)

  spec sum = people.plus(own).plus(rest.as_sum())
  claim rest.top() >= 0 and sum.top == sum.bottom

  prove own.plus(rest.as_sum()).is_exactly(whole - units, whole)
}

pub proof fn no_holding_is_missed(owned: Ownership) {
  require walk.has_no_circle(owned.structure)
  require every holding in owned.structure.holdings { stake.try_parse(holding.stake) is not none }
  claim owned.follows_every_holding()

  links = owned.structure.holdings.filter_map(read_link)
  links_have_the_holdings(owned.structure.holdings)
  followed_links = owned.trace.flows.map(flow => flow.link)
  permutation_map(followed_links, links, link => link.holding)
  prove identical(
    followed_links.map(link => link.holding),
    owned.trace.flows.map(flow => flow.link.holding),
  )
}

proof fn links_have_the_holdings(holdings: [Holding]) {
  require every holding in holdings { stake.try_parse(holding.stake) is not none }
  claim identical(holdings.filter_map(read_link).map(link => link.holding), holdings)

  if holdings.size > 0 { links_have_the_holdings(holdings[..holdings.size - 1]) }
}
