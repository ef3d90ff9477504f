// The lemmas behind the claims on companies' totals, and on the unexplained share.
part of ownership

proof fn overlisted_is_over_full(each: Company, listed: Structure) {
  require each.has_total_of(listed)
  claim (each.listed.top() > each.listed.bottom()) == is_over_full(listed, each.id)

  sum = fraction.sum_of(stakes_in(listed, each.id))
  same_side_of_one(each.listed, sum.top, sum.bottom)
}

proof fn same_side_of_one(part: Fraction, top: Int, bottom: Int) {
  require bottom > 0 and part.is_exactly(top, bottom)
  claim (part.top() > part.bottom()) == (top > bottom)
}

proof fn only_companies_fill_up(listed: Structure, id: Id) {
  claim listed.is_company(id) or not is_over_full(listed, id)
}

spec fn followed(holdings: [Holding], walked: Walk) -> [Link] {
  holdings.filter_map(read_link).filter(link => not walked.closes_circle(link.holding))
}

proof fn following_keeps_within(traced: Trace, listed: Structure, walked: Walk) {
  require is_permutation(traced.flows.map(flow => flow.link), followed(listed.holdings, walked))
  claim keeps_within(traced, listed)

  prove every link in followed(listed.holdings, walked) { listed.holdings.has(link.holding) }
  prove every id: Id {
    if not is_over_full(listed, id) { trace.count(traced.kept, id) >= 0 }
  } by {
    passes_on_at_most_all(traced, listed, walked, id)
  }
}

// What's followed from a company is at most what its holdings ask for, which is at most all it has.
proof fn passes_on_at_most_all(traced: Trace, listed: Structure, walked: Walk, id: Id) {
  require is_permutation(traced.flows.map(flow => flow.link), followed(listed.holdings, walked))
  require not is_over_full(listed, id)
  claim trace.count(traced.kept, id) >= 0

  units = trace.count(traced.received, id)
  trace.the_rest_is_kept(traced, id)
  prove trace.taken_from(traced.flows.map(flow => flow.link), id, units)
    == trace.taken_from(followed(listed.holdings, walked), id, units)

  links = listed.holdings.filter_map(read_link)
  links_have_the_stakes(listed.holdings, id)
  links_take_their_stakes(links, id, units)
  fewer_links_take_less(links, link => not walked.closes_circle(link.holding), id, units)
  fraction.parts_fit(stakes_in(listed, id), units)
}

spec fn stakes_along(links: [Link], id: Id) -> [Fraction] {
  links.filter(link => link.holding.company == id).map(link => link.stake)
}

proof fn links_have_the_stakes(holdings: [Holding], id: Id) {
  claim identical(
    stakes_along(holdings.filter_map(read_link), id),
    holdings
      .filter(holding => holding.company == id)
      .filter_map(holding => stake.try_parse(holding.stake)),
  )

  if holdings.size > 0 { links_have_the_stakes(holdings[..holdings.size - 1], id) }
}

proof fn links_take_their_stakes(links: [Link], id: Id, units: Int) {
  claim trace.taken_from(links, id, units)
    == stakes_along(links, id).sum(part => part.part_of(units))
}

proof fn fewer_links_take_less(links: [Link], is_followed: fn(Link) -> Bool, id: Id, units: Int) {
  require units >= 0 and every link in links { link.stake.top() > 0 }
  claim trace.taken_from(links.filter(is_followed), id, units) <= trace.taken_from(links, id, units)

  // No link gives units back.
  prove every link in links { link.stake.part_of(units) >= 0 }
}

// Each unit ends with one person or one company.
proof fn units_make_the_whole(owned: Ownership) {
  spec kept = owned.trace.kept
  claim owned.people.sum(person => trace.count(kept, person.id))
      + owned.companies.sum(each => trace.count(kept, each.id))
    == owned.trace.whole.value()

  ids = owned.people.map(person => person.id) + owned.companies.map(each => each.id)
  prove every id, _ in owned.structure.parties { trace.has_once(ids, id) } by {
    ids_are_counted(owned.people, owned.companies, id)
    prove owned.structure.is_person(id) != owned.structure.is_company(id)
  }

  prove owned.structure.parties.has(structure.business)
  trace.all_is_kept(owned.trace, ids)
}

proof fn ids_are_counted(people: [Person], companies: [Company], wanted: Id) {
  claim (people.map(it => it.id) + companies.map(it => it.id)).count(id => id == wanted)
    == people.count(it => it.id == wanted) + companies.count(it => it.id == wanted)
}

proof fn people_keep_all(owned: Ownership) {
  claim every person in owned.people {
    trace.count(owned.trace.kept, person.id) == trace.count(owned.trace.received, person.id)
  }

  prove every person in owned.people { owned.structure.is_person(person.id) }
  prove every flow in owned.trace.flows { owned.structure.is_company(flow.link.holding.company) }
}

// The companies' own shares and what's unexplained at them come to all that they keep.
proof fn companies_split(companies: [Company], traced: Trace) {
  require every each in companies { each.has_rest_of(traced) }
  require every each in companies { trace.count(traced.kept, each.id) >= 0 }

  spec own = fraction.sum_of(companies.filter(it => it.is_traded()).map(it => it.own_share))
  spec rest = fraction.sum_of(companies.map(it => it.unexplained))
  claim rest.top >= 0
  claim (own.top * rest.bottom + rest.top * own.bottom) * traced.whole.value()
    == companies.sum(each => trace.count(traced.kept, each.id)) * own.bottom * rest.bottom

  if companies.size > 0 { companies_split(companies[..companies.size - 1], traced) }
}

proof fn shares_make_the_whole(owned: Ownership, rest: Fraction) {
  require every id: Id { not is_over_full(owned.structure, id) }
  require rest.is_sum_of(owned.companies.map(each => each.unexplained))
  claim owned.is_all_but(rest)
}

pub proof fn no_holding_is_missed(owned: Ownership) {
  require walk.has_no_circle(owned.structure)
  require every holding in owned.structure.holdings { stake.try_parse(holding.stake) is not none }
  claim owned.follows_every_holding()

  links = owned.structure.holdings.filter_map(read_link)
  links_have_the_holdings(owned.structure.holdings)
  followed_links = owned.trace.flows.map(flow => flow.link)
  permutation_map(followed_links, links, link => link.holding)
  prove identical(
    followed_links.map(link => link.holding),
    owned.trace.flows.map(flow => flow.link.holding),
  )
}

proof fn links_have_the_holdings(holdings: [Holding]) {
  require every holding in holdings { stake.try_parse(holding.stake) is not none }
  claim identical(holdings.filter_map(read_link).map(link => link.holding), holdings)

  if holdings.size > 0 { links_have_the_holdings(holdings[..holdings.size - 1]) }
}
