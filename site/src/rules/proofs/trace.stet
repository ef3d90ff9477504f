// The lemmas behind the claims on the trace, and on what's worked out from it.
part of trace

proof fn factor_is_left(units: Int, stake: Fraction, factor: Int) {
  require factor > 0 and units % (stake.bottom() * factor) == 0
  claim units % stake.bottom() == 0 and units % factor == 0
  claim (units / stake.bottom() * stake.top()) % factor == 0

  times = units / (stake.bottom() * factor)
  fraction.multiple_divides(times * factor, stake.bottom())
}

// The units that these links take from one company, if it has so many.
pub spec fn taken_from(links: [Link], company: Id, units: Int) -> Int {
  links.sum(link => if link.holding.company == company { link.stake.part_of(units) } else { 0 })
}

pub proof fn the_rest_is_kept(traced: Trace, id: Id) {
  spec units = count(traced.received, id)
  claim count(traced.kept, id) == units - taken_from(traced.flows.map(flow => flow.link), id, units)

  flows_take_their_stakes(traced.flows, id, units)
}

proof fn flows_take_their_stakes(flows: [Flow], id: Id, units: Int) {
  require every flow in flows {
    if flow.link.holding.company == id { flow.link.stake.is_exactly(flow.units.value(), units) }
  }

  claim carried_from(flows, id) == taken_from(flows.map(flow => flow.link), id, units)

  prove every flow in flows {
    if flow.link.holding.company == id { flow.link.stake.part_of(units) == flow.units.value() }
  }
}

// Between them, the parties keep the whole business.
pub proof fn all_is_kept(traced: Trace, ids: [Id]) {
  require has_once(ids, business)
  require every flow in traced.flows {
    has_once(ids, flow.link.holding.owner) and has_once(ids, flow.link.holding.company)
  }

  claim ids.sum(id => count(traced.kept, id)) == traced.whole.value()

  flows = traced.flows
  counted_once(ids, business, traced.whole.value())
  each_flow_counts_once(flows, ids, flow => flow.link.holding.owner, id => carried_to(flows, id))
  each_flow_counts_once(
    flows,
    ids,
    flow => flow.link.holding.company,
    id => carried_from(flows, id),
  )
  kept_in_parts(traced, ids)
}

pub spec fn has_once(ids: [Id], wanted: Id) -> Bool { ids.count(id => id == wanted) == 1 }

proof fn kept_in_parts(traced: Trace, ids: [Id]) {
  claim ids.sum(id => count(traced.kept, id))
    == ids.sum(id => start(traced.whole, id))
      + ids.sum(id => carried_to(traced.flows, id))
      - ids.sum(id => carried_from(traced.flows, id))

  if ids.size > 0 { kept_in_parts(traced, ids[..ids.size - 1]) }
}

proof fn each_flow_counts_once(
  flows: [Flow],
  ids: [Id],
  end: fn(Flow) -> Id,
  tally: fn(Id) -> Int,
) {
  require every flow in flows { has_once(ids, end(flow)) }
  require every id in ids {
    tally(id) == flows.sum(flow => if end(flow) == id { flow.units.value() } else { 0 })
  }

  claim ids.sum(tally) == flows.sum(flow => flow.units.value())

  prove every flow in flows {
    flow.units.value() == ids.sum(id => if end(flow) == id { flow.units.value() } else { 0 })
  } by {
    counted_once(ids, end(flow), flow.units.value())
  }

  sum_by_rows_or_columns(
    ids,
    flows,
    (id, flow) => if end(flow) == id { flow.units.value() } else { 0 },
    tally,
    flow => flow.units.value(),
  )
}

proof fn counted_once(ids: [Id], wanted: Id, units: Int) {
  claim ids.sum(id => if wanted == id { units } else { 0 }) == ids.count(id => id == wanted) * units

  if ids.size > 0 { counted_once(ids[..ids.size - 1], wanted, units) }
}

// This party has the same part of the business in both tallies.
pub spec fn agree_on(first: Trace, second: Trace, id: Id) -> Bool {
  count(first.received, id) * second.whole.value()
    == count(second.received, id) * first.whole.value()
}

// The same links give the same shares, in whatever order they're followed.
pub proof fn links_decide_shares(first: Trace, second: Trace, id: Id) {
  spec links = first.flows.map(flow => flow.link)

  require is_in_order(links) and is_permutation(links, second.flows.map(flow => flow.link))

  claim agree_on(first, second, id)
  claim count(first.kept, id) * second.whole.value() == count(second.kept, id) * first.whole.value()

  companies_agree(first, second, links.size)
  owner_agrees(first, second, id)
  sums_agree(first, second, id, :company)
}

proof fn companies_agree(first: Trace, second: Trace, done: Int) {
  spec links = first.flows.map(flow => flow.link)

  require is_in_order(links) and is_permutation(links, second.flows.map(flow => flow.link))
  require 0 <= done <= links.size

  claim every at in 0..done { agree_on(first, second, links[at].holding.company) }

  if done > 0 {
    companies_agree(first, second, done - 1)
    owner_agrees(first, second, links[done - 1].holding.company)
  }
}

proof fn owner_agrees(first: Trace, second: Trace, id: Id) {
  spec links = first.flows.map(flow => flow.link)

  require is_permutation(links, second.flows.map(flow => flow.link))
  require every link in links {
    if link.holding.owner == id { agree_on(first, second, link.holding.company) }
  }

  claim agree_on(first, second, id)

  sums_agree(first, second, id, :owner)
}

type End = owner | company

spec fn is_at(link: Link, end: End, id: Id) -> Bool {
  id == if end == :owner { link.holding.owner } else { link.holding.company }
}

spec fn units_at(traced: Trace, link: Link, end: End, id: Id) -> Int {
  if is_at(link, end, id) {
    link.stake.part_of(count(traced.received, link.holding.company))
  } else {
    0
  }
}

spec fn carried_at(flows: [Flow], end: End, id: Id) -> Int {
  if end == :owner { carried_to(flows, id) } else { carried_from(flows, id) }
}

proof fn links_carry_their_stakes(traced: Trace, end: End, id: Id) {
  spec links = traced.flows.map(flow => flow.link)
  claim carried_at(traced.flows, end, id) == links.sum(link => units_at(traced, link, end, id))
  claim every link in links { divides_exactly(traced, link) }

  prove every flow in traced.flows {
    flow.link.stake.part_of(count(traced.received, flow.link.holding.company)) == flow.units.value()
  }
}

spec fn divides_exactly(traced: Trace, link: Link) -> Bool {
  units = count(traced.received, link.holding.company)
  link.stake.is_exactly(link.stake.part_of(units), units)
}

proof fn sums_agree(first: Trace, second: Trace, id: Id, end: End) {
  spec links = first.flows.map(flow => flow.link)

  require is_permutation(links, second.flows.map(flow => flow.link))
  require every link in links {
    if is_at(link, end, id) { agree_on(first, second, link.holding.company) }
  }

  claim carried_at(first.flows, end, id) * second.whole.value()
    == carried_at(second.flows, end, id) * first.whole.value()

  links_carry_their_stakes(first, end, id)
  links_carry_their_stakes(second, end, id)
  permutation_sum(
    links,
    second.flows.map(flow => flow.link),
    link => units_at(second, link, end, id),
  )
  terms_agree(first, second, links, id, end)
}

proof fn terms_agree(first: Trace, second: Trace, links: [Link], id: Id, end: End) {
  require every link in links {
    divides_exactly(first, link) and divides_exactly(second, link)
  }

  require every link in links {
    if is_at(link, end, id) { agree_on(first, second, link.holding.company) }
  }

  claim links.sum(link => units_at(first, link, end, id)) * second.whole.value()
    == links.sum(link => units_at(second, link, end, id)) * first.whole.value()

  if links.last() is some(last) {
    terms_agree(first, second, links[..links.size - 1], id, end)
    prove units_at(first, last, end, id) * second.whole.value()
      == units_at(second, last, end, id) * first.whole.value()
  }
}
