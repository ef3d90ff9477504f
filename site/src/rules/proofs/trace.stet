// The lemmas behind the claims on the trace, and on what's worked out from it.
part of trace

proof fn factor_is_left(units: Int, stake: Fraction, factor: Int) {
  require factor > 0 and units % (stake.bottom() * factor) == 0
  claim units % stake.bottom() == 0 and units % factor == 0
  claim (units / stake.bottom() * stake.top()) % factor == 0

  times = units / (stake.bottom() * factor)
  fraction.multiple_divides(times * factor, stake.bottom())
}

// The units that these links take from one company, if it has so many.
pub spec fn taken_from(links: [Link], company: Id, units: Int) -> Int {
  links.sum(link => if link.holding.company == company { link.stake.part_of(units) } else { 0 })
}

pub proof fn the_rest_is_kept(traced: Trace, id: Id) {
  spec units = count(traced.received, id)
  claim count(traced.kept, id) == units - taken_from(traced.flows.map(flow => flow.link), id, units)

  flows_take_their_stakes(traced.flows, id, units)
}

proof fn flows_take_their_stakes(flows: [Flow], id: Id, units: Int) {
  require every flow in flows {
    if flow.link.holding.company == id { flow.link.stake.is_exactly(flow.units.value(), units) }
  }

  claim carried_from(flows, id) == taken_from(flows.map(flow => flow.link), id, units)

  prove every flow in flows {
    if flow.link.holding.company == id { flow.link.stake.part_of(units) == flow.units.value() }
  }
}

// Between them, the parties keep the whole business.
pub proof fn all_is_kept(traced: Trace, ids: [Id]) {
  require has_once(ids, business)
  require every flow in traced.flows {
    has_once(ids, flow.link.holding.owner) and has_once(ids, flow.link.holding.company)
  }

  claim ids.sum(id => count(traced.kept, id)) == traced.whole.value()

  flows = traced.flows
  counted_once(ids, business, traced.whole.value())
  each_flow_counts_once(flows, ids, flow => flow.link.holding.owner, id => carried_to(flows, id))
  each_flow_counts_once(
    flows,
    ids,
    flow => flow.link.holding.company,
    id => carried_from(flows, id),
  )
  kept_in_parts(traced, ids)
}

pub spec fn has_once(ids: [Id], wanted: Id) -> Bool { ids.count(id => id == wanted) == 1 }

proof fn kept_in_parts(traced: Trace, ids: [Id]) {
  claim ids.sum(id => count(traced.kept, id))
    == ids.sum(id => start(traced.whole, id))
      + ids.sum(id => carried_to(traced.flows, id))
      - ids.sum(id => carried_from(traced.flows, id))

  if ids.size > 0 { kept_in_parts(traced, ids[..ids.size - 1]) }
}

proof fn each_flow_counts_once(
  flows: [Flow],
  ids: [Id],
  end: fn(Flow) -> Id,
  tally: fn(Id) -> Int,
) {
  require every flow in flows { has_once(ids, end(flow)) }
  require every id in ids {
    tally(id) == flows.sum(flow => if end(flow) == id { flow.units.value() } else { 0 })
  }

  claim ids.sum(tally) == flows.sum(flow => flow.units.value())

  prove every flow in flows {
    flow.units.value() == ids.sum(id => if end(flow) == id { flow.units.value() } else { 0 })
  } by {
    counted_once(ids, end(flow), flow.units.value())
  }

  sum_by_rows_or_columns(
    ids,
    flows,
    (id, flow) => if end(flow) == id { flow.units.value() } else { 0 },
    tally,
    flow => flow.units.value(),
  )
}

proof fn counted_once(ids: [Id], wanted: Id, units: Int) {
  claim ids.sum(id => if wanted == id { units } else { 0 }) == ids.count(id => id == wanted) * units

  if ids.size > 0 { counted_once(ids[..ids.size - 1], wanted, units) }
}
