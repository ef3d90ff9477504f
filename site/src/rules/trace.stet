// Follows the business up every chain of holdings. It's cut into so many equal units that each
// stake comes to a whole number of them. They start with the business, and each company passes its
// own on to its shareholders. That takes one step for each holding, however many routes there are.
import big { Integer }
import ./fraction { Fraction }
import ./structure { Holding, Id, business }

part proofs/trace

// A holding whose stake has been read.
pub data Link { holding: Holding, stake: Fraction }

// The units that go along one link, from the company to the owner.
pub data Flow { link: Link, units: Integer }

pub type Trace {
  pub readonly whole: Integer,
  pub readonly flows: List<Flow>,
  // All the units that have reached each party.
  pub readonly received: Map<Id, Integer>,
  // Those that it hasn't passed on. A person keeps them all. ownership.stet divides a company's
  // between its own share, if it's publicly traded, and what's unexplained.
  pub readonly kept: Map<Id, Integer>,
}
  claim @whole.value() > 0
  // Stakes multiply: a link carries exactly its stake of all that reaches its company.
  claim every flow in @flows {
    flow.link.stake.is_exactly(flow.units.value(), count(@received, flow.link.holding.company))
  }
  // Routes add up: a party has the sum of what its links carry to it.
  claim every id: Id {
    count(@received, id) == start(@whole, id) + carried_to(@flows, id)
  }
  claim every id: Id {
    count(@kept, id) == count(@received, id) - carried_from(@flows, id)
  }
  claim every id: Id { count(@received, id) >= 0 }
  // No part of the business is lost, or counted twice.
  claim @kept.values().sum(units => units.value()) == @whole.value()

pub spec fn count(tally: Map<Id, Integer>, id: Id) -> Int {
  if tally.get(id) is some(units) { units.value() } else { 0 }
}

spec fn start(whole: Integer, id: Id) -> Int {
  if id == business { whole.value() } else { 0 }
}

spec fn carried_to(flows: [Flow], id: Id) -> Int {
  flows.sum(flow => if flow.link.holding.owner == id { flow.units.value() } else { 0 })
}

spec fn carried_from(flows: [Flow], id: Id) -> Int {
  flows.sum(flow => if flow.link.holding.company == id { flow.units.value() } else { 0 })
}

// A company has to receive all its units before it passes any on.
pub spec fn is_in_order(links: [Link]) -> Bool {
  every later in 0..links.size {
    every earlier in 0..=later { links[later].holding.owner != links[earlier].holding.company }
  }
}

pub fn Trace.new(links: [Link]) -> Trace {
  proved require is_in_order(links) and every link in links { link.stake.top() > 0 }
  claim identical(result.flows.map(flow => flow.link), links)

  var trace = Trace.untouched(common_denominator(links))
  for at, link in links {
    invariant trace.flows.size == at
    invariant every done in 0..at { identical(trace.flows[done].link, links[done]) }
    invariant all_divide_by(trace.received, product_of_bottoms(links[at..]))

    trace.follow(link, proof_only(links[at + 1..]))
  }

  trace
}

// Following a link uses up only its own factor of the whole, so no later one leaves a remainder.
spec fn all_divide_by(tally: Map<Id, Integer>, divisor: Int) -> Bool {
  divisor > 0 and every id: Id { count(tally, id) % divisor == 0 }
}

spec fn product_of_bottoms(links: [Link]) -> Int {
  claim result > 0

  first = links.first() else return 1
  first.stake.bottom() * product_of_bottoms(links[1..])
}

fn common_denominator(links: [Link]) -> Integer {
  claim result.value() == product_of_bottoms(links)

  var product = Integer.from_int(1)
  for at, link in links {
    invariant product.value() * product_of_bottoms(links[at..]) == product_of_bottoms(links)

    product = product.mul(link.stake.denominator)
  }

  product
}

fn Trace.untouched(whole: Integer) -> Trace {
  proved require whole.value() > 0
  claim result.flows.is_empty() and all_divide_by(result.received, whole.value())

  var tally = Map<Id, Integer>()
  tally[business] = whole
  Trace { whole, flows: [], received: tally, kept: tally }
}

fn Trace.follow(edit self, link: Link, later: ProofOnly<List<Link>>) {
  proved require all_divide_by(@received, link.stake.bottom() * product_of_bottoms(later))
  proved require link.holding.owner != link.holding.company and link.stake.top() > 0
  proved require every flow in @flows { flow.link.holding.company != link.holding.owner }
  claim @flows.size == old @flows.size + 1
  claim identical(@flows[..old @flows.size], old @flows)
    and identical(@flows[old @flows.size].link, link)
  claim all_divide_by(@received, product_of_bottoms(later))

  (company, owner) = (link.holding.company, link.holding.owner)
  prove every id: Id { count(@received, id) % product_of_bottoms(later) == 0 } by {
    factor_is_left(count(@received, id), link.stake, product_of_bottoms(later))
  }

  proof factor_is_left(count(@received, company), link.stake, product_of_bottoms(later))
  units = part_of(units_in(@received, company), link.stake)
  add(edit @received, owner, units)
  add(edit @kept, owner, units)
  add(edit @kept, company, units.neg())
  @flows.push(Flow { link, units })
}

fn part_of(units: Integer, stake: Fraction) -> Integer {
  proved require units.value() % stake.bottom() == 0
  claim stake.is_exactly(result.value(), units.value())
  claim result.value() == units.value() / stake.bottom() * stake.top()

  division = units.div_rem_floor(stake.denominator) else panic("a denominator isn't 0")
  division.quotient.mul(stake.numerator)
}

fn add(edit tally: Map<Id, Integer>, id: Id, units: Integer) {
  claim count(tally, id) == count(old tally, id) + units.value()
  claim every other: Id {
    other == id or count(tally, other) == count(old tally, other)
  }

  claim tally.values().sum(it => it.value())
    == (old tally).values().sum(it => it.value()) + units.value()

  tally[id] = units_in(tally, id).add(units)
}

fn units_in(tally: Map<Id, Integer>, id: Id) -> Integer {
  claim result.value() == count(tally, id)

  tally.get(id) else Integer.from_int(0)
}

// How much of the business this party owns, by all routes together.
pub fn Trace.share_of(self, id: Id) -> Fraction {
  claim result.is_exactly(count(@received, id), @whole.value())

  Fraction.ratio(units_in(@received, id), @whole)
}

// How much of the business is traced as far as this party and no further.
pub fn Trace.share_ending_at(self, id: Id) -> Fraction {
  claim result.is_exactly(count(@kept, id), @whole.value())

  Fraction.ratio(units_in(@kept, id), @whole)
}
