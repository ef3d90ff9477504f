// Control through shares. A person controls a company when their own stakes in it, and those of the
// companies that they control, come to more than half. These stakes count in full, unmultiplied.
import graph
import ./fraction { Fraction, Sum }
import ./stake
import ./structure { Holding, Id, business }

part proofs/control

// A person's group is the smallest that has them, and every company in which it has a majority. As
// it's the smallest, companies can't bring each other into it by going round a circle.
pub spec fn is_in_group(holdings: [Holding], person: Id, id: Id) -> Bool {
  every group: Set<Id> {
    if group.has(person) and is_closed(holdings, group) { group.has(id) }
  }
}

spec fn is_closed(holdings: [Holding], group: Set<Id>) -> Bool {
  every company: Id {
    if has_majority(holdings, group, company) { group.has(company) }
  }
}

spec fn has_majority(holdings: [Holding], group: Set<Id>, company: Id) -> Bool {
  opaque
  sum = sum_held(holdings, group, company)
  2 * sum.top > sum.bottom
}

spec fn sum_held(holdings: [Holding], group: Set<Id>, company: Id) -> Sum {
  fraction.sum_of(stakes_held(holdings, group, company))
}

spec fn stakes_held(holdings: [Holding], group: Set<Id>, company: Id) -> [Fraction] {
  holdings
    .filter(it => it.company == company and group.has(it.owner))
    .filter_map(it => stake.try_parse(it.stake))
}

// What a person's controlled stake should come to.
pub spec fn controlled_sum(holdings: [Holding], person: Id) -> Sum {
  fraction.sum_of(
    holdings
      .filter(it => it.company == business and is_in_group(holdings, person, it.owner))
      .filter_map(it => stake.try_parse(it.stake))
  )
}

pub fn is_majority(part: Fraction) -> Bool {
  claim result == (2 * part.top() > part.bottom())

  part.exceeds(half())
}

pub fn half() -> Fraction { Fraction(1, 2) }

// The stakes in the business that a person holds, or that the companies they control do.
pub fn controlled_stake(holdings: [Holding], person: Id) -> Fraction {
  claim is_controlled_stake(holdings, person, result)

  group = group_of(holdings, person)
  total = total_held(holdings, group, business)
  proof filter_same(
    holdings,
    it => it.company == business and group.has(it.owner),
    it => it.company == business and is_in_group(holdings, person, it.owner),
  )
  total
}

// It's that sum exactly, and it's more than half for anyone who controls the business.
pub spec fn is_controlled_stake(holdings: [Holding], person: Id, part: Fraction) -> Bool {
  sum = controlled_sum(holdings, person)
  part.is_exactly(sum.top, sum.bottom)
    and if person != business and is_in_group(holdings, person, business) {
      2 * part.top() > part.bottom()
    }
}

fn group_of(holdings: [Holding], person: Id) -> Set<Id> {
  claim every id: Id { result.has(id) == is_in_group(holdings, person, id) }
  claim is_earned(holdings, person, result)

  var group = Set<Id>()
  group.add(person)
  while take_over(holdings, proof_only(person), edit group) {
    // No pass adds too much, and the last shows that nothing is left to add.
    invariant is_earned(holdings, person, group)
  }

  group
}

// Adds companies in which the group has a majority, and returns false if there were none to add.
fn take_over(holdings: [Holding], person: ProofOnly<Id>, edit group: Set<Id>) -> Bool {
  proved require is_earned(holdings, person, group)
  claim is_earned(holdings, person, group)
  claim result or is_closed(holdings, group)

  var has_grown = false

  // A company is listed before its shareholders, so going backwards takes a whole chain at once.
  for at, holding in reverse holdings {
    invariant has_grown
      or every done in at..holdings.size { is_settled(holdings, group, holdings[done]) }

    if group.has(holding.owner)
        and not group.has(holding.company)
        and holds_majority(holdings, group, holding.company) {
      spec before = group
      group.add(holding.company)
      proof taking_is_earned(holdings, person, before, group, holding.company)
      has_grown = true
    }
  }

  prove if not has_grown { is_closed(holdings, group) } by { settled_is_closed(holdings, group) }
  has_grown
}

fn holds_majority(holdings: [Holding], group: Set<Id>, company: Id) -> Bool {
  claim result == has_majority(holdings, group, company)

  is_majority(total_held(holdings, group, company))
}

fn held_by(holdings: [Holding], group: Set<Id>, company: Id) -> List<Holding> {
  holdings.filter(it => it.company == company and group.has(it.owner))
}

// A stake that can't be read counts for nothing.
fn total_held(holdings: [Holding], group: Set<Id>, company: Id) -> Fraction {
  spec sum = sum_held(holdings, group, company)
  claim result.is_exactly(sum.top, sum.bottom)

  fraction.total(held_by(holdings, group, company).filter_map(it => stake.try_parse(it.stake)))
}

// The holdings in one company that count for a person, and what they come to.
pub data Bloc { key company: Id, holdings: List<Holding>, total: Fraction }

// The working behind a controlled stake: each company that leads to it, and last the business.
pub fn working(holdings: [Holding], person: Id) -> List<Bloc> {
  group = group_of(holdings, person)
  behind = graph.reachable([business], id => held_by(holdings, group, id).map(it => it.owner))
  companies = group.keys().filter(id => id != person and id != business and behind.has(id))
  (companies + [business]).map(company => Bloc {
    company,
    holdings: held_by(holdings, group, company),
    total: total_held(holdings, group, company),
  })
}
