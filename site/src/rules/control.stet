// Control through shares. A person controls a company when their own stakes in it, and those of the
// companies that they control, come to more than half. These stakes count in full, unmultiplied.
import graph
import ./fraction { Fraction, Sum }
import ./stake
import ./structure { Holding, Id, business }

// A person's group is the smallest that has them, and every company in which it has a majority. As
// it's the smallest, companies can't bring each other into it by going round a circle.
pub spec fn is_in_group(holdings: [Holding], person: Id, id: Id) -> Bool {
  every group: Set<Id> {
    if group.has(person) and is_closed(holdings, group) { group.has(id) }
  }
}

spec fn is_closed(holdings: [Holding], group: Set<Id>) -> Bool {
  every company: Id {
    if has_majority(holdings, group, company) { group.has(company) }
  }
}

spec fn has_majority(holdings: [Holding], group: Set<Id>, company: Id) -> Bool {
  sum = sum_of_stakes(holdings, it => it.company == company and group.has(it.owner))
  2 * sum.top > sum.bottom
}

spec fn sum_of_stakes(holdings: [Holding], counts: fn(Holding) -> Bool) -> Sum {
  fraction.sum_of(holdings.filter(counts).filter_map(holding => stake.try_parse(holding.stake)))
}

// What a person's controlled stake should come to.
pub spec fn controlled_sum(holdings: [Holding], person: Id) -> Sum {
  sum_of_stakes(holdings, it => it.company == business and is_in_group(holdings, person, it.owner))
}

pub fn is_majority(part: Fraction) -> Bool {
  claim result == (2 * part.top() > part.bottom())

  part.exceeds(half())
}

pub fn half() -> Fraction { Fraction(1, 2) }

// The stakes in the business that a person holds, or that the companies they control do.
pub fn controlled_stake(holdings: [Holding], person: Id) -> Fraction {
  spec sum = controlled_sum(holdings, person)
  claim result.is_exactly(sum.top, sum.bottom)

  total_held(holdings, group_of(holdings, person), business)
}

fn group_of(holdings: [Holding], person: Id) -> Set<Id> {
  claim every id: Id { result.has(id) == is_in_group(holdings, person, id) }

  var group = Set<Id>()
  group.add(person)
  while take_over(holdings, edit group) {}
  group
}

// Adds companies in which the group has a majority, and returns false if there were none to add.
fn take_over(holdings: [Holding], edit group: Set<Id>) -> Bool {
  var has_grown = false

  // A company is listed before its shareholders, so going backwards takes a whole chain at once.
  for holding in reverse holdings {
    if group.has(holding.owner)
        and not group.has(holding.company)
        and is_majority(total_held(holdings, group, holding.company)) {
      group.add(holding.company)
      has_grown = true
    }
  }

  has_grown
}

fn held_by(holdings: [Holding], group: Set<Id>, company: Id) -> List<Holding> {
  holdings.filter(it => it.company == company and group.has(it.owner))
}

// A stake that can't be read counts for nothing.
fn total_held(holdings: [Holding], group: Set<Id>, company: Id) -> Fraction {
  fraction.total(held_by(holdings, group, company).filter_map(it => stake.try_parse(it.stake)))
}

// The holdings in one company that count for a person, and what they come to.
pub data Bloc { key company: Id, holdings: List<Holding>, total: Fraction }

// The working behind a controlled stake: each company that leads to it, and last the business.
pub fn working(holdings: [Holding], person: Id) -> List<Bloc> {
  group = group_of(holdings, person)
  behind = graph.reachable([business], id => held_by(holdings, group, id).map(it => it.owner))
  companies = group.keys().filter(id => id != person and id != business and behind.has(id))
  (companies + [business]).map(company => Bloc {
    company,
    holdings: held_by(holdings, group, company),
    total: total_held(holdings, group, company),
  })
}
