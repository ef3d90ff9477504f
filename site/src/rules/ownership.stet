// What a structure comes to: the share of the business that each person and each publicly traded
// company has, and what's left unexplained.
import ./control
import ./fraction { Fraction, Sum }
import ./spelling { is_filled_in }
import ./stake
import ./structure { Holding, Id, Structure, business }
import ./trace { Link, Trace }
import ./walk { Circle, Walk }

part proofs/ownership

pub data Person { key id: Id, name: Text, share: Fraction, controlled_stake: Fraction }

pub data Company {
  key id: Id,
  name: Text,
  // How many holdings lie between it and the business, on the first route to it.
  depth: Size,
  // How much of the business reaches it.
  share: Fraction,
  // What it doesn't pass on of that is its own if it's publicly traded, and otherwise unexplained.
  own_share: Fraction,
  unexplained: Fraction,
  // The sum of its shareholders' stakes, as a part of the company itself.
  listed: Fraction,
  // This is none unless it's marked as publicly traded.
  exchange: Text?,
}

pub fn Company.is_overlisted(self) -> Bool {
  claim result == (@listed.top() > @listed.bottom())

  @listed.exceeds(fraction.one())
}

pub fn Company.is_traded(self) -> Bool { @exchange is not none }

pub fn Company.lacks_exchange(self) -> Bool { @exchange is some(typed) and not is_filled_in(typed) }

pub fn Company.unlisted(self) -> Fraction { fraction.one().minus(@listed) }

// Whether some of its shares could be anyone's. A marked company's unlisted shares are its own.
pub fn Company.has_gap(self) -> Bool { @unlisted().is_positive() and not @is_traded() }

pub type Ownership {
  // This is private, so that everyone else reads the structure from the form.
  structure: Structure,
  pub readonly trace: Trace,
  pub readonly circles: List<Circle>,
  // The business comes first, and each company is followed by those that are behind it.
  pub readonly companies: List<Company>,
  // The largest share comes first.
  pub readonly people: List<Person>,
}
  // A circle is reported just when there is one, and each that's reported is real.
  claim @circles.is_empty() == walk.has_no_circle(@structure)
  claim every circle in @circles { walk.is_circle(@structure, circle.holdings) }
  // Without a circle, each holding whose stake can be read is followed once, and no other is.
  claim if @circles.is_empty() {
    is_permutation(@trace.flows.map(flow => flow.link), @structure.holdings.filter_map(read_link))
  }
  // Each person appears just once, with all that reaches them.
  claim every id: Id {
    @people.count(person => person.id == id) == if @structure.is_person(id) { 1 } else { 0 }
  }
  claim every person in @people {
    person.share.is_exactly(trace.count(@trace.received, person.id), @trace.whole.value())
  }
  claim every person in @people { @structure.parties.get(person.id)?.name == person.name }
  claim every person in @people { person.has_controlled_stake_of(@structure) }
  // Each company appears just once too, with the total of the stakes that are listed in it.
  claim every id: Id {
    @companies.count(each => each.id == id) == if @structure.is_company(id) { 1 } else { 0 }
  }
  claim every each in @companies { each.has_total_of(@structure) }
  claim every each in @companies { each.has_share_of(@trace) }
  claim every each in @companies { each.has_names_of(@structure) }
  claim every each in @companies { each.has_rest_of(@trace) }
  // Only a circle leaves anything unexplained at a publicly traded company.
  claim every each in @companies {
    if each.is_traded() and @circles.is_empty() { each.unexplained.top() == 0 }
  }
  claim keeps_within(@trace, @structure)
  claim is_followed_in_order(@trace)

pub spec fn Ownership.is_worked_out_from(self, listed: Structure) -> Bool {
  identical(@structure, listed)
}

pub spec fn Person.has_controlled_stake_of(self, listed: Structure) -> Bool {
  opaque
  control.is_controlled_stake(listed.holdings, @id, @controlled_stake)
}

// What a person's controlled stake should come to.
pub spec fn Ownership.controlled_sum(self, id: Id) -> Sum {
  control.controlled_sum(@structure.holdings, id)
}

spec fn Company.has_names_of(self, listed: Structure) -> Bool {
  opaque
  @name == listed.name(@id) and @exchange == listed.exchanges.get(@id)
}

spec fn Company.has_share_of(self, traced: Trace) -> Bool {
  opaque
  @share.is_exactly(trace.count(traced.received, @id), traced.whole.value())
}

// What it doesn't pass on is divided between the two, and only a marked company has any of its own.
spec fn Company.has_rest_of(self, traced: Trace) -> Bool {
  opaque
  units = max(trace.count(traced.kept, @id), 0)
  @own_share.as_sum().plus(@unexplained.as_sum()).is_exactly(units, traced.whole.value())
    and @own_share.top() >= 0
    and @unexplained.top() >= 0
    and (@is_traded() or @own_share.top() == 0)
}

spec fn is_followed_in_order(traced: Trace) -> Bool {
  opaque
  trace.is_in_order(traced.flows.map(flow => flow.link))
}

// Only listed holdings are followed, and only stakes over 100% pass on more than a party has.
spec fn keeps_within(traced: Trace, listed: Structure) -> Bool {
  opaque
  (every flow in traced.flows { listed.holdings.has(flow.link.holding) }) and every id: Id {
    is_over_full(listed, id) or trace.count(traced.kept, id) >= 0
  }
}

spec fn Company.has_total_of(self, listed: Structure) -> Bool {
  opaque
  @listed.is_sum_of(stakes_in(listed, @id))
}

spec fn stakes_in(listed: Structure, id: Id) -> [Fraction] {
  listed.holdings
    .filter(holding => holding.company == id)
    .filter_map(holding => stake.try_parse(holding.stake))
}

// The stakes that are listed in this company come to over 100%.
pub spec fn is_over_full(listed: Structure, id: Id) -> Bool {
  opaque
  sum = fraction.sum_of(stakes_in(listed, id))
  sum.top > sum.bottom
}

pub fn Ownership.new(listed: Structure) -> Ownership {
  claim result.is_worked_out_from(listed)

  walked = Walk(listed)
  traced = Trace(links_to_follow(listed, walked))
  proof following_keeps_within(traced, listed, walked)
  companies = companies_in(listed, walked, traced)
  people = people_in(listed, traced)
  Ownership { structure: listed, trace: traced, circles: walked.circles(listed), companies, people }
}

// A holding that closes a circle, or whose stake can't be read, is left unexplained.
fn links_to_follow(listed: Structure, walked: Walk) -> List<Link> {
  claim trace.is_in_order(result) and every link in result { link.stake.top() > 0 }
  claim is_permutation(result, followed(listed.holdings, walked))
  claim if (every holding in listed.holdings { not walked.closes_circle(holding) }) {
    is_permutation(result, listed.holdings.filter_map(read_link))
  }

  listed.holdings.filter_map(read_link)
    .filter(link => not walked.closes_circle(link.holding))
    .sorted_by(link => -walked.rank(link.holding.company))
}

fn read_link(holding: Holding) -> Link? {
  claim identical(result?.stake, stake.try_parse(holding.stake))
  claim if result is some(link) { link.holding == holding }

  Link { holding, stake: try stake.try_parse(holding.stake) }
}

fn people_in(listed: Structure, traced: Trace) -> List<Person> {
  claim every id: Id {
    result.count(person => person.id == id) == if listed.is_person(id) { 1 } else { 0 }
  }

  claim every person in result {
    person.share.is_exactly(trace.count(traced.received, person.id), traced.whole.value())
  }

  claim every person in result { listed.parties.get(person.id)?.name == person.name }
  claim every person in result { person.has_controlled_stake_of(listed) }

  var people = List<Person>()
  for id, party in listed.parties {
    if party.kind == :person {
      people.push(Person {
        id,
        name: party.name,
        share: traced.share_of(id),
        controlled_stake: control.controlled_stake(listed.holdings, id),
      })
    }
  }

  people.sort_with((first, second) => first.share.exceeds(second.share))
  people
}

fn companies_in(listed: Structure, walked: Walk, traced: Trace) -> List<Company> {
  proved require every id: Id { walked.paths.has(id) == listed.parties.has(id) }
  claim every id: Id {
    result.count(each => each.id == id) == if listed.is_company(id) { 1 } else { 0 }
  }

  claim every each in result { each.has_total_of(listed) and each.has_rest_of(traced) }
  claim every each in result { each.has_share_of(traced) and each.has_names_of(listed) }
  claim if (every holding in listed.holdings { not walked.closes_circle(holding) }) {
    every each in result { not each.is_traded() or each.unexplained.top() == 0 }
  }

  var companies = List<Company>()
  for id, path in walked.paths {
    if not listed.is_person(id) {
      companies.push(company(listed, walked, traced, id, depth: path.size))
    }
  }

  companies
}

fn company(listed: Structure, walked: Walk, traced: Trace, id: Id, depth: Size) -> Company {
  claim result.id == id and result.has_total_of(listed) and result.has_rest_of(traced)
  claim result.has_share_of(traced) and result.has_names_of(listed)
  claim if result.exchange is not none and result.unexplained.top() != 0 {
    any holding in listed.holdings { walked.closes_circle(holding) }
  }

  share = traced.share_of(id)

  // Stakes over 100% pass on more than there is, which leaves nothing.
  left_over = traced.share_ending_at(id).at_least_zero()
  prove left_over.is_exactly(max(trace.count(traced.kept, id), 0), traced.whole.value())

  // What goes round a circle is unexplained, even at a marked company.
  closing = listed.holdings.filter(it => it.company == id and walked.closes_circle(it))
  prove closing.is_empty() or any holding in listed.holdings { walked.closes_circle(holding) }
  circling = carried_by(closing, share)
  unexplained = if listed.is_traded(id) and left_over.exceeds(circling) {
    circling
  } else {
    left_over
  }

  prove if listed.is_traded(id) and closing.is_empty() { unexplained.top() == 0 }
  own_share = left_over.minus(unexplained)
  proof rest_is_divided(left_over, own_share, unexplained, traced, id)
  stakes = listed.shareholders(id).filter_map(holding => stake.try_parse(holding.stake))
  Company {
    id,
    name: listed.name(id),
    depth,
    share,
    own_share,
    unexplained,
    listed: fraction.total(stakes),
    exchange: listed.exchanges.get(id),
  }
}

// How much of its company's share these holdings would carry, if they were followed.
fn carried_by(holdings: [Holding], share: Fraction) -> Fraction {
  proved require share.top() >= 0
  claim result.top() >= 0 and (result.top() == 0 or not holdings.is_empty())

  total = fraction.total(holdings.filter_map(holding => stake.try_parse(holding.stake)))
  prove total.top() >= 0 and (total.top() == 0 or not holdings.is_empty())
  share.times(total)
}

pub fn Ownership.overlisted(self) -> List<Company> {
  claim every each in result { is_over_full(@structure, each.id) }
  claim result.is_empty() == every id: Id { not is_over_full(@structure, id) }

  prove every each in @companies {
    (each.listed.top() > each.listed.bottom()) == is_over_full(@structure, each.id)
  } by {
    overlisted_is_over_full(each, @structure)
  }

  prove every id: Id {
    @structure.is_company(id) or not is_over_full(@structure, id)
  } by {
    only_companies_fill_up(@structure, id)
  }

  @companies.filter(each => each.is_overlisted())
}

// The marked companies, in the order of their sections.
pub fn Ownership.publicly_traded(self) -> List<Company> {
  claim every id: Id {
    result.count(each => each.id == id) == if @structure.is_traded(id) { 1 } else { 0 }
  }

  claim result == @companies.filter(each => @structure.is_traded(each.id))
  claim every each in result {
    each.name == @structure.name(each.id) and each.exchange == @structure.exchanges.get(each.id)
  }

  proof filter_same(@companies, it => it.is_traded(), it => @structure.is_traded(it.id))
  @companies.filter(each => each.is_traded())
}

pub fn Ownership.lacking_exchange(self) -> List<Company> {
  claim result.is_empty() == @has_all_exchanges()

  prove every each in @companies { each.exchange == @structure.exchanges.get(each.id) }
  prove every id, _ in @structure.exchanges {
    any each in @companies { each.id == id }
  }

  @companies.filter(each => each.lacks_exchange())
}

pub spec fn Ownership.has_all_exchanges(self) -> Bool {
  opaque
  every _, exchange in @structure.exchanges { is_filled_in(exchange) }
}

// The share of the business that's traced to neither a person nor a publicly traded company.
pub fn Ownership.unexplained(self) -> Fraction {
  claim if (every id: Id { not is_over_full(@structure, id) }) { @is_all_but(result) }

  total = fraction.total(@companies.map(each => each.unexplained))
  prove if (every id: Id { not is_over_full(@structure, id) }) { @is_all_but(total) } by {
    shares_make_the_whole(self, total)
  }

  total
}

// The people's shares, the publicly traded companies' own and `rest`, which isn't negative, come to
// exactly 100%.
pub spec fn Ownership.is_all_but(self, rest: Fraction) -> Bool {
  opaque
  traded = @companies.filter(each => each.is_traded()).map(each => each.own_share)
  sum = fraction.sum_of(@people.map(person => person.share) + traded + [rest])
  rest.top() >= 0 and sum.top == sum.bottom
}

// Each listed holding is followed once, with the stake that was typed for it.
pub spec fn Ownership.follows_every_holding(self) -> Bool {
  is_permutation(@trace.flows.map(flow => flow.link.holding), @structure.holdings)
    and every flow in @trace.flows {
      identical(stake.try_parse(flow.link.holding.stake), some(flow.link.stake))
    }
}

// The holdings alone decide how much reaches each party and how much stops there, so no role or
// mark can.
pub proof fn holdings_decide_shares(first: Ownership, second: Ownership, id: Id) {
  require first.structure.holdings == second.structure.holdings
  require first.circles.is_empty() and second.circles.is_empty()

  spec (one, other) = (first.trace, second.trace)
  claim trace.count(one.received, id) * other.whole.value()
    == trace.count(other.received, id) * one.whole.value()
  claim trace.count(one.kept, id) * other.whole.value()
    == trace.count(other.kept, id) * one.whole.value()

  trace.links_decide_shares(one, other, id)
}

// Someone who has no holding has no share, so a list of shares that skips them has the same sum.
pub proof fn no_share_without_a_holding(owned: Ownership, person: Person) {
  require owned.people.has(person) and not owned.structure.has_holding(person.id)
  claim person.share.top() == 0

  prove owned.structure.is_person(person.id)
  prove every flow in owned.trace.flows { flow.link.holding.owner != person.id }
  prove trace.count(owned.trace.received, person.id) == 0
}

// The share of the business that one holding carries, or none if it wasn't followed.
pub fn Ownership.share_through(self, holding: Holding) -> Fraction? {
  flow = try @trace.flows.first_where(flow => flow.link.holding.id == holding.id)
  Fraction.ratio(flow.units, @trace.whole)
}

pub fn Ownership.control_working(self, person: Person) -> List<control.Bloc> {
  control.working(@structure.holdings, person.id)
}

pub fn Ownership.is_in_circle(self, holding: Holding) -> Bool {
  @circles.any(circle => circle.holdings.has(holding))
}
