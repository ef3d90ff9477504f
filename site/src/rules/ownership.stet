// What a structure comes to: each person's share of the business, and what's left unexplained.
import ./fraction { Fraction }
import ./stake
import ./structure { Holding, Id, Structure }
import ./trace { Link, Trace }
import ./walk { Circle, Walk }

pub data Person { key id: Id, name: Text, share: Fraction }

pub data Company {
  key id: Id,
  name: Text,
  // How many holdings lie between it and the business, on the first route to it.
  depth: Size,
  // Its share of the business, and how much of the business is traced no further than it.
  share: Fraction,
  unexplained: Fraction,
  // The sum of its shareholders' stakes, as a part of the company itself.
  listed: Fraction,
}

pub fn Company.is_overlisted(self) -> Bool { @listed.exceeds(fraction.one()) }
pub fn Company.unlisted(self) -> Fraction { fraction.one().minus(@listed) }

pub type Ownership {
  pub readonly structure: Structure,
  pub readonly trace: Trace,
  pub readonly circles: List<Circle>,
  // The business comes first, and each company is followed by those that are behind it.
  pub readonly companies: List<Company>,
  // The largest share comes first.
  pub readonly people: List<Person>,
}
  // A circle is reported just when there is one, and each that's reported is real.
  claim @circles.is_empty() == walk.has_no_circle(@structure)
  claim every circle in @circles { walk.is_circle(@structure, circle.holdings) }
  // Without a circle, each holding whose stake can be read is followed once, and no other is.
  claim if @circles.is_empty() {
    is_permutation(@trace.flows.map(flow => flow.link), @structure.holdings.filter_map(read_link))
  }
  // Each person appears just once, with all that reaches them.
  claim every id: Id {
    @people.count(person => person.id == id) == if @structure.is_person(id) { 1 } else { 0 }
  }
  claim every person in @people {
    person.share.is_exactly(trace.count(@trace.received, person.id), @trace.whole.value())
  }

pub fn Ownership.new(listed: Structure) -> Ownership {
  claim identical(result.structure, listed)

  walked = Walk(listed)
  traced = Trace(links_to_follow(listed, walked))
  companies = walked.paths.keys()
    .filter(id => not listed.is_person(id))
    .map(id => company(listed, traced, id, depth: walked.path_to(id).size))
  people = people_in(listed, traced)
  Ownership { structure: listed, trace: traced, circles: walked.circles(listed), companies, people }
}

// A holding that closes a circle, or whose stake can't be read, is left unexplained.
fn links_to_follow(listed: Structure, walked: Walk) -> List<Link> {
  claim trace.is_in_order(result)
  claim if (every holding in listed.holdings { not walked.closes_circle(holding) }) {
    is_permutation(result, listed.holdings.filter_map(read_link))
  }

  listed.holdings.filter_map(read_link)
    .filter(link => not walked.closes_circle(link.holding))
    .sorted_by(link => -walked.rank(link.holding.company))
}

fn read_link(holding: Holding) -> Link? {
  Link { holding, stake: try stake.try_parse(holding.stake) }
}

fn people_in(listed: Structure, traced: Trace) -> List<Person> {
  claim every id: Id {
    result.count(person => person.id == id) == if listed.is_person(id) { 1 } else { 0 }
  }

  claim every person in result {
    person.share.is_exactly(trace.count(traced.received, person.id), traced.whole.value())
  }

  var people = List<Person>()
  for id, party in listed.parties {
    if party.kind == :person {
      people.push(Person { id, name: party.name, share: traced.share_of(id) })
    }
  }

  people.sort_with((first, second) => first.share.exceeds(second.share))
  people
}

fn company(listed: Structure, traced: Trace, id: Id, depth: Size) -> Company {
  left_over = traced.share_ending_at(id)
  stakes = listed.shareholders(id).filter_map(holding => stake.try_parse(holding.stake))
  Company {
    id,
    name: listed.name(id),
    depth,
    share: traced.share_of(id),
    unexplained: if left_over.is_positive() { left_over } else { fraction.zero() },
    listed: fraction.total(stakes),
  }
}

// The share of the business that isn't traced to any person.
pub fn Ownership.unexplained(self) -> Fraction {
  fraction.total(@companies.map(each => each.unexplained))
}

// The share of the business that one holding carries, or none if it wasn't followed.
pub fn Ownership.share_through(self, holding: Holding) -> Fraction? {
  flow = try @trace.flows.first_where(flow => flow.link.holding.id == holding.id)
  Fraction.ratio(flow.units, @trace.whole)
}

pub fn Ownership.is_in_circle(self, holding: Holding) -> Bool {
  @circles.any(circle => circle.holdings.has(holding))
}
