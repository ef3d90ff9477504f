// Walks up from the business through its shareholders, to put the parties in order and to find any
// circles among them.
import ./structure { Holding, Id, Structure, business }

part proofs/walk

pub type Walk {
  // The parties in the order that they're met, each with the holdings that first led to it.
  pub readonly paths: Map<Id, List<Holding>> = Map(),
  // The order in which the walk was done with each party, which is after all of its shareholders.
  finished: Map<Id, Int> = Map(),
}

pub fn Walk.new(listed: Structure) -> Walk {
  claim result.is_walk_of(listed)
  claim every id: Id { result.paths.has(id) == listed.parties.has(id) }

  var walk = Walk {}
  starts = [business] + listed.parties.keys()
  for at, id in starts {
    invariant walk.is_right_so_far(listed) and every other: Id { not walk.is_open(other) }
    invariant every done in 0..at { walk.paths.has(starts[done]) }

    walk.visit(listed, id, [])
  }

  walk
}

fn Walk.visit(edit self, listed: Structure, id: Id, path: [Holding]) {
  proved require @is_right_so_far(listed) and listed.parties.has(id) and leads_to(listed, path, id)
  proved require every other: Id {
    if @is_open(other) { @lies_on(other, path, id) }
  }

  claim @is_right_so_far(listed) and @paths.has(id) and @carries_on_from(old self)
  claim every other: Id { @is_open(other) == (old self).is_open(other) }

  if @paths.has(id) { return }
  @paths[id] = path
  shareholders = listed.shareholders(id)
  for at, holding in shareholders {
    invariant @is_right_so_far(listed) and @carries_on_from(old self)
    invariant @paths.get(id) is some(own) and identical(own, path)
    invariant every other: Id {
      @is_open(other) == (other == id or (old self).is_open(other))
    }

    invariant every done in 0..at { @paths.has(shareholders[done].owner) }

    @visit(listed, holding.owner, copy path + [holding])
  }

  @finished[id] = @finished.size
}

// Owners rank before the companies that they own, except where a holding closes a circle.
pub fn Walk.rank(self, id: Id) -> Int { @finished.get(id) else 0 }

pub fn Walk.closes_circle(self, holding: Holding) -> Bool {
  @rank(holding.owner) >= @rank(holding.company)
}

// Each holding's company is the owner in the next, and the last one's is the owner in the first.
pub data Circle { holdings: List<Holding> }

spec fn is_chain(listed: Structure, chain: [Holding]) -> Bool {
  chain.size > 0
    and (every holding in chain { listed.holdings.has(holding) })
    and (every at in 1..chain.size { chain[at - 1].company == chain[at].owner })
}

// Whether these are listed holdings, each leading to the next, that come back to where they began.
pub spec fn is_circle(listed: Structure, chain: [Holding]) -> Bool {
  is_chain(listed, chain) and chain[chain.size - 1].company == chain[0].owner
}

pub spec fn has_no_circle(listed: Structure) -> Bool {
  every chain: [Holding] { not is_circle(listed, chain) }
}

// Returns a circle for each holding that closes one, starting with that holding.
pub fn Walk.circles(self, listed: Structure) -> List<Circle> {
  proved require @is_walk_of(listed)
  claim result.is_empty() == every holding in listed.holdings { not @closes_circle(holding) }
  claim every circle in result { is_circle(listed, circle.holdings) }
  claim result.is_empty() == has_no_circle(listed)

  closing = listed.holdings.filter(holding => @closes_circle(holding))
  prove every chain: [Holding] {
    if closing.is_empty() and is_chain(listed, chain) {
      chain[chain.size - 1].company != chain[0].owner
    }
  } by {
    if closing.is_empty() and is_chain(listed, chain) { ranks_rise(self, listed, chain) }
  }

  closing.map(holding => @circle_closed_by(holding))
}

// The closing holding's owner is on the path that led to its company.
fn Walk.circle_closed_by(self, closing: Holding) -> Circle {
  claim every listed: Structure {
    if @is_walk_of(listed) and listed.holdings.has(closing) and @closes_circle(closing) {
      is_circle(listed, result.holdings)
    }
  }

  between = @path_to(closing.company)[@path_to(closing.owner).size..]
  Circle { holdings: [closing] + between.reversed() }
}

pub fn Walk.path_to(self, id: Id) -> [Holding] { @paths.get(id) else panic("every party is met") }

proof fn ranks_rise(walk: Walk, listed: Structure, chain: [Holding]) {
  require is_chain(listed, chain)
  require every holding in listed.holdings { not walk.closes_circle(holding) }
  claim walk.rank(chain[0].owner) < walk.rank(chain[chain.size - 1].company)

  if chain.size > 1 { ranks_rise(walk, listed, chain[..chain.size - 1]) }
}
