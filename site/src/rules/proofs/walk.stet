// What stays true as the walk goes on, from which it follows that each circle it reports is real.
part of walk

// The walk is over, and has met every party.
pub spec fn Walk.is_walk_of(self, listed: Structure) -> Bool {
  @is_right_so_far(listed) and every id, _ in listed.parties { @finished.has(id) }
}

spec fn Walk.is_right_so_far(self, listed: Structure) -> Bool {
  (every id, path in @paths { listed.parties.has(id) and leads_to(listed, path, id) })
    and (every id, rank in @finished { @paths.has(id) and rank < @finished.size })
    and every holding in listed.holdings {
      if @finished.has(holding.company) { @ranks_owner_first(holding) or @leads_back(holding) }
    }
}

spec fn Walk.ranks_owner_first(self, holding: Holding) -> Bool {
  @finished.has(holding.owner) and @rank(holding.owner) < @rank(holding.company)
}

// The holding's owner is on the path that led to its company.
spec fn Walk.leads_back(self, holding: Holding) -> Bool {
  @paths.get(holding.company) is some(path) and @lies_on(holding.owner, path, holding.company)
}

// The walk has met this party, and is still among its shareholders.
spec fn Walk.is_open(self, id: Id) -> Bool { @paths.has(id) and not @finished.has(id) }

// The path to `end` passes through this party, at the depth where the walk first met it.
spec fn Walk.lies_on(self, id: Id, path: [Holding], end: Id) -> Bool {
  @paths.get(id) is some(own)
    and own.size <= path.size
    and id == if own.size == path.size { end } else { path[own.size].company }
}

spec fn leads_to(listed: Structure, path: [Holding], end: Id) -> Bool {
  (every holding in path { listed.holdings.has(holding) })
    and (every at in 1..path.size { path[at - 1].owner == path[at].company })
    and (path.size == 0 or path[path.size - 1].owner == end)
}

spec fn Walk.carries_on_from(self, earlier: Walk) -> Bool {
  every id: Id {
    if earlier.paths.has(id) { identical(@paths.get(id), earlier.paths.get(id)) }
  }
}
