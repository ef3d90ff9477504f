// The working behind one person's share, a route at a time.
import ./fraction { Fraction }
import ./structure { Id, business }
import ./trace { Link, Trace }

// The links lead from the owner down to the business.
pub data Route { links: List<Link>, share: Fraction }

// `rest` is the share that comes by routes that there was no room to list.
pub data Working { routes: List<Route>, rest: Fraction }

// The number of routes can double with each layer, so only so many are spelled out.
pub fn working(traced: Trace, owner: Id, most_routes: Size = 12) -> Working {
  var routes = routes_from(traced, owner, most_routes)
  routes.sort_with((first, second) => first.share.exceeds(second.share))
  rest = traced.share_of(owner).minus(fraction.total(routes.map(route => route.share)))
  Working { routes, rest }
}

fn routes_from(traced: Trace, owner: Id, room: Int) -> List<Route> {
  if owner == business { return [Route { links: [], share: fraction.one() }] }

  var routes = List<Route>()
  for flow in traced.flows {
    link = flow.link

    // A link that carries nothing is cut off from the business, by a stake that can't be read.
    if link.holding.owner != owner or flow.units.is_zero() or routes.size >= room { continue }
    for onward in routes_from(traced, link.holding.company, room - routes.size) {
      routes.push(Route { links: [link] + onward.links, share: link.stake.times(onward.share) })
    }
  }

  routes
}
