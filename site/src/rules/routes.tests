import ./listing { Strand, id_of, listing, tangle }
import ./ownership { Ownership }

fn working_for_ann(lines: [Text]) -> Working {
  listed = listing(lines.map(line => line[..]))
  working(Ownership(listed).trace, id_of(listed, "Ann"))
}

test "each route is listed with its stakes, the largest first" {
  shown = working_for_ann(["Ann, 10, Shop Ltd", "Top Ltd, 80, Shop Ltd", "Ann, 25, Top Ltd"])
  expect shown.routes.map(route => route.share) == [Fraction(1, 5), Fraction(1, 10)]
  expect shown.routes[0].links.map(link => link.stake) == [Fraction(1, 4), Fraction(4, 5)]
  expect shown.rest == fraction.zero()
}

test "a trillion routes are added up, though only a few are listed" {
  var lines: List<Text> = ["A1 Ltd, 50, Shop Ltd", "B1 Ltd, 50, Shop Ltd"]
  for layer in 1..40 {
    for (owner, held) in [("A", "A"), ("A", "B"), ("B", "A"), ("B", "B")] {
      lines.push("{owner}{layer + 1} Ltd, 50, {held}{layer} Ltd")
    }
  }

  shown = working_for_ann(lines + ["Ann, 100, A40 Ltd", "Ann, 100, B40 Ltd"])
  expect shown.routes.size == 12
  expect shown.rest == fraction.one().minus(Fraction(12, 1 << 40))
}

test "each route is a real chain, and together they make the share" (strands: List<Strand>) {
  owned = Ownership(tangle(strands, has_circles: each(false, true)))
  for person in owned.people {
    shown = working(owned.trace, person.id, most_routes: 100)
    expect fraction.total(shown.routes.map(route => route.share)) == person.share
    for route in shown.routes {
      expect route.links.map(link => link.holding.owner) + [business]
        == [person.id] + route.links.map(link => link.holding.company)
      expect shown.routes.count(other => other == route) == 1
    }
  }
}
