import graph
import ./listing { listing, tangle, Strand }

fn circles_in(lines: [Str]) -> List<Text> {
  listed = listing(lines)
  Walk(listed)
    .circles(listed)
    .map(circle => circle.holdings.map(it => listed.name(it.owner)).join(" > "))
}

expect circles_in([]).is_empty()
expect circles_in(["Shop Ltd, 5, Shop Ltd"]) == ["Shop Ltd"]

test "two routes to one company aren't a circle" {
  expect circles_in(["A Ltd, 50, Shop Ltd", "B Ltd, 50, Shop Ltd", "A Ltd, 50, B Ltd"]).is_empty()
}

test "a circle has its own companies in order, and not those that lead to it" {
  lines = [
    "A Ltd, 9, Shop Ltd", "B Ltd, 9, A Ltd", "C Ltd, 9, B Ltd", "D Ltd, 9, C Ltd",
    "B Ltd, 9, D Ltd",
  ]
  expect circles_in(lines) == ["B Ltd > D Ltd > C Ltd"]
}

test "separate circles are each found" {
  lines = ["A Ltd, 9, Shop Ltd", "B Ltd, 9, Shop Ltd", "Shop Ltd, 9, A Ltd", "B Ltd, 9, B Ltd"]
  expect circles_in(lines) == ["Shop Ltd > A Ltd", "B Ltd"]
}

test "every circle that's named is real, and the graph library agrees" (strands: List<Strand>) {
  listed = tangle(strands, has_circles: true)
  circles = Walk(listed).circles(listed)
  edges = listed.holdings.map(holding => (holding.company, holding.owner))
  expect circles.is_empty() == (graph.dependency_order(listed.parties.keys(), edges) is :sorted(_))
  for circle in circles {
    for at, holding in circle.holdings {
      expect listed.holdings.has(holding)
      expect holding.company == circle.holdings[(at + 1) % circle.holdings.size].owner
    }
  }
}
