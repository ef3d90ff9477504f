test "two owners sit on either side of their company" {
  nodes = arrange(3, [Edge { lower: 0, upper: 1 }, Edge { lower: 0, upper: 2 }]).nodes
  expect nodes.map(node => (node.layer, node.x)) == [(0, 0.0), (1, -74.0), (1, 74.0)]
}

test "edges that needn't cross don't" {
  edges = [(0, 1), (0, 2), (2, 3), (1, 4)].map(((lower, upper)) => Edge { lower, upper })
  nodes = arrange(5, edges).nodes
  expect (nodes[1].x < nodes[2].x) == (nodes[4].x < nodes[3].x)
}

test "every edge goes upward, and nothing overlaps" (pairs: List<(u8, u8)>) {
  edges = pairs
    .map(((first, second)) => Edge { lower: first % 9, upper: second % 9 })
    .filter(edge => edge.lower < edge.upper)
  arranged = arrange(9, edges)
  for at, edge in edges {
    rise = arranged.nodes[edge.upper].layer - arranged.nodes[edge.lower].layer
    expect rise == arranged.lanes[at].size + 1
  }

  spots = arranged.nodes + arranged.lanes.flat_map(lanes => lanes)
  for at, spot in spots {
    for other in spots[..at] {
      expect other.layer != spot.layer
        or (other.x - spot.x).abs() > (other.width + spot.width) / 2.0
    }
  }
}
