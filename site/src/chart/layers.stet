// Arranges a graph that has no cycles in layers, with each node near those that it's joined to.
// An edge from a node to itself is allowed, and makes no difference.

pub const node_width = 132.0
const lane_width = 44.0
const gap = 16.0

// The arrangement has settled after this many sweeps down and up again.
const sweeps = 4

pub data Edge { lower: Size, upper: Size }

// Layer 0 is at the bottom, and `x` is the spot's middle.
pub data Spot { layer: Size, width: F64, x: F64 = 0.0 }

// An edge has a lane in each layer that it passes through, so that it never runs behind a node.
pub data Arrangement { nodes: List<Spot>, lanes: List<List<Spot>> }

pub fn arrange(node_count: Size, edges: [Edge]) -> Arrangement {
  rising = edges.filter(edge => edge.lower != edge.upper)
  var spots = layers_of(node_count, rising).map(layer => Spot { layer, width: node_width })
  var courses = List<List<Size>>()
  for edge in edges { courses.push(add_lanes(edit spots, edge)) }

  settle(edit spots, courses)
  lanes = courses.map(course => course[1..course.size - 1].map(at => spots[at]))
  Arrangement { nodes: spots[..node_count], lanes }
}

// Each node goes just above the highest of those below it.
fn layers_of(node_count: Size, edges: [Edge]) -> List<Size> {
  var layers = List<Size>.filled(node_count, 0)
  while edges.any(edge => layers[edge.upper] <= layers[edge.lower]) {
    for edge in edges {
      layers[edge.upper] = max(layers[edge.upper], layers[edge.lower] + 1)
    }
  }

  layers
}

// Returns all the spots along the edge, from its lower end to its upper one.
fn add_lanes(edit spots: List<Spot>, edge: Edge) -> List<Size> {
  var course: List<Size> = [edge.lower]
  for layer in spots[edge.lower].layer + 1..spots[edge.upper].layer {
    course.push(spots.size)
    spots.push(Spot { layer, width: lane_width })
  }

  course + [edge.upper]
}

fn settle(edit spots: List<Spot>, courses: [List<Size>]) {
  var below = List.filled(spots.size, List<Size>())
  var above = List.filled(spots.size, List<Size>())
  for course in courses {
    for step in 1..course.size {
      below[course[step]].push(course[step - 1])
      above[course[step - 1]].push(course[step])
    }
  }

  var rows = List.filled((spots.map(spot => spot.layer).max() else 0) + 1, List<Size>())
  for at, spot in spots { rows[spot.layer].push(at) }

  for edit row in rows { line_up(edit spots, edit row, below) }
  for _ in 0..sweeps {
    for layer in reverse 0..rows.size { line_up(edit spots, edit rows[layer], above) }
    for edit row in rows { line_up(edit spots, edit row, below) }
  }
}

// Moves each spot in a row to the middle of its neighbors, as far as there's room.
fn line_up(edit spots: List<Spot>, edit row: List<Size>, neighbors: [List<Size>]) {
  for at in row {
    near = neighbors[at]
    if not near.is_empty() {
      spots[at].x = near.sum(other => spots[other].x) / F64(near.size)
    }
  }

  row.sort_with((first, second) => spots[first].x < spots[second].x)
  for place, x in spread(row.map(at => spots[at])) { spots[row[place]].x = x }
}

// Pushing spots to the right parts them, and so does pushing them left. Halfway is the fairest.
fn spread(row: [Spot]) -> List<F64> {
  var rightward = row.map(spot => spot.x), leftward = row.map(spot => spot.x)
  for at in 1..row.size {
    rightward[at] = max(rightward[at], rightward[at - 1] + spacing(row[at - 1], row[at]))
  }

  for at in reverse 1..row.size {
    leftward[at - 1] = min(leftward[at - 1], leftward[at] - spacing(row[at - 1], row[at]))
  }

  List.filled_by(row.size, at => (rightward[at] + leftward[at]) / 2.0)
}

fn spacing(left: Spot, right: Spot) -> F64 { (left.width + right.width) / 2.0 + gap }
