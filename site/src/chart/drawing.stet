// Gives the chart's nodes their places, and joins them by ribbons as wide as the share they carry.
import ./content { Content, Node, Tie }
import ./layers { Spot, node_width }

pub const node_height = 54.0
const least_layer_height = 120.0
const loop_height = 40.0
const margin = 12.0

// A small chart is given room around it, so that it isn't blown up to fill its frame.
const least_width = 640.0

// A wide chart has its layers spread out, so that its frame is tall enough to zoom around in.
const least_height_to_width = 0.35

// The width of a ribbon that carries the whole business, and of the thinnest that's drawn.
const full_ribbon = 76.0
const thinnest_ribbon = 1.5

// The line that closes a circle meets its nodes this far from their middles, clear of the ribbons.
const closing_offset = 54.0

pub data Point { x: F64, y: F64 }
pub data Card { node: Node, middle: Point }
pub data Ribbon { tie: Tie, path: Text, label_at: Point }
pub data Drawing { width: F64, height: F64, cards: List<Card>, ribbons: List<Ribbon> }

// A tie, and the middles of the cards and lanes that it goes through, from the bottom up.
data Course { tie: Tie, stops: List<Point> }

data Frame { left: F64, width: F64, height: F64, layer_height: F64 }

pub fn Drawing.new(shown: Content) -> Drawing {
  arranged = layers.arrange(shown.nodes.size, shown.ties.map(tie => tie.edge()))
  headroom = if shown.ties.any(tie => tie.owner == tie.company) { loop_height } else { 0.0 }
  frame = Frame.around(arranged.nodes + arranged.lanes.flat_map(lanes => lanes), headroom)
  cards = List.filled_by(shown.nodes.size, at => Card {
    node: shown.nodes[at],
    middle: frame.place(arranged.nodes[at]),
  })

  var courses = List<Course>()
  for at, tie in shown.ties {
    edge = tie.edge()
    spots = [arranged.nodes[edge.lower]] + arranged.lanes[at] + [arranged.nodes[edge.upper]]
    courses.push(Course { tie, stops: spots.map(spot => frame.place(spot)) })
  }

  Drawing { width: frame.width, height: frame.height, cards, ribbons: ribbons_along(courses) }
}

fn Frame.around(spots: [Spot], headroom: F64) -> Frame {
  var left = spots[0].x, right = spots[0].x, top_layer = 0
  for spot in spots {
    left = min(left, spot.x - spot.width / 2.0 - margin)
    right = max(right, spot.x + spot.width / 2.0 + margin)
    top_layer = max(top_layer, spot.layer)
  }

  width = max(right - left, least_width)
  layer_height = max(least_layer_height, width * least_height_to_width / F64(max(top_layer, 2)))
  height = F64(top_layer) * layer_height + node_height + headroom + 2.0 * margin
  Frame { left: (left + right - width) / 2.0, width, height, layer_height }
}

fn Frame.place(self, spot: Spot) -> Point {
  Point {
    x: spot.x - @left,
    y: @height - margin - node_height / 2.0 - F64(spot.layer) * @layer_height,
  }
}

fn ribbons_along(courses: [Course]) -> List<Ribbon> {
  var ribbons = List<Ribbon>()
  for at, course in courses {
    if course.tie.owner == course.tie.company {
      ribbons.push(loop_on(course))
      continue
    }

    line = middle_line(courses, at)
    path = if course.tie.tone == :closes_circle {
      "M{curve(line, 0.0)}"
    } else {
      outline(line, width_of(course.tie))
    }

    ribbons.push(Ribbon { tie: course.tie, path, label_at: place_label(course.tie, line, ribbons) })
  }

  ribbons
}

fn width_of(tie: Tie) -> F64 { max(tie.weight * full_ribbon, thinnest_ribbon) }

// A company that owns part of itself gets a loop on its top right corner.
fn loop_on(course: Course) -> Ribbon {
  (x, y) = (course.stops[0].x + closing_offset, course.stops[0].y - node_height / 2.0)
  Ribbon {
    tie: course.tie,
    path: "M{x - 10.0} {y} c-14 -44 34 -44 18 0",
    label_at: Point { x, y: y - 36.0 },
  }
}

// Returns the points where a course leaves its lower card, enters and leaves each lane, and meets
// its upper card.
fn middle_line(courses: [Course], at: Size) -> List<Point> {
  stops = courses[at].stops
  var line = List<Point>()
  for step in 1..stops.size {
    line.push(Point { ..stops[step - 1], y: stops[step - 1].y - node_height / 2.0 })
    line.push(Point { ..stops[step], y: stops[step].y + node_height / 2.0 })
  }

  line[0].x += offset_on_card(courses, at, it => (it[0], it[1]))
  line[line.size - 1].x += offset_on_card(courses, at, it => (it[it.size - 1], it[it.size - 2]))
  line
}

// The ribbons that meet one edge of a card lie side by side, in the order of where they're headed.
// `end_of` picks the card from a course's stops, and the stop that's next to it.
fn offset_on_card(courses: [Course], at: Size, end_of: fn([Point]) -> (Point, Point)) -> F64 {
  stops = courses[at].stops
  if courses[at].tie.tone == :closes_circle {
    passes_on_left = stops.size > 2 and stops[1].x < (stops[0].x + stops[stops.size - 1].x) / 2.0
    return if passes_on_left { -closing_offset } else { closing_offset }
  }

  (card, heading) = end_of(stops)
  var offset = 0.0
  for other, course in courses {
    (other_card, other_heading) = end_of(course.stops)
    if other == at or other_card != card or course.tie.tone == :closes_circle { continue }
    is_to_the_left = other_heading.x < heading.x or (other_heading.x == heading.x and other < at)
    offset += width_of(course.tie) * if is_to_the_left { 0.5 } else { -0.5 }
  }

  offset
}

fn outline(line: [Point], width: F64) -> Text {
  "M{curve(line, -width / 2.0)} L{curve(line.reversed(), width / 2.0)} Z"
}

// Writes a path through the points that's upright at each one, moved to the right by `shift`.
fn curve(line: [Point], shift: F64) -> Text {
  points = line.map(point => Point { x: (point.x + shift).round_to(1), y: point.y })
  var path = "{points[0].x} {points[0].y}"
  for step in 1..points.size {
    (from, to) = (points[step - 1], points[step])
    halfway = (from.y + to.y) / 2.0
    path.add(" C{from.x} {halfway} {to.x} {halfway} {to.x} {to.y}")
  }

  path
}

// A label goes halfway along the top stretch, or toward one end of it if another label is there.
// One owner's ribbons part as they go down, so there it's the lower end that's tried first.
fn place_label(tie: Tie, line: [Point], placed: [Ribbon]) -> Point {
  // A ribbon that passes through a layer has its lane to itself, which is the clearest place.
  if line.size > 2 { return along(line[line.size - 3], line[line.size - 2], 0.5) }

  shares_owner = placed.any(ribbon => ribbon.tie.owner == tie.owner)
  parts = if shares_owner { [0.5, 0.15, 0.85] } else { [0.5, 0.85, 0.15] }
  choices = parts.map(part => along(line[line.size - 2], line[line.size - 1], part))
  choices.first_where(choice => placed.all(ribbon => are_apart(ribbon.label_at, choice)))
    else choices[0]
}

// The point that's `part` of the way along one of the stretches that `curve` writes.
fn along(from: Point, to: Point, part: F64) -> Point {
  across = part * part * (3.0 - 2.0 * part)
  up = 1.5 * part * (1.0 - part) + part * part * part
  Point { x: from.x + (to.x - from.x) * across, y: from.y + (to.y - from.y) * up }
}

fn are_apart(label: Point, other: Point) -> Bool {
  (label.x - other.x).abs() > 46.0 or (label.y - other.y).abs() > 19.0
}
