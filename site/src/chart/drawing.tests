import ../rules/application { Application }
import ../rules/declaration { Declaration }
import ../rules/listing { Strand, listing, tangle }
import ../rules/structure { Structure }

fn draw(listed: Structure) -> Drawing {
  Drawing(Content(Declaration(Application { structure: listed })))
}

test "a ribbon's width is its share of the business, and not its stake" {
  drawn = draw(listing(["A Ltd, 50, Shop Ltd", "Ann, 25, A Ltd"]))
  expect drawn.ribbons.map(ribbon => width_of(ribbon.tie) / full_ribbon) == [0.5, 0.125, 0.5, 0.375]
}

test "any structure is drawn inside its frame" (strands: List<Strand>) {
  drawn = draw(tangle(strands, has_circles: true))
  for point in drawn.cards.map(card => card.middle) + drawn.ribbons.map(ribbon => ribbon.label_at) {
    expect 0.0 < point.x < drawn.width and 0.0 < point.y < drawn.height
  }
}

test "there's room above a company that owns all of itself" {
  expect draw(listing(["Shop Ltd, 100, Shop Ltd"])).ribbons[0].label_at.y > 9.0
}
