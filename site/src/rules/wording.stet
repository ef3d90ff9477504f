// The sentences that more than one part of the page uses.
import ./structure { Structure }
import ./walk { Circle }

// Names a circle, as in "A owns part of B, which owns part of A."
pub fn circle_sentence(listed: Structure, circle: Circle) -> Text {
  first = listed.name(circle.holdings[0].owner)
  if circle.holdings.size == 1 { return "{first} owns part of itself." }
  owned = circle.holdings.map(holding => listed.name(holding.company)).join(", which owns part of ")
  "{first} owns part of {owned.strip_suffix(".") else owned}."
}
