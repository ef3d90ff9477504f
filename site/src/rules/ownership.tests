import ./listing { Strand, id_of, listing, marked, meridian, tangle, with_marks }
import ./percent
import ./structure { business }

fn shares_in(lines: [Str]) -> List<Text> {
  owned = Ownership(listing(lines))
  owned.people.map(person => "{person.name} {percent.exact(person.share)}")
    + ["unexplained {percent.exact(owned.unexplained())}"]
}

expect shares_in([]) == ["unexplained 100%"]

test "a person who is reached twice appears once, with the sum" {
  lines = ["Ann, 10, Shop Ltd", "Top Ltd, 80, Shop Ltd", "ann, 25, Top Ltd", "Bo, 50, Top Ltd"]
  expect shares_in(lines) == ["Bo 40%", "Ann 30%", "unexplained 30%"]
}

test "a company that's reached twice passes on both parts" {
  lines = ["A Ltd, 20, Shop Ltd", "Ann, 100, A Ltd", "B Ltd, 80, Shop Ltd", "A Ltd, 50, B Ltd"]
  expect shares_in(lines) == ["Ann 60%", "unexplained 40%"]
}

test "what goes round a circle is unexplained" {
  lines = ["A Ltd, 100, Shop Ltd", "Ann, 70, A Ltd", "Shop Ltd, 30, A Ltd"]
  expect shares_in(lines) == ["Ann 70%", "unexplained 30%"]
}

test "a stake that can't be read explains nothing" {
  expect shares_in(["A Ltd, lots, Shop Ltd", "Ann, 70, A Ltd"]) == ["Ann 0%", "unexplained 100%"]
}

test "too much in one company doesn't hide a gap in another" {
  lines = ["A Ltd, 50, Shop Ltd", "Ann, 100, A Ltd", "Bo, 100, A Ltd"]
  expect shares_in(lines) == ["Ann 50%", "Bo 50%", "unexplained 50%"]
}

// The slow, plain way: multiply along each chain, and add up the chains. A chain ends at a mark.
fn by_every_chain(listed: Structure, from: Id, to: Id) -> Fraction {
  if from == to { return fraction.one() }
  if listed.exchanges.has(from) { return fraction.zero() }
  var sum = fraction.zero()
  for holding in listed.shareholders(from) {
    part = stake.try_parse(holding.stake) else continue
    sum = sum.plus(part.times(by_every_chain(listed, holding.owner, to)))
  }

  sum
}

test "shares match a plain model, and add up with the unexplained" (
  strands: List<Strand>,
  marks: u8,
) {
  listed = with_marks(tangle(strands, has_circles: false), each(0, marks))
  owned = Ownership(listed)
  for person in owned.people {
    expect person.share == by_every_chain(listed, business, person.id)
  }

  reached = listed.exchanges.keys()
    .map(id => (id, by_every_chain(listed, business, id)))
    .filter(((_, share)) => share.is_positive())
  traded = owned.publicly_traded().map(it => (it.id, it.share))
  expect traded.sorted_by(it => it.0) == reached.sorted_by(it => it.0)

  traced = fraction.total(owned.people.map(person => person.share) + traded.map(it => it.1))
  is_overlisted = owned.companies.any(each => each.is_overlisted())
  expect (traced.plus(owned.unexplained()) == fraction.one()) != is_overlisted
}

test "what stops at a company is the unlisted part of its share" (strands: List<Strand>) {
  listed = tangle(strands, has_circles: false)
  for each in Ownership(listed).companies {
    expect each.share == by_every_chain(listed, business, each.id)
    expect each.unexplained
      == if each.is_overlisted() { fraction.zero() } else { each.share.times(each.unlisted()) }
  }
}

fn figures(listed: Structure) -> List<Text> {
  owned = Ownership(listed)
  owned.people.map(
    it => "{it.name} {percent.exact(it.share)}, {percent.exact(it.controlled_stake)}"
  )
    + owned.publicly_traded().map(it => "{it.name} {percent.exact(it.share)}")
    + ["unexplained {percent.exact(owned.unexplained())}"]
}

test "all that reaches a publicly traded company is its own" {
  expect figures(marked(meridian(), ["Big Bank Ltd"])) == [
    "Priya Nair 24.601%, 22%", "Viktor Orlov 23.409%, 51%", "Thomas Berg 9%, 9%",
    "Big Bank Ltd 34.99%", "unexplained 8%",
  ]
}

test "a mark sets aside all that's behind it, even a circle, a wrong stake or another mark" {
  listed = listing([
    "Ann, 10, Shop Ltd",
    "Bank Ltd, 40, Shop Ltd",
    "Ann, 60, Bank Ltd",
    "Far Ltd, 60, Bank Ltd",
    "Bank Ltd, lots, Bank Ltd",
  ])
  ended = marked(listed, ["Bank Ltd", "Far Ltd"])
  expect figures(ended) == ["Ann 10%, 10%", "Bank Ltd 40%", "unexplained 50%"]
  owned = Ownership(ended)
  expect owned.circles.is_empty() and owned.overlisted().is_empty() and owned.companies.size == 2
}

test "a mark ends a controlled stake too, unless that would hide a majority" {
  (direct, wanted) = each(("10", "Ann 10%, 10%"), ("11", "Ann 11%, 51%"), ("51", "Ann 51%, 51%"))
  var listed = listing(["Ann, 1, Shop Ltd", "Bank Ltd, 40, Shop Ltd", "Ann, 60, Bank Ltd"])
  listed.set_stake(listed.holdings[0].id, direct)
  expect figures(marked(listed, ["Bank Ltd"]))[0] == wanted
}

test "marking a company and removing the mark leaves every figure as it was" (
  strands: List<Strand>,
  marks: u8,
  has_circles: Bool,
) {
  listed = with_marks(tangle(strands, has_circles), marks & 0b111100)
  var after = marked(listed, ["1 Ltd"])
  expect Ownership(after) != Ownership(listed)
  after.unmark(id_of(listed, "1 Ltd"))
  expect Ownership(after) == Ownership(listed)
}
