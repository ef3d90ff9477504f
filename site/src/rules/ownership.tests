import ./listing { Strand, listing, tangle }
import ./percent
import ./structure { business }

fn shares_in(lines: [Str]) -> List<Text> {
  owned = Ownership(listing(lines))
  owned.people.map(person => "{person.name} {percent.exact(person.share)}")
    + ["unexplained {percent.exact(owned.unexplained())}"]
}

expect shares_in([]) == ["unexplained 100%"]

test "a person who is reached twice appears once, with the sum" {
  lines = ["Ann, 10, Shop Ltd", "Top Ltd, 80, Shop Ltd", "ann, 25, Top Ltd", "Bo, 50, Top Ltd"]
  expect shares_in(lines) == ["Bo 40%", "Ann 30%", "unexplained 30%"]
}

test "a company that's reached twice passes on both parts" {
  lines = ["A Ltd, 20, Shop Ltd", "Ann, 100, A Ltd", "B Ltd, 80, Shop Ltd", "A Ltd, 50, B Ltd"]
  expect shares_in(lines) == ["Ann 60%", "unexplained 40%"]
}

test "what goes round a circle is unexplained" {
  lines = ["A Ltd, 100, Shop Ltd", "Ann, 70, A Ltd", "Shop Ltd, 30, A Ltd"]
  expect shares_in(lines) == ["Ann 70%", "unexplained 30%"]
}

test "a stake that can't be read explains nothing" {
  expect shares_in(["A Ltd, lots, Shop Ltd", "Ann, 70, A Ltd"]) == ["Ann 0%", "unexplained 100%"]
}

test "too much in one company doesn't hide a gap in another" {
  lines = ["A Ltd, 50, Shop Ltd", "Ann, 100, A Ltd", "Bo, 100, A Ltd"]
  expect shares_in(lines) == ["Ann 50%", "Bo 50%", "unexplained 50%"]
}

// The slow, plain way: multiply along each chain, and add up the chains.
fn by_every_chain(listed: Structure, from: Id, to: Id) -> Fraction {
  if from == to { return fraction.one() }
  var sum = fraction.zero()
  for holding in listed.shareholders(from) {
    part = stake.try_parse(holding.stake) else continue
    sum = sum.plus(part.times(by_every_chain(listed, holding.owner, to)))
  }

  sum
}

test "shares match a plain model, and add up with the unexplained" (strands: List<Strand>) {
  listed = tangle(strands, has_circles: false)
  owned = Ownership(listed)
  for person in owned.people {
    expect person.share == by_every_chain(listed, business, person.id)
  }

  traced = fraction.total(owned.people.map(person => person.share))
  is_overlisted = owned.companies.any(each => each.is_overlisted())
  expect (traced.plus(owned.unexplained()) == fraction.one()) != is_overlisted
}

test "what stops at a company is the unlisted part of its share" (strands: List<Strand>) {
  listed = tangle(strands, has_circles: false)
  for each in Ownership(listed).companies {
    expect each.share == by_every_chain(listed, business, each.id)
    expect each.unexplained
      == if each.is_overlisted() { fraction.zero() } else { each.share.times(each.unlisted()) }
  }
}
