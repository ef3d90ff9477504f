import ./listing {
  Strand, ann_behind_a_bank, companies_picked, id_of, listing, marked, meridian, tangle,
}
import ./percent
import ./structure { business }

fn shares_in(lines: [Str]) -> List<Text> {
  owned = Ownership(listing(lines))
  owned.people.map(person => "{person.name} {percent.exact(person.share)}")
    + ["unexplained {percent.exact(owned.unexplained())}"]
}

expect shares_in([]) == ["unexplained 100%"]

test "a person who is reached twice appears once, with the sum" {
  lines = ["Ann, 10, Shop Ltd", "Top Ltd, 80, Shop Ltd", "ann, 25, Top Ltd", "Bo, 50, Top Ltd"]
  expect shares_in(lines) == ["Bo 40%", "Ann 30%", "unexplained 30%"]
}

test "a company that's reached twice passes on both parts" {
  lines = ["A Ltd, 20, Shop Ltd", "Ann, 100, A Ltd", "B Ltd, 80, Shop Ltd", "A Ltd, 50, B Ltd"]
  expect shares_in(lines) == ["Ann 60%", "unexplained 40%"]
}

test "what goes round a circle is unexplained" {
  lines = ["A Ltd, 100, Shop Ltd", "Ann, 70, A Ltd", "Shop Ltd, 30, A Ltd"]
  expect shares_in(lines) == ["Ann 70%", "unexplained 30%"]
}

test "a stake that can't be read explains nothing" {
  expect shares_in(["A Ltd, lots, Shop Ltd", "Ann, 70, A Ltd"]) == ["Ann 0%", "unexplained 100%"]
}

test "too much in one company doesn't hide a gap in another" {
  lines = ["A Ltd, 50, Shop Ltd", "Ann, 100, A Ltd", "Bo, 100, A Ltd"]
  expect shares_in(lines) == ["Ann 50%", "Bo 50%", "unexplained 50%"]
}

// The slow, plain way: multiply along each chain, and add up the chains.
fn by_every_chain(listed: Structure, from: Id, to: Id) -> Fraction {
  if from == to { return fraction.one() }
  var sum = fraction.zero()
  for holding in listed.shareholders(from) {
    part = stake.try_parse(holding.stake) else continue
    sum = sum.plus(part.times(by_every_chain(listed, holding.owner, to)))
  }

  sum
}

// What a company that has this share doesn't pass on to its listed shareholders.
fn unlisted_part(listed: Structure, id: Id, share: Fraction) -> Fraction {
  var rest = copy share
  for holding in listed.shareholders(id) {
    rest = rest.minus(share.times(stake.try_parse(holding.stake) else continue))
  }

  if rest.is_positive() { rest } else { fraction.zero() }
}

test "shares match a plain model, and add up with the unexplained" (
  strands: List<Strand>,
  marks: u8,
) {
  unmarked = tangle(strands, has_circles: false)
  listed = marked(unmarked, companies_picked(unmarked, each(0, marks)))
  owned = Ownership(listed)
  for person in owned.people {
    expect person.share == by_every_chain(listed, business, person.id)
  }

  kept = listed.exchanges.keys()
    .map(id => (id, unlisted_part(listed, id, by_every_chain(listed, business, id))))
  traded = owned.publicly_traded().map(it => (it.id, it.own_share))
  expect traded.sorted_by(it => it.0) == kept.sorted_by(it => it.0)

  traced = fraction.total(owned.people.map(person => person.share) + traded.map(it => it.1))
  is_overlisted = owned.companies.any(each => each.is_overlisted())
  expect (traced.plus(owned.unexplained()) == fraction.one()) != is_overlisted
}

test "what stops at a company is the unlisted part of its share" (strands: List<Strand>) {
  listed = tangle(strands, has_circles: false)
  for each in Ownership(listed).companies {
    expect each.share == by_every_chain(listed, business, each.id)
    expect each.unexplained
      == if each.is_overlisted() { fraction.zero() } else { each.share.times(each.unlisted()) }
  }
}

fn figures(listed: Structure) -> List<Text> {
  owned = Ownership(listed)
  owned.people.map(
    it => "{it.name} {percent.exact(it.share)}, {percent.exact(it.controlled_stake)}"
  )
    + owned.publicly_traded().map(it => "{it.name} {percent.exact(it.own_share)}")
    + ["unexplained {percent.exact(owned.unexplained())}"]
}

test "all that reaches a publicly traded company with no shareholders is its own" {
  expect figures(marked(meridian(), ["Big Bank Ltd"])) == [
    "Priya Nair 24.601%, 22%", "Viktor Orlov 23.409%, 51%", "Thomas Berg 9%, 9%",
    "Big Bank Ltd 34.99%", "unexplained 8%",
  ]
}

test "a mark turns what a company doesn't pass on from unexplained into its own" {
  people: List<Text> = ["Bo Wu 50%, 50%", "Ann Lee 38%, 50%"]
  expect figures(ann_behind_a_bank()) == people + ["unexplained 12%"]
  expect figures(marked(ann_behind_a_bank(), ["Bank Ltd"]))
    == people + ["Bank Ltd 12%", "unexplained 0%"]
}

test "a marked company that's behind another has a share of its own too" {
  listed = listing(["Bank Ltd, 40, Shop Ltd", "Far Ltd, 60, Bank Ltd", "Ann, 25, Far Ltd"])
  expect figures(marked(listed, ["Bank Ltd", "Far Ltd"]))
    == ["Ann 6%, 0%", "Bank Ltd 16%", "Far Ltd 18%", "unexplained 60%"]
}

test "what goes round a circle isn't a marked company's own" (strands: List<Strand>, marks: u8) {
  unmarked = tangle(strands, has_circles: true)
  listed = marked(unmarked, companies_picked(unmarked, marks))
  for each in Ownership(listed).publicly_traded() {
    expect each.own_share == unlisted_part(listed, each.id, each.share)
  }
}

test "marking a company and removing the mark leaves every figure as it was" (
  strands: List<Strand>,
  marks: u8,
  has_circles: Bool,
) {
  unmarked = tangle(strands, has_circles)
  listed = marked(unmarked, companies_picked(unmarked, marks & 0b111100))
  var after = marked(listed, ["1 Ltd"])
  expect Ownership(after) != Ownership(listed)
  after.unmark(id_of(listed, "1 Ltd"))
  expect Ownership(after) == Ownership(listed)
}
