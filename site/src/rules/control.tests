import ./listing { Strand, id_of, large_stakes, listing, restaked, tangle }
import ./percent
import ./structure { Structure }

// Ann's majorities and then her controlled stake, each with the stakes that make it.
fn working_of_ann(lines: [Str]) -> List<Text> {
  listed = listing(lines)
  ann = id_of(listed, "Ann")
  blocs = working(listed.holdings, ann)
  expect blocs.last()?.total == controlled_stake(listed.holdings, ann)
  blocs.map(bloc => {
    stakes = bloc.holdings.map(it => it.stake).join(" + ")
    "{listed.name(bloc.company)} {percent.exact(bloc.total)} ({stakes})"
  })
}

test "a majority at every step gives the whole of the last stake" {
  expect working_of_ann(["A Ltd, 51, Shop Ltd", "B Ltd, 51, A Ltd", "Ann, 90, B Ltd"])
    == ["B Ltd 90% (90)", "A Ltd 51% (51)", "Shop Ltd 51% (51)"]
}

test "exactly half isn't control, and a sliver more is" {
  expect working_of_ann(["Top Ltd, 40, Shop Ltd", "Ann, 50, Top Ltd"]) == ["Shop Ltd 0% ()"]
  expect working_of_ann(["Top Ltd, 40, Shop Ltd", "Ann, 500,001 of 1,000,000, Top Ltd"])
    == ["Top Ltd 50.0001% (500,001 of 1,000,000)", "Shop Ltd 40% (40)"]
}

test "a person's own stake adds to that of a company that they control" {
  lines = ["Mid Ltd, 30, Shop Ltd", "Ann, 30, Mid Ltd", "Top Ltd, 25, Mid Ltd", "Ann, 60, Top Ltd"]
  expect working_of_ann(lines) == ["Top Ltd 60% (60)", "Mid Ltd 55% (30 + 25)", "Shop Ltd 30% (30)"]
}

test "a company that adds nothing to the controlled stake isn't in the working" {
  lines = ["Ann, 9, Shop Ltd", "Mid Ltd, 30, Shop Ltd", "Top Ltd, 25, Mid Ltd", "Ann, 60, Top Ltd"]
  expect working_of_ann(lines) == ["Shop Ltd 9% (9)"]
}

test "a circle can't create control, and doesn't take it away" {
  circle = ["Top Ltd, 60, Shop Ltd", "Mid Ltd, 60, Top Ltd", "Ann, 40, Top Ltd"]
  expect working_of_ann(circle + ["Top Ltd, 60, Mid Ltd", "Ann, 40, Mid Ltd"]) == ["Shop Ltd 0% ()"]
  expect working_of_ann(circle + ["Top Ltd, 40, Mid Ltd", "Ann, 60, Mid Ltd"]).last()
    == "Shop Ltd 60% (60)"
}

test "a stake that can't be read gives no control" {
  expect working_of_ann(["Top Ltd, 40, Shop Ltd", "Ann, lots, Top Ltd"]) == ["Shop Ltd 0% ()"]
}

// The slow, plain way, from the company upward. No company's stake counts toward control of itself.
fn by_asking_upward(listed: Structure, person: Id, company: Id, below: [Id]) -> Fraction {
  var sum = fraction.zero()
  for holding in listed.shareholders(company) {
    owner = holding.owner
    counts = owner == person
      or (not below.has(owner)
        and by_asking_upward(listed, person, owner, copy below + [owner]).exceeds(Fraction(1, 2)))
    if counts {
      sum = sum.plus(stake.parse(holding.stake) catch _ { panic("it reads") })
    }
  }

  sum
}

test "controlled stakes match a plain model, even with circles" (
  strands: List<Strand>,
  has_circles: Bool,
) {
  listed = restaked(tangle(strands, has_circles), large_stakes)
  for id in listed.parties.keys().filter(id => listed.is_person(id)) {
    expect controlled_stake(listed.holdings, id) == by_asking_upward(listed, id, business, [])
  }
}
