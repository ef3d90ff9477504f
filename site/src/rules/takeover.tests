import ./listing { Strand, tangle, with_marks }
import ./ownership { Ownership }
import ./structure { Structure }

// The slow, plain way: give them a holding for each gap, and use the proved rule.
fn by_listing_the_gaps(listed: Structure, person: Id) -> Fraction {
  var holdings = copy listed.holdings
  for company in Ownership(listed).companies {
    if company.is_traded() { continue }
    gap = company.unlisted()
    typed = "{gap.numerator}/{gap.denominator}"
    if gap.is_positive() {
      holdings.push(Holding { id: -1, company: company.id, owner: person, stake: typed })
    }
  }

  control.controlled_stake(holdings, person)
}

test "the stakes match the proved rule, even with circles and faulty stakes" (
  strands: List<Strand>,
  has_circles: Bool,
  marks: u8?,
) {
  // These make majorities common, and two that add up to exactly half.
  var listed = with_marks(tangle(strands, has_circles), marks else 0)
  stakes = ["20", "25", "30", "50", "51", "2/3", "x"]
  for holding in copy listed.holdings {
    listed.set_stake(holding.id, stakes[holding.stake.bytes.sum(it => Int(it)) % stakes.size])
  }

  owned = Ownership(listed)
  supposed = Takeover(listed.holdings, owned.companies)
  expect supposed.stake_of_someone_new() == by_listing_the_gaps(listed, -1)
  for person in owned.people {
    expect supposed.stake_of(person.id) == by_listing_the_gaps(listed, person.id)
  }
}
