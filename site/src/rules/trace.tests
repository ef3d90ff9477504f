fn link(owner: Id, top: Int, bottom: Int, company: Id) -> Link {
  Link { holding: Holding { id: 0, company, owner, stake: "" }, stake: Fraction(top, bottom) }
}

expect Trace([]).share_ending_at(business) == fraction.one()

test "stakes multiply along a chain, and add up where routes meet" {
  (holdings, ann) = (1, 2)
  traced =
    Trace([link(holdings, 3, 4, business), link(ann, 1, 10, business), link(ann, 1, 3, holdings)])
  expect traced.share_of(holdings) == Fraction(3, 4)
  expect traced.share_of(ann) == Fraction(35, 100)
  expect traced.share_ending_at(business) == Fraction(15, 100)
  expect traced.share_ending_at(holdings) == Fraction(1, 2)
}

test "a long chain of awkward stakes loses nothing" {
  traced = Trace(List.filled_by(60, layer => link(layer + 1, 6, 7, layer)))
  (six, seven) = (Integer.from_int(6), Integer.from_int(7))
  expect traced.share_of(60) == Fraction.ratio(six.pow(60), seven.pow(60))
}
