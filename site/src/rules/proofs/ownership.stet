// The lemmas behind the claims on companies' totals.
part of ownership

proof fn overlisted_is_over_full(each: Company, listed: Structure) {
  require each.has_total_of(listed)
  claim (each.listed.top() > each.listed.bottom()) == is_over_full(listed, each.id)

  sum = fraction.sum_of(stakes_in(listed, each.id))
  same_side_of_one(each.listed, sum.top, sum.bottom)
}

proof fn same_side_of_one(part: Fraction, top: Int, bottom: Int) {
  require bottom > 0 and part.is_exactly(top, bottom)
  claim (part.top() > part.bottom()) == (top > bottom)
}

proof fn only_companies_fill_up(listed: Structure, id: Id) {
  claim listed.is_company(id) or not is_over_full(listed, id)

  prove listed.is_company(id) or stakes_in(listed, id).size == 0
}
