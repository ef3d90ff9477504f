import ./listing { listing, marked }

test "a saved signature covers a controller, or a holding behind a mark, just if it has that flag" {
  (for_grounds, for_holdings) = (each(false, true), each(false, true))
  (has_controller, has_mark) = (each(false, true), each(false, true))

  // With 60% of Top Ltd, Ann owns only 24% but controls a stake of 40%.
  stake = if has_controller { 60 } else { 50 }
  listed = listing(["Cy, 60, Shop Ltd", "Top Ltd, 40, Shop Ltd", "Ann, {stake}, Top Ltd"])
  form = Application {
    structure: if has_mark { marked(listed, ["Top Ltd"]) } else { listed },
    is_signed_for_all_grounds: for_grounds,
    is_signed_for_all_holdings: for_holdings,
  }

  expect covers(Declaration(form))
    == ((for_grounds or not has_controller) and (for_holdings or not has_mark))
  expect covers(Declaration(signed(form, Date { year: 2027, month: 1, day: 8 })))
}
