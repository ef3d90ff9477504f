// Two rules about the grounds, and the lemmas that tie each person's figures to their grounds.
part of declaration

// No threshold lets off someone who controls the business through shares.
pub proof fn control_is_always_a_ground(declared: Declaration) {
  spec listed = declared.form.structure
  claim every id: Id {
    if listed.is_person(id) and control.is_in_group(listed.holdings, id, business) {
      declared.applies_to(id, :control) and declared.has_ground(id)
    }
  }

  people_are_the_persons(declared)
  prove every person in declared.owned.people {
    if control.is_in_group(listed.holdings, person.id, business) {
      declared.controls_enough(person.id)
    }
  } by {
    stake_stands_for_sum(declared, person, declared.threshold)
  }
}

// A mark changes nobody's share, controlled stake or grounds.
pub proof fn marks_change_nothing_for_people(first: Declaration, second: Declaration) {
  spec (one, other) = (first.form.structure, second.form.structure)

  require one.parties == other.parties and one.holdings == other.holdings
  require one.roles == other.roles and identical(first.threshold, second.threshold)
  require first.owned.circles.is_empty() and second.owned.circles.is_empty()

  claim every id: Id { trace.agree_on(first.owned.trace, second.owned.trace, id) }
  claim every id: Id {
    first.owned.controlled_sum(id) == second.owned.controlled_sum(id)
  }

  claim every id: Id {
    every ground: Ground {
      first.applies_to(id, ground) == second.applies_to(id, ground)
    }
  }

  prove every id: Id { trace.agree_on(first.owned.trace, second.owned.trace, id) } by {
    ownership.holdings_decide_shares(first.owned, second.owned, id)
  }

  prove every id: Id { first.owns_enough(id) == second.owns_enough(id) } by {
    same_part_same_side(first.threshold, first.owned.trace, second.owned.trace, id)
  }

  prove every id: Id { first.controls_enough(id) == second.controls_enough(id) }
  prove first.has_nobody_else() == second.has_nobody_else()
}

pub proof fn people_are_the_persons(declared: Declaration) {
  claim every person in declared.owned.people { declared.form.structure.is_person(person.id) }
  claim every id: Id {
    if declared.form.structure.is_person(id) {
      any person in declared.owned.people { person.id == id }
    }
  }
}

// Testing a shareholder's share against the threshold tells whether they own enough.
pub proof fn shares_tell_who_owns_enough(declared: Declaration) {
  claim every person in declared.owned.people {
    declared.owns_enough(person.id)
      == (declared.form.structure.has_holding(person.id)
        and declared.threshold.is_met_by_units(person.share.top(), person.share.bottom()))
  } by {
    traced = declared.owned.trace
    prove declared.form.structure.is_person(person.id)
    threshold.units_make_no_difference(
      declared.threshold,
      person.share,
      trace.count(traced.received, person.id),
      traced.whole.value(),
    )
  }
}

// Comparing a controlled stake with a line is the same as comparing the sum that it stands for.
proof fn stake_stands_for_sum(declared: Declaration, person: Person, line: Threshold) {
  require declared.owned.people.has(person)

  spec part = person.controlled_stake
  spec sum = declared.owned.controlled_sum(person.id)
  claim line.is_met_by_units(sum.top, sum.bottom) == line.is_met_by_units(part.top(), part.bottom())
  claim (sum.top > 0) == (part.top() > 0)
  claim (2 * sum.top > sum.bottom) == (2 * part.top() > part.bottom())

  prove sum.bottom > 0 and part.is_exactly(sum.top, sum.bottom)
}

proof fn same_side_of_a_quarter(part: Fraction, top: Int, bottom: Int, usual: Threshold) {
  require bottom > 0 and part.is_exactly(top, bottom)
  require usual.line.is_exactly(1, 4) and usual.rule == :more_than
  claim usual.is_met_by_units(part.top(), part.bottom()) == (4 * top > bottom)
}

proof fn figures_tell_who_is_over_a_quarter(
  declared: Declaration,
  person: Person,
  usual: Threshold,
) {
  require declared.owned.people.has(person)
  require usual.line.is_exactly(1, 4) and usual.rule == :more_than

  spec (share, part) = (person.share, person.controlled_stake)
  claim declared.is_over_a_quarter(person.id)
    == (usual.is_met_by_units(share.top(), share.bottom())
      or usual.is_met_by_units(part.top(), part.bottom()))

  people_are_the_persons(declared)
  traced = declared.owned.trace
  sum = declared.owned.controlled_sum(person.id)
  same_side_of_a_quarter(
    share,
    trace.count(traced.received, person.id),
    traced.whole.value(),
    usual,
  )
  same_side_of_a_quarter(part, sum.top, sum.bottom, usual)
}

// Either someone qualifies in another way, or it takes a manager.
proof fn someone_or_a_manager(declared: Declaration) {
  claim declared.identifies_someone()
    == (not declared.has_nobody_else()
      or any role in declared.form.structure.roles { role.kind == :senior_manager })

  prove every id: Id {
    declared.has_ground(id)
      == (declared.applies_to(id, :ownership)
        or declared.applies_to(id, :control)
        or declared.applies_to(id, :other_control)
        or declared.applies_to(id, :senior_manager))
  }
}

proof fn same_part_same_side(line: Threshold, first: trace.Trace, second: trace.Trace, id: Id) {
  require trace.agree_on(first, second, id)
  claim line.is_met_by_units(trace.count(first.received, id), first.whole.value())
    == line.is_met_by_units(trace.count(second.received, id), second.whole.value())
}
