// The lemmas that tie each person's figures to the grounds that apply to them.
part of declaration

pub proof fn people_are_the_persons(declared: Declaration) {
  claim every person in declared.owned.people { declared.form.structure.is_person(person.id) }
  claim every id: Id {
    if declared.form.structure.is_person(id) {
      any person in declared.owned.people { person.id == id }
    }
  }
}

// Comparing a controlled stake with a line is the same as comparing the sum that it stands for.
proof fn stake_stands_for_sum(declared: Declaration, person: Person, line: Threshold) {
  require declared.owned.people.has(person)

  spec part = person.controlled_stake
  spec sum = declared.owned.controlled_sum(person.id)
  claim line.is_met_by_units(sum.top, sum.bottom) == line.is_met_by_units(part.top(), part.bottom())
  claim (sum.top > 0) == (part.top() > 0)
  claim (2 * sum.top > sum.bottom) == (2 * part.top() > part.bottom())

  prove sum.bottom > 0 and part.is_exactly(sum.top, sum.bottom)
}

proof fn same_side_of_a_quarter(part: Fraction, top: Int, bottom: Int, usual: Threshold) {
  require bottom > 0 and part.is_exactly(top, bottom)
  require usual.line.is_exactly(1, 4) and usual.rule == :more_than
  claim usual.is_met_by_units(part.top(), part.bottom()) == (4 * top > bottom)
}

proof fn figures_tell_who_is_over_a_quarter(
  declared: Declaration,
  person: Person,
  usual: Threshold,
) {
  require declared.owned.people.has(person)
  require usual.line.is_exactly(1, 4) and usual.rule == :more_than

  spec (share, part) = (person.share, person.controlled_stake)
  claim declared.is_over_a_quarter(person.id)
    == (usual.is_met_by_units(share.top(), share.bottom())
      or usual.is_met_by_units(part.top(), part.bottom()))

  people_are_the_persons(declared)
  traced = declared.owned.trace
  sum = declared.owned.controlled_sum(person.id)
  same_side_of_a_quarter(
    share,
    trace.count(traced.received, person.id),
    traced.whole.value(),
    usual,
  )
  same_side_of_a_quarter(part, sum.top, sum.bottom, usual)
}

// Either someone qualifies in another way, or it takes a manager.
proof fn someone_or_a_manager(declared: Declaration) {
  claim declared.identifies_someone()
    == (not declared.has_nobody_else()
      or any role in declared.form.structure.roles { role.kind == :senior_manager })

  prove every id: Id {
    declared.has_ground(id)
      == (declared.applies_to(id, :ownership)
        or declared.applies_to(id, :control)
        or declared.applies_to(id, :other_control)
        or declared.applies_to(id, :senior_manager))
  }
}

proof fn same_part_same_side(line: Threshold, first: trace.Trace, second: trace.Trace, id: Id) {
  require trace.agree_on(first, second, id)
  claim line.is_met_by_units(trace.count(first.received, id), first.whole.value())
    == line.is_met_by_units(trace.count(second.received, id), second.whole.value())
}
