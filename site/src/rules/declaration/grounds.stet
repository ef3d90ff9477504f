// Why a person's details can be needed, and which of those grounds each person has. The spec
// functions state the rules for an id, and the code below them is proved to agree for each Person.
part of declaration

// The reasons for which someone's details can be needed, in the order that they're given.
pub type Ground = ownership | control | other_control | senior_manager
pub Ground is Json

// Whether this is a shareholder whom enough of the business reaches, by all routes together.
pub spec fn Declaration.owns_enough(self, id: Id) -> Bool {
  @form.structure.is_person(id)
    and @form.structure.has_holding(id)
    and @threshold.is_met_by_units(
      trace.count(@owned.trace.received, id),
      @owned.trace.whole.value(),
    )
}

// Whether this is a person whose controlled stake meets the threshold, or is more than half.
pub spec fn Declaration.controls_enough(self, id: Id) -> Bool {
  opaque
  sum = @owned.controlled_sum(id)
  @form.structure.is_person(id)
    and ((sum.top > 0 and @threshold.is_met_by_units(sum.top, sum.bottom))
      or 2 * sum.top > sum.bottom)
}

pub spec fn Declaration.applies_to(self, id: Id, ground: Ground) -> Bool {
  match ground {
    :ownership => @owns_enough(id)
    :control => @controls_enough(id)
    :other_control => @form.structure.is_named_as(id, :other_control)
    :senior_manager => @form.structure.is_named_as(id, :senior_manager) and @has_nobody_else()
  }
}

// Nobody has any of the first three grounds.
pub spec fn Declaration.has_nobody_else(self) -> Bool {
  opaque
  every id: Id {
    not @owns_enough(id)
      and not @controls_enough(id)
      and not @form.structure.is_named_as(id, :other_control)
  }
}

pub spec fn Declaration.has_ground(self, id: Id) -> Bool {
  any ground: Ground { @applies_to(id, ground) }
}

pub fn Declaration.applies(self, person: Person, ground: Ground) -> Bool {
  claim if @owned.people.has(person) { result == @applies_to(person.id, ground) }

  match ground {
    :ownership => @is_beneficial_owner(person)
    :control => @controls_through_shares(person)
    :other_control => @form.structure.is_named_as(person.id, :other_control)
    :senior_manager => @form.structure.is_named_as(person.id, :senior_manager) and @needs_manager()
  }
}

fn Declaration.is_beneficial_owner(self, person: Person) -> Bool {
  claim if @owned.people.has(person) { result == @owns_enough(person.id) }

  proof shares_tell_who_owns_enough(self)
  @threshold.is_met_by(person.share) and @form.structure.has_holding(person.id)
}

// Whether their controlled stake is a ground, whatever role they have.
fn Declaration.controls_through_shares(self, person: Person) -> Bool {
  claim if @owned.people.has(person) { result == @controls_enough(person.id) } by {
    people_are_the_persons(self)
    stake_stands_for_sum(self, person, @threshold)
  }

  @is_enough_control(person.controlled_stake)
}

pub fn Declaration.is_enough_control(self, controlled: Fraction) -> Bool {
  (controlled.is_positive() and @threshold.is_met_by(controlled)) or control.is_majority(controlled)
}

pub fn Declaration.needs_manager(self) -> Bool {
  claim result == @has_nobody_else()

  proof people_are_the_persons(self)
  @form.structure.roles.all(role => role.kind != :other_control)
    and not @owned.people.any(
      person => @is_beneficial_owner(person) or @controls_through_shares(person)
    )
}

pub fn Declaration.grounds(self, person: Person) -> List<Ground> {
  claim if @owned.people.has(person) {
    result == Ground.all.filter(ground => @applies_to(person.id, ground))
  }

  Ground.all.filter(ground => @applies(person, ground))
}

pub fn Declaration.needs_details(self, person: Person) -> Bool {
  claim if @owned.people.has(person) { result == @has_ground(person.id) }

  Ground.all.any(ground => @applies(person, ground))
}

// Whether they have either ground of control: through shares, or by other means.
pub fn Declaration.controls_by_any_means(self, person: Person) -> Bool {
  @applies(person, :control) or @applies(person, :other_control)
}
