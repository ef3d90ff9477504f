// Whom the declaration names, and in which of its lists.
part of declaration

// The people whose details are asked for and declared.
pub fn Declaration.identified(self) -> List<Person> {
  claim every id: Id {
    result.count(person => person.id == id) == if @has_ground(id) { 1 } else { 0 }
  }

  proof people_are_the_persons(self)
  prove every id: Id { @form.structure.is_person(id) or not @has_ground(id) }
  @owned.people.filter(person => @needs_details(person))
}

// Whether this is a person with neither a holding nor a ground. Only being named as the manager
// keeps such a person in the form, and the declaration doesn't mention them.
pub spec fn Declaration.is_unneeded_manager(self, id: Id) -> Bool {
  @form.structure.is_person(id) and not @form.structure.has_holding(id) and not @has_ground(id)
}

pub fn Declaration.mentions(self, person: Person) -> Bool {
  claim if @owned.people.has(person) { result != @is_unneeded_manager(person.id) }

  @form.structure.has_holding(person.id) or @needs_details(person)
}

fn Declaration.mentions_party(self, id: Id) -> Bool {
  claim result != @is_unneeded_manager(id)

  not @owned.people.any(person => person.id == id and not @mentions(person))
}

// The people who own enough for that to be a ground.
pub fn Declaration.beneficial_owners(self) -> List<Person> {
  claim every id: Id {
    result.count(person => person.id == id) == if @owns_enough(id) { 1 } else { 0 }
  }

  proof people_are_the_persons(self)
  @owned.people.filter(person => @applies(person, :ownership))
}

// Only these people are in the chart and the table.
pub fn Declaration.shareholders(self) -> List<Person> {
  @owned.people.filter(person => @form.structure.has_holding(person.id))
}

// The shareholders who aren't beneficial owners. They may still have another ground.
pub fn Declaration.shareholders_under_threshold(self) -> List<Person> {
  claim is_permutation(@beneficial_owners() + result, @shareholders())

  @shareholders().filter(person => not @applies(person, :ownership))
}

// Whether this is a person whose share or controlled stake is more than 25%.
pub spec fn Declaration.is_over_a_quarter(self, id: Id) -> Bool {
  opaque
  sum = @owned.controlled_sum(id)
  @form.structure.is_person(id)
    and (4 * trace.count(@owned.trace.received, id) > @owned.trace.whole.value()
      or 4 * sum.top > sum.bottom)
}

// The people who are over 25%, but whose details aren't declared.
pub fn Declaration.left_out(self) -> List<Person> {
  claim result
    == @owned.people.filter(person => @is_over_a_quarter(person.id) and not @has_ground(person.id))

  @owned.people.filter(person => @exceeds_a_quarter(person) and not @needs_details(person))
}

fn Declaration.exceeds_a_quarter(self, person: Person) -> Bool {
  claim if @owned.people.has(person) { result == @is_over_a_quarter(person.id) } by {
    figures_tell_who_is_over_a_quarter(self, person, threshold.usual())
  }

  usual = threshold.usual()
  usual.is_met_by(person.share) or usual.is_met_by(person.controlled_stake)
}
