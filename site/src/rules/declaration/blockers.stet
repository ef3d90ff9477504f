// What stops a declaration from being signed.
part of declaration

pub type Blocker =
  | circle(Circle)
  | no_business_name
  | no_shareholders
  | unreadable_stake(Holding)
  | overlisted(Company)
  | no_exchange(Company)
  | doubt(first: Id, second: Id)
  | no_manager
  | undescribed(Role)
  | missing_details(Person)

// The faults in who holds what. While there are any, the shares can't be relied on.
pub fn Declaration.faults(self) -> List<Blocker> {
  claim result.is_empty() == is_faultless(@form.structure)

  unreadable = @form.structure.holdings.filter(holding => stake.try_parse(holding.stake) is none)
  @owned.circles.map(circle => Blocker.circle(circle))
    + unreadable.map(holding => Blocker.unreadable_stake(holding))
    + @owned.overlisted().map(company => Blocker.overlisted(company))
}

spec fn is_faultless(listed: Structure) -> Bool {
  opaque
  walk.has_no_circle(listed)
    and (every holding in listed.holdings { stake.try_parse(holding.stake) is not none })
    and every id: Id { not ownership.is_over_full(listed, id) }
}

pub fn Declaration.blockers(self, today: Date) -> List<Blocker> {
  claim result.is_empty() == @is_complete(today)

  var found = @faults()
  if @form.structure.party(business).name.is_empty() { found.push(:no_business_name) }
  if @form.structure.holdings.is_empty() {
    found.push(:no_shareholders)
  } else if @lacks_manager() {
    found.push(:no_manager)
  }

  found
    + @owned.lacking_exchange().map(company => Blocker.no_exchange(company))
    + @doubts().map(((first, second)) => Blocker.doubt(first, second))
    + @undescribed().map(role => Blocker.undescribed(role))
    + @lacking_details(today).map(person => Blocker.missing_details(person))
}

fn Declaration.lacks_manager(self) -> Bool {
  claim result != @identifies_someone()

  proof someone_or_a_manager(self)
  @needs_manager() and @form.structure.manager() is none
}

pub spec fn Declaration.identifies_someone(self) -> Bool {
  opaque
  any id: Id { @has_ground(id) }
}

// A manager who isn't needed isn't asked for a job title.
pub fn Declaration.undescribed(self) -> List<Role> {
  claim result.is_empty() == @has_all_descriptions()

  @form.structure.roles.filter(
    role => not is_filled_in(role.description) and (role.kind == :other_control or @needs_manager())
  )
}

spec fn Declaration.has_all_descriptions(self) -> Bool {
  opaque
  every role in @form.structure.roles {
    if role.kind == :other_control or @has_nobody_else() { is_filled_in(role.description) }
  }
}

fn Declaration.lacking_details(self, today: Date) -> List<Person> {
  claim result.is_empty() == @has_all_details(today)

  people = @identified()
  prove every person in people { @has_ground(person.id) }
  prove every id: Id {
    if @has_ground(id) {
      any person in people { person.id == id }
    }
  }

  people.filter(person => not @form.has_details_of(person.id, today))
}

// All that a declaration needs before it's signed, and nothing more.
spec fn Declaration.is_complete(self, day: Date) -> Bool {
  is_faultless(@form.structure)
    and @form.structure.parties.get(business)?.name != ""
    and @form.structure.holdings.size > 0
    and @owned.has_all_exchanges()
    and @has_no_doubt()
    and @identifies_someone()
    and @has_all_descriptions()
    and @has_all_details(day)
}

spec fn Declaration.has_all_details(self, day: Date) -> Bool {
  opaque
  every id: Id {
    if @has_ground(id) { @form.has_every_field_of(id, day) }
  }
}

pub fn Declaration.can_be_signed(self, today: Date) -> Bool {
  claim result == (@is_complete(today) and is_filled_in(@form.signer))

  @blockers(today).is_empty() and is_filled_in(@form.signer)
}
