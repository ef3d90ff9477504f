// What an application declares, and what stops it from being finished.
import json { Json }
import time { Date }
import ./application { Application }
import ./control
import ./fraction { Fraction }
import ./lookalikes
import ./ownership { Company, Ownership, Person }
import ./spelling { is_filled_in }
import ./stake
import ./structure { Holding, Id, Role, Structure, business }
import ./takeover { Takeover }
import ./threshold { Threshold }
import ./trace
import ./walk { Circle }

part proofs/declaration

pub type Blocker =
  | circle(Circle)
  | no_business_name
  | no_shareholders
  | unreadable_stake(Holding)
  | overlisted(Company)
  | no_exchange(Company)
  | doubt(first: Id, second: Id)
  | no_manager
  | undescribed(Role)
  | missing_details(Person)

// The reasons for which someone's details can be needed, in the order that they're given.
pub type Ground = ownership | control | other_control | senior_manager
pub Ground is Json

// A ground that the shares which aren't accounted for could give someone.
pub type Warning =
  | anyone_could_own
  | could_own(List<Person>)
  | anyone_could_control
  | could_control(List<Person>)

pub type Declaration {
  pub readonly form: Application,
  pub readonly owned: Ownership,
  pub readonly threshold: Threshold,
  // The pairs of parties whose names are alike, whether or not they've been told apart.
  alike: List<(Id, Id)>,
}
  claim @owned.is_worked_out_from(@form.structure)
  claim @threshold.is_set_by(@form.line, @form.rule)
  claim every first: Id {
    every second: Id {
      @alike.has((first, second)) == lookalikes.is_pair(@form.structure, first, second)
    }
  }

pub fn Declaration.new(form: Application) -> Declaration {
  claim identical(result.form, form)

  Declaration {
    form,
    owned: Ownership(form.structure),
    threshold: form.threshold(),
    alike: lookalikes.pairs(form.structure),
  }
}

// Whether this is a shareholder whom enough of the business reaches, by all routes together.
pub spec fn Declaration.owns_enough(self, id: Id) -> Bool {
  @form.structure.is_person(id)
    and @form.structure.has_holding(id)
    and @threshold.is_met_by_units(
      trace.count(@owned.trace.received, id),
      @owned.trace.whole.value(),
    )
}

// Testing a shareholder's share against the threshold tells whether they own enough.
pub proof fn shares_tell_who_owns_enough(declared: Declaration) {
  claim every person in declared.owned.people {
    declared.owns_enough(person.id)
      == (declared.form.structure.has_holding(person.id)
        and declared.threshold.is_met_by_units(person.share.top(), person.share.bottom()))
  } by {
    traced = declared.owned.trace
    prove declared.form.structure.is_person(person.id)
    threshold.units_make_no_difference(
      declared.threshold,
      person.share,
      trace.count(traced.received, person.id),
      traced.whole.value(),
    )
  }
}

pub spec fn Declaration.controls_enough(self, id: Id) -> Bool {
  opaque
  sum = @owned.controlled_sum(id)
  @form.structure.is_person(id)
    and ((sum.top > 0 and @threshold.is_met_by_units(sum.top, sum.bottom))
      or 2 * sum.top > sum.bottom)
}

pub spec fn Declaration.applies_to(self, id: Id, ground: Ground) -> Bool {
  match ground {
    :ownership => @owns_enough(id)
    :control => @controls_enough(id)
    :other_control => @form.structure.is_named_as(id, :other_control)
    :senior_manager => @form.structure.is_named_as(id, :senior_manager) and @has_nobody_else()
  }
}

// Nobody has any of the first three grounds.
pub spec fn Declaration.has_nobody_else(self) -> Bool {
  opaque
  every id: Id {
    not @owns_enough(id)
      and not @controls_enough(id)
      and not @form.structure.is_named_as(id, :other_control)
  }
}

pub spec fn Declaration.has_ground(self, id: Id) -> Bool {
  any ground: Ground { @applies_to(id, ground) }
}

// No threshold lets off someone who controls the business through shares.
pub proof fn control_is_always_a_ground(declared: Declaration) {
  spec listed = declared.form.structure
  claim every id: Id {
    if listed.is_person(id) and control.is_in_group(listed.holdings, id, business) {
      declared.applies_to(id, :control) and declared.has_ground(id)
    }
  }

  people_are_the_persons(declared)
  prove every person in declared.owned.people {
    if control.is_in_group(listed.holdings, person.id, business) {
      declared.controls_enough(person.id)
    }
  } by {
    stake_stands_for_sum(declared, person, declared.threshold)
  }
}

// A mark changes nobody's share, controlled stake or grounds.
pub proof fn marks_change_nothing_for_people(first: Declaration, second: Declaration) {
  spec (one, other) = (first.form.structure, second.form.structure)

  require one.parties == other.parties and one.holdings == other.holdings
  require one.roles == other.roles and identical(first.threshold, second.threshold)
  require first.owned.circles.is_empty() and second.owned.circles.is_empty()

  claim every id: Id { trace.agree_on(first.owned.trace, second.owned.trace, id) }
  claim every id: Id {
    first.owned.controlled_sum(id) == second.owned.controlled_sum(id)
  }

  claim every id: Id {
    every ground: Ground {
      first.applies_to(id, ground) == second.applies_to(id, ground)
    }
  }

  prove every id: Id { trace.agree_on(first.owned.trace, second.owned.trace, id) } by {
    ownership.holdings_decide_shares(first.owned, second.owned, id)
  }

  prove every id: Id { first.owns_enough(id) == second.owns_enough(id) } by {
    same_part_same_side(first.threshold, first.owned.trace, second.owned.trace, id)
  }

  prove every id: Id { first.controls_enough(id) == second.controls_enough(id) }
  prove first.has_nobody_else() == second.has_nobody_else()
}

pub fn Declaration.applies(self, person: Person, ground: Ground) -> Bool {
  claim if @owned.people.has(person) { result == @applies_to(person.id, ground) }

  match ground {
    :ownership => @is_owner(person)
    :control => @is_controller(person)
    :other_control => @form.structure.is_named_as(person.id, :other_control)
    :senior_manager => @form.structure.is_named_as(person.id, :senior_manager) and @needs_manager()
  }
}

fn Declaration.is_owner(self, person: Person) -> Bool {
  claim if @owned.people.has(person) { result == @owns_enough(person.id) }

  proof shares_tell_who_owns_enough(self)
  @threshold.is_met_by(person.share) and @form.structure.has_holding(person.id)
}

fn Declaration.is_controller(self, person: Person) -> Bool {
  claim if @owned.people.has(person) { result == @controls_enough(person.id) } by {
    people_are_the_persons(self)
    stake_stands_for_sum(self, person, @threshold)
  }

  @is_enough_control(person.controlled_stake)
}

fn Declaration.is_enough_control(self, controlled: Fraction) -> Bool {
  (controlled.is_positive() and @threshold.is_met_by(controlled)) or control.is_majority(controlled)
}

pub fn Declaration.needs_manager(self) -> Bool {
  claim result == @has_nobody_else()

  proof people_are_the_persons(self)
  @form.structure.roles.all(role => role.kind != :other_control)
    and not @owned.people.any(person => @is_owner(person) or @is_controller(person))
}

pub fn Declaration.grounds(self, person: Person) -> List<Ground> {
  claim if @owned.people.has(person) {
    result == Ground.all.filter(ground => @applies_to(person.id, ground))
  }

  Ground.all.filter(ground => @applies(person, ground))
}

pub fn Declaration.needs_details(self, person: Person) -> Bool {
  claim if @owned.people.has(person) { result == @has_ground(person.id) }

  Ground.all.any(ground => @applies(person, ground))
}

// The chart and the table mark these people.
pub fn Declaration.is_in_control(self, person: Person) -> Bool {
  @applies(person, :control) or @applies(person, :other_control)
}

// The people whose details are asked for and declared.
pub fn Declaration.identified(self) -> List<Person> {
  claim every id: Id {
    result.count(person => person.id == id) == if @has_ground(id) { 1 } else { 0 }
  }

  proof people_are_the_persons(self)
  prove every id: Id { @form.structure.is_person(id) or not @has_ground(id) }
  @owned.people.filter(person => @needs_details(person))
}

// Whether this is a person with neither a holding nor a ground. Only being named as the manager
// keeps such a person in the form, and the declaration doesn't mention them.
pub spec fn Declaration.is_unneeded_manager(self, id: Id) -> Bool {
  @form.structure.is_person(id) and not @form.structure.has_holding(id) and not @has_ground(id)
}

pub fn Declaration.mentions(self, person: Person) -> Bool {
  claim if @owned.people.has(person) { result != @is_unneeded_manager(person.id) }

  @form.structure.has_holding(person.id) or @needs_details(person)
}

fn Declaration.mentions_party(self, id: Id) -> Bool {
  claim result != @is_unneeded_manager(id)

  not @owned.people.any(person => person.id == id and not @mentions(person))
}

// The people who own enough for that to be a ground.
pub fn Declaration.beneficial_owners(self) -> List<Person> {
  claim every id: Id {
    result.count(person => person.id == id) == if @owns_enough(id) { 1 } else { 0 }
  }

  proof people_are_the_persons(self)
  @owned.people.filter(person => @applies(person, :ownership))
}

// Only these people are in the chart and the table.
pub fn Declaration.shareholders(self) -> List<Person> {
  @owned.people.filter(person => @form.structure.has_holding(person.id))
}

pub fn Declaration.other_people(self) -> List<Person> {
  claim is_permutation(@beneficial_owners() + result, @shareholders())

  @shareholders().filter(person => not @applies(person, :ownership))
}

// Whether this is a person whose share or controlled stake is more than 25%.
pub spec fn Declaration.is_over_a_quarter(self, id: Id) -> Bool {
  opaque
  sum = @owned.controlled_sum(id)
  @form.structure.is_person(id)
    and (4 * trace.count(@owned.trace.received, id) > @owned.trace.whole.value()
      or 4 * sum.top > sum.bottom)
}

// The people who are over 25%, but whose details aren't declared.
pub fn Declaration.left_out(self) -> List<Person> {
  claim result
    == @owned.people.filter(person => @is_over_a_quarter(person.id) and not @has_ground(person.id))

  @owned.people.filter(person => @exceeds_a_quarter(person) and not @needs_details(person))
}

fn Declaration.exceeds_a_quarter(self, person: Person) -> Bool {
  claim if @owned.people.has(person) { result == @is_over_a_quarter(person.id) } by {
    figures_tell_who_is_over_a_quarter(self, person, threshold.usual())
  }

  usual = threshold.usual()
  usual.is_met_by(person.share) or usual.is_met_by(person.controlled_stake)
}

// Whoever is covered by a warning about owning isn't mentioned again for control.
pub fn Declaration.warnings(self) -> List<Warning> {
  unexplained = @owned.unexplained()
  if not unexplained.is_positive() { return [] }
  if @threshold.is_met_by(unexplained) { return [:anyone_could_own] }

  owners = @within_reach()
  var found = List<Warning>()
  if not owners.is_empty() { found.push(:could_own(owners)) }

  supposed = Takeover(@form.structure.holdings, @owned.companies)
  if @is_enough_control(supposed.stake_of_someone_new()) { return found + [:anyone_could_control] }
  controllers = @shareholders()
    .filter(person => not @needs_details(person) and not owners.any(it => it.id == person.id))
    .filter(person => @is_enough_control(supposed.stake_of(person.id)))
  if not controllers.is_empty() { found.push(:could_control(controllers)) }
  found
}

// Those who would own enough if all that's unexplained turned out to be theirs.
fn Declaration.within_reach(self) -> List<Person> {
  unexplained = @owned.unexplained()
  @other_people().filter(person => @threshold.is_met_by(person.share.plus(unexplained)))
}

// The questions that haven't been answered, each about two names that may be one party's.
pub fn Declaration.doubts(self) -> List<(Id, Id)> {
  claim result.is_empty() == @has_no_doubt()
  claim every first: Id {
    every second: Id {
      result.has((first, second))
        == (lookalikes.is_pair(@form.structure, first, second)
          and not @form.told_apart.has((first, second)))
    }
  }

  @alike.filter(pair => not @form.told_apart.has(pair))
}

spec fn Declaration.has_no_doubt(self) -> Bool {
  opaque
  every first: Id {
    every second: Id {
      if lookalikes.is_pair(@form.structure, first, second) {
        @form.told_apart.has((first, second))
      }
    }
  }
}

// The pairs that were declared to be different. An answer only counts while both parties are in the
// declaration and their names are alike.
pub fn Declaration.told_apart(self) -> List<(Id, Id)> {
  claim every first: Id {
    every second: Id {
      result.has((first, second))
        == (lookalikes.is_pair(@form.structure, first, second)
          and @form.told_apart.has((first, second))
          and not @is_unneeded_manager(first)
          and not @is_unneeded_manager(second))
    }
  }

  @alike.filter(
    pair => @form.told_apart.has(pair) and @mentions_party(pair.0) and @mentions_party(pair.1)
  )
}

// The faults in who holds what. While there are any, the shares can't be relied on.
pub fn Declaration.faults(self) -> List<Blocker> {
  claim result.is_empty() == is_faultless(@form.structure)

  unreadable = @form.structure.holdings.filter(holding => stake.try_parse(holding.stake) is none)
  @owned.circles.map(circle => Blocker.circle(circle))
    + unreadable.map(holding => Blocker.unreadable_stake(holding))
    + @owned.overlisted().map(company => Blocker.overlisted(company))
}

spec fn is_faultless(listed: Structure) -> Bool {
  opaque
  walk.has_no_circle(listed)
    and (every holding in listed.holdings { stake.try_parse(holding.stake) is not none })
    and every id: Id { not ownership.is_over_full(listed, id) }
}

pub fn Declaration.blockers(self, today: Date) -> List<Blocker> {
  claim result.is_empty() == @is_complete(today)

  var found = @faults()
  if @form.structure.party(business).name.is_empty() { found.push(:no_business_name) }
  if @form.structure.holdings.is_empty() {
    found.push(:no_shareholders)
  } else if @lacks_manager() {
    found.push(:no_manager)
  }

  found
    + @owned.lacking_exchange().map(company => Blocker.no_exchange(company))
    + @doubts().map(((first, second)) => Blocker.doubt(first, second))
    + @undescribed().map(role => Blocker.undescribed(role))
    + @lacking_details(today).map(person => Blocker.missing_details(person))
}

fn Declaration.lacks_manager(self) -> Bool {
  claim result != @identifies_someone()

  proof someone_or_a_manager(self)
  @needs_manager() and @form.structure.manager() is none
}

pub spec fn Declaration.identifies_someone(self) -> Bool {
  opaque
  any id: Id { @has_ground(id) }
}

// A manager who isn't needed isn't asked for a job title.
pub fn Declaration.undescribed(self) -> List<Role> {
  claim result.is_empty() == @has_all_descriptions()

  @form.structure.roles.filter(
    role => not is_filled_in(role.description) and (role.kind == :other_control or @needs_manager())
  )
}

spec fn Declaration.has_all_descriptions(self) -> Bool {
  opaque
  every role in @form.structure.roles {
    if role.kind == :other_control or @has_nobody_else() { is_filled_in(role.description) }
  }
}

fn Declaration.lacking_details(self, today: Date) -> List<Person> {
  claim result.is_empty() == @has_all_details(today)

  people = @identified()
  prove every person in people { @has_ground(person.id) }
  prove every id: Id {
    if @has_ground(id) {
      any person in people { person.id == id }
    }
  }

  people.filter(person => not @form.has_details_of(person.id, today))
}

// All that a declaration needs before it's signed, and nothing more.
spec fn Declaration.is_complete(self, day: Date) -> Bool {
  is_faultless(@form.structure)
    and @form.structure.parties.get(business)?.name != ""
    and @form.structure.holdings.size > 0
    and @owned.has_all_exchanges()
    and @has_no_doubt()
    and @identifies_someone()
    and @has_all_descriptions()
    and @has_all_details(day)
}

spec fn Declaration.has_all_details(self, day: Date) -> Bool {
  opaque
  every id: Id {
    if @has_ground(id) { @form.has_every_field_of(id, day) }
  }
}

pub fn Declaration.can_be_signed(self, today: Date) -> Bool {
  claim result == (@is_complete(today) and is_filled_in(@form.signer))

  @blockers(today).is_empty() and is_filled_in(@form.signer)
}

// An older signature was for the details of just those who own enough, so it covers nobody else's.
fn Declaration.signature_covers_everyone(self) -> Bool {
  claim result == (@form.is_signed_for_all_grounds or @declares_only_owners())

  proof people_are_the_persons(self)
  prove every id: Id { @form.structure.is_person(id) or not @has_ground(id) }
  @form.is_signed_for_all_grounds
    or @owned.people.all(person => @needs_details(person) == @is_owner(person))
}

spec fn Declaration.declares_only_owners(self) -> Bool {
  opaque
  every id: Id { @has_ground(id) == @owns_enough(id) }
}

// Nor does an older signature cover the holdings in a marked company, which it was made without.
fn Declaration.signature_covers_every_holding(self) -> Bool {
  claim result == (@form.is_signed_for_all_holdings or @lists_nobody_behind_a_mark())

  @form.is_signed_for_all_holdings
    or @form.structure.holdings.all(holding => not @form.structure.is_traded(holding.company))
}

spec fn Declaration.lists_nobody_behind_a_mark(self) -> Bool {
  opaque
  every holding in @form.structure.holdings { not @form.structure.is_traded(holding.company) }
}

// A saved signature isn't taken on trust, since anyone can write to the browser's storage.
pub fn Declaration.finished_on(self) -> Date? {
  claim every day: Date {
    (result == day)
      == (@form.signed_on == day
        and @is_complete(day)
        and is_filled_in(@form.signer)
        and (@form.is_signed_for_all_grounds or @declares_only_owners())
        and (@form.is_signed_for_all_holdings or @lists_nobody_behind_a_mark()))
  }

  claim if result is not none { @owned.is_all_but(@owned.unexplained()) }
  claim if result is not none { @owned.follows_every_holding() } by {
    ownership.no_holding_is_missed(@owned)
  }

  // The provider never gets a declaration with nobody's details.
  claim if result is some(day) {
    any id: Id { @has_ground(id) and @form.has_every_field_of(id, day) }
  }

  // Whoever controls the business through shares gives their details, at every threshold.
  claim every id: Id {
    if result is some(day)
        and @form.structure.is_person(id)
        and control.is_in_group(@form.structure.holdings, id, business) {
      @form.has_every_field_of(id, day)
    }
  } by {
    control_is_always_a_ground(self)
  }

  // Nobody who owns or controls more than 25% is passed over in silence.
  claim every id: Id {
    if result is some(day) and @is_over_a_quarter(id) {
      (@has_ground(id) and @form.has_every_field_of(id, day))
        or @left_out().any(person => person.id == id)
    }
  }

  // Nobody signs for two parties that may be one, without having said that they aren't.
  claim every first: Id {
    every second: Id {
      if result is not none and lookalikes.is_pair(@form.structure, first, second) {
        @form.told_apart.has((first, second))
      }
    }
  }

  signed_on = try @form.signed_on
  is_covered = @signature_covers_everyone() and @signature_covers_every_holding()
  if @can_be_signed(signed_on) and is_covered { signed_on } else { none }
}
