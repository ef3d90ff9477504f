// Who could gain a ground if the shares that aren't accounted for turned out to be theirs.
import ./control
import ./declaration { Declaration }
import ./fraction { Fraction }
import ./ownership { Company, Person }
import ./stake
import ./structure { Holding, Id, business }

pub type Warning =
  | anyone_could_own
  | could_own(List<Person>)
  | anyone_could_control
  | could_control(List<Person>)

// Whoever is covered by a warning about owning isn't mentioned again for control.
pub fn about(declared: Declaration) -> List<Warning> {
  unexplained = declared.owned.unexplained()
  if not unexplained.is_positive() { return [] }
  if declared.threshold.is_met_by(unexplained) { return [:anyone_could_own] }

  owners = within_reach(declared)
  var found = List<Warning>()
  if not owners.is_empty() { found.push(:could_own(owners)) }

  supposed = Takeover(declared.form.structure.holdings, declared.owned.companies)
  if declared.is_enough_control(supposed.stake_of_someone_new()) {
    return found + [:anyone_could_control]
  }

  controllers = declared.shareholders()
    .filter(
      person => not declared.needs_details(person) and not owners.any(it => it.id == person.id)
    )
    .filter(person => declared.is_enough_control(supposed.stake_of(person.id)))
  if not controllers.is_empty() { found.push(:could_control(controllers)) }
  found
}

// Those who would own enough if all that's unexplained turned out to be theirs.
fn within_reach(declared: Declaration) -> List<Person> {
  unexplained = declared.owned.unexplained()
  declared.shareholders_under_threshold()
    .filter(person => declared.threshold.is_met_by(person.share.plus(unexplained)))
}

// Each party's stakes that can be read, with the companies that they're in.
type Stakes = Map<Id, List<(Id, Fraction)>>

// How much of each company counts for the person.
type Tally = Map<Id, Fraction>

// What one person would control if they held every unlisted share outside the marked companies.
// Those shares do the same for anyone, so they're followed once, and each shareholder's own stakes
// are then added to the outcome.
type Takeover { stakes: Stakes, tally: Tally }

fn Takeover.new(holdings: [Holding], companies: [Company]) -> Takeover {
  var stakes = Stakes(), tally = Tally()
  for holding in holdings {
    part = stake.try_parse(holding.stake) else continue
    stakes.get_or_insert(holding.owner, []).push((holding.company, part))
  }

  for company in companies {
    if company.has_gap() { gain(stakes, edit tally, company.id, company.unlisted()) }
  }

  Takeover { stakes, tally }
}

// The controlled stake of someone who has no holding today.
fn Takeover.stake_of_someone_new(self) -> Fraction { counted_in(@tally, business) }

fn Takeover.stake_of(self, person: Id) -> Fraction {
  var tally = copy @tally
  gain_stakes_of(@stakes, edit tally, person)
  counted_in(tally, business)
}

// A company's own stakes count from when it passes half, which it does only once, even in a circle.
fn gain(stakes: Stakes, edit tally: Tally, company: Id, part: Fraction) {
  before = counted_in(tally, company)
  after = before.plus(part)
  tally[company] = after
  if control.is_majority(after) and not control.is_majority(before) {
    gain_stakes_of(stakes, edit tally, company)
  }
}

fn gain_stakes_of(stakes: Stakes, edit tally: Tally, owner: Id) {
  for (company, part) in stakes.get(owner) else return { gain(stakes, edit tally, company, part) }
}

fn counted_in(tally: Tally, company: Id) -> Fraction { tally.get(company) else fraction.zero() }
