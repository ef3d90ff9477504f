// What one person would control if they held every unlisted share outside the marked companies.
// Those shares do the same for anyone, so they're followed once, and each shareholder's own stakes
// are then added to the outcome.
import ./control
import ./fraction { Fraction }
import ./ownership { Company }
import ./stake
import ./structure { Holding, Id, business }

// Each party's stakes that can be read, with the companies that they're in.
type Stakes = Map<Id, List<(Id, Fraction)>>

// How much of each company counts for the person.
type Tally = Map<Id, Fraction>

pub type Takeover { stakes: Stakes, tally: Tally }

pub fn Takeover.new(holdings: [Holding], companies: [Company]) -> Takeover {
  var stakes = Stakes(), tally = Tally()
  for holding in holdings {
    part = stake.try_parse(holding.stake) else continue
    stakes.get_or_insert(holding.owner, []).push((holding.company, part))
  }

  for company in companies {
    if company.has_gap() { gain(stakes, edit tally, company.id, company.unlisted()) }
  }

  Takeover { stakes, tally }
}

// The controlled stake of someone who has no holding today.
pub fn Takeover.stake_of_someone_new(self) -> Fraction { counted_in(@tally, business) }

pub fn Takeover.stake_of(self, person: Id) -> Fraction {
  var tally = copy @tally
  gain_stakes_of(@stakes, edit tally, person)
  counted_in(tally, business)
}

// A company's own stakes count from when it passes half, which it does only once, even in a circle.
fn gain(stakes: Stakes, edit tally: Tally, company: Id, part: Fraction) {
  before = counted_in(tally, company)
  after = before.plus(part)
  tally[company] = after
  if control.is_majority(after) and not control.is_majority(before) {
    gain_stakes_of(stakes, edit tally, company)
  }
}

fn gain_stakes_of(stakes: Stakes, edit tally: Tally, owner: Id) {
  for (company, part) in stakes.get(owner) else return { gain(stakes, edit tally, company, part) }
}

fn counted_in(tally: Tally, company: Id) -> Fraction { tally.get(company) else fraction.zero() }
