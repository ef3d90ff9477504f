import ./application { Application }
import ./declaration { Ground, grounds_of }
import ./listing {
  Strand, companies_picked, id_of, large_stakes, listing, marked, person, restaked, tangle,
}
import ./ownership { Ownership }
import ./percent
import ./structure { Structure }
import ./threshold { Rule }

test "someone whom the unexplained share would bring just to the line depends on the rule" {
  rule = each(Rule.more_than, Rule.at_least)
  listed = listing(["Ann, 70, Shop Ltd", "Bo, 20, Shop Ltd", "Cy, 5, Shop Ltd"])
  names = within_reach(Declaration(Application { structure: listed, rule })).map(it => it.name)
  expect names.join(", ") == if rule == :at_least { "Bo" } else { "" }
}

// One holding among three companies and three people. A stake is a number of twentieths.
data Claimed { company: u8, owner: u8, twentieths: u8 }

// Shop Ltd is held by 1 Ltd, and that by 2 Ltd. The companies are filled nearly to the top, since
// a large gap draws a warning for its size alone.
fn nearly_full(chain: (u8, u8), claimed: [Claimed], gaps: (u8, u8, u8)) -> Structure {
  companies = ["Shop Ltd", "1 Ltd", "2 Ltd"]
  (first, second) = (Int(chain.0 % 14) + 1, Int(chain.1 % 14) + 1)
  var listed = listing(["1 Ltd, {first}/20, Shop Ltd", "2 Ltd, {second}/20, 1 Ltd"])
  var room = [20 - first - gaps.0 % 3, 20 - second - gaps.1 % 6, 20 - Int(gaps.2 % 14)]
  for each in claimed {
    at = each.company % 3
    part = min(Int(each.twentieths % 10) + 1, room[at])
    if part == 0 { continue }
    _ = listed.add(
      id_of(listed, companies[at]),
      person(["Ann", "Bo", "Cy"][each.owner % 3]),
      "{part}/20",
    ) catch _ {
      continue
    }

    room[at] -= part
  }

  for at, name in companies {
    if room[at] > 0 {
      listed.add(id_of(listed, name), person("Rest{at}"), "{room[at]}/20")
    }
  }

  listed
}

// The slow, plain way: list them in the form for all that isn't listed, and see what it then says.
fn grounds_if_theirs(name: Str, form: Application) -> List<Ground> {
  var next = copy form
  for company in Ownership(form.structure).companies {
    if company.is_traded() or not company.unlisted().is_positive() { continue }
    next.structure.add(company.id, person("Extra"), percent.exact(company.unlisted()))
    extra = id_of(next.structure, "Extra")
    if next.structure.find(name) is some(id) {
      next.structure.combine(extra, id)
    } else {
      next.structure.correct(extra, person(name))
    }
  }

  if next.structure.find(name) is none { [] } else { grounds_of(name, next) }
}

// The ground that the warnings say that this person could gain.
fn warned_of(name: Str, warnings: [Warning]) -> Ground? {
  for warning in warnings {
    match warning {
      :anyone_could_own => return :ownership
      :could_own(people) => if people.any(it => it.name == name) { return :ownership }
      :anyone_could_control => return :control
      :could_control(people) => if people.any(it => it.name == name) { return :control }
    }
  }

  none
}

test "the warnings cover just those whom the unlisted shares would give a ground" (
  chain: (u8, u8),
  claimed: List<Claimed>,
  gaps: (u8, u8, u8),
  marks: u8?,
  rule: Rule,
) {
  unmarked = nearly_full(chain, claimed, gaps)
  form = Application {
    structure: marked(unmarked, companies_picked(unmarked, marks else 0)),
    line: each("25", "40", "100"),
    rule,
  }

  declared = Declaration(form)
  passed_over = declared.shareholders().filter(it => not declared.needs_details(it))
  for name in passed_over.map(it => it.name) + ["Someone New"] {
    expect (name, warned_of(name, about(declared))) == (name, grounds_if_theirs(name, form).first())
  }
}

test "a company that lists nobody could be wholly someone new's, and the form's threshold decides" {
  // Far Ltd holds most of Top Ltd, so whoever holds Far Ltd owns 18% and controls a stake of 30%.
  listed = listing([
    "Cy, 70, Shop Ltd",
    "Top Ltd, 30, Shop Ltd",
    "Far Ltd, 60, Top Ltd",
    "Cy, 40, Top Ltd",
  ])
  form = Application { structure: listed, line: "30" }
  expect about(Declaration(form)) == []
  expect about(Declaration(Application { ..form, rule: :at_least }))
    == [Warning.anyone_could_control]
}

test "a marked company's unlisted shares give nobody control, even when others are unlisted" {
  listed =
    listing(["Cy, 69, Shop Ltd", "Top Ltd, 30, Shop Ltd", "Ann, 45, Top Ltd", "Bo, 45, Top Ltd"])
  expect about(Declaration(Application { structure: listed })) is [:could_control(_)]
  expect about(Declaration(Application { structure: marked(listed, ["Top Ltd"]) })) == []
}

// The slow, plain way: give them a holding for each gap, and use the proved rule.
fn by_listing_the_gaps(listed: Structure, person: Id) -> Fraction {
  var holdings = copy listed.holdings
  for company in Ownership(listed).companies {
    if company.is_traded() { continue }
    gap = company.unlisted()
    typed = "{gap.numerator}/{gap.denominator}"
    if gap.is_positive() {
      holdings.push(Holding { id: -1, company: company.id, owner: person, stake: typed })
    }
  }

  control.controlled_stake(holdings, person)
}

test "a takeover's stakes match the proved rule, even with circles and faulty stakes" (
  strands: List<Strand>,
  has_circles: Bool,
  marks: u8?,
) {
  unmarked = restaked(tangle(strands, has_circles), large_stakes + ["x"])
  listed = marked(unmarked, companies_picked(unmarked, marks else 0))
  owned = Ownership(listed)
  supposed = Takeover(listed.holdings, owned.companies)
  expect supposed.stake_of_someone_new() == by_listing_the_gaps(listed, -1)
  for person in owned.people {
    expect supposed.stake_of(person.id) == by_listing_the_gaps(listed, person.id)
  }
}
