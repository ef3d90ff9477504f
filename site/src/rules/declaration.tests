import ./application { Line }
import ./details { Details }
import ./listing { Strand, id_of, listing, marked, person, with_marks, tangle }
import ./percent { as_ratio }
import ./threshold { Rule }
import ./wording

const today = Date { year: 2027, month: 1, day: 8 }

// Returns a signed form in which only Ann has given her details.
fn signed(lines: [Str]) -> Application {
  var form = Application { structure: listing(lines), signer: "Ann", signed_on: today }
  form.details[id_of(form.structure, "Ann")] = Details {
    born: "1980-03-09",
    nationality: "Irish",
    address: "1 Quay",
    is_politically_exposed: false,
  }

  form
}

fn only_blocker(form: Application) -> Blocker {
  expect Declaration(form).finished_on() is none
  [blocker] = Declaration(form).blockers(today) else panic("there should be one blocker")
  blocker
}

expect Declaration(Application()).blockers(today)
  == [Blocker.no_business_name, Blocker.no_shareholders]

test "an unexplained share doesn't block finishing, but a missing signature does" {
  form = signed(["Ann, 30, Shop Ltd", "Bo, 25, Shop Ltd", "Far Ltd, 5, Shop Ltd"])
  expect Declaration(form).finished_on() == today
  expect Declaration(Application { ..form, signer: " " }).finished_on() is none
  expect Declaration(Application { ..form, signed_on: none }).finished_on() is none
}

test "moving the threshold decides whose details are needed" {
  form = signed(["Ann, 30, Shop Ltd", "Bo, 25, Shop Ltd"])
  moved = each(Application { ..form, rule: :at_least }, Application { ..form, line: "24.999" })
  expect only_blocker(moved) is :missing_details(Person { name: "Bo", .. })
}

test "the smallest circle blocks finishing" {
  form = signed(["Ann, 99, Shop Ltd", "A Ltd, 0.01, Shop Ltd", "A Ltd, 0.01, A Ltd"])
  expect only_blocker(form) is :circle(_)
}

test "stakes that can't be read or come to over 100% block finishing" {
  expect only_blocker(signed(["Ann, 90, Shop Ltd", "Bo, x, Shop Ltd"])) is :unreadable_stake(_)
  expect only_blocker(signed(["Ann, 90, Shop Ltd", "Bo, 10.001, Shop Ltd"])) is :overlisted(_)
}

test "stakes over 100% block finishing in any layer, and also once two entries are combined" {
  var form = signed([
    "Ann, 90, Shop Ltd", "A Ltd, 1, Shop Ltd", "B Ltd, 1, A Ltd", "Bo, 2/3, B Ltd",
    "Cy, 33.34, B Ltd",
  ])
  expect only_blocker(form) is :overlisted(Company { name: "B Ltd", .. })
  form.combine(id_of(form.structure, "Cy"), id_of(form.structure, "Bo"))
  expect only_blocker(form) is :overlisted(Company { name: "B Ltd", .. })
}

test "someone whom the unexplained share would bring just to the line depends on the rule" {
  rule = each(Rule.more_than, Rule.at_least)
  form = signed(["Ann, 70, Shop Ltd", "Bo, 20, Shop Ltd", "Cy, 5, Shop Ltd"])
  names = Declaration(Application { ..form, rule }).within_reach().map(person => person.name)
  expect names.join(", ") == if rule == :at_least { "Bo" } else { "" }
}

test "each detail is needed" {
  var form = signed(["Ann, 30, Shop Ltd"])
  ann = id_of(form.structure, "Ann")
  given = form.details_of(ann)
  form.details[ann] = each(
    Details { ..given, born: "" },
    Details { ..given, nationality: " " },
    Details { ..given, address: "" },
    Details { ..given, is_politically_exposed: none },
  )
  expect only_blocker(form) is :missing_details(Person { name: "Ann", .. })
}

test "someone whose name was pasted with a thin space still has their routes added up" {
  form = signed([
    "Ann, 30, Shop Ltd",
    "Bo Wu, 15, Shop Ltd",
    "Top Ltd, 50, Shop Ltd",
    "Bo\u{2009}Wu, 30, Top Ltd",
  ])
  expect only_blocker(form) is :missing_details(Person { name: "Bo Wu", .. })
}

test "a character that can't be seen doesn't hide a circle" {
  form = signed(["Ann, 50, Shop Ltd", "Top Ltd, 50, Shop Ltd", "\u{200e}Shop Ltd, 30, Top Ltd"])
  expect only_blocker(form) is :circle(_)
}

test "a signature that can't be seen doesn't finish a declaration" {
  form = Application { ..signed(["Ann, 30, Shop Ltd"]), signer: "\u{200b}" }
  expect Declaration(form).finished_on() is none
}

fn grounds_of(name: Str, form: Application) -> List<Ground> {
  declared = Declaration(form)
  declared.grounds(
    declared.owned.people.first_where(it => it.name == name) else panic("it's listed")
  )
}

test "a controlled stake is a ground if it meets the threshold, or is more than half" {
  (held, line, rule, is_ground) = each(
    ("40", "25", Rule.more_than, true),
    ("40", "40", Rule.at_least, true),
    ("40", "40", Rule.more_than, false),
    ("50", "100", Rule.more_than, false),
    ("50.0001", "100", Rule.more_than, true),
  )
  form = Application {
    ..signed(["Top Ltd, {held}, Shop Ltd", "Ann, 60, Top Ltd"]),
    line: Line.of(line) else panic("it reads"),
    rule,
  }

  expect grounds_of("Ann", form) == if is_ground { [Ground.control] } else { [] }
}

test "a controlled stake of nothing is no ground, even at a threshold of nothing" {
  form = signed(["Top Ltd, 40, Shop Ltd", "Ann, 50, Top Ltd"])
  expect grounds_of("Ann", Application { ..form, line: "0", rule: :at_least }) == [Ground.ownership]
}

test "someone with no holding never meets the threshold, but has a ground by their role" {
  var form = Application { ..signed(["Ann, 90, Shop Ltd"]), line: "0", rule: :at_least }
  form.appoint(:other_control, "Di", "Veto")
  expect grounds_of("Di", form) == [Ground.other_control]
  expect only_blocker(form) is :missing_details(Person { name: "Di", .. })
}

test "a role with a blank description blocks finishing" {
  var form = signed(["Ann, 90, Shop Ltd"])
  form.appoint(:other_control, "Ann", " \u{200b}")
  expect grounds_of("Ann", form) == [Ground.ownership, Ground.control, Ground.other_control]
  expect only_blocker(form) is :undescribed(_)
}

test "a manager is no way round a circle, and the circle gives nobody control" {
  var form = signed([
    "Top Ltd, 60, Shop Ltd",
    "Mid Ltd, 60, Top Ltd",
    "Ann, 40, Top Ltd",
    "Top Ltd, 60, Mid Ltd",
    "Ann, 40, Mid Ltd",
  ])
  form.line = each("25", "50")
  form.is_signed_for_all_grounds = true
  form.appoint(:senior_manager, "Ann", "Director")

  // Her provisional share is 38.4%.
  expect grounds_of("Ann", form)
    == if form.line == "25" { [Ground.ownership] } else { [Ground.senior_manager] }
  expect only_blocker(form) is :circle(_)
}

test "a job title is needed just while the manager is" {
  var form = Application { ..signed(["Ann, 30, Shop Ltd"]), is_signed_for_all_grounds: true }
  form.appoint(:senior_manager, "Ann", "")
  expect Declaration(form).finished_on() == today
  expect only_blocker(Application { ..form, line: "30" }) is :undescribed(_)
}

test "someone who is only behind a mark has the grounds that anyone would" {
  listed = marked(listing(["Bank Ltd, 50, Shop Ltd", "Ann, 100, Bank Ltd"]), ["Bank Ltd"])
  expect grounds_of("Ann", Application { structure: listed }) == [Ground.ownership, Ground.control]
  expect Declaration(Application { structure: listed, line: "50" }).left_out().size == 1
}

test "a question about a name that's behind a mark blocks finishing, and its answer is declared" {
  var form = signed([
    "Ann, 60, Shop Ltd",
    "Bank Ltd, 30, Shop Ltd",
    "Far Ltd, 10, Shop Ltd",
    "F.A.R. Ltd, 99, Bank Ltd",
  ])
  form.structure = marked(form.structure, ["Bank Ltd"])
  :doubt(first, second) = only_blocker(form) else panic("two names are alike")
  form.told_apart.push((first, second))
  expect Declaration(form).can_be_signed(today)
  expect Declaration(form).told_apart() == [(first, second)]
}

// All that's said of the people and the holdings, and all that holds up signing.
fn findings(listed: Structure, line: Line) -> List<Text> {
  declared = Declaration(Application { structure: listed, line })
  people = declared.owned.people.map(person => {
    grounds = declared.grounds(person).map(ground => ground.name).join(", ")
    "{person.name}: {as_ratio(person.share)}, {as_ratio(person.controlled_stake)}, {grounds}"
  })

  people
    + declared.left_out().map(person => "{person.name} is left out")
    + declared.owned.trace.flows.map(flow => "holding {flow.link.holding.id} is followed")
    + declared.blockers(today).map(blocker => wording.blocker_sentence(declared, blocker))
}

test "a mark changes nobody's figures or grounds, and hides no holding, circle or faulty stake" (
  strands: List<Strand>,
  has_circles: Bool,
  marks: u8,
  unreadable: u8?,
) {
  var listed = tangle(strands, has_circles)
  if unreadable is some(at) {
    listed.set_stake(listed.holdings[at % listed.holdings.size].id, "x")
  }

  line: Line = each("1", "25")
  expect findings(with_marks(listed, marks), line) == findings(listed, line)
}

// One holding among three companies and three people. A stake is a number of twentieths.
data Claimed { company: u8, owner: u8, twentieths: u8 }

// Shop Ltd is held by 1 Ltd, and that by 2 Ltd. The companies are filled nearly to the top, since
// a large gap draws a warning for its size alone.
fn nearly_full(chain: (u8, u8), claimed: [Claimed], gaps: (u8, u8, u8)) -> Structure {
  companies = ["Shop Ltd", "1 Ltd", "2 Ltd"]
  (first, second) = (Int(chain.0 % 14) + 1, Int(chain.1 % 14) + 1)
  var listed = listing(["1 Ltd, {first}/20, Shop Ltd", "2 Ltd, {second}/20, 1 Ltd"])
  var room = [20 - first - gaps.0 % 3, 20 - second - gaps.1 % 6, 20 - Int(gaps.2 % 14)]
  for each in claimed {
    at = each.company % 3
    part = min(Int(each.twentieths % 10) + 1, room[at])
    if part == 0 { continue }
    _ = listed.add(
      id_of(listed, companies[at]),
      person(["Ann", "Bo", "Cy"][each.owner % 3]),
      "{part}/20",
    ) catch _ {
      continue
    }

    room[at] -= part
  }

  for at, name in companies {
    if room[at] > 0 {
      listed.add(id_of(listed, name), person("Rest{at}"), "{room[at]}/20")
    }
  }

  listed
}

// The slow, plain way: list them in the form for all that isn't listed, and see what it then says.
fn grounds_if_theirs(name: Str, form: Application) -> List<Ground> {
  var next = copy form
  for company in Ownership(form.structure).companies {
    if company.is_traded() or not company.unlisted().is_positive() { continue }
    next.structure.add(company.id, person("Extra"), percent.exact(company.unlisted()))
    extra = id_of(next.structure, "Extra")
    if next.structure.find(name) is some(id) {
      next.structure.combine(extra, id)
    } else {
      next.structure.correct(extra, person(name))
    }
  }

  if next.structure.find(name) is none { [] } else { grounds_of(name, next) }
}

// The ground that the warnings say that this person could gain.
fn warned_of(name: Str, warnings: [Warning]) -> Ground? {
  for warning in warnings {
    match warning {
      :anyone_could_own => return :ownership
      :could_own(people) => if people.any(it => it.name == name) { return :ownership }
      :anyone_could_control => return :control
      :could_control(people) => if people.any(it => it.name == name) { return :control }
    }
  }

  none
}

test "the warnings cover just those whom the unlisted shares would give a ground" (
  chain: (u8, u8),
  claimed: List<Claimed>,
  gaps: (u8, u8, u8),
  marks: u8?,
  rule: Rule,
) {
  form = Application {
    structure: with_marks(nearly_full(chain, claimed, gaps), marks else 0),
    line: each("25", "40", "100"),
    rule,
  }

  declared = Declaration(form)
  passed_over = declared.shareholders().filter(it => not declared.needs_details(it))
  for name in passed_over.map(it => it.name) + ["Someone New"] {
    expect (name, warned_of(name, declared.warnings()))
      == (name, grounds_if_theirs(name, form).first())
  }
}

test "a company that lists nobody could be wholly someone new's, and the form's threshold decides" {
  // Far Ltd holds most of Top Ltd, so whoever holds Far Ltd owns 18% and controls a stake of 30%.
  listed = listing([
    "Cy, 70, Shop Ltd",
    "Top Ltd, 30, Shop Ltd",
    "Far Ltd, 60, Top Ltd",
    "Cy, 40, Top Ltd",
  ])
  form = Application { structure: listed, line: "30" }
  expect Declaration(form).warnings() == []
  expect Declaration(Application { ..form, rule: :at_least }).warnings()
    == [Warning.anyone_could_control]
}

test "a marked company's unlisted shares give nobody control, even when others are unlisted" {
  listed =
    listing(["Cy, 69, Shop Ltd", "Top Ltd, 30, Shop Ltd", "Ann, 45, Top Ltd", "Bo, 45, Top Ltd"])
  expect Declaration(Application { structure: listed }).warnings() is [:could_control(_)]
  expect Declaration(Application { structure: marked(listed, ["Top Ltd"]) }).warnings() == []
}
