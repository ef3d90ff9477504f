import ./application { Line }
import ./details { Details }
import ./listing { Strand, companies_picked, id_of, listing, marked, tangle }
import ./percent { as_ratio }
import ./threshold { Rule }
import ./wording

const today = Date { year: 2027, month: 1, day: 8 }

// Returns a signed form in which only Ann has given her details.
fn signed(lines: [Str]) -> Application {
  var form = Application { structure: listing(lines), signer: "Ann" }
  form.details[id_of(form.structure, "Ann")] = Details {
    born: "1980-03-09",
    nationality: "Irish",
    address: "1 Quay",
    is_politically_exposed: false,
  }

  signature.signed(form, today)
}

fn only_blocker(form: Application) -> Blocker {
  expect Declaration(form).finished_on() is none
  [blocker] = Declaration(form).blockers(today) else panic("there should be one blocker")
  blocker
}

expect Declaration(Application()).blockers(today)
  == [Blocker.no_business_name, Blocker.no_shareholders]

test "an unexplained share doesn't block finishing, but a missing signature does" {
  form = signed(["Ann, 30, Shop Ltd", "Bo, 25, Shop Ltd", "Far Ltd, 5, Shop Ltd"])
  expect Declaration(form).finished_on() == today
  expect Declaration(Application { ..form, signer: " " }).finished_on() is none
  expect Declaration(Application { ..form, signed_on: none }).finished_on() is none
}

test "moving the threshold decides whose details are needed" {
  form = signed(["Ann, 30, Shop Ltd", "Bo, 25, Shop Ltd"])
  moved = each(Application { ..form, rule: :at_least }, Application { ..form, line: "24.999" })
  expect only_blocker(moved) is :missing_details(Person { name: "Bo", .. })
}

test "the smallest circle blocks finishing" {
  form = signed(["Ann, 99, Shop Ltd", "A Ltd, 0.01, Shop Ltd", "A Ltd, 0.01, A Ltd"])
  expect only_blocker(form) is :circle(_)
}

test "stakes that can't be read or come to over 100% block finishing" {
  expect only_blocker(signed(["Ann, 90, Shop Ltd", "Bo, x, Shop Ltd"])) is :unreadable_stake(_)
  expect only_blocker(signed(["Ann, 90, Shop Ltd", "Bo, 10.001, Shop Ltd"])) is :overlisted(_)
}

test "stakes over 100% block finishing in any layer, and also once two entries are combined" {
  var form = signed([
    "Ann, 90, Shop Ltd", "A Ltd, 1, Shop Ltd", "B Ltd, 1, A Ltd", "Bo, 2/3, B Ltd",
    "Cy, 33.34, B Ltd",
  ])
  expect only_blocker(form) is :overlisted(Company { name: "B Ltd", .. })
  form.combine(id_of(form.structure, "Cy"), id_of(form.structure, "Bo"))
  expect only_blocker(form) is :overlisted(Company { name: "B Ltd", .. })
}

test "each detail is needed" {
  var form = signed(["Ann, 30, Shop Ltd"])
  ann = id_of(form.structure, "Ann")
  given = form.details_of(ann)
  form.details[ann] = each(
    Details { ..given, born: "" },
    Details { ..given, nationality: " " },
    Details { ..given, address: "" },
    Details { ..given, is_politically_exposed: none },
  )
  expect only_blocker(form) is :missing_details(Person { name: "Ann", .. })
}

test "someone whose name was pasted with a thin space still has their routes added up" {
  form = signed([
    "Ann, 30, Shop Ltd",
    "Bo Wu, 15, Shop Ltd",
    "Top Ltd, 50, Shop Ltd",
    "Bo\u{2009}Wu, 30, Top Ltd",
  ])
  expect only_blocker(form) is :missing_details(Person { name: "Bo Wu", .. })
}

test "a character that can't be seen doesn't hide a circle" {
  form = signed(["Ann, 50, Shop Ltd", "Top Ltd, 50, Shop Ltd", "\u{200e}Shop Ltd, 30, Top Ltd"])
  expect only_blocker(form) is :circle(_)
}

test "a signature that can't be seen doesn't finish a declaration" {
  form = Application { ..signed(["Ann, 30, Shop Ltd"]), signer: "\u{200b}" }
  expect Declaration(form).finished_on() is none
}

pub fn grounds_of(name: Str, form: Application) -> List<Ground> {
  declared = Declaration(form)
  declared.grounds(
    declared.owned.people.first_where(it => it.name == name) else panic("it's listed")
  )
}

test "a controlled stake is a ground if it meets the threshold, or is more than half" {
  (held, line, rule, is_ground) = each(
    ("40", "25", Rule.more_than, true),
    ("40", "40", Rule.at_least, true),
    ("40", "40", Rule.more_than, false),
    ("50", "100", Rule.more_than, false),
    ("50.0001", "100", Rule.more_than, true),
  )
  form = Application {
    ..signed(["Top Ltd, {held}, Shop Ltd", "Ann, 60, Top Ltd"]),
    line: Line.of(line) else panic("it reads"),
    rule,
  }

  expect grounds_of("Ann", form) == if is_ground { [Ground.control] } else { [] }
}

test "a controlled stake of nothing is no ground, even at a threshold of nothing" {
  form = signed(["Top Ltd, 40, Shop Ltd", "Ann, 50, Top Ltd"])
  expect grounds_of("Ann", Application { ..form, line: "0", rule: :at_least }) == [Ground.ownership]
}

test "someone with no holding never meets the threshold, but has a ground by their role" {
  var form = Application { ..signed(["Ann, 90, Shop Ltd"]), line: "0", rule: :at_least }
  form.appoint(:other_control, "Di", "Veto")
  expect grounds_of("Di", form) == [Ground.other_control]
  expect only_blocker(form) is :missing_details(Person { name: "Di", .. })
}

test "a role with a blank description blocks finishing" {
  var form = signed(["Ann, 90, Shop Ltd"])
  form.appoint(:other_control, "Ann", " \u{200b}")
  expect grounds_of("Ann", form) == [Ground.ownership, Ground.control, Ground.other_control]
  expect only_blocker(form) is :undescribed(_)
}

test "a manager is no way round a circle, and the circle gives nobody control" {
  var form = signed([
    "Top Ltd, 60, Shop Ltd",
    "Mid Ltd, 60, Top Ltd",
    "Ann, 40, Top Ltd",
    "Top Ltd, 60, Mid Ltd",
    "Ann, 40, Mid Ltd",
  ])
  form.line = each("25", "50")
  form.appoint(:senior_manager, "Ann", "Director")

  // Her provisional share is 38.4%.
  expect grounds_of("Ann", form)
    == if form.line == "25" { [Ground.ownership] } else { [Ground.senior_manager] }
  expect only_blocker(form) is :circle(_)
}

test "a job title is needed just while the manager is" {
  var form = signed(["Ann, 30, Shop Ltd"])
  form.appoint(:senior_manager, "Ann", "")
  expect Declaration(form).finished_on() == today
  expect only_blocker(Application { ..form, line: "30" }) is :undescribed(_)
}

test "someone who is only behind a mark has the grounds that anyone would" {
  listed = marked(listing(["Bank Ltd, 50, Shop Ltd", "Ann, 100, Bank Ltd"]), ["Bank Ltd"])
  expect grounds_of("Ann", Application { structure: listed }) == [Ground.ownership, Ground.control]
  expect Declaration(Application { structure: listed, line: "50" }).left_out().size == 1
}

test "a question about a name that's behind a mark blocks finishing, and its answer is declared" {
  var form = signed([
    "Ann, 60, Shop Ltd",
    "Bank Ltd, 30, Shop Ltd",
    "Far Ltd, 10, Shop Ltd",
    "F.A.R. Ltd, 99, Bank Ltd",
  ])
  form.structure = marked(form.structure, ["Bank Ltd"])
  :doubt(first, second) = only_blocker(form) else panic("two names are alike")
  form.told_apart.push((first, second))
  expect Declaration(form).can_be_signed(today) and Declaration(form).finished_on() == today
  expect Declaration(form).told_apart() == [(first, second)]
}

// All that's said of the people and the holdings, and all that holds up signing.
fn findings(listed: Structure, line: Line) -> List<Text> {
  declared = Declaration(Application { structure: listed, line })
  people = declared.owned.people.map(person => {
    grounds = declared.grounds(person).map(ground => ground.name).join(", ")
    "{person.name}: {as_ratio(person.share)}, {as_ratio(person.controlled_stake)}, {grounds}"
  })

  people
    + declared.left_out().map(person => "{person.name} is left out")
    + declared.owned.trace.flows.map(flow => "holding {flow.link.holding.id} is followed")
    + declared.blockers(today).map(blocker => wording.blocker_sentence(declared, blocker))
}

test "a mark changes nobody's figures or grounds, and hides no holding, circle or faulty stake" (
  strands: List<Strand>,
  has_circles: Bool,
  marks: u8,
  unreadable: u8?,
) {
  var listed = tangle(strands, has_circles)
  if unreadable is some(at) {
    listed.set_stake(listed.holdings[at % listed.holdings.size].id, "x")
  }

  line: Line = each("1", "25")
  expect findings(marked(listed, companies_picked(listed, marks)), line) == findings(listed, line)
}
