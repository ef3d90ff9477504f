import ./application { Application, Line }
import ./fraction { Fraction }
import ./listing { companies_picked, id_of, listing, marked }
import ./ownership { Ownership }
import ./signature
import ./stake
import ./structure { Party, RoleKind }

// Ann has 10% + 25% × 80% = 30%, and Bo has 30% × 80% = 24%. Both have given their details.
fn signed() -> Application {
  var form = Application {
    structure: listing([
      "Ann, 10, Shop Ltd",
      "Top Ltd, 80, Shop Ltd",
      "Ann, 25, Top Ltd",
      "Bo, 30, Top Ltd",
    ]),
    note_on_unexplained: "Staff",
    signer: "Cy",
  }

  for name in ["Ann", "Bo"] {
    form.details[id_of(form.structure, name)] = details_for(name)
  }

  signature.signed(form, Date { year: 2027, month: 1, day: 8 })
}

fn details_for(name: Str) -> Details {
  Details {
    born: "1980-03-09",
    nationality: "Irish",
    address: "{name} Street",
    is_politically_exposed: name == "Ann",
  }
}

fn download(form: Application) -> Text { to_json(Declaration(form)) else panic("it's finished") }

expect to_json(Declaration(Application { ..signed(), signed_on: none })) is none

test "the download has all of the declaration, and nothing else" {
  expect download(signed()) == json.pretty(
    [
      `{"business":"Shop Ltd","signed_by":"Cy","signed_on":"2027-01-08",`,
      `"threshold":"1/4","threshold_rule":"more_than",`,
      `"people":[{"name":"Ann","share":"3/10","controlled_stake":"1/10","grounds":["ownership"],`,
      `"details":{"born":"1980-03-09",`,
      `"nationality":"Irish","address":"Ann Street","is_politically_exposed":true}},`,
      `{"name":"Bo","share":"6/25","controlled_stake":"0","grounds":[]}],`,
      `"publicly_traded":[],"left_out_by_threshold":[],"declared_different":[],`,
      `"unexplained":"23/50","note_on_unexplained":"Staff","holdings":[`,
      `{"owner":"Ann","stake":"1/10","company":"Shop Ltd"},`,
      `{"owner":"Top Ltd","stake":"4/5","company":"Shop Ltd"},`,
      `{"owner":"Ann","stake":"1/4","company":"Top Ltd"},`,
      `{"owner":"Bo","stake":"3/10","company":"Top Ltd"}]}`,
    ].join("")
  )
}

test "the details of someone on the line are sent only if the rule includes it" {
  rule = each(Rule.more_than, Rule.at_least)
  text = download(Application { ..signed(), line: "24%", rule })
  expect text.contains("Bo Street") == (rule == :at_least)
}

test "the note isn't sent once nothing is unexplained" {
  var form = signed()
  form.structure.set_stake(form.structure.holdings[0].id, "20")
  form.structure.set_stake(form.structure.holdings[3].id, "75")
  expect not download(form).contains("Staff")
}

// Each stake as it's typed, and as the download should write it.
const stakes: List<(Text, Text)> = [
  ("100%", "1"), ("1/2", "1/2"), ("25", "1/4"), ("33 1/3", "1/3"), ("300 of 1,000", "3/10"),
  ("25.0001%", "250001/1000000"), ("0.001", "1/100000"), ("3/3", "1"),
]

const parties: List<Text> = ["Shop Ltd", "A Ltd", "B Ltd", "C Ltd", "Ann", "Bo", "Cy"]

// One holding, by the places of its parts in the lists above.
data Row { company: u8, owner: u8, stake: u8 }
type Rows = List<Row> where it.size <= 12

// Lists the rows that make no circle and overfill no company, in a form that has everyone's details
// and a manager, and is signed. A row may repeat a holder, as it does once two entries are
// combined.
fn signed_with(rows: [Row]) -> Application {
  var form = Application { ..signed(), structure: listing([]), details: Map() }
  for row in rows {
    held = row.company % 4
    company = form.structure.find(parties[held]) else continue
    name = parties[held + 1 + row.owner % (parties.size - held - 1)]
    party = if name.ends_with("Ltd") { listing.company(name) } else { listing.person(name) }

    var next = copy form.structure
    next.add(company, Party { ..party, name: "New" }, stakes[row.stake % stakes.size].0)
    added = id_of(next, "New")
    if next.find(name) is some(known) {
      next.combine(added, known)
    } else {
      next.correct(added, party)
    }

    if not Ownership(next).overlisted().is_empty() { continue }
    form.details[id_of(next, name)] = details_for(name)
    form.structure = next
  }

  form.appoint(:senior_manager, "Flo", "Director")
  form.details[id_of(form.structure, "Flo")] = details_for("Flo")
  form
}

test "everyone over 25% has their details sent or is named as left out, and nobody else is named" (
  rows: Rows,
  line: u8,
  rule: Rule,
) {
  lines = ["0", "24", "25", "25.0001", "30", "1/3", "50", "100"]
  form = Application {
    ..signed_with(rows),
    line: Line.of(lines[line % lines.size]) else panic("it reads"),
    rule,
  }

  if form.structure.holdings.is_empty() { return }

  sent = json.decode<Received>(download(form))
  without_details = sent.people
    .filter(
      person => person.details is none
        and [person.share, person.controlled_stake].any(it => exceeds_a_quarter(it))
    )
    .map(person => LeftOut { name: person.name, share: person.share })
  expect sent.left_out_by_threshold == without_details
}

test "the download has each listed holding once, with its exact stake" (rows: Rows) {
  form = signed_with(rows)
  if form.structure.holdings.is_empty() { return }

  written = Map.of(stakes, it => it)
  listed = form.structure.holdings.map(
    held => (
      form.structure.party(held.owner).name,
      written.get(held.stake) else panic("it's one of those above"),
      form.structure.party(held.company).name,
    )
  )
  sent = json.decode<Received>(download(form)).holdings.map(it => (it.owner, it.stake, it.company))
  expect sent.sorted() == listed.sorted()
}

// The download as a provider would read it.
data Received is Json {
  people: List<Person>,
  publicly_traded: List<Traded>,
  left_out_by_threshold: List<LeftOut>,
  unexplained: Text,
  holdings: List<Holding>,
}

fn exceeds_a_quarter(ratio: Str) -> Bool {
  ratio == "1" or (ratio != "0" and stake.parse(ratio).exceeds(Fraction(1, 4)))
}

test "the download has each description of someone who was named twice and combined" {
  var form = signed()
  form.appoint(:other_control, "Bo", "Veto")
  form.appoint(:other_control, "Di", "Loan")
  form.combine(id_of(form.structure, "Di"), id_of(form.structure, "Bo"))
  sent = json.decode<Received>(download(form)).people
  expect sent.map(it => it.control_description else "none") == ["none", "Veto; Loan"]
}

test "a manager who isn't needed isn't given away by having been told apart" {
  var form = signed()
  form.appoint(:senior_manager, "A. Ann", "Director")
  manager = id_of(form.structure, "A. Ann")
  form.details[manager] = details_for("Flo")
  expect to_json(Declaration(form)) is none

  form.told_apart.push((id_of(form.structure, "Ann"), manager))
  expect not download(form).contains("A. Ann")
  expect download(Application { ..form, line: "50" }).contains(`"second": "A. Ann"`)
}

// A role for Ann, Bo, Cy or Di, of whom Di never has a holding.
data Naming { person: u8, kind: RoleKind }
type Namings = List<Naming> where it.size <= 2

fn read_ratio(ratio: Str) -> Fraction {
  stake.parse_part(if ratio.has('/') { "{ratio}" } else { "{ratio}/1" }) else panic("it's a ratio")
}

// The first three grounds, from the rules in README.md and the download's own figures.
fn own_grounds(person: Person, sent: Received, form: Application) -> List<Ground> {
  line = form.threshold()
  controlled = read_ratio(person.controlled_stake)
  var found = List<Ground>()
  if sent.holdings.any(it => it.owner == person.name) and line.is_met_by(read_ratio(person.share)) {
    found.push(:ownership)
  }

  if controlled.exceeds(Fraction(1, 2))
      or (person.controlled_stake != "0" and line.is_met_by(controlled)) {
    found.push(:control)
  }

  if is_named(form, person.name, :other_control) { found.push(:other_control) }
  found
}

fn is_named(form: Application, name: Str, kind: RoleKind) -> Bool {
  form.structure.roles.any(role => role.kind == kind and form.structure.name(role.person) == name)
}

test "details are sent for someone, and for just those with a ground, and roles move no share" (
  rows: Rows,
  namings: Namings,
  line: u8,
  rule: Rule,
) {
  lines = ["0", "25", "30", "1/3", "50", "100"]
  var form = Application {
    ..signed_with(rows),
    line: Line.of(lines[line % lines.size]) else panic("it reads"),
    rule,
  }

  if form.structure.holdings.is_empty() { return }

  var without_roles = copy form
  without_roles.remove_role(form.structure.roles[0].id)
  for naming in namings {
    name = ["Ann", "Bo", "Cy", "Di"][naming.person % 4]
    if not is_named(form, name, naming.kind) { form.appoint(naming.kind, name, "Words") }
    form.details[id_of(form.structure, name)] = details_for(name)
  }

  sent = json.decode<Received>(download(form))
  plain = Ownership(without_roles.structure)
  expect sent.unexplained == as_ratio(plain.unexplained())
  expect sent.people.any(person => person.details is not none)
  for shareholder in plain.people {
    expect sent.people.count(it => it.name == shareholder.name) == 1
  }

  is_manager_needed = sent.people.all(person => own_grounds(person, sent, form).is_empty())
  for person in sent.people {
    is_manager = is_manager_needed and is_named(form, person.name, :senior_manager)
    expect person.grounds
      == if is_manager { [Ground.senior_manager] } else { own_grounds(person, sent, form) }
    expect (person.job_title is not none) == is_manager
    expect (person.control_description is not none) == person.grounds.has(:other_control)
    expect person.details
      == if person.grounds.is_empty() { none } else { some(details_for(person.name)) }
    if plain.people.first_where(it => it.name == person.name) is some(shareholder) {
      expect person.share == as_ratio(shareholder.share)
    } else {
      expect person.share == "0" and not person.grounds.is_empty()
    }
  }
}

test "the download's shares come to exactly 100%, and a mark changes no person or holding in it" (
  rows: Rows,
  marks: u8,
) {
  unmarked = signed_with(rows)
  if unmarked.structure.holdings.is_empty() { return }

  listed = unmarked.structure
  form = Application { ..unmarked, structure: marked(listed, companies_picked(listed, marks)) }
  sent = json.decode<Received>(download(form))
  parts = sent.people.map(it => it.share) + sent.publicly_traded.map(it => it.share)
  expect fraction.total((parts + [sent.unexplained]).map(it => read_ratio(it))) == fraction.one()

  for company in sent.publicly_traded {
    expect company.exchange == "Exchange of {company.name}"
    expect sent.holdings.any(it => it.owner == company.name)
  }

  for person in sent.people {
    expect sent.holdings.any(it => it.owner == person.name) or not person.grounds.is_empty()
  }

  plain = json.decode<Received>(download(unmarked))
  expect sent.people == plain.people and sent.holdings == plain.holdings
  expect sent.left_out_by_threshold == plain.left_out_by_threshold
  expect sent.publicly_traded.size == form.structure.exchanges.size
}
