import ./listing { company, id_of, listing, person }

fn names(listed: Structure) -> List<Text> { listed.parties.values().map(party => party.name) }

fn two_layers() -> Structure {
  listing(["Ann, 40, Shop Ltd", "Top Ltd, 60, Shop Ltd", "Ann, 50, Top Ltd", "Bo, 50, Top Ltd"])
}

test "a name is one party, whatever its capitals and spacing" {
  listed =
    listing(["Åsa Lind, 40, Shop Ltd", "Top Ltd, 60, Shop Ltd", " åSA \u{a0} lind , 5, Top Ltd"])
  expect names(listed) == ["Shop Ltd", "Åsa Lind", "Top Ltd"]
}

test "a shareholder that makes no sense is refused" {
  var listed = two_layers()
  expect listed.add(business, person(" "), "1") fails Refusal.no_name
  expect listed.add(business, person("ann"), "1") fails Refusal.already_listed
  expect listed.add(business, company("Bo"), "1") fails Refusal.is_a_person
  expect listed.add(business, person("Top Ltd"), "1") fails Refusal.is_a_company
  expect listed.add(id_of(listed, "Ann"), person("Cy"), "1") fails Refusal.gone
}

test "removing a company removes those who were only behind it" {
  var listed = two_layers()
  listed.remove(listed.holdings[1].id)
  expect names(listed) == ["Shop Ltd", "Ann"]
  expect listed.holdings.map(holding => holding.stake) == ["40"]
}

test "a circle that's cut off from the business goes too" {
  var listed = listing(["A Ltd, 10, Shop Ltd", "B Ltd, 10, A Ltd", "A Ltd, 10, B Ltd"])
  listed.remove(listed.holdings[0].id)
  expect names(listed) == ["Shop Ltd"] and listed.holdings.is_empty()
}

test "a correction can't take a name, or leave a person with shareholders" {
  var listed = two_layers()
  (bo, top) = (id_of(listed, "Bo"), id_of(listed, "Top Ltd"))
  expect listed.correct(bo, person("ANN")) fails Refusal.is_a_person
  expect listed.correct(bo, person("")) fails Refusal.no_name
  expect listed.correct(top, person("Top")) fails Refusal.has_shareholders
  listed.correct(bo, company("BO"))
  expect listed.party(bo) == company("BO")
}

test "combining two people keeps the stakes of both" {
  var listed = two_layers()
  (ann, bo, top) = (id_of(listed, "Ann"), id_of(listed, "Bo"), id_of(listed, "Top Ltd"))
  expect not listed.can_combine(bo, top) and not listed.can_combine(top, business)
  listed.combine(bo, ann)
  expect names(listed) == ["Shop Ltd", "Ann", "Top Ltd"]
  expect listed.holdings.map(holding => holding.owner) == [ann, top, ann, ann]
}

test "saved text is read back, unless it has someone twice" {
  saved = json.encode(two_layers())
  expect json.try_decode<Structure>(saved) == two_layers()
  expect json.try_decode<Structure>(saved.replace("Bo", "Ann")) is none
}

test "saved text that the form could never have written is refused" {
  (before, after) = each(
    (`"company":2,"owner":4`, `"company":1,"owner":4`),  // Bo holds a stake in Ann.
    (`"name":"Shop Ltd","kind":"company"`, `"name":"Shop Ltd","kind":"person"`),
    (`"id":3`, `"id":1`),  // Two holdings have one id.
    (`"id":3`, `"id":5`),  // The next holding to be added would have this id too.
  )
  saved = json.encode(two_layers())
  expect saved.contains(before)
  expect json.try_decode<Structure>(saved.replace(before, after)) is none
}

test "a company can be combined into another only if it has no shareholders of its own" {
  listed = listing(["A Ltd, 10, Shop Ltd", "B Ltd, 10, Shop Ltd", "Ann, 10, A Ltd"])
  (held, bare) = (id_of(listed, "A Ltd"), id_of(listed, "B Ltd"))
  expect listed.can_combine(bare, held) and not listed.can_combine(held, bare)
}

test "a role goes to the person who has that name, or to a new one, and never to a company" {
  var listed = two_layers()
  listed.appoint(:other_control, " BO ", "Veto")
  listed.appoint(:senior_manager, "Flo  Ito", "Director")
  expect names(listed) == ["Shop Ltd", "Ann", "Top Ltd", "Bo", "Flo Ito"]
  expect listed.roles.map(role => listed.name(role.person)) == ["Bo", "Flo Ito"]

  expect listed.appoint(:other_control, "\u{200b}", "Veto") fails Refusal.no_name
  expect listed.appoint(:other_control, "shop ltd", "Veto") fails Refusal.not_a_person
  expect listed.appoint(:other_control, "Bo", "Loan") fails Refusal.already_named
  expect listed.correct(id_of(listed, "Bo"), company("Bo")) fails Refusal.has_role
  expect listed.add(business, company("Flo Ito"), "1") fails Refusal.is_a_person
}

test "combining two people keeps the roles of both" {
  var listed = two_layers()
  listed.appoint(:other_control, "Ann", "Veto")
  listed.appoint(:other_control, "Anne", "Loan")
  listed.appoint(:senior_manager, "Anne", "Director")
  listed.combine(id_of(listed, "Anne"), id_of(listed, "Ann"))
  expect listed.roles.map(role => "{listed.name(role.person)}: {role.description}")
    == ["Ann: Veto", "Ann: Loan", "Ann: Director"]
}

test "saved roles that the form could never have written are refused" {
  var listed = two_layers()
  listed.appoint(:other_control, "Bo", "Veto")
  listed.appoint(:senior_manager, "Ann", "Director")
  saved = json.encode(listed)
  expect json.try_decode<Structure>(saved) == listed

  (before, after) = each(
    (`"person":4`, `"person":2`),  // Top Ltd has a role.
    (`"other_control"`, `"senior_manager"`),
    (`"id":6`, `"id":5`),
  )
  expect saved.contains(before)
  expect json.try_decode<Structure>(saved.replace(before, after)) is none
}

fn marks(listed: Structure) -> List<Text> {
  listed.exchanges.map((id, exchange) => "{listed.name(id)}: {exchange}")
}

test "only a company other than the business takes a mark, and removing it leaves no trace" {
  var listed = two_layers()
  for name in ["Shop Ltd", "Ann", "Top Ltd"] { listed.mark(id_of(listed, name), "Nasdaq") }
  expect marks(listed) == ["Top Ltd: Nasdaq"]
  listed.unmark(id_of(listed, "Top Ltd"))
  expect listed == two_layers()
}

test "a mark outlasts a correction, and goes with the company's last holding" {
  var listed = listing(["Bank Ltd, 10, Shop Ltd", "Top Ltd, 10, Shop Ltd", "Bank Ltd, 10, Top Ltd"])
  bank = id_of(listed, "Bank Ltd")
  listed.mark(bank, "Nasdaq")
  expect listed.correct(bank, person("Bank")) fails Refusal.is_traded
  listed.correct(bank, company("Bank plc"))
  listed.remove(listed.holdings[0].id)
  expect marks(listed) == ["Bank plc: Nasdaq"]
  listed.remove(listed.holdings[0].id)
  expect listed.exchanges.is_empty()
}

test "a marked company with shareholders is refused as a person for its mark first" {
  var listed = two_layers()
  top = id_of(listed, "Top Ltd")
  listed.mark(top, "Nasdaq")
  expect listed.correct(top, person("Top")) fails Refusal.is_traded
}

test "combining two companies keeps a mark of either, and the kept one's exchange if it has one" {
  (of_kept, of_duplicate, wanted) = each(
    ("unmarked", "Nasdaq", "Nasdaq"),
    ("unmarked", "", ""),
    (" ", "Nasdaq", "Nasdaq"),
    ("Euronext", "Nasdaq", "Euronext"),
    ("Euronext", "unmarked", "Euronext"),
  )
  var listed = listing(["A Ltd, 10, Shop Ltd", "B Ltd, 10, Shop Ltd"])
  (kept, duplicate) = (id_of(listed, "A Ltd"), id_of(listed, "B Ltd"))
  if of_kept != "unmarked" { listed.mark(kept, of_kept) }
  if of_duplicate != "unmarked" { listed.mark(duplicate, of_duplicate) }
  listed.combine(duplicate, kept)
  expect marks(listed) == ["A Ltd: {wanted}"]

  listed.combine(kept, business)
  expect listed.exchanges.is_empty()
}

test "saved marks that the form could never have written are refused" {
  var listed = two_layers()
  listed.mark(id_of(listed, "Top Ltd"), "Nasdaq")
  saved = json.encode(listed)
  expect json.try_decode<Structure>(saved) == listed

  // These are the business, Ann and nobody.
  id = each(0, 1, 9)
  expect saved.contains(`[2,"Nasdaq"]`)
  expect json.try_decode<Structure>(saved.replace(`[2,"Nasdaq"]`, "[{id},\"Nasdaq\"]")) is none
}
