import ./listing { id_of, listing }

test "details follow a person who is combined, and go with one who is removed" {
  var form = Application { structure: listing(["Ann, 40, Shop Ltd", "Anne, 10, Shop Ltd"]) }
  (ann, anne) = (id_of(form.structure, "Ann"), id_of(form.structure, "Anne"))
  form.details[anne] = Details { nationality: "Irish" }
  form.combine(anne, ann)
  expect form.details.keys() == [ann] and form.details_of(ann).nationality == "Irish"

  form.remove_holding(form.structure.holdings[0].id)
  expect form.details.has(ann)
  form.remove_holding(form.structure.holdings[0].id)
  expect form.details.is_empty()
}

test "the signature goes with a change, but stays if nothing comes of one" {
  draft = Application { structure: listing(["Ann, 40, Shop Ltd"]), signer: "Ann" }
  signed = signature.signed(draft, Date { year: 2027, month: 1, day: 8 })
  var form = copy signed
  form.amend(it => it.signer = "Ann")
  expect form == signed
  form.amend(it => it.signer = "Bo")
  expect form == Application { ..draft, signer: "Bo" }
}

test "someone leaves, with their details, only once they have neither a holding nor a role" {
  var form = Application { structure: listing(["Top Ltd, 40, Shop Ltd", "Bo, 10, Top Ltd"]) }
  bo = id_of(form.structure, "Bo")
  form.details[bo] = Details { nationality: "Irish" }
  form.appoint(:other_control, "Bo", "Veto")
  form.appoint(:senior_manager, "Bo", "Director")

  for tie in each([0, 1, 2], [1, 0, 2], [2, 1, 0]) {
    expect form.structure.is_person(bo) and form.details.has(bo)
    match tie {
      0 => form.remove_holding(1)
      else => form.remove_role(2 + tie)
    }
  }

  expect form.structure.parties.size == 1 and form.details.is_empty()
}

test "another manager replaces the last, unless their name is refused" {
  var form = Application { structure: listing(["Ann, 20, Shop Ltd"]) }
  form.appoint(:senior_manager, "Flo", "Director")
  form.details[id_of(form.structure, "Flo")] = Details { nationality: "Irish" }

  before = copy form
  expect form.appoint(:senior_manager, "Shop Ltd", "Chair") fails structure.Refusal.not_a_person
  expect form.appoint(:senior_manager, "flo", "Chair") fails structure.Refusal.already_named
  expect form == before

  form.appoint(:senior_manager, "Ann", "Chair")
  expect form.structure.roles.map(role => role.person) == [id_of(form.structure, "Ann")]
  expect form.structure.find("Flo") is none and form.details.is_empty()
}
