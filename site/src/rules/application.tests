import ./listing { id_of, listing }

test "details follow a person who is combined, and go with one who is removed" {
  var form = Application { structure: listing(["Ann, 40, Shop Ltd", "Anne, 10, Shop Ltd"]) }
  (ann, anne) = (id_of(form.structure, "Ann"), id_of(form.structure, "Anne"))
  form.details[anne] = Details { nationality: "Irish" }
  form.combine(anne, ann)
  expect form.details.keys() == [ann] and form.details_of(ann).nationality == "Irish"

  form.remove_holding(form.structure.holdings[0].id)
  expect form.details.has(ann)
  form.remove_holding(form.structure.holdings[0].id)
  expect form.details.is_empty()
}

test "the signature goes with a change, but stays if nothing comes of one" {
  signed = Application {
    structure: listing(["Ann, 40, Shop Ltd"]),
    signer: "Ann",
    signed_on: Date { year: 2027, month: 1, day: 8 },
  }

  var form = copy signed
  form.amend(it => it.signer = "Ann")
  expect form == signed
  form.amend(it => it.signer = "Bo")
  expect form == Application { ..signed, signer: "Bo", signed_on: none }
}
