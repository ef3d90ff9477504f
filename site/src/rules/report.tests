import ./application { Application }
import ./listing { id_of, listing }

// Ann has 10% + 25% × 80% = 30%, and Bo has 30% × 80% = 24%. Both have given their details.
fn signed() -> Application {
  var form = Application {
    structure: listing([
      "Ann, 10, Shop Ltd",
      "Top Ltd, 80, Shop Ltd",
      "Ann, 25, Top Ltd",
      "Bo, 30, Top Ltd",
    ]),
    note_on_unexplained: "Staff",
    signer: "Cy",
    signed_on: Date { year: 2027, month: 1, day: 8 },
  }

  for name in ["Ann", "Bo"] {
    form.details[id_of(form.structure, name)] = Details {
      born: "1980-03-09",
      nationality: "Irish",
      address: "{name} Street",
      is_politically_exposed: name == "Ann",
    }
  }

  form
}

fn download(form: Application) -> Text { to_json(Declaration(form)) else panic("it's finished") }

expect to_json(Declaration(Application { ..signed(), signed_on: none })) is none

test "the download has all of the declaration, and nothing else" {
  expect download(signed()) == json.pretty(
    [
      `{"business":"Shop Ltd","signed_by":"Cy","signed_on":"2027-01-08",`,
      `"threshold":"1/4","threshold_rule":"more_than",`,
      `"people":[{"name":"Ann","share":"3/10","details":{"born":"1980-03-09",`,
      `"nationality":"Irish","address":"Ann Street","is_politically_exposed":true}},`,
      `{"name":"Bo","share":"6/25"}],"declared_different":[],`,
      `"unexplained":"23/50","note_on_unexplained":"Staff","holdings":[`,
      `{"owner":"Ann","stake":"1/10","company":"Shop Ltd"},`,
      `{"owner":"Top Ltd","stake":"4/5","company":"Shop Ltd"},`,
      `{"owner":"Ann","stake":"1/4","company":"Top Ltd"},`,
      `{"owner":"Bo","stake":"3/10","company":"Top Ltd"}]}`,
    ].join("")
  )
}

test "the details of someone on the line are sent only if the rule includes it" {
  rule = each(Rule.more_than, Rule.at_least)
  text = download(Application { ..signed(), line: "24%", rule })
  expect text.contains("Bo Street") == (rule == :at_least)
}

test "the note isn't sent once nothing is unexplained" {
  var form = signed()
  form.structure.set_stake(form.structure.holdings[0].id, "20")
  form.structure.set_stake(form.structure.holdings[3].id, "75")
  expect not download(form).contains("Staff")
}
