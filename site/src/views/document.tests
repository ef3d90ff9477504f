import test_tabs { css, open_tab }
import ../rules/application { Application }
import ../rules/listing { listing }
import ../steps {
  add_company, add_person, fill_in, fill_in_ann, mark_traded, name_signer, open_example, open_form,
  open_people, set_threshold, sign, start_form, two_layers,
}

with test_tabs

test "the declaration has the chart, the owners' details and what's unexplained" {
  tab = two_layers()
  fill_in_ann(tab)
  tab.click("Next: Declaration")
  expect tab.texts(css(".document .node-share")) == ["100%", "80%", "30%", "24%", "10%", "36%"]
  expect tab.texts(css("h4")) == ["Ann Lee"]
  expect tab.texts(css(".facts dd")) == ["Mar 9, 1960", "Irish", "1 Quay Street", "No"]
  expect tab.texts(css(".register li"))
    == ["Shop: Ann Lee (10%), Top (80%)", "Top: Ann Lee (1/4), Bo Wu (300 of 1,000)"]
  tab.type("Note on the unexplained share (optional)", "It's held by staff.")
  expect tab.texts(css(".unexplained :is(h3, li, p, blockquote)")) == [
    "Unexplained: 46%",
    "10% stops at Shop, where 10% of the shares aren't listed.",
    "36% stops at Top, where 45% of the shares aren't listed.",
    "That's enough for anyone, listed or not, to own more than 25%.",
    "It's held by staff.",
  ]
}

test "the declaration says whom a smaller gap could take over the line, or that there's no gap" {
  tab = open_tab("/")
  tab.click("Declaration")
  expect tab.texts(css(".unexplained p"))
    == ["If it were theirs, Mei Tanaka would own more than 25%."]
  open_example(tab, "Right on the line")
  expect tab.texts(css(".unexplained p")) == ["All of the business is traced to people."]
}

test "the details of someone who has dropped under the line aren't declared" {
  tab = two_layers()
  fill_in_ann(tab)
  set_threshold(tab, "50")
  tab.click("Declaration")
  expect tab.is_visible("Nobody who is listed owns more than 50% of the business.")
  expect not tab.screen().contains("Quay")
}

test "political exposure is declared, and so is a company with no shareholders" {
  tab = two_layers()
  add_company(tab, "Far", "10", "Shop")
  tab.click("People")
  tab.click("Yes")
  tab.click("Declaration")
  expect tab.texts(css(".facts dd")) == ["Missing", "Missing", "Missing", "Yes"]
  expect tab.texts(css(".unexplained li"))[1] == "10% stops at Far, where no shares are listed."
}

test "the share that goes round a circle stops where the circle closes" {
  tab = open_tab("/")
  open_example(tab, "Going in circles")
  tab.click("Declaration")

  // 60% × 50% × 70% reaches Cedar Group.
  expect tab.texts(css(".unexplained li")) == ["21% stops at Cedar Group, where a circle closes."]
}

test "a company with a Hebrew name comes before its shareholders in the list" {
  tab = start_form()
  add_company(tab, "אלף", "60", "Shop")
  add_person(tab, "רון", "1 / 4", "אלף")
  tab.click("Declaration")
  starts = tab.bounding_boxes(css(".register strong")).map(box => box.x)
  expect starts == [starts[0], starts[0]]
}

test "a small circle isn't blamed for the shares that aren't listed" {
  tab = two_layers()
  add_company(tab, "Top", "1", "Top")
  tab.click("Declaration")
  expect tab.texts(css(".unexplained li"))[1]
    == "36% stops at Top, where a circle closes and 44% of the shares aren't listed."
}

test "each cause of an unexplained share is given, and no other" {
  (own, listed) = (each(0, 10), each(0, 50, 90))
  var lines: List<Str> = []
  (own_line, listed_line) = ("Shop Ltd, {own}, Shop Ltd", "Ann, {listed}, Shop Ltd")
  if own > 0 { lines.push(own_line) }
  if listed > 0 { lines.push(listed_line) }

  tab = open_form(Application { structure: listing(lines) })
  tab.click("Declaration")
  [sentence] = tab.texts(css(".unexplained li")) else panic("there's one company")
  expect sentence.contains("circle") == (own > 0)
  expect sentence.contains("listed") == (own + listed < 100)
}

test "the declaration warns that a small gap could hide a controller, unless it's at a mark" {
  set_time_limit(120s)  // Printing needs Chromium, which is slow.
  tab = open_people(listing([
    "Top Ltd, 60, Shop Ltd", "Cy Diaz, 40, Shop Ltd", "Mid Ltd, 60, Top Ltd",
    "Cy Diaz, 40, Top Ltd", "Cy Diaz, 40, Mid Ltd",
  ]))
  fill_in(tab, "Cy Diaz")
  sign(tab)
  tab.set_printing(true)
  expect tab.texts(css(".stamp, .unexplained :is(h3, p)")) == [
    "Signed",
    "Unexplained: 21.6%",
    "The unlisted shares could give anyone, listed or not, the ground of control through shares.",
  ]

  tab.set_printing(false)
  tab.click("Shareholders")
  mark_traded(tab, "Mid Ltd", "Nasdaq")
  tab.click("Declaration")
  expect tab.texts(css(".unexplained p"))
    == ["Every chain of holdings ends at a publicly traded company or at a person."]
}

test "the declaration names each shareholder whom the unlisted shares would give control" {
  set_time_limit(120s)  // Printing needs Chromium, which is slow.
  (others, named) = each(
    ("Bo Wu, 45, Top Ltd", "Ann Lee or Bo Wu"),
    ("Bo Wu, 40, Top Ltd;Di Fox, 5, Top Ltd", "Ann Lee"),
  )
  lines: List<Str> = ["Cy Diaz, 70, Shop Ltd", "Top Ltd, 30, Shop Ltd", "Ann Lee, 45, Top Ltd"]
  tab = open_people(listing(lines + others.split(';').list()))
  fill_in(tab, "Cy Diaz")
  sign(tab)
  tab.set_printing(true)
  expect tab.texts(css(".stamp, .unexplained :is(h3, p)")) == [
    "Signed",
    "Unexplained: 3%",
    "If the unlisted shares were theirs, {named} would have the ground of control through shares.",
  ]
}

test "the warning about owning comes before the one about control" {
  tab = start_form()
  add_person(tab, "Cy Diaz", "47", "Shop")
  add_person(tab, "Di Fox", "23", "Shop")
  add_company(tab, "Top", "30", "Shop")
  for name in ["Ann Lee", "Bo Wu"] { add_person(tab, name, "45", "Top") }
  tab.click("People")
  fill_in(tab, "Cy Diaz")
  name_signer(tab, "Al")
  sign(tab)
  expect tab.texts(css(".stamp, .unexplained :is(h3, p)")) == [
    "Signed",
    "Unexplained: 3%",
    "If it were theirs, Di Fox would own more than 25%.",
    "If the unlisted shares were theirs, Ann Lee or Bo Wu would have the ground of control through shares.",
  ]
}
