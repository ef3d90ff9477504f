import test_tabs { css, open_tab }
import ../rules/listing { listing, meridian }
import ../steps { fill_in, open_people, set_threshold, sign_and_download }

with test_tabs

test "someone with a majority at every step gives details, at every threshold" {
  set_time_limit(120s)  // Printing needs Chromium, which is slow.
  tab = open_people(meridian())
  expect tab.texts(css(".person h3")) == ["Viktor Orlov"]
  tab.click("Priya Nair, ≈24.60%")
  expect tab.texts(css(".others .control dd")) == ["22% directly"]
  set_threshold(tab, "100")
  expect tab.texts(css(".person h3")) == ["Viktor Orlov"]
  set_threshold(tab, "25")
  tab.click("Declaration")
  expect tab.is_visible(
    "The threshold is more than 25% of the business, whether owned or controlled."
  )
  expect tab.texts(css(".chore")) == ["The details of Viktor Orlov aren't complete."]

  tab.click("People")
  fill_in(tab, "Viktor Orlov")
  sent = sign_and_download(tab)
  expect sent.contains(
    `"Viktor Orlov","share":"23409/100000","controlled_stake":"51/100","grounds":["control"],"details":{`
  )
  expect sent.contains(
    `"Priya Nair","share":"24601/100000","controlled_stake":"11/50","grounds":[]}`
  )
  expect sent.contains(`"unexplained":"4299/10000"`)

  tab.set_printing(true)
  expect tab.texts(css("h4")) == ["Viktor Orlov"] and tab.is_visible(css(".control"))
  expect tab.texts(css(".grounds li")) == [
    "Control through shares. They control a stake of 51% in the business, which is more than half.",
  ]
  expect tab.texts(css(".control :is(dt, dd)")) == [
    "Controls Atlas Partners Ltd", "90% directly",
    "Controls Atlas Growth Ltd", "51% through Atlas Partners Ltd",
    "Controlled stake in Shop Ltd", "51% through Atlas Growth Ltd",
  ]
}

test "each sum has a heading, which tells what someone owns from what they control" {
  set_time_limit(120s)  // Printing needs Chromium, which is slow.
  tab = open_people(meridian())
  sums: List<Text> = [
    "What they own",
    "≈23.41%",
    "What they control",
    "51% through Atlas Growth Ltd",
  ]
  expect tab.texts(css(".person .sum :is(h4, .total dd)")) == sums
  tab.click("Declaration")
  tab.set_printing(each(false, true))
  expect tab.texts(css(".declared-person .sum :is(h5, .total dd)")) == sums
}

test "the stakes that make a majority together are added up" {
  tab = open_people(listing([
    "Mid Ltd, 30, Shop Ltd",
    "Ann Lee, 30, Mid Ltd",
    "Top Ltd, 25, Mid Ltd",
    "Ann Lee, 60, Top Ltd",
  ]))
  expect tab.texts(css(".grounds li")) == [
    "Control through shares. They control a stake of 30% in the business, which is more than 25%.",
  ]
  expect tab.texts(css(".person .total dd")) == ["13.5%", "30% through Mid Ltd"]
  expect tab.texts(css(".control dd"))[..2]
    == ["60% directly", "30% directly + 25% through Top Ltd = 55%"]

  tab.click("Shareholders")
  tab.type("Stake of Top Ltd in Mid Ltd", "20")
  tab.click("People")
  tab.click("Ann Lee, 12.6%")
  expect tab.count(css(".person")) == 0 and tab.texts(css(".control dd")) == ["0%"]
}

test "Mei Tanaka, in the opening example, has a ground by control" {
  tab = open_tab("/")
  tab.click("People")
  expect tab.texts(css(".person h3")) == ["Jonas Berg", "Amara Okafor", "Mei Tanaka"]
  expect tab.texts(css("[aria-label='Details of Mei Tanaka'] .total dd"))
    == ["21%", "30% through Tidewater Capital"]
}

test "someone with two grounds has one section, and control is never rounded onto a line" {
  tab = open_people(listing([
    "Ann, 50.001, Shop Ltd",
    "Bo, 25.001, Shop Ltd",
    "Cy, 20.001, Shop Ltd",
  ]))
  set_threshold(tab, "20")
  expect tab.texts(css(".person h3")) == ["Ann", "Bo", "Cy"]
  expect tab.texts(css(".grounds li")) == [
    "Ownership. They own ≈50.00% of the business, which is more than 20%.",
    "Control through shares. They control a stake of 50.001% in the business, which is more than half.",
    "Ownership. They own ≈25.00% of the business, which is more than 20%.",
    "Control through shares. They control a stake of 25.001% in the business, which is more than 20%.",
    "Ownership. They own 20.001% of the business, which is more than 20%.",
    "Control through shares. They control a stake of 20.001% in the business, which is more than 20%.",
  ]
}

test "someone who controls by other means is declared, and is in the chart only with a holding" {
  set_time_limit(120s)  // Printing needs Chromium, which is slow.
  var listed = listing(["Bo Wu, 10, Shop Ltd"])
  listed.appoint(:other_control, "Bo Wu", "Appoints the board")
  listed.appoint(:other_control, "Di Roy", "Has a veto")
  tab = open_people(listed)
  expect tab.texts(css(".person h3")) == ["Bo Wu", "Di Roy"]
  for name in ["Bo Wu", "Di Roy"] { fill_in(tab, name) }
  expect sign_and_download(tab).contains(
    `"Di Roy","share":"0","controlled_stake":"0","grounds":["other_control"],"control_description":"Has a veto","details":{`
  )

  tab.set_printing(true)
  expect tab.texts(css(".grounds li")) == [
    "Control by other means. How: Appoints the board",
    "Control by other means. How: Has a veto",
  ]
  expect tab.texts(css(".node-name")) == ["Shop Ltd", "Bo Wu", "Not listed"]
  expect tab.texts(css(".shares .name")) == ["Bo Wu", "Unexplained"]
  expect tab.count(css(".control-badge")) == 2 and tab.count(css(".working")) == 1
}
