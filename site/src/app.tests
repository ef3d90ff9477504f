import test_tabs { css, open_tab, wait }
import ./rules/application { Application }
import ./rules/listing { listing }
import ./steps {
  add_company, mark_traded, name_controller, open_form, open_people, open_saved, ready_to_sign,
}

with test_tabs

test "every step fits a phone, even with a long name and a long fraction" {
  set_time_limit(120s)  // Measuring the layout needs Chromium, which is slow.
  tab = open_tab("/")
  tab.resize(360, 740)
  add_company(tab, "Beteiligungs".repeat(6), "1.234567890123456789", "Tidewater Capital")
  mark_traded(tab, "Berg Family AB", "Wertpapierbörse".repeat(6))
  tab.click("People")
  name_controller(tab, "Wolfeschlegel".repeat(6), "Stimmbindung".repeat(6))
  for step in ["Shareholders", "People", "Declaration"] {
    tab.click(step)
    expect not tab.overflows_horizontally(css("html"))
    expect not tab.overflows_horizontally(css(".shares"))
  }
}

test "a large group is shown and printed in full" {
  set_time_limit(120s)  // Printing needs Chromium, which is slow.
  var lines = List<Text>()
  for company in 0..20 {
    lines.push("C{company} Ltd, 5, Shop Ltd")
    lines.push("Ann, 1/3, C{company} Ltd")
    for person in 0..3 { lines.push("Person {company}x{person}, 1/5, C{company} Ltd") }
  }

  tab = open_form(Application { structure: listing(lines.map(line => line[..])) })
  tab.click("Declaration")
  tab.set_printing(true)
  shares = tab.texts(css(".shares .share"))
  expect shares.size == 62 and shares[0] == "≈33.33%" and shares[61] == "≈6.67%"
  expect tab.texts(css(".working dd"))[12..] == ["≈13.33%", "≈33.33%"]
}

// The button prints the page as it stands, so nothing in the declaration may wait to be seen.
test "all of a declaration is drawn before it's printed, at any length and wherever it's scrolled" {
  set_time_limit(120s)  // Printing needs Chromium, which is slow.
  names = List.filled_by(each(1, 90, 250), number => "Holder {number}")
  lines = names.map(name => "{name}, 0.1, Shop Ltd")
  tab = open_people(listing(lines.map(line => line[..])))
  tab.resize(1280, 900)
  tab.click("Declaration")
  drawn = tab.texts(css(".document"))
  for distance in [0.0, 2000.0, 100000.0] {
    tab.scroll_by(css("html"), 0.0, distance)
    wait(1s)
    expect tab.texts(css(".shares .name")) == names + ["Unexplained"]
    expect tab.texts(css(".document")) == drawn
  }

  tab.set_printing(true)
  expect tab.texts(css(".shares .name")) == names + ["Unexplained"]
  expect tab.texts(css(".register bdi"))[1..] == names
  expect tab.count(css(".node.is-under")) == names.size
}

test "a chart that's zoomed in is still printed whole" {
  tab = ready_to_sign()
  tab.click("Zoom in")
  wait(1s)
  tab.set_printing(true)
  expect tab.bounding_box(css(".chart [role=img]")).width <= tab.bounding_box(css(".chart")).width
}

test "saved text that can't be read doesn't break the page" {
  tab = open_saved("nonsense")
  expect tab.is_visible("The form that was saved here couldn't be read.")
  expect tab.is_visible("Start your own")
}

test "clicking and typing at random breaks nothing" {
  set_time_limit(120s)  // Its 150 steps run in Chromium, which is slow.
  tab = open_tab("/")
  tab.run_random_steps(150)
  expect tab.count(css(".masthead")) == 1
}

test "a form that was saved with one person in two spellings is kept, and they can be combined" {
  tab = open_saved(
    [
      `{"structure":{"parties":[[0,{"name":"Shop","kind":"company"}],`,
      `[1,{"name":"Bo Wu","kind":"person"}],[2,{"name":"Bo\u2009Wu","kind":"person"}]],`,
      `"holdings":[{"id":1,"company":0,"owner":1,"stake":"15%"},`,
      `{"id":2,"company":0,"owner":2,"stake":"20%"}],"next_id":3}}`,
    ].join("")
  )
  expect tab.has_text(css(".doubt"), "Wu* the same person?")
  tab.click("Yes, add up their shares")
  tab.reload()
  expect tab.texts(css(".shares .name")) == ["Bo Wu", "Unexplained"]
  expect tab.texts(css(".shares .share")) == ["35%", "65%"]
}
