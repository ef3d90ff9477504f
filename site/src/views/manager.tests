import test_tabs { css }
import ../rules/listing { five_equals, listing }
import ../steps {
  add_manager_with_details, fill_in, name_controller, name_manager, open_people, set_threshold,
  sign_and_download,
}

with test_tabs

test "when nobody else qualifies, finishing needs a manager with a job title and details" {
  set_time_limit(120s)  // Printing needs Chromium, which is slow.
  tab = open_people(five_equals())
  tab.click("Declaration")
  expect tab.is_disabled("Sign and finish")
  tab.click("Nobody else qualifies, so name a senior manager.")
  expect tab.is_focused(css("[aria-label='Senior manager']"))
  name_manager(tab, "Flo Ito", "")
  expect tab.texts(css(".entry .danger")) == ["Enter their job title."]
  tab.click("Declaration")
  tab.click("A senior manager is typed in, but not added.")
  tab.type("Job title", "Managing director")
  tab.press("enter")
  tab.click("Declaration")
  expect tab.is_disabled("Sign and finish")
  tab.click("The details of Flo Ito aren't complete.")
  fill_in(tab, "Flo Ito")
  expect sign_and_download(tab).contains(
    `"Flo Ito","share":"0","controlled_stake":"0","grounds":["senior_manager"],"job_title":"Managing director","details":{`
  )

  tab.set_printing(true)
  expect tab.texts(css("h4")) == ["Flo Ito"]
    and tab.texts(css(".grounds li")) == [
      "Senior manager. They're named because nobody else qualified. Job title: Managing director",
    ]
  expect not tab.texts(css(".node-name, .shares .name")).has("Flo Ito")
  expect not tab.screen().contains("Beneficial owner")
}

test "a manager who isn't needed is kept, but is nowhere in the declaration or its download" {
  set_time_limit(120s)  // Filling in six people takes many steps.
  tab = open_people(five_equals())
  add_manager_with_details(tab)
  tab.type("Threshold rule", "at least")
  five: List<Text> = ["Ann", "Bo", "Cy", "Di", "Ed"]
  for line in ["20", "0"] {
    set_threshold(tab, line)
    expect tab.texts(css(".person h3")) == five and tab.count(css(".others")) == 0
  }

  for name in five { fill_in(tab, name) }
  expect not sign_and_download(tab).contains("Flo") and not tab.screen().contains("Flo")

  tab.click("People")
  expect tab.is_visible("Remove Flo Ito from Senior manager")
  tab.type("Threshold rule", "more than")
  set_threshold(tab, "25")
  expect tab.value("Job title of Flo Ito") == "Director"
  expect tab.texts(css(".person .badge")) == ["Complete"]
}

test "a shareholder who is the manager isn't named as left out, until someone else has a ground" {
  tab = open_people(listing([
    "Ann Lee, 30, Shop Ltd",
    "Bo Wu, 25, Shop Ltd",
    "Cy Diaz, 1/3, Shop Ltd",
  ]))
  set_threshold(tab, "50")
  name_manager(tab, "ann  lee", "Director")
  expect tab.texts(css(".person h3")) == ["Ann Lee"] and tab.count(css(".shares .badge")) == 0
  expect tab.texts(css(".shares .share")) == ["≈33.33%", "30%", "25%", "≈11.67%"]
  expect tab.texts(css(".left-out li")) == ["Cy Diaz, ≈33.33%"]
  fill_in(tab, "Ann Lee")
  expect sign_and_download(tab)
    .contains(`"left_out_by_threshold":[{"name":"Cy Diaz","share":"1/3"}]`)

  tab.click("People")
  name_controller(tab, "Di Roy", "Veto")
  expect tab.texts(css(".person h3")) == ["Di Roy"]
  expect tab.texts(css(".left-out li")) == ["Cy Diaz, ≈33.33%", "Ann Lee, 30%"]
}

test "another manager can be named instead, and Undo brings back the first" {
  tab = open_people(five_equals())
  add_manager_with_details(tab)
  tab.click("Name another manager instead")
  tab.type("Full name", "Bo")
  tab.type("Job title", "Chair")
  tab.press("enter")
  expect tab.texts(css(".role strong, .person h3")) == ["Bo", "Bo"]
  tab.click("Undo")
  expect tab.value("Nationality of Flo Ito") == "Irish"
}

test "a half-typed manager can still be reached once no manager is needed" {
  tab = open_people(listing(["Ann, 20, Shop Ltd"]))
  name_manager(tab, "Flo Ito", "")
  set_threshold(tab, "10")
  fill_in(tab, "Ann")
  tab.click("Declaration")
  expect tab.is_disabled("Sign and finish")
  tab.click("A senior manager is typed in, but not added.")
  tab.click("Cancel")
  tab.click("Declaration")
  expect tab.is_enabled("Sign and finish")
}
