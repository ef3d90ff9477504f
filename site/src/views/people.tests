import test_tabs { BrowserTab, css, open_tab, wait }
import ../rules/listing { listing }
import ../steps {
  add_manager_with_details, add_person, fill_in_ann, name_signer, open_people, set_threshold,
  sign_and_download, start_form, two_layers,
}

with test_tabs

test "someone who is over the line only by two routes gets one section, with the sum" {
  tab = two_layers()
  tab.click("Next: People")
  expect tab.is_focused(css("h2"))
  expect tab.texts(css(".person h3")) == ["Ann Lee"]
  expect tab.texts(css(".person dt")) == ["Through Top", "Directly", "In all, exactly 3/10"]
  expect tab.texts(css(".person dd")) == ["25% × 80% = 20%", "10%", "30%"]
  expect tab.texts(css(".others summary")) == ["Bo Wu, 24%"]
}

test "sections follow the threshold, and details stay with their person" {
  tab = two_layers()
  fill_in_ann(tab)
  set_threshold(tab, "30")
  expect tab.count(css(".person")) == 0
  set_threshold(tab, "20")
  tab.reload()
  tab.click("People")
  expect tab.texts(css(".person .badge")) == ["Complete", "4 to fill in"]
  expect tab.value("Nationality of Ann Lee") == "Irish" and tab.value("Nationality of Bo Wu") == ""
}

test "a date of birth in the future is pointed out" {
  tab = two_layers()
  fill_in_ann(tab)
  tab.type("Date of birth of Ann Lee", "2980-03-09")
  expect tab.is_visible("Enter a date from 1900 to today.") and tab.is_visible("1 to fill in")
}

test "an empty form says that nobody qualifies so far" {
  tab = start_form()
  tab.click("People")
  expect tab.count(css(".person")) == 0
  expect tab.is_visible(
    "Nobody else qualifies by ownership or control, so we need the details of one senior manager."
  )
}

test "the latest date of birth moves on while the page is open" {
  tab = open_tab("/")  // A test's clock starts on March 1.
  tab.click("People")
  wait(24h)
  expect tab.attribute("Date of birth of Jonas Berg", "max") == "2027-03-02"
}

fn three_owners() -> BrowserTab {
  tab = start_form()
  add_person(tab, "Ann Lee", "30", "Shop")
  add_person(tab, "Bo Wu", "25", "Shop")
  add_person(tab, "Cy Diaz", "1/3", "Shop")
  tab.click("People")
  tab
}

test "those over 25% whom the threshold leaves out are named, on paper and in the download too" {
  set_time_limit(120s)  // Printing needs Chromium, which is slow.
  tab = three_owners()
  set_threshold(tab, "50")
  named: List<Text> = ["Cy Diaz, ≈33.33%", "Ann Lee, 30%"]
  expect tab.texts(css(".left-out li")) == named and tab.count(css(".person")) == 0

  add_manager_with_details(tab)
  name_signer(tab, "A. Lee")
  expect sign_and_download(tab).contains(
    `"left_out_by_threshold":[{"name":"Cy Diaz","share":"1/3"},{"name":"Ann Lee","share":"3/10"}]`
  )

  tab.set_printing(true)
  expect tab.is_visible(css(".left-out")) and tab.texts(css(".left-out li")) == named
  expect tab.texts(css(".left-out p")) == [
    "Left out by the threshold. Each person named here owns or controls more than 25% of the business. Their details aren't given, because the threshold is set to more than 50%.",
  ]
}

test "the warning of those left out follows the threshold, and goes once there are none" {
  tab = three_owners()
  tab.type("Threshold rule", "at least")
  set_threshold(tab, "1/3")
  expect tab.texts(css(".person h3")) == ["Cy Diaz"]
  expect tab.texts(css(".left-out li")) == ["Ann Lee, 30%"]
  set_threshold(tab, "30")
  expect tab.count(css(".left-out")) == 0
  tab.click("Declaration")
  expect tab.count(css(".left-out")) == 0
}

test "the share of someone who is left out is never rounded onto 25% or the threshold" {
  tab = start_form()
  add_person(tab, "Ann Lee", "25.001", "Shop")
  add_person(tab, "Bo Wu", "39.999", "Shop")
  set_threshold(tab, "40")
  tab.click("People")
  expect tab.texts(css(".left-out li")) == ["Bo Wu, 39.999%", "Ann Lee, 25.001%"]
}

test "someone can be left out with a controlled stake too, and is named with both figures" {
  tab = open_people(listing(["Top Ltd, 40, Shop Ltd", "Ann Lee, 60, Top Ltd"]))
  expect tab.texts(css(".person h3")) == ["Ann Lee"] and tab.count(css(".left-out")) == 0
  set_threshold(tab, "40")
  expect tab.count(css(".person")) == 0
  expect tab.texts(css(".left-out li"))
    == ["Ann Lee, who owns 24% and has a controlled stake of 40%"]
  expect tab.is_visible("Name a senior manager")
  tab.type("Threshold rule", "at least")
  expect tab.texts(css(".person h3")) == ["Ann Lee"] and tab.count(css(".left-out")) == 0
}

test "an owner who is declared for control isn't left out, and nobody is rounded onto half" {
  tab = open_people(listing(["Ann Lee, 50.001, Shop Ltd", "Bo Wu, 49.999, Shop Ltd"]))
  set_threshold(tab, "100")
  expect tab.texts(css(".person h3")) == ["Ann Lee"]
  expect tab.texts(css(".left-out li")) == ["Bo Wu, 49.999%"]
}
