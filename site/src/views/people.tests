import test_tabs { css, open_tab, wait }
import ../steps { fill_in_ann, set_threshold, start_form, two_layers }

with test_tabs

test "someone who is over the line only by two routes gets one section, with the sum" {
  tab = two_layers()
  tab.click("Next: People")
  expect tab.is_focused(css("h2"))
  expect tab.texts(css(".person h3")) == ["Ann Lee"]
  expect tab.texts(css(".person dt")) == ["Through Top", "Directly", "In all, exactly 3/10"]
  expect tab.texts(css(".person dd")) == ["25% × 80% = 20%", "10%", "30%"]
  expect tab.texts(css(".others summary")) == ["Bo Wu, 24%"]
}

test "sections follow the threshold, and details stay with their person" {
  tab = two_layers()
  fill_in_ann(tab)
  set_threshold(tab, "30")
  expect tab.count(css(".person")) == 0
  set_threshold(tab, "20")
  tab.reload()
  tab.click("People")
  expect tab.texts(css(".person .badge")) == ["Complete", "4 to fill in"]
  expect tab.value("Nationality of Ann Lee") == "Irish" and tab.value("Nationality of Bo Wu") == ""
}

test "a date of birth in the future is pointed out" {
  tab = two_layers()
  fill_in_ann(tab)
  tab.type("Date of birth of Ann Lee", "2980-03-09")
  expect tab.is_visible("Enter a date from 1900 to today.") and tab.is_visible("1 to fill in")
}

test "an empty form says that there's nobody to ask about" {
  tab = start_form()
  tab.click("People")
  expect tab.is_visible("Nobody listed so far owns more than 25%, so there are no details to give.")
}

test "the latest date of birth moves on while the page is open" {
  tab = open_tab("/")  // A test's clock starts on March 1.
  tab.click("People")
  wait(24h)
  expect tab.attribute("Date of birth of Jonas Berg", "max") == "2027-03-02"
}
