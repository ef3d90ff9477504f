// Where typing in a shareholder and typing in a role are alike, and where they differ.
import test_tabs { BrowserTab, css }
import ./steps { add_company, add_person, name_controller, start_form }

with test_tabs

fn ann_and_top() -> BrowserTab {
  tab = start_form()
  add_person(tab, "Ann Lee", "60", "Shop")
  add_company(tab, "Top", "20", "Shop")
  add_person(tab, "Bo Wu", "50", "Top")
  tab
}

fn hint_for(tab: BrowserTab, name: Str) -> List<Text> {
  tab.type("Full name", name)
  tab.texts(css(".entry small"))
}

test "a shareholder's entry offers Done while it's blank, and says who has a name already" {
  tab = ann_and_top()
  tab.click("Add a person to Shop")
  expect tab.texts(css(".entry .row button")) == ["Add", "Done"]
  expect hint_for(tab, "bo wu") == ["Bo Wu is already in the form, and counts as the same person."]
  expect hint_for(tab, "top") == ["A company in this form already has that name."]
  expect tab.texts(css(".entry .row button")) == ["Add", "Cancel"]
}

test "a new company with a person's name isn't said to be that person" {
  tab = ann_and_top()
  tab.click("Add a person to Shop")
  tab.click("Company")
  tab.type("Company name", "bo wu")
  expect tab.texts(css(".entry small")) == ["A person in this form already has that name."]
  tab.click("Cancel")
  expect tab.is_focused("Add a company to Shop")
}

test "a role's entry offers Cancel even while it's blank, and says who has a name already" {
  tab = ann_and_top()
  tab.click("People")
  tab.click("Name someone who controls it")
  expect tab.texts(css(".entry :is(small, .row button)"))
    == ["It can be a shareholder, or someone new.", "Add", "Cancel"]
  expect hint_for(tab, "bo wu") == ["Bo Wu is already in the form, and counts as the same person."]
  expect hint_for(tab, "top") == ["That's a company, and only a person can have a role."]
}

test "adding a shareholder leaves a blank entry open, with the focus on its name" {
  tab = ann_and_top()
  tab.click("Add a person to Shop")
  tab.type("Full name", "Cy Diaz")
  tab.type("Stake", "5")
  tab.press("enter")
  expect tab.value("Stake of Cy Diaz in Shop") == "5%"
  expect tab.value("Full name") == "" and tab.value("Stake") == "" and tab.is_focused("Full name")
}

test "giving a role closes its entry, and puts the focus on the button that opens one" {
  tab = ann_and_top()
  tab.click("People")
  name_controller(tab, "Cy Diaz", "Veto")
  expect tab.value("Means of control of Cy Diaz") == "Veto"
  expect tab.count(css(".entry")) == 0 and tab.is_focused("Name someone who controls it")
}

test "when two companies with open entries are combined, the kept one's stands unless it's blank" {
  (under_top, name, stake) = each(("", "Ann Lee", "100"), ("Bo Wu", "Bo Wu", ""))
  tab = start_form()
  add_company(tab, "Top", "40", "Shop")
  add_company(tab, "Tpo", "20", "Shop")
  add_person(tab, "Cy Diaz", "40", "Shop")
  tab.click("Add a person to Tpo")
  tab.type("Full name", "Ann Lee")
  tab.type("Stake", "100")
  tab.click("Add a person to Top")
  if under_top != "" {
    tab.type(css("[aria-label='New shareholder of Top'] [role=combobox]"), under_top)
  }

  tab.click("Correct Tpo in Shop")
  tab.type("Name", "Top")
  tab.click("Combine")
  expect tab.count(css(".entry")) == 1
  expect tab.value("Full name") == name and tab.value("Stake") == stake
}
