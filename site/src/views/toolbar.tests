import test_tabs { css, open_tab }
import ../steps { open_example, two_layers }

with test_tabs

test "a first visit shows an example, which gives way without a question" {
  tab = open_tab("/")
  expect tab.value("Name of the business") == "Harbor Coffee Ltd"
  open_example(tab, "Going in circles")
  tab.click("Start your own")
  expect tab.count(css(".holding")) == 0 and tab.is_focused("Name of the business")
  expect not tab.is_visible("Start your own")
}

test "an example is still called one after a change, but its lesson goes" {
  tab = open_tab("/")
  expect tab.has_text(css(".banner"), "Amara holds only 10%")
  tab.click("Remove Amara Okafor from Harbor Coffee Ltd")
  expect tab.has_text(css(".banner"), "This is an example. Change whatever you like")
}

test "someone's own work is only replaced once they agree, and Undo brings it back" {
  tab = two_layers()
  tab.click("Add a person to Shop")
  tab.click("New form")
  tab.press("escape")
  expect tab.count(css(".holding")) == 4
  tab.click("New form")
  tab.click("Replace")
  expect tab.count(css(".holding")) == 0 and tab.count(css(".entry")) == 0
  tab.click("Undo")
  expect tab.count(css(".holding")) == 4
}

test "a run of typing is one step, and so is removing a company with all behind it" {
  tab = two_layers()
  tab.type("Stake of Top in Shop", "7")
  tab.type("Stake of Top in Shop", "75")
  tab.click("Remove Top from Shop")
  tab.click("Undo")
  expect tab.value("Stake of Top in Shop") == "75%" and tab.count(css(".holding")) == 4
  tab.click("Undo")
  expect tab.value("Stake of Top in Shop") == "80%"
  tab.click("Redo")
  expect tab.value("Stake of Top in Shop") == "75%"
}

test "two tabs share the form, and Undo in one can't erase the other's work" {
  (first, second) = (two_layers(), open_tab("/"))
  first.click("Add a person to Top")
  second.click("Remove Top from Shop")
  expect first.count(css(".holding")) == 1 and first.is_disabled("Undo")
  second.click("Undo")
  expect first.count(css(".holding")) == 4 and first.count(css(".entry")) == 0
}

test "the form still works when the browser won't save it" {
  tab = two_layers()
  tab.set_storage_full(true)
  tab.type("Stake of Top in Shop", "50.000")
  tab.type("Stake of Ann Lee in Shop", "11.000")
  expect tab.texts(css(".listed"))[0] == "39% not listed"
}

test "a half-typed shareholder is someone's own work too" {
  tab = open_tab("/")
  tab.click("Start your own")
  tab.click("Add a person to Your business")
  tab.type("Full name", "Cy")
  open_example(tab, "Going in circles")
  expect tab.is_visible("Replace this form?")
}

type Way = menu | undo | redo | other_tab

test "nothing that's half typed passes to another form, however that takes this one's place" {
  way = Way.all[each(0..Way.all.size)]
  tab = open_tab("/")
  open_example(tab, "Going in circles")
  open_example(tab, "Right on the line")
  tab.click("Undo")
  tab.click("Add a person to Carousel Toys Ltd")
  tab.type("Full name", "Cy")
  expect tab.count(css(".entry")) == 1
  match way {
    :menu => {
      tab.click("New form")
      tab.click("Replace")
    }
    :undo => tab.click("Undo")
    :redo => tab.click("Redo")
    :other_tab => open_tab("/").click("New form")
  }

  expect tab.count(css(".entry")) == 0
}

test "typing in another field, or after an Undo, is a step of its own" {
  tab = open_tab("/")
  (mei, elin) = ("Stake of Mei Tanaka in Tidewater Capital", "Stake of Elin Berg in Berg Family AB")
  tab.type(mei, "7%")
  for stake in ["2%", "3%"] {
    tab.type(elin, stake)
    tab.click("Undo")
    expect tab.value(mei) == "7%" and tab.value(elin) == "20%"
  }
}
