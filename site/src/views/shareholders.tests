import test_tabs { css, open_tab, role }
import ../steps { add_company, start_form, two_layers }

with test_tabs

test "a company opens a section, whose stakes are multiplied by its own" {
  tab = two_layers()
  tab.reload()
  expect tab.texts(css(".company h3")) == ["Shop", "Top"]
  expect tab.texts(css(".position")) == ["The business", "Layer 1 · owns 80% of the business"]
  expect tab.texts(css(".listed")) == ["10% not listed", "45% not listed"]
  expect tab.texts(css(".holding strong")) == ["Ann Lee", "Top", "Ann Lee", "Bo Wu"]
  expect tab.texts(css(".effect")) == [10, 80, 20, 24].map(share => "{share}% of the business")
}

test "a stake that's mistyped or too large is pointed out" {
  tab = two_layers()
  tab.type("Stake of Top in Shop", "8o")
  expect tab.is_visible("Write it like 25%, 1/3 or 250 of 1,000.")
  tab.type("Stake of Top in Shop", "95")
  expect tab.texts(css(".listed"))[0] == "105% listed, which is too much"
  tab.type("Stake of Top in Shop", "90")
  tab.press("enter")
  expect tab.texts(css(".listed"))[0] == "All 100% listed"
  expect tab.value("Stake of Top in Shop") == "90%"
}

test "an entry that's refused says why, and keeps what was typed" {
  tab = two_layers()
  tab.click("Add a person to Shop")
  tab.click("Add")
  expect tab.texts(css(".entry .danger")) == ["Enter a name."]
  tab.type("Full name", "ANN LEE")
  tab.press("enter")
  expect tab.texts(css(".entry .danger")) == ["Enter the stake."] and tab.is_focused("Stake")
  tab.type("Stake", "5")
  tab.press("enter")
  expect tab.is_visible("They're already listed here. Change their stake instead.")
  expect tab.value("Stake") == "5" and tab.count(css(".holding")) == 4
}

test "someone who is already in the form is offered, and the entry closes at 100%" {
  tab = two_layers()
  tab.click("Add a person to Shop")
  tab.type("Full name", "b")
  tab.click(role(:option, "Bo Wu"))
  expect tab.is_visible("Bo Wu is already in the form, and counts as the same person.")
  tab.type("Stake", "10")
  tab.press("enter")
  expect tab.count(css(".entry")) == 0 and tab.is_focused("Add a person to Shop")
}

test "a circle is named until it's broken" {
  tab = two_layers()
  add_company(tab, "Far B.V.", "5", "Top")
  add_company(tab, "Shop", "5", "Far B.V.")
  expect tab.has_text(
    css(".circle"),
    "Shop owns part of Far B.V., which owns part of Top, which owns part of Shop.",
  )
  expect tab.texts(css(".holding.circular strong")) == ["Top", "Far B.V.", "Shop"]
  tab.click("Remove Top from Shop")
  expect tab.count(css(".circle")) == 0 and tab.texts(css(".company h3")) == ["Shop"]
}

test "the business can't take a shareholder's name" {
  tab = two_layers()
  tab.type("Name of the business", "top")
  tab.press("enter")
  expect tab.is_visible("A company in this form already has that name.")
  expect tab.value("Name of the business") == "Shop"
}

test "each gauge shows how much of its company is listed" {
  tab = two_layers()
  tab.reload()
  (gauges, fills) = (tab.bounding_boxes(css(".gauge")), tab.bounding_boxes(css(".gauge > div")))
  expect [0, 1].map(at => (fills[at].width / gauges[at].width).round_to(2)) == [0.9, 0.55]
}

test "those who are already listed in a company aren't offered again" {
  tab = two_layers()
  tab.click("Add a person to Shop")
  tab.press("down")
  expect tab.texts(css("[role=option]")) == ["Bo Wu"]
}

test "a company that holds its own shares is named, and that holding carries nothing" {
  tab = two_layers()
  add_company(tab, "Top", "5", "Top")
  expect tab.has_text(css(".circle"), "Top owns part of itself.")
  expect tab.texts(css(".effect"))[4] == "Closes a circle"
}

test "the browser asks before a reload takes a half-typed shareholder" {
  tab = start_form()
  tab.click("Add a person to Shop")
  tab.type("Full name", "Cy")
  tab.type("Stake", "45")
  tab.click("Declaration")
  tab.reload()
  expect tab.browser_messages() == ["Leave site?"]
}

test "a removed person's details leave the browser's storage" {
  tab = open_tab("/")
  tab.click("Remove Elin Berg from Berg Family AB")
  expect tab.stored(:local, "application")?.contains("Gothenburg") == true
  tab.click("Remove Jonas Berg from Berg Family AB")
  expect tab.stored(:local, "application")?.contains("Gothenburg") == false
}
