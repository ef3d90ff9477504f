import test_tabs { css, open_tab }
import ../steps { add_company, mark_traded, open_example, set_threshold, two_layers }

with test_tabs

fn card(name: Str) -> Text { css(".node-name", text: name) }

test "the chart has each party once, with its share and its stakes" {
  tab = two_layers()
  expect tab.texts(css(".node-name"))
    == ["Shop", "Top", "Ann Lee", "Bo Wu", "Not listed", "Not listed"]
  expect tab.texts(css(".node-share")) == ["100%", "80%", "30%", "24%", "10%", "36%"]
  expect tab.texts(css(".node.is-over .node-name")) == ["Ann Lee"]
  expect tab.texts(css(".stake-label")) == ["10%", "80%", "25%", "30%", "10%", "45%"]
  expect (tab.attribute(css(".chart [role=img]"), "aria-label") else "").starts_with(
    "Ann Lee: 10% of Shop; Top: 80% of Shop; Ann Lee: 25% of Top; Bo Wu: 30% of Top"
  )
}

test "each ribbon runs from its owner down to its company" {
  tab = two_layers()
  cards = tab.bounding_boxes(css(".node rect"))
  ribbons = tab.bounding_boxes(css(".ribbon"))
  for at, (owner, company) in [(2, 0), (1, 0), (2, 1), (3, 1), (4, 0), (5, 1)] {
    (above, below, ribbon) = (cards[owner], cards[company], ribbons[at])
    expect (ribbon.y - (above.y + above.height)).abs() < 3.0
    expect (ribbon.y + ribbon.height - below.y).abs() < 3.0
    for end in [above, below] {
      expect ribbon.x < end.x + end.width and end.x < ribbon.x + ribbon.width
    }
  }
}

test "pointing at a person picks out their routes" {
  tab = two_layers()
  tab.hover(card("Bo Wu"))
  expect tab.texts(css(".dim .node-name")) == ["Ann Lee", "Not listed", "Not listed"]
  expect tab.count(css(".ribbon:not(.dim)")) == 2
  tab.hover("New form")
  expect tab.count(css(".dim")) == 0
}

test "circles are drawn, even a company that owns itself" {
  tab = open_tab("/")
  open_example(tab, "Going in circles")
  add_company(tab, "Alder Holdings", "1", "Alder Holdings")
  expect tab.texts(css(".stake-label.is-in_circle")) == ["50%", "70%"]
  expect tab.texts(css(".stake-label.is-closes_circle")) == ["100%", "1%"]
}

test "the chart picks out someone who is on the line only if the rule includes it" {
  tab = two_layers()
  set_threshold(tab, "24")
  expect tab.texts(css(".node.is-over .node-name")) == ["Ann Lee"]
  tab.type("Threshold rule", "at least")
  expect tab.texts(css(".node.is-over .node-name")) == ["Ann Lee", "Bo Wu"]
}

test "a stake that can't be read is drawn as unknown, and its part as not listed" {
  tab = two_layers()
  tab.type("Stake of Bo Wu in Top", "lots")
  expect tab.texts(css(".stake-label")) == ["10%", "80%", "25%", "?", "10%", "75%"]
}

test "the chart has a badge for those whose details are needed for control, owners or not" {
  tab = open_tab("/")
  expect tab.texts(css(".node.is-over .node-name")) == ["Jonas Berg", "Amara Okafor"]
  expect tab.texts(css(".node:has(.control-badge) .node-name")) == ["Jonas Berg", "Mei Tanaka"]
  expect (tab.attribute(css(".chart [role=img]"), "aria-label") else "").ends_with(
    "; Jonas Berg: details needed for control; Mei Tanaka: details needed for control"
  )
}

test "the chart marks a publicly traded company, and draws only its listed shareholders above it" {
  tab = two_layers()
  mark_traded(tab, "Top", "Nasdaq")
  expect tab.texts(css(".node-name")) == ["Shop", "Top", "Ann Lee", "Bo Wu", "Not listed"]
  expect tab.texts(css(".node-share")) == ["100%", "80%", "30%", "24%", "10%"]
  expect tab.texts(css(".node:has(.traded-badge) text")) == ["Top", "80%", "Publicly traded"]
  expect tab.attribute(css(".chart [role=img]"), "aria-label")
    == "Ann Lee: 10% of Shop; Top: 80% of Shop; Ann Lee: 25% of Top; Bo Wu: 30% of Top; "
      + "Not listed: 10% of Shop; Top: publicly traded"
}
