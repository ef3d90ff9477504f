import test_tabs { BrowserTab, css, open_tab }
import ../steps { mark_traded, open_example, two_layers }

with test_tabs

fn owning_enough(tab: BrowserTab) -> List<Text> {
  tab.texts(css(".owner:has(.badge.primary) .name"))
}

test "each person is listed once with their sum, and then what's unexplained" {
  tab = two_layers()
  expect tab.texts(css(".shares .name")) == ["Ann Lee", "Bo Wu", "Unexplained"]
  expect tab.texts(css(".shares .share")) == ["30%", "24%", "46%"]
  expect tab.texts(css(".shares .ratio")) == ["3/10", "6/25", "23/50"]
  for (kind, width) in [("over", "30"), ("under", "24"), ("unexplained", "46")] {
    expect (tab.attribute(css(".bar .is-{kind}"), "style") else "").contains(width)
  }
}

test "the threshold can be typed, slid, or made to include the line" {
  tab = two_layers()
  expect owning_enough(tab) == ["Ann Lee"]
  tab.type("Threshold in whole percent", "24")
  expect owning_enough(tab) == ["Ann Lee"] and tab.value("Threshold") == "24%"
  tab.type("Threshold rule", "at least")
  expect owning_enough(tab) == ["Ann Lee", "Bo Wu"]
  tab.type("Threshold", "1/3")
  tab.press("enter")
  expect owning_enough(tab).is_empty() and tab.value("Threshold in whole percent") == "33"
}

test "a threshold that makes no sense is refused" {
  tab = open_tab("/")
  tab.type("Threshold", each("250", "", "lots"))
  tab.press("enter")
  expect tab.is_visible("The threshold has to be from 0% to 100%, so it's still 25%.")
  expect tab.value("Threshold") == "25%"
}

test "rounding moves nobody across the line" {
  tab = open_tab("/")
  open_example(tab, "Right on the line")
  expect tab.texts(css(".shares .share")) == ["≈50.00%", "≈25.001%", "25%", "0%"]
  expect owning_enough(tab) == ["Tomas Novak", "Ravi Menon"]
}

test "shares are called provisional while there's a circle" {
  tab = open_tab("/")
  expect tab.count(css(".provisional")) == 0
  open_example(tab, "Going in circles")
  expect tab.has_text(css(".provisional"), "provisional. Circular ownership: Alder Holdings owns")
}

test "the table has a badge for those whose details are needed for control, owners or not" {
  tab = open_tab("/")
  expect owning_enough(tab) == ["Jonas Berg", "Amara Okafor"]
  expect tab.texts(css(".owner:has(.control-badge) .name")) == ["Jonas Berg", "Mei Tanaka"]
  tab.type("Threshold in whole percent", "30")
  expect tab.texts(css(".owner:has(.control-badge) .name")) == ["Jonas Berg"]
}

test "a publicly traded company has its own part, after the people, and is no beneficial owner" {
  tab = two_layers()
  mark_traded(tab, "Top", "Nasdaq")
  expect tab.texts(css(".shares .name")) == ["Ann Lee", "Bo Wu", "Top", "Unexplained"]
  expect tab.texts(css(".shares .share")) == ["30%", "24%", "36%", "10%"]
  expect tab.texts(css(".owner:has(.is-traded) .badge")) == ["Publicly traded"]
  expect (tab.attribute(css(".bar .is-traded:nth-child(3)"), "style") else "").contains("36%")
}
