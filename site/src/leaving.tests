import test_tabs { open_tab, wait }

with test_tabs

// Each field that takes typing, with what to click to reach it in the example, and what to type.
const fields: List<(Text, Text, Text)> = [
  ("Shareholders", "Name of the business", "Inn"),
  ("Shareholders", "Threshold", "1/5"),
  ("Shareholders", "Stake of Mei Tanaka in Tidewater Capital", "1/5"),
  ("Add a person to Tidewater Capital", "Full name", "Cy"),
  ("Add a company to Tidewater Capital", "Company name", "Far"),
  ("Add a person to Tidewater Capital", "Stake", "5"),
  ("Correct Mei Tanaka in Tidewater Capital", "Name", "May"),
  ("People", "Date of birth of Amara Okafor", "1980-03-09"),
  ("People", "Nationality of Amara Okafor", "Lao"),
  ("People", "Home address of Amara Okafor", "Ely"),
  ("Declaration", "Note on the unexplained share (optional)", "Ask"),
  ("Declaration", "Your full name", "Al"),
]

test "the browser asks before a reload just when that would lose what's been typed" {
  (way, field, text) = fields[each(0..fields.size)]
  tab = open_tab("/")
  tab.click(way)
  tab.type(field, text)
  tab.reload()

  // Until someone scrolls by hand, Chromium jumps to the old place as soon as a step is that long.
  tab.press("home")
  wait(1s)
  tab.click(way)
  is_lost = tab.value(field) != text
  expect (field, tab.browser_messages().has("Leave site?")) == (field, is_lost)
}

test "the browser doesn't ask before a reload once the typing has been taken" {
  tab = open_tab("/")
  tab.type(each("Name of the business", "Threshold"), "30")
  tab.press(each("enter", "tab"))
  tab.reload()
  expect tab.browser_messages().is_empty()
}
