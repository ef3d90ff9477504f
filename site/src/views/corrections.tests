import json
import test_tabs { BrowserTab, css, open_tab }
import ../rules/listing { listing, two_smiths }
import ../steps {
  add_company, add_manager_with_details, add_person, fill_in, name_signer, open_example,
  open_people, sign, sign_and_download, start_form, two_layers,
}

with test_tabs

test "a name is corrected everywhere" {
  tab = two_layers()
  tab.click("Correct Ann Lee in Top")
  tab.type("Name", "Top")
  tab.click("Save")
  expect tab.is_visible("A company in this form already has that name.")
  tab.type("Name", "Anna Li")
  tab.click("Save")
  expect tab.texts(css(".holding strong")) == ["Anna Li", "Top", "Anna Li", "Bo Wu"]
}

test "a person who turns out to be a company opens a section" {
  tab = two_layers()
  tab.click("Correct Bo Wu in Top")
  tab.click("Company")
  tab.click("Save")
  expect tab.texts(css(".company h3")) == ["Shop", "Top", "Bo Wu"]
  expect tab.texts(css(".shares .share")) == ["30%", "70%"]
}

test "taking another person's name combines the two" {
  tab = two_layers()
  tab.click("Correct Bo Wu in Top")
  tab.type("Name", "ann lee")
  tab.click("Combine")
  expect tab.texts(css(".shares .share")) == ["54%", "46%"] and tab.count(css("dialog")) == 0
}

test "a likely double is asked about, and their shares add up if it is one" {
  tab = two_layers()
  add_person(tab, "B. Wu", "2", "Shop")
  expect tab.is_visible("Are Bo Wu and B. Wu the same person?")
  tab.click("Declaration")
  tab.click("Yes, add up their shares")
  expect tab.texts(css(".shares .share")) == ["30%", "26%", "44%"]
  expect tab.texts(css("h4")) == ["Ann Lee", "Bo Wu"]
}

test "two people who have been told apart aren't asked about again" {
  tab = two_layers()
  add_person(tab, "B. Wu", "2", "Shop")
  tab.click("No, they're different")
  tab.reload()
  expect tab.count(css(".doubt")) == 0
  expect tab.texts(css(".shares .share")) == ["30%", "24%", "2%", "44%"]
}

test "a correction is dropped if another tab combines that person with someone else" {
  (first, second) = (two_layers(), open_tab("/"))
  first.click("Correct Bo Wu in Top")
  second.click("Correct Bo Wu in Top")
  second.type("Name", "Ann Lee")
  second.click("Combine")
  expect first.count(css("dialog")) == 0
}

test "someone who is corrected to a company isn't combined with a person of that name" {
  tab = two_layers()
  tab.click("Correct Bo Wu in Top")
  tab.click("Company")
  tab.type("Name", "Ann Lee")
  tab.press("enter")
  expect tab.is_visible("A person in this form already has that name.")
  tab.click("Cancel")
  expect tab.texts(css(".shares .share")) == ["30%", "24%", "46%"]
}

test "a new person with a company's name isn't said to be that company" {
  tab = two_layers()
  tab.click("Add a person to Top")
  tab.type("Full name", "Shop")
  expect tab.texts(css(".entry small")) == ["A company in this form already has that name."]
}

test "a correction isn't made to someone else after another tab replaces the form" {
  (first, second) = (open_tab("/"), open_tab("/"))
  first.click("Correct Amara Okafor in Harbor Coffee Ltd")
  open_example(second, "Going in circles")
  first.press("enter")
  expect first.texts(css(".holding strong"))[0] == "Lena Fischer"
}

test "the details that were given go to the entry that's kept" {
  tab = open_tab("/")
  tab.click("Correct Jonas Berg in Berg Family AB")
  tab.type("Name", "Elin Berg")
  tab.click("Combine")
  tab.click("People")
  expect tab.value("Nationality of Elin Berg") == "Swedish"
}

test "telling two people apart doesn't answer for a third" {
  tab = open_tab("/")
  add_person(tab, "Mei A Tanaka", "1", "Tidewater Capital")
  tab.click("No, they're different")
  add_person(tab, "Tanaka Mei", "1", "Tidewater Capital")
  expect tab.texts(css(".doubt span")) == [
    "Are Mei Tanaka and Tanaka Mei the same person?",
    "Are Mei A Tanaka and Tanaka Mei the same person?",
  ]
}

// Bo Wu has 24%, and B. Wu has 5%.
fn split_person() -> BrowserTab {
  tab = start_form()
  add_person(tab, "Bo Wu", "24", "Shop")
  add_person(tab, "B. Wu", "5", "Shop")
  add_manager_with_details(tab)
  name_signer(tab, "Cy Diaz")
  tab
}

test "a question about two people blocks finishing, and either answer settles it" {
  tab = split_person()
  expect tab.is_disabled("Sign and finish") and tab.is_visible("Before you can finish")
  expect tab.texts(css(".finishing :is(.chore, .doubt span)"))
    == ["Are Bo Wu and B. Wu the same person?"]

  tab.click("Shareholders")
  tab.click("Yes, add up their shares")
  tab.click("Declaration")
  expect tab.texts(css(".shares .share")) == ["29%", "71%"]
  expect tab.texts(css(".chore")) == ["The details of Bo Wu aren't complete."]

  tab.click("Undo")
  tab.click("No, they're different")
  sign(tab)
  expect tab.is_visible("The declaration is finished")
}

test "the declaration, its printout and the download name two who were told apart" {
  set_time_limit(120s)  // Printing needs Chromium, which is slow.
  tab = split_person()
  expect not tab.is_visible("Similar names")
  tab.click("No, they're different")
  pair = json.parse(sign_and_download(tab)).at("declared_different").item(0)
  expect pair.at("first").text() == "Bo Wu" and pair.at("second").text() == "B. Wu"

  tab.set_printing(true)
  expect tab.is_visible("Similar names")
  expect tab.texts(css(".told-apart li"))
    == ["Bo Wu and B. Wu were declared to be different people."]
}

test "a pair isn't mentioned once one of them is removed, or their names are no longer alike" {
  tab = split_person()
  tab.click("No, they're different")
  tab.click("Shareholders")
  if each(true, false) {
    tab.click("Remove B. Wu from Shop")
  } else {
    tab.click("Correct B. Wu in Shop")
    tab.type("Name", "Li Wu")
    tab.click("Save")
  }

  expect sign_and_download(tab).contains(`"declared_different":[]`)
  expect not tab.is_visible("Similar names")
}

// "Top Ltd" has 30% directly, and "Top Ltd." has 40% × 70% = 28%. Ann holds half of the first.
fn split_company() -> BrowserTab {
  tab = start_form()
  add_company(tab, "Top Ltd", "30", "Shop")
  add_company(tab, "Mid", "70", "Shop")
  add_company(tab, "Top Ltd.", "40", "Mid")
  add_person(tab, "Ann Lee", "50", "Top Ltd")
  add_manager_with_details(tab)
  name_signer(tab, "Cy Diaz")
  tab
}

test "a question about two companies blocks finishing, and either answer settles it" {
  tab = split_company()
  expect tab.is_disabled("Sign and finish")
  expect tab.texts(css(".finishing :is(.chore, .doubt span)"))
    == ["Are Top Ltd and Top Ltd. the same company?"]

  tab.click("Shareholders")
  expect tab.has_text("Shareholders of Mid", "Are Top Ltd and Top Ltd. the same company?")
  tab.click("Yes, add up their shares")
  expect tab.texts(css(".company h3")) == ["Shop", "Top Ltd", "Mid"]
  expect tab.texts(css(".position"))[1] == "Layer 1 · owns 58% of the business"
  tab.click("Declaration")
  expect tab.texts(css(".shares .share")) == ["29%", "71%"]
  expect tab.texts(css(".unexplained li")) == [
    "29% stops at Top Ltd, where 50% of the shares aren't listed.",
    "42% stops at Mid, where 60% of the shares aren't listed.",
  ]
  expect tab.texts(css(".chore")) == ["The details of Ann Lee aren't complete."]

  tab.click("Undo")
  tab.click("No, they're different")
  sign(tab)
  expect tab.texts(css(".stamp")) == ["Signed"]
  expect tab.texts(css(".shares .share")) == ["15%", "85%"]
  expect tab.texts(css(".told-apart li"))
    == ["Top Ltd and Top Ltd. were declared to be different companies."]
}

test "a stray full stop doesn't hide a circle through the business" {
  tab = start_form()
  add_company(tab, "Top", "60", "Shop")
  add_company(tab, "Shop.", "50", "Top")
  expect tab.is_visible("Are Shop and Shop. the same company?")
  tab.click("Yes, add up their shares")
  expect tab.value("Name of the business") == "Shop"
  name_signer(tab, "Cy Diaz")
  expect tab.texts(css(".chore")) == [
    "Circular ownership: Shop owns part of Top, which owns part of Shop.",
    "Nobody else qualifies, so name a senior manager.",
  ]
  expect tab.is_disabled("Sign and finish")
}

test "two companies that both have shareholders are combined only once one list is removed" {
  tab = split_company()
  tab.click("Shareholders")
  add_person(tab, "Cy Diaz", "100", "Top Ltd.")
  tab.click("Declaration")
  saved = tab.stored(:local, "application")
  tab.click("Yes, add up their shares")
  expect tab.texts(css(".doubt small"))
    == ["Both have shareholders listed. Remove one of the two lists first."]
  expect tab.stored(:local, "application") == saved
  expect tab.texts(css(".shares .name")) == ["Cy Diaz", "Ann Lee", "Unexplained"]
  expect tab.texts(css(".shares .share")) == ["28%", "15%", "57%"]
  expect tab.texts(css(".doubt span")) == ["Are Top Ltd and Top Ltd. the same company?"]

  tab.click("Shareholders")
  tab.click("Yes, add up their shares")
  expect tab.count(css(".doubt small")) == 1
  tab.click("Remove Ann Lee from Top Ltd")
  expect tab.count(css(".doubt small")) == 0
  tab.click("Yes, add up their shares")
  expect tab.texts(css(".company h3")) == ["Shop", "Top Ltd.", "Mid"]
  expect tab.texts(css(".shares .share")) == ["58%", "42%"]
}

test "of two companies with no shareholders, the first is kept, with the stakes of both" {
  tab = start_form()
  add_company(tab, "North Light", "20", "Shop")
  add_company(tab, "Northlight", "30", "Shop")
  tab.click("Yes, add up their shares")
  add_person(tab, "Ann Lee", "100", "North Light")
  expect tab.texts(css(".holding strong")) == ["North Light", "North Light", "Ann Lee"]
  expect tab.texts(css(".shares .share")) == ["50%", "50%"]
}

test "a half-typed shareholder isn't lost when two companies are combined by answering yes" {
  tab = split_company()
  tab.click("Shareholders")
  tab.click("Add a person to Top Ltd.")
  tab.type("Full name", "Bo Wu")
  tab.click("Declaration")
  tab.click("Yes, add up their shares")
  tab.click("A shareholder of Top Ltd is typed in, but not added.")
  expect tab.value("Full name") == "Bo Wu"
}

test "a half-typed shareholder isn't lost when two companies are combined by correcting a name" {
  tab = open_people(listing([
    "Top Ltd, 40, Shop Ltd",
    "Tpo Ltd, 20, Shop Ltd",
    "Cy Diaz, 40, Shop Ltd",
  ]))
  fill_in(tab, "Cy Diaz")
  tab.click("Shareholders")
  tab.click("Add a person to Tpo Ltd")
  tab.type("Full name", "Ann Lee")
  tab.type("Stake", "100")
  tab.click("Correct Tpo Ltd in Shop Ltd")
  tab.type("Name", "Top Ltd")
  tab.click("Combine")
  tab.click("Declaration")
  expect tab.is_disabled("Sign and finish")
  tab.click("A shareholder of Top Ltd is typed in, but not added.")
  tab.click("Add")
  expect tab.texts(css(".shares :is(.name, .share)"))[..2] == ["Ann Lee", "60%"]
}

test "a question that's answered in one tab goes from the other" {
  (first, second) = (split_company(), open_tab("/"))
  expect first.count(css(".doubt")) == 1
  second.click(each("Yes, add up their shares", "No, they're different"))
  expect first.count(css(".doubt")) == 0 and not first.screen().contains("the same company")
  expect first.texts(css(".shares .share")) == second.texts(css(".shares .share"))
}

test "a title doesn't split an owner in two" {
  tab = open_people(two_smiths())
  fill_in(tab, "Cy Diaz")
  tab.click("Declaration")
  expect tab.texts(css(".finishing :is(.chore, .doubt span)"))
    == ["Are John Smith and Mr John Smith the same person?"]
  expect tab.is_disabled("Sign and finish")
  tab.click("Yes, add up their shares")
  expect tab.texts(css(".shares .name"))[..2] == ["Cy Diaz", "John Smith"]
  expect tab.texts(css(".shares .share")) == ["55%", "30%", "15%", "0%"]
  expect tab.texts(css(".chore")) == ["The details of John Smith aren't complete."]
}
