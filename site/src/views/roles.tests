import test_tabs { BrowserTab, css, open_tab, role }
import ../rules/listing { listing }
import ../steps { fill_in, name_controller, open_example, open_people, sign_and_download }

with test_tabs

fn ann_and_bo() -> BrowserTab {
  tab = open_people(listing(["Ann Lee, 90, Shop Ltd", "Bo Wu, 10, Shop Ltd"]))
  fill_in(tab, "Ann Lee")
  tab
}

test "a controller with a shareholder's name is asked about once, and can be combined" {
  tab = ann_and_bo()
  name_controller(tab, "B. Wu", "Appoints the board")
  question = "Are Bo Wu and B. Wu the same person?"
  expect tab.texts(css(".doubt span")) == [question]
  fill_in(tab, "B. Wu")
  tab.click("Declaration")
  expect tab.texts(css(".finishing :is(.chore, .doubt span)")) == [question]
  expect tab.is_disabled("Sign and finish")

  tab.click("Yes, combine them")
  sent = sign_and_download(tab)
  expect tab.texts(css("h4")) == ["Ann Lee", "Bo Wu"] and not sent.contains("B. Wu")
  expect sent.contains(
    `"share":"9/10","controlled_stake":"9/10","grounds":["ownership","control"],`
  )
  expect sent.contains(
    `"Bo Wu","share":"1/10","controlled_stake":"1/10","grounds":["other_control"],"control_description":"Appoints the board","details":{`
  )
}

test "someone stays until both their holding and their role are gone, and Undo brings them back" {
  tab = ann_and_bo()
  name_controller(tab, "bo wu", "Appoints the board")
  tab.type("Nationality of Bo Wu", "Lao")
  tab.click("Shareholders")
  tab.click("Remove Bo Wu from Shop Ltd")
  tab.click("People")
  expect tab.value("Nationality of Bo Wu") == "Lao"
  expect tab.texts(css(".shares :is(.name, .share)")) == ["Ann Lee", "90%", "Unexplained", "10%"]

  tab.click("Remove Bo Wu from Control by other means")
  saved = tab.stored(:local, "application") else panic("it's saved")
  expect not saved.contains("Bo Wu") and not saved.contains("Lao")
  expect tab.texts(css(".person h3")) == ["Ann Lee"]
  tab.click("Undo")
  expect tab.value("Nationality of Bo Wu") == "Lao"
  expect tab.value("Means of control of Bo Wu") == "Appoints the board"
}

test "a role needs a person and a description" {
  tab = ann_and_bo()
  name_controller(tab, "Shop Ltd", " ")
  expect tab.texts(css(".entry .danger")) == ["Say how they control the business."]
  tab.type("Means of control", "Veto")
  tab.press("enter")
  expect tab.texts(css(".entry .danger"))
    == ["That's a company, and only a person can have a role."]
  tab.type("Full name", "a")
  tab.click(role(:option, "Ann Lee"))
  tab.press("enter")

  tab.type("Means of control of Ann Lee", "")
  tab.click("Declaration")
  expect tab.is_disabled("Sign and finish")
  tab.click("Say how Ann Lee controls the business.")
  expect tab.is_focused("Means of control of Ann Lee")
  tab.click("Undo")
  expect tab.value("Means of control of Ann Lee") == "Veto"
}

test "a controller's name can be corrected or combined, but they can't become a company" {
  tab = ann_and_bo()
  name_controller(tab, "Di Ray", "Veto")
  for name in ["Di Roy", "Bo Wu"] {
    tab.click(css(".role [aria-label^=Correct]"))
    tab.type("Name", name)
    tab.press("enter")
    expect tab.texts(css(".person h3")) == ["Ann Lee", name] and tab.count(css("dialog")) == 0
  }

  tab.click("Shareholders")
  tab.click("Correct Bo Wu in Shop Ltd")
  tab.click("Company")
  tab.click("Save")
  expect tab.is_visible("A company can't have a role. Remove their role on the People step first.")
}

test "a half-typed role holds up signing, a reload and a new form, and doesn't pass to that form" {
  tab = ann_and_bo()
  field = each("Full name", "Means of control")
  tab.click("Name someone who controls it")
  tab.type(field, "Di")
  tab.click("Declaration")
  expect tab.is_disabled("Sign and finish")
  tab.click("Someone who controls by other means is typed in, but not added.")
  expect tab.value(field) == "Di"

  if field == "Full name" {
    tab.reload()
    expect tab.browser_messages() == ["Leave site?"]
  } else {
    open_example(tab, "Going in circles")
    tab.click("Replace")
    expect tab.count(css(".entry")) == 0
  }
}

test "two tabs can name people at once, and a correction is dropped if the other removes them" {
  (first, second) = (ann_and_bo(), open_tab("/"))
  first.click("Name someone who controls it")
  first.type("Full name", "Di Roy")
  first.type("Means of control", "Veto")
  second.click("People")
  name_controller(second, "Ed Fox", "Loan")
  first.click("Add")
  expect second.texts(css(".role strong")) == ["Ed Fox", "Di Roy"]

  first.click("Correct Ed Fox in Control by other means")
  second.click("Remove Ed Fox from Control by other means")
  expect first.count(css("dialog")) == 0 and first.texts(css(".role strong")) == ["Di Roy"]
}

test "two controllers who are combined keep both descriptions, and either can be removed" {
  tab = ann_and_bo()
  name_controller(tab, "Bo Wu", "Veto")
  fill_in(tab, "Bo Wu")
  name_controller(tab, "B. Wu", "Loan")
  tab.click("Yes, combine them")
  expect tab.texts(css(".role strong")) == ["Bo Wu", "Bo Wu"]
  tab.click("Declaration")
  expect tab.texts(css(".grounds li")).last() == "Control by other means. How: Veto; Loan"

  tab.click("People")
  tab.click(css(".role:nth-of-type(1) [aria-label^=Remove]"))
  tab.click("Declaration")
  expect tab.texts(css(".grounds li")).last() == "Control by other means. How: Loan"
  expect tab.is_visible("Ready to sign") and tab.is_enabled("Sign and finish")
}
