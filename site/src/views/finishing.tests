import json
import test_tabs { BrowserTab, css, open_tab, wait }
import ../steps {
  add_company, add_manager_with_details, add_person, fill_in_ann, name_signer, ready_to_sign,
  set_threshold, sign, sign_and_download, start_form, two_layers,
}

with test_tabs

test "a signature outlasts a reload, but not a change" {
  tab = ready_to_sign()
  sign(tab)
  tab.reload()
  expect tab.is_visible("The declaration is finished")
    and tab.texts(css(".signature")) == ["A. Lee"]
  tab.click("Shareholders")
  set_threshold(tab, "25")
  expect tab.is_disabled("Undo")
  set_threshold(tab, "26")
  expect tab.is_visible("That changed the declaration, so it needs signing again.")
  tab.click("Declaration")
  expect tab.texts(css(".signature")) == ["Not signed yet"]
  tab.click("Undo")
  expect tab.texts(css(".signature")) == ["A. Lee"]
}

test "each kind of change takes away the signature" {
  tab = ready_to_sign()
  sign(tab)
  for kind in Change.all {
    tab.click("Shareholders")
    make_change(tab, kind)
    tab.click("Declaration")
    expect (kind, tab.texts(css(".signature"))[0]) == (kind, "Not signed yet")
    tab.click("Undo")
    expect tab.texts(css(".signature")) == ["A. Lee"]
  }
}

type Change = add | remove | stake | rename | combine | rule | details

fn make_change(tab: BrowserTab, kind: Change) {
  match kind {
    :add => add_person(tab, "Cy", "1", "Top")
    :remove => tab.click("Remove Bo Wu from Top")
    :stake => tab.type("Stake of Bo Wu in Top", "29%")
    :rename | :combine => {
      tab.click("Correct Bo Wu in Top")
      tab.type("Name", if kind == :rename { "Cy" } else { "Ann Lee" })
      tab.press("enter")
    }
    :rule => tab.type("Threshold rule", "at least")
    :details => {
      tab.click("People")
      tab.click("Yes")
    }
  }
}

test "a change in another tab takes away the signature in this one" {
  (first, second) = (ready_to_sign(), open_tab("/"))
  first.click("Sign and finish")
  second.type("Stake of Bo Wu in Top", "29%")
  expect first.texts(css(".signature")) == ["Not signed yet"]
  expect not first.is_visible("Download as JSON")
}

test "a circle blocks finishing until it's broken" {
  tab = ready_to_sign()
  tab.click("Shareholders")
  add_company(tab, "Shop", "1", "Top")
  tab.click("Declaration")
  expect tab.texts(css(".chore"))
    == ["Circular ownership: Shop owns part of Top, which owns part of Shop."]
  tab.press_in("Your full name", "enter")
  expect tab.is_disabled("Sign and finish")
  tab.click(css(".chore"))
  tab.click("Remove Shop from Top")
  tab.click("Declaration")
  expect tab.is_enabled("Sign and finish")
}

test "each thing that's left to do leads to its place" {
  tab = two_layers()
  tab.type("Stake of Bo Wu in Top", "")
  tab.type("Stake of Ann Lee in Shop", "21")
  tab.click("Declaration")
  expect tab.texts(css(".chore")) == [
    "The stake of Bo Wu in Top needs correcting.",
    "The stakes in Shop add up to 101%.",
    "The details of Ann Lee aren't complete.",
  ]
  tab.click("The details of Ann Lee aren't complete.")
  expect tab.is_focused(css(".person"))
  tab.click("Declaration")
  tab.click(css(".chore", text: "The stake of Bo Wu in Top needs correcting."))
  expect tab.is_focused("Stake of Bo Wu in Top")
}

test "a shareholder who was typed but not added blocks finishing" {
  tab = ready_to_sign()
  tab.click("Shareholders")
  tab.click("Add a person to Top")
  tab.type("Full name", "Cy")
  tab.click("Declaration")
  expect tab.is_disabled("Sign and finish")
  tab.click("A shareholder of Top is typed in, but not added.")
  expect tab.value("Full name") == "Cy"
}

test "a stake that was typed without a name blocks finishing" {
  tab = ready_to_sign()
  tab.click("Shareholders")
  tab.click("Add a person to Top")
  tab.type("Stake", "45")
  tab.click("Declaration")
  expect tab.is_disabled("Sign and finish")
}

test "a signature has the day of signing, however long the page is open" {
  tab = ready_to_sign()  // A test's clock starts on March 1.
  wait(24h)
  sign(tab)
  wait(24h)
  expect tab.is_visible("Signed on Mar 2, 2027") and tab.is_visible(css(".stamp", text: "Signed"))
}

test "a form with no shareholders can't be finished" {
  tab = start_form()
  tab.click("Declaration")
  expect tab.texts(css(".chore")) == ["No shareholders are listed."]
}

test "a saved signature doesn't count once a circle is written into the storage" {
  tab = ready_to_sign()
  sign(tab)
  saved = tab.stored(:local, "application") else panic("it's saved")
  tab.store(:local, "application", saved.replace(`"company":2,"owner":4`, `"company":2,"owner":0`))
  expect tab.texts(css(".signature")) == ["Not signed yet"]
    and tab.has_text(css(".chore"), "Circular")
  expect tab.is_visible(css(".stamp", text: "Draft"))
}

test "the download has exact shares, and details only for those who own enough" {
  tab = ready_to_sign()
  sent = json.parse(sign_and_download(tab))
  names = ["business", "signed_by", "threshold", "threshold_rule", "unexplained"]
  expect names.map(name => "{sent.at(name).text()}")
    == ["Shop", "A. Lee", "1/4", "more_than", "23/50"]

  (ann, bo) = (sent.at("people").item(0), sent.at("people").item(1))
  expect ann.at("share").text() == "3/10" and ann.at("details").at("born").text() == "1960-03-09"
  expect bo.at("share").text() == "6/25" and bo.at("details").at("born").as_text() is none

  last = sent.at("holdings").item(3)
  expect ["owner", "stake", "company"].map(name => "{last.at(name).text()}")
    == ["Bo Wu", "3/10", "Top"]
}

test "a printout has the declaration without the controls" {
  set_time_limit(120s)  // Printing needs Chromium, which is slow.
  tab = ready_to_sign()
  sign(tab)
  expect tab.is_visible("Print or save as PDF") and tab.is_visible("New form")
  tab.set_printing(true)
  expect tab.is_visible("1 Quay Street")
  expect not tab.is_visible("Print or save as PDF") and not tab.is_visible("New form")
}

test "the download follows the threshold, and leaves out details that are no longer needed" {
  tab = ready_to_sign()
  tab.click("People")
  tab.type("Threshold rule", "at least")
  set_threshold(tab, "1/3")
  add_manager_with_details(tab)
  tab.type("Home address of Flo Ito", "2 Mill Lane")
  text = sign_and_download(tab)
  sent = json.parse(text)
  expect sent.at("threshold").text() == "1/3" and sent.at("threshold_rule").text() == "at_least"
  expect not text.contains("Quay")
}

test "a signature just after midnight has the new day" {
  tab = ready_to_sign()
  wait(14h + 59m + 50s)  // A test's clock starts at 09:00.
  tab.reload()
  tab.click("Declaration")
  wait(20s)
  sign(tab)
  expect tab.is_visible("Signed on Mar 2, 2027")
}

test "Undo after signing takes back just the signature" {
  tab = ready_to_sign()
  sign(tab)
  tab.click("Undo")
  expect tab.texts(css(".signature")) == ["Not signed yet"]
  expect tab.value("Your full name") == "A. Lee"
}

test "the download has the holdings of a business that's wholly owned" {
  tab = start_form()
  add_company(tab, "Top", "100", "Shop")
  add_person(tab, "Ann Lee", "100", "Top")
  fill_in_ann(tab)
  name_signer(tab, "A. Lee")
  expect json.parse(sign_and_download(tab)).at("holdings").json()
    == [
      `[{"owner":"Top","stake":"1","company":"Shop"},`,
      `{"owner":"Ann Lee","stake":"1","company":"Top"}]`,
    ].join("")
}
