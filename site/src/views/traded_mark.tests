import test_tabs { BrowserTab, css, open_tab }
import ../steps { add_company, add_person, fill_in_ann, mark_traded, name_signer, sign, start_form }

with test_tabs

fn ann_and_a_bank() -> BrowserTab {
  tab = start_form()
  add_person(tab, "Ann Lee", "60", "Shop")
  add_company(tab, "Big Bank plc", "40", "Shop")
  tab
}

fn unexplained(tab: BrowserTab) -> Text? { tab.texts(css(".shares .share")).last() }

test "a marked company demands no shareholders, and a blank exchange holds up signing" {
  tab = ann_and_a_bank()
  demand = "Nobody is listed yet. Add its first shareholder."
  expect tab.is_visible(demand)
  expect tab.count(css("[type=checkbox]")) == 1 and not tab.is_visible("Publicly traded: Shop")
  mark_traded(tab, "Big Bank plc", each("", "   "))
  expect not tab.is_visible(demand) and tab.is_visible("Add a person to Big Bank plc")

  fill_in_ann(tab)
  name_signer(tab, "Al")
  expect tab.is_disabled("Sign and finish")
  expect tab.texts(css(".chore")) == ["Name the exchange where Big Bank plc is traded."]
  tab.click(css(".chore"))
  expect tab.is_focused("Exchange of Big Bank plc")
  tab.type("Exchange of Big Bank plc", "Nasdaq")
  sign(tab)
  expect tab.texts(css(".stamp")) == ["Signed"]
}

test "a mark stays when the name is corrected, and leaves with the company" {
  tab = ann_and_a_bank()
  mark_traded(tab, "Big Bank plc", "Nasdaq")
  tab.click("Correct Big Bank plc in Shop")
  tab.type("Name", "Big Bank Group plc")
  tab.click("Save")
  expect tab.is_checked("Publicly traded: Big Bank Group plc")
  expect tab.value("Exchange of Big Bank Group plc") == "Nasdaq" and unexplained(tab) == "0%"

  tab.click("Remove Big Bank Group plc from Shop")
  add_company(tab, "Big Bank Group plc", "40", "Shop")
  expect not tab.is_checked("Publicly traded: Big Bank Group plc") and unexplained(tab) == "40%"
}

test "typing an exchange is undone as one step, and the mark as another" {
  tab = ann_and_a_bank()
  mark_traded(tab, "Big Bank plc", "Nas")
  tab.type("Exchange of Big Bank plc", "Nasdaq")
  tab.click("Undo")
  expect tab.value("Exchange of Big Bank plc") == ""
  tab.click("Undo")
  expect not tab.is_checked("Publicly traded: Big Bank plc") and unexplained(tab) == "40%"
}

test "shareholders who were listed stay with the mark, and all is as before without it" {
  tab = open_tab("/")
  before = tab.texts(css(".company, .shares, .node"))
  rows = tab.texts(css(".company h3, .holding"))
  mark_traded(tab, "Northlight Holdings", "Nasdaq")
  expect tab.texts(css(".company h3, .holding")) == rows

  tab.reload()
  tab.click("Publicly traded: Northlight Holdings")
  expect tab.texts(css(".company, .shares, .node")) == before
}

test "a marked company's shareholders can be added, changed and removed" {
  tab = ann_and_a_bank()
  mark_traded(tab, "Big Bank plc", "Nasdaq")
  add_person(tab, "Bo Wu", "10", "Big Bank plc")
  expect tab.texts(css(".shares .share")) == ["60%", "4%", "36%", "0%"]
  expect tab.texts(css(".listed"))[1] == "10% listed, and the rest ends here"
  tab.type("Stake of Bo Wu in Big Bank plc", "25")
  expect tab.texts(css(".shares .share")) == ["60%", "10%", "30%", "0%"]
  tab.click("Remove Bo Wu from Big Bank plc")
  expect tab.texts(css(".shares .share")) == ["60%", "40%", "0%"]
  expect tab.texts(css(".listed"))[1] == "The chain ends here"
}

test "a half-typed shareholder outlasts the marking of their company, and holds up signing" {
  tab = ann_and_a_bank()
  tab.click("Add a person to Big Bank plc")
  tab.type("Stake", "5")
  mark_traded(tab, "Big Bank plc", "Nasdaq")
  tab.click("Declaration")
  expect tab.texts(css(".chore")) == [
    "The details of Ann Lee aren't complete.",
    "A shareholder of Big Bank plc is typed in, but not added.",
  ]
  tab.click("A shareholder of Big Bank plc is typed in, but not added.")
  expect tab.value("Stake") == "5"
}
