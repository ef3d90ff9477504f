// What a person does on the page, for the page tests.
import test_tabs { BrowserTab, open_tab }

pub fn start_form() -> BrowserTab {
  tab = open_tab("/")
  tab.click("Start your own")
  tab.type("Name of the business", "Shop")
  tab.press("enter")
  tab
}

pub fn open_example(tab: BrowserTab, title: Str) {
  tab.click("Examples")
  tab.click(title)
}

pub fn add_person(tab: BrowserTab, name: Str, stake: Str, to: Str) {
  tab.click("Add a person to {to}")
  tab.type("Full name", name)
  finish_entry(tab, stake)
}

pub fn add_company(tab: BrowserTab, name: Str, stake: Str, to: Str) {
  tab.click("Add a company to {to}")
  tab.type("Company name", name)
  finish_entry(tab, stake)
}

fn finish_entry(tab: BrowserTab, stake: Str) {
  tab.type("Stake", stake)
  tab.press("enter")
  if tab.is_visible("Done") { tab.click("Done") }
}

// Ann has 10% + 25% × 80% = 30%, and Bo has 30% × 80% = 24%. That leaves 46% unexplained, of which
// 10% is in Shop and 36% is in Top.
pub fn two_layers() -> BrowserTab {
  tab = start_form()
  add_person(tab, "Ann Lee", "10", "Shop")
  add_company(tab, "Top", "80", "Shop")
  add_person(tab, "ann  lee", "1/4", "Top")
  add_person(tab, "Bo Wu", "300 of 1,000", "Top")
  tab
}

pub fn set_threshold(tab: BrowserTab, line: Str) {
  tab.type("Threshold", line)
  tab.press("enter")
}

pub fn fill_in_ann(tab: BrowserTab) {
  tab.click("People")
  tab.type("Date of birth of Ann Lee", "1960-03-09")
  tab.type("Nationality of Ann Lee", "Irish")
  tab.type("Home address of Ann Lee", "1 Quay Street")
  tab.click("No")
}

pub fn ready_to_sign() -> BrowserTab {
  tab = two_layers()
  fill_in_ann(tab)
  tab.click("Declaration")
  tab.type("Your full name", "A. Lee")
  tab
}
