// What a person does on the page, for the page tests.
import json
import test_tabs { BrowserTab, css, open_blank_tab, open_tab }
import ./rules/application { Application }
import ./rules/structure { Structure }

pub fn start_form() -> BrowserTab {
  tab = open_tab("/")
  tab.click("Start your own")
  tab.type("Name of the business", "Shop")
  tab.press("enter")
  tab
}

// Opens the page in a browser that has this text saved as its form.
pub fn open_saved(text: Str) -> BrowserTab {
  tab = open_blank_tab()
  tab.store(:local, "application", text)
  tab.visit("/")
  tab
}

pub fn open_form(form: Application) -> BrowserTab { open_saved(json.encode(form)) }

// Opens the People step of a form that has these shareholders, and the signer's name.
pub fn open_people(listed: Structure) -> BrowserTab {
  tab = open_form(Application { structure: listed, signer: "Al" })
  tab.click("People")
  tab
}

pub fn open_example(tab: BrowserTab, title: Str) {
  tab.click("Examples")
  tab.click(title)
}

pub fn add_person(tab: BrowserTab, name: Str, stake: Str, to: Str) {
  tab.click("Add a person to {to}")
  tab.type("Full name", name)
  finish_entry(tab, stake)
}

pub fn add_company(tab: BrowserTab, name: Str, stake: Str, to: Str) {
  tab.click("Add a company to {to}")
  tab.type("Company name", name)
  finish_entry(tab, stake)
}

fn finish_entry(tab: BrowserTab, stake: Str) {
  tab.type("Stake", stake)
  tab.press("enter")
  if tab.is_visible("Done") { tab.click("Done") }
}

// Ann has 10% + 25% × 80% = 30%, and Bo has 30% × 80% = 24%. That leaves 46% unexplained, of which
// 10% is in Shop and 36% is in Top.
pub fn two_layers() -> BrowserTab {
  tab = start_form()
  add_person(tab, "Ann Lee", "10", "Shop")
  add_company(tab, "Top", "80", "Shop")
  add_person(tab, "ann  lee", "1/4", "Top")
  add_person(tab, "Bo Wu", "300 of 1,000", "Top")
  tab
}

pub fn mark_traded(tab: BrowserTab, name: Str, exchange: Str) {
  tab.click("Publicly traded: {name}")
  tab.type("Exchange of {name}", exchange)
}

pub fn set_threshold(tab: BrowserTab, line: Str) {
  tab.type("Threshold", line)
  tab.press("enter")
}

pub fn name_controller(tab: BrowserTab, name: Str, how: Str) {
  tab.click("Name someone who controls it")
  tab.type("Full name", name)
  tab.type("Means of control", how)
  tab.press("enter")
}

pub fn name_manager(tab: BrowserTab, name: Str, title: Str) {
  tab.click("People")
  tab.click("Name a senior manager")
  tab.type("Full name", name)
  tab.type("Job title", title)
  tab.press("enter")
}

// A form in which nobody else qualifies needs this before it can be signed.
pub fn add_manager_with_details(tab: BrowserTab) {
  name_manager(tab, "Flo Ito", "Director")
  fill_in(tab, "Flo Ito")
}

pub fn fill_in_ann(tab: BrowserTab) {
  tab.click("People")
  fill_in(tab, "Ann Lee")
}

pub fn fill_in(tab: BrowserTab, name: Str) {
  tab.type("Date of birth of {name}", "1960-03-09")
  tab.type("Nationality of {name}", "Irish")
  tab.type("Home address of {name}", "1 Quay Street")
  tab.click(css("[aria-label='Details of {name}'] label", text: "No"))
}

pub fn name_signer(tab: BrowserTab, name: Str) {
  tab.click("Declaration")
  tab.type("Your full name", name)
}

pub fn sign(tab: BrowserTab) {
  tab.click("Declaration")
  tab.click("Sign and finish")
}

// Returns the download, with no space between its parts.
pub fn download(tab: BrowserTab) -> Text {
  tab.click("Download as JSON")
  file = tab.downloads().last() else panic("it was just downloaded")
  file.text().lines().map(line => line.trim().replace(`": `, `":`)).join("")
}

pub fn sign_and_download(tab: BrowserTab) -> Text {
  sign(tab)
  download(tab)
}

pub fn ready_to_sign() -> BrowserTab {
  tab = two_layers()
  fill_in_ann(tab)
  name_signer(tab, "A. Lee")
  tab
}
