// What the declaration, its printout and its download say of publicly traded companies.
import test_tabs { BrowserTab, css }
import ./rules/listing { listing, meridian }
import ./rules/structure { Structure }
import ./steps { add_manager_with_details, fill_in, mark_traded, open_people, sign_and_download }

with test_tabs

fn open_marked(listed: Structure, marks: [(Str, Str)]) -> BrowserTab {
  tab = open_people(listed)
  tab.click("Shareholders")
  for (name, exchange) in marks { mark_traded(tab, name, exchange) }
  tab.click("People")
  tab
}

test "a bank that's reached twice is declared once, and only the rest is unexplained" {
  set_time_limit(120s)
  tab = open_marked(meridian(), [("Big Bank Ltd", "London Stock Exchange")])
  expect tab.texts(css(".shares .name"))
    == ["Priya Nair", "Viktor Orlov", "Thomas Berg", "Big Bank Ltd", "Unexplained"]
  expect tab.texts(css(".shares .share"))[3..] == ["34.99%", "8%"]
  expect tab.texts(css(".person h3")) == ["Viktor Orlov"]
  fill_in(tab, "Viktor Orlov")
  sent = sign_and_download(tab)
  expect sent.contains(
    `"publicly_traded":[{"name":"Big Bank Ltd","exchange":"London Stock Exchange","share":"3499/10000"}]`
  )
  expect sent.contains(`"unexplained":"2/25"`)

  tab.set_printing(true)
  expect tab.texts(css(".publicly-traded li"))
    == ["Big Bank Ltd owns 34.99% of the business. Exchange: London Stock Exchange"]
  expect tab.texts(css(".unexplained :is(h3, li, p)")) == [
    "Unexplained: 8%",
    "8% stops at Employee Trust Ltd, where no shares are listed.",
    "If it were theirs, Priya Nair or Viktor Orlov would own more than 25%.",
  ]
  expect tab.texts(css(".register li")).has("Big Bank Ltd: publicly traded")
}

test "a signed mark outlasts a reload, and removing it makes a draft until that's undone" {
  set_time_limit(120s)
  tab = open_marked(meridian(), [("Big Bank Ltd", "London Stock Exchange")])
  fill_in(tab, "Viktor Orlov")
  _ = sign_and_download(tab)
  tab.reload()
  expect tab.texts(css(".stamp")) == ["Signed"] and tab.count(css(".publicly-traded li")) == 1
  expect tab.texts(css(".node.is-unlisted .node-share")) == ["8%"]

  tab.click("Shareholders")
  tab.click("Publicly traded: Big Bank Ltd")
  tab.click("Declaration")
  expect tab.texts(css(".stamp")) == ["Draft"] and tab.is_visible("Unexplained: 42.99%")
  expect tab.texts(css(".node.is-unlisted .node-share")) == ["34.99%", "8%"]
  expect tab.count(css(".publicly-traded")) == 0

  tab.click("Undo")
  tab.click("Shareholders")
  expect tab.is_checked("Publicly traded: Big Bank Ltd")
  expect tab.value("Exchange of Big Bank Ltd") == "London Stock Exchange"
}

test "they come in the order of their sections, and none is a beneficial owner" {
  set_time_limit(120s)
  listed = listing([
    "Ann Lee, 1/2, Shop Ltd",
    "North Bank Ltd, 1/6, Shop Ltd",
    "Top Ltd, 1/3, Shop Ltd",
    "South Bank Ltd, 75, Top Ltd",
  ])
  tab = open_marked(listed, [("South Bank Ltd", "Nasdaq"), ("North Bank Ltd", "Euronext Paris")])
  fill_in(tab, "Ann Lee")
  sent = sign_and_download(tab)
  expect sent.contains(
    `[{"name":"North Bank Ltd","exchange":"Euronext Paris","share":"1/6"},`
      + `{"name":"South Bank Ltd","exchange":"Nasdaq","share":"1/4"}]`
  )
  expect sent.contains(`"unexplained":"1/12"`)
  expect tab.texts(css(".unexplained li"))
    == ["≈8.33% stops at Top Ltd, where 25% of the shares aren't listed."]

  tab.click("People")
  tab.type("Threshold rule", "at least")
  expect tab.texts(css(".owner:has(.badge.primary) .name, .person h3")) == ["Ann Lee", "Ann Lee"]
}

test "a business that one of them owns outright needs a manager, and isn't traced to people" {
  set_time_limit(120s)
  tab = open_marked(listing(["Big Bank Ltd, 100, Shop Ltd"]), [("Big Bank Ltd", "Nasdaq")])
  tab.click("Declaration")
  expect tab.texts(css(".unexplained :is(h3, li, p)")) == [
    "Unexplained: 0%",
    "Every chain of holdings ends at a publicly traded company or at a person.",
  ]
  expect tab.texts(css(".chore")) == ["Nobody else qualifies, so name a senior manager."]
  add_manager_with_details(tab)
  expect sign_and_download(tab).contains(`"exchange":"Nasdaq","share":"1"}`)
}

test "of those who are behind a mark, only whoever controls the business is declared" {
  set_time_limit(120s)
  tab = open_marked(meridian(), [("Atlas Growth Ltd", " ")])
  tab.click("Declaration")
  expect tab.texts(css(".publicly-traded li"))
    == ["Atlas Growth Ltd owns 51% of the business. Exchange: Missing"]
  expect tab.texts(css(".shares .name"))
    == ["Priya Nair", "Thomas Berg", "Atlas Growth Ltd", "Unexplained"]
  expect tab.texts(css(".shares .share")) == ["22%", "9%", "51%", "18%"]
  expect tab.texts(css(".register li"))[1..]
    == ["Atlas Growth Ltd: publicly traded", "Employee Trust Ltd: none", "Big Bank Ltd: none"]
  expect tab.texts(css(".declared-person :is(h4, h5, .grounds li, .total dd)")) == [
    "Viktor Orlov",
    "Control through shares. They control a stake of 51% in the business, which is more than half."
      + " Control of the business counts even through a publicly traded company, though shares end there.",
    "What they control",
    "51% through Atlas Growth Ltd",
  ]
}
