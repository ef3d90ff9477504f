// What the declaration, its printout and its download say of publicly traded companies.
import test_tabs { BrowserTab, css }
import ./rules/listing { ann_behind_a_bank, company, id_of, listing, meridian }
import ./rules/structure { Structure }
import ./steps {
  add_manager_with_details, add_person, fill_in, mark_traded, open_people, sign, sign_and_download,
}

with test_tabs

fn open_marked(listed: Structure, marks: [(Str, Str)]) -> BrowserTab {
  tab = open_people(listed)
  tab.click("Shareholders")
  for (name, exchange) in marks { mark_traded(tab, name, exchange) }
  tab.click("People")
  tab
}

test "a bank that's reached twice is declared once, and only the rest is unexplained" {
  set_time_limit(120s)  // Printing needs Chromium, which is slow.
  tab = open_marked(meridian(), [("Big Bank Ltd", "London Stock Exchange")])
  expect tab.texts(css(".shares .name"))
    == ["Priya Nair", "Viktor Orlov", "Thomas Berg", "Big Bank Ltd", "Unexplained"]
  expect tab.texts(css(".shares .share"))[3..] == ["34.99%", "8%"]
  expect tab.texts(css(".person h3")) == ["Viktor Orlov"]
  fill_in(tab, "Viktor Orlov")
  sent = sign_and_download(tab)
  expect sent.contains(
    `"publicly_traded":[{"name":"Big Bank Ltd","exchange":"London Stock Exchange","share":"3499/10000"}]`
  )
  expect sent.contains(`"unexplained":"2/25"`)

  tab.set_printing(true)
  expect tab.texts(css(".publicly-traded li"))
    == ["Big Bank Ltd owns 34.99% of the business. Exchange: London Stock Exchange"]
  expect tab.texts(css(".unexplained :is(h3, li, p)")) == [
    "Unexplained: 8%",
    "8% stops at Employee Trust Ltd, where no shares are listed.",
    "If it were theirs, Priya Nair or Viktor Orlov would own more than 25%.",
  ]
  expect tab.texts(css(".register li")).has("Big Bank Ltd: publicly traded")
}

test "a signed mark outlasts a reload, and removing it makes a draft until that's undone" {
  tab = open_marked(meridian(), [("Big Bank Ltd", "London Stock Exchange")])
  fill_in(tab, "Viktor Orlov")
  sign(tab)
  tab.reload()
  expect tab.texts(css(".stamp")) == ["Signed"] and tab.count(css(".publicly-traded li")) == 1
  expect tab.texts(css(".node.is-unlisted .node-share")) == ["8%"]

  tab.click("Shareholders")
  tab.click("Publicly traded: Big Bank Ltd")
  tab.click("Declaration")
  expect tab.texts(css(".stamp")) == ["Draft"] and tab.is_visible("Unexplained: 42.99%")
  expect tab.texts(css(".node.is-unlisted .node-share")) == ["34.99%", "8%"]
  expect tab.count(css(".publicly-traded")) == 0

  tab.click("Undo")
  tab.click("Shareholders")
  expect tab.is_checked("Publicly traded: Big Bank Ltd")
  expect tab.value("Exchange of Big Bank Ltd") == "London Stock Exchange"
}

test "marked companies come in the order of their sections, and none is a beneficial owner" {
  listed = listing([
    "Ann Lee, 1/2, Shop Ltd",
    "North Bank Ltd, 1/6, Shop Ltd",
    "Top Ltd, 1/3, Shop Ltd",
    "South Bank Ltd, 75, Top Ltd",
  ])
  tab = open_marked(listed, [("South Bank Ltd", "Nasdaq"), ("North Bank Ltd", "Euronext Paris")])
  fill_in(tab, "Ann Lee")
  sent = sign_and_download(tab)
  expect sent.contains(
    `[{"name":"North Bank Ltd","exchange":"Euronext Paris","share":"1/6"},`
      + `{"name":"South Bank Ltd","exchange":"Nasdaq","share":"1/4"}]`
  )
  expect sent.contains(`"unexplained":"1/12"`)
  expect tab.texts(css(".unexplained li"))
    == ["≈8.33% stops at Top Ltd, where 25% of the shares aren't listed."]

  tab.click("People")
  tab.type("Threshold rule", "at least")
  expect tab.texts(css(".owner:has(.badge.primary) .name, .person h3")) == ["Ann Lee", "Ann Lee"]
}

test "a business that a marked company owns outright needs a manager, and isn't traced to people" {
  tab = open_marked(listing(["Big Bank Ltd, 100, Shop Ltd"]), [("Big Bank Ltd", "Nasdaq")])
  tab.click("Declaration")
  expect tab.texts(css(".unexplained :is(h3, li, p)")) == [
    "Unexplained: 0%",
    "Every chain of holdings ends at a publicly traded company or at a person.",
  ]
  expect tab.texts(css(".chore")) == ["Nobody else qualifies, so name a senior manager."]
  add_manager_with_details(tab)
  expect sign_and_download(tab).contains(`"exchange":"Nasdaq","share":"1"}`)
}

test "all that's behind a mark is declared, even if the exchange is missing" {
  tab = open_marked(meridian(), [("Atlas Growth Ltd", " ")])
  tab.click("Declaration")
  expect tab.texts(css(".publicly-traded :is(li, p)")) == [
    "Atlas Growth Ltd owns 0% of the business. Exchange: Missing",
    "What a company passes on to its listed shareholders is counted as theirs.",
  ]
  expect tab.texts(css(".shares .name"))
    == ["Priya Nair", "Viktor Orlov", "Thomas Berg", "Atlas Growth Ltd", "Unexplained"]
  expect tab.texts(css(".shares .share")) == ["≈24.60%", "≈23.41%", "9%", "0%", "42.99%"]
  expect tab.texts(css(".register li"))[1..] == [
    "Atlas Growth Ltd: publicly traded; Atlas Partners Ltd (51), Big Bank Ltd (49)",
    "Atlas Partners Ltd: Viktor Orlov (90), Priya Nair (10)",
    "Big Bank Ltd: none",
    "Employee Trust Ltd: none",
  ]
  expect tab.texts(css(".declared-person :is(h4, h5, .grounds li, .total dd)")) == [
    "Viktor Orlov",
    "Control through shares. They control a stake of 51% in the business, which is more than half.",
    "What they own",
    "≈23.41%",
    "What they control",
    "51% through Atlas Growth Ltd",
  ]
}

fn bank_held_by(lines: [Str]) -> BrowserTab {
  in_shop: List<Str> = ["Bank Ltd, 60, Shop Ltd", "Cy Diaz, 40, Shop Ltd"]
  tab = open_marked(listing(in_shop + lines), [("Bank Ltd", "Nasdaq")])
  tab.click("Declaration")
  tab
}

test "only what goes round a circle is unexplained at a marked company" {
  tab = bank_held_by(["Shop Ltd, 10, Bank Ltd"])
  expect tab.texts(css(".shares .share")) == ["40%", "54%", "6%"]
  expect tab.texts(css(".unexplained li")) == ["6% stops at Bank Ltd, where a circle closes."]
}

test "a marked company whose stakes come to over 100% has no share of its own" {
  tab = bank_held_by(["Ann Lee, 60, Bank Ltd", "Bo Wu, 60, Bank Ltd"])
  expect tab.texts(css(".shares .name"))
    == ["Cy Diaz", "Ann Lee", "Bo Wu", "Bank Ltd", "Unexplained"]
  expect tab.texts(css(".shares .share")) == ["40%", "36%", "36%", "0%", "0%"]
  expect tab.has_text(css(".provisional"), "These shares are provisional.")
}

test "a marked company's share is divided among its shareholder, itself and a circle" {
  tab = bank_held_by(["Shop Ltd, 10, Bank Ltd", "Ann Lee, 50, Bank Ltd"])
  expect tab.texts(css(".shares .name")) == ["Cy Diaz", "Ann Lee", "Bank Ltd", "Unexplained"]
  expect tab.texts(css(".shares .share")) == ["40%", "30%", "24%", "6%"]
  expect tab.texts(css(".unexplained li")) == ["6% stops at Bank Ltd, where a circle closes."]
  expect tab.texts(css(".node.is-traded .node-share")) == ["60%"]
}

test "a marked company's shareholder is declared, and the company keeps only the rest" {
  set_time_limit(120s)  // Printing needs Chromium, which is slow.
  is_marked_first = each(true, false)
  var listed = ann_behind_a_bank()
  if is_marked_first { listed.remove(listed.holdings[3].id) }
  tab = open_marked(listed, [("Bank Ltd", "Nasdaq")])
  if is_marked_first {
    tab.click("Shareholders")
    add_person(tab, "Ann Lee", "60", "Bank Ltd")
    tab.click("People")
  }

  expect tab.texts(css(".person h3")) == ["Bo Wu", "Ann Lee"]
  for name in ["Bo Wu", "Ann Lee"] { fill_in(tab, name) }
  sent = sign_and_download(tab)
  expect sent.contains(`"name":"Ann Lee","share":"19/50","controlled_stake":"1/2"`)
  expect sent.contains(`[{"name":"Bank Ltd","exchange":"Nasdaq","share":"3/25"}]`)
  expect sent.contains(`"unexplained":"0"`) and sent.split_text(`"owner"`).list().size == 1 + 4

  tab.reload()
  tab.set_printing(true)
  expect tab.texts(css(".stamp")) == ["Signed"]
  expect tab.texts(css(".shares .name")) == ["Bo Wu", "Ann Lee", "Bank Ltd", "Unexplained"]
  expect tab.texts(css(".shares .share")) == ["50%", "38%", "12%", "0%"]
  expect tab.texts(css(".publicly-traded li"))
    == ["Bank Ltd owns 12% of the business. Exchange: Nasdaq"]
  expect tab.texts(css(".register li"))[1] == "Bank Ltd: publicly traded; Ann Lee (60%)"
  expect (tab.attribute(css(".chart [role=img]"), "aria-label") else "").contains(
    "Ann Lee: 60% of Bank Ltd"
  )
  expect tab.count(css(".node.is-unlisted")) == 0
}

test "a marked company that passes on all that it has is still named" {
  tab = open_marked(ann_behind_a_bank(), [("Bank Ltd", "Nasdaq")])
  for name in ["Bo Wu", "Ann Lee"] { fill_in(tab, name) }
  tab.click("Shareholders")
  tab.type("Stake of Ann Lee in Bank Ltd", "100")
  sent = sign_and_download(tab)
  expect sent.contains(`"name":"Ann Lee","share":"1/2"`)
  expect sent.contains(`[{"name":"Bank Ltd","exchange":"Nasdaq","share":"0"}]`)
  expect tab.texts(css(".publicly-traded li"))
    == ["Bank Ltd owns 0% of the business. Exchange: Nasdaq"]
}

// All that the page says is wrong, in the company's section and then beside the declaration.
fn complaints(tab: BrowserTab) -> List<Text> {
  tab.click("Shareholders")
  in_section = tab.texts(css(".company :is(.danger, .is-fault)"))
  tab.click("Declaration")
  expect tab.is_disabled("Sign and finish")
  in_section + tab.texts(css(".provisional, .chore"))
}

test "a faulty list in a marked company blocks signing, and is pointed out as it is in any other" {
  (in_bank, chore) = each(
    ("Ann Lee, 60, Bank Ltd;Bo Wu, 60, Bank Ltd", "The stakes in Bank Ltd add up to 120%."),
    ("Ann Lee, 900 of 1.000, Bank Ltd", "The stake of Ann Lee in Bank Ltd needs correcting."),
    (
      "Shop Ltd, 10, Bank Ltd",
      "Circular ownership: Shop Ltd owns part of Bank Ltd, which owns part of Shop Ltd.",
    ),
  )
  lines: List<Str> = ["Bank Ltd, 60, Shop Ltd", "Cy Diaz, 40, Shop Ltd"]
  tab = open_people(listing(lines + in_bank.split(';').list()))
  fill_in(tab, "Cy Diaz")
  unmarked = complaints(tab)
  expect unmarked.has(chore)
  tab.click("Shareholders")
  mark_traded(tab, "Bank Ltd", "Nasdaq")
  expect complaints(tab) == unmarked
}

test "what isn't listed in a company behind a marked one is unexplained" {
  listed = listing(["Bank Ltd, 60, Shop Ltd", "Cy Diaz, 40, Shop Ltd", "Mid Ltd, 50, Bank Ltd"])
  tab = open_marked(listed, [("Bank Ltd", "Nasdaq")])
  fill_in(tab, "Cy Diaz")
  expect sign_and_download(tab).contains(`"exchange":"Nasdaq","share":"3/10"`)
  expect tab.texts(css(".unexplained li")) == ["30% stops at Mid Ltd, where no shares are listed."]
}

test "combining a company with a marked one keeps its shareholders" {
  var listed = listing([
    "Top Ltd, 20, Shop Ltd",
    "Other Ltd, 30, Shop Ltd",
    "Bo Wu, 50, Shop Ltd",
    "Ann Lee, 60, Other Ltd",
  ])
  listed.correct(id_of(listed, "Other Ltd"), company("Top Limited"))
  tab = open_marked(listed, [("Top Ltd", "Nasdaq")])
  tab.click("Declaration")
  tab.click("Yes, add up their shares")
  expect tab.texts(css(".publicly-traded li"))
    == ["Top Limited owns 20% of the business. Exchange: Nasdaq"]
  expect tab.texts(css(".grounds li"))[2..] == [
    "Ownership. They own 30% of the business, which is more than 25%.",
    "Control through shares. They control a stake of 50% in the business, which is more than 25%.",
  ]
  expect tab.texts(css(".chore")).has("The details of Ann Lee aren't complete.")
}
