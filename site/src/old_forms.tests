// Forms that were signed and saved by earlier releases.
import json
import test_tabs { BrowserTab, css }
import ./rules/listing {
  ann_behind_a_bank, five_equals, id_of, listing, marked, meridian, two_smiths,
}
import ./rules/structure { Structure }
import ./steps { download, open_saved, sign }

with test_tabs

// At first, owning enough was the only ground. A later release had them all, but didn't count the
// holdings in a marked company.
type Release = owners_only | all_grounds

// The text is written out here, so that it has none of the fields that were added since.
fn open_signed_earlier(
  listed: Structure,
  with_details: [Str],
  release: Release,
  told_apart: Str = "[]",
) -> BrowserTab {
  given = `{"born":"1960-03-09","nationality":"Irish","address":"1 Quay Street","is_politically_exposed":false}`
  details = with_details.map(name => "[{id_of(listed, name)},{given}]").join(",")
  tab = open_saved(
    [
      `{"number":1,"structure":{"parties":` + json.encode(listed.parties),
      `,"holdings":` + json.encode(listed.holdings) + `,"next_id":50`,
      if listed.exchanges.is_empty() {
        ""
      } else {
        `,"exchanges":` + json.encode(listed.exchanges)
      },
      if release == :all_grounds { `,"roles":[]},"is_signed_for_all_grounds":true,` } else { "}," },
      `"line":"25%","rule":"more_than","details":[` + details + `],"told_apart":` + told_apart,
      `,"note_on_unexplained":"","signer":"Cy Diaz","signed_on":"2027-01-04"}`,
    ].join("")
  )
  tab.click("Declaration")
  tab
}

fn is_draft(tab: BrowserTab) -> Bool {
  tab.texts(css(".stamp")) == ["Draft"] and not tab.is_visible("Download as JSON")
}

test "an old form that now needs more details is a draft, with all its entries" {
  tab = open_signed_earlier(meridian(), [], :owners_only)
  expect is_draft(tab) and tab.count(css(".register bdi")) == 5 + 9
  expect tab.texts(css(".chore")) == ["The details of Viktor Orlov aren't complete."]
}

test "an old form that has a controller's details already is a draft, until it's signed again" {
  tab = open_signed_earlier(meridian(), ["Viktor Orlov"], :owners_only)
  expect is_draft(tab)
  sign(tab)
  tab.click("Undo")
  expect is_draft(tab)
  sign(tab)
  tab.reload()
  expect tab.is_visible("Signed on Mar 1, 2027") and tab.is_visible("Download as JSON")
}

test "an old form that declares the same people as before is still finished" {
  tab = open_signed_earlier(listing(["Ann Lee, 100, Shop Ltd"]), ["Ann Lee"], :owners_only)
  expect tab.is_visible("Signed on Jan 4, 2027") and tab.is_visible("Download as JSON")
}

test "an old form with nobody's details is a draft that needs a manager" {
  tab = open_signed_earlier(five_equals(), [], :owners_only)
  expect is_draft(tab)
  expect tab.texts(css(".chore")) == ["Nobody else qualifies, so name a senior manager."]
}

test "an old form from before there were marks has none, and is still finished" {
  listed = listing(["Ann Lee, 60, Shop Ltd", "Big Bank Ltd, 40, Shop Ltd"])
  tab = open_signed_earlier(listed, ["Ann Lee"], each(Release.all_grounds, Release.owners_only))
  expect tab.is_visible("Signed on Jan 4, 2027") and tab.is_visible("Unexplained: 40%")
  expect download(tab).contains(`"publicly_traded":[]`)
}

test "an old form that ignored the holdings behind a mark is a draft that counts them, until it's signed again" {
  listed = marked(ann_behind_a_bank(), ["Bank Ltd"])
  tab = open_signed_earlier(listed, ["Ann Lee", "Bo Wu"], :all_grounds)
  expect is_draft(tab) and tab.texts(css(".shares .share")) == ["50%", "38%", "12%", "0%"]
  sign(tab)
  tab.reload()
  expect tab.is_visible("Signed on Mar 1, 2027") and tab.is_visible("Download as JSON")
}

test "an old form whose marked company lists nobody is still finished" {
  listed = marked(listing(["Ann Lee, 60, Shop Ltd", "Bank Ltd, 40, Shop Ltd"]), ["Bank Ltd"])
  tab = open_signed_earlier(listed, ["Ann Lee"], :all_grounds)
  expect tab.is_visible("Signed on Jan 4, 2027") and tab.is_visible("Download as JSON")
}

test "an old form with two names that are now asked about is a draft, even once that's answered" {
  tab = open_signed_earlier(two_smiths(), ["Cy Diaz"], :all_grounds)
  expect is_draft(tab)
  tab.click("No, they're different")
  expect is_draft(tab) and tab.is_enabled("Sign and finish")
}

// Al has 60%, so the form needs no manager.
fn two_wus() -> Structure {
  listing(["Bo Wu, 24%, Shop Ltd", "B. Wu, 5%, Shop Ltd", "Al, 60%, Shop Ltd"])
}

test "a form that was signed with a question unanswered is a draft, and has to be signed again" {
  tab = open_signed_earlier(two_wus(), ["Al"], :owners_only)
  expect is_draft(tab)
  expect tab.texts(css(".register li")) == ["Shop Ltd: Bo Wu (24%), B. Wu (5%), Al (60%)"]
  tab.click("No, they're different")
  expect is_draft(tab)
  sign(tab)
  expect tab.is_visible("Signed on Mar 1, 2027")
}

test "a form that was signed with its question answered is still finished" {
  tab = open_signed_earlier(two_wus(), ["Al"], :owners_only, told_apart: "[[1,2]]")
  expect tab.is_visible("Signed on Jan 4, 2027") and tab.is_visible("Download as JSON")
}

// This is just as the page saved it, in the first release that counted every holding.
const signed_for_everything = [
  `{"number":1,"structure":{"parties":[[0,{"name":"Shop","kind":"company"}],`,
  `[1,{"name":"Bank","kind":"company"}],[2,{"name":"Cy Diaz","kind":"person"}],`,
  `[3,{"name":"Ann Lee","kind":"person"}]],"holdings":[`,
  `{"id":1,"company":0,"owner":1,"stake":"40%"},{"id":2,"company":0,"owner":2,"stake":"60%"},`,
  `{"id":3,"company":1,"owner":3,"stake":"60%"}],"roles":[],"exchanges":[[1,"Nasdaq"]],`,
  `"next_id":4},"line":"25%","rule":"more_than","details":[`,
  `[2,{"born":"1960-03-09","nationality":"Irish","address":"1 Quay Street","is_politically_exposed":false}],`,
  `[3,{"born":"1960-03-09","nationality":"Irish","address":"1 Quay Street","is_politically_exposed":false}]],`,
  `"told_apart":[],"note_on_unexplained":"","signer":"Cy Diaz","signed_on":"2027-03-01",`,
  `"is_signed_for_all_grounds":true,"is_signed_for_all_holdings":true}`,
].join("")

test "a form that was signed for a controller behind a mark is still finished" {
  tab = open_saved(signed_for_everything)
  expect tab.is_visible("The declaration is finished")
  expect tab.texts(css(".shares .name")) == ["Cy Diaz", "Ann Lee", "Bank", "Unexplained"]
  expect tab.texts(css(".shares .share")) == ["60%", "24%", "16%", "0%"]
  expect tab.texts(css(".declared-person:nth-of-type(2) :is(h4, .grounds li)")) == [
    "Ann Lee",
    "Control through shares. They control a stake of 40% in the business, which is more than 25%.",
  ]
}
