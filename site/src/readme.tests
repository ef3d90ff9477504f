// Follows the example in README.md, step by step. Change the two together.
import test_tabs { css, open_tab }
import ./steps { add_company, add_person, fill_in, sign_and_download }

with test_tabs

test "the README's bakery goes from a blank form to its download" {
  tab = open_tab("/")
  tab.click("Start your own")
  tab.type("Name of the business", "Bakery")
  tab.press("enter")
  add_person(tab, "Ann Lee", "15%", "Bakery")
  add_person(tab, "Bo Wu", "25%", "Bakery")
  add_company(tab, "Mill", "60%", "Bakery")
  add_person(tab, "Ann Lee", "1/2", "Mill")
  add_person(tab, "Cy Diaz", "400 of 1,000", "Mill")
  expect tab.texts(css(".shares .name")) == ["Ann Lee", "Bo Wu", "Cy Diaz", "Unexplained"]
  expect tab.texts(css(".shares .share")) == ["45%", "25%", "24%", "6%"]

  tab.click("Next: People")
  expect tab.texts(css(".person h3")) == ["Ann Lee"]
  fill_in(tab, "Ann Lee")

  tab.click("Next: Declaration")
  expect tab.texts(css(".unexplained :is(li, p)")) == [
    "6% stops at Mill, where 10% of the shares aren't listed.",
    "If it were theirs, Bo Wu or Cy Diaz would own more than 25%.",
  ]
  tab.type("Your full name", "Ann Lee")
  expect sign_and_download(tab)
    == [
      `{"business":"Bakery","signed_by":"Ann Lee","signed_on":"2027-03-01",`,
      `"threshold":"1/4","threshold_rule":"more_than","people":[`,
      `{"name":"Ann Lee","share":"9/20","controlled_stake":"3/20","grounds":["ownership"],`,
      `"details":{"born":"1960-03-09","nationality":"Irish","address":"1 Quay Street",`,
      `"is_politically_exposed":false}},`,
      `{"name":"Bo Wu","share":"1/4","controlled_stake":"1/4","grounds":[]},`,
      `{"name":"Cy Diaz","share":"6/25","controlled_stake":"0","grounds":[]}],`,
      `"publicly_traded":[],"left_out_by_threshold":[],"declared_different":[],`,
      `"unexplained":"3/50","note_on_unexplained":"","holdings":[`,
      `{"owner":"Ann Lee","stake":"3/20","company":"Bakery"},`,
      `{"owner":"Bo Wu","stake":"1/4","company":"Bakery"},`,
      `{"owner":"Mill","stake":"3/5","company":"Bakery"},`,
      `{"owner":"Ann Lee","stake":"1/2","company":"Mill"},`,
      `{"owner":"Cy Diaz","stake":"2/5","company":"Mill"}]}`,
    ].join("")
}
