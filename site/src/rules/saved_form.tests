import ./examples { Example }

test "a form with namesakes is read whole, with the later ones starred" {
  saved = json.encode(Application { ..Example.two_routes.application(), line: "1/3", signer: "Cy" })
  clashing =
    saved.replace("Jonas Berg", "Amara Okafor\u{200b}").replace("Elin Berg", "amara okafor")
  starred =
    saved.replace("Jonas Berg", "Amara Okafor\u{200b}*").replace("Elin Berg", "amara okafor**")
  expect from_text(clashing).map(form => json.encode(form)) == starred
  expect from_text(clashing.replace(`"line":"1/3"`, `"line":"4/3"`)) is none
}
