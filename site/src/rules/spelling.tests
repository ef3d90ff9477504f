// Names and details as they arrive when they're pasted, with each of Unicode's spaces and
// invisible characters.
import ./listing { id_of, listing, person }
import ./lookalikes
import ./structure { Refusal, business }

// A long range is mostly unassigned, so its first 32 characters stand for it.
fn characters_with(property: Str) -> List<Text> {
  ranges = unicode.property_ranges(property) else panic("no such property")
  var found = List<Text>()
  for range in ranges.chunks(2) {
    for code in range[0]..=min(range[1], range[0] + 31) { found.push("{Char(code)}") }
  }

  found
}

fn spaces() -> List<Text> { characters_with("White_Space") }
fn unseen() -> List<Text> { characters_with("Default_Ignorable_Code_Point") }

expect spaces().size == 25 and unseen().has("\u{200b}")

test "a name is the same party with any kind of space" {
  listed = listing(["Bo Wu, 15, Shop Ltd"])
  for space in spaces() {
    expect listed.find("{space}Bo{space}{space}Wu{space}") == id_of(listed, "Bo Wu")
  }
}

test "a name is the same party with anything invisible, anywhere in it" {
  listed = listing(["Zoé Wu, 15, Shop Ltd"])
  for character in unseen() {
    pasted = "_ Z_oe_\u{301} _ Wu_".replace("_", character)
    expect listed.find(pasted) == id_of(listed, "Zoé Wu")
  }
}

test "text with nothing to see is neither a name nor a detail" {
  var listed = listing([])
  for blank in spaces() + unseen() {
    expect not is_filled_in("{blank} {blank}")
    expect listed.add(business, person("{blank} {blank}"), "1") fails Refusal.no_name
  }
}

// They aren't taken to be the same, since Li Nan and Lin An are two people.
test "people whose names have the same letters are asked about, whatever comes between them" {
  letters = each("JandeVries", "山田太郎")
  between = each(" ", "\u{2009}", "-", "\u{2013}", "´", "・")
  for (at, _) in unicode.char_indices(letters) {
    if at == 0 { continue }
    parted = "{letters[..at]}{between}{letters[at..]}"
    listed = listing(["{letters}, 15, Shop Ltd", "{parted}, 15, Shop Ltd"])
    expect lookalikes.pairs(listed).size == 1
  }
}
