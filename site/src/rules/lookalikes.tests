import ./listing { company, id_of, listing, person }
import ./structure { Party, business }

fn is_asked_about(first: Party, second: Party) -> Bool {
  var listed = listing([])
  listed.add(business, first, "1")
  listed.add(business, second, "1")
  pairs(listed) == [(id_of(listed, first.name), id_of(listed, second.name))]
}

test "the usual ways to vary a name are spotted" {
  other = each("Jose Garcia", "García, José", "J. García", "José Luis García")
  expect is_asked_about(person("José García"), person(other))
}

test "relatives and namesakes aren't asked about" {
  other = each("Juan García", "José Moreno", "M. García", "...")
  expect not is_asked_about(person("José García"), person(other))
}

test "a name with a title, a suffix or another surname is spotted, but a misspelling isn't" {
  (other, is_asked) = each(
    ("Mr John Smith", true),
    ("Dr. John Smith", true),
    ("John Smith Jr", true),
    ("John Smith Jones", true),
    ("Jon Smith", false),
    ("Mary Smith", false),
    ("Smith", false),
  )
  expect is_asked_about(person("John Smith"), person(other)) == is_asked
  expect is_asked_about(person(other), person("John Smith")) == is_asked
}

test "companies are asked about just when their letters and digits are the same" {
  (first, second, is_asked) = each(
    ("Société Générale S.A.", "Societe Generale SA", true),
    ("Top Limited", "Top Ltd.", true),
    ("North Light", "Northlight", true),
    ("Un Limited", "Unlimited", true),
    ("+", "+.", true),
    ("Atlas Fund I", "Atlas Fund II", false),
    ("Fund 1", "Fund 2", false),
    ("Top Ltd", "Top GmbH", false),
    ("North Light", "Light North", false),
    ("N. Light", "North Light", false),
    ("Limited Brands", "Ltd Brands", false),
    ("Top Unlimited", "Top Unltd", false),
  )
  expect is_asked_about(company(first), company(second)) == is_asked
  expect is_asked_about(company(second), company(first)) == is_asked
}

test "a person and a company are never asked about" {
  expect not is_asked_about(company("Berg."), person("Berg"))
  expect not is_asked_about(person("Berg"), company("Berg."))
}

test "a business with no name yet is like no other company" {
  var listed = Structure()
  listed.add(business, company(each("Your business", "+")), "1")
  expect pairs(listed) == []
}

// Each row has the ways to write one letter or digit.
const symbols: List<List<Text>> = [["e", "E", "é", "E\u{300}"], ["o", "O", "ö", "Ø"], ["1"], ["2"]]
const gaps: List<Text> = ["", "", " ", ".", ", ", "-", " & ", "’", "\u{200b}", " ("]
const endings: List<Text> = [" Ltd", " Ltd.", " L.T.D.", "ltd", " Limited", ", LIMITED."]

// One symbol of a name, as it's written in each of two spellings.
data Stroke { symbol: u8, ways: (u8, u8), gaps: (u8, u8) }

fn written(symbol: Int, way: Int, gap: Int) -> Text {
  ways = symbols[symbol % symbols.size]
  "{ways[way % ways.size]}{gaps[gap % gaps.size]}"
}

test "any two spellings of a company are one party, or are asked about, until a symbol is added" (
  strokes: List<Stroke>,
  ends: (u8, u8)?,
  is_business: Bool,
  extra: u8?,
) {
  var first = "T", second = "t"
  for stroke in strokes {
    first += written(stroke.symbol, stroke.ways.0, stroke.gaps.0)
    second += written(stroke.symbol, stroke.ways.1, stroke.gaps.1)
  }

  if extra is some(symbol) { second += written(symbol, 0, 0) }
  if ends is some((one, other)) {
    first += endings[one % endings.size]
    second += endings[other % endings.size]
  }

  var listed = listing(["Mid Ltd, 50, Shop Ltd"])
  if is_business {
    listed.correct(business, company(first))
  } else {
    listed.add(business, company(first), "50")
  }

  listed.add(id_of(listed, "Mid Ltd"), company(second), "50")
  pair = (id_of(listed, first), id_of(listed, second))
  expect pairs(listed) == if extra is none and pair.0 != pair.1 { [pair] } else { [] }
}

// Each row has the ways to write one word of a person's name. No word begins another.
const words: List<List<Text>> = [
  ["José", "JOSE", "jose"], ["García", "Garcia"], ["O'Neil", "O’NEIL", "ONeil"], ["Mr", "MR"],
  ["Søren", "Soren"], ["III", "iii"], ["Wu", "W\u{200b}u"],
]

const word_gaps: List<Text> = [" ", ". ", ", ", "-", " ("]

// One word of a name, by its places in the lists above.
data Word { row: u8, way: u8, gap: u8 }
type Words = List<Word> where 2 <= it.size <= 5

fn spelled(name: [Word]) -> Text {
  name
    .map(word => {
      ways = words[word.row % words.size]
      "{ways[word.way % ways.size]}{word_gaps[word.gap % word_gaps.size]}"
    })
    .join("")
}

fn rows_of(name: [Word]) -> List<Int> { name.map(word => word.row % words.size) }

test "two people are asked about just when one has all the other's words, or both their ends" (
  first: Words,
  second: Words,
) {
  (one, other) = (rows_of(first), rows_of(second))
  is_within = one.all(row => other.has(row)) or other.all(row => one.has(row))
  has_same_ends = one.first() == other.first() and one.last() == other.last()

  var listed = listing(["Mid Ltd, 50, Shop Ltd"])
  listed.add(business, person(spelled(first)), "50")
  listed.add(id_of(listed, "Mid Ltd"), person(spelled(second)), "50")
  pair = (id_of(listed, spelled(first)), id_of(listed, spelled(second)))
  expect pairs(listed)
    == if (is_within or has_same_ends) and pair.0 != pair.1 { [pair] } else { [] }
}
