// Builds structures for tests.
import ./structure { Id, Party, Structure, business }

// Each line is like "Ann, 40, Shop Ltd", which says that Ann holds 40% of Shop Ltd. That's the
// business, and any other name that ends in "Ltd" is a company too.
pub fn listing(lines: [Str]) -> Structure {
  var listed = Structure()
  listed.correct(business, company("Shop Ltd"))
  for line in lines {
    [owner, stake, held] = line.split_text(", ").list() else panic("a line has three parts")
    listed.add(
      id_of(listed, held),
      if owner.ends_with("Ltd") { company(owner) } else { person(owner) },
      stake,
    )
  }

  listed
}

pub fn id_of(listed: Structure, name: Str) -> Id { listed.find(name) else panic("no such name") }
pub fn person(name: Str) -> Party { Party { name, kind: :person } }
pub fn company(name: Str) -> Party { Party { name, kind: :company } }

// Each company gets an exchange of its own, so that a mix-up would show.
pub fn marked(listed: Structure, names: [Str]) -> Structure {
  var next = copy listed
  for name in names { next.mark(id_of(listed, name), "Exchange of {name}") }
  next
}

// Picks companies by generated bits. Bit 1 is for the first that's listed, after the business.
pub fn companies_picked(listed: Structure, bits: u8) -> List<Str> {
  companies = listed.parties.keys().filter(id => not listed.is_person(id))
  var picked = List<Str>()
  for at in 1..companies.size {
    if (bits >> at) & 1 == 1 { picked.push(listed.party(companies[at]).name) }
  }

  picked
}

// One holding among six companies, numbered from 0, and three people.
pub data Strand { company: u8, owner: u8, top: u8, bottom: u8 }

// Builds a structure from generated holdings, leaving out those that the form would refuse.
pub fn tangle(strands: [Strand], has_circles: Bool) -> Structure {
  var listed = listing(["1 Ltd, 1/7, Shop Ltd", "2 Ltd, 12.5, Shop Ltd", "3 Ltd, 1/3, 1 Ltd"])
  for strand in strands {
    (held, owner) = (strand.company % 6, strand.owner % 9)
    if owner <= held and not has_circles { continue }
    held_id = listed.find(numbered(held).name) else continue
    _ = listed.add(
      held_id,
      numbered(owner),
      "{strand.top % 3 + 1}/{strand.bottom % 17 + 4}",
    ) catch _ {
      continue
    }
  }

  listed
}

// A tangle's stakes are mostly small. These make majorities common, and two that add up to half.
pub const large_stakes: List<Text> = ["20", "25", "30", "50", "51", "2/3"]

// Swaps each stake for one of the choices. The old stake picks it, so that it's generated too.
pub fn restaked(listed: Structure, choices: [Text]) -> Structure {
  var next = copy listed
  for holding in listed.holdings {
    next.set_stake(holding.id, choices[holding.stake.bytes.sum(it => Int(it)) % choices.size])
  }

  next
}

fn numbered(number: Int) -> Party {
  match number {
    0 => company("Shop Ltd")
    1..=5 => company("{number} Ltd")
    else => person("Person {number}")
  }
}

// Viktor has a majority at every step, but owns only 23.409%. Shop Ltd stands for Meridian.
pub fn meridian() -> Structure {
  listing([
    "Priya Nair, 22, Shop Ltd",
    "Thomas Berg, 9, Shop Ltd",
    "Atlas Growth Ltd, 51, Shop Ltd",
    "Employee Trust Ltd, 8, Shop Ltd",
    "Big Bank Ltd, 10, Shop Ltd",
    "Atlas Partners Ltd, 51, Atlas Growth Ltd",
    "Big Bank Ltd, 49, Atlas Growth Ltd",
    "Viktor Orlov, 90, Atlas Partners Ltd",
    "Priya Nair, 10, Atlas Partners Ltd",
  ])
}

pub fn five_equals() -> Structure {
  listing([
    "Ann, 20, Shop Ltd", "Bo, 20, Shop Ltd", "Cy, 20, Shop Ltd", "Di, 20, Shop Ltd",
    "Ed, 20, Shop Ltd",
  ])
}

// Ann owns 20% + 60% × 30% = 38%, and controls a stake of 50%. The bank doesn't pass on 12%.
pub fn ann_behind_a_bank() -> Structure {
  listing([
    "Bank Ltd, 30%, Shop Ltd",
    "Ann Lee, 20%, Shop Ltd",
    "Bo Wu, 50%, Shop Ltd",
    "Ann Lee, 60%, Bank Ltd",
  ])
}

// Each Smith has 15%.
pub fn two_smiths() -> Structure {
  listing([
    "John Smith, 15, Shop Ltd",
    "Mid Ltd, 30, Shop Ltd",
    "Cy Diaz, 55, Shop Ltd",
    "Mr John Smith, 50, Mid Ltd",
    "Di Fox, 50, Mid Ltd",
  ])
}
