// Builds structures for tests.
import ./structure { Id, Party, Structure, business }

// Each line is like "Ann, 40, Shop Ltd", which says that Ann holds 40% of Shop Ltd. That's the
// business, and any other name that ends in "Ltd" is a company too.
pub fn listing(lines: [Str]) -> Structure {
  var listed = Structure()
  listed.correct(business, company("Shop Ltd"))
  for line in lines {
    [owner, stake, held] = line.split_text(", ").list() else panic("a line has three parts")
    listed.add(
      id_of(listed, held),
      if owner.ends_with("Ltd") { company(owner) } else { person(owner) },
      stake,
    )
  }

  listed
}

pub fn id_of(listed: Structure, name: Str) -> Id { listed.find(name) else panic("no such name") }
pub fn person(name: Str) -> Party { Party { name, kind: :person } }
pub fn company(name: Str) -> Party { Party { name, kind: :company } }
