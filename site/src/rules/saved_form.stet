// Reads the form from the browser's storage.
import json { Json }
import ./application { Application }
import ./spelling { name_key }
import ./structure { Id, Party }

data Unchecked is Json { structure: UncheckedStructure, rest: json.Unknown }
data UncheckedStructure is Json { parties: Map<Id, Party>, rest: json.Unknown }

pub fn from_text(text: Str) -> Application? {
  json.try_decode<Application>(text) else json.try_decode<Application>(try named_apart(text))
}

// Another release may have saved two names that this one counts as the same. The later gets a star,
// so that the form isn't lost and the applicant can combine the two.
fn named_apart(text: Str) -> Text? {
  var form = try json.try_decode<Unchecked>(text)
  var taken = Set<Text>()
  for _, edit party in form.structure.parties {
    while not taken.add(name_key(party.name)) { party.name += "*" }
  }

  json.encode(form)
}
