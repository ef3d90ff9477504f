// Spots one person who may have been typed in two ways. That would split their share in two, and
// could leave both parts under the threshold.
import text_search
import unicode
import ./spelling
import ./structure { Id, Structure }

// Whether these two have to be asked about. Ids are given out in the order of listing.
pub spec fn is_pair(listed: Structure, first: Id, second: Id) -> Bool {
  opaque
  first < second
    and listed.is_person(first)
    and listed.is_person(second)
    and are_alike(plain_words(listed.party(first).name), plain_words(listed.party(second).name))
}

// Each pair has the person who was listed first, and then the other.
pub fn pairs(listed: Structure) -> List<(Id, Id)> {
  claim every first: Id {
    every second: Id {
      result.has((first, second)) == is_pair(listed, first, second)
    }
  }

  people = listed.parties.keys().filter(id => listed.is_person(id))
  names = people.map(id => plain_words(listed.party(id).name))
  var found = List<(Id, Id)>()
  for later, second in people {
    invariant every one: Id {
      every other: Id {
        found.has((one, other)) == (is_pair(listed, one, other) and people[..later].has(other))
      }
    }

    for earlier, first in people {
      invariant every one: Id {
        every other: Id {
          is_done = people[..later].has(other) or (other == second and people[..earlier].has(one))
          found.has((one, other)) == (is_pair(listed, one, other) and is_done)
        }
      }

      prove is_pair(listed, first, second)
        == (first < second and are_alike(names[earlier], names[later]))
      if first < second and are_alike(names[earlier], names[later]) { found.push((first, second)) }
    }
  }

  found
}

// A name's words, without capitals, accents or punctuation.
fn plain_words(name: Str) -> List<Text> {
  var plain = text_search.fold(spelling.visible(name))
  for mark in ["'", "’"] { plain = plain.replace(mark, "") }
  unicode
    .split_where(plain, it => not unicode.is_word_char(it))
    .filter(word => not word.is_empty())
    .map(word => "{word}")
}

// Names are alike if they have the same letters, or the same words in any order, or if they differ
// by initials or middle names.
fn are_alike(first: [Text], second: [Text]) -> Bool {
  if first.is_empty() or second.is_empty() { return false }
  if first.join("") == second.join("") { return true }
  if first.all(word => second.has(word)) and second.all(word => first.has(word)) { return true }
  first.last() == second.last()
    and (first[0].starts_with(second[0]) or second[0].starts_with(first[0]))
}

test "the usual ways to vary a name are spotted" {
  other = each("Jose Garcia", "García, José", "J. García", "José Luis García")
  expect are_alike(plain_words("José García"), plain_words(other))
}

test "relatives and namesakes aren't" {
  other = each("Juan García", "José Moreno", "M. García", "...")
  expect not are_alike(plain_words("José García"), plain_words(other))
}
