// Spots one person or company that may have been typed in two ways. That would split a share in
// two, and could leave both parts under the threshold, or hide a circle.
import text_search
import unicode
import ./spelling
import ./structure { Id, Kind, Party, Structure }

// Whether these two have to be asked about. Ids are given out in the order of listing.
pub spec fn is_pair(listed: Structure, first: Id, second: Id) -> Bool {
  opaque
  first < second
    and has_name(listed, first)
    and has_name(listed, second)
    and are_alike(name_of(listed.party(first)), name_of(listed.party(second)))
}

// Each pair has the party that was listed first, and then the other.
pub fn pairs(listed: Structure) -> List<(Id, Id)> {
  claim every first: Id {
    every second: Id {
      result.has((first, second)) == is_pair(listed, first, second)
    }
  }

  ids = listed.parties.keys().filter(id => has_name(listed, id))
  names = ids.map(id => name_of(listed.party(id)))
  var found = List<(Id, Id)>()
  for later, second in ids {
    invariant every one: Id {
      every other: Id {
        found.has((one, other)) == (is_pair(listed, one, other) and ids[..later].has(other))
      }
    }

    for earlier, first in ids {
      invariant every one: Id {
        every other: Id {
          is_done = ids[..later].has(other) or (other == second and ids[..earlier].has(one))
          found.has((one, other)) == (is_pair(listed, one, other) and is_done)
        }
      }

      prove is_pair(listed, first, second)
        == (first < second and are_alike(names[earlier], names[later]))
      if first < second and are_alike(names[earlier], names[later]) { found.push((first, second)) }
    }
  }

  found
}

fn has_name(listed: Structure, id: Id) -> Bool {
  listed.parties.get(id) is some(party) and not party.name.is_empty()
}

// `shortened` is the letters with a last word "Limited" read as "Ltd".
data Name { kind: Kind, words: List<Text>, letters: Text, shortened: Text }

fn name_of(party: Party) -> Name {
  words = plain_words(party.name)
  letters = words.join("")
  shortened = if words.last() == "limited" {
    words[..words.size - 1].join("") + "ltd"
  } else {
    letters
  }

  Name { kind: party.kind, words, letters, shortened }
}

// A name's words, without capitals, accents or punctuation.
fn plain_words(name: Str) -> List<Text> {
  var plain = text_search.fold(spelling.visible(name))
  for apostrophe in ["'", "’"] { plain = plain.replace(apostrophe, "") }
  unicode
    .split_where(plain, it => not unicode.is_word_char(it))
    .filter(word => not word.is_empty())
    .map(word => "{word}")
}

// The rule for companies is the stricter, since sister companies often differ by one word.
fn are_alike(first: Name, second: Name) -> Bool {
  claim if result { first.kind == second.kind }

  if first.kind != second.kind { return false }
  match first.kind {
    :company => first.letters == second.letters or first.shortened == second.shortened
    :person => not first.words.is_empty()
      and not second.words.is_empty()
      and (first.letters == second.letters or share_words(first.words, second.words))
  }
}

// One has all the other's words in any order, or they differ by initials or middle names.
fn share_words(first: [Text], second: [Text]) -> Bool {
  if is_within(first, second) or is_within(second, first) { return true }
  first.last() == second.last()
    and (first[0].starts_with(second[0]) or second[0].starts_with(first[0]))
}

// One word isn't enough, since relatives share a surname.
fn is_within(name: [Text], other: [Text]) -> Bool {
  name.size >= 2 and name.all(word => other.has(word))
}
