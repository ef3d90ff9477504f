// The questions about names that are alike, and their answers.
part of declaration

// The questions that haven't been answered, each about two names that may be one party's.
pub fn Declaration.doubts(self) -> List<(Id, Id)> {
  claim result.is_empty() == @has_no_doubt()
  claim every first: Id {
    every second: Id {
      result.has((first, second))
        == (lookalikes.is_pair(@form.structure, first, second)
          and not @form.told_apart.has((first, second)))
    }
  }

  @alike.filter(pair => not @form.told_apart.has(pair))
}

spec fn Declaration.has_no_doubt(self) -> Bool {
  opaque
  every first: Id {
    every second: Id {
      if lookalikes.is_pair(@form.structure, first, second) {
        @form.told_apart.has((first, second))
      }
    }
  }
}

// The pairs that were declared to be different. An answer only counts while both parties are in the
// declaration and their names are alike.
pub fn Declaration.told_apart(self) -> List<(Id, Id)> {
  claim every first: Id {
    every second: Id {
      result.has((first, second))
        == (lookalikes.is_pair(@form.structure, first, second)
          and @form.told_apart.has((first, second))
          and not @is_unneeded_manager(first)
          and not @is_unneeded_manager(second))
    }
  }

  @alike.filter(
    pair => @form.told_apart.has(pair) and @mentions_party(pair.0) and @mentions_party(pair.1)
  )
}
