// What the provider needs to know about each person who has a ground.
import json { Json }
import time { Date }
import ./spelling { is_filled_in }

// An earlier year is a slip, such as one that's only half typed.
pub const earliest_birth_year = 1900

pub data Details {
  // This is as a date field gives it, such as "1980-03-09".
  born: Text = "",
  nationality: Text = "",
  address: Text = "",
  is_politically_exposed: Bool? = none,
}

pub Details is Json

pub type Field = born | nationality | address | exposure

pub fn Details.birth_date(self, today: Date) -> Date? {
  claim if result is some(date) { date <= today }

  date = try Date.parse(@born)
  if date.year >= earliest_birth_year and date <= today { date } else { none }
}

pub fn Details.has(self, field: Field, today: Date) -> Bool {
  match field {
    :born => @birth_date(today) is not none
    :nationality => is_filled_in(@nationality)
    :address => is_filled_in(@address)
    :exposure => @is_politically_exposed is not none
  }
}

pub fn Details.missing(self, today: Date) -> List<Field> {
  claim result.is_empty() == every field: Field { @has(field, today) }

  Field.all.filter(field => not @has(field, today))
}

// Fills the blanks from another entry for the same person. A "yes" to exposure in either stands.
pub fn Details.completed_by(self, other: Details) -> Details {
  exposed = other.is_politically_exposed
  Details {
    born: first_filled_in(@born, other.born),
    nationality: first_filled_in(@nationality, other.nationality),
    address: first_filled_in(@address, other.address),
    is_politically_exposed: if exposed == true or @is_politically_exposed is none {
      exposed
    } else {
      @is_politically_exposed
    },
  }
}

pub spec fn Details.keeps(self, before: Details) -> Bool {
  (@born == before.born or not is_filled_in(before.born))
    and (@nationality == before.nationality or not is_filled_in(before.nationality))
    and (@address == before.address or not is_filled_in(before.address))
}

fn first_filled_in(first: Str, second: Str) -> Text {
  if is_filled_in(first) { first } else { second }
}
