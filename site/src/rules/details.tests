const today = Date { year: 2027, month: 1, day: 8 }

expect Details {}.missing(today) == [Field.born, Field.nationality, Field.address, Field.exposure]
expect Details { is_politically_exposed: false }.has(:exposure, today)
expect not Details { address: " \n\u{a0}" }.has(:address, today)
expect Details { born: "2027-01-08" }.has(:born, today)

test "a date of birth can't be in the future, half typed or impossible" {
  expect not Details { born: each("2027-01-09", "0198-03-09", "1981-02-29") }.has(:born, today)
}

test "a second entry fills only the blanks, but can't hide political exposure" {
  kept = Details { nationality: "Irish", is_politically_exposed: false }
  other = Details { nationality: "Welsh", address: "1 Quay", is_politically_exposed: true }
  expect kept.completed_by(other) == Details { ..other, nationality: "Irish" }
}
