import ./helpers { march }

// Returns the days of March, up to the 5th, that are in the range.
fn days(from: Text?, until: Text?) -> List<Int> {
  period = parse(from, until)
  [1, 2, 3, 4, 5].filter(day => period.has(march(day)))
}

test "a range includes both ends, and either may be left out" {
  expect days("2027-03-02", "2027-03-04") == [2, 3, 4]
  expect days("2027-03-03", "2027-03-03") == [3]
  expect days("2027-03-04", none) == [4, 5]
  expect days(none, "2027-03-02") == [1, 2]
  expect days(none, none) == [1, 2, 3, 4, 5]
  expect days("2026-12-31", "9999-01-01") == [1, 2, 3, 4, 5]
}

test "each option that isn't a date in the calendar is named, and no other" {
  bad = each("", "2027-02-29", "2027-13-01", "2027-3-1", "1/3/2027", "2027-03-01 changes")
  expected = "expected a date in the calendar, such as 2027-03-01, after"
  expect parse(bad, "2028-02-29") fails BadPeriod { message: "{expected} --from" }
  expect parse(none, bad) fails BadPeriod { message: "{expected} --until" }
  expect parse(bad, bad) fails BadPeriod { message: "{expected} --from and --until" }
}

test "a range can't run backward" {
  expect parse("2027-03-02", "2027-03-01") fails BadPeriod {
    message: "--from 2027-03-02 is later than --until 2027-03-01",
  }
}
