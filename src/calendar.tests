import ./samples { date }

test "a date's day is that date, or the Monday after a weekend" (given: GivenDate) {
  days_closed = match given.weekday() {
    6 => 2
    7 => 1
    else => 0
  }

  opens = date_of(day_of(given))
  expect opens == given.plus_days(days_closed)
  expect Int(weekday_of(day_of(given))) + 1 == opens.weekday()
}

test "the day after a Friday or a weekend is Monday" {
  last_day = date(each("2027-03-05", "2027-03-06", "2027-03-07"))
  expect date_of(day_after(last_day)) == date("2027-03-08")
}

test "an age is reached on the same day of the month, or the last day of a shorter one" {
  expect date_of(day_at_age(date("2026-03-10"), 12)) == date("2027-03-10")
  expect date_of(day_at_age(date("2026-03-31"), 13)) == date("2027-04-30")
  expect date_of(day_at_age(date("2024-02-29"), 12)) == date("2025-02-28")
  expect date_of(day_at_age(date("2026-03-06"), 12)) == date("2027-03-08")  // after a Saturday
}

test "a child's age on a date is the greatest that they've reached, even at the end of a month" {
  first = date("2023-12-25").day_number()
  for born in first..first + 100 {
    born_on = Date.from_day_number(born)
    expect age_on(born_on, Date.from_day_number(born - 1)) < 0
    for age in 0..=50 {
      reached = date_at_age(born_on, age).day_number()
      expect age_on(born_on, Date.from_day_number(reached)) == age
      expect age_on(born_on, Date.from_day_number(reached - 1)) == age - 1
    }
  }
}
