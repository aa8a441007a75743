// A center is open from Monday to Friday, and the planner counts only those days.
import json { Json }
import sql { Row }
import time { Date }

pub type Weekday = monday | tuesday | wednesday | thursday | friday
pub Weekday is Json
pub Weekday is Row

// The days of each week on which a child comes.
pub type Weekdays = List<Weekday>
  where not it.is_empty() and Set.of(it).size == it.size,
    "must list at least one weekday, and none twice"

// A date that someone has entered. Its range leaves room to add any age to it.
pub type GivenDate = Date where 1970 <= it.year <= 2999, "must be in the years 1970 to 2999"

// An age, in months.
pub type Months = Int where 0 <= it <= 216

// An open day. Day 0 is Monday 1969-12-29, and day 5 is the Monday after it.
pub type Day = Int

// The days from `start`, up to but not including `end`.
pub data Span { start: Day, end: Day }

pub fn Span.has(self, day: Day) -> Bool { @start <= day < @end }

// Returns what's left of this span before `gap`, and after it.
pub fn Span.without(self, gap: Span) -> List<Span> {
  before = Span { start: @start, end: min(@end, gap.start) }
  after = Span { start: max(@start, gap.end), end: @end }
  [before, after].filter(span => span.start < span.end)
}

// These say how an open day compares with a date, without rounding either.
pub spec fn is_before(day: Int, date: Date) -> Bool { calendar_number(day) < date.day_number() }
pub spec fn is_after(day: Int, date: Date) -> Bool { calendar_number(day) > date.day_number() }

spec fn calendar_number(day: Int) -> Int { day + 2 * day.floor_div(5) - 3 }

// Returns the first open day that's on or after `date`.
pub fn day_of(date: Date) -> Day {
  claim every day: Int { (day < result) == is_before(day, date) }

  day_of_number(date.day_number())
}

// Returns the first open day that's after `date`.
pub fn day_after(date: Date) -> Day {
  claim every day: Int { (day >= result) == is_after(day, date) }

  day_of_number(date.day_number() + 1)
}

pub fn date_of(day: Day) -> Date {
  claim not is_before(day, result) and not is_after(day, result)

  Date.from_day_number(number_of_day(day))
}

pub fn weekday_of(day: Day) -> Weekday { Weekday.all[day.floor_mod(5)] }

// A child who was born on the 31st turns a month older on the last day of a shorter month.
pub fn date_at_age(born_on: Date, age: Months) -> Date {
  born_on.plus_months(age) else panic("a GivenDate leaves room for any age")
}

// Returns the first open day on which a child has reached this age.
pub fn day_at_age(born_on: Date, age: Months) -> Day {
  claim every day: Int { (day < result) == is_before(day, date_at_age(born_on, age)) }

  day_of(date_at_age(born_on, age))
}

// Returns the greatest age that a child has reached on this date. It's negative before their birth.
pub fn age_on(born_on: Date, date: Date) -> Int {
  months = 12 * (date.year - born_on.year) + date.month - born_on.month
  is_past_birthday = date.day >= born_on.day or Date.of(date.year, date.month, date.day + 1) is none
  if is_past_birthday { months } else { months - 1 }
}

// A date's number counts every day from Thursday 1970-01-01.
fn day_of_number(number: Int) -> Day {
  // Rounding never makes a day early, as a birthday or a leaving date, and never skips an open day.
  claim number_of_day(result - 1) < number <= number_of_day(result)

  (number + 3).floor_div(7) * 5 + min((number + 3).floor_mod(7), 5)
}

fn number_of_day(day: Day) -> Int { day.floor_div(5) * 7 + day.floor_mod(5) - 3 }
