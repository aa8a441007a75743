import random
import time { Date }
import ./calendar { Weekday, date_of }
import ./guides
import ./model
import ./samples { child, full_rooms, infants, preschool, small_center, toddlers }

// Returns the date that's offered, or why none is.
fn answer(roster: Roster, applicant: Child, last_plan: Guide = Map()) -> Text {
  offer = earliest(roster, applicant, last_plan) catch reason { return "{reason.name}" }
  expect offer.is_earliest
  "{date_of(offer.start)}"
}

fn bea(weekdays: [Weekday] = samples.all_week) -> Child {
  child("Bea", "2027-01-01", weekdays: weekdays)
}

test "a crib opens when the last link of the chain is ready" {
  expect answer(small_center(full_rooms(pias_last_day: "2027-05-31")), bea()) == "2027-06-01"

  // Here Pia leaves before Tom is old enough for her place.
  expect answer(small_center(full_rooms(pias_last_day: "2027-03-31")), bea()) == "2027-05-10"
}

test "the first day is one of the family's weekdays" {
  expect answer(small_center(full_rooms("2027-05-31")), bea([:monday, :friday])) == "2027-06-04"
}

test "a baby starts when they're old enough, and no sooner than the family wants" {
  expect answer(small_center([]), child("Unborn", "2027-07-09")) == "2027-09-09"
  expect answer(small_center([]), child("Bea", "2027-01-01", first_day: "2027-08-02"))
    == "2027-08-02"
  expect answer(small_center([]), child("Bea", "2027-01-01", first_day: "2028-03-01")) == "no_place"
}

test "a part-time baby takes the weekdays that another leaves free" {
  center = small_center([child("Ivy", "2026-04-15", infants, weekdays: [:monday, :tuesday])])
  expect answer(center, bea([:wednesday, :thursday])) == "2027-03-03"
  expect answer(center, bea([:tuesday, :thursday])) == "2027-04-15"
}

test "an empty crib isn't offered if the baby would outgrow it with nowhere to go" {
  // Tom can't leave the toddlers until 2027-12-01, and Cal would have to join them on 2027-11-01.
  center = small_center([child("Tom", "2025-06-01", toddlers)])
  expect answer(center, child("Cal", "2026-05-01")) == "2027-12-01"
}

test "a free place isn't offered if an enrolled child will need it" {
  center = small_center([child("Tom", "2024-11-10", toddlers)])
  expect answer(center, child("Pat", "2023-12-01")) == "no_place"
}

test "nothing is offered while an enrolled child has no room to move to" {
  expect answer(small_center(full_rooms(pias_last_day: "2027-12-31")), bea()) == "center_overfull"
}

fn models_answer(center: Roster, applicant: Child) -> Text {
  if not model.has_plan(center) { return "center_overfull" }
  start = model.first_start(center, applicant) else return "no_place"
  "{date_of(start)}"
}

test "the day that's offered is the first for which the slow model has a plan" {
  set_time_limit(120s)
  var delayed = 0
  for seed in 0..600 {
    var rng = random.new(u64(seed))
    center = model.random_center(edit rng)
    applicant = model.random_child(edit rng, center.period, id: 99, age_in_days: seed % 90)

    expected = models_answer(center, applicant)
    if Date.parse(expected) is some(date) and date >= date_of(center.period.start + 5) {
      delayed += 1
    }

    for guide in guides.for_center(edit rng, center) {
      expect (seed, answer(center, applicant, guide)) == (seed, expected)
    }
  }

  expect delayed > 50
}

test "wherever the search gives up, its answer is the slow model's or says that it may not be" {
  set_time_limit(120s)
  var refused = 0, late = 0
  for seed in 0..300 {
    var rng = random.new(u64(seed))
    center = model.random_center(edit rng)
    applicant = model.random_child(edit rng, center.period, id: 99, age_in_days: seed % 90)
    expected = models_answer(center, applicant)
    guide = guides.for_center(edit rng, center)[seed % 3]

    for effort in List.filled_by(24, at => Effort { left: at * 5 })
        + guides.small_efforts(edit rng) {
      offer = earliest(center, applicant, guide, effort) catch reason {
        if reason is :undecided {
          refused += 1
        } else {
          expect (seed, "{reason.name}") == (seed, expected)
        }

        continue
      }

      if "{date_of(offer.start)}" != expected {
        expect (seed, offer.is_earliest) == (seed, false)
        expect model.has_plan(model.with_starter(center, applicant, offer.start))
        late += 1
      }
    }
  }

  expect refused > 500 and late > 200
}
