import ./samples { child, infants, on, small_center, toddlers }

fn route(steps: [(Str, RoomIndex?)]) -> Route {
  steps.map(((day, room)) => Step { day: on(day), room })
}

fn may_move_up_on(day: Str) -> Bool {
  center = small_center([child("Ivy", "2026-04-15", infants)])
  Plan.of(center, [route([("2027-03-01", infants), (day, toddlers)])]) is not none
}

test "a child moves up no sooner than the minimum age, and no later than the maximum" {
  expect not may_move_up_on("2027-04-14") and may_move_up_on("2027-04-15")
  expect may_move_up_on("2027-10-15") and not may_move_up_on("2027-10-18")
}

test "a plan can't leave a child without a room, even on its last day" {
  center = small_center([child("Bea", "2026-12-01", infants)])
  expect Plan.of(center, [route([("2027-03-01", infants)])]) is not none
  expect Plan.of(center, [route([("2027-03-01", infants), ("2028-02-29", none)])]) is none
  expect Plan.of(center, [route([("2027-03-02", infants)])]) is none
  expect Plan.of(center, [route([("2027-03-01", 7)])]) is none
  expect Plan.of(center, []) is none
}

test "two children share a place only if they have no weekday in common" {
  (beas, cals) = (each(Weekday.all), each(Weekday.all))
  center = small_center([
    child("Bea", "2026-12-01", infants, weekdays: [beas]),
    child("Cal", "2026-12-01", first_day: "2028-02-29", weekdays: [cals]),
  ])
  plan = Plan.of(center, [route([("2027-03-01", infants)]), route([("2028-02-29", infants)])])
  expect (plan is none) == (beas == cals)
}
