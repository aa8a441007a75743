import ./samples { agreeing, child, infants, on, small_center, toddlers }

fn route(steps: [(Str, RoomIndex?)]) -> Route {
  steps.map(((day, room)) => Step { day: on(day), room })
}

// An enrolled child's route begins on the last open day before the period.
const yesterday: Str = "2027-02-26"

fn may_move_up_on(day: Str) -> Bool {
  center = small_center([child("Ivy", "2026-04-15", infants)])
  Plan.of(center, [route([(yesterday, infants), (day, toddlers)])]) is not none
}

test "a child moves up no sooner than the minimum age, and no later than the maximum" {
  expect not may_move_up_on("2027-04-14") and may_move_up_on("2027-04-15")
  expect may_move_up_on("2027-10-15") and not may_move_up_on("2027-10-18")
}

test "a plan can't leave a child without a room, even on its last day" {
  center = small_center([child("Bea", "2026-12-01", infants)])
  expect Plan.of(center, [route([(yesterday, infants)])]) is not none
  expect Plan.of(center, [route([(yesterday, infants), ("2028-02-29", none)])]) is none
  expect Plan.of(center, [
    route([(yesterday, infants), ("2027-03-01", none), ("2027-03-02", infants)]),
  ]) is none
  expect Plan.of(center, [route([(yesterday, infants), ("2027-03-01", 7)])]) is none
  expect Plan.of(center, []) is none
}

test "two children share a place only if they have no weekday in common" {
  (beas, cals) = (each(Weekday.all), each(Weekday.all))
  center = small_center([
    child("Bea", "2026-12-01", infants, weekdays: [beas]),
    child("Cal", "2026-12-01", first_day: "2028-02-29", weekdays: [cals]),
  ])
  plan = Plan.of(center, [route([(yesterday, infants)]), route([("2028-02-29", infants)])])
  expect (plan is none) == (beas == cals)
}

// Ivy is old enough for the toddlers, and young enough for the infants, until her last day.
fn ivy_may_follow(room_today: RoomIndex?, steps: [(Str, RoomIndex?)]) -> Bool {
  var center = small_center([child("Ivy", "2026-02-01", room_today, last_day: "2027-05-31")])
  center.rooms.push(Room { ..center.rooms[infants], id: 13 })
  Plan.of(center, [route(steps)]) is not none
}

const leaves: (Str, RoomIndex?) = ("2027-06-01", none)

test "a route sets out from the room that the child is in today" {
  expect ivy_may_follow(toddlers, [(yesterday, toddlers), leaves])
  expect not ivy_may_follow(toddlers, [(yesterday, infants), leaves])
  expect not ivy_may_follow(toddlers, [("2027-03-01", infants), leaves])
  expect ivy_may_follow(none, [("2027-03-01", infants), leaves])
  expect not ivy_may_follow(none, [(yesterday, infants), leaves])
}

test "a route never goes down or sideways, even on its first day" {
  day = each("2027-03-01", "2027-04-01")
  expect ivy_may_follow(infants, [(yesterday, infants), (day, toddlers), leaves])
  expect not ivy_may_follow(toddlers, [(yesterday, toddlers), (day, infants), leaves])
  expect not ivy_may_follow(infants, [(yesterday, infants), (day, 3), leaves])
}

test "a route has its steps in order, and ends when the child leaves" {
  expect not ivy_may_follow(infants, [(yesterday, infants)])
  expect not ivy_may_follow(infants, [(yesterday, infants), ("2027-06-02", none)])

  // The step to the toddlers would be shown as a move, though it never takes effect.
  second = each("2027-04-01", "2027-03-31")
  expect not ivy_may_follow(infants, [
    (yesterday, infants),
    ("2027-04-01", toddlers),
    (second, infants),
    leaves,
  ])
}

test "a route makes an agreed move on its day, and to its room" {
  ivy = agreeing(child("Ivy", "2026-02-01", infants), "2027-04-01", toddlers)
  var center = small_center([ivy])
  center.rooms.push(Room { ..center.rooms[toddlers], id: 13 })

  (day, room) = (each("2027-03-01", "2027-03-31", "2027-04-01", "2027-04-02"), each(toddlers, 3))
  plan = Plan.of(center, [route([(yesterday, infants), (day, room)])])
  expect (plan is not none) == (day == "2027-04-01" and room == toddlers)
}

test "a child who leaves before their agreed move stays in their room until then" {
  ivy = child("Ivy", "2026-02-01", infants, last_day: "2027-05-31")
  center = small_center([agreeing(ivy, each("2027-06-01", "2029-01-01"), toddlers)])
  expect Plan.of(center, [route([(yesterday, infants), leaves])]) is not none
  expect Plan.of(center, [route([(yesterday, infants), ("2027-05-31", toddlers), leaves])]) is none
}
