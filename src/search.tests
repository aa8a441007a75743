import random
import ./effort { Limits }
import ./guides
import ./model
import ./roster { Room }
import ./samples { agreeing, child, full_rooms, infants, on, preschool, small_center, toddlers }

fn routes_for(roster: Roster, guide: Guide = Map()) -> List<Route>? {
  var effort = Effort()
  match find_routes(roster, guide, edit effort) {
    :found(routes) => {
      expect Plan.of(roster, routes) is not none
      routes
    }
    :impossible => none
    :undecided => panic("the search gave up")
  }
}

test "a baby's start pushes an infant and a toddler up, once the preschooler has left" {
  children = full_rooms(pias_last_day: "2027-05-31")
  expect routes_for(small_center(children + [child("Bea", "2027-01-01", first_day: "2027-05-31")]))
    is none

  center = small_center(children + [child("Bea", "2027-01-01", first_day: "2027-06-01")])
  routes = routes_for(center) else panic("no plan")
  expect routes.map(route => room_on(route, on("2027-05-31")))
    == [infants, toddlers, preschool, none]
  expect routes.map(route => room_on(route, on("2027-06-01")))
    == [toddlers, preschool, none, infants]
}

test "the younger infant moves if the older one's weekdays would crowd the toddlers later" {
  var center = small_center([
    child("Ivy", "2026-01-01", infants, last_day: "2027-06-15", weekdays: [:monday, :tuesday]),
    child("Ian", "2026-02-01", infants, weekdays: [:monday]),
    child("Bea", "2026-12-01", weekdays: [:monday]),
    child("Tom", "2025-06-01", first_day: "2027-05-04", weekdays: [:tuesday]),
  ])
  center.rooms[infants].capacity = 2

  routes = routes_for(center) else panic("no plan")
  expect routes.map(route => room_on(route, on("2027-05-04")))
    == [infants, toddlers, infants, toddlers]
}

test "of two rooms for the same ages, a child gets the one in the guide" {
  var center = small_center([child("Bea", "2026-12-01")])
  center.rooms.push(Room { ..center.rooms[infants], id: 13 })

  route: Route = [Step { day: center.period.start, room: each(infants, 3) }]
  expect routes_for(center, Map.of_pairs([(0, route)])) == [route]
}

test "an empty center has an empty plan" { expect routes_for(small_center([])) == [] }

test "the search finds a plan exactly when the slow model does, and only moves children up" {
  set_time_limit(120s)
  var found = 0
  for seed in 0..3_000 {
    var rng = random.new(u64(seed))
    center = model.random_center(edit rng)
    has_plan = model.has_plan(center)
    if has_plan { found += 1 }

    for guide in guides.for_center(edit rng, center) {
      routes = routes_for(center, guide)
      expect (seed, routes is not none) == (seed, has_plan)

      for route in routes else continue {
        for at in 1..route.size {
          expect route[at - 1].day < route[at].day
          if route[at].room is some(room) {
            expect model.may_follow(center.rooms, route[at - 1].room, room)
          }
        }
      }
    }
  }

  expect 600 < found < 2_400  // Both answers are common.
}

test "a shortage is found without trying every order in which thirty infants could move" {
  infants_now = List.filled(30, child("Ivy", "2026-02-01", infants))
  var center = small_center(infants_now + List.filled(20, child("Bea", "2026-12-01")))
  center.rooms[infants].capacity = 30
  center.rooms[toddlers].capacity = 19
  expect routes_for(center) is none
}

test "a search that runs out of effort doesn't call the plan impossible" {
  var effort = Effort(each(Limits { units: each(0, 1, 2) }, Limits { steps: each(0, 1, 100) }))
  expect find_routes(small_center(full_rooms("2027-05-31")), Map(), edit effort) is :undecided
}

test "a search counts the children that it looks at, even if none of them can move" {
  costs = [1, 400].map(bystanders => {
    too_young = List.filled(bystanders, child("Ian", "2026-12-01", infants, last_day: "2027-03-02"))
    var center =
      small_center(too_young + [child("Ivy", "2026-02-01", infants), child("Bea", "2026-12-01")])
    center.rooms[infants].capacity = bystanders + 1
    center.period.end = center.period.start + 1

    var effort = Effort()
    expect find_routes(center, Map(), edit effort) is :found(_)
    (Limits {}.units - effort.units_left, Limits {}.steps - effort.steps_left)
  })

  expect costs[1].0 == costs[0].0
  expect costs[1].1 - costs[0].1 == 399 * (steps_to_set_up_a_child + 1)
}

test "a part-time baby joins the room where that leaves a whole place free" {
  var center = small_center([
    child("Ivy", "2026-11-01", each(infants, 3), weekdays: [:monday]),
    child("Bea", "2026-12-01", weekdays: [:friday]),
  ])
  center.rooms.push(Room { ..center.rooms[infants], id: 13 })

  routes = routes_for(center) else panic("no plan")
  expect room_on(routes[1], center.period.start) == center.children[0].room
}

// ## Agreed moves

test "a child makes their agreed move though nobody needs their place, and then moves as usual" {
  ivy = agreeing(child("Ivy", "2026-02-01", infants), "2027-04-01", toddlers)
  var center = small_center([ivy])
  center.rooms[toddlers].max_age = 19
  center.rooms[preschool].min_age = 12

  plan = checked(center, routes_for(center) else panic("no plan"))
  expect plan.routes[0][1..] == [
    Step { day: on("2027-04-01"), room: toddlers },
    Step { day: on("2027-09-01"), room: preschool },
  ]
}

test "with agreed moves, the search still finds a plan exactly when the slow model does" {
  set_time_limit(120s)
  var kept = 0, ruled_out = 0
  for seed in 0..4_000 {
    var rng = random.new(u64(seed))
    var unagreed = model.random_center(edit rng)
    if seed % 2 == 0 { unagreed.children.retain(each => each.room is not none) }
    center = model.with_agreements(edit rng, unagreed)
    if center == unagreed { continue }

    has_plan = model.has_plan(center)
    if has_plan { kept += 1 } else if model.has_plan(unagreed) { ruled_out += 1 }

    for guide in guides.for_center(edit rng, center) {
      routes = routes_for(center, guide)
      expect (seed, routes is not none) == (seed, has_plan)
      _ = checked(center, routes else continue)
    }
  }

  expect kept > 300 and ruled_out > 300
}
