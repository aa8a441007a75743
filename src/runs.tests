// Draws runs of writes, offers, moved starts, agreed moves and passing days, and sends them through
// the routes. After each step, the saved rows and the plan have to agree with a ledger.
import json
import keys
import random
import time { Date }
import server/scenarios { Reply, TestClient, day, move_clock }
import ./ledger { Agreed, Asked, Enrolled, Ledger, Move, Report, days_from, months_from }
import ./model
import ./replies { outcome }
import ./roster { Room }
import ./scenes { TestCenter, open_center, test_keys, with_server }

with scenarios
with Keys, keys.KeyChecks = test_keys()

const families: List<Text> = ["ann", "bo"]

type Run {
  rng: random.Rng,
  center: TestCenter,
  parents: List<TestClient>,
  ledger: Ledger,
  // It's about 09:00 in UTC, and so still the day before in Honolulu.
  is_in_honolulu: Bool = false,
  // What has happened, so that a test can tell that its runs reach each case.
  seen: Set<Text> = Set(),
}

fn Run.new(seed: u64) -> Run {
  center = open_center("center {seed}")
  center.set_planning_months(2)

  Run {
    rng: random.new(seed),
    center,
    parents: families.map(name => center.add_parent("{name} {seed}")),
    ledger: Ledger {
      today: Date.from_day_number(Clock.now().seconds() / 86_400),
      planning_months: 2,
    },
  }
}

fn play(seed: u64) -> Set<Text> {
  var run = Run(seed)
  for _ in 0..3 { run.add_room() }
  for _ in 0..4 { run.add_child() }
  for _ in 0..70 {
    run.step()
    run.check()
  }

  run.seen
}

// Places are promised, and then some are lost before the children arrive, in any order.
fn play_arrivals(seed: u64) -> Set<Text> {
  var run = Run(seed)
  for _ in 0..2 { run.add_room() }
  for at in 0..2 { run.set_capacity(at, 2) }
  run.add_child()

  for at in 0..4 {
    run.ask()
    run.offer(at)
    if run.ledger.requests[at].is_promised() { run.accept(at) }
  }

  for at in 0..2 {
    run.set_capacity(at, if run.rng.chance(0.8) { 1 } else { 2 })
  }

  for _ in 0..12 {
    at = run.rng.below(4)
    if run.ledger.requests[at].status == "accepted" { run.enroll(at) }
    run.pass_days()
    run.check()
  }

  run.seen
}

fn Run.step(edit self) {
  match @rng.below(44) {
    0 => @add_room()
    1..=2 => @change_room()
    3 => @delete_room()
    4..=5 => @add_child()
    6..=9 => @change_child()
    10 => @delete_child()
    11..=14 => @ask()
    15..=24 => @advance_request()
    25 => @change_settings()
    26 => @what_if()
    27..=28 => @correct()
    29..=33 => @agree()
    34 => @end_agreement()
    35..=40 => @move_start()
    else => @pass_days()
  }
}

// Takes `changed` as the ledger if it's sound. If it isn't, the write must have been refused.
fn Run.settle(edit self, reply: Reply, changed: Ledger) {
  if changed.is_sound_today() {
    expect reply.status() is 200 | 201 | 204
    @ledger = changed
  } else {
    @check_refused(reply)
  }
}

fn Run.check_refused(edit self, reply: Reply) {
  expect reply.text_at("code") == "room_full" or reply.text_at("code") == "too_young"
  @seen.add(reply.text_at("code"))
}

fn new_id(reply: Reply) -> Int {
  if reply.status() == 201 { reply.int_at("id") } else { 0 }
}

fn Run.pick(edit self, count: Int) -> Size? {
  if count == 0 { none } else { @rng.below(count) }
}

fn Run.near_today(edit self, low: Int, high: Int) -> Date {
  days_from(@ledger.today, @rng.between(low, high))
}

// The slow model can't take many more.
fn Run.is_large(self) -> Bool { @ledger.present().size + @ledger.promised().size >= 6 }

// ## Rooms and settings

fn Run.add_room(edit self) {
  if @ledger.rooms.size >= 4 { return }
  min_age = max(@rng.between(-1, 1) + @ledger.rooms.size, 0)
  (max_age, capacity) = (min_age + @rng.between(2, 4), @rng.between(1, 2))
  id = @center.add_room("room", min_age, max_age, capacity).int_at("id")
  @ledger.rooms.push(Room { id, name: "room", min_age, max_age, capacity })
}

fn Run.change_room(edit self) {
  var changed = copy @ledger
  edit room = changed.rooms[@pick(changed.rooms.size) else return]
  match @rng.below(3) {
    0 => room.capacity = @rng.between(0, 2)
    1 => room.min_age = @rng.below(room.max_age)
    else => room.max_age = room.min_age + @rng.between(1, 5)
  }

  ages = json.object().put("min_age_months", room.min_age).put("max_age_months", room.max_age)
  @settle(@center.patch("/rooms/{room.id}", ages.put("capacity", room.capacity).finish()), changed)
}

fn Run.set_capacity(edit self, at: Size, capacity: Size) {
  @center.set_capacity(@ledger.rooms[at].id, capacity)
  @ledger.rooms[at].capacity = capacity
}

fn Run.delete_room(edit self) {
  id = @ledger.rooms[@pick(@ledger.rooms.size) else return].id
  is_in_use = @ledger.children.any(child => child.room_id == id or child.agreed_move?.room_id == id)
  expect @center.delete("/rooms/{id}").status() == if is_in_use { 409 } else { 204 }
  if not is_in_use { @ledger.rooms.retain(room => room.id != id) }
}

fn Run.change_settings(edit self) {
  zone = if @is_in_honolulu { "UTC" } else { "Pacific/Honolulu" }
  today = days_from(@ledger.today, if @is_in_honolulu { 1 } else { -1 })
  planning_months = @rng.between(1, 3)
  body = json.object().put("time_zone", zone).put("planning_months", planning_months).finish()
  @settle(@center.patch("", body), Ledger { ..@ledger, today, planning_months })
  @is_in_honolulu = @center.get("").text_at("time_zone") != "UTC"
}

fn Run.pass_days(edit self) {
  count = @rng.between(1, 12)
  move_clock(day * count)
  @ledger.today = days_from(@ledger.today, count)
}

// ## Children

fn details(child: Enrolled) -> Text {
  json.object()
    .put("name", "child")
    .put("born_on", child.born_on)
    .put("weekdays", child.weekdays)
    .put("room_id", child.room_id)
    .put("last_day", child.last_day)
    .finish()
}

// Yesterday, today and tomorrow are where a slip would hide.
fn Run.last_day(edit self, born_on: Date) -> Date? {
  if @rng.chance(0.3) { return none }
  last = if @rng.chance(0.4) { @near_today(-1, 1) } else { @near_today(2, 100) }
  if last < born_on { born_on } else { last }
}

fn Run.add_child(edit self) {
  if @is_large() { return }
  room = copy @ledger.rooms[@pick(@ledger.rooms.size) else return]
  born_on = @near_today(-31 * room.max_age, -30 * room.min_age + 3)
  weekdays = model.random_weekdays(edit @rng)
  child = Enrolled { id: 0, born_on, weekdays, room_id: room.id, last_day: @last_day(born_on) }

  reply = @center.post("/children", details(child))
  @settle(reply, Ledger {
    ..@ledger,
    children: @ledger.children + [Enrolled { ..child, id: new_id(reply) }],
  })
}

fn Run.change_child(edit self) {
  var changed = copy @ledger
  edit child = changed.children[@pick(changed.children.size) else return]
  was_in = child.room_id
  match @rng.below(5) {
    0 => child.weekdays = model.random_weekdays(edit @rng)
    1 | 2 => child.room_id = changed.rooms[@rng.below(changed.rooms.size)].id
    else => child.last_day = @last_day(child.born_on)
  }

  if child.room_id != was_in { child.agreed_move = none }
  @settle(@center.patch("/children/{child.id}", details(child)), changed)
}

fn Run.delete_child(edit self) {
  id = @ledger.children[@pick(@ledger.children.size) else return].id
  expect @center.delete("/children/{id}").status() == 204
  @ledger.children.retain(child => child.id != id)
  @ledger.requests.retain(request => request.id != id)
}

// For any child, it has to show what saving that last day would lead to, or else be refused too.
fn Run.what_if(edit self) {
  var changed = copy @ledger
  edit child = changed.children[@pick(changed.children.size) else return]
  has_left = child.last_day is some(last) and last < @ledger.today
  last_day = @last_day(child.born_on) else @near_today(0, 100)
  child.last_day = last_day

  reply = @center.get("/children/{child.id}/what-if?last_day={last_day}")
  if changed.is_sound_today() {
    expect reply.status() == 200
    changed.check_report(json.decode<Report>(reply.body))
  } else {
    @check_refused(reply)
  }

  if has_left { @seen.add("what if a leaver stayed") }
}

// ## Agreed moves

// Few moves that are drawn blindly would suit the child, so it usually draws until one does.
fn Run.draw_move(edit self) -> (Size, Agreed)? {
  var draws_left = if @rng.chance(0.7) { 40 } else { 1 }
  loop {
    at = try @pick(@ledger.children.size)
    on = if @rng.chance(0.2) { @near_today(-1, 1) } else { @near_today(2, 70) }
    move = Agreed { on, room_id: @ledger.rooms[@rng.below(@ledger.rooms.size)].id }
    draws_left -= 1
    objection = @ledger.objection(@ledger.children[at], move) else return (at, move)
    if draws_left == 0 or (objection == "too_young" and @rng.chance(0.3)) { return (at, move) }
  }
}

fn Run.agree(edit self) {
  (at, move) = @draw_move() else return
  id = @ledger.children[at].id
  var changed = copy @ledger
  changed.children[at].agreed_move = move
  changed.agreed_for.push(id)

  before = json.decode<Report>(@center.get("/plan").body)
  what_if = @center.get("/children/{id}/what-if?move_on={move.on}&room_id={move.room_id}")
  reply = @center.agree(id, "{move.on}", move.room_id)
  verdict = outcome(reply)
  @seen.add("move: {verdict}")

  plan = @center.get("/plan").body
  expect what_if.body == if verdict == "ok" { plan } else { reply.body }
  if @ledger.objection(@ledger.children[at], move) is some(code) {
    expect verdict == code
    return
  }

  // If the child's old agreement had stretched the period, `before` has the waits of a longer one.
  after = json.decode<Report>(plan)
  if changed.has_same_period(@ledger) {
    expect after.children_without_room == before.children_without_room
  }

  // So does `after` if the move was refused, and then the waits that decided it aren't shown.
  has_right_waits =
    verdict == "ok" or changed.has_same_period(@ledger) or after.children_without_room.is_empty()
  expect verdict
    == if has_right_waits and changed.keeps_agreement(id, after) { "ok" } else { "no_place" }
  if verdict == "ok" { @ledger = changed }
}

fn Run.end_agreement(edit self) {
  at = @pick(@ledger.children.size) else return
  expect @center.delete("/children/{@ledger.children[at].id}/agreed-move").status() == 204
  @ledger.children[at].agreed_move = none
}

// ## Requests

fn Run.ask(edit self) {
  family = @rng.below(families.size)
  (name, weekdays) = (families[family], model.random_weekdays(edit @rng))
  (born_on, wanted_from) = (@near_today(-90, 20), @near_today(-20, 25))
  id = @center.request(name, "{born_on}", weekdays, "{wanted_from}", parent: @parents[family])
  @ledger.requests.push(Asked { id, name, born_on, weekdays, wanted_from })
}

// Whatever it does to the plan, only the birth date changes.
fn Run.correct(edit self) {
  at = @pick(@ledger.requests.size) else return
  request = copy @ledger.requests[at]
  born_on = days_from(request.born_on, @rng.between(-30, 30))
  is_by_parent = @rng.chance(0.3)
  family = families.find(request.name) else panic("a request is named after its family")
  caller = if is_by_parent { @parents[family] } else { @center.director }
  reply = caller.patch(
    "{@center.path}/requests/{request.id}",
    json.object().put("born_on", born_on).finish(),
  )

  if request.status == "enrolled" or (is_by_parent and request.is_promised()) {
    expect reply.text_at("code") == "wrong_status"
    return
  }

  expect reply.status() == 200
  @ledger.requests[at].born_on = born_on
  if request.is_promised() { @seen.add("corrected promise") }
}

// Takes a request to its next stage, or now and then drops it.
fn Run.advance_request(edit self) {
  at = @pick(@ledger.requests.size) else return @ask()
  request = copy @ledger.requests[at]
  path = "/requests/{request.id}"
  if request.status == "enrolled" { return @change_child() }

  // A director is told the date that the family was, however long ago that is.
  if request.starts_on is some(promised) {
    shown = outcome(@center.get("{path}/opening"))
    expect shown == "{promised}" or shown == "threatened"
    if promised < @ledger.today { @seen.add("overdue promise") }
  }

  if @rng.chance(0.1) {
    expect @center.delete(path).status() == 204
    _ = @ledger.requests.remove(at)
  } else if request.status == "waiting" {
    if not @is_large() { @offer(at) }
  } else if @rng.chance(0.15) {
    expect @center.delete("{path}/offer").status() == 204
    @ledger.requests[at] = Asked { ..request, status: "waiting", starts_on: none }
  } else if request.status == "offered" {
    @accept(at)
  } else {
    @enroll(at)
  }
}

fn Run.offer(edit self, at: Size) {
  request = copy @ledger.requests[at]
  before = json.decode<Report>(@center.get("/plan").body)
  expected = @ledger.answer(request, before)
  expect @center.preview_and_offer(request.id) == expected

  starts_on = Date.parse(expected) else {
    @seen.add(expected)
    return
  }

  _ = @ledger.requests.remove(at)
  @ledger.requests.push(Asked { ..request, status: "offered", starts_on })

  // Whatever the ledger expected, an offer mustn't threaten anything or change a wait.
  plan = json.decode<Report>(@center.get("/plan").body)
  expect plan.threatened_promises.is_empty() and plan.threatened_moves.is_empty()
  expect plan.children_without_room == before.children_without_room
  if not plan.children_without_room.is_empty() { @seen.add("offer despite a wait") }
  if plan.moves.any(move => move.is_agreed) { @seen.add("offer beside an agreed move") }

  behind = json.decode<List<Move>>(@center.get("/requests/{request.id}/opening").json_at("moves"))
  expect behind.all(move => plan.moves.has(move))
  expect behind.any(
    move => move.child.id == request.id and move.date == starts_on and move.from is none
  )
  if behind.any(move => move.child.id != request.id) { @seen.add("offer behind a move") }
}

// Few dates that are drawn blindly would suit the child, so it usually draws until one does.
fn Run.draw_start(edit self, request: Asked) -> Date {
  if request.starts_on is some(same) and @rng.chance(0.1) { return same }

  var draws_left = if @rng.chance(0.8) { 40 } else { 1 }
  loop {
    date = if @rng.chance(0.2) { @near_today(-1, 1) } else { @near_today(2, 70) }
    draws_left -= 1
    if draws_left == 0 or @ledger.is_suitable_start(request, date) { return date }
  }
}

fn Run.move_start(edit self) {
  ids = if @rng.chance(0.8) {
    @ledger.promised().map(child => child.id)
  } else {
    @ledger.requests.map(each => each.id)
  }

  id = ids[@pick(ids.size) else return]
  at = @ledger.requests.find_where(each => each.id == id) else panic("no such request")
  request = copy @ledger.requests[at]

  before = json.decode<Report>(@center.get("/plan").body)
  suggested = before.threatened_promises.first_where(each => each.child.id == id)?.could_start_on
  date = if suggested is some(later) and @rng.chance(0.5) { later } else { @draw_start(request) }
  reply = @center.move_start(id, "{date}")
  verdict = if reply.status() == 200 { "moved" } else { outcome(reply) }
  @seen.add("start: {verdict}")

  if not request.is_promised() {
    expect verdict == "wrong_status"
  } else if request.starts_on == date {
    expect verdict == "moved" and reply.text_at("status") == request.status
  } else if suggested != date and not @ledger.is_suitable_start(request, date) {
    expect verdict == "unsuitable_start"
  } else {
    var changed = copy @ledger
    changed.requests[at] = Asked { ..request, status: "offered", starts_on: date }
    after = json.decode<Report>(@center.get("/plan").body)
    was_threatened = @ledger.threatened(before)
    works = after.waits_no_more_than(before)
      and changed.threatened(after).all(each => each != id and was_threatened.has(each))

    // If a refused move would have shortened the period, the waits that decided it aren't shown.
    has_right_waits = verdict == "moved"
      or changed.has_same_period(@ledger)
      or after.children_without_room.is_empty()
    expect verdict == if has_right_waits and works { "moved" } else { "no_place" }
    if suggested == date {
      expect verdict == "moved"
      @seen.add("start: as suggested")
    }

    if verdict == "moved" { @ledger = changed }
  }
}

fn Run.accept(edit self, at: Size) {
  starts_on = @ledger.requests[at].starts_on else panic("it has an offer")
  expect @center.accept(@ledger.requests[at].id, "{starts_on}").status() == 200
  @ledger.requests[at].status = "accepted"
}

fn Run.enroll(edit self, at: Size) {
  Asked { id, born_on, weekdays, starts_on, .. } = copy @ledger.requests[at]
  Room { id: room_id, min_age, .. } = copy @ledger.rooms[@pick(@ledger.rooms.size) else return]
  before = json.decode<Report>(@center.get("/plan").body)
  reply = @center.enroll(id, room_id)
  if starts_on is some(date) and @ledger.today < date {
    expect reply.text_at("code") == "too_early"
    return
  }

  if @ledger.today < months_from(born_on, min_age) {
    expect reply.text_at("code") == "too_young"
    return
  }

  var changed = copy @ledger
  changed.requests[at].status = "enrolled"
  changed.children.push(Enrolled { id, born_on, weekdays, room_id, last_day: none })
  if not changed.is_sound_today() { return @check_refused(reply) }

  was_threatened = before.threatened_promises.map(threat => threat.child.id)
  kept = @ledger.promised().map(child => child.id).filter(each => not was_threatened.has(each))
  after = json.decode<Report>(@center.get("/plan").body)
  if reply.status() != 200 {
    expect reply.text_at("code") == "threatened" and was_threatened.has(id) and not kept.is_empty()
    @seen.add("enrolling: threatened")

    // If anyone would have had to wait, the waits that decided it aren't shown.
    if model.has_plan(changed.enrolled()) {
      expect changed.threatened(after).any(each => kept.has(each))
    }

    return
  }

  @ledger = changed
  @seen.add("enrolled")
  costs_another = after.threatened_promises.any(threat => kept.has(threat.child.id))
  expect not (was_threatened.has(id) and costs_another)
  if was_threatened.has(id) { @seen.add("enrolled though threatened") }
  if costs_another { @seen.add("enrolled though it threatens") }
}

// ## After each step

fn Run.check(edit self) {
  children = json.decode<List<Enrolled>>(@center.get("/children").json_at("items"))
  expect children.sorted_by(child => child.id) == @ledger.children.sorted_by(child => child.id)

  for at, parent in @parents {
    listed = json.decode<List<Asked>>(parent.get("{@center.path}/requests").json_at("items"))
    own = @ledger.requests.filter(request => request.name == families[at])
    expect listed.sorted_by(request => request.id) == own.sorted_by(request => request.id)
  }

  report = json.decode<Report>(@center.get("/plan").body)
  @ledger.check_report(report)
  if not report.threatened_promises.is_empty() { @seen.add("threat") }
  if not report.threatened_moves.is_empty() { @seen.add("threatened move") }
  if not report.children_without_room.is_empty() { @seen.add("wait") }
  for child in @ledger.present() {
    if child.agreed_move is some(move) and move.on < @ledger.today { @seen.add("overdue move") }
  }
}

test "these runs keep every rule, and between them reach each kind of trouble" {
  set_time_limit(5m)
  with_server(() => {
    var seen = Set<Text>()
    for seed in 0..20 { seen.add_all(play(u64(seed))) }
    expect seen.keys().sorted() == [
      "center_overfull",
      "corrected promise",
      "enrolled",
      "move: no_place",
      "move: ok",
      "move: too_young",
      "move: unsuitable_move",
      "no_place",
      "offer behind a move",
      "offer beside an agreed move",
      "offer despite a wait",
      "overdue move",
      "overdue promise",
      "room_full",
      "start: as suggested",
      "start: moved",
      "start: no_place",
      "start: unsuitable_start",
      "start: wrong_status",
      "threat",
      "threatened move",
      "too_young",
      "wait",
      "what if a leaver stayed",
    ]
  })
}

test "however places are lost, enrolling a threatened promise costs no family one that was kept" {
  set_time_limit(5m)
  with_server(() => {
    var seen = Set<Text>()
    for seed in 0..60 { seen.add_all(play_arrivals(u64(seed))) }
    expect seen.keys().filter(each => each.starts_with("enroll")).sorted() == [
      "enrolled",
      "enrolled though it threatens",
      "enrolled though threatened",
      "enrolling: threatened",
    ]
  })
}

test "any run keeps every rule" (seed: u64) {
  set_time_limit(2m)
  with_server(() => { _ = play(seed) })
}
