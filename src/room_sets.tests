import random

fn listed(set: RoomSet) -> List<RoomIndex> {
  var rooms = List<RoomIndex>()
  each_room(set, room => rooms.push(room))
  rooms
}

test "the sets agree with the rooms' ages, in up to forty rooms in any order" (seed: u64) {
  var rng = random.new(seed)
  rooms = List.filled_by(rng.between(0, 40), id => {
    min_age = rng.below(9)
    Room { id, name: "room", min_age, max_age: min_age + rng.between(1, 6), capacity: 1 }
  })

  sets = RoomSets(rooms)
  (age, may_wait) = (rng.between(-2, 16), rng.chance(0.5))
  suitable = sets.for_age(age, may_wait)
  expected = rooms.filter(room => age >= room.min_age and (may_wait or age < room.max_age))
  expect listed(suitable).map(at => rooms[at]) == expected

  levels = expected.map(room => (room.max_age, room.min_age))
  expect sets.highest(suitable).map(at => (rooms[at].max_age, rooms[at].min_age)) == levels.max()
  expect sets.lowest(suitable).map(at => (rooms[at].max_age, rooms[at].min_age)) == levels.min()
}
