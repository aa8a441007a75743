// Sets of a center's rooms, each in one word, and the sets that a search asks for again and again.
import masks
import ./roster { Room, RoomIndex }

// It has a bit for each room. A center has 40 at most.
pub type RoomSet = u64

pub fn just(room: RoomIndex) -> RoomSet { u64(1) << room }

// Visits the rooms in order.
pub inline fn each_room(set: RoomSet, visit: fn(RoomIndex)) {
  var rest = set
  while rest != 0 {
    visit(masks.first_set_bit(rest))
    rest = masks.clear_first_set_bit(rest)
  }
}

pub type RoomSets {
  // For each room.
  pub readonly above: List<RoomSet>,
  pub readonly below: List<RoomSet>,
  // For each age in months, through the oldest room's maximum.
  reached: List<RoomSet>,
  outgrown: List<RoomSet>,
}

pub fn RoomSets.new(rooms: [Room]) -> RoomSets {
  ages = 1 + (rooms.map(room => room.max_age).max() else 0)
  RoomSets {
    above: rooms.map(room => those(rooms, other => other.is_above(room))),
    below: rooms.map(room => those(rooms, other => room.is_above(other))),
    reached: List.filled_by(ages, age => those(rooms, room => age >= room.min_age)),
    outgrown: List.filled_by(ages, age => those(rooms, room => age >= room.max_age)),
  }
}

fn those(rooms: [Room], is_wanted: fn(Room) -> Bool) -> RoomSet {
  var set: RoomSet = 0
  for at, room in rooms {
    if is_wanted(room) { set |= just(at) }
  }

  set
}

// Returns the rooms for a child of this age, which is negative before their birth.
pub fn RoomSets.for_age(self, age: Int, may_wait: Bool) -> RoomSet {
  if age < 0 { return 0 }
  at = min(age, @reached.size - 1)
  if may_wait { @reached[at] } else { @reached[at] & ~@outgrown[at] }
}

// Returns a room that none of the others is above, or none if the set is empty.
pub fn RoomSets.highest(self, set: RoomSet) -> RoomIndex? {
  var found: RoomIndex? = none, rest = set
  while rest != 0 {
    room = 63 - rest.leading_zeros()
    found = room
    rest &= @above[room]
  }

  found
}

// Returns a room that none of the others is below, or none if the set is empty.
pub fn RoomSets.lowest(self, set: RoomSet) -> RoomIndex? {
  var found: RoomIndex? = none, rest = set
  while rest != 0 {
    room = masks.first_set_bit(rest)
    found = room
    rest &= @below[room]
  }

  found
}
