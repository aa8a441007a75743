// Tells by counting that a day has too few places, whichever moves come before it. Without that, a
// search would try every order in which ten toddlers could take nine places.
import ./calendar { Weekday }
import ./room_sets { RoomSet, RoomSets }
import ./roster { Room }

// A child needs a place in one of these rooms.
pub data Need { weekdays: [Weekday], rooms: RoomSet }

// True means that no plan exists. False doesn't mean that one does, since this pools the rooms that
// are side by side, and counts each weekday by itself.
pub fn is_short(rooms: [Room], sets: RoomSets, needs: [Need]) -> Bool {
  levels = sets.below.map(set => set.count_ones())
  var free = List.filled(rooms.size, [0; 5])
  for at, room in rooms {
    for edit places in free[levels[at]] { places += room.capacity }
  }

  var ranges = List<LevelRange>()
  for need in needs {
    (some(low), some(high)) = (sets.lowest(need.rooms), sets.highest(need.rooms)) else return true
    ranges.push(LevelRange { weekdays: need.weekdays, lowest: levels[low], highest: levels[high] })
  }

  // If those who can go least high choose first, and each takes the lowest place that they can,
  // then everyone fits whenever that's possible.
  ranges.sort_by_int(range => range.highest)
  for range in ranges {
    for weekday in range.weekdays {
      edit level = free[range.lowest..range.highest + 1].first_where(
        places => places[Int(weekday)] > 0
      ) else return true
      level[Int(weekday)] -= 1
    }
  }

  false
}

data LevelRange { weekdays: [Weekday], lowest: Size, highest: Size }
