// Every write to a center's settings, rooms or children goes through here, and is undone if it
// leaves a room crowded today, or a child too young for theirs. Trouble on a later day isn't
// refused, since a director has to be able to record that a child stays longer.
import error
import server/db { Tx }
import ./access { Director, Editor }
import ./calendar { Day, Weekday, day_at_age }
import ./records { load_roster }
import ./roster { Child, Room, Roster }

const max_children = 500

// Makes a write that could affect who's in a room today, and undoes it if that breaks a rule.
pub fn apply<R: Owned>(
  director: Director,
  edit tx: Tx,
  write: fn(edit Tx, Editor) -> R fails error.Error,
) -> R {
  claim if succeeds {
    last load_roster(supposed: none) returned saved and is_sound_today(saved)
  } except [write]

  // Dooming the transaction undoes the write even if the caller catches the failure.
  {
    written = write(edit tx, director.editor())
    check_today(load_roster(director, edit tx))
    written
  } catch failure {
    fail tx.doom(failure)
  }
}

// Everyone is old enough for the room that they're in, and no room is crowded on any weekday.
spec fn is_sound_today(roster: Roster) -> Bool {
  every at, room in roster.rooms {
    can_hold(room, roster.children.filter(child => child.room == at), roster.period.start)
  }
}

spec fn can_hold(room: Room, inside: [Child], day: Day) -> Bool {
  inside.all(child => day >= day_at_age(child.born_on, room.min_age)) and every weekday: Weekday {
    inside.count(child => child.weekdays.has(weekday)) <= room.capacity
  }
}

pub fn check_today(roster: Roster) {
  claim succeeds == (is_sound_today(roster) and roster.children.size <= 500)

  if roster.children.size > max_children {
    fail error.conflict("A center may plan for {max_children} children.", code: "too_many_children")
  }

  for at, room in roster.rooms {
    check_room(room, roster.children.filter(child => child.room == at), roster.period.start)
  }
}

fn check_room(room: Room, inside: [Child], day: Day) {
  claim succeeds == can_hold(room, inside, day)

  if inside.any(child => day < day_at_age(child.born_on, room.min_age)) {
    fail error.conflict("A child would be too young for room {room.id}.", code: "too_young")
  }

  crowded = Weekday.all.first_where(
    weekday => inside.count(child => child.weekdays.has(weekday)) > room.capacity
  )
  if crowded is some(weekday) {
    fail error.conflict(
      "Room {room.id} would be over its capacity on {weekday}.",
      code: "room_full",
    )
  }
}
