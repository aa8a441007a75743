// Saved plans and limits for the planner's tests. A real saved plan is often out of date, and has
// to make no difference to any answer but which plan is found.
import random
import ./effort { Effort, Limits }
import ./model
import ./plan { Route, Step }
import ./roster { Roster }
import ./search { Guide }

// Returns no plan, a nonsensical one, and one from before the center changed.
pub fn for_center(edit rng: random.Rng, center: Roster) -> List<Guide> {
  [Map(), nonsense(edit rng, center), outdated(edit rng, center)]
}

// It puts children in any room on any day, and has children who aren't there.
fn nonsense(edit rng: random.Rng, center: Roster) -> Guide {
  var guide = Map<Int, Route>()
  for id in center.children.map(child => child.id) + [98, 99] {
    var day = center.period.start - 20
    while day < center.period.end {
      guide.get_or_insert(id, []).push(Step { day, room: rng.below(center.rooms.size) })
      day += rng.between(1, 40)
    }
  }

  guide
}

// Since it was made, rooms have shrunk, and children have come, changed weekdays or stayed longer.
fn outdated(edit rng: random.Rng, center: Roster) -> Guide {
  var was = copy center
  for edit room in was.rooms { room.capacity += rng.below(2) }
  was.children.retain(_ => rng.chance(0.8))
  for edit child in was.children {
    if rng.chance(0.3) { child.weekdays = model.random_weekdays(edit rng) }
    if rng.chance(0.3) {
      child.attends.end = rng.between(child.attends.start + 1, child.attends.end)
    }
  }

  loop {
    var effort = Effort()
    if search.find_routes(was, Map(), edit effort) is :found(routes) {
      return search.guide_from(was, routes)
    }

    _ = was.children.pop()
  }
}

// These make searches in a tiny center give up. With the last two, a later one can still succeed.
pub fn small_limits(edit rng: random.Rng) -> List<Limits> {
  [
    Limits { units: rng.below(60) },
    Limits { units: rng.below(300) },
    Limits { steps: rng.below(5_000) },
    Limits { moves_undone: 1 },
    Limits { moves_undone: rng.between(2, 6) },
  ]
}
