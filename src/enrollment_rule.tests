import random
import ./guides
import ./model
import ./samples { broken_in }

// Returns a center in which promise 20 is due today, and that center with the child in a room.
fn drawn_arrival(edit rng: random.Rng) -> (Roster, Roster)? {
  var before = model.random_center(edit rng)
  if rng.chance(0.3) { before = model.with_agreements(edit rng, before) }
  at = before.children.size
  for id in 20..20 + rng.between(1, 2) {
    before.children.push(model.random_child(edit rng, before.period, id, rng.below(60)))
  }

  var after = copy before
  rooms = model.places_for(before.rooms, before.children[at], none, before.period.start)
  after.children[at].room = try rng.choice(rooms)
  if model.fits(after, after.children.map(child => child.room)) { (before, after) } else { none }
}

fn is_refused(before: Roster, after: Roster, guide: Guide, limits: Limits = Limits {}) -> Bool {
  check(before, after, 20, guide, limits) catch :threatened { return true }
  false
}

test "enrolling is refused just when the slow model breaks that promise now, and a kept one after" {
  set_time_limit(120s)
  var seen = Map<(Bool, Bool), Int>()
  for seed in 0..3_000 {
    var rng = random.new(u64(seed))
    (before, after) = drawn_arrival(edit rng) else continue
    broken = broken_in(before)
    (is_threatened, costs_another) =
      (broken.has(20), broken_in(after).any(id => not broken.has(id)))
    seen.increment((is_threatened, costs_another))

    for guide in guides.for_center(edit rng, before) {
      expect (seed, is_refused(before, after, guide)) == (seed, is_threatened and costs_another)
    }
  }

  expect seen.size == 4 and seen.all((_, count) => count > 5)
}

test "wherever a search gives up, the answer is the full search's or the child is enrolled" {
  set_time_limit(120s)
  var let_in = 0, refused_anyway = 0
  for seed in 0..3_000 {
    var rng = random.new(u64(seed))
    (before, after) = drawn_arrival(edit rng) else continue
    guide = guides.for_center(edit rng, before)[seed % 3]
    expected = is_refused(before, after, guide)

    for limits in guides.small_limits(edit rng) {
      is_exact = [before, after].all(center => outlook.assess(center, guide, limits).is_exact())
      if is_refused(before, after, guide, limits) {
        expect (seed, expected) == (seed, true)
        if not is_exact { refused_anyway += 1 }
      } else if expected {
        expect (seed, is_exact) == (seed, false)
        let_in += 1
      }
    }
  }

  expect let_in > 20 and refused_anyway > 0
}
