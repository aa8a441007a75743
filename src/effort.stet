// Packing weekdays into rooms is NP-hard, so a search has to be able to give up. It does so after
// an amount of work. Unlike a time limit, that gives the same answer however busy the machine is.

pub data Limits {
  // For a series of searches, such as those behind one outlook. A unit is weighing one move or
  // counting one child.
  units: Int = 10_000_000,
  // For that series too. A unit takes longer in a large room, since all of its children are looked
  // at for each choice. Steps count that as well, at under 10 ns each, so they limit the time
  // whatever a center's shape is.
  steps: Int = 330_000_000,
  // For each search, so that a hard one leaves some units for the next.
  moves_undone: Int = 20_000,
}

// What a series of searches has left of its limits.
pub type Effort { limits: Limits, pub readonly units_left: Int, pub readonly steps_left: Int }

pub fn Effort.new(limits: Limits = Limits {}) -> Effort {
  Effort { limits, units_left: limits.units, steps_left: limits.steps }
}

pub fn Effort.start_afresh(edit self) { self = Effort(@limits) }

const steps_per_unit = 12

pub fn Effort.spend_units(edit self, units: Int) {
  @units_left -= units
  @spend_steps(steps_per_unit * units)
}

pub fn Effort.spend_steps(edit self, steps: Int) { @steps_left -= steps }

pub fn Effort.is_spent(self) -> Bool { @units_left <= 0 or @steps_left <= 0 }

// Once units run low, each search gives up sooner, so that a few hard questions don't leave the
// many easy ones unanswered.
const hurry_below_units = 6_000_000
const moves_undone_in_a_hurry = 200

pub fn Effort.is_hurried(self) -> Bool { @units_left < hurry_below_units }

pub fn Effort.max_moves_undone(self) -> Int {
  if @is_hurried() { moves_undone_in_a_hurry } else { @limits.moves_undone }
}

// Runs a search with a full set of units, which aren't taken from the series. Its steps are, since
// those limit how long the whole series takes.
pub fn Effort.with_own_units<R>(edit self, search: fn(edit Effort) -> R) -> R {
  units_left = replace(edit @units_left, @limits.units)
  outcome = search(edit self)
  @units_left = units_left
  outcome
}
