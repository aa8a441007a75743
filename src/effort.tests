test "a search with its own units isn't hurried by the series, and only its steps are counted" {
  var effort = Effort()
  effort.spend_units(9_000_000)
  before = effort

  was_hurried = effort.with_own_units(own => {
    own.spend_units(5)
    own.is_hurried()
  })

  expect before.is_hurried() and not was_hurried
  expect effort.units_left == before.units_left
  expect effort.steps_left == before.steps_left - 5 * steps_per_unit
}
