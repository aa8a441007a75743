import ./calendar { date_of }
import ./offer
import ./roster { Child, Roster }
import ./samples { child, full_rooms, infants, small_center }

fn behind_offer(center: Roster, applicant: Child) -> List<Text> {
  made = offer.earliest(center, applicant, Map())
  behind(made.plan, center.children.size).map(move => {
    to = move.to.map(room => copy center.rooms[room].name) else "home"
    "{date_of(move.day)} {made.plan.roster.children[move.child].name} to {to}"
  })
}

test "the chain behind an offer reaches back to the child who left" {
  expect behind_offer(small_center(full_rooms("2027-03-31")), child("Bea", "2027-01-01")) == [
    "2027-04-01 Pia to home",
    "2027-05-10 Tom to Preschool",
    "2027-05-10 Ivy to Toddlers",
    "2027-05-10 Bea to Infants",
  ]
}

test "a place that was free anyway depends on nobody" {
  var center = small_center([child("Ivy", "2026-10-01", infants, last_day: "2027-03-31")])
  center.rooms[infants].capacity = 2
  expect behind_offer(center, child("Bea", "2027-01-01", first_day: "2027-05-03"))
    == ["2027-05-03 Bea to Infants"]
}

test "each weekday has its own chain, and other weekdays' moves are left out" {
  center = small_center([
    child("Ida", "2026-10-01", infants, last_day: "2027-03-05", weekdays: [:friday]),
    child("Ivy", "2026-10-01", infants, last_day: "2027-03-08", weekdays: [:monday]),
    child("Ian", "2026-10-01", infants, last_day: "2027-03-16", weekdays: [:tuesday]),
  ])
  expect behind_offer(center, child("Bea", "2027-01-01", weekdays: [:monday, :tuesday]))
    == ["2027-03-09 Ivy to home", "2027-03-17 Ian to home", "2027-03-22 Bea to Infants"]
}
