// Finds the earliest day from which one more child can be promised a place.
import ./calendar { Day, Span, weekday_of }
import ./plan { Plan, Route }
import ./roster { Child, Roster }
import ./search { Effort, Guide, find_routes, guide_from }

pub type Offer {
  pub readonly start: Day,
  // The new child is the last of this plan's children.
  pub readonly plan: Plan,
  // It's false if the search gave up on an earlier day, and so couldn't rule it out.
  pub readonly is_earliest: Bool,
}

pub type NoOffer =
  // No day in the planning period keeps working.
  | no_place
  // Even without this child, the center can't seat everyone who's enrolled or promised.
  | center_overfull
  // The search gave up.
  | undecided

// The applicant's `attends` begins on the first day that their family would accept.
pub fn earliest(
  roster: Roster,
  applicant: Child,
  last_plan: Guide,
  allowed: Effort = Effort {},
) -> Offer {
  // The plan behind an offer covers the whole period and the real rooms. It has everyone who was
  // enrolled or promised, with their dates and weekdays unchanged, and the applicant.
  claim if succeeds {
    result.plan.roster.period == roster.period
      and result.plan.roster.rooms == roster.rooms
      and result.plan.roster.children
        == roster.children + [
          Child { ..applicant, attends: Span { start: result.start, end: applicant.attends.end } },
        ]
  }

  // The applicant starts within that period, on one of their weekdays, and no sooner than they
  // asked.
  claim if succeeds {
    roster.period.start <= result.start < roster.period.end
      and applicant.attends.start <= result.start < applicant.attends.end
      and applicant.weekdays.has(weekday_of(result.start))
  }

  var effort = allowed
  var guide = match find_routes(roster, last_plan, edit effort) {
    :found(routes) => guide_from(roster, routes)
    :impossible => fail NoOffer.center_overfull
    :undecided => fail NoOffer.undecided
  }

  // A plan still works if the applicant starts later, so the days can be bisected.
  days = possible_starts(roster.period, applicant)
  var low = 0, high = days.size, best_routes = List<Route>(), is_earliest = true
  while low < high {
    middle = (low + high) / 2
    tried = with_applicant(roster, applicant, days[middle])
    outcome = find_routes(tried, guide, edit effort)
    if outcome is :found(routes) {
      high = middle
      guide = guide_from(tried, routes)
      best_routes = routes
    } else {
      low = middle + 1
      is_earliest = outcome is :impossible
    }
  }

  start = days.get(high) else fail if is_earliest { NoOffer.no_place } else { NoOffer.undecided }
  Offer {
    start,
    plan: search.checked(with_applicant(roster, applicant, start), best_routes),
    is_earliest,
  }
}

pub fn possible_starts(period: Span, applicant: Child) -> List<Day> {
  claim every day in result {
    period.has(day) and applicant.attends.has(day) and applicant.weekdays.has(weekday_of(day))
  }

  var days = List<Day>()
  for day in period.start..period.end {
    if applicant.attends.has(day) and applicant.weekdays.has(weekday_of(day)) { days.push(day) }
  }

  days
}

pub fn with_applicant(roster: Roster, applicant: Child, start: Day) -> Roster {
  starter = Child { ..applicant, attends: Span { start, end: applicant.attends.end } }
  Roster { ..roster, children: roster.children + [starter] }
}
