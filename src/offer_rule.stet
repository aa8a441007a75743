// Finds the earliest day from which one more child can be promised a place.
import ./calendar { Day, Span, weekday_of }
import ./effort { Effort, Limits }
import ./outlook { Outlook }
import ./plan { Plan, Route }
import ./roster { Child, Roster, is_same_child, possible_starts, with_applicant }
import ./search { Guide, find_routes, guide_from }

pub type Offer {
  pub readonly start: Day,
  // The new child is the last of this plan's children.
  pub readonly plan: Plan,
  // It's false if the search gave up on an earlier day, and so couldn't rule it out.
  pub readonly is_earliest: Bool,
}

pub type Refusal =
  // No day in the planning period keeps working.
  | no_place
  // Even without this child, a promise or an agreed move is threatened.
  | center_overfull
  // The search gave up, on this child or on the center's own plan.
  | undecided

// The applicant's `attends` begins on the first day that their family would accept.
pub fn earliest(
  roster: Roster,
  applicant: Child,
  last_plan: Guide,
  limits: Limits = Limits {},
) -> Offer {
  // The plan behind an offer covers the whole period and the real rooms. It has everyone who was
  // enrolled or promised, none of them worse off than in the center's outlook, and the applicant.
  claim if succeeds {
    result.plan.roster.period == roster.period
      and result.plan.roster.rooms == roster.rooms
      and result.plan.roster.children.size == roster.children.size + 1
      and result.plan.roster.children[roster.children.size]
        == Child { ..applicant, attends: Span { start: result.start, end: applicant.attends.end } }
      and is_no_worse(
        result.plan.roster.children[..roster.children.size],
        roster.children,
        outlook.assess(roster, last_plan, limits),
      )
  }

  // The applicant starts within that period, on one of their weekdays, and no sooner than they
  // asked.
  claim if succeeds {
    roster.period.start <= result.start < roster.period.end
      and applicant.attends.start <= result.start < applicant.attends.end
      and applicant.weekdays.has(weekday_of(result.start))
  }

  var effort = Effort(limits)
  var center = roster, guide = Guide()
  if find_routes(roster, last_plan, edit effort) is :found(routes) {
    guide = guide_from(roster, routes)
  } else {
    // This has its own effort, so that it's the very outlook that a director is shown.
    ahead = outlook.assess(roster, last_plan, limits)
    if not ahead.is_exact() { fail Refusal.undecided }
    if not ahead.threats.is_empty() or not ahead.threatened_moves.is_empty() {
      fail Refusal.center_overfull
    }

    center.children = roster.children.map(child => with_listed_waits(child, ahead))
    guide = guide_from(ahead.plan.roster, ahead.plan.routes)
  }

  // A plan still works if the applicant starts later, so the days can be bisected.
  days = possible_starts(roster.period, applicant)
  var low = 0, high = days.size, best_routes = List<Route>(), is_earliest = true
  while low < high {
    middle = (low + high) / 2
    tried = with_applicant(center, applicant, days[middle])
    outcome = find_routes(tried, guide, edit effort)
    if outcome is :found(routes) {
      high = middle
      guide = guide_from(tried, routes)
      best_routes = routes
    } else {
      low = middle + 1
      is_earliest = outcome is :impossible
    }
  }

  start = days.get(high) else fail if is_earliest { Refusal.no_place } else { Refusal.undecided }
  Offer {
    start,
    plan: search.checked(with_applicant(center, applicant, start), best_routes),
    is_earliest,
  }
}

// Either nobody is changed at all, or the outlook is exact and has no threat, and the only change
// is that enrolled children may wait when it says that they do. So everyone has their agreement.
pub spec fn is_no_worse(planned: [Child], before: [Child], ahead: Outlook) -> Bool {
  planned == before
    or (ahead.is_exact()
      and ahead.threats.is_empty()
      and ahead.threatened_moves.is_empty()
      and planned.size == before.size
      and every at, child in before {
        if child.room is none {
          planned[at] == child
        } else {
          is_same_child(planned[at], child) and waits_as_listed(planned[at], ahead)
        }
      })
}

spec fn waits_as_listed(child: Child, ahead: Outlook) -> Bool {
  any listed in ahead.plan.roster.children { listed.id == child.id and listed.waits == child.waits }
}

fn with_listed_waits(child: Child, ahead: Outlook) -> Child {
  if child.room is none { return child }
  listed = ahead.plan.roster.children.first_where(each => each.id == child.id)
    else panic("an outlook has every enrolled child")
  Child { ..child, waits: listed.waits }
}
