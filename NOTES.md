# Notes

## Open questions about the spec
None.

## Rules that must always hold
1. No room is planned to have more children than its capacity, on any day.
2. No child moves up before reaching the room's minimum age.
3. An offer never costs an enrolled child a day in a suitable room within the planning period, and
   never threatens another promise. In its plan, a child only waits on days that the center's plan
   listed for that same child just before, and the new child never waits.
4. A place that was promised to one family is never offered to another.
5. A new offer's date is the earliest that keeps working, or the director is told it may not be.
6. When a child stays longer, the director sees every promise that this threatens.
7. Parents never see another family's details, and can't count other families, requests or children.
8. No write leaves a room crowded today, or a child too young for the room that they're in.
9. Once a birth date is corrected, that child is never planned into a room, or enrolled in one,
   before reaching its minimum age.
10. No plan moves a child earlier, later or elsewhere than was agreed, unless it lists that move as
    threatened, and no offer ever threatens one.
11. An agreement never costs any enrolled child a day in a suitable room, crowds a room, or moves a
    child who's too young.
12. A promise is only moved to a date on which the plan then keeps it. Moving it offers that date, so
    rules 3, 4 and 10 hold for it too.
13. A threatened promise can be moved to the `could_start_on` that an exact plan gives it, unless the
    search gives up.
14. One center's planning never makes another center's call, or the readiness check, fail.
15. Enrolling a threatened promise never costs another family a promise that the plan was keeping,
    unless the search gives up.

## Other rules
- Centers open from Monday to Friday, with no holidays. A weekend birthday counts from Monday.
- On a weekend, a child can't be enrolled until they're old enough. A director's other writes are
  judged by Monday's ages.
- "Today" is the date in the center's time zone.
- A child holds all of their weekdays in a room, from the day they join it through their last day.
- A child may join a room on reaching its minimum age, and has to be out on reaching its maximum.
- A child with no last day leaves on outgrowing the oldest room. One whose last day is later than
  that is reported as having no room.
- Plans only move children up: to a higher maximum age, or the same with a higher minimum. Nobody is
  moved between rooms for the same ages, though a director may record any move that fits.
- A child is moved only when they outgrow their room, someone needs their place, or it was agreed.
- Moves don't record themselves. One that's overdue is planned for today.
- A write that causes trouble on a later day is saved, and the plan reports it. Rule 15 is an
  exception.
- A promised date never changes by itself. Once it has passed, the move that starts the child is
  planned for today.
- A child with no suitable room keeps a place in one that they've outgrown, until one opens. If that
  happens to them twice, the report lists them twice.
- When not everyone fits, enrolled children come first, from the oldest down, and their waits are
  found as if nothing were agreed. Then come agreed moves, in the order that they were agreed, and
  then promises in the order of their offers, whether or not they've been accepted.
- "Stays longer" means a later last day, or an agreed move that holds a child back.
- A new child may start in any room that suits their age.
- Each center chooses its planning period, up to the default of six years. A shorter one gives
  earlier dates, but an offer may then cause a shortage just beyond it.
- The planning period always reaches the latest promised start, and every agreed move that's within
  its child's stay, even after it has been shortened.
- A center whose plan lists `children_without_room` may make a new offer that keeps rule 3, and the
  refusal is `no_place` if no date does. While a promise or an agreed move is threatened, it's
  `center_overfull`. If the plan isn't exact, it's `undecided` instead, even if no child waits. A
  waiting request's opening shows the same date or refusal.
- The search's effort is limited, and `is_earliest` is false when it couldn't rule out an earlier
  date.
- A report whose search gave up errs toward warning. Once it has given up on a child, an agreed move
  or a promise, it lists every agreed move and promise that comes after them as threatened. A promise
  that may well be safe can then have its own start as its `could_start_on`. The opening of a promise
  that such a report lists is refused as `undecided`, and not as `threatened`.
- The moves behind an offer are the child's own, and the chains that open a place for each. A baby
  who takes a spare crib shows no chain, even if that makes another child move up when a later baby
  arrives. So a longer stay can threaten an offer that doesn't list that child, and only what-if
  shows it.
- Enrolling is refused as `threatened` after its other refusals, and only if the search has shown both
  that this promise can't be kept, and that a kept one then couldn't be. So a promise that's listed
  only because the search gave up is enrolled, whatever that costs.
- Offers don't expire. One holds its place, even past its start date, until it's taken back,
  withdrawn or enrolled.
- A request's `born_on` and `name` may be corrected, by a director until it's enrolled, and by its
  parent while it's waiting. A correction that names neither changes nothing.
- A corrected birth date is saved whatever it does to the plan, which lists the promises that it
  threatens. The request keeps its status, its promised date, and its place in the list and in the
  order of offers.
- Directors choose which request gets an offer. Parents can't ask what a date would be, and aren't
  told that a promise is threatened, since both depend on other families.
- A family is one account. A director may make and accept requests for a family that has none.
- Requests, and the accounts that a director adds, have random 15-digit ids. Older ones keep their
  sequential ids, though those hint at how many there were.
- Requests, children and accounts are listed in the order of their `added_at`. For older rows, that's
  when the column was added.
- Accounts aren't deleted. To shut someone out, replace their token.
- Withdrawing a request deletes it, and deleting an enrolled child deletes their request.
- A room can't be deleted while a child's record or agreement names it, even if they've left.
- A center may have 40 rooms of up to 500 places, and 500 children who are enrolled or promised. A
  family may have 50 requests. Ages go up to 216 months, and names to 200 characters.

### Agreed moves
- A plan keeps an agreed move if the child stays in their present room until `on`, and moves to the
  agreed room on that day. After that they're planned as usual. If they leave before `on`, keeping it
  means staying in their room until they do.
- A move to a room that the child has since outgrown can only be kept if the plan lists them as
  without a suitable room on that day anyway.
- A child has one agreement at most. A new one replaces it and counts as agreed last, even if it's
  the same. A refusal changes nothing.
- Agreeing is refused with the first of these that applies:
  - `unsuitable_move`: `on` is past, on a weekend, after the child's last day or beyond the planning
    period, or the room isn't above theirs, or they've outgrown it by then.
  - `too_young`: they're under the room's minimum age on `on`.
  - `no_place`: the plan wouldn't keep it. It's `undecided` if the search gave up before it could
    tell. Promises make no difference, so it's saved even if it threatens some.
- The child's old agreement counts toward the period that a new one has to be in, so any date up to
  the plan's `planned_through` may be agreed.
- Other writes are saved whatever they do to an agreement. A child whose move is threatened is
  planned as if nothing were agreed. The agreement stays saved, and is kept again once it can be.
- If an agreed move stretches a shortened period, the plan lists the waits in all of that period.
- An overdue agreed move is planned for today, and its `on` stays as it was.
- Recording a change of the child's room, to any room, ends their agreement. No other change does.

### Moved starts
- A director may move an offered or accepted start to any date that works, earlier or later. The
  request becomes `offered`, and keeps its place in the list and in the order of offers.
- Naming the date that it already has changes nothing, even if that date is past or threatened.
- Any other date is refused with the first of these that applies, and a refusal changes nothing:
  - `unsuitable_start`: it's past, before `wanted_from`, after the plan's `planned_through`, or not
    one of the child's weekdays.
  - `no_place`: the plan wouldn't keep it, as when the child would be too young or too old, or would
    list a threat or a day of waiting that it doesn't list now. So an earlier offer can't take a
    later one's place.
  - `undecided`: the search gave up before it could tell. That includes giving up on whether another
    promise is kept now, unless it's kept afterward.
- It's `no_place` even if the new threat only comes from reviving another promise, which then pushes
  out a third. The director can first move or take back the threatened one.
- A `could_start_on` holds no place, so another start may be moved there. The suggestion then changes.
- Waits and threats that the plan already lists don't stop a move, so it's never `center_overfull`.
- If the old date had stretched a shortened period, the new one is judged in the period that's left.
