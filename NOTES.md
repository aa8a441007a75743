# Notes

README.md explains the words that are used here, such as promise, agreed move, wait and threatened.

## Rules that must always hold
1. No room has more children than its capacity, either after a write or on any day of a plan.
2. No write leaves a child too young for their room, and no plan puts a child in a room before they
   reach its minimum age. Once a birth date is corrected, both go by the new one.
3. No plan moves a child earlier, later or elsewhere than was agreed, unless it lists that move as
   threatened.
4. Offering a date, whether in a new offer or by moving a start, costs nobody anything. The plan then
   keeps that promise, and its child never waits. No other promise or agreed move becomes threatened,
   so one family's place is never offered to another. Within the planning period, an enrolled child
   only waits on days that the plan listed for that same child just before.
5. Agreeing a move never costs any enrolled child a day in a suitable room.
6. Enrolling a threatened promise never costs another family a promise that the plan was keeping,
   unless the search gives up.
7. A new offer's date is the earliest that keeps working, or the director is told it may not be.
8. When a child stays longer, through a later last day or an agreed move that holds them back, the
   director sees every promise that this threatens.
9. A threatened promise can be moved to the `could_start_on` that an exact plan gives it, unless the
   search gives up.
10. Parents never see another family's details, and can't count other families, requests or children.
11. One center's planning never makes another center's call, or the readiness check, fail.

## Other rules

### Days and ages
- Centers open from Monday to Friday, with no holidays. A weekend birthday counts from Monday.
- "Today" is the date in the center's time zone.
- On a weekend, a child can't be enrolled until they're old enough. A director's other writes are
  judged by Monday's ages.
- A child holds all of their weekdays in a room, from the day they join it through their last day.
- A child may join a room on reaching its minimum age, and has to be out on reaching its maximum. A
  new child may start in any room that suits their age.
- A child whose last day is after they outgrow the oldest room is listed as having no room.

### Plans
- Plans only move children up: to a higher maximum age, or the same with a higher minimum. Nobody is
  moved between rooms for the same ages, though a director may record any move that fits.
- A child is moved only when they outgrow their room, someone needs their place, or it was agreed.
- Moves don't record themselves. A move or a start that's overdue is planned for today, though the
  date that was agreed or promised is still the one that's shown for the agreement or the request.
- A write that causes trouble on a later day is saved, and the plan lists the trouble, unless a rule
  above refuses it. That includes a corrected birth date, and a write that threatens an agreed move.
- Enrolled children get their rooms from the oldest down, and their waits are found as if nothing
  were agreed. A promise's turn goes by its offer, whether or not it has been accepted.
- The planning period always reaches the latest promised start, and every agreed move that's within
  its child's stay, even after it has been shortened. The plan lists the waits in all of that period.
- Once the search has given up on a wait, an agreed move or a promise, the plan lists every agreed
  move and promise that comes after it as threatened. A promise that may well be safe can then have
  its own start as its `could_start_on`. The opening of a promise that such a plan lists is refused as
  `undecided`, and not as `threatened`.
- A `could_start_on` holds no place, so another start may be moved there. The suggestion then changes.

### Requests and offers
- Directors choose which request gets an offer. Parents can't ask what a date would be, and aren't
  told that a promise is threatened, since both depend on other families.
- The moves behind an offer are the child's own, and the chains that open a place for each. A baby
  who takes a spare crib shows no chain, even if that makes another child move up when a later baby
  arrives. So a longer stay can threaten an offer that doesn't list that child, and only what-if
  shows it.
- Offers don't expire. One holds its place, even past its start date, until it's taken back,
  withdrawn or enrolled.
- A corrected request keeps its status, and its place in the list and in the order of offers. A
  correction that names no field changes nothing.
- Enrolling is refused as `threatened` after its other refusals, and only if the search has shown both
  that this promise can't be kept, and that a kept one then couldn't be. So a promise that's listed
  only because the search gave up is enrolled, whatever that costs.
- Withdrawing a request deletes it, and deleting an enrolled child deletes their request.

### Agreed moves
- After an agreed move, the child is planned as usual. If they leave before `on`, keeping the
  agreement means staying in their room until they do.
- A move to a room that the child has since outgrown can only be kept if the plan lists them as
  without a suitable room on that day anyway.
- A child whose move is threatened is planned as if nothing were agreed. The agreement stays saved,
  and is kept again once it can be.
- A child has one agreement at most. A new one replaces it and counts as agreed last, even if it's
  the same. Of the changes to a child's record, only a change of room, to any room, ends it.
- Agreeing is refused with the first of these that applies:
  - `unsuitable_move`: `on` is past, on a weekend, after the child's last day or after the plan's
    `planned_through`, or the room isn't above theirs, or they've outgrown it by then. The child's
    old agreement counts toward that `planned_through`.
  - `too_young`: they're under the room's minimum age on `on`.
  - `no_place`: the plan wouldn't keep it. It's `undecided` if the search gave up before it could
    tell.

### Moved starts
- A start may be moved earlier or later. The request becomes `offered`, and keeps its place in the
  list.
- Naming the date that it already has changes nothing, even if that date is past or threatened.
- Any other date is refused with the first of these that applies:
  - `unsuitable_start`: it's past, before `wanted_from`, after the plan's `planned_through`, or not
    one of the child's weekdays.
  - `no_place`: it would break rule 4, as when the child would be too young or too old. That's so
    even if the new threat only comes from reviving another promise, which then pushes out a third.
    The director can first move or take back the threatened one.
  - `undecided`: the search gave up before it could tell. That includes giving up on whether another
    promise is kept now, unless it's kept afterward.
- If the old date had stretched a shortened period, the new one is judged in the period that's left.

### Accounts, lists and limits
- A family is one account. A director may make and accept requests for a family that has none.
- Accounts aren't deleted. To shut someone out, replace their token.
- Requests, and the accounts that a director adds, have random 15-digit ids. Any that were made before
  ids were random have sequential ones, which hint at how many there were.
- Requests, children and accounts are listed in the order of their `added_at`. For a row that's older
  than that column, it's when the column was added.
- A room can't be deleted while a child's record or agreement names it, even if they've left.
- A center may have 40 rooms of up to 500 places, and 500 children who are promised a place or are
  enrolled and haven't left. A family may have 50 requests. Ages go up to 216 months, and names to 200
  characters.
