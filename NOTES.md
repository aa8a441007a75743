# Notes

## Open questions about the spec
- **How long is the planning period?** Each center chooses, up to the default of six years. A
  shorter one gives earlier dates, but an offer may then cause a shortage just beyond it.
- **May a center that's already short of places make offers?** Here it may not, even on weekdays
  that the shortage doesn't touch. A director first has to resolve what the plan reports. One child
  whose last day is after they outgrow the oldest room is enough to stop every offer.
- **Who gives way when not everyone fits?** Enrolled children come first, from the oldest down, and
  then promises in the order of their offers, whether or not they've been accepted.
- **Does "earliest" have to be certain?** The search's effort is limited, and a reply says when it
  couldn't rule out an earlier date.
- **What should a report say about a promise when its search gave up?** Here it errs toward warning.
  Once it has given up on a child or a promise, it lists every promise that comes after them as
  threatened. One that may well be safe can then have its own start as its `could_start_on`. The
  opening of a promise that such a report lists is refused as `undecided`, and not as `threatened`.
- **Which moves are behind an offer?** Here they're the child's own, and the chains that open a
  place for each. A baby who takes a spare crib shows no chain, even if that makes another child
  move up when a later baby arrives. So a longer stay can threaten an offer that doesn't list that
  child, and only what-if shows it. Listing those moves too would add most of the turnover in a full
  room.
- **May a due date be corrected?** Here a request can't be changed, only withdrawn and made again.
  Until it is, a baby who's born late is planned for, and can be enrolled, by their due date.
- **Does "stays longer" include staying longer in a room?** Here it only means a later last day. A
  director can't hold back a child who's old enough to move up.
- **Do offers expire?** Here one holds its place, even past its start date, until it's taken back,
  withdrawn or enrolled.

## Rules that must always hold
1. No room is planned to have more children than its capacity, on any day.
2. No child moves up before reaching the room's minimum age.
3. An offer never leaves an enrolled child without a suitable room within the planning period.
4. A place that was promised to one family is never offered to another.
5. The date that's offered is the earliest that keeps working, or the director is told it may not be.
6. When a child stays longer, the director sees every promise that this threatens.
7. Parents never see another family's details, and can't count other families, requests or children.
8. No write leaves a room crowded today, or a child too young for the room that they're in.

## Other rules
- Centers open from Monday to Friday, with no holidays. A weekend birthday counts from Monday.
- "Today" is the date in the center's time zone.
- A child holds all of their weekdays in a room, from the day they join it through their last day.
- A child may join a room on reaching its minimum age, and has to be out on reaching its maximum.
- A child with no last day leaves on outgrowing the oldest room. One whose last day is later than
  that is reported as having no room.
- Plans only move children up: to a higher maximum age, or the same with a higher minimum. Nobody is
  moved between rooms for the same ages, though a director may record any move that fits.
- A child is moved only when they outgrow their room, or someone needs their place.
- Moves don't record themselves. One that's overdue is planned for today.
- A write that causes trouble on a later day is saved, and the plan reports it.
- A promised date never changes by itself. Once it has passed, the move that starts the child is
  planned for today.
- A child with no suitable room keeps a place in one that they've outgrown, until one opens. If that
  happens to them twice, the report lists them twice.
- A new child may start in any room that suits their age.
- The planning period always reaches the latest promised start, even after it has been shortened.
- Directors choose which request gets an offer. Parents can't ask what a date would be, and aren't
  told that a promise is threatened, since both depend on other families.
- A family is one account. A director may make and accept requests for a family that has none.
- Requests, and the accounts that a director adds, have random 15-digit ids. Older ones keep theirs.
- Requests, children and accounts are listed in the order of their `added_at`. For older rows, that's
  when the column was added.
- Accounts aren't deleted. To shut someone out, replace their token.
- Withdrawing a request deletes it, and deleting an enrolled child deletes their request.
- A room can't be deleted while a child's record names it.
- A center may have 40 rooms of up to 500 places, and 500 children who are enrolled or promised. A
  family may have 50 requests. Ages go up to 216 months, and names to 200 characters.
