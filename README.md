# When a Crib Opens

An HTTP service, on Postgres, that finds the earliest date on which a daycare can promise a new baby
a place. A crib opens when an infant moves to the toddler room, which may wait on a toddler moving
to preschool. The service follows those chains to the end of the planning period, so the date keeps
working as everyone grows. Directors see the moves behind each offer, and which promises are
threatened when a child stays longer. They can also agree a child's next move with the family, which
plans then keep, and move a promised start to another date. Parents see only their own requests.

## Running it

Build it with `stet build`. It needs Postgres 14 or later, and creates its own tables.

    export ADMIN_TOKEN=$(openssl rand -hex 16)   # the operator's token
    kit/bin/with-database tmp/main &             # on a development database

In production, set `DATABASE_URL` and run the program by itself. It listens on `HOST` and `PORT`
(127.0.0.1:8080), and `HOSTS` lists the names that it answers to. Copies can share a database.

### When centers are busy

Planning runs on helper threads, outside the write's transaction, so `/healthz` and other centers'
calls don't wait for it. In each copy, a center's writes run one at a time, and so do its plans,
openings and what-ifs. Its other reads never wait for those.

When more centers plan at once than a copy has cores, they share them, and each takes longer. Quick
plans and calls that don't plan are still answered promptly. A call has 30 s in all, including its
wait for the center's earlier calls. After that a write gets 503 and has saved nothing, and a read
gets 503 or 504, so try again later. If that's common, add cores or copies.

If another copy changes the center while a write is planning, that write plans again before it saves
anything, and this time the center's writes in other copies wait for it.

## An example

    call() { curl -s "127.0.0.1:8080$2" -H "Authorization: Bearer $1" ${3:+--json "$3"}; echo; }
    token() { sed 's/.*"token":"\([^"]*\)".*/\1/'; }
    WEEK='["monday","tuesday","wednesday","thursday","friday"]'
    id() { sed 's/^{"id":\([0-9]*\).*/\1/'; }
    in_months() { date -d "$1 months" +%F; }

    call $ADMIN_TOKEN /centers '{"name":"Acorn","time_zone":"America/Chicago"}'
    DANA=$(call $ADMIN_TOKEN /centers/1/directors '{"name":"Dana"}' | token)
    ANN=$(call $DANA /centers/1/accounts '{"name":"Ann","role":"parent"}' | token)

    # Dana enters two full rooms. Tom leaves in three months.
    call $DANA /centers/1/rooms '{"name":"Infants","min_age_months":2,"max_age_months":18,"capacity":1}'
    call $DANA /centers/1/rooms '{"name":"Toddlers","min_age_months":12,"max_age_months":24,"capacity":1}'
    call $DANA /centers/1/children '{"name":"Ivy","born_on":"'$(in_months -11)'","weekdays":'$WEEK',"room_id":1}'
    call $DANA /centers/1/children '{"name":"Tom","born_on":"'$(in_months -19)'","weekdays":'$WEEK',"room_id":2,"last_day":"'$(in_months 3)'"}'

    # Ann asks for Mondays, and is offered the first one after Tom leaves, when Ivy can move up.
    BEA=$(call $ANN /centers/1/requests '{"name":"Bea","born_on":"'$(in_months -2)'","weekdays":["monday"],"wanted_from":"'$(in_months 0)'"}' | id)
    call $DANA /centers/1/requests/$BEA/offer '{}'
    call $DANA /centers/1/requests/$BEA/opening
    call $ANN /centers/1/requests/$BEA

    # If Tom stayed another month, the promise to Bea would be threatened.
    call $DANA "/centers/1/children/2/what-if?last_day=$(in_months 4)"

    # So it would if Dana agreed to hold Ivy back until a Monday in five months.
    call $DANA "/centers/1/children/1/what-if?move_on=$(date -d '22 weeks monday' +%F)&room_id=2"

## Routes

Send JSON, with `Authorization: Bearer TOKEN`. The operator adds a center with `POST /centers`
(`name`, `time_zone`, and `planning_months`, which is 1 to 72 and by default 72). The other routes
are under `/centers/:center`.

| Route | Who | What it does |
|-|-|-|
| `POST /directors` | operator | Adds a director (`name`), and shows their token once |
| `GET`, `PATCH` the center | parent or director; director | Shows or changes its settings |
| `GET`, `POST /accounts` | director | Lists accounts, or adds one (`name`, `role`: `parent` or `director`) and shows its token once |
| `POST /accounts/:id/token` | director | Replaces an account's token |
| `GET`, `POST /rooms`; `PATCH`, `DELETE /rooms/:id` | director | `name`, `min_age_months`, `max_age_months`, `capacity` |
| `GET`, `POST /children`; `PATCH`, `DELETE /children/:id` | director | `name`, `born_on`, `weekdays`, `room_id`, and optionally `last_day`. Change `room_id` to record a move, which ends any `agreed_move` |
| `PUT`, `DELETE /children/:id/agreed-move` | director | Agrees that the child stays in their room until `on` and then moves to `room_id`, or ends the agreement. A child's record shows it as `agreed_move`, or null |
| `GET`, `POST /requests`; `GET`, `DELETE /requests/:id` | parent or director | `name`, `born_on` (or the due date), `weekdays`, `wanted_from`. The list takes `?status=`: `waiting`, `offered`, `accepted` or `enrolled` |
| `PATCH /requests/:id` | parent, while it's waiting; director, until it's enrolled | Corrects `born_on`, `name` or both. A promise keeps its date, and the plan lists any that this threatens |
| `GET /requests/:id/opening` | director | Shows the start date, and the moves that open each of the child's places, for an offer that was made or that would be |
| `POST`, `DELETE /requests/:id/offer` | director | Offers the earliest date and holds the place, or takes the offer back |
| `PATCH /requests/:id/offer` | director | Moves an offered or accepted start to `starts_on`, and shows the request. The family has to accept a new date. It keeps its place in the order of offers |
| `POST /requests/:id/accept` | parent or director | Accepts the offer for `starts_on` |
| `POST /requests/:id/enroll` | director | Records that the child has started in `room_id` |
| `GET /plan` | director | Lists all `moves`, `threatened_promises` (each with the date that it `could_start_on`), `threatened_moves` (the agreed ones that it can't keep, each with `child`, `on` and `to`), and `children_without_room` (one entry for each wait) |
| `GET /children/:id/what-if?last_day=` | director | The same, as if that child had another last day, even if theirs has passed. Saves nothing, and is refused if that would crowd a room today |
| `GET /children/:id/what-if?move_on=&room_id=` | director | The plan or the refusal that agreeing that move would give. Saves nothing |

A move's `from` is null for a start, and its `to` is null for a departure, whose date is the first
open day without the child. Its `is_agreed` is true only for an agreed move that's kept. Lists take
`limit` and `after`, writes take an `Idempotency-Key`, and `/healthz` is for readiness checks. A 409
has a `code`: `no_place`, `center_overfull`, `undecided`, `threatened`, `unsuitable_move`,
`unsuitable_start`, `room_full`, `too_young`, `too_early`, `offer_changed`, `wrong_status`,
`room_in_use`, or one that begins with `too_many_`.

Suitable rooms for enrolled children come first, then agreed moves in the order that they were
agreed, and then promises. So an agreement never adds to a wait, but it can threaten a promise.

A center whose plan lists `children_without_room` can still make an offer that makes nothing worse.
New offers are refused as `center_overfull` while a promise or an agreed move is threatened, and as
`undecided` while the center is short and its plan isn't exact.

A start can be moved whatever the plan lists, so a threatened promise can be given its
`could_start_on`. It's refused as `no_place` if the plan wouldn't keep it, or would list a new threat
or wait for anyone else, even a family whose offer came later.

Enrolling is refused as `threatened` if the plan lists that promise as threatened, and would afterward
list another that it keeps now. The director can then move or take back either offer, or make room.
If the search gives up before it can tell, the child is enrolled. Adding a child directly is never
refused for that.

### The oldest room

A child with no last day leaves on outgrowing the oldest room. The records can't tell who will stay
on, so take care when you change which room that is:

- **Adding an older room makes every such child need a place in it,** and so does each new baby. A
  room for 60 to 144 months with no places turns even an empty center's offer into `no_place`.
- **Deleting the oldest room plans children out of the center sooner,** even if it was empty. The plan
  lists no trouble, and only shows them leaving. Their places are then offered from that day.

So leave out a room that children don't move up to, such as after-school care, or keep it as a center
of its own.

## What's proved, and what isn't

**Checked on every plan.** The search only proposes a plan. Before its moves are shown or an offer
is made on it, a separate check goes through each open day of the planning period. It's proved that
in a plan which passes:

- No room has more children than its capacity, for any weekday, on any day.
- On each day that a child attends, they have a room that they're old enough for and haven't
  outgrown. The one exception is the waits that a report lists, which an offer's plan may have too.
  On other days they have no room.
- Each child sets out from the room that they're in today, and only ever moves up.
- A child whose agreement the plan keeps is in their present room until the agreed day, or until they
  leave, and in the agreed room on that day.

**Checked on every write.** After a director changes the center's settings, rooms or children, the
rows are read back, and the write is undone if a room is crowded today or a child is too young for
theirs. The compiler refuses a route that writes them any other way. It's proved that the check
refuses just those centers, and those with over 500 children. The database doesn't check
capacity or ages itself, so this doesn't cover another program's writes, or a route that's added for
the operator. If one of those crowds a room, the plan, openings and offers fail with a 500 until
that's put right.

**Proved.** These rules are about the steps between reading the rows and saving or showing an answer.
They say that an answer is safe, and not that a refusal was needed. They rely on two helpers that are
only tested: one adds months to a date, and the other tells which weekday a day is.

- Turning rows into the planner's input keeps each room and child, with their ages, capacities,
  weekdays, present room and agreed move. A child holds a place on each date that they're expected.
  The period has every open day of the planned months. It reaches every promised start, and every
  agreed move that's still to come within its child's stay. That this step is handed every row that
  was read is only tested.
- An offer is only saved with a checked plan for everyone in that input, and for the new child. That
  the plan follows the new child to the end of their stay is only tested.
- An offer's plan keeps every promise and agreed move on its date, or today if that has passed. No new
  or promised child waits in a room that they've outgrown. An enrolled child only waits on days that
  the center's report already lists for them, and only if that report is exact and has no threat.
- The offered day is in the planning period, on one of the family's weekdays, and no sooner than the
  date that they asked for.
- A report's plan has every enrolled child. Each promise and each agreed move is either kept in that
  plan or counted as threatened, even if the search gives up.
- A child's move is only agreed if the report with that move added keeps it. Adding the move to what
  was read is only tested.
- A start is only moved if the report afterward keeps that promise.
- The check on a moved start only passes if the report afterward lists no threat and no day of waiting
  that the report before didn't. Three things about it are only tested: that it's given the center as
  it was before the move, that a refusal undoes the move, and that it protects a promise which the
  report before listed only because its search gave up.
- If the search shows that a promise can't be kept, it's only enrolled if each other promise is in the
  plan afterward, or was listed before, or is one that the search then gives up on. That the first
  report is on the center as it was before, and that a refusal undoes the write, are only tested.
- Every search is handed to the server library's `compute`, which runs it on a helper thread.
- The list of a plan's moves has each change of room in that plan, and no move that the plan doesn't
  make. The moves behind an offer are also ones that it makes.

**Only tested.**

- That the date is the earliest, that a promise is only called threatened if it is, that each day
  of a wait is needed, and each `could_start_on`. These are compared with a slow, exhaustive planner
  on thousands of small centers, most of them from no saved plan, an outdated one and a nonsensical
  one.
- That agreements change nobody's waits, even when the search gives up, that they give way in the
  right order, and that one is only refused or called threatened if it can't be kept. These are
  compared with the slow planner too. Which refusal a move gets, `is_agreed`, when an agreement ends,
  and that what-if matches agreeing, are checked in the drawn runs below.
- That a move of a start is only `no_place` if it can't be kept or would cost someone else, and that
  threatened promises can be moved to their `could_start_on`, in any order. These are tried on
  hundreds of small centers, the first against the slow planner. Which dates are `unsuitable_start`,
  and that only the date and the status change, are checked in the drawn runs below.
- That enrolling is only refused as `threatened` if it would cost another family their promise. This
  is compared with the slow planner, and checked in the drawn runs below.
- That the report after an offer has the same waits as before, and no threat. That's tried on small
  centers, and on the largest. It has to find the waits again, so it may still give up, and say so.
- That no route promises a date, other than making an offer and moving a start.
- That a correction changes only the name and the birth date, that later plans, offers and enrolling
  use the new date, and that nobody is enrolled on the weekend before they're old enough.
- That a search which gives up says so, and that its report still lists every promise and agreed
  move that a full search would. This is tried with small limits on those centers, and with the real
  ones on a few.
- Which moves are behind an offer, and that nobody is moved who could have stayed, against slow
  models.
- That the right rows are read and saved, that "today" is right, and that a reply shows what was
  planned. Drawn runs of writes, offers, moved starts, agreements, corrections, what-ifs and passing
  days go through the routes, and are compared after each step with a ledger that shares none of the
  server's code.
- That simultaneous offers never share a place, even from two copies of the server, and that
  simultaneous writes never crowd a room, or agree two moves or move two starts to one place.
- That `/healthz` and another center's calls are answered within a second while a large center plans,
  with dozens of its calls waiting, and that each plan, opening, what-if, offer, agreement and moved
  start is answered within 10 s. Scripts time these on the built server. slow/layouts.py tries more
  centers, and has to be run by hand.
- That parents see nothing of other families, and centers nothing of each other, on every route that
  they can call. A parent's replies are also compared byte for byte with and without another
  family's account, requests, offer and child. The date of their own offer does depend on other
  families, and how long a reply takes isn't compared.

**The search can give up.** Packing children into rooms is a hard problem, so its effort is limited.
That matters in ordinary centers, even if nobody is part-time. Of 14 made-up centers with two full
rooms for each age, and about 100 children who all come all week, 9 had a plan that wasn't exact, and
so could make no offer. Where several full rooms had the same ages and many children were part-time,
it affected a fifth to a half of the offers.

An offer that's made anyway is as safe as any other, but says `"is_earliest": false`, since an earlier
date wasn't ruled out. If no date is found, or the center is short and its plan isn't exact, the
refusal is `undecided`. A report says `"is_exact": false` if it may list more trouble than there is.
That can be much more: with two full rooms for each age and some 70 promises, asking about one very
long stay could list half of them.

**If it gives up, try a shorter period,** by setting the center's `planning_months` to 12. That helped
in two of the three centers in which it was tried. An offer is then only checked for that long, and
may cause a shortage just beyond it.

**How long it takes.** At 500 children in 40 rooms, an offer took about 0.1 s. The slowest report in
hundreds of made-up centers took under 3 s, and that was in one which was badly overfull. An offer in
a center that's short begins with that report, and the center's other writes wait for it. Enrolling
takes one report if anyone else is promised a place, or two if this promise is threatened. The limit
is on work and not on time, so a slower machine gives the same answers, later.

Agreeing a move takes one report too, which was about 0.04 s at 500 children. Where rooms had the
same ages and most children's moves were agreed for dates picked at random, the later ones were often
`undecided`. A report that gives up on a wait lists every agreed move as threatened.

Moving a start takes one report, or two if the plan then lists any trouble. That was 0.1 to 0.3 s at
500 children, and 1 to 3 s when the center was badly overfull. While reports give up on a wait or a
promise, most moves are `undecided`, even to a later date.

NOTES.md has the decisions that the spec left open. To read the code, start with src/plan.stet and
src/search.stet.
