# When a Crib Opens

This is an HTTP service, on Postgres, that finds the earliest date on which a daycare can promise a
new baby a place. A crib opens when an infant moves to the toddler room, which may depend on a toddler
moving to preschool. The service follows those chains years ahead, so that the date keeps working as
everyone grows.

A center's director enters its rooms and children, and parents ask for places on particular weekdays.
The director then makes offers, sees the moves behind each one, and sees which would be at risk if a
child stayed longer. Parents see only their own requests.

## Making a first offer

You need Stet, and for this example curl and GNU `date`. Build the server, and start it on a
development database, which is empty the first time. The server creates its own tables.

    stet build
    export ADMIN_TOKEN=$(openssl rand -hex 16)
    kit/bin/with-database tmp/main &
    until curl -sf -o /dev/null 127.0.0.1:8080/healthz; do sleep 1; done

`ADMIN_TOKEN` belongs to the operator, who runs the service. The operator adds a center and its
director, Dana, who adds a parent, Ann.

    call() { curl -s "127.0.0.1:8080$2" -H "Authorization: Bearer $1" ${3:+--json "$3"}; echo; }
    token() { sed 's/.*"token":"\([^"]*\)".*/\1/'; }
    id() { sed 's/^{"id":\([0-9]*\).*/\1/'; }
    in_months() { date -d "$1 months" +%F; }
    WEEK='["monday","tuesday","wednesday","thursday","friday"]'

    call $ADMIN_TOKEN /centers '{"name":"Acorn","time_zone":"America/Chicago"}'
    DANA=$(call $ADMIN_TOKEN /centers/1/directors '{"name":"Dana"}' | token)
    ANN=$(call $DANA /centers/1/accounts '{"name":"Ann","role":"parent"}' | token)

Dana enters two rooms with one place each. Ivy has the crib, and Tom, the toddler, leaves in three
months.

    call $DANA /centers/1/rooms '{"name":"Infants","min_age_months":2,"max_age_months":18,"capacity":1}'
    call $DANA /centers/1/rooms '{"name":"Toddlers","min_age_months":12,"max_age_months":24,"capacity":1}'
    call $DANA /centers/1/children '{"name":"Ivy","born_on":"'$(in_months -11)'","weekdays":'$WEEK',"room_id":1}'
    call $DANA /centers/1/children '{"name":"Tom","born_on":"'$(in_months -19)'","weekdays":'$WEEK',"room_id":2,"last_day":"'$(in_months 3)'"}'

Ann asks for Mondays for her baby, Bea, and Dana makes the offer.

    BEA=$(call $ANN /centers/1/requests '{"name":"Bea","born_on":"'$(in_months -2)'","weekdays":["monday"],"wanted_from":"'$(in_months 0)'"}' | id)
    call $DANA /centers/1/requests/$BEA/offer '{}'

Bea is offered the first Monday after Tom leaves, when Ivy can move up. Your dates will differ. On
2027-01-09, the offer was:

```json
{"starts_on":"2027-04-12","is_earliest":true,"planned_through":"2033-01-07"}
```

Ann now sees that date in her request, and Dana can see the moves behind it. Dana can also ask what
would happen if Tom stayed another month, or if Ivy were held back for five months. Both of those
answers list Bea under `threatened_promises`, with the date that she could start instead.

    call $ANN /centers/1/requests/$BEA
    call $DANA /centers/1/requests/$BEA/opening
    call $DANA "/centers/1/children/2/what-if?last_day=$(in_months 4)"
    call $DANA "/centers/1/children/1/what-if?move_on=$(date -d '22 weeks monday' +%F)&room_id=2"

In production, set `DATABASE_URL` to a Postgres of version 14 or later, and run the program by itself.
It listens on `HOST` and `PORT` (127.0.0.1:8080), and `HOSTS` lists the names that it answers to.
Several copies can share a database.

## The words that are used here

- A **promise** is a start date that has been offered to a family, whether or not they've accepted it.
  It holds a place, and its date never changes by itself. The child is **enrolled** once they start.
- An **agreed move** is an enrolled child's next move, whose date and room the director has agreed
  with the family.
- The **planning period** is how far a center looks ahead. It's six years unless the center shortens
  it.
- A **plan** says which room each child is in on each open day of that period. The **center's plan**
  is what `GET /plan` shows: those moves, and any trouble ahead.
- A **wait** is a stretch of days on which an enrolled child has outgrown their room, and no suitable
  room has a place. They keep their old place until one opens.
- A promise or an agreed move is **threatened** if the center's plan can't keep it.
- The **search** is the code that looks for a plan. It can give up, and the center's plan is **exact**
  if it didn't.

When not everyone fits, suitable rooms for enrolled children come first. Then come agreed moves, in
the order that they were agreed, and then promises, in the order of their offers. So agreeing a move
never adds to a wait, but it can threaten a promise.

## Routes

Send JSON, with `Authorization: Bearer TOKEN`. The operator adds a center with `POST /centers`
(`name`, `time_zone`, and `planning_months`, which is 1 to 72 and by default 72). The other routes
are under `/centers/:center`.

| Route | Who | What it does |
|-|-|-|
| `POST /directors` | operator | Adds a director (`name`), and shows their token once |
| `GET`, `PATCH` the center | parent or director; director | Shows or changes its settings |
| `GET`, `POST /accounts` | director | Lists accounts, or adds one (`name`, `role`: `parent` or `director`) and shows its token once |
| `POST /accounts/:id/token` | director | Replaces an account's token |
| `GET`, `POST /rooms`; `PATCH`, `DELETE /rooms/:id` | director | `name`, `min_age_months`, `max_age_months`, `capacity` |
| `GET`, `POST /children`; `PATCH`, `DELETE /children/:id` | director | `name`, `born_on`, `weekdays`, `room_id`, and optionally `last_day`. Change `room_id` to record a move, which ends any `agreed_move` |
| `PUT`, `DELETE /children/:id/agreed-move` | director | Agrees that the child stays in their room until `on` and then moves to `room_id`, or ends the agreement. A child's record shows it as `agreed_move`, or null |
| `GET`, `POST /requests`; `GET`, `DELETE /requests/:id` | parent or director | `name`, `born_on` (or the due date), `weekdays`, `wanted_from`. The list takes `?status=`: `waiting`, `offered`, `accepted` or `enrolled` |
| `PATCH /requests/:id` | parent, while it's waiting; director, until it's enrolled | Corrects `born_on`, `name` or both. A promise keeps its date, and the plan lists any that this threatens |
| `GET /requests/:id/opening` | director | Shows the start date, and the moves that open each of the child's places, for an offer that was made or that would be |
| `POST`, `DELETE /requests/:id/offer` | director | Offers the earliest date and holds the place, or takes the offer back |
| `PATCH /requests/:id/offer` | director | Moves an offered or accepted start to `starts_on`, and shows the request. The family has to accept a new date. It keeps its place in the order of offers |
| `POST /requests/:id/accept` | parent or director | Accepts the offer for `starts_on` |
| `POST /requests/:id/enroll` | director | Records that the child has started in `room_id` |
| `GET /plan` | director | Lists all `moves`, `threatened_promises` (each with the date that it `could_start_on`), `threatened_moves` (the agreed ones that it can't keep, each with `child`, `on` and `to`), and `children_without_room` (one entry for each wait) |
| `GET /children/:id/what-if?last_day=` | director | The same, as if that child had another last day, even if theirs has passed. Saves nothing, and is refused if that would crowd a room today |
| `GET /children/:id/what-if?move_on=&room_id=` | director | The plan or the refusal that agreeing that move would give. Saves nothing |

A move's `from` is null for a start, and its `to` is null for a departure, whose date is the first
open day without the child. Its `is_agreed` is true only for an agreed move that's kept. Lists take
`limit` and `after`, writes take an `Idempotency-Key`, and `/healthz` is for readiness checks.

A refusal changes nothing, and doesn't use up its key. A 409 has a `code`: `no_place`,
`center_overfull`, `undecided`, `threatened`, `unsuitable_move`, `unsuitable_start`, `room_full`,
`too_young`, `too_early`, `offer_changed`, `wrong_status`, `room_in_use`, or one that begins with
`too_many_`. NOTES.md has the finer rules.

**A new offer** can be made while children wait, if it makes nothing worse. It's refused as `no_place`
if no date works, and as `center_overfull` while a promise or an agreed move is threatened. While the
center's plan isn't exact, it's refused as `undecided` instead, even if no child waits. A waiting
request's opening shows the same date or refusal that the offer would get.

**A start can be moved** whatever trouble the center's plan already lists, so a threatened promise can
be given its `could_start_on`. It's refused as `no_place` if the plan wouldn't keep it, or would list
a new threat or day of waiting for anyone else, even a family whose offer came later.

**Enrolling** is refused as `threatened` if the center's plan lists that promise as threatened, and
would afterward list another that it keeps now. The director can then move or take back either offer,
or make room. If the search gives up before it can tell, the child is enrolled. Adding a child
directly is never refused for that.

## What to watch out for

### The oldest room

A child with no last day leaves on outgrowing the oldest room. The records can't tell who will stay
on, so take care when you change which room that is:

- **Adding an older room makes every such child need a place in it,** and so does each new baby. A
  room for 60 to 144 months with no places turns even an empty center's offer into `no_place`.
- **Deleting the oldest room plans children out of the center sooner,** even if it was empty. The plan
  lists no trouble, and only shows them leaving. Their places are then offered from that day.

So leave out a room that children don't move up to, such as after-school care, or keep it as a center
of its own.

### The search can give up

Packing children into rooms is a hard problem, so the search's effort is limited. That matters in
ordinary centers, even if nobody is part-time. Of 14 made-up centers with two full rooms for each age,
and about 100 children who all come all week, 9 had a plan that wasn't exact, and so could make no
offer. Where several full rooms had the same ages and many children were part-time, it affected a
fifth to a half of the offers.

- An offer that's made anyway is as safe as any other. It says `"is_earliest": false` if an earlier
  date wasn't ruled out. If no date is found, the refusal is `undecided`.
- The center's plan says `"is_exact": false`, and may list much more trouble than there is. With two
  full rooms for each age and some 70 promises, asking about one very long stay could list half of
  them. If the search gives up on a wait, every agreed move and promise is listed as threatened.
- Agreeing a move or moving a start may be refused as `undecided`. While the search gives up on a wait
  or a promise, most starts can't be moved, even to a later date. Where rooms had the same ages and
  most children's moves were agreed for random dates, the later agreements were often refused too.

**If it gives up, try a shorter period,** by setting the center's `planning_months` to 12. That helped
in two of the three centers in which it was tried. An offer is then only checked for that long, and
may cause a shortage just beyond it.

### Busy centers

With 500 children in 40 rooms, a call that plans usually takes 0.3 s or less. In a center that's badly
overfull, it can take several seconds. The search's limit is on work and not on time, so a slower
machine gives the same answers, later.

Planning runs on helper threads, outside any transaction, so `/healthz` and other centers' calls
aren't held up by it. In each copy of the server, a center's writes run one at a time, and so do its
plans, openings and what-ifs. Its other reads don't queue behind those. If another copy changes the
center while a write is planning, that write plans again before it saves anything, and this time the
center's writes in other copies queue behind it.

When more centers plan at once than a copy has cores, they share them, and each takes longer. Quick
plans and calls that don't plan are still answered promptly. A call has 30 s in all, including its
time in the center's queue. After that a write gets 503 and has saved nothing, and a read gets 503 or
504, so try again later. If that's common, add cores or copies.

## What's proved

Stet's compiler proves the rules in this section. They say that an answer is safe, and not that a
refusal was needed. They rely on some code that's only tested, which is named first in the next
section.

**Every plan is checked before it's used.** The search itself isn't proved, and only proposes a plan.
Before any moves are shown or an offer is made, a separate check goes through each open day of the
planning period. It's proved that in a plan which passes that check:

- No room has more children than its capacity on any day.
- On each day that a child attends, they have a room that they're old enough for. They haven't
  outgrown it, except during a wait that the plan records. On other days they have no room.
- Each child sets out from the room that they're in today, and only ever moves up.
- If the plan keeps an agreed move, the child stays in their present room until the agreed day, or
  until they leave, and is in the agreed room on that day.

**Every write to a center's settings, rooms or children is checked too.** The rows are read back, and
the write fails if a room is crowded today, a child is too young for theirs, or there are over 500
children. It's proved that this check refuses just those centers, and that no director's route writes
those tables without it. The database doesn't check capacity or ages itself, so this doesn't cover
another program's writes, or a route that's added for the operator. If one of those crowds a room, the
plan, openings and offers fail with a 500 until that's put right.

**Nobody is overlooked.**

- When rows are prepared for the search, each room keeps its ages and capacity. Each child keeps their
  birth date, weekdays, room and agreed move, and holds a place on each date that they're expected.
- The planning period has every open day of the center's months. It reaches every promised start, and
  every agreed move that's still to come within its child's stay.
- The center's plan has every enrolled child. It either keeps each promise and agreed move or counts
  it as threatened, even if the search gives up.
- The list of a plan's moves has each change of room in that plan, and no move that the plan doesn't
  make. The moves behind an offer are also ones that its plan makes.

**An offer is safe.**

- It's only saved with a checked plan for the new child and for everyone who's enrolled or promised.
- That plan keeps every promise and agreed move on its date, or today if that has passed.
- No new or promised child waits in it. An enrolled child only waits on days that the center's plan
  already lists for them, and only if the center's plan is exact and has no threat.
- The offered day is in the planning period, on one of the family's weekdays, and no sooner than the
  date that they asked for.

**So are the other writes that plan.**

- A move is only agreed if the center's plan, with that move added, keeps it.
- A start is only moved if the center's plan afterward keeps that promise. The check on a moved start
  only passes if that plan lists no threat and no day of waiting that it didn't list before.
- If the search shows that a promise can't be kept, that child is only enrolled if each other promise
  is kept afterward, or was already listed as threatened, or is one that the search then gives up on.

**Every search is handed to a helper thread,** through the server library's `compute`.

## What's only tested

**The code that the proofs rely on.**

- One helper adds months to a date, and another tells which weekday a day is.
- The right rows are read, handed to the search and saved, "today" is right, and a reply shows what
  was planned. That includes adding a proposed move to what was read, and following a new child to the
  end of their stay.
- Moving a start and enrolling each compare the center with how it really was before, and a refusal
  undoes the write. A moved start also spares a promise that was only listed because the search gave
  up.
- No route promises a date, other than making an offer and moving a start.

The routes are tested with random runs of writes, offers, moved starts, agreed moves, corrections,
enrolling, what-ifs and passing days. After each step, they're compared with a ledger that shares none
of the server's code. Those runs also check which refusal each write gets, `is_agreed`, when an agreed
move ends, that what-if matches the real write, and that a correction or a moved start changes nothing
else. Written-out tests check that nobody is enrolled on the weekend before they're old enough.

**That the answers are the best ones.** These are compared with slow, exhaustive models on hundreds or
thousands of small centers. The search starts from the last offer's plan, so most are tried with none,
an outdated one and a nonsensical one.

- The offered date is the earliest, and so is each `could_start_on`. Threatened promises can be moved
  to those dates in any order.
- A promise or an agreed move is only called threatened if it can't be kept, they give way in the
  right order, and each day of a wait is needed. Agreed moves change nobody's waits.
- A move is only refused if it can't be kept, and a moved start only if it can't be kept or would cost
  someone else. Enrolling is only refused as `threatened` if it would cost another family its promise.
- The right moves are shown behind an offer, and nobody is moved who could have stayed.
- After an offer, the center's plan has the same waits as before, and no threat. That's also tried on
  the largest center. The search has to find the waits again, so it may still give up, and say so.

**That a search which gives up says so.** The center's plan then still lists every promise and agreed
move that a full search would, and agreed moves still change nobody's waits. This is tried with small
limits on the small centers, and with the real limits on a few others.

**That calls at the same time don't clash.** Offers never share a place, even from two copies of the
server. Writes never crowd a room, or agree two moves or move two starts to one place.

**That parents see nothing of other families,** and centers nothing of each other, on every route that
they can call. A parent's replies are also compared byte for byte with and without another family's
account, requests, offer and child. The date of their own offer does depend on other families, and how
long a reply takes isn't compared.

**That answers come in time.** While a large center plans, with dozens of its calls queued, `/healthz`
and another center's calls are answered within a second. Each plan, opening, what-if, offer, agreed
move and moved start is answered within 10 s. The scripts in test/ time these on the built server.

## Working on it

`stet prove --thorough` checks the proofs, and `stet test --thorough --scripts` runs the tests.
slow/layouts.py times more centers, and has to be run by hand. NOTES.md lists the rules that must
always hold, and AGENTS.md says where things are in the code.
