# Reviews

## 2027-01-09, at 95918f2

One bug, which is minor and loses no data. No wrong date, unsafe plan, leak or panic was found.

### What was tried
All of it went through the built server on Postgres. Weeks passed by shifting the saved dates back.

- About 500 small centers, each with 40 drawn steps: offers, moved starts, agreements, what-ifs,
  corrections, enrolling, and changes to rooms and to the period. Each plan was replayed, and its
  waits, threats and dates were compared with a newly written exhaustive planner. All agreed.
- About 270 centers of 50 to 150 children, with 4,000 starts moved later and 1,000 moved earlier. All
  96 moves to an exact plan's `could_start_on` got 200.
- Seven layouts of 400 to 500 children, roomy and overfull. The slowest reply took 8 s.
- Odd names, dates and ids; another family, another center, the operator and a stranger; repeats with
  an `Idempotency-Key`; a move, an acceptance, an offer and a correction at once on two copies; and
  killing a copy in the middle of a move, which left the promise as it was.

### Bug: one center's slow planning makes another center's writes fail
**Input.** Center A has rooms for 2 to 18, 12 to 30, 24 to 48 and 36 to 66 months, with 100 places
and 100 full-time children in each. In a room for `a` to `b` months, child `j` (0 to 99) was born `a`
months and `j * (b - a) * 30 / 100` days before 2027-01-01. A's director asks for an offer for a baby
born on 2026-11-01 and wanted from 2027-02-01, which is `undecided` after 3 to 6 s. Meanwhile center
B, with one room and one child, renames that child again and again with `PATCH /children/:id`, one
call at a time, each on a new connection.

**Right answer.** Each of B's writes gets 200 at once. B shares nothing with A, and README.md says
only that the same center's writes wait for an offer.

**What it did.** On one copy with four cores, during 20 such offers, 4 of B's writes got 503 `it can't
be done now`, and weren't saved. B waited up to 4.9 s for a reply. Later writes succeeded. The log
says `503 the transaction was idle for too long between statements, and was rolled back`. A slow
`PATCH /requests/:id/offer` in another large center did the same: 7 writes failed during 24 moves,
with eight small centers writing. It isn't load, since one slow call and one writer are enough.

### For the owner to decide
Each follows from NOTES.md or README.md, so none is counted as a bug, but each could hurt a user.
Today is 2027-01-09, rooms are given as ages and places, and children come all week unless it says
otherwise.

1. **Good news can list every promise as threatened.** Two of 38 centers with two rooms for each age,
   about 100 children and some waits had an exact plan with 23 promises and no threat. One child was
   then set to leave next month. The plan became inexact and listed all 23, each with its own date as
   `could_start_on`. And in 5 of those 38 centers, and 4 of 13 with three rooms for each age, no offer
   could be made: they were `undecided`. The search also gives up with four rooms and nobody
   part-time, as in center A above, and there even with 70 children to a room (but not with 50).
2. **Enrolling a threatened promise takes an earlier family's place, with no warning.** Infants (2 to
   18, two places) is offered to Bea, and then to Cal with an earlier start. It's cut to one place, so
   Cal is threatened. Accepting and enrolling Cal both get 200, and Bea is then threatened with no
   `could_start_on`. Only the plan shows it.
3. **An offer's moves can leave out the child that it depends on.** With a 12-month period, Infants (2
   to 18, two places) has Ivy (born 2026-03-01), and Toddlers (12 to 36, one place) has Tom (born
   2024-11-01, last day 2027-03-31). Cal and then Bea, both born 2026-11-01, are offered 2027-04-01 and
   2027-02-01. Only Cal's opening lists Tom, but if Tom stays through May, only Bea is threatened.
4. **A move can succeed by taking a known clash out of the period.** Infants (2 to 12, one place) has
   Ivy (born 2026-06-01, last day 2027-08-31), and Toddlers (12 to 36, one place) is empty. Bea (born
   2025-12-01) is offered 2027-09-01, and the period is cut to 3 months. The plan still runs through
   2027-09-01, and shows Ivy needing Toddlers on 2027-06-01. Moving Bea to 2027-02-01 gets 200, and the
   plan then ends on 2027-04-08 with no threat. With the full period again, Bea is threatened.
5. **A family can be refused a later start, though the same children would still fit.** This is the
   first open question in NOTES.md. Infants (2 to 18) is promised to Bea (Mondays), Cal (Mondays and
   Tuesdays) and Dan (Tuesdays), in that order, from the week of 2027-02-01. All were born on
   2026-11-01, but Cal's date is corrected to 2025-10-01. The room is cut to one place, so Cal is
   threatened. Moving Bea to 2027-05-03 is `no_place`, and the reply doesn't say who's in the way.

## 2027-01-09, at 2d3a044

Two bugs, both about slow planning in large centers, and neither loses data. No wrong date, unsafe
plan, leak or panic was found. The code is the same as at the last review, so its bug is still open.

### What was tried
The last review made every call on a Saturday. So the first item here, and half of the next two, used
a scratch build whose only change was that "today" could be set. Both bugs and both of the owner's
cases were seen in the committed program, on Postgres.

- 20 centers were run day by day for 900 days. The director recorded each move as planned, and made
  about 1,600 offers. No promise was ever threatened, and each child that was due could be enrolled on
  the promised day. Twice, a move was `room_full` until one listed after it that day was recorded.
- About 5,400 centers of up to 102 children were packed from a known plan, with gaps between ages,
  nested and closed rooms, and "today" on any weekday, a leap day or a month's end. Of 42,000 offers,
  41,000 moved starts and 11,000 agreements from those plans, none was called impossible, and no date
  after the known one was called the earliest. 21 were `undecided`.
- Some 100 layouts of up to 500 children, many with an after-school room, timed alone or with other
  callers waiting.
- Paging with ties, bad cursors, and rows changed or deleted between pages; odd time zones, and a real
  midnight in one; upgrading a database that the build at b3d32e2 had filled; and cutting the database's
  connections during 40 simultaneous offers, which were retried with their keys and all saved as told.

In these inputs, today is 2027-01-09, every room is full, and children come all week with no last day.
In a room for `a` to `b` months with `n` places, child `j` (0 to `n - 1`) was born `a` months and
`j * (b - a) * 30 / n` days, rounded down, before 2027-01-01. The request is for a baby who was born
on 2026-11-01 and is wanted from 2027-02-01.

### Bug 1: a center within the limits gets 500 for an offer, an agreement or a moved start
**Input.** Add these four rooms, nine times over: 2 to 18 months with 5 places, 12 to 30 with 7, 24 to
48 with 10, and 36 to 66 with 13. Then add one for 48 to 144 months with 180. That's 37 rooms and 495
children. Send `POST /requests/:id/offer`, with nothing else running.

**Right answer.** 409 `undecided`, in seconds. NOTES.md allows 40 rooms and 500 children, and says that
this is the refusal when the plan isn't exact, and that the opening shows the same one. README.md gives
3 to 5 s for the report on a badly overfull center of that size.

**What it did.** 7 of 8 tries ran for 20 s and got 500 `this needs more CPU time than a request's limit
of 20000 ms: it may have been done, so check before you try again`. The other was `undecided` after
18 s. The opening was `undecided`, and it and the plan each took nearly 20 s.
- Agreeing the first room's oldest child's move to the second room on 2027-03-01 got that 500 in 3 of 3
  tries. Moving a start that was offered before the children were added got it in 1 of 3.
- The offer got it with a 36-month period too. With 12 months it got 201 in 1.4 s.
- The request and the promise were left as they were, and the next write succeeded.

It depends on the machine's speed. Six similar layouts took 7 to 19.8 s here.

### Bug 2: one center's slow offer takes the whole copy out of service
This is the last review's bug seen from two more sides, so try these when fixing that one.

**Input.** Take center A from that review: 2 to 18, 12 to 30, 24 to 48 and 36 to 66 months, with 100
places each. Its offer takes about 6 s. Meanwhile, (a) call `GET /healthz` every 0.1 s, or (b) send 13
`POST /requests` to A at once, and then `GET /rooms` to another center, which has one room.

**Right answer.** 200 at once in both cases. README.md gives `/healthz` for readiness checks, and says
only that the same center's writes wait for an offer. While the same work is done for
`GET /requests/:id/opening`, `/healthz` does stay 200.

**What it did.** On one copy with four cores:
- (a) From 1 or 2 s into the offer until it ended, `/healthz` gave 503, in 3 of 3 tries. In a center
  whose offer takes 13 s, that lasted 11 to 13 s. A load balancer that trusts it would stop sending
  that copy any center's calls.
- (b) Each of the other center's reads waited about 5 s, until A's offer ended. With 12 writes they
  didn't wait. The same happened when the writes came from 20 of the slow center's parents.

### For the owner to decide
Both follow from NOTES.md's rule that a child with no last day leaves on outgrowing the oldest room, so
neither is counted as a bug.

1. **An after-school room, even a closed one, makes every child need a place in it.** A request can't
   give a last day, so there's no way to say that a baby will leave for school.
   - An empty center with rooms for 2 to 18, 12 to 36 and 30 to 60 months offers 2027-02-01. Add a room
     for 60 to 144 months with no places, and the same request is `no_place`.
   - With two places in each of those three rooms and two babies promised, adding that room with one
     place threatens the second promise, with no `could_start_on`.
   - Two sets of full rooms (2 to 18 with 8 places, 12 to 30 with 10, 24 to 48 with 14, and 36 to 66
     with 20) have an exact plan with 6 waits. With a full room of 20 for 60 to 144 months as well, the
     plan is inexact, and lists 104 of the 124 children as without a room.
2. **Deleting the oldest room plans enrolled children out of the center, with no warning.** Infants (2
   to 18, one place) has Ivy (born 2025-09-01), and Toddlers (12 to 36) is empty. Deleting Toddlers gets
   204. The plan lists no wait, and only shows Ivy leaving on 2027-03-01, among its moves. Her crib is
   then offered from that day, though nobody said that she's leaving.
