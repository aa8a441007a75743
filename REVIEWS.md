# Reviews

## 2027-01-09, at 95918f2

One bug, which is minor and loses no data. No wrong date, unsafe plan, leak or panic was found.

### What was tried
All of it went through the built server on Postgres. Weeks passed by shifting the saved dates back.

- About 500 small centers, each with 40 drawn steps: offers, moved starts, agreements, what-ifs,
  corrections, enrolling, and changes to rooms and to the period. Each plan was replayed, and its
  waits, threats and dates were compared with a newly written exhaustive planner. All agreed.
- About 270 centers of 50 to 150 children, with 4,000 starts moved later and 1,000 moved earlier. All
  96 moves to an exact plan's `could_start_on` got 200.
- Seven layouts of 400 to 500 children, roomy and overfull. The slowest reply took 8 s.
- Odd names, dates and ids; another family, another center, the operator and a stranger; repeats with
  an `Idempotency-Key`; a move, an acceptance, an offer and a correction at once on two copies; and
  killing a copy in the middle of a move, which left the promise as it was.

### Bug: one center's slow planning makes another center's writes fail
**Input.** Center A has rooms for 2 to 18, 12 to 30, 24 to 48 and 36 to 66 months, with 100 places
and 100 full-time children in each. In a room for `a` to `b` months, child `j` (0 to 99) was born `a`
months and `j * (b - a) * 30 / 100` days before 2027-01-01. A's director asks for an offer for a baby
born on 2026-11-01 and wanted from 2027-02-01, which is `undecided` after 3 to 6 s. Meanwhile center
B, with one room and one child, renames that child again and again with `PATCH /children/:id`, one
call at a time, each on a new connection.

**Right answer.** Each of B's writes gets 200 at once. B shares nothing with A, and README.md says
only that the same center's writes wait for an offer.

**What it did.** On one copy with four cores, during 20 such offers, 4 of B's writes got 503 `it can't
be done now`, and weren't saved. B waited up to 4.9 s for a reply. Later writes succeeded. The log
says `503 the transaction was idle for too long between statements, and was rolled back`. A slow
`PATCH /requests/:id/offer` in another large center did the same: 7 writes failed during 24 moves,
with eight small centers writing. It isn't load, since one slow call and one writer are enough.

### For the owner to decide
Each follows from NOTES.md or README.md, so none is counted as a bug, but each could hurt a user.
Today is 2027-01-09, rooms are given as ages and places, and children come all week unless it says
otherwise.

1. **Good news can list every promise as threatened.** Two of 38 centers with two rooms for each age,
   about 100 children and some waits had an exact plan with 23 promises and no threat. One child was
   then set to leave next month. The plan became inexact and listed all 23, each with its own date as
   `could_start_on`. And in 5 of those 38 centers, and 4 of 13 with three rooms for each age, no offer
   could be made: they were `undecided`. The search also gives up with four rooms and nobody
   part-time, as in center A above, and there even with 70 children to a room (but not with 50).
2. **Enrolling a threatened promise takes an earlier family's place, with no warning.** Infants (2 to
   18, two places) is offered to Bea, and then to Cal with an earlier start. It's cut to one place, so
   Cal is threatened. Accepting and enrolling Cal both get 200, and Bea is then threatened with no
   `could_start_on`. Only the plan shows it.
3. **An offer's moves can leave out the child that it depends on.** With a 12-month period, Infants (2
   to 18, two places) has Ivy (born 2026-03-01), and Toddlers (12 to 36, one place) has Tom (born
   2024-11-01, last day 2027-03-31). Cal and then Bea, both born 2026-11-01, are offered 2027-04-01 and
   2027-02-01. Only Cal's opening lists Tom, but if Tom stays through May, only Bea is threatened.
4. **A move can succeed by taking a known clash out of the period.** Infants (2 to 12, one place) has
   Ivy (born 2026-06-01, last day 2027-08-31), and Toddlers (12 to 36, one place) is empty. Bea (born
   2025-12-01) is offered 2027-09-01, and the period is cut to 3 months. The plan still runs through
   2027-09-01, and shows Ivy needing Toddlers on 2027-06-01. Moving Bea to 2027-02-01 gets 200, and the
   plan then ends on 2027-04-08 with no threat. With the full period again, Bea is threatened.
5. **A family can be refused a later start, though the same children would still fit.** This is the
   first open question in NOTES.md. Infants (2 to 18) is promised to Bea (Mondays), Cal (Mondays and
   Tuesdays) and Dan (Tuesdays), in that order, from the week of 2027-02-01. All were born on
   2026-11-01, but Cal's date is corrected to 2025-10-01. The room is cut to one place, so Cal is
   threatened. Moving Bea to 2027-05-03 is `no_place`, and the reply doesn't say who's in the way.
