# Notes

## Rules that must always hold
1. No room is planned to have more children than its capacity, on any day.
2. No child moves up before reaching the room's minimum age.
3. An offer never leaves an enrolled child without a suitable room within the planning period.
4. A place that was promised to one family is never offered to another.
5. The date that we're offered is the earliest that keeps working.
6. When a child stays longer, the director sees every promise that this threatens.
7. Parents never see another family's details.
