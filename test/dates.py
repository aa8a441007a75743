"""Dates, for the scripts beside this file. Their centers are in UTC, and go by the real clock."""
import calendar
import functools
from datetime import date, datetime, timedelta, timezone

WEEK = ["monday", "tuesday", "wednesday", "thursday", "friday"]
TODAY = datetime.now(timezone.utc).date()


@functools.cache
def months_after(born_on, months):
    born = date.fromisoformat(born_on)
    year, month = divmod(born.year * 12 + born.month - 1 + months, 12)
    return str(date(year, month + 1, min(born.day, calendar.monthrange(year, month + 1)[1])))


def open_day_from(day):
    """Returns that day, or the Monday after a weekend."""
    return day + timedelta({5: 2, 6: 1}.get(day.weekday(), 0))
