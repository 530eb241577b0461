#!/usr/bin/env python3
"""Finds the one person in 100,000 who works on a Saturday, for someone with 100,000 absences."""
from datetime import date
from directory_file import away, in_line_and_circle, write_directory
from pty_program import Program

COUNT = 100_000


def week_off(week):
    """Returns an absence from Monday to Saturday."""
    return away(7 * week - 2, 7 * week + 3)


# The substitutes go round everyone but the boss, who is the last of the managers.
people = [{"id": "0", "name": "Top Boss", "team": "All", "hours": ["sat 09:00-17:00"]}] + [
    in_line_and_circle(n, COUNT) for n in range(1, COUNT)
]
people[-1].update(name="Bo Åberg", absences=[week_off(week) for week in reversed(range(COUNT))])
write_directory("weekend.json", people)

last_day = date.fromisoformat(week_off(COUNT - 1)["to"])
with Program("weekend.json", "--me", "500", "--day", "2027-01-09") as program:
    program.wait_until_loaded()
    program.press("bo aberg", "bo aberg", "Bo Åberg")
    program.timed("\r", f"Away through {last_day:%a %-d %b %Y}", "Working that day: Top Boss.")
    program.timed("w", "╭ Top Boss")
    program.quit()
