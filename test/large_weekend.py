#!/usr/bin/env python3
"""Finds the one person in 100,000 who works on a Saturday, for someone with 100,000 absences."""
import json, time
from datetime import date, timedelta
from pty_program import Program

COUNT = 100_000


def week_off(week):
    monday = date(2027, 1, 4) + timedelta(weeks=week)
    return {"from": str(monday), "to": str(monday + timedelta(days=5))}


# The substitutes go round everyone but the boss, who is the last of the managers.
people = [{"id": "0", "name": "Top Boss", "team": "All", "hours": ["sat 09:00-17:00"]}] + [
    {
        "id": str(n), "name": f"Person {n}", "team": "All",
        "manager": str(n - 1), "substitute": str(n % (COUNT - 1) + 1),
    }
    for n in range(1, COUNT)
]
people[-1].update(name="Bo Åberg", absences=[week_off(week) for week in reversed(range(COUNT))])
with open("weekend.json", "w") as file:
    json.dump({"zone": "UTC", "hours": ["mon-fri 09:00-17:00"], "teams": ["All"], "people": people}, file)

last_day = date.fromisoformat(week_off(COUNT - 1)["to"])
with Program("weekend.json", "--me", "500", "--day", "2027-01-09") as program:
    program.wait_for("Find a colleague")
    program.press("bo aberg", "bo aberg", "Bo Åberg")
    start = time.monotonic()
    program.press("\r", f"Away through {last_day:%a %-d %b %Y}", "Working that day: Top Boss.")
    print(f"opened after {time.monotonic() - start:.2f} s")
    program.press("w", "╭ Top Boss")
    print(f"followed after {time.monotonic() - start:.2f} s")
    program.quit()
