"""Writes the directory files that the scripts in this folder open."""
import json
from datetime import date, timedelta

# The day that `away` counts from.
WEDNESDAY = date(2027, 1, 6)


def write_directory(path, people, hours=("mon-fri 09:00-17:00",)):
    teams = sorted({person["team"] for person in people})
    with open(path, "w") as file:
        json.dump({"zone": "UTC", "hours": hours, "teams": teams, "people": people}, file)


def away(first, last, **fields):
    """Returns an absence from and to these numbers of days after WEDNESDAY."""
    start, end = (str(WEDNESDAY + timedelta(days=days)) for days in (first, last))
    return {"from": start, "to": end, **fields}


def in_line_and_circle(n, count, **fields):
    """Returns person n of `count`, who reports to the one before and names the one after as their
    substitute. Person 0 is left to be the boss, so the last names person 1."""
    return {
        "id": str(n), "name": f"Person {n}", "team": "All",
        "manager": str(n - 1), "substitute": str(n % (count - 1) + 1), **fields,
    }
