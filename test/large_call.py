#!/usr/bin/env python3
"""Plans a full call among 100,000 people, whose long chains of cover change every day."""
import json, time
from datetime import date, timedelta
from pty_program import Program

COUNT = 100_000
NAMES = ["Ada", "Bruno", "Cleo", "Dmitri", "Esther", "Farid", "Gwen", "Hugo"]


def away(first, last):
    start = date(2027, 1, 6)
    return {"from": str(start + timedelta(days=first)), "to": str(start + timedelta(days=last))}


# Everyone in this line of managers and circle of substitutes is away, in two parts that meet on a
# day of their own. So on each day, the cover for each colleague is the boss, at the far end.
people = [{"id": "0", "name": "Top Boss", "team": "Top"}] + [
    {
        "id": str(n), "name": f"Person {n}", "team": "All",
        "manager": str(n - 1), "substitute": str(n % (COUNT - 1) + 1),
        "absences": [away(-9, n % 365), away(n % 365 + 1, 999)],
    }
    for n in range(1, COUNT)
]
for person, name in zip(people[-8:], NAMES):
    person["name"] = name

# The boss has a long history of absences, and the last colleague works when nobody else does.
people[0]["absences"] = [away(-day, -day) for day in range(9, 9 + COUNT)]
people[-1].update(hours=["sat 09:00-17:00"], absences=[], substitute="0")
people[-2]["substitute"] = "1"
people.append({"id": "me", "name": "Me", "team": "Top"})
with open("call.json", "w") as file:
    hours = ["mon-fri 09:00-17:00"]
    json.dump({"zone": "UTC", "hours": hours, "teams": ["All", "Top"], "people": people}, file)


def timed(program, keys, *texts):
    start = time.monotonic()
    program.press(keys, *texts)
    taken = time.monotonic() - start
    print(f"{keys!r} took {taken:.2f} s")

    # This leaves room for a slow machine. To follow each chain anew each day takes a minute.
    assert taken < 10


with Program("call.json", "--me", "me", "--day", "2027-01-06") as program:
    program.wait_for("Find a colleague")
    for name in NAMES:
        program.press(f"{name}\ra", f"╭ {name}", "On the call", "None in the next year.")
        program.press("/", "Find a colleague")
    timed(program, "\x10", "No time suits everyone", "Hugo")
    timed(program, "c", "Without Hugo: ")
    timed(program, "8", "7 Top Boss for Gwen")
    timed(program, "+", "45 minutes")
    program.quit()
