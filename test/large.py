#!/usr/bin/env python3
"""Browses 100,000 people who form one reporting line and one circle of absent substitutes."""
import json, random, time
from pty_program import Program

COUNT = 100_000
SYLLABLES = [c + v for c in "b ch d f g j k l m n p r s sh t v z".split() for v in "aéiou"]
rng = random.Random(1)


def word(syllables):
    return "".join(rng.choices(SYLLABLES, k=syllables)).title()


people = [{"id": "0", "name": "Top Boss", "team": "All"}] + [
    {
        "id": str(n), "name": f"{word(2)} {word(3)}", "team": "All",
        "manager": str(n - 1), "substitute": str(n % (COUNT - 1) + 1),
        "absences": [{"from": "2027-01-01", "to": "9999-12-31"}],
    }
    for n in range(1, COUNT)
]
people[-1]["name"] = "Siobhán Wright"
with open("large.json", "w") as file:
    json.dump({"zone": "UTC", "hours": ["mon-fri 09:00-17:00"], "teams": ["All"], "people": people}, file)

start = time.monotonic()
with Program("large.json", "--me", "500", "--day", "2027-01-06") as program:
    program.wait_for("Find a colleague")
    print(f"loaded after {time.monotonic() - start:.2f} s")
    program.press("shivawn rite", "shivawn rite", "Siobhán Wright")
    print(f"found after {time.monotonic() - start:.2f} s")
    program.press("\r", "lead in a circle", "Ask Top Boss")
    print(f"opened after {time.monotonic() - start:.2f} s")
    # The spaces tell the Match column from the hint in the empty search box.
    program.press("/all", "team  ")
    print(f"listed a team of everyone after {time.monotonic() - start:.2f} s")
    program.press("\x15shivawn rite all", "shivawn rite all", "Siobhán Wright")
    print(f"found in that team after {time.monotonic() - start:.2f} s")
    program.press("\x15ri te shi va wn all", "ri te shi va wn all", "Siobhán Wright")
    print(f"found with extra spaces after {time.monotonic() - start:.2f} s")
    program.quit()
