#!/usr/bin/env python3
"""Plans a full call among 100,000 people, whose long chains of cover change every day."""
from directory_file import away, in_line_and_circle, write_directory
from pty_program import Program

COUNT = 100_000
NAMES = ["Ada", "Bruno", "Cleo", "Dmitri", "Esther", "Farid", "Gwen", "Hugo"]

# This leaves room for a slow machine. To follow each chain anew each day takes a minute.
SECONDS_PER_KEY = 10

# Everyone in this line of managers and circle of substitutes is away, in two parts that meet on a
# day of their own. So on each day, the cover for each colleague is the boss, at the far end.
people = [{"id": "0", "name": "Top Boss", "team": "Top"}] + [
    in_line_and_circle(n, COUNT, absences=[away(-9, n % 365), away(n % 365 + 1, 999)])
    for n in range(1, COUNT)
]
for person, name in zip(people[-8:], NAMES):
    person["name"] = name

# The boss has a long history of absences, and the last colleague works when nobody else does.
people[0]["absences"] = [away(-day, -day) for day in range(9, 9 + COUNT)]
people[-1].update(hours=["sat 09:00-17:00"], absences=[], substitute="0")
people[-2]["substitute"] = "1"
people.append({"id": "me", "name": "Me", "team": "Top"})
write_directory("call.json", people)

with Program("call.json", "--me", "me", "--day", "2027-01-06") as program:
    program.wait_until_loaded()
    for name in NAMES:
        program.press(f"{name}\ra", f"╭ {name}", "On the call", "None in the next year.")
        program.press("/", "Find a colleague")
    program.timed("\x10", "No time suits everyone", "Hugo", within=SECONDS_PER_KEY)
    program.timed("c", "Without Hugo: ", within=SECONDS_PER_KEY)
    program.timed("8", "7 Top Boss for Gwen", within=SECONDS_PER_KEY)
    program.timed("+", "45 minutes", within=SECONDS_PER_KEY)
    program.quit()
