#!/usr/bin/env python3
"""Finds the one usual substitute who is present, along a chain of 100,000 that changes every day."""
from directory_file import away, write_directory
from pty_program import Program

COUNT = 100_000

# Each absence names the next person. They all have one usual substitute, who ends the chain, names
# nobody and has a long history of absences. Only the last of the others has Cy instead.
people = [
    {
        "id": str(n), "name": f"Person {n}", "team": "All", "substitute": str(COUNT),
        "absences": [away(-9, n % 365, substitute=str(n + 1)), away(n % 365 + 1, 999, substitute=str(n + 1))],
    }
    for n in range(COUNT)
]
people[0]["name"] = "Ann Lee"
people[-1]["substitute"] = "cy"
history = [away(-day, -day) for day in range(9, 9 + COUNT)]
people += [
    {"id": str(COUNT), "name": "Bo Berg", "team": "All", "absences": history + [away(0, 999)]},
    {"id": "cy", "name": "Cy Young", "team": "All"},
    {"id": "me", "name": "Me", "team": "All"},
]
write_directory("usual.json", people)

with Program("usual.json", "--me", "me", "--day", "2027-01-06") as program:
    program.wait_until_loaded()
    program.timed("ann lee\r", "Ask Cy Young, who is covering.")
    program.timed("apc", "1 Cy Young for Ann Lee")
    program.quit()
